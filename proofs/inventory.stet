// What stays true of how an inventory groups the chunks, and the lemmas that follow from it.

part of inventory

// Whether each chunk so far is listed by its own content and no other, among chunks that are alike.
spec fn are_grouped(chunks: [Chunk], contents: [Content], content_of: [Size]) -> Bool {
  content_of.size <= chunks.size
    and (every index, id in content_of {
      id < contents.size and contents[id].chunks.count_of(index) == 1
    })
    and every id, content in contents {
      content.chunks.size > 0
        and content.chunks[0] < content_of.size
        and every index in content.chunks {
          content.chunks[0] <= index < content_of.size
            and content_of[index] == id
            and key_of(chunks[index]) == key_of(chunks[content.chunks[0]])
        }
    }
}

spec fn are_in_order(contents: [Content]) -> Bool {
  every content in contents { is_rising(content.chunks) }
}

spec fn is_rising(indexes: [Size]) -> Bool {
  every later, index in indexes {
    every earlier in 0..later { indexes[earlier] < index }
  }
}

// Whether each content's copies are places where a held file has a chunk like it.
spec fn have_real_copies(chunks: [Chunk], contents: [Content], held: [Manifest]) -> Bool {
  every content in contents {
    every place in content.copies {
      place.file < held.size
        and content.chunks.size > 0
        and content.chunks[0] < chunks.size
        and held[place.file].has_copy(place.at, chunks[content.chunks[0]])
    }
  }
}

// Whether chunks that are alike always share a content.
spec fn are_merged(chunks: [Chunk], content_of: [Size]) -> Bool {
  content_of.size == chunks.size and every one in 0..chunks.size {
    every other in 0..chunks.size {
      if chunks[one].is_like(chunks[other]) { content_of[one] == content_of[other] }
    }
  }
}

// Whether each chunk of the target lists those of this file's chunks, from `first` on, that are
// like it.
spec fn lists_copies(
  chunks: [Chunk],
  contents: [Content],
  content_of: [Size],
  file: Int,
  held_chunks: [Chunk],
  first: Int,
) -> Bool {
  0 <= first and content_of.size == chunks.size and every index, id in content_of {
    id < contents.size and every position in first..held_chunks.size {
      if held_chunks[position].is_like(chunks[index]) {
        lists(contents[id].copies, file, held_chunks[position].at)
      }
    }
  }
}

spec fn count_copies(contents: [Content]) -> Int { contents.sum(content => content.copies.size) }

spec fn count_places(contents: [Content]) -> Int { contents.sum(content => content.chunks.size) }

pub proof fn Inventory.counts_tries(self, max_attempts: Size) {
  spec tries = @tries_by_content(max_attempts)

  claim every count in tries { count >= 0 }
  claim tries.sum() <= most_tries(@target, @held, max_attempts) by {
    bound_tries(@contents, max_attempts)
  }

  claim every index in 0..@target.chunks.size {
    if @source(index).needs_read() {
      @content_id(index) < tries.size
        and tries[@content_id(index)] == @tries_left(index, max_attempts)
    }
  } by {
    lists_places(@target.chunks, @contents[@content_of[index]].chunks, @target.chunks[index])
  }
}

proof fn bound_tries(contents: [Content], max_attempts: Size) {
  require every content in contents { content.chunks.size > 0 }
  claim contents.sum(content => content.tries_left(max_attempts))
    <= count_copies(contents) + max_attempts * count_places(contents)
  decreases contents.size

  if contents.size > 0 { bound_tries(contents[..contents.size - 1], max_attempts) }
}

pub proof fn Inventory.fetches_what_is_missing(self, index: Size) {
  require @is_fresh() and index < @target.chunks.size
  claim (@source(index) is :server) == is_missing(@target.chunks[index], @target, @held)
}

// A repeat needs no read of its own, but its first occurrence does.
pub proof fn Inventory.complete_if_nothing_to_read(self) {
  require every index in 0..@target.chunks.size { not @source(index).needs_read() }
  claim @is_complete()
}

// Only a chunk's first place is planned as a read.
pub proof fn Inventory.reads_first_place(self, index: Size) {
  require index < @target.chunks.size and @source(index).needs_read()
  claim @target.places_of(@target.chunks[index]).first() == @target.chunks[index]

  lists_places(@target.chunks, @contents[@content_of[index]].chunks, @target.chunks[index])
}

// Rising positions of just the chunks that are like this one are its places, in order.
proof fn lists_places(chunks: [Chunk], indexes: [Size], chunk: Chunk) {
  require is_rising(indexes)
  require every index in indexes { index < chunks.size and chunks[index].is_like(chunk) }
  require every index, listed in chunks {
    if listed.is_like(chunk) { indexes.has(index) }
  }

  spec places = chunks.filter(listed => listed.is_like(chunk))

  claim places.size == indexes.size
    and every position, index in indexes { places[position] == chunks[index] }

  decreases chunks.size

  if chunks.last() is some(last) {
    if last.is_like(chunk) {
      lists_places(chunks[..chunks.size - 1], indexes[..indexes.size - 1], chunk)
    } else {
      lists_places(chunks[..chunks.size - 1], indexes, chunk)
    }
  }
}

// No two chunks have the same offset, so counting offsets is the same as counting chunks.
proof fn offsets_count_alike(target: Manifest, indexes: [Size], offsets: [Size], index: Int) {
  require 0 <= index < target.chunks.size and offsets.size == indexes.size
  require every i, listed in indexes {
    listed < target.chunks.size and offsets[i] == target.chunks[listed].at
  }

  claim offsets.count_of(target.chunks[index].at) == indexes.count_of(index)

  prove every listed in indexes {
    if listed != index { target.chunks[listed].at != target.chunks[index].at }
  }
}
