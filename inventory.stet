// Knows where each chunk of the target can come from, and which have been handed over.

part proofs/inventory

import sha256 { sha256_of }

import ./manifest { Chunk, Digest, Manifest }

// Where some bytes of the target come from.
pub type Source =
  | held(file: Size, at: Size)  // `file` is a position in the list of held manifests.
  | server  // They're at the same offset there as in the target.
  | repeat(at: Size)  // The target has the same bytes at this earlier offset.
  | assembled  // This is the public name for handed over. Only the plan of an Assembly has it.

// A chunk that has passed its checksum. Write its bytes at each of the offsets in the new file.
pub type Piece { pub readonly bytes: List<u8>, pub readonly offsets: List<Size> }

data Place { file: Size, at: Size }

// Chunks that are alike share one Content, so that it only has to be read once.
type Content {
  chunks: List<Size>,        // These are positions in the target's manifest, in order.
  copies: List<Place> = [],  // The last is tried first.
  failed_fetches: Size = 0,
  later_tries: Size = 0,  // This many of the chunks after the first have had their own request.
  is_handed_over: Bool = false,
}

pub type Inventory {
  pub readonly target: Manifest,
  pub readonly held: ProofOnly<List<Manifest>>,
  contents: List<Content>,
  content_of: List<Size>,    // For each chunk of the target, this has a position in `contents`.
  tried: Set<Size> = Set(),  // These contents have used up some of their tries at the server.
}
  claim @content_of.size == @target.chunks.size
    and are_grouped(@target.chunks, @contents, @content_of)
    and are_merged(@target.chunks, @content_of)
    and are_in_order(@contents)
    and have_real_copies(@target.chunks, @contents, @held)
  claim count_places(@contents) == @target.chunks.size
    and count_copies(@contents) <= @held.sum(manifest => manifest.chunks.size)
  claim every id in @tried { id < @contents.size }
  claim every id, content in @contents { content.is_untried() or @tried.has(id) }

pub fn Inventory.new(take target: Manifest, held: [Manifest]) -> Inventory {
  claim result.target == old target and result.held == held
  claim result.is_fresh()

  var contents = List<Content>(), content_of = List<Size>()
  var ids = Map<(Size, Digest), Size>()
  for index, chunk in target.chunks {
    invariant content_of.size == index and are_grouped(target.chunks, contents, content_of)
    invariant every content in contents {
      not content.is_handed_over
        and content.copies.size == 0
        and content.failed_fetches == 0
        and content.later_tries == 0
    }

    invariant are_in_order(contents)
    invariant contents.size <= index and count_places(contents) == index
    invariant count_copies(contents) == 0
    invariant every earlier, id in content_of { ids.get(key_of(target.chunks[earlier])) == id }
    invariant every key, known in ids {
      known < contents.size and key == key_of(target.chunks[contents[known].chunks[0]])
    }

    id = ids.get_or_insert(key_of(chunk), contents.size)
    if id == contents.size { contents.push(Content { chunks: [] }) }
    contents[id].chunks.push(index)
    content_of.push(id)
  }

  for file, manifest in reverse held {
    invariant have_real_copies(target.chunks, contents, held)
    invariant count_places(contents) == target.chunks.size
    invariant count_copies(contents) <= held[file..].sum(done => done.chunks.size)
    invariant every done in file..held.size {
      lists_copies(target.chunks, contents, content_of, done, held[done].chunks, 0)
    }

    for position, chunk in reverse manifest.chunks {
      invariant have_real_copies(target.chunks, contents, held)
      invariant count_places(contents) == target.chunks.size
      invariant count_copies(contents)
        <= held[file + 1..].sum(done => done.chunks.size) + manifest.chunks.size - position
      invariant lists_copies(target.chunks, contents, content_of, file, manifest.chunks, position)
      invariant every done in file + 1..held.size {
        lists_copies(target.chunks, contents, content_of, done, held[done].chunks, 0)
      }

      if ids.get(key_of(chunk)) is some(id) {
        contents[id].copies.push(Place { file, at: chunk.at })
      }
    }
  }

  Inventory { target, held: proof_only(held), contents, content_of }
}

// The size is part of the key, since a faulty manifest could give one digest two sizes.
fn key_of(chunk: Chunk) -> (Size, Digest) { (chunk.size, chunk.digest) }

// The cheapest source for one chunk, taken by itself.
pub fn Inventory.source(self, index: Size) -> Source {
  require index < @target.chunks.size
  claim result.has_chunk(@target.chunks[index], 0, @target, @held) or @is_handed_over(index)

  content = @contents[@content_of[index]]
  if content.is_handed_over { return :assembled }
  first = content.chunks[0]
  if first != index { return :repeat(@target.chunks[first].at) }
  if content.copies.last() is some(place) { :held(place.file, place.at) } else { :server }
}

pub fn Inventory.is_handed_over(self, index: Size) -> Bool {
  require index < @target.chunks.size

  @contents[@content_of[index]].is_handed_over
}

// The position of the first chunk that's like this one, which is the only one that can be missing.
pub fn Inventory.first_like(self, index: Size) -> Size {
  require index < @target.chunks.size
  claim result <= index and (result == index or not @source(index).needs_read())

  @contents[@content_of[index]].chunks[0]
}

// Returns the bytes as a piece, if the chunk is still needed and they pass its checksum.
pub fn Inventory.accept(edit self, index: Size, take bytes: List<u8>) -> Piece? {
  require index < @target.chunks.size
  claim if result is some(piece) {
    @hands_over(old self, [piece])
  } else {
    @hands_over(old self, [])
  }

  claim @has_only_handed_over(old self, @first_like(index))
  claim if result is none { identical(self, old self) }

  // A good piece is never turned away.
  claim if @target.chunks[index].is_checksum_of(old bytes) { @is_handed_over(index) }

  chunk = @target.chunks[index]
  if @is_handed_over(index) or bytes.size != chunk.size or sha256.sha256(bytes) != chunk.digest {
    return none
  }

  id = @content_of[index]
  @contents[id].is_handed_over = true
  offsets = @contents[id].chunks.map(alike => @target.chunks[alike].at)
  prove every other, each_chunk in @target.chunks {
    offsets.count_of(each_chunk.at) == Int(@content_of[other] == id)
  } by {
    offsets_count_alike(@target, @contents[id].chunks, offsets, other)
  }

  Piece { bytes, offsets }
}

// Records that a source didn't deliver the chunk at this distance into it, so that it isn't counted
// on again and again.
pub fn Inventory.reject(edit self, index: Size, source: Source, distance: Int) {
  require index < @target.chunks.size
  claim @hands_over(old self, []) and @has_same_contents(old self)
  claim every other in 0..@target.chunks.size {
    @source(other).needs_read() == (old self).source(other).needs_read()
      and if @source(other).needs_read() {
        if other == index {
          @has_rejected(old self, index, source, distance)
        } else {
          @is_unchanged(old self, other)
        }
      }
  }

  edit content = @contents[@content_of[index]]

  // A request may pass over a chunk's repeats too, but it only counts as one attempt.
  if content.is_handed_over or content.chunks[0] != index { return }
  if source is :held(file, at) {
    if content.copies.last() is some(place) and place.file == file and place.at - at == distance {
      _ = content.copies.pop()
    }
  } else {
    content.failed_fetches += 1
    _ = @tried.add(@content_of[index])
  }
}

pub fn Inventory.failed_fetches(self, index: Size) -> Size {
  require index < @target.chunks.size

  @contents[@content_of[index]].failed_fetches
}

// Returns the offset of the chunk's next later place in the target. It returns none once
// `max_attempts` of them have been tried, or all that there are.
pub fn Inventory.next_later_place(self, index: Size, max_attempts: Size) -> Size? {
  require index < @target.chunks.size

  spec places = @target.places_of(@target.chunks[index])
  spec tried = @later_tries(index)

  claim if result is some(at) {
    tried < max_attempts and tried + 1 < places.size and at == places[tried + 1].at
  } else {
    tried >= max_attempts or tried + 1 >= places.size
  }

  content = @contents[@content_of[index]]
  proof lists_places(@target.chunks, content.chunks, @target.chunks[index])
  if content.later_tries >= max_attempts { return none }
  later = try content.chunks.get(content.later_tries + 1)
  @target.chunks[later].at
}

// Counts that place as tried.
pub fn Inventory.take_later_place(edit self, index: Size) {
  require index < @target.chunks.size
  proved require @source(index) is :server
  claim @hands_over(old self, []) and @takes_later_place(old self, index)

  @contents[@content_of[index]].later_tries += 1
  _ = @tried.add(@content_of[index])
}

// How many requests the chunk can have before it's given up, counting from its first.
pub fn Inventory.server_tries(self, index: Size, max_attempts: Size) -> Int {
  require index < @target.chunks.size
  claim result
    == max_attempts + min(max_attempts, @target.places_of(@target.chunks[index]).size - 1)

  content = @contents[@content_of[index]]
  proof lists_places(@target.chunks, content.chunks, @target.chunks[index])
  max_attempts + min(max_attempts, content.chunks.size - 1)
}

// Gives every chunk its tries at the server afresh. A held copy that failed stays dropped.
pub fn Inventory.go_on(edit self) {
  claim terminates
  claim @hands_over(old self, []) and @has_gone_on(old self)

  for id in @tried {
    invariant @contents.size == old @contents.size and every other, content in @contents {
      before = (old @contents)[other]
      content.chunks == before.chunks
        and content.copies == before.copies
        and content.is_handed_over == before.is_handed_over
        and (content.is_untried() or _rest.has(other))
    }

    invariant count_places(@contents) == count_places(old @contents)
    invariant count_copies(@contents) == count_copies(old @contents)

    @contents[id].failed_fetches = 0
    @contents[id].later_tries = 0
  }

  @tried = Set()
}

// The claims above are written in terms of these definitions.

pub spec fn Source.needs_read(self) -> Bool { self is :held(_, _) | :server }

// Whether this is the same source as `start`, but this many bytes further on.
pub spec fn Source.is_further(self, start: Source, distance: Int) -> Bool {
  match start {
    :held(file, at) =>
      self is :held(own_file, own_at) and own_file == file and own_at == at + distance
    :repeat(at) => self is :repeat(own_at) and own_at == at + distance
    :server => self is :server
    :assembled => self is :assembled
  }
}

// Whether the manifests show a copy of the target's chunk at this distance into the source.
pub spec fn Source.has_chunk(
  self,
  chunk: Chunk,
  distance: Int,
  target: Manifest,
  held: [Manifest],
) -> Bool {
  match self {
    :held(file, at) => file < held.size and held[file].has_copy(at + distance, chunk)
    :repeat(at) => at + distance < chunk.at and target.has_copy(at + distance, chunk)
    :server => true
    :assembled => false
  }
}

// Whether the chunks are still grouped as they were.
pub spec fn Inventory.has_same_contents(self, before: Inventory) -> Bool {
  @target == before.target and @held == before.held and @content_of == before.content_of
}

// Whether just as much is held against the chunk's sources as before.
pub spec fn Inventory.is_unchanged(self, before: Inventory, index: Size) -> Bool {
  @copies(index) == before.copies(index)
    and @failed_fetches(index) == before.failed_fetches(index)
    and @later_tries(index) == before.later_tries(index)
}

// Whether one more failure is held against the chunk: an attempt if the source is the server, or
// else the copy that was to be tried next, if that's the one at this distance into the source.
pub spec fn Inventory.has_rejected(
  self,
  before: Inventory,
  index: Size,
  source: Source,
  distance: Int,
) -> Bool {
  copies = before.copies(index)
  is_dropped = source is :held(file, at)
    and copies.last() is some(place)
    and place.file == file
    and place.at == at + distance
  @copies(index) == copies[..copies.size - Int(is_dropped)]
    and @failed_fetches(index) == before.failed_fetches(index) + Int(source is not :held(_, _))
    and @later_tries(index) == before.later_tries(index)
}

// Whether all that may have changed is that this chunk no longer needs a read.
pub spec fn Inventory.has_only_handed_over(self, before: Inventory, index: Size) -> Bool {
  @has_same_contents(before) and every other in 0..@target.chunks.size {
    @is_unchanged(before, other)
      and if @source(other).needs_read() {
        before.source(other).needs_read()
      } else {
        other == index or not before.source(other).needs_read()
      }
  }
}

spec fn Inventory.copies(self, index: Size) -> [Place] {
  if index < @target.chunks.size { @contents[@content_of[index]].copies } else { [] }
}

// How many of the chunk's later places have had a request of their own.
pub spec fn Inventory.later_tries(self, index: Size) -> Int {
  if index < @target.chunks.size { @contents[@content_of[index]].later_tries } else { 0 }
}

// Whether all that has changed is that one more of this chunk's later places counts as tried.
pub spec fn Inventory.takes_later_place(self, before: Inventory, index: Size) -> Bool {
  @has_same_contents(before) and every other in 0..@target.chunks.size {
    @source(other) == before.source(other)
      and @failed_fetches(other) == before.failed_fetches(other)
      and @copies(other) == before.copies(other)
      and if @source(other).needs_read() {
        @later_tries(other) == before.later_tries(other) + Int(other == index)
      }
  }
}

// Whether all that has changed is that nothing is held against the server.
pub spec fn Inventory.has_gone_on(self, before: Inventory) -> Bool {
  @has_same_contents(before) and every index in 0..@target.chunks.size {
    @source(index) == before.source(index)
      and @copies(index) == before.copies(index)
      and @failed_fetches(index) == 0
      and @later_tries(index) == 0
  }
}

spec fn Content.is_untried(self) -> Bool { @failed_fetches == 0 and @later_tries == 0 }

// How many more times a source can be tried, for each set of chunks that are alike.
pub spec fn Inventory.tries_by_content(self, max_attempts: Size) -> [Int] {
  @contents.map(content => content.tries_left(max_attempts))
}

// The chunk's position in that list.
pub spec fn Inventory.content_id(self, index: Size) -> Int {
  if index < @target.chunks.size { @content_of[index] } else { 0 }
}

pub spec fn Inventory.tries_left(self, index: Size, max_attempts: Size) -> Int {
  if index >= @target.chunks.size { return 0 }
  places = @target.places_of(@target.chunks[index])
  @copies(index).size
    + max(max_attempts - @failed_fetches(index), 0)
    + max(min(max_attempts, places.size - 1) - @later_tries(index), 0)
}

spec fn Content.tries_left(self, max_attempts: Size) -> Int {
  if @is_handed_over { return 0 }
  @copies.size
    + max(max_attempts - @failed_fetches, 0)
    + max(min(max_attempts, @chunks.size - 1) - @later_tries, 0)
}

// Whether this source is the one to try for the chunk, and hasn't had all its tries.
pub spec fn Inventory.may_try(self, index: Size, source: Source, max_attempts: Size) -> Bool {
  index < @target.chunks.size
    and if source is :server {
      @failed_fetches(index) < max_attempts
    } else {
      source is :held(_, _) and source == @source(index)
    }
}

// A try for each chunk of each held file, and the server's attempts at each chunk of the target.
pub spec fn most_tries(target: Manifest, held: [Manifest], max_attempts: Size) -> Int {
  held.sum(manifest => manifest.chunks.size) + max_attempts * target.chunks.size
}

// Whether nothing has been read yet.
pub spec fn Inventory.is_fresh(self) -> Bool {
  every index, chunk in @target.chunks {
    not @is_handed_over(index)
      and @failed_fetches(index) == 0
      and @later_tries(index) == 0
      and every file, manifest in @held {
        every listed in manifest.chunks {
          if listed.is_like(chunk) { @counts_on(index, file, listed.at) }
        }
      }
  }
}

// Whether the chunk may still be sought at this place in a held file.
pub spec fn Inventory.counts_on(self, index: Size, file: Int, at: Int) -> Bool {
  index < @target.chunks.size and lists(@contents[@content_of[index]].copies, file, at)
}

spec fn lists(copies: [Place], file: Int, at: Int) -> Bool {
  any place in copies { place.file == file and place.at == at }
}

// Whether no held file has the chunk, and the target doesn't have it earlier.
pub spec fn is_missing(chunk: Chunk, target: Manifest, held: [Manifest]) -> Bool {
  (every other in target.chunks { other.at >= chunk.at or not other.is_like(chunk) })
    and every manifest in held {
      every other in manifest.chunks { not other.is_like(chunk) }
    }
}

pub spec fn Inventory.is_complete(self) -> Bool {
  every index in 0..@target.chunks.size { @is_handed_over(index) }
}

// Whether getting here from `before` handed over just these pieces. Each is right wherever it's to
// be written, and they cover each chunk that's newly marked as handed over once, and no other.
pub spec fn Inventory.hands_over(self, before: Inventory, pieces: [Piece]) -> Bool {
  @target == before.target
    and @held == before.held
    and (every piece in pieces { piece.belongs_in(@target) })
    and every index, chunk in @target.chunks {
      Int(before.is_handed_over(index)) + times_handed_over(pieces, chunk.at)
        == Int(@is_handed_over(index))
    }
}

// Whether the target has a chunk at each of the piece's offsets, whose checksum the piece passes.
pub spec fn Piece.belongs_in(self, target: Manifest) -> Bool {
  every at in @offsets {
    any chunk in target.chunks { chunk.at == at and chunk.is_checksum_of(@bytes) }
  }
}

pub spec fn times_handed_over(pieces: [Piece], at: Size) -> Int {
  pieces.sum(piece => piece.offsets.count_of(at))
}
