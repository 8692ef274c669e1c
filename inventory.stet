// Knows where each chunk of the target can come from, and which have been assembled.

import sha256

import ./manifest { Digest, Manifest }

// Where some bytes of the target come from.
pub type Source =
  | held(file: Size, at: Size)  // `file` is a position in the list of held manifests.
  | server  // They're at the same offset there as in the target.
  | repeat(at: Size)  // The target has the same bytes at this earlier offset.
  | assembled  // They've already been handed over. Only the plan of an Assembly has this.

// A chunk that has passed its checksum. Write its bytes at each of the offsets in the new file.
pub type Piece { pub readonly bytes: List<u8>, pub readonly offsets: List<Size> }

data Place { file: Size, at: Size }

// Chunks that are alike share one Content, so that it only has to be read once.
type Content {
  chunks: List<Size>,        // These are positions in the target's manifest, in order.
  copies: List<Place> = [],  // The last is tried first.
  failed_fetches: Size = 0,
  is_assembled: Bool = false,
}

pub type Inventory {
  pub readonly target: Manifest,
  contents: List<Content>,
  content_of: List<Size>,  // For each chunk of the target, this has a position in `contents`.
}

pub fn Inventory.new(take target: Manifest, held: [Manifest]) -> Inventory {
  claim result.target == old target

  var contents = List<Content>(), content_of = List<Size>()

  // The size is part of the key, since a faulty manifest could give one digest two sizes.
  var ids = Map<(Size, Digest), Size>()
  for index, chunk in target.chunks {
    id = ids.get_or_insert((chunk.size, chunk.digest), contents.size)
    if id == contents.size { contents.push(Content { chunks: [] }) }
    contents[id].chunks.push(index)
    content_of.push(id)
  }

  for file, manifest in reverse held {
    for chunk in reverse manifest.chunks {
      if ids.get((chunk.size, chunk.digest)) is some(id) {
        contents[id].copies.push(Place { file, at: chunk.at })
      }
    }
  }

  Inventory { target, contents, content_of }
}

// The cheapest source for one chunk, taken by itself.
pub fn Inventory.source(self, index: Size) -> Source {
  require index < @target.chunks.size

  content = @contents[@content_of[index]]
  if content.is_assembled { return :assembled }
  first = content.chunks[0]
  if first != index { return :repeat(@target.chunks[first].at) }
  if content.copies.last() is some(place) { :held(place.file, place.at) } else { :server }
}

pub fn Inventory.is_assembled(self, index: Size) -> Bool {
  require index < @target.chunks.size

  @contents[@content_of[index]].is_assembled
}

// Returns the bytes as a piece, if the chunk is still needed and they pass its checksum.
pub fn Inventory.accept(edit self, index: Size, take bytes: List<u8>) -> Piece? {
  require index < @target.chunks.size

  chunk = @target.chunks[index]
  if @is_assembled(index) or bytes.size != chunk.size or sha256.sha256(bytes) != chunk.digest {
    return none
  }

  id = @content_of[index]
  @contents[id].is_assembled = true
  Piece { bytes, offsets: @contents[id].chunks.map(alike => @target.chunks[alike].at) }
}

// Records that a source didn't deliver a chunk, so that it isn't counted on again and again.
pub fn Inventory.reject(edit self, index: Size, source: Source) {
  require index < @target.chunks.size

  edit content = @contents[@content_of[index]]

  // A request may pass over a chunk's repeats too, but it only counts as one attempt.
  if content.is_assembled or content.chunks[0] != index { return }
  if source is :server { content.failed_fetches += 1 } else { _ = content.copies.pop() }
}

pub fn Inventory.failed_fetches(self, index: Size) -> Size {
  require index < @target.chunks.size

  @contents[@content_of[index]].failed_fetches
}
