// A file's list of chunks, and how to make one from its bytes.

import bytes { Bytes }
import sha256 { Sha256, sha256_of }

import ./cutting { Cutter, scan }
import ./sizes { SizesAsBytes, Sizes }

// An offset has to fit in a Size.
pub const max_file_size = 1 << 56

pub type Digest = [u8; 32]

// `size` bytes of a file, starting at the offset `at`, and their SHA-256 digest.
pub data Chunk { at: Size, size: Size, digest: Digest } where at + size <= max_file_size

pub fn Chunk.end(self) -> Size { @at + @size }

// A file's chunks in order, and the limits that they were cut with.
pub type Manifest { pub readonly sizes: Sizes, pub readonly chunks: List<Chunk> }
  claim @sizes.may_drift == (2 * @sizes.min > @sizes.average)
  claim are_adjacent(@chunks)
  claim every chunk in @chunks { 0 < chunk.size <= @sizes.max }

  // Only the last chunk may be undersized.
  claim every index in 0..@chunks.size - 1 { @chunks[index].size >= @sizes.min }

pub Manifest is Equal
pub Manifest is Bytes

// This has the same bytes as a Manifest, and sizes.stet says why it's needed. The reader tests its
// claims. As Manifest's stand-in, it would stop a caller's saved list of manifests from reading.
type ManifestAsBytes is Bytes { sizes: SizesAsBytes, chunks: List<Chunk> }
  claim are_adjacent(@chunks)
  claim every chunk in @chunks { 0 < chunk.size <= @sizes.max }
  claim every index in 0..@chunks.size - 1 { @chunks[index].size >= @sizes.min }

// Cuts data that's all in memory. Use a Chunker for data that arrives in parts.
pub fn Manifest.of(data: [u8], sizes: Sizes = Sizes {}) -> Manifest {
  claim result.sizes == sizes.normalized() and result.describes(data)

  var chunker = Chunker(sizes)
  chunker.push(data)
  chunker.finish()
}

// Returns the bytes to publish beside the file.
pub fn Manifest.encode(self) -> List<u8> {
  claim Manifest.decode(result) == self

  bytes.encode(ManifestAsBytes { sizes: @sizes.stand_in(), chunks: @chunks })
}

// Returns none unless the bytes are a whole manifest whose chunks are adjacent and within its
// limits.
pub fn Manifest.decode(encoded: [u8]) -> Manifest? {
  ManifestAsBytes { sizes, chunks } = try bytes.try_decode<ManifestAsBytes>(encoded)
  Manifest { sizes: try Sizes.from_stand_in(sizes), chunks }
}

// The size of the whole file.
pub fn Manifest.size(self) -> Size { end_of(@chunks) }

fn end_of(chunks: [Chunk]) -> Size {
  if chunks.last() is some(last) { last.end() } else { 0 }
}

// Makes a manifest from data that arrives in parts of any size, and keeps none of the data.
pub type Chunker {
  cutter: Cutter,
  checksum: Sha256,                  // This covers the unfinished chunk.
  pub readonly chunks: List<Chunk>,  // These are finished, and later data won't change them.
}
  claim @cutter.sizes == @cutter.sizes.normalized()
  claim are_adjacent(@chunks) and end_of(@chunks) + @cutter.size == @fed().size <= max_file_size
  claim every chunk in @chunks { @cutter.sizes.min <= chunk.size <= @cutter.sizes.max }
  claim @chunks.map(chunk => chunk.at + chunk.size) == scan(@cutter.sizes, @fed()).ends
  claim have_digests_of(@chunks, @fed()) and @checksum.has_input(@fed()[end_of(@chunks)..])

pub fn Chunker.new(sizes: Sizes = Sizes {}) -> Chunker {
  claim result.sizes() == sizes.normalized() and result.fed().size == 0

  Chunker { cutter: Cutter(sizes.normalized()), checksum: Sha256(), chunks: [] }
}

pub fn Chunker.push(edit self, data: [u8]) {
  claim @sizes() == (old self).sizes() and @fed() == (old self).fed() + data

  var at = 0
  while at < data.size {
    invariant @sizes() == (old self).sizes() and @fed() == (old self).fed() + data[..at]
    decreases data.size - at

    at += @push_to_boundary(data[at..])
  }
}

// Reads up to the next boundary, or to the end of the data, and returns how many bytes that took.
fn Chunker.push_to_boundary(edit self, data: [u8]) -> Size {
  require data.size > 0
  claim 0 < result <= data.size
  claim @sizes() == (old self).sizes() and @fed() == (old self).fed() + data[..result]

  at = end_of(@chunks)
  carried = @cutter.size
  boundary = @cutter.next_boundary(data)
  taken = boundary else data.size
  if at + carried + taken > max_file_size { panic("the data is larger than any file can be") }
  @checksum.add(data[..taken])
  if boundary is not none {
    @chunks.push(Chunk { at, size: carried + taken, digest: @checksum.digest() })
    @checksum = Sha256()
  }

  taken
}

// Ends the last chunk, however small it is. Empty data has no chunks.
pub fn Chunker.finish(take self) -> Manifest {
  claim result.sizes == (old self).sizes() and result.describes((old self).fed())

  at = end_of(@chunks)
  var chunks = take @chunks
  if @cutter.size > 0 {
    chunks.push(Chunk { at, size: @cutter.size, digest: @checksum.digest() })
  }

  Manifest { sizes: @cutter.sizes, chunks }
}

// The claims above are written in terms of these definitions.

// All that has been pushed, joined together.
pub spec fn Chunker.fed(self) -> [u8] { @cutter.fed }

pub spec fn Chunker.sizes(self) -> Sizes { @cutter.sizes }

// Whether the chunks end where the rule says for this data, and have its checksums.
pub spec fn Manifest.describes(self, data: [u8]) -> Bool {
  found = scan(@sizes, data)
  ends = if found.size > 0 { found.ends + [data.size] } else { found.ends }
  end_of(@chunks) == data.size
    and @chunks.map(chunk => chunk.at + chunk.size) == ends
    and have_digests_of(@chunks, data)
}

// Whether one chunk ends at this offset, and another starts there.
pub spec fn Manifest.is_cut_at(self, offset: Int) -> Bool {
  offset < end_of(@chunks) and @chunks.map(chunk => chunk.at + chunk.size).has(offset)
}

// Whether the two have the same checksum, wherever they are.
pub spec fn Chunk.is_like(self, other: Chunk) -> Bool {
  @size == other.size and @digest == other.digest
}

// Whether the chunk that starts at this offset is like the given one.
pub spec fn Manifest.has_copy(self, at: Int, chunk: Chunk) -> Bool {
  any listed in @chunks { listed.at == at and listed.is_like(chunk) }
}

// Each place where the file has a chunk like the given one, in order.
pub spec fn Manifest.places_of(self, chunk: Chunk) -> [Chunk] {
  @chunks.filter(listed => listed.is_like(chunk))
}

pub spec fn Chunk.is_checksum_of(self, data: [u8]) -> Bool {
  data.size == @size and sha256_of(data) == @digest[..]
}

pub proof fn Manifest.offsets_rise(self, earlier: Int, later: Int) {
  require 0 <= earlier <= later < @chunks.size
  claim earlier == later or @chunks[earlier].end() <= @chunks[later].at
  decreases later

  if earlier < later { @offsets_rise(earlier, later - 1) }
}

pub proof fn Manifest.all_offsets_rise(self) {
  claim every later, chunk in @chunks {
    every earlier in 0..later { @chunks[earlier].end() <= chunk.at }
  }
}

// Whether the first chunk starts at 0, and each other one starts where the one before it ends.
spec fn are_adjacent(chunks: [Chunk]) -> Bool {
  every index, chunk in chunks {
    chunk.at == if index == 0 { 0 } else { chunks[index - 1].at + chunks[index - 1].size }
  }
}

spec fn have_digests_of(chunks: [Chunk], data: [u8]) -> Bool {
  every chunk in chunks {
    chunk.at + chunk.size <= data.size
      and chunk.digest[..] == sha256_of(data[chunk.at..chunk.at + chunk.size])
  }
}
