// A file's list of chunks, and how to make one from its bytes.

import sha256 { Sha256 }

import ./cutting { Cutter, Sizes }

pub type Digest = [u8; 32]

// `size` bytes of a file, starting at the offset `at`, and their SHA-256 digest.
pub data Chunk { at: Size, size: Size, digest: Digest }

pub fn Chunk.end(self) -> Int { @at + @size }

// A file's chunks in order, and the limits that they were cut with.
pub type Manifest { pub readonly sizes: Sizes, pub readonly chunks: List<Chunk> }

pub Manifest is Equal

// Cuts data that's all in memory. Use a Chunker for data that arrives in parts.
pub fn Manifest.of(data: [u8], sizes: Sizes = Sizes {}) -> Manifest {
  var chunker = Chunker(sizes)
  chunker.push(data)
  chunker.finish()
}

// The size of the whole file.
pub fn Manifest.size(self) -> Size { end_of(@chunks) }

fn end_of(chunks: [Chunk]) -> Size {
  if chunks.last() is some(last) { last.end() } else { 0 }
}

// Makes a manifest from data that arrives in parts of any size, and keeps none of the data.
pub type Chunker {
  cutter: Cutter,
  checksum: Sha256,                  // This covers the unfinished chunk.
  pub readonly chunks: List<Chunk>,  // These are finished, and later data won't change them.
}

pub fn Chunker.new(sizes: Sizes = Sizes {}) -> Chunker {
  Chunker { cutter: Cutter(sizes), checksum: Sha256(), chunks: [] }
}

pub fn Chunker.push(edit self, data: [u8]) {
  var at = 0
  loop {
    carried = @cutter.size
    taken = @cutter.next_boundary(data[at..]) else break
    @checksum.add(data[at..at + taken])
    @chunks.push(Chunk { at: end_of(@chunks), size: carried + taken, digest: @checksum.digest() })
    @checksum = Sha256()
    at += taken
  }

  @checksum.add(data[at..])
}

// Ends the last chunk, however small it is. Empty data has no chunks.
pub fn Chunker.finish(take self) -> Manifest {
  var chunks = take @chunks
  if @cutter.size > 0 {
    chunks.push(Chunk { at: end_of(chunks), size: @cutter.size, digest: @checksum.digest() })
  }

  Manifest { sizes: @cutter.sizes, chunks }
}
