// Decides where chunks end.
//
// A Gear hash rolls over the data, and a chunk ends where the hash is small enough. Published
// manifests depend on these boundaries, so changing the table or the rule would stop clients from
// recognizing the chunks that they hold.

import splitmix

import ./sizes { Sizes, window }

const gear: [u64; 256] = gear_table()

fn gear_table() -> [u64; 256] {
  var numbers = [u64(0); 256], state: u64 = 0
  for edit number in numbers { number = splitmix.next(edit state) }
  numbers
}

// A hash that's no more than this ends a chunk, which takes `average` bytes in the mean.
fn threshold_for(sizes: Sizes) -> u64 { u64.max_value() / u64(sizes.average - sizes.min + 1) }

// Each byte shifts the hash left by one, so it depends on just the last `window` bytes.
fn roll(hash: u64, byte: u8) -> u64 { (hash <<% 1) +% gear[byte] }

// Finds boundaries in data that arrives in parts.
pub type Cutter {
  pub readonly sizes: Sizes,
  pub readonly size: Size = 0,  // This counts the bytes of the unfinished chunk.
  hash: u64 = 0,
  pub readonly fed: ProofOnly<List<u8>> = proof_only([]),
} where size < sizes.max
  claim @size == scan(@sizes, @fed).size and @hash == scan(@sizes, @fed).hash

pub fn Cutter.new(sizes: Sizes) -> Cutter {
  claim result.sizes == sizes and result.size == 0 and result.fed.size == 0

  Cutter { sizes }
}

// Reads up to the next boundary, and returns how many bytes that took. If there's no boundary, it
// reads all of the bytes and returns none.
pub fn Cutter.next_boundary(edit self, bytes: [u8]) -> Size? {
  spec earlier = scan(old @sizes, old @fed).ends

  claim @sizes == old @sizes
  claim if result is some(taken) {
    0 < taken <= bytes.size
      and @sizes.min <= old @size + taken <= @sizes.max
      and @size == 0
      and @fed == old @fed + bytes[..taken]
      and scan(@sizes, @fed).ends == earlier + [@fed.size]
  } else {
    @size == old @size + bytes.size
      and @fed == old @fed + bytes
      and scan(@sizes, @fed).ends == earlier
  }

  room = @sizes.max - @size
  end = min(room, bytes.size)

  // Nothing before the minimum size can be a boundary, so only its last window has to be hashed.
  hash_from = (@sizes.min - window - @size).clamp(0, end)
  test_from = (@sizes.min - 1 - @size).clamp(0, end)
  prove every at in 0..hash_from + 1 { @passes(bytes[..at], @hash) }

  var hash = @hash
  for at in hash_from..test_from {
    invariant @passes(bytes[..at], hash)

    hash = roll(hash, bytes[at])
  }

  threshold = threshold_for(@sizes)
  for at in test_from..end {
    invariant if at < room {
      @passes(bytes[..at], hash)
    } else {
      scan(@sizes, @fed + bytes[..at])
        == Scan { ends: earlier + [@fed.size + at], size: 0, hash: 0 }
    }

    hash = roll(hash, bytes[at])
    if hash <= threshold {
      self = Cutter { sizes: @sizes, fed: proof_only(@fed + bytes[..at + 1]) }
      return at + 1
    }
  }

  if end == room {
    self = Cutter { sizes: @sizes, fed: proof_only(@fed + bytes[..end]) }
    return end
  }

  @size += end
  @hash = hash
  @fed = proof_only(@fed + bytes)
  none
}

// The offsets at which chunks have ended, and the size and the hash of the unfinished one.
pub spec data Scan { ends: List<Int>, size: Int, hash: u64 }

// The rule for boundaries, a byte at a time. It sees the data as a whole, and not as parts.
pub spec fn scan(sizes: Sizes, data: [u8]) -> Scan {
  claim result.size >= 0 and every end in result.ends { 0 < end <= data.size - result.size }

  byte = data.last() else return Scan { ends: [], size: 0, hash: 0 }
  before = scan(sizes, data[..data.size - 1])
  size = before.size + 1
  hash = if size > sizes.min - window { roll(before.hash, byte) } else { before.hash }
  if size >= sizes.max or (size >= sizes.min and hash <= threshold_for(sizes)) {
    Scan { ends: before.ends + [data.size], size: 0, hash: 0 }
  } else {
    Scan { ends: before.ends, size, hash }
  }
}

// Later data adds no boundary to the data before it, and takes none away.
pub proof fn scan_keeps_earlier(sizes: Sizes, head: [u8], tail: [u8], offset: Int) {
  require offset <= head.size
  claim scan(sizes, head + tail).ends.has(offset) == scan(sizes, head).ends.has(offset)
  decreases tail.size

  if tail.size > 0 {
    scan_keeps_earlier(sizes, head, tail[..tail.size - 1], offset)
  }
}

// What follows a boundary is cut as if it stood alone.
pub proof fn scan_starts_afresh(sizes: Sizes, head: [u8], tail: [u8], offset: Int) {
  require scan(sizes, head).ends.has(head.size) and offset > 0
  claim scan(sizes, head + tail).ends.has(head.size + offset) == scan(sizes, tail).ends.has(offset)
  claim scan(sizes, head + tail).size == scan(sizes, tail).size
  claim scan(sizes, head + tail).hash == scan(sizes, tail).hash
  decreases tail.size

  if tail.size > 0 {
    scan_starts_afresh(sizes, head, tail[..tail.size - 1], offset)
  }
}

// Whether the rule finds no boundary in these further bytes, and arrives at this hash.
spec fn Cutter.passes(self, bytes: [u8], hash: u64) -> Bool {
  scan(@sizes, @fed + bytes)
    == Scan { ends: scan(@sizes, @fed).ends, size: @size + bytes.size, hash }
}
