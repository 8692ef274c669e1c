// Decides where chunks end.
//
// A Gear hash rolls over the data, and a chunk ends where the hash is small enough. Published
// manifests depend on these boundaries, so changing the table or the rule would stop clients from
// recognizing the chunks that they hold.

import bytes { Bytes }
import format
import json { Json }
import splitmix

// Each byte shifts the 64-bit hash left by one, so the hash depends on just the last 64 bytes.
const window = 64

const gear: [u64; 256] = gear_table()

fn gear_table() -> [u64; 256] {
  var numbers = [u64(0); 256], state: u64 = 0
  for edit number in numbers { number = splitmix.next(edit state) }
  numbers
}

// Limits on the size of a chunk, in bytes. The minimum has to cover the hash's window of 64 bytes.
// Chunks of random data come out a little under the average, since the maximum cuts some short.
//
// A minimum over half the average leaves the content too little say in where chunks end, so that an
// insertion can shift every boundary after it. Such limits have to say `may_drift: true`. Any
// others may say it too, and it changes nothing.
pub data Sizes {
  min: Size = 4096,
  average: Size = 16_384,
  max: Size = 65_536,
  may_drift: Bool = false,
} where window <= min <= average <= max and (may_drift or 2 * min <= average)

// The same limits, which only say `may_drift` if they have to. A manifest keeps them in this form.
pub fn Sizes.normalized(self) -> Sizes {
  claim result.min == @min and result.average == @average and result.max == @max

  Sizes { ..self, may_drift: 2 * @min > @average }
}

// A manifest holds just the numbers, and one that has been published stays valid if they may drift.
// Reading these grants that permission, so this isn't a `data` record, which any format could read.
pub type PublishedSizes {
  pub readonly min: Size = 4096,
  pub readonly average: Size = 16_384,
  pub readonly max: Size = 65_536,
} where window <= min <= average <= max

pub PublishedSizes is Bytes

pub Sizes is StandIn {
  fn stand_in(self) -> PublishedSizes { PublishedSizes { min: @min, average: @average, max: @max } }

  fn from_stand_in(take published: PublishedSizes) -> Sizes? {
    PublishedSizes { min, average, max } = published
    Sizes { min, average, max, may_drift: 2 * min > average }
  }
}

// In JSON, the permission is a member like the others. Sizes can't just be written by its fields,
// since a format would use the stand-in above.
data StatedSizes is Json {
  min: Size = 4096,
  average: Size = 16_384,
  max: Size = 65_536,
  may_drift: Bool = false,
}
  where window <= min <= average <= max,
    may_drift or 2 * min <= average, "needs may_drift, since min is over half of average"

pub Sizes is Json {
  fn put_to(self, edit out: json.Out, depth: format.Levels) {
    Sizes { min, average, max, may_drift } = self
    StatedSizes { min, average, max, may_drift }.put_to(edit out, depth)
  }

  fn get_from<I: format.Reader of json.In>(edit input: I, depth: format.Levels) -> Sizes? {
    StatedSizes { min, average, max, may_drift } = try StatedSizes.get_from(edit input, depth)
    Sizes { min, average, max, may_drift }
  }
}

// Returns limits of a quarter of the average and four times the average.
pub fn Sizes.around(average: Size) -> Sizes {
  require 4 * window <= average <= 1 << 54
  claim result.min == average / 4 and result.average == average and result.max == 4 * average

  Sizes { min: average / 4, average, max: average * 4 }
}

// A hash that's no more than this ends a chunk, which takes `average` bytes in the mean.
fn Sizes.threshold(self) -> u64 { u64.max_value() / u64(@average - @min + 1) }

fn roll(hash: u64, byte: u8) -> u64 { (hash <<% 1) +% gear[byte] }

// Finds boundaries in data that arrives in parts.
pub type Cutter {
  pub readonly sizes: Sizes,
  pub readonly size: Size = 0,  // This counts the bytes of the unfinished chunk.
  hash: u64 = 0,
  pub readonly fed: ProofOnly<List<u8>> = proof_only([]),
} where size < sizes.max
  claim @size == scan(@sizes, @fed).size and @hash == scan(@sizes, @fed).hash

pub fn Cutter.new(sizes: Sizes) -> Cutter {
  claim result.sizes == sizes and result.size == 0 and result.fed.size == 0

  Cutter { sizes }
}

// Reads up to the next boundary, and returns how many bytes that took. If there's no boundary, it
// reads all of the bytes and returns none.
pub fn Cutter.next_boundary(edit self, bytes: [u8]) -> Size? {
  spec earlier = scan(old @sizes, old @fed).ends

  claim @sizes == old @sizes
  claim if result is some(taken) {
    0 < taken <= bytes.size
      and @sizes.min <= old @size + taken <= @sizes.max
      and @size == 0
      and @fed == old @fed + bytes[..taken]
      and scan(@sizes, @fed).ends == earlier + [@fed.size]
  } else {
    @size == old @size + bytes.size
      and @fed == old @fed + bytes
      and scan(@sizes, @fed).ends == earlier
  }

  room = @sizes.max - @size
  end = min(room, bytes.size)

  // Nothing before the minimum size can be a boundary, so only its last window has to be hashed.
  hash_from = (@sizes.min - window - @size).clamp(0, end)
  test_from = (@sizes.min - 1 - @size).clamp(0, end)
  prove every at in 0..hash_from + 1 { @passes(bytes[..at], @hash) }

  var hash = @hash
  for at in hash_from..test_from {
    invariant @passes(bytes[..at], hash)

    hash = roll(hash, bytes[at])
  }

  threshold = @sizes.threshold()
  for at in test_from..end {
    invariant if at < room {
      @passes(bytes[..at], hash)
    } else {
      scan(@sizes, @fed + bytes[..at])
        == Scan { ends: earlier + [@fed.size + at], size: 0, hash: 0 }
    }

    hash = roll(hash, bytes[at])
    if hash <= threshold {
      self = Cutter { sizes: @sizes, fed: proof_only(@fed + bytes[..at + 1]) }
      return at + 1
    }
  }

  if end == room {
    self = Cutter { sizes: @sizes, fed: proof_only(@fed + bytes[..end]) }
    return end
  }

  @size += end
  @hash = hash
  @fed = proof_only(@fed + bytes)
  none
}

// The offsets at which chunks have ended, and the size and the hash of the unfinished one.
pub spec data Scan { ends: List<Int>, size: Int, hash: u64 }

// The rule for boundaries, a byte at a time. It sees the data as a whole, and not as parts.
pub spec fn scan(sizes: Sizes, data: [u8]) -> Scan {
  claim result.size >= 0 and every end in result.ends { 0 < end <= data.size - result.size }

  byte = data.last() else return Scan { ends: [], size: 0, hash: 0 }
  before = scan(sizes, data[..data.size - 1])
  size = before.size + 1
  hash = if size > sizes.min - window { roll(before.hash, byte) } else { before.hash }
  if size >= sizes.max or (size >= sizes.min and hash <= sizes.threshold()) {
    Scan { ends: before.ends + [data.size], size: 0, hash: 0 }
  } else {
    Scan { ends: before.ends, size, hash }
  }
}

// Later data adds no boundary to the data before it, and takes none away.
pub proof fn scan_keeps_earlier(sizes: Sizes, head: [u8], tail: [u8], offset: Int) {
  require offset <= head.size
  claim scan(sizes, head + tail).ends.has(offset) == scan(sizes, head).ends.has(offset)
  decreases tail.size

  if tail.size > 0 {
    scan_keeps_earlier(sizes, head, tail[..tail.size - 1], offset)
  }
}

// What follows a boundary is cut as if it stood alone.
pub proof fn scan_starts_afresh(sizes: Sizes, head: [u8], tail: [u8], offset: Int) {
  require scan(sizes, head).ends.has(head.size) and offset > 0
  claim scan(sizes, head + tail).ends.has(head.size + offset) == scan(sizes, tail).ends.has(offset)
  claim scan(sizes, head + tail).size == scan(sizes, tail).size
  claim scan(sizes, head + tail).hash == scan(sizes, tail).hash
  decreases tail.size

  if tail.size > 0 {
    scan_starts_afresh(sizes, head, tail[..tail.size - 1], offset)
  }
}

// Whether the rule finds no boundary in these further bytes, and arrives at this hash.
spec fn Cutter.passes(self, bytes: [u8], hash: u64) -> Bool {
  scan(@sizes, @fed + bytes)
    == Scan { ends: scan(@sizes, @fed).ends, size: @size + bytes.size, hash }
}
