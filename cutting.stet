// Decides where chunks end.
//
// A Gear hash rolls over the data, and a chunk ends where the hash is small enough. Published
// manifests depend on these boundaries, so changing the table or the rule would stop clients from
// recognizing the chunks that they hold.

import splitmix

// Each byte shifts the 64-bit hash left by one, so the hash depends on just the last 64 bytes.
const window = 64

const gear: [u64; 256] = gear_table()

fn gear_table() -> [u64; 256] {
  var numbers = [u64(0); 256], state: u64 = 0
  for edit number in numbers { number = splitmix.next(edit state) }
  numbers
}

// Limits on the size of a chunk, in bytes. The minimum has to cover the hash's window of 64 bytes.
// Chunks of random data come out a little under the average, since the maximum cuts some short.
pub data Sizes { min: Size = 4096, average: Size = 16_384, max: Size = 65_536 }
  where window <= min <= average <= max

// Returns limits of a quarter of the average and four times the average.
pub fn Sizes.around(average: Size) -> Sizes {
  require 4 * window <= average <= 1 << 54

  Sizes { min: average / 4, average, max: average * 4 }
}

// A hash that's no more than this ends a chunk, which takes `average` bytes in the mean.
fn Sizes.threshold(self) -> u64 { u64.max_value() / u64(@average - @min + 1) }

fn roll(hash: u64, byte: u8) -> u64 { (hash <<% 1) +% gear[byte] }

// Finds boundaries in data that arrives in parts. `size` counts the bytes of the unfinished chunk.
pub type Cutter { pub readonly sizes: Sizes, pub readonly size: Size = 0, hash: u64 = 0 }
  where size < sizes.max

pub fn Cutter.new(sizes: Sizes) -> Cutter { Cutter { sizes } }

// Reads up to the next boundary, and returns how many bytes that took. If there's no boundary, it
// reads all of the bytes and returns none.
pub fn Cutter.next_boundary(edit self, bytes: [u8]) -> Size? {
  room = @sizes.max - @size
  end = min(room, bytes.size)

  // Nothing before the minimum size can be a boundary, so only its last window has to be hashed.
  hash_from = (@sizes.min - window - @size).clamp(0, end)
  test_from = (@sizes.min - 1 - @size).clamp(0, end)

  var hash = @hash
  for at in hash_from..test_from { hash = roll(hash, bytes[at]) }

  threshold = @sizes.threshold()
  for at in test_from..end {
    hash = roll(hash, bytes[at])
    if hash <= threshold {
      self = Cutter { sizes: @sizes }
      return at + 1
    }
  }

  if end == room {
    self = Cutter { sizes: @sizes }
    return end
  }

  @size += end
  @hash = hash
  none
}
