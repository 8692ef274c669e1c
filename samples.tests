// Data for the other tests.

import random

import ./cutting { Sizes }

// These are small, so that a few kilobytes make many chunks and often reach the maximum.
pub const small = Sizes { min: 80, average: 160, max: 300 }

pub fn noise(seed: Int, size: Size) -> List<u8> {
  var rng = random.new(seed)
  rng.bytes(size)
}

// Draws valid limits that are often equal to each other, or to the least that's allowed.
pub data Limits { min: u8, to_average: u8, to_max: u8 }

pub fn Limits.sizes(self) -> Sizes {
  min = 64 + Int(@min)
  Sizes { min, average: min + @to_average, max: min + @to_average + @to_max }
}

// Real files have long runs of one byte, and repeat themselves.
pub type Stretch = noise(seed: u8, size: u8) | run(byte: u8, size: u8)
pub type Stretches = List<Stretch> where it.size <= 8

pub fn data_of(stretches: [Stretch]) -> List<u8> {
  stretches.flat_map(stretch => match stretch {
    :noise(seed, size) => noise(seed, 4 * Int(size))
    :run(byte, size) => List.filled(4 * Int(size), byte)
  })
}

// Splits data into parts of the given sizes, and one more for whatever is left.
pub fn parts_of(data: [u8], sizes: [u8]) -> List<List<u8>> {
  var parts = List<List<u8>>(), at = 0
  for size in sizes {
    part = data[at..].first_items(size)
    parts.push(part)
    at += part.size
  }

  parts.push(data[at..])
  parts
}
