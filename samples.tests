// Data for the other tests.

import codec
import random
import sha256

import ./manifest { Manifest }
import ./sizes { Sizes }

// These are small, so that a few kilobytes make many chunks and often reach the maximum.
pub const small = Sizes { min: 80, average: 160, max: 300 }

pub fn noise(seed: Int, size: Size) -> List<u8> {
  var rng = random.new(seed)
  rng.bytes(size)
}

// Another language can make the same data, and so check the figures that tests pin.
pub fn digests_of_numbers(count: Size) -> List<u8> {
  var data = List<u8>()
  for n in 0..count { data.extend(sha256.sha256("{n}")) }
  data
}

// Draws valid limits that are often equal to each other, or to the least that's allowed. Some say
// `may_drift` though they needn't.
pub data Limits { min: u8, to_average: u8, to_max: u8, may_drift: Bool }

pub fn Limits.sizes(self) -> Sizes {
  min = 64 + Int(@min)
  average = min + @to_average
  Sizes { min, average, max: average + @to_max, may_drift: @may_drift or 2 * min > average }
}

// Real files have long runs of one byte, and repeat themselves.
pub type Stretch = noise(seed: u8, size: u8) | run(byte: u8, size: u8)
pub type Stretches = List<Stretch> where it.size <= 8

pub fn data_of(stretches: [Stretch]) -> List<u8> {
  stretches.flat_map(stretch => match stretch {
    :noise(seed, size) => noise(seed, 4 * Int(size))
    :run(byte, size) => List.filled(4 * Int(size), byte)
  })
}

// Splits data into parts of the given sizes, and one more for whatever is left.
pub fn parts_of(data: [u8], sizes: [u8]) -> List<List<u8>> {
  var parts = List<List<u8>>(), at = 0
  for size in sizes {
    part = data[at..].first_items(size)
    parts.push(part)
    at += part.size
  }

  parts.push(data[at..])
  parts
}

// Spells a file in which each letter is one chunk of 100 bytes, if it's cut by `manifest_of`.
pub fn file_of(letters: Str) -> List<u8> { letters.bytes.flat_map(letter => noise(letter, 100)) }

pub fn manifest_of(letters: Str) -> Manifest {
  Manifest.of(file_of(letters), Sizes { min: 100, average: 100, max: 100, may_drift: true })
}

// With only a few blocks, generated files share chunks and repeat them.
pub type Block = a | b | c | d | e | f | g | h
pub type Blocks = List<Block> where it.size <= 8
pub type Files = List<Blocks> where it.size <= 3

// The cost of a request, from nothing to several blocks.
pub type Cost = Int where 0 <= it <= 1000

// A cap on a request's size, from less than any block to several.
pub type Cap = Int where 1 <= it <= 1500

// Makes a file whose chunks differ in size, if it's cut with the `small` limits.
pub fn join_blocks(blocks: [Block]) -> List<u8> {
  blocks.flat_map(block => {
    data = noise(Int(block), small.max)
    copy data[..Manifest.of(data, small).chunks[0].size]
  })
}

// A log whose lines all differ, but have one length and share a boundary under the default limits.
// Two cuttings of it that are out of step stay so.
pub fn log_lines(count: Size) -> List<Text> {
  var rng = random.new(1)
  text = " INFO backup-agent/17.23 finished the nightly check of this object and found no errors\n"
  List.filled_by(count, n => "{codec.hex(rng.bytes(64))} {n.zero_pad(5)}{text}")
}
