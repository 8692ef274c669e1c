import codec
import sha256
import ./samples { Limits, Stretches, data_of, noise, parts_of, small }

fn boundaries(sizes: Sizes, parts: [List<u8>]) -> List<Int> {
  var cutter = Cutter(sizes), found = List<Int>(), offset = 0
  for part in parts {
    var at = 0
    while cutter.next_boundary(part[at..]) is some(taken) {
      at += taken
      found.push(offset + at)
    }

    offset += part.size
  }

  found
}

// The plain version skips nothing and never resets its hash, which is of the last 64 bytes alone.
fn plain_boundaries(sizes: Sizes, data: [u8]) -> List<Int> {
  threshold = u64.max_value() / u64(sizes.average - sizes.min + 1)
  var found = List<Int>(), size = 0, hash: u64 = 0
  for at, byte in data {
    hash = hash *% 2 +% gear[byte]
    size += 1
    if size == sizes.max or (size >= sizes.min and hash <= threshold) {
      found.push(at + 1)
      size = 0
    }
  }

  found
}

test "any parts give the plain version's boundaries" (
  limits: Limits,
  stretches: Stretches,
  part_sizes: List<u8>,
) {
  data = data_of(stretches)
  expect boundaries(limits.sizes(), parts_of(data, part_sizes))
    == plain_boundaries(limits.sizes(), data)
}

test "feeding a byte at a time changes nothing" {
  data = noise(1, 5000)
  expect boundaries(small, data.map(byte => List.filled(1, byte))) == plain_boundaries(small, data)
}

test "the table starts with SplitMix64's published numbers" {
  expect gear[0] == 0xe220_a839_7b1d_cdaf and gear[1] == 0x6e78_9e6a_a1b9_65f4
}

// This digest came from a separate implementation.
test "no number in the table ever changes" {
  expect codec.hex(sha256.sha256(gear.flat_map(number => copy number.be_bytes()[..])))
    == "1fcad79552dcfac7ae74feea349962fe22665d2c0aa4f5238846721fc7bf4459"
}

test "chunks of random data are close to the average size" {
  count = boundaries(Sizes.around(1024), [noise(2, 1_000_000)]).size
  expect 950 <= 1_000_000 / count <= 1100
}

test "an insertion or a deletion moves only the boundaries near it" {
  sizes = Sizes.around(256)
  data = noise(3, 20_000)
  at = each(0, 777, 5000, 12_345)
  (removed, added) = each((0, 1), (0, 1000), (1, 0), (1000, 0))
  edited = concat([data[..at], noise(4, added), data[at + removed..]])

  before = boundaries(sizes, [data])
  after = boundaries(sizes, [edited])
  expect before.filter(end => end <= at) == after.filter(end => end <= at)

  settled = at + removed + 2 * sizes.max
  expect before.filter(end => end > settled)
    == after.map(end => end + removed - added).filter(end => end > settled)
}

// Draws limits that don't say `may_drift`, and often have as little room as is allowed.
data SteadyLimits { min: u8, spare: u8, to_max: u8 }

fn SteadyLimits.sizes(self) -> Sizes {
  min = 64 + Int(@min)
  average = 2 * min + @spare
  Sizes { min, average, max: average + @to_max }
}

// How soon is a matter of chance. With the least room, it takes 3 chunks in the mean, and 40 about
// once in a hundred million edits.
test "with any limits that don't say may_drift, the boundaries fall back into step" (
  limits: SteadyLimits,
  seed: u16,
  at: u8,
  removed: u8,
  added: u8,
) {
  sizes = limits.sizes()
  data = noise(seed, 50 * sizes.average)
  edited = concat([data[..at], noise(-1, added), data[Int(at) + removed..]])

  settled = Int(at) + removed + 40 * sizes.average
  expect boundaries(sizes, [data]).filter(end => end > settled)
    == boundaries(sizes, [edited]).map(end => end + removed - added).filter(end => end > settled)
}
