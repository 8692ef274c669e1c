// Limits on the size of a chunk, and how they're saved.

import bytes { Bytes }
import format
import json { Json }

// The rolling hash in cutting.stet depends on this many bytes, one for each of its bits.
pub const window = 64

const default_min = 4096
const default_average = 16_384
const default_max = 65_536

// Limits on the size of a chunk, in bytes. The minimum has to cover the hash's window of 64 bytes.
// Chunks of random data come out a little under the average, since the maximum cuts some short.
//
// Limits whose minimum is over half the average have to say `may_drift: true`. Any others may say
// it too, and it changes nothing.
pub data Sizes {
  min: Size = default_min,
  average: Size = default_average,
  max: Size = default_max,
  may_drift: Bool = false,
} where are_in_order(min, average, max) and (may_drift or not is_over_half(min, average))

fn are_in_order(min: Size, average: Size, max: Size) -> Bool { window <= min <= average <= max }

// This is the rule for drift. Such a minimum leaves the content too little say in where chunks end,
// so that an insertion can shift every boundary after it.
fn is_over_half(min: Size, average: Size) -> Bool { 2 * min > average }

// Returns limits of a quarter of the average and four times the average.
pub fn Sizes.around(average: Size) -> Sizes {
  require 4 * window <= average <= 1 << 54
  claim result.min == average / 4 and result.average == average and result.max == 4 * average

  Sizes { min: average / 4, average, max: average * 4 }
}

// The same limits, which only say `may_drift` if they have to. A manifest keeps them in this form.
pub fn Sizes.normalized(self) -> Sizes {
  claim result.min == @min and result.average == @average and result.max == @max

  Sizes { ..self, may_drift: is_over_half(@min, @average) }
}

// The two formats treat `may_drift` differently, so each has a record of its own.
//
// - Bytes hold just the three numbers, as every published manifest does. Those have to stay valid,
//   so reading them grants `may_drift` if they need it. The stand-in, SizesAsBytes, does that.
// - JSON is written by people, who have to give that permission themselves. It would use the
//   stand-in too, so Sizes has members for JSON that go through SizesAsJson instead.
// - Any other format would use the stand-in, and grant the permission unasked. SizesAsBytes isn't a
//   `data` record, so that doesn't compile.
//
// Sizes don't always read back the same from bytes, since they lose a needless `may_drift`, but
// SizesAsBytes do. So manifest.stet encodes a ManifestAsBytes, which has those, in order to prove
// that a manifest reads back.

pub type SizesAsBytes {
  pub readonly min: Size = default_min,
  pub readonly average: Size = default_average,
  pub readonly max: Size = default_max,
} where are_in_order(min, average, max)

pub SizesAsBytes is Bytes

pub Sizes is StandIn {
  fn stand_in(self) -> SizesAsBytes { SizesAsBytes { min: @min, average: @average, max: @max } }

  fn from_stand_in(take saved: SizesAsBytes) -> Sizes? {
    SizesAsBytes { min, average, max } = saved
    Sizes { min, average, max, may_drift: is_over_half(min, average) }
  }
}

data SizesAsJson is Json {
  min: Size = default_min,
  average: Size = default_average,
  max: Size = default_max,
  may_drift: Bool = false,
}
  where are_in_order(min, average, max),
    may_drift or not is_over_half(min, average),
    "needs may_drift, since min is over half of average"

pub Sizes is Json {
  fn put_to(self, edit out: json.Out, depth: format.Levels) {
    Sizes { min, average, max, may_drift } = self
    SizesAsJson { min, average, max, may_drift }.put_to(edit out, depth)
  }

  fn get_from<I: format.Reader of json.In>(edit input: I, depth: format.Levels) -> Sizes? {
    SizesAsJson { min, average, max, may_drift } = try SizesAsJson.get_from(edit input, depth)
    Sizes { min, average, max, may_drift }
  }
}
