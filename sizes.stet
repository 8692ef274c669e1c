// Limits on the size of a chunk, and how they're saved.

import bytes { Bytes }
import format
import json { Json }

// The rolling hash in cutting.stet depends on this many bytes, one for each of its bits.
pub const window = 64

// Limits on the size of a chunk, in bytes. The minimum has to cover the hash's window of 64 bytes.
// Chunks of random data come out a little under the average, since the maximum cuts some short.
//
// A minimum over half the average leaves the content too little say in where chunks end, so that an
// insertion can shift every boundary after it. Such limits have to say `may_drift: true`. Any
// others may say it too, and it changes nothing.
pub data Sizes {
  min: Size = 4096,
  average: Size = 16_384,
  max: Size = 65_536,
  may_drift: Bool = false,
} where window <= min <= average <= max and (may_drift or 2 * min <= average)

// The same limits, which only say `may_drift` if they have to. A manifest keeps them in this form.
pub fn Sizes.normalized(self) -> Sizes {
  claim result.min == @min and result.average == @average and result.max == @max

  Sizes { ..self, may_drift: 2 * @min > @average }
}

// A manifest holds just the numbers, and one that has been published stays valid if they may drift.
// Reading these grants that permission, so this isn't a `data` record, which any format could read.
pub type PublishedSizes {
  pub readonly min: Size = 4096,
  pub readonly average: Size = 16_384,
  pub readonly max: Size = 65_536,
} where window <= min <= average <= max

pub PublishedSizes is Bytes

pub Sizes is StandIn {
  fn stand_in(self) -> PublishedSizes { PublishedSizes { min: @min, average: @average, max: @max } }

  fn from_stand_in(take published: PublishedSizes) -> Sizes? {
    PublishedSizes { min, average, max } = published
    Sizes { min, average, max, may_drift: 2 * min > average }
  }
}

// In JSON, the permission is a member like the others. Sizes can't just be written by its fields,
// since a format would use the stand-in above.
data StatedSizes is Json {
  min: Size = 4096,
  average: Size = 16_384,
  max: Size = 65_536,
  may_drift: Bool = false,
}
  where window <= min <= average <= max,
    may_drift or 2 * min <= average, "needs may_drift, since min is over half of average"

pub Sizes is Json {
  fn put_to(self, edit out: json.Out, depth: format.Levels) {
    Sizes { min, average, max, may_drift } = self
    StatedSizes { min, average, max, may_drift }.put_to(edit out, depth)
  }

  fn get_from<I: format.Reader of json.In>(edit input: I, depth: format.Levels) -> Sizes? {
    StatedSizes { min, average, max, may_drift } = try StatedSizes.get_from(edit input, depth)
    Sizes { min, average, max, may_drift }
  }
}

// Returns limits of a quarter of the average and four times the average.
pub fn Sizes.around(average: Size) -> Sizes {
  require 4 * window <= average <= 1 << 54
  claim result.min == average / 4 and result.average == average and result.max == 4 * average

  Sizes { min: average / 4, average, max: average * 4 }
}
