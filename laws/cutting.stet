// Laws about cutting, and about the limits on a chunk's size.

part of proved

// The manifest is the same however the data is fed in.
pub fn feed_in_parts(data: [u8], part_sizes: [Size], sizes: Sizes) -> Manifest {
  claim result == Manifest.of(data, sizes)

  var chunker = Chunker(sizes), at = 0
  for size in part_sizes {
    invariant 0 <= at <= data.size
      and chunker.sizes() == sizes.normalized()
      and chunker.fed() == data[..at]

    end = min(at + size, data.size)
    chunker.push(data[at..end])
    at = end
  }

  chunker.push(data[at..])
  chunker.finish()
}

// Two files that start alike are cut alike until they differ, so an edit moves no earlier boundary.
pub proof fn earlier_cuts_stay(one: [u8], other: [u8], sizes: Sizes, offset: Size) {
  require offset < min(one.size, other.size) and one[..offset] == other[..offset]
  claim Manifest.of(one, sizes).is_cut_at(offset)
      == Manifest.of(other, sizes).is_cut_at(offset) by {
    scan_keeps_earlier(sizes.normalized(), one[..offset], one[offset..], offset)
    scan_keeps_earlier(sizes.normalized(), other[..offset], other[offset..], offset)
  }
}

// Once two files are both cut where they have the same bytes left, all their later cuts match.
pub proof fn later_cuts_stay(one: [u8], other: [u8], sizes: Sizes, left: Size, later: Size) {
  require later < left <= min(one.size, other.size)
  require one[one.size - left..] == other[other.size - left..]

  spec (at, other_at) = (one.size - left, other.size - left)

  claim if Manifest.of(one, sizes).is_cut_at(at) and Manifest.of(other, sizes).is_cut_at(other_at) {
    Manifest.of(one, sizes).is_cut_at(at + later)
      == Manifest.of(other, sizes).is_cut_at(other_at + later)
  } by {
    scan_keeps_earlier(sizes.normalized(), one[..at], one[at..], at)
    scan_keeps_earlier(sizes.normalized(), other[..other_at], other[other_at..], other_at)
    if later > 0 {
      scan_starts_afresh(sizes.normalized(), one[..at], one[at..], later)
      scan_starts_afresh(sizes.normalized(), other[..other_at], other[other_at..], later)
    }
  }
}

// A minimum of over half the average can't be chosen by accident.
pub proof fn drift_is_declared(sizes: Sizes) {
  claim sizes.may_drift or 2 * sizes.min <= sizes.average
}

// With the permission, any limits that are in order will do.
pub fn allow_any_limits(min: Size, average: Size, max: Size) -> Sizes {
  require 64 <= min <= average <= max
  claim never panics

  Sizes { min, average, max, may_drift: true }
}

// Only the three numbers decide what a manifest is, and so what it encodes to.
pub proof fn permission_changes_nothing(data: [u8], one: Sizes, other: Sizes) {
  require one.min == other.min and one.average == other.average and one.max == other.max
  claim Manifest.of(data, one) == Manifest.of(data, other)
}

// A manifest says whether its limits do drift, and not whether they were allowed to.
pub proof fn manifest_shows_drift(manifest: Manifest) {
  claim manifest.sizes.may_drift == (2 * manifest.sizes.min > manifest.sizes.average)
}
