// Ranges of bytes that don't overlap.

import sorted { SortedMap }

import ./manifest { max_file_size }

pub type Extents { ends: SortedMap<Size, Int> }  // The key is where the range starts.
  claim @ends.is_valid()
  claim every one: Size {
    if @ends.get(one) is some(end) {
      one < end and every other: Size { other <= one or end <= other or @ends.get(other) is none }
    }
  }

pub fn Extents.new() -> Extents {
  claim every at: Size { result.end_of(at) is none }

  Extents { ends: SortedMap.new() }
}

pub fn Extents.is_empty(self) -> Bool {
  claim result == every at: Size { @end_of(at) is none }

  @ends.is_empty()
}

pub fn Extents.overlaps(self, at: Size, size: Size) -> Bool {
  require at + size <= max_file_size
  claim result == not @has_room(at, size)

  nearest = @last_start(at + size) else return false
  @ends.get(nearest) is some(end) and end > at
}

fn Extents.last_start(self, limit: Size) -> Size? {
  claim if result is some(found) { @end_of(found) is not none and found < limit }
  claim every other: Size {
    if @end_of(other) is not none and other < limit { result is some(found) and found >= other }
  }

  var earlier = @ends.iter().less_than(limit).descending()
  earlier.next()?.key
}

pub fn Extents.add(edit self, at: Size, size: Size) {
  proved require size > 0 and @has_room(at, size)
  claim every other: Size {
    @end_of(other) == if other == at { at + size } else { (old self).end_of(other) }
  }

  _ = @ends.put(at, at + size)
}

pub fn Extents.remove(edit self, at: Size) {
  claim every other: Size {
    @end_of(other) == if other == at { none } else { (old self).end_of(other) }
  }

  _ = @ends.remove(at)
}

// The claims above are written in terms of these definitions.

// The end of the range that starts here.
pub spec fn Extents.end_of(self, at: Size) -> Int? { @ends.get(at) }

pub spec fn Extents.has_room(self, at: Size, size: Size) -> Bool {
  every other: Size {
    if @end_of(other) is some(end) { end <= at or at + size <= other }
  }
}
