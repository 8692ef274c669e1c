// Ranges of bytes that don't overlap.

import sorted { SortedMap }

pub type Extents { ends: SortedMap<Int, Int> }  // The key is where the range starts.
  claim @ends.is_valid()

pub fn Extents.new() -> Extents { Extents { ends: SortedMap.new() } }

pub fn Extents.is_empty(self) -> Bool { @ends.is_empty() }

pub fn Extents.overlaps(self, at: Size, size: Size) -> Bool {
  var earlier = @ends.iter().less_than(at + size).descending()
  earlier.next() is some(nearest) and nearest.value > at
}

pub fn Extents.add(edit self, at: Size, size: Size) { _ = @ends.put(at, at + size) }

pub fn Extents.remove(edit self, at: Size) { _ = @ends.remove(at) }
