// A set of positions in a manifest, which finds the nearest one on either side of any other.

import sorted { SortedMap }

pub type IndexSet { members: SortedMap<Size, ()> }
  claim @members.is_valid()

pub fn IndexSet.new() -> IndexSet {
  claim every index: Size { not result.has(index) }

  IndexSet { members: SortedMap.new() }
}

pub fn IndexSet.has(self, index: Size) -> Bool { @members.has(index) }

pub fn IndexSet.set(edit self, index: Size, is_member: Bool) {
  claim every other: Size {
    @has(other) == if other == index { is_member } else { (old self).has(other) }
  }

  if is_member { _ = @members.put(index, ()) } else { _ = @members.remove(index) }
}

pub fn IndexSet.first_from(self, index: Size) -> Size? {
  claim if result is some(found) { @has(found) and found >= index }
  claim every other: Size {
    if @has(other) and other >= index { result is some(found) and found <= other }
  }

  var later = @members.iter().at_least(index)
  later.next()?.key
}

pub fn IndexSet.last_before(self, index: Size) -> Size? {
  claim if result is some(found) { @has(found) and found < index }
  claim every other: Size {
    if @has(other) and other < index { result is some(found) and found >= other }
  }

  var earlier = @members.iter().less_than(index).descending()
  earlier.next()?.key
}
