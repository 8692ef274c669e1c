// The parts of the target that are waiting to be read, the earliest first.

import sorted { SortedMap }

// The chunks `first..end`. They're only planned as reads when their turn comes, since other reads
// may bring some of them before that. Without `may_request`, the missing ones are passed over.
pub data Span { first: Size, end: Size, may_request: Bool }

// Spans don't overlap, so their ends give their order.
pub type Schedule { by_end: SortedMap<Size, Span> }
  claim @by_end.is_valid()
  claim every entry in @by_end.entries() { entry.value.first < entry.value.end == entry.key }

pub fn Schedule.new() -> Schedule { Schedule { by_end: SortedMap.new() } }

pub fn Schedule.add(edit self, span: Span) {
  if span.first < span.end { _ = @by_end.put(span.end, span) }
}

pub fn Schedule.pop(edit self) -> Span? { @by_end.pop_first()?.value }

pub spec fn Schedule.spans(self) -> [Span] { @by_end.entries().map(entry => entry.value) }
