// The parts of the target that are waiting to be read, the earliest first.

import sorted { SortedMap }

import ./inventory { Inventory }
import ./planning { Planner, Run }

// The chunks `first..end`. They're only planned as reads when their turn comes, since other reads
// may bring some of them before that. Without `may_request`, the missing ones are passed over.
pub data Span { first: Size, end: Size, may_request: Bool }

// Spans don't overlap, so their ends give their order.
pub type Schedule { by_end: SortedMap<Size, Span> }
  claim @by_end.is_valid()
  claim every entry in @by_end.entries() { entry.value.first < entry.value.end == entry.key }

pub fn Schedule.new() -> Schedule { Schedule { by_end: SortedMap.new() } }

pub fn Schedule.add(edit self, span: Span) {
  if span.first < span.end { _ = @by_end.put(span.end, span) }
}

// Takes out spans until one calls for a read, and returns that read with the span from there on.
pub fn Schedule.pop_read(edit self, planner: Planner, inventory: Inventory) -> (Run, Span)? {
  while @by_end.pop_first() is some(entry) {
    run = planner.first_read(inventory, entry.value) else continue
    return (run, Span { ..entry.value, first: run.first })
  }

  none
}

pub spec fn Schedule.spans(self) -> [Span] { @by_end.entries().map(entry => entry.value) }
