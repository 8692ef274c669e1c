// The parts of the target that are waiting to be read, the earliest first.

import sorted { SortedMap }

import ./inventory { Inventory }
import ./planning { Planner, Run }

// The chunks `first..end`. They're only planned as reads when their turn comes, since other reads
// may bring some of them before that. Without `may_request`, the missing ones are passed over.
pub data Span { first: Size, end: Size, may_request: Bool }

// Spans don't overlap, so their ends give their order.
pub type Schedule { by_end: SortedMap<Size, Span> }
  claim @by_end.is_valid()
  claim every entry in @by_end.entries() { entry.value.first < entry.value.end == entry.key }

pub fn Schedule.new() -> Schedule {
  claim result.is_empty()

  Schedule { by_end: SortedMap.new() }
}

// Replaces any span that has the same end. An empty one isn't kept.
pub fn Schedule.put(edit self, span: Span) {
  claim every end: Size {
    @span_to(end)
      == if end != span.end {
        (old self).span_to(end)
      } else if span.first < end {
        span
      } else {
        none
      }
  }

  if span.first < span.end { _ = @by_end.put(span.end, span) } else { _ = @by_end.remove(span.end) }
}

// Takes out spans until one calls for a read, and returns that read with the span from there on.
pub fn Schedule.pop_read(edit self, planner: Planner, inventory: Inventory) -> (Run, Span)? {
  proved require planner.matches(inventory) and @is_within(inventory.target.chunks.size)
  claim terminates
  claim if result is some((run, span)) {
    run.first == span.first
      and run.is_right(inventory, span.end, planner)
      and span.starts_with_read(inventory)
      and (old self).span_to(span.end) is some(whole)
      and whole.may_request == span.may_request
      and whole.first <= span.first
      and (whole == span or not whole.starts_with_read(inventory))
  }

  claim every end: Size {
    if result is some((_, span)) and end > span.end {
      @span_to(end) == (old self).span_to(end)
    } else {
      @span_to(end) is none
    }
  }

  claim every end: Size {
    if (old self).span_to(end) is some(dropped) {
      (result is some((_, span)) and end >= span.end) or dropped.has_no_read(inventory)
    }
  }

  spec var passed = -1
  while @by_end.pop_first() is some(entry) {
    invariant @by_end.is_valid()
    invariant every left in @by_end.entries() { left.key > passed }
    invariant every end: Size {
      @by_end.get(end) == if end > passed { (old @by_end).get(end) } else { none }
    }

    invariant every end: Size {
      if end <= passed and (old @by_end).get(end) is some(dropped) {
        dropped.has_no_read(inventory)
      }
    }

    decreases @by_end.size

    prove every left in @by_end.entries() { left.key > entry.key }
    prove (old @by_end).get(entry.key) == entry.value and entry.key > passed
    spec passed = entry.key
    run = planner.first_read(inventory, entry.value) else continue
    return (run, Span { ..entry.value, first: run.first })
  }

  none
}

// The claims above are written in terms of these definitions.

pub spec fn Schedule.span_to(self, end: Size) -> Span? {
  claim if result is some(span) { span.first < span.end == end }

  @by_end.get(end)
}

pub spec fn Schedule.first(self) -> Span? {
  claim if result is some(span) {
    @span_to(span.end) == span and @is_from(span.end)
  } else {
    @is_empty()
  }

  @by_end.first()?.value
}

pub spec fn Schedule.is_empty(self) -> Bool {
  every end: Size { @span_to(end) is none }
}

pub spec fn Schedule.is_within(self, count: Int) -> Bool {
  every end: Size { end <= count or @span_to(end) is none }
}

// Whether no span ends before this.
pub spec fn Schedule.is_from(self, least: Size) -> Bool {
  every end: Size { end >= least or @span_to(end) is none }
}

pub spec fn Span.starts_with_read(self, inventory: Inventory) -> Bool {
  @first < @end <= inventory.target.chunks.size
    and (inventory.source(@first) is :held(_, _)
      or (inventory.source(@first) is :server and @may_request))
}

pub spec fn Span.has_no_read(self, inventory: Inventory) -> Bool {
  not @starts_with_read(inventory)
    and @end <= inventory.target.chunks.size
    and every index in @first..@end { not (@may_request and inventory.source(index).needs_read()) }
}
