// What stays true of an assembly's schedule from call to call, and the lemmas that show it.

part of assembly

// Whether the run is the first read in the schedule's first span, and begins that span.
spec fn Assembly.is_at_front(self, run: Run, span: Span) -> Bool {
  @scheduled.first() == span
    and run.first == span.first
    and run.is_right(@reads.inventory, span.end, @reads.planner)
    and span.starts_with_read(@reads.inventory)
}

// Whether the chunk is missing, and has used up a try for each request so far.
spec fn is_stalled_at(reads: Reads, index: Size) -> Bool {
  index < reads.inventory.target.chunks.size
    and reads.inventory.source(index) is :server
    and count_requests(reads.exchanges) + reads.allowance(index) <= 2 * reads.max_attempts
}

// Whether, if there have been requests and no bytes, that chunk is the one being read or is next.
spec fn stays_at_one_chunk(reads: Reads, scheduled: Schedule) -> Bool {
  if count_requests(reads.exchanges) == 0 or not server_sent_nothing(reads.exchanges) {
    return true
  }

  if reads.under_way.is_empty() {
    scheduled.first() is some(span) and span.may_request and is_stalled_at(reads, span.first)
  } else {
    reads.under_way.size == 1 and every first: Size {
      if reads.run_from(first) is some(run) {
        run.source is :server and is_stalled_at(reads, first) and scheduled.is_from(run.end)
      }
    }
  }
}

// Whether a request for these chunks wouldn't be worth making longer, or else will only be for a
// later place.
spec fn ends_well(reads: Reads, first: Size, end: Size) -> Bool {
  inventory = reads.inventory
  end <= inventory.target.chunks.size
    and (is_far_from_next(inventory, end, inventory.target.chunks.size, reads.planner.request_cost)
      or (end == first + 1
        and (not inventory.source(first).needs_read()
          or inventory.failed_fetches(first) >= reads.max_attempts)))
}

spec fn goes_in_order(reads: Reads, scheduled: Schedule) -> Bool {
  reads.under_way.size <= 1
    and (every first: Size {
      if reads.run_from(first) is some(run) {
        scheduled.is_from(run.end) and if run.source is :server { ends_well(reads, first, run.end) }
      }
    })
    and every end: Size {
      if scheduled.span_to(end) is some(span) and span.may_request {
        ends_well(reads, span.first, end)
      }
    }
}

spec fn Assembly.is_in_order(self) -> Bool {
  not @has_overlapped and @options.max_request_size is none
}

// Whether the schedule is the earlier one after putting this span.
spec fn has_put(scheduled: Schedule, before: Schedule, span: Span) -> Bool {
  every end: Size {
    scheduled.span_to(end)
      == if end != span.end { before.span_to(end) } else if span.first < end { span } else { none }
  }
}

proof fn Assembly.launches_soundly(
  self,
  reads: Reads,
  scheduled: Schedule,
  planned: Run,
  span: Span,
  run: Run,
  exchange: Exchange,
) {
  require @is_at_front(planned, span) and @reads.is_part_to_try(run, planned)
  require @reads.is_next_try(run, exchange.read) and @reads.have_room_for(run, exchange.read)
  require not @reads.are_stalled()
    and has_put(scheduled, @scheduled, Span { ..span, first: run.end })
  require reads.have_started(@reads, run, exchange)
  claim stays_at_one_chunk(reads, scheduled)
  claim if @is_in_order() and @reads.under_way.is_empty() {
    goes_in_order(reads, scheduled)
      and if run.source is :server and not @reads.goes_to_later_place(run) {
        is_far_from_next(reads.inventory, run.end, @target().chunks.size, @options.request_cost)
      }
  }

  @reads.are_sound()
  @target().all_offsets_rise()
}

proof fn Assembly.shows_last_resort(self, before: Reads, run: Run, read: Read) {
  require before.is_next_try(run, read) and before.have_room_for(run, read)
  require @exchanges().last() is some(newest) and @reads.have_started(before, run, newest)
  claim if before.goes_to_later_place(run) { @is_last_resort(read) }

  if before.goes_to_later_place(run) {
    spec chunk = @target().chunks[run.first]
    spec position = before.inventory.later_tries(run.first) + 1
    before.have_failed_so_far(run.first)
    prove @fresh_exchanges() == before.fresh_exchanges() + [@exchanges()[before.exchanges.size]]
    prove @must_fetch(run.first)
      and failed_attempts(@fresh_exchanges(), chunk) >= @options.max_attempts
    prove places_have_failed(@fresh_exchanges(), @target(), chunk, position)
    prove read.at == @target().places_of(chunk)[position].at and read.size == chunk.size
  }
}

proof fn Assembly.follows_rules(self) {
  claim @keeps_its_rules()

  @reads.are_sound()
  if @reads.any_under_way() is some(id) { @reads.record(id) }
}

proof fn Assembly.feeds_soundly(self, reads: Reads, id: ReadId, bytes: [u8]) {
  require is_under_way(@exchanges(), id)
    and has_advanced(reads.exchanges, @exchanges(), id, bytes, false)
  require @reads.run_from(id.first) is some(run)
    and reads.have_lost_at_most(@reads, run, bytes.size)
  require reads.has_options(@options) and reads.under_way.size == @reads.under_way.size
  require every first: Size { reads.run_from(first) == @reads.run_from(first) }
  claim stays_at_one_chunk(reads, @scheduled)
  claim if @is_in_order() { goes_in_order(reads, @scheduled) }

  @reads.record(id)
  counts_same_requests(reads.exchanges, @exchanges(), id, bytes, false)
}

proof fn Assembly.ends_soundly(self, reads: Reads, scheduled: Schedule, id: ReadId, run: Run) {
  require is_under_way(@exchanges(), id)
    and has_advanced(reads.exchanges, @exchanges(), id, [], true)
  require @reads.run_from(id.first) == run and reads.have_lost_at_most(@reads, run, 0)
  require reads.has_options(@options) and reads.under_way.size == @reads.under_way.size - 1
  require has_put(scheduled, @scheduled, Span {
    first: run.first,
    end: run.end,
    may_request: run.source is :server,
  })

  claim scheduled.is_within(@target().chunks.size) and stays_at_one_chunk(reads, scheduled)
  claim if @is_in_order() { goes_in_order(reads, scheduled) }

  @reads.are_sound()
  counts_same_requests(reads.exchanges, @exchanges(), id, [], true)
  if count_requests(reads.exchanges) > 0 and server_sent_nothing(reads.exchanges) {
    prove run.first == id.first and not @reads.under_way.is_empty()
    prove run.source is :server and is_stalled_at(@reads, id.first) and @scheduled.is_from(run.end)
    prove is_stalled_at(reads, id.first)
    prove scheduled.span_to(run.end) is not none and scheduled.is_from(run.end)
    prove scheduled.first() == scheduled.span_to(run.end)
  }
}

proof fn counts_same_requests(
  exchanges: [Exchange],
  before: [Exchange],
  id: ReadId,
  bytes: [u8],
  has_ended: Bool,
) {
  require id.number < before.size and has_advanced(exchanges, before, id, bytes, has_ended)
  claim count_requests(exchanges) == count_requests(before)
  claim server_sent_nothing(exchanges)
    == (server_sent_nothing(before)
      and (bytes.size == 0 or before[id.number].read.origin is not :server))
}
