// Decides what to reuse and what to fetch.

part proofs/planning

import ./indexes { IndexSet }
import ./inventory { Inventory, Source, is_missing }
import ./manifest { Chunk, Manifest, max_file_size }
import ./schedule { Span }

// The time that one more request takes, as the bytes that could be downloaded in that time. This
// is about right for a round trip of 20 ms at 25 megabits a second.
pub const default_request_cost: Size = 65_536

// The most bytes that one request may ask for, unless it's for a single chunk.
pub type RequestSize = Size where it > 0

// Fills `size` bytes of the target, starting at the offset `at`.
pub data Step { at: Size, size: Size, source: Source } where at + size <= max_file_size

// The steps are in the target's order, and each one from the server is one range request.
pub type Plan { pub readonly steps: List<Step> }
  claim every index, step in @steps { step.at == start_of(@steps, index) }

pub Plan is Equal

pub fn Plan.requests(self) -> List<Step> { @steps.filter(step => step.source is :server) }

// The number of bytes to download.
pub fn Plan.fetched_size(self) -> Size {
  claim result == @requests().sum(step => step.size)

  var total = 0
  for index, step in @steps {
    invariant 0 <= total <= start_of(@steps, index) <= max_file_size

    if step.source is :server { total += step.size }
  }

  total
}

// Keeps track of the missing chunks, so that it can find where a request ends without going through
// them. A huge request may be dropped again and again, and is planned afresh each time.
pub type Planner {
  pub readonly request_cost: Size,
  pub readonly max_request_size: RequestSize?,
  missing: IndexSet,
  lasts: IndexSet,  // These are the missing chunks that aren't soon followed by another.
}

pub fn Planner.new(
  inventory: Inventory,
  request_cost: Size,
  max_request_size: RequestSize?,
) -> Planner {
  claim result.matches(inventory)
  claim result.request_cost == request_cost and result.max_request_size == max_request_size

  chunks = inventory.target.chunks
  var missing = IndexSet(), lasts = IndexSet(), previous: Size? = none
  for index, chunk in chunks {
    invariant every other: Size {
      missing.has(other) == (other < index and inventory.source(other) is :server)
    }

    invariant if previous is some(last) { missing.has(last) }
    invariant every other: Size {
      if missing.has(other) { previous is some(last) and other <= last }
    }

    invariant every other: Size {
      lasts.has(other)
        == (previous != other and is_last(missing, other, inventory.target, request_cost))
    }

    proof inventory.target.all_offsets_rise()
    if inventory.source(index) is not :server { continue }
    if previous is some(last) and not is_bridged(chunks[last], chunk, request_cost) {
      lasts.set(last, true)
    }

    missing.set(index, true)
    previous = index
  }

  if previous is some(last) { lasts.set(last, true) }
  Planner { request_cost, max_request_size, missing, lasts }
}

// A request takes in the next missing chunk whenever the gap costs less than a new request.
// Without a cap, no gap affects another, so that's the best choice.
fn is_bridged(before: Chunk, after: Chunk, request_cost: Size) -> Bool {
  after.at - before.end() < max(request_cost, 1)
}

// Call this for a chunk that may have gone missing, or been found.
pub fn Planner.update(edit self, inventory: Inventory, index: Size) {
  require index < inventory.target.chunks.size
  proved require @matches_except(inventory, index)
  claim @matches(inventory) and @has_same_options(old self)

  is_missing_now = inventory.source(index) is :server
  if is_missing_now == @missing.has(index) { return }
  proof inventory.target.all_offsets_rise()
  @missing.set(index, is_missing_now)
  @lasts.set(index, is_missing_now and not @bridges_to_next(inventory.target, index))
  if @missing.last_before(index) is some(previous) {
    @lasts.set(previous, not @bridges_to_next(inventory.target, previous))
  }
}

// Whether the next missing chunk is only a small gap away.
fn Planner.bridges_to_next(self, target: Manifest, index: Size) -> Bool {
  require index < target.chunks.size
  proved require every other: Size { other < target.chunks.size or not @missing.has(other) }
  claim if @missing.has(index) {
    result == not is_last(@missing, index, target, @request_cost)
  }

  @missing.first_from(index + 1) is some(next)
    and is_bridged(target.chunks[index], target.chunks[next], @request_cost)
}

pub fn Planner.plan(self, inventory: Inventory) -> Plan {
  proved require @matches(inventory)
  claim result.covers(inventory.target.size())
  claim if inventory.is_fresh() {
    every step in result.steps { step.has_right_source(inventory.target, inventory.held) }
  }

  claim if inventory.is_fresh() {
    every step in result.steps {
      if step.source is :server {
        step.wastes_nothing(inventory.target, inventory.held, @request_cost)
      }
    }
  }

  claim if inventory.is_fresh() {
    every step in result.steps {
      if step.source is :server {
        step.keeps_to(@max_request_size, inventory.target)
          and step.takes_all_it_may(
            inventory.target, inventory.held, @request_cost, @max_request_size,
          )
      }
    }
  }

  claim if @max_request_size is none { result.has_requests_apart(@request_cost) }

  all = @runs(inventory)
  target = inventory.target
  steps = all.map(run => run.step(target))
  prove every index, step in steps {
    if inventory.is_fresh() { step.has_right_source(target, inventory.held) }
  } by {
    run_has_right_source(inventory, all[index], step, self)
  }

  prove every index, step in steps {
    if inventory.is_fresh() and step.source is :server {
      step.wastes_nothing(target, inventory.held, @request_cost)
    }
  } by {
    run_wastes_nothing(inventory, all[index], step, @request_cost)
  }

  prove every index, step in steps {
    if inventory.is_fresh() and step.source is :server {
      step.keeps_to(@max_request_size, target)
        and step.takes_all_it_may(target, inventory.held, @request_cost, @max_request_size)
    }
  } by {
    run_is_full(inventory, all[index], step, self)
  }

  prove every later in 0..all.size {
    every earlier in 0..later { all[earlier].end <= all[later].first }
  }

  Plan { steps }
}

// A step, in terms of the chunks `first..end` of the target.
pub data Run { first: Size, end: Size, source: Source } where first < end

pub fn Run.step(self, target: Manifest) -> Step {
  require @end <= target.chunks.size
  claim result.at == target.chunks[@first].at and result.size > 0
  claim result.at + result.size == target.chunks[@end - 1].end() and result.source == @source

  at = target.chunks[@first].at
  Step { at, size: target.chunks[@end - 1].end() - at, source: @source }
}

fn Planner.runs(self, inventory: Inventory) -> List<Run> {
  proved require @matches(inventory)
  claim are_adjacent(result, 0, inventory.target.chunks.size)
  claim every run in result { run.is_right(inventory, inventory.target.chunks.size, self) }

  end = inventory.target.chunks.size
  var found = List<Run>(), next = 0
  while next < end {
    // Each run starts where the last one ended, so no byte is missed or supplied twice.
    invariant 0 <= next <= end and are_adjacent(found, 0, next)
    decreases end - next

    run = @run_from(inventory, next, end)
    found.push(run)
    next = run.end
  }

  found
}

// The first run that calls for a read, in a plan of the span.
pub fn Planner.first_read(self, inventory: Inventory, span: Span) -> Run? {
  require span.end <= inventory.target.chunks.size
  proved require @matches(inventory)
  claim terminates
  claim if result is some(run) {
    span.first <= run.first
      and run.is_right(inventory, span.end, self)
      and Span { ..span, first: run.first }.starts_with_read(inventory)
      and (run.first == span.first or not span.starts_with_read(inventory))
  } else {
    span.has_no_read(inventory)
  }

  var next = span.first
  while next < span.end {
    invariant span.first <= next and (next == span.first or not span.starts_with_read(inventory))
    invariant every index in span.first..next {
      index < span.end and not (span.may_request and inventory.source(index).needs_read())
    }

    decreases span.end - next

    run = @run_from(inventory, next, span.end)
    if run.source is :held(_, _) or (run.source is :server and span.may_request) { return run }
    next = run.end
  }

  none
}

// Goes through the plan from `start`, where a request begins, to the first gap that has a held
// chunk to read. It returns where the last request before that begins, and the gap if there is one.
pub fn Planner.find_unread_gap(self, inventory: Inventory, start: Size) -> (Size, Span?) {
  proved require @matches(inventory)
  claim terminates
  claim if result.1 is some(gap) { gap.starts_with_read(inventory) and not gap.may_request }

  end = inventory.target.chunks.size
  var last_request = start, next = start
  while next < end {
    decreases end - next

    run = @run_from(inventory, next, end)
    if run.source is :held(_, _) {
      gap = Span { first: next, end: @missing.first_from(next) else end, may_request: false }
      return (last_request, gap)
    }

    if run.source is :server { last_request = next }
    next = run.end
  }

  (last_request, none)
}

// The first run in a plan of the chunks `first..limit`.
fn Planner.run_from(self, inventory: Inventory, first: Size, limit: Size) -> Run {
  require first < limit <= inventory.target.chunks.size
  proved require @matches(inventory)
  claim result.first == first and result.is_right(inventory, limit, self)

  source = inventory.source(first)
  end = if source is :server {
    @request_end(inventory, first, limit)
  } else {
    unbroken_end(inventory, first, limit)
  }

  Run { first, end, source }
}

// Finds the end of a request that starts at a missing chunk.
fn Planner.request_end(self, inventory: Inventory, first: Size, limit: Size) -> Size {
  require first < limit <= inventory.target.chunks.size
  proved require @matches(inventory) and inventory.source(first) is :server
  claim first < result <= limit
  claim is_worth_fetching(inventory, first, result, @request_cost)
  claim @is_full(inventory, first, result, limit)

  proof inventory.target.all_offsets_rise()
  chunks = inventory.target.chunks
  var reach = min((@lasts.first_from(first) else limit) + 1, limit)
  if @max_request_size is some(most) {
    fitting = chunks[first..reach].partition_point(chunk => chunk.end() - chunks[first].at <= most)
    reach = first + max(fitting, 1)
  }

  last = @missing.last_before(reach) else panic("the first chunk is missing")
  prove every index in first..last + 1 {
    inventory.source(index) is :server
      or is_in_small_gap(inventory, index, first, last + 1, @request_cost)
  } by {
    @bridges(inventory, index, first, last)
  }

  last + 1
}

// Finds the end of the chunks that lie side by side in the same source as the first.
fn unbroken_end(inventory: Inventory, first: Size, limit: Size) -> Size {
  require first < limit <= inventory.target.chunks.size
  claim first < result <= limit
  claim is_unbroken(inventory, first, result)

  for next in first + 1..limit {
    distance = inventory.target.chunks[next - 1].size
    if not follows(inventory.source(next - 1), inventory.source(next), distance) { return next }
  }

  limit
}

fn follows(earlier: Source, later: Source, distance: Size) -> Bool {
  match earlier {
    :held(file, at) =>
      later is :held(later_file, later_at) and later_file == file and later_at == at + distance
    :repeat(at) => later is :repeat(later_at) and later_at == at + distance
    :assembled => later is :assembled
    :server => false  // `request_end` joins these.
  }
}

// The claims above are written in terms of these definitions.

// Whether the steps lie end to end from 0 to `size`, and none is empty.
pub spec fn Plan.covers(self, size: Int) -> Bool {
  size == start_of(@steps, @steps.size)
    and every index, step in @steps { step.size > 0 and step.at == start_of(@steps, index) }
}

// Whether the step is made of whole chunks of the target, and its source has each of them.
pub spec fn Step.has_right_source(self, target: Manifest, held: [Manifest]) -> Bool {
  every chunk in target.chunks {
    if chunk.at < @at + @size and @at < chunk.end() {
      @contains(chunk) and @source.has_chunk(chunk, chunk.at - @at, target, held)
    }
  }
}

pub spec fn Step.contains(self, chunk: Chunk) -> Bool {
  @at <= chunk.at and chunk.end() <= @at + @size
}

// Whether the planner is up to date.
pub spec fn Planner.matches(self, inventory: Inventory) -> Bool { @matches_except(inventory, -1) }

pub spec fn Planner.matches_except(self, inventory: Inventory, changed: Int) -> Bool {
  chunks = inventory.target.chunks
  every index: Size {
    (index == changed
        or @missing.has(index) == (index < chunks.size and inventory.source(index) is :server))
      and @lasts.has(index) == is_last(@missing, index, inventory.target, @request_cost)
  }
}

// Whether the chunk is missing, and no later one that is lies a small gap away.
spec fn is_last(missing: IndexSet, index: Size, target: Manifest, request_cost: Size) -> Bool {
  chunks = target.chunks
  index < chunks.size and missing.has(index) and every later in index + 1..chunks.size {
    not (missing.has(later) and is_small_gap(chunks[index], chunks[later], request_cost))
  }
}

pub spec fn Planner.has_same_options(self, other: Planner) -> Bool {
  @request_cost == other.request_cost and @max_request_size == other.max_request_size
}

// Whether the run is one that the inventory calls for, in a plan of the chunks before `limit`.
pub spec fn Run.is_right(self, inventory: Inventory, limit: Size, planner: Planner) -> Bool {
  @end <= limit <= inventory.target.chunks.size
    and @source == inventory.source(@first)
    and if @source is :server {
      is_worth_fetching(inventory, @first, @end, planner.request_cost)
        and planner.is_full(inventory, @first, @end, limit)
    } else {
      is_unbroken(inventory, @first, @end)
    }
}

// Whether a request for `first..end` keeps to the cap, and has no room for any missing chunk before
// `limit` that's a small gap away.
pub spec fn Planner.is_full(
  self,
  inventory: Inventory,
  first: Size,
  end: Size,
  limit: Size,
) -> Bool {
  chunks = inventory.target.chunks
  first < end <= limit <= chunks.size
    and (end == first + 1 or fits(chunks[end - 1].end() - chunks[first].at, @max_request_size))
    and every index in end..limit {
      if inventory.source(index) is :server {
        not is_small_gap(chunks[end - 1], chunks[index], @request_cost)
          or not fits(chunks[index].end() - chunks[first].at, @max_request_size)
      }
    }
}

pub spec fn fits(size: Int, max_request_size: RequestSize?) -> Bool {
  if max_request_size is some(most) { size <= most } else { true }
}

// Whether the step fits the cap, or is just one chunk.
pub spec fn Step.keeps_to(self, max_request_size: RequestSize?, target: Manifest) -> Bool {
  fits(@size, max_request_size)
    or any chunk in target.chunks { chunk.at == @at and chunk.size == @size }
}

// Whether each later missing chunk is too far away to share the request, or wouldn't fit in it.
pub spec fn Step.takes_all_it_may(
  self,
  target: Manifest,
  held: [Manifest],
  request_cost: Size,
  max_request_size: RequestSize?,
) -> Bool {
  every chunk in target.chunks {
    if chunk.at >= @at + @size and is_missing(chunk, target, held) {
      chunk.at - (@at + @size) >= max(request_cost, 1)
        or not fits(chunk.end() - @at, max_request_size)
    }
  }
}

// Whether it's better to download a gap than to make another request.
spec fn is_small_gap(before: Chunk, after: Chunk, request_cost: Size) -> Bool {
  after.at == before.end() or after.at - before.end() < request_cost
}

// Whether each of these chunks has to be fetched, or is in a small gap between two that do.
pub spec fn is_worth_fetching(
  inventory: Inventory,
  first: Size,
  end: Size,
  request_cost: Size,
) -> Bool {
  end <= inventory.target.chunks.size and every index in first..end {
    inventory.source(index) is :server
      or is_in_small_gap(inventory, index, first, end, request_cost)
  }
}

spec fn is_in_small_gap(
  inventory: Inventory,
  index: Size,
  first: Size,
  end: Size,
  request_cost: Size,
) -> Bool {
  chunks = inventory.target.chunks
  index < end <= chunks.size and any before in first..index {
    inventory.source(before) is :server and any after in index + 1..end {
      inventory.source(after) is :server
        and is_small_gap(chunks[before], chunks[after], request_cost)
    }
  }
}

// Whether no small gap lies between a request that stops at `end` and a chunk that has to be
// fetched.
pub spec fn is_far_from_next(
  inventory: Inventory,
  end: Size,
  limit: Size,
  request_cost: Size,
) -> Bool {
  chunks = inventory.target.chunks
  0 < end <= limit <= chunks.size and every index in end..limit {
    if inventory.source(index) is :server {
      not is_small_gap(chunks[end - 1], chunks[index], request_cost)
    }
  }
}

// Whether each chunk in the step is missing, or is in a small gap between two in it that are.
pub spec fn Step.wastes_nothing(
  self,
  target: Manifest,
  held: [Manifest],
  request_cost: Size,
) -> Bool {
  every chunk in target.chunks {
    if @contains(chunk) and not is_missing(chunk, target, held) {
      any before in target.chunks {
        @at <= before.at < chunk.at
          and is_missing(before, target, held)
          and any after in target.chunks {
            chunk.at < after.at < @at + @size
              and is_missing(after, target, held)
              and after.at - before.end() < request_cost
          }
      }
    }
  }
}

// Whether no two requests touch, or are close enough that one for both would cost less.
pub spec fn Plan.has_requests_apart(self, request_cost: Size) -> Bool {
  every later, step in @steps {
    every earlier in 0..later {
      if step.source is :server and @steps[earlier].source is :server {
        step.at - (@steps[earlier].at + @steps[earlier].size) >= max(request_cost, 1)
      }
    }
  }
}

// Whether the sources of these chunks lie end to end, as the chunks do.
spec fn is_unbroken(inventory: Inventory, first: Size, end: Size) -> Bool {
  chunks = inventory.target.chunks
  end <= chunks.size and every index in first..end {
    inventory.source(index).is_further(inventory.source(first), chunks[index].at - chunks[first].at)
  }
}

spec fn start_of(steps: [Step], index: Int) -> Int {
  require 0 <= index <= steps.size

  if index == 0 { 0 } else { steps[index - 1].at + steps[index - 1].size }
}

spec fn are_adjacent(found: [Run], first: Int, end: Int) -> Bool {
  end == (if found.last() is some(last) { last.end } else { first }) and every index, run in found {
    first <= run.first
      and run.end <= end
      and run.first == if index == 0 { first } else { found[index - 1].end }
  }
}

// Counts the steps that supply the byte at this offset.
pub spec fn suppliers(steps: [Step], offset: Int) -> Int {
  steps.count(step => step.at <= offset < step.at + step.size)
}

pub proof fn Plan.supplies_each_byte_once(self, size: Int, offset: Int) {
  require @covers(size)
  claim suppliers(@steps, offset) == if 0 <= offset < size { 1 } else { 0 }

  prove every count in 0..@steps.size + 1 {
    suppliers(@steps[..count], offset) == if 0 <= offset < start_of(@steps, count) { 1 } else { 0 }
  }
}
