// Lemmas about runs of chunks, and about the steps that they become, which are in bytes.

part of planning

// Whether the step is the run's, in bytes.
spec fn Step.spans(self, run: Run, target: Manifest) -> Bool {
  run.end <= target.chunks.size
    and @at == target.chunks[run.first].at
    and @at + @size == target.chunks[run.end - 1].end()
    and @source == run.source
}

proof fn chunk_is_in_or_out(target: Manifest, run: Run, step: Step, index: Int) {
  require step.spans(run, target) and 0 <= index < target.chunks.size

  spec chunk = target.chunks[index]
  claim if run.first <= index < run.end {
    step.contains(chunk)
  } else {
    chunk.end() <= step.at or step.at + step.size <= chunk.at
  }
}

proof fn run_has_right_source(inventory: Inventory, run: Run, step: Step, planner: Planner) {
  require inventory.is_fresh() and step.spans(run, inventory.target)
  require run.is_right(inventory, inventory.target.chunks.size, planner)
  claim step.has_right_source(inventory.target, inventory.held)

  prove every index, chunk in inventory.target.chunks {
    if chunk.at < step.at + step.size and step.at < chunk.end() {
      step.contains(chunk)
        and step.source.has_chunk(chunk, chunk.at - step.at, inventory.target, inventory.held)
    }
  } by {
    chunk_is_in_or_out(inventory.target, run, step, index)
  }
}

proof fn run_wastes_nothing(inventory: Inventory, run: Run, step: Step, request_cost: Size) {
  require inventory.is_fresh() and step.spans(run, inventory.target)
  require is_worth_fetching(inventory, run.first, run.end, request_cost)
  claim step.wastes_nothing(inventory.target, inventory.held, request_cost)

  spec target = inventory.target
  prove every index, chunk in target.chunks {
    (inventory.source(index) is :server) == is_missing(chunk, target, inventory.held)
  } by {
    inventory.fetches_what_is_missing(index)
  }

  // The step's bytes are just the run's chunks, so what's known of the run holds of the step.
  prove every index, chunk in target.chunks {
    step.contains(chunk) == (run.first <= index < run.end)
  } by {
    chunk_is_in_or_out(target, run, step, index)
  }

  target.all_offsets_rise()
}

proof fn run_is_full(inventory: Inventory, run: Run, step: Step, planner: Planner) {
  spec target = inventory.target

  require inventory.is_fresh() and step.spans(run, target)
  require planner.is_full(inventory, run.first, run.end, target.chunks.size)

  claim step.keeps_to(planner.max_request_size, target)
  claim step.takes_all_it_may(
    target, inventory.held, planner.request_cost, planner.max_request_size,
  )

  target.all_offsets_rise()
}

// Between two missing chunks with no last one before the second, every gap is small.
proof fn Planner.bridges(self, inventory: Inventory, index: Size, first: Size, last: Size) {
  require @matches(inventory)
    and first <= index <= last
    and @missing.has(first)
    and @missing.has(last)
  require every other in first..last { not @lasts.has(other) }
  claim inventory.source(index) is :server
    or is_in_small_gap(inventory, index, first, last + 1, @request_cost)

  inventory.target.all_offsets_rise()
  if not @missing.has(index)
      and @missing.last_before(index) is some(before)
      and @missing.first_from(index) is some(after) {
    prove not is_last(@missing, before, inventory.target, @request_cost)
  }
}
