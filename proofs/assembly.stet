// What stays true inside an assembly as it goes on, and the lemmas that show it.

part of assembly

proof fn stay_due(
  scheduled: [Run],
  before: Inventory,
  after: Inventory,
  first: Size,
  request_cost: Size,
) {
  require are_due(scheduled, before, request_cost) and after.agrees_from(first, before)
  require every run in scheduled { first <= run.first }
  claim are_due(scheduled, after, request_cost)

  prove every run in scheduled { run.is_right(after, after.target.chunks.size, request_cost) } by {
    run.stays_right(before, after, request_cost)
  }
}

// Whether the exchange is the run's, and the first `taken` of its bytes have been dealt with.
spec fn Reading.matches_exchange(self, target: Manifest, taken: Int) -> Bool {
  read = @exchange.read
  @run.end <= target.chunks.size
    and read.size == target.chunks[@run.end - 1].end() - target.chunks[@run.first].at
    and (if @run.source is :held(file, at) {
      read.origin == :held(file) and read.at == at
    } else {
      read.origin is :server and read.at == target.chunks[@run.first].at
    })
    and taken + @remaining == read.size
    and @partial.size <= taken <= @exchange.bytes.size
    and @partial == @exchange.bytes[taken - @partial.size..taken]
}

// Whether each chunk that the read has got past has all come, and was either bad or is assembled.
spec fn Reading.has_taken_good(self, inventory: Inventory) -> Bool {
  chunks = inventory.target.chunks
  @index <= chunks.size and every index in @run.first..@index {
    start = chunks[index].at - chunks[@run.first].at
    start + chunks[index].size <= @exchange.bytes.size
      and (inventory.is_assembled(index)
        or not @exchange.delivers(@exchange.read.at + start, chunks[index]))
  }
}

// Whether all that's held against a chunk's sources is shown by the history, apart from one failure
// of each of the chunks `first..end`, which are being read from this source.
spec fn is_fair(
  inventory: Inventory,
  history: [Exchange],
  source: Source,
  first: Size,
  end: Size,
) -> Bool {
  every index, chunk in inventory.target.chunks {
    if inventory.source(index).needs_read() {
      inventory.failed_fetches(index)
          <= failed_attempts(history, chunk) + Int(source is :server and first <= index < end)
        and every file, manifest in inventory.held {
          every listed in manifest.chunks {
            if listed.is_like(chunk) {
              inventory.counts_on(index, file, listed.at)
                or has_failed(history, file, listed.at, chunk)
                or (first <= index < end
                  and source is :held(asked, at)
                  and asked == file
                  and listed.at == at + chunk.at - inventory.target.chunks[first].at)
            }
          }
        }
    }
  }
}

// Once a read has ended, it shows why the chunks before `blamed` were held against its source.
proof fn Reading.shows_why(self, inventory: Inventory, history: [Exchange], blamed: Size) {
  require @fits(inventory.target) and @matches_exchange(inventory.target, @exchange.bytes.size)
  require @run.first <= @index <= blamed <= @run.end and @has_taken_good(inventory)
  require @run.source is not :server or blamed <= max(@index, @run.first + 1)
  require is_fair(inventory, history, @run.source, @run.first, blamed)
  claim is_fair(inventory, history + [@exchange], :server, 0, 0)

  inventory.target.all_offsets_rise()
  spec chunks = inventory.target.chunks
  prove every index in @run.first..blamed {
    inventory.is_assembled(index)
      or @exchange.misses(
        @exchange.read.at + chunks[index].at - chunks[@run.first].at,
        chunks[index],
      )
  }
}

proof fn stays_fair(
  before: Inventory,
  after: Inventory,
  history: [Exchange],
  run: Run,
  index: Size,
) {
  spec chunks = before.target.chunks

  require run.first <= index < chunks.size and run.source.needs_read()
  require run.source is :server
    or before.source(index).is_further(run.source, chunks[index].at - chunks[run.first].at)
  require is_fair(before, history, run.source, run.first, index)
  require after.blames_at_most(before, index, run.source)

  claim is_fair(after, history, run.source, run.first, index + 1)
}

// Whether a try has been used up for each of this many reads.
spec fn has_paid(inventory: Inventory, reads: Int, max_attempts: Size) -> Bool {
  reads + inventory.tries_left(max_attempts)
    <= most_tries(inventory.target, inventory.held, max_attempts)
}

// The same, with one more read under way, which has got to the chunk at `index`.
spec fn pays_for_reads(
  inventory: Inventory,
  ended: Int,
  run: Run,
  index: Size,
  max_attempts: Size,
) -> Bool {
  if index == run.first {
    has_paid(inventory, ended, max_attempts) and inventory.may_try(index, run.source, max_attempts)
  } else {
    has_paid(inventory, ended + 1, max_attempts)
  }
}
