// What stays true inside an assembly as it goes on, and the lemmas that show it.

part of assembly

// Whether the exchange is the run's, and the first `taken` of its bytes have been dealt with.
spec fn Reading.matches_exchange(self, target: Manifest, taken: Int) -> Bool {
  read = @exchange.read
  @run.end <= target.chunks.size
    and read.size == target.chunks[@end() - 1].end() - target.chunks[@run.first].at
    and (if @run.source is :held(file, at) {
      read.origin == :held(file) and read.at == at
    } else {
      read.origin is :server and (@is_later_place or read.at == target.chunks[@run.first].at)
    })
    and taken + @remaining == read.size
    and @partial.size <= taken <= @exchange.bytes.size
    and @partial == @exchange.bytes[taken - @partial.size..taken]
}

// Whether each chunk that the read has got past has all come, and was either bad or is assembled.
spec fn Reading.has_taken_good(self, inventory: Inventory) -> Bool {
  chunks = inventory.target.chunks
  @index <= chunks.size and every index in @run.first..@index {
    start = chunks[index].at - chunks[@run.first].at
    start + chunks[index].size <= @exchange.bytes.size
      and (inventory.is_assembled(index)
        or not @exchange.delivers(@exchange.read.at + start, chunks[index]))
  }
}

// Whether all that's held against a chunk's sources is shown by the history, apart from one failure
// of each of the chunks `first..end`, which are being read from this source.
spec fn is_fair(
  inventory: Inventory,
  history: [Exchange],
  source: Source,
  first: Size,
  end: Size,
) -> Bool {
  every index, chunk in inventory.target.chunks {
    if inventory.source(index).needs_read() {
      (inventory.later_tries(index) > 0
          or inventory.failed_fetches(index)
            <= failed_attempts(history, chunk) + Int(source is :server and first <= index < end))
        and every file, manifest in inventory.held {
          every listed in manifest.chunks {
            if listed.is_like(chunk) {
              inventory.counts_on(index, file, listed.at)
                or has_failed(history, file, listed.at, chunk)
                or (first <= index < end
                  and source is :held(asked, at)
                  and asked == file
                  and listed.at == at + chunk.at - inventory.target.chunks[first].at)
            }
          }
        }
    }
  }
}

// Once a read has ended, it shows why the chunks before `blamed` were held against its source.
proof fn Reading.shows_why(self, inventory: Inventory, history: [Exchange], blamed: Size) {
  require @fits(inventory.target) and @matches_exchange(inventory.target, @exchange.bytes.size)
  require @run.first <= @index <= blamed <= @run.end and @has_taken_good(inventory)
  require @run.source is not :server or blamed <= max(@index, @run.first + 1)
  require is_fair(inventory, history, @run.source, @run.first, blamed)
  require @is_at_its_place(inventory)
  claim is_fair(inventory, history + [@exchange], :server, 0, 0)

  inventory.target.all_offsets_rise()
  spec chunks = inventory.target.chunks
  prove every index in @run.first..blamed {
    inventory.is_assembled(index)
      or @exchange.misses(
        @exchange.read.at + chunks[index].at - chunks[@run.first].at,
        chunks[index],
      )
  }
}

proof fn stays_fair(
  before: Inventory,
  after: Inventory,
  history: [Exchange],
  run: Run,
  index: Size,
) {
  spec chunks = before.target.chunks

  require run.first <= index < chunks.size and run.source.needs_read()
  require run.source is :server
    or before.source(index).is_further(run.source, chunks[index].at - chunks[run.first].at)
  require is_fair(before, history, run.source, run.first, index)
  require after.blames_at_most(before, index, run.source) and after.keeps_later_tries(before)

  claim is_fair(after, history, run.source, run.first, index + 1)
}

// The chunk whose later place is being read, or -1.
spec fn Reading.awaited(self) -> Int {
  if @is_later_place { @run.first } else { -1 }
}

// Whether a read of a later place is at the last one that the inventory gave out.
spec fn Reading.is_at_its_place(self, inventory: Inventory) -> Bool {
  @run.first < inventory.target.chunks.size
    and if @is_later_place {
      places = inventory.target.places_of(inventory.target.chunks[@run.first])
      position = inventory.later_tries(@run.first)
      @run.source is :server
        and 0 < position < places.size
        and @exchange.read.at == places[position].at
    }
}

// Whether each chunk that has gone on to its later places had used up its attempts, and has failed
// at every place that it has tried, apart from the last one of the `awaited` chunk.
spec fn has_gone_in_order(
  inventory: Inventory,
  history: [Exchange],
  max_attempts: Size,
  awaited: Int,
) -> Bool {
  every index, chunk in inventory.target.chunks {
    tried = inventory.later_tries(index)
    if inventory.source(index).needs_read() and tried > 0 {
      failed_attempts(history, chunk) >= max_attempts
        and places_have_failed(history, inventory.target, chunk, 1 + tried - Int(index == awaited))
    }
  }
}

proof fn stays_in_order(
  before: Inventory,
  after: Inventory,
  history: [Exchange],
  max_attempts: Size,
  awaited: Int,
) {
  require has_gone_in_order(before, history, max_attempts, awaited)
  require after.keeps_later_tries(before)
  claim has_gone_in_order(after, history, max_attempts, awaited)
}

// A chunk whose attempts are used up has failed at every place that it has tried.
proof fn has_failed_so_far(
  inventory: Inventory,
  history: [Exchange],
  index: Size,
  max_attempts: Size,
) {
  require index < inventory.target.chunks.size and inventory.source(index) is :server
  require inventory.failed_fetches(index) >= max_attempts > 0
  require is_fair(inventory, history, :server, 0, 0)
  require has_gone_in_order(inventory, history, max_attempts, -1)

  spec chunk = inventory.target.chunks[index]

  claim failed_attempts(history, chunk) >= max_attempts
  claim places_have_failed(history, inventory.target, chunk, 1 + inventory.later_tries(index))

  inventory.reads_first_place(index)
}

proof fn moves_on_fairly(
  before: Inventory,
  after: Inventory,
  history: [Exchange],
  index: Size,
  max_attempts: Size,
) {
  require index < before.target.chunks.size and before.source(index) is :server
  require before.failed_fetches(index) >= max_attempts > 0
  require is_fair(before, history, :server, 0, 0)
  require has_gone_in_order(before, history, max_attempts, -1)
  require after.takes_later_place(before, index, 1)
  claim is_fair(after, history, :server, 0, 0)
  claim has_gone_in_order(after, history, max_attempts, index)

  has_failed_so_far(before, history, index, max_attempts)
}

// Once a read of a later place has ended, either its chunk is assembled or that place has failed.
proof fn Reading.shows_place_failed(
  self,
  inventory: Inventory,
  history: [Exchange],
  max_attempts: Size,
) {
  require @fits(inventory.target) and @matches_exchange(inventory.target, @exchange.bytes.size)
  require @run.first <= @index and @has_taken_good(inventory) and @is_at_its_place(inventory)
  require has_gone_in_order(inventory, history, max_attempts, @awaited())
  claim has_gone_in_order(inventory, history + [@exchange], max_attempts, -1)

  spec chunk = inventory.target.chunks[@run.first]
  if @is_later_place and not inventory.is_assembled(@run.first) {
    spec place = inventory.target.places_of(chunk)[inventory.later_tries(@run.first)]
    prove place.is_like(chunk)
    prove @exchange.is_failed_attempt(place)
  }
}

// Whether the chunk is missing, and has used up a try for each of this many requests.
spec fn is_stalled_at(
  index: Size,
  inventory: Inventory,
  requests: Int,
  max_attempts: Size,
) -> Bool {
  index < inventory.target.chunks.size
    and inventory.source(index) is :server
    and requests
      <= min(inventory.failed_fetches(index), max_attempts)
        + min(inventory.later_tries(index), max_attempts)
}

// The same for a read that's under way, unless the server has begun to answer it.
spec fn Reading.is_stalled(self, inventory: Inventory, requests: Int, max_attempts: Size) -> Bool {
  if @run.source is not :server { return requests == 0 }
  @exchange.bytes.size > 0
    or (@index == @run.first
      and is_stalled_at(@run.first, inventory, requests + Int(@is_later_place), max_attempts)
      and (@is_later_place or inventory.failed_fetches(@run.first) < max_attempts))
}

// Whether a try has been used up for each of this many reads.
spec fn has_paid(inventory: Inventory, reads: Int, max_attempts: Size) -> Bool {
  reads + inventory.tries_left(max_attempts)
    <= most_tries(inventory.target, inventory.held, max_attempts)
}

// The same, with one more read under way, which has got to the chunk at `index`.
spec fn pays_for_reads(
  inventory: Inventory,
  ended: Int,
  run: Run,
  index: Size,
  max_attempts: Size,
) -> Bool {
  has_paid(inventory, ended + 1, max_attempts)
    or (index == run.first
      and has_paid(inventory, ended, max_attempts)
      and inventory.may_try(index, run.source, max_attempts))
}
