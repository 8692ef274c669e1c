// What stays true of the reads from call to call, and the lemmas that show it.

part of reads

spec fn Reading.exchange(self, has_ended: Bool) -> Exchange {
  Exchange { id: @id, read: @read, bytes: @bytes, has_ended }
}

// Whether the read is inside the target, and has exactly the rest of its chunks still to come.
spec fn Reading.fits(self, target: Manifest) -> Bool {
  @run.first <= @index <= @run.end
    and is_read_of(@run, @read, target, @is_later_place)
    and if @index == @run.end {
      @remaining == 0 and @partial.size == 0
    } else {
      chunk = target.chunks[@index]
      @partial.size < chunk.size
        and chunk.at + @partial.size + @remaining == target.chunks[@run.end - 1].end()
    }
}

// Whether the first `taken` of its bytes have been dealt with.
spec fn Reading.has_taken(self, taken: Int) -> Bool {
  taken + @remaining == @read.size
    and @partial.size <= taken <= @bytes.size
    and @partial == @bytes[taken - @partial.size..taken]
}

spec fn Reading.continues(self, earlier: Reading) -> Bool {
  @id == earlier.id
    and @run == earlier.run
    and @read == earlier.read
    and @is_later_place == earlier.is_later_place
    and @index >= earlier.index
}

// Whether the reads under way are just the exchanges that haven't ended.
spec fn is_recorded(
  under_way: Map<Size, Reading>,
  exchanges: [Exchange],
  target: Manifest,
) -> Bool {
  (every first, reading in under_way {
    reading.id.first == first
      and reading.run.first == first
      and reading.fits(target)
      and reading.has_taken(reading.bytes.size)
      and reading.id.number < exchanges.size
      and exchanges[reading.id.number] == reading.exchange(false)
  })
    and every number, exchange in exchanges {
      exchange.id.number == number
        and (exchange.has_ended or under_way.get(exchange.id.first)?.id == exchange.id)
    }
}

// Whether the extents are those of the requests under way.
spec fn are_listed(requests: Extents, under_way: Map<Size, Reading>) -> Bool {
  (every _, reading in under_way {
    if reading.read.origin is :server {
      requests.end_of(reading.read.at) == reading.read.at + reading.read.size
    }
  })
    and every at: Size {
      requests.end_of(at) is none
        or any _, reading in under_way { reading.read.origin is :server and reading.read.at == at }
    }
}

spec fn distance(target: Manifest, run: Run, index: Size) -> Int {
  if run.first <= index < target.chunks.size {
    target.chunks[index].at - target.chunks[run.first].at
  } else {
    0
  }
}

// Whether just one failure of the run's source has been held against each of the chunks
// `first..end` that still needs a read, and none against any other.
spec fn has_blamed(after: Inventory, before: Inventory, run: Run, first: Size, end: Size) -> Bool {
  after.has_same_contents(before) and every index in 0..after.target.chunks.size {
    if after.source(index).needs_read() {
      before.source(index).needs_read()
        and if first <= index < end {
          after.has_rejected(before, index, run.source, distance(after.target, run, index))
        } else {
          after.is_unchanged(before, index)
        }
    }
  }
}

// Whether each chunk that the read has got past since `first` came spoiled, if it still needs a
// read.
spec fn Reading.shows_spoiled(self, inventory: Inventory, first: Size) -> Bool {
  chunks = inventory.target.chunks
  @index <= chunks.size and every index in first..@index {
    start = distance(inventory.target, @run, index)
    start + chunks[index].size <= @bytes.size
      and not (inventory.source(index).needs_read()
        and @exchange(false).delivers(@read.at + start, chunks[index]))
  }
}

spec fn is_fair(
  inventory: Inventory,
  exchanges: [Exchange],
  went_on_at: Size,
  under_way: Map<Size, Reading>,
  max_attempts: Size,
) -> Bool {
  went_on_at <= exchanges.size and every index in 0..inventory.target.chunks.size {
    if inventory.source(index).needs_read() {
      keeps_untried_copies(inventory, exchanges, index)
        and has_gone_in_order(
          inventory,
          exchanges[went_on_at..],
          index,
          awaited_place(under_way, index),
          max_attempts,
        )
    }
  }
}

spec fn keeps_untried_copies(inventory: Inventory, exchanges: [Exchange], index: Size) -> Bool {
  index < inventory.target.chunks.size and every file, manifest in inventory.held {
    every listed in manifest.chunks {
      if listed.is_like(inventory.target.chunks[index]) {
        inventory.counts_on(index, file, listed.at)
          or has_failed(exchanges, file, listed.at, inventory.target.chunks[index])
      }
    }
  }
}

// The offset of the chunk's later place, if that's being read and hasn't all come.
spec fn awaited_place(under_way: Map<Size, Reading>, index: Size) -> Size? {
  if under_way.get(index) is some(reading) and reading.is_later_place and reading.index == index {
    reading.read.at
  } else {
    none
  }
}

// Whether the chunk's attempts have really failed. If it has moved to its later places, then it
// had used those up, and has failed at every place that it has tried, apart from one that's
// `awaited`.
spec fn has_gone_in_order(
  inventory: Inventory,
  exchanges: [Exchange],
  index: Size,
  awaited: Size?,
  max_attempts: Size,
) -> Bool {
  if index >= inventory.target.chunks.size { return false }
  (chunk, tried) = (inventory.target.chunks[index], inventory.later_tries(index))
  places = inventory.target.places_of(chunk)
  if tried == 0 {
    return awaited is none and inventory.failed_fetches(index) <= failed_attempts(exchanges, chunk)
  }

  failed_attempts(exchanges, chunk) >= max_attempts
    and tried < places.size
    and (awaited is none or awaited == places[tried].at)
    and places_have_failed(exchanges, inventory.target, chunk, tried + Int(awaited is none))
}

// How many more reads may begin with each set of chunks that are alike.
spec data Budget { tries: List<Int> }

spec fn Budget.spend(self, id: Int) -> Budget {
  if 0 <= id < @tries.size {
    Budget { tries: @tries.with_item_at(id, @tries[id] - 1) }
  } else {
    self
  }
}

spec fn Budget.pays_for(
  self,
  reads: Int,
  inventory: Inventory,
  under_way: Map<Size, Reading>,
  max_attempts: Size,
) -> Bool {
  reads + @tries.sum() <= most_tries(inventory.target, inventory.held, max_attempts)
    and (every count in @tries { count >= 0 })
    and every index in 0..inventory.target.chunks.size {
      if inventory.source(index).needs_read() {
        inventory.content_id(index) < @tries.size
          and @tries[inventory.content_id(index)]
            >= allowance(inventory, under_way, index, max_attempts)
      }
    }
}

// The chunk's tries, less one that a read under way is sure to use.
spec fn allowance(
  inventory: Inventory,
  under_way: Map<Size, Reading>,
  index: Size,
  max_attempts: Size,
) -> Int {
  is_pledged = under_way.get(index) is some(reading)
    and reading.index == index
    and inventory.may_try(index, reading.run.source, max_attempts)
  inventory.tries_left(index, max_attempts) - Int(is_pledged)
}

// Whether the maps differ at most in the read that begins with this chunk.
spec fn has_same_others(
  after: Map<Size, Reading>,
  before: Map<Size, Reading>,
  first: Size,
) -> Bool {
  every other: Size {
    other == first or identical(after.get(other), before.get(other))
  }
}

proof fn Reads.finds_no_overlap(self, read: Read) {
  require read.origin is not :server or @requests.has_room(read.at, read.size)
  claim every exchange in @exchanges {
    if exchange.is_open_request() and read.origin is :server {
      exchange.read.at + exchange.read.size <= read.at or read.at + read.size <= exchange.read.at
    }
  }
}

proof fn Reads.keeps_requests_apart(self, id: ReadId) {
  require @under_way.has(id.first)

  spec read = @under_way[id.first].read

  claim every first, other in @under_way {
    if first != id.first and read.origin is :server and other.read.origin is :server {
      other.read.at != read.at
    }
  } by {
    spec number = @under_way[id.first].id.number
    prove @exchanges[number].is_open_request() and @exchanges[other.id.number].is_open_request()
  }
}

proof fn starts_soundly(
  before: Reads,
  inventory: Inventory,
  under_way: Map<Size, Reading>,
  reading: Reading,
) {
  spec (first, max_attempts) = (reading.run.first, before.max_attempts)
  spec exchanges = before.exchanges + [reading.exchange(false)]

  require before.is_next_try(reading.run, reading.read) and not before.under_way.has(first)
  require reading.index == first
    and reading.is_later_place == before.goes_to_later_place(reading.run)
  require identical(under_way.get(first), some(reading))
    and has_same_others(under_way, before.under_way, first)
  require if reading.is_later_place {
    inventory.takes_later_place(before.inventory, first)
  } else {
    identical(inventory, before.inventory)
  }

  claim is_fair(inventory, exchanges, before.went_on_at, under_way, max_attempts)
  claim 0 <= allowance(inventory, under_way, first, max_attempts) < before.allowance(first)
  claim before.budget.spend(inventory.content_id(first))
    .pays_for(before.started + 1 - before.went_on_at, inventory, under_way, max_attempts)

  prove exchanges[before.went_on_at..] == before.fresh_exchanges() + [reading.exchange(false)]
  if reading.is_later_place { before.have_failed_so_far(first) }
}

// Whether the exchange is the read's, with more bytes or an end, and shows why each chunk from the
// read's up to `reached` was blamed.
spec fn Reading.leads_to(self, later: Exchange, inventory: Inventory, reached: Size) -> Bool {
  chunks = inventory.target.chunks
  later.id == @id
    and later.read == @read
    and @bytes.is_prefix_of(later.bytes)
    and @index <= reached <= @run.end <= chunks.size
    and every index in @index..reached {
      start = distance(inventory.target, @run, index)
      if inventory.source(index).needs_read() {
        later.misses(@read.at + start, chunks[index])
          and (@run.source is not :server
            or index == @run.first
            or start + chunks[index].size <= later.bytes.size)
      }
    }
}

proof fn Reading.shows_why(self, earlier: Reading, inventory: Inventory) {
  require @continues(earlier) and earlier.bytes.is_prefix_of(@bytes) and earlier.index >= @run.first
  require @fits(inventory.target)
    and @has_taken(@bytes.size)
    and @shows_spoiled(inventory, earlier.index)
  claim earlier.leads_to(@exchange(false), inventory, @index)
}

proof fn Reading.shows_rest_lost(self, inventory: Inventory, blamed: Size) {
  require @fits(inventory.target) and @has_taken(@bytes.size)
  require blamed == if @run.source is :server { max(@index, @run.first + 1) } else { @run.end }
  claim @leads_to(@exchange(true), inventory, blamed)

  inventory.target.all_offsets_rise()
}

// A failure stays one, whatever the read does next.
proof fn keeps_failures(exchanges: [Exchange], number: Size, later: Exchange, chunk: Chunk) {
  require number < exchanges.size

  spec (earlier, after) = (exchanges[number], exchanges.with_item_at(number, later))

  require not earlier.has_ended
    and earlier.read == later.read
    and earlier.bytes.is_prefix_of(later.bytes)

  claim failed_attempts(after, chunk)
    >= failed_attempts(exchanges, chunk)
      + Int(later.is_failed_attempt(chunk) and not earlier.is_failed_attempt(chunk))
  claim if later.is_failed_attempt(chunk) { failed_attempts(after, chunk) > 0 }
  claim every at: Size {
    if earlier.misses(at, chunk) { later.misses(at, chunk) }
  }
}

proof fn advances_soundly(
  before: Reads,
  inventory: Inventory,
  under_way: Map<Size, Reading>,
  later: Exchange,
  reached: Size,
) {
  require before.under_way.has(later.id.first)

  spec (first, max_attempts) = (later.id.first, before.max_attempts)
  spec reading = before.under_way[first]
  spec exchanges = before.exchanges.with_item_at(reading.id.number, later)

  require has_blamed(inventory, before.inventory, reading.run, reading.index, reached)
  require reading.leads_to(later, inventory, reached)
  require has_same_others(under_way, before.under_way, first)
  require if under_way.get(first) is some(going) {
    going.continues(reading) and going.index == reached
  } else {
    reached > first
  }

  claim is_fair(inventory, exchanges, before.went_on_at, under_way, max_attempts)
  claim every index in 0..inventory.target.chunks.size {
    if inventory.source(index).needs_read() {
      allowance(inventory, under_way, index, max_attempts) <= before.allowance(index)
    }
  }

  prove every index in 0..inventory.target.chunks.size {
    if inventory.source(index).needs_read() { keeps_untried_copies(inventory, exchanges, index) }
  } by {
    reading.keeps_copies(before.inventory, inventory, before.exchanges, later, reached, index)
  }

  spec position = reading.id.number - before.went_on_at
  spec fresh = before.fresh_exchanges().with_item_at(position, later)
  prove exchanges[before.went_on_at..] == fresh
  prove every index in 0..inventory.target.chunks.size {
    if inventory.source(index).needs_read() {
      has_gone_in_order(inventory, fresh, index, awaited_place(under_way, index), max_attempts)
    }
  } by {
    reading.keeps_order(
      before.inventory,
      inventory,
      before.fresh_exchanges(),
      position,
      later,
      reached,
      index,
      awaited_place(before.under_way, index),
      max_attempts,
    )
  }
}

spec fn Reading.advances(
  self,
  before: Inventory,
  after: Inventory,
  exchanges: [Exchange],
  position: Size,
  later: Exchange,
  reached: Size,
) -> Bool {
  position < exchanges.size
    and exchanges[position] == @exchange(false)
    and @fits(before.target)
    and @has_taken(@bytes.size)
    and has_blamed(after, before, @run, @index, reached)
    and @leads_to(later, after, reached)
}

proof fn Reading.keeps_copies(
  self,
  before: Inventory,
  after: Inventory,
  exchanges: [Exchange],
  later: Exchange,
  reached: Size,
  index: Size,
) {
  require @advances(before, after, exchanges, @id.number, later, reached)
  require index < after.target.chunks.size and after.source(index).needs_read()
  require keeps_untried_copies(before, exchanges, index)
  claim keeps_untried_copies(after, exchanges.with_item_at(@id.number, later), index)

  keeps_failures(exchanges, @id.number, later, after.target.chunks[index])
}

proof fn Reading.keeps_order(
  self,
  before: Inventory,
  after: Inventory,
  exchanges: [Exchange],
  position: Size,
  later: Exchange,
  reached: Size,
  index: Size,
  awaited: Size?,
  max_attempts: Size,
) {
  require @advances(before, after, exchanges, position, later, reached)
  require index < after.target.chunks.size and after.source(index).needs_read()
  require has_gone_in_order(before, exchanges, index, awaited, max_attempts)
  require if index == @run.first {
    awaited == if @is_later_place and @index == index { some(@read.at) } else { none }
  }

  spec still_awaited = if index == @run.first and reached > index { none } else { awaited }
  spec now = exchanges.with_item_at(position, later)

  claim has_gone_in_order(after, now, index, still_awaited, max_attempts)

  spec chunk = after.target.chunks[index]
  spec places = after.target.places_of(chunk)
  after.target.all_offsets_rise()
  keeps_failures(exchanges, position, later, chunk)
  prove every place in places {
    failed_attempts(now, place) >= failed_attempts(exchanges, place)
  }

  if awaited is not none and still_awaited is none {
    spec place = places[after.later_tries(index)]
    prove place.is_like(chunk)
    prove later.is_failed_attempt(place)
    keeps_failures(exchanges, position, later, place)
  }
}
