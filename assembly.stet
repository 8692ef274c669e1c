// Carries out a plan, checks each piece, and plans again around the bad ones. The caller does all
// of the reading and writing.

part proofs/assembly

import ./history {
  Exchange, count_requests, every_copy_has_failed, failed_attempts, has_failed, places_have_failed,
  server_sent_nothing,
}
import ./inventory { Inventory, Piece, Source, most_tries }
import ./manifest { Manifest }
import ./planning { Plan, Planner, RequestSize, Run, default_request_cost, is_far_from_next }
import ./schedule { Schedule, Span }

pub data Options {
  request_cost: Size = default_request_cost,  // A gap of fewer bytes than this is bridged.

  // The server gets this many tries at a chunk's first place, and then one try at each of up to
  // this many of its later places.
  max_attempts: Size where it > 0 = 3,

  // No request is larger than this, unless it's for a single chunk.
  max_request_size: RequestSize? = none,
}

// One of the held files, by its position in the list of their manifests, or the server's file.
pub type Origin = held(file: Size) | server

// Asks the caller for `size` bytes, starting at the offset `at` in the origin.
pub data Read { origin: Origin, at: Size, size: Size } where size > 0

// The value for an HTTP Range header, in which the last offset is inclusive.
pub fn Read.range_header(self) -> Text { "bytes={@at}-{@at + @size - 1}" }

// No held file has a good copy of this chunk of the target, and the server has had all its
// attempts.
pub data Unavailable { at: Size, size: Size }

Unavailable is Shown {
  fn text(self) -> Text {
    "the server sent no good copy of the {@size} bytes at offset {@at} within max_attempts"
  }
}

// More bytes were pushed than the read asked for, as happens if a server ignores the range.
pub data TooManyBytes { pushed: Size, expected: Size }

TooManyBytes is Shown {
  fn text(self) -> Text {
    "{@pushed} bytes came, but the read had only {@expected} left"
  }
}

// The read that's under way. `partial` has what has come so far of the chunk at `index`.
type Reading {
  run: Run,
  index: Size,
  partial: List<u8>,
  remaining: Size,
  exchange: ProofOnly<Exchange>,
  is_later_place: ProofOnly<Bool>,  // If so, it's for just the run's first chunk, from elsewhere.
}

// Call `next` for a read, `push` its bytes, and write the pieces that come back.
pub type Assembly {
  inventory: Inventory,
  planner: Planner,
  options: Options,
  scheduled: Schedule,
  settled: Size = 0,  // No read of a held file can still change the requests before this chunk.
  reading: Reading? = none,
  history: ProofOnly<List<Exchange>> = proof_only([]),
}
  claim every span in @scheduled.spans() { span.end <= @inventory.target.chunks.size }
  claim if @reading is some(reading) {
    reading.fits(@inventory.target) and reading.is_due(@inventory, @options.request_cost)
  }

  claim @planner.matches(@inventory) and @planner.request_cost == @options.request_cost

  // No copy is given up, and no attempt is counted, without a read that shows why.
  claim if @reading is some(reading) {
    reading.matches_exchange(@inventory.target, reading.exchange.bytes.size)
      and reading.has_taken_good(@inventory)
      and is_fair(@inventory, @history, reading.run.source, reading.run.first, reading.index)
  } else {
    is_fair(@inventory, @history, :server, 0, 0)
  }

  // A later place is only tried once those before it have failed.
  claim if @reading is some(reading) {
    reading.is_at_its_place(@inventory)
      and has_gone_in_order(@inventory, @history, @options.max_attempts, reading.awaited())
  } else {
    has_gone_in_order(@inventory, @history, @options.max_attempts, -1)
  }

  // Until the server sends something, every request is for one chunk, and uses up one of its tries.
  claim if server_sent_nothing(@history) {
    if @reading is some(reading) {
      reading.is_stalled(@inventory, count_requests(@history), @options.max_attempts)
    } else {
      count_requests(@history) == 0
        or (@scheduled.spans().first() is some(span)
          and is_stalled_at(
            span.first,
            @inventory,
            count_requests(@history),
            @options.max_attempts,
          ))
    }
  }

  // Each read uses up a try, at its first chunk.
  claim if @reading is some(reading) {
    pays_for_reads(@inventory, @history.size, reading.run, reading.index, @options.max_attempts)
  } else {
    has_paid(@inventory, @history.size, @options.max_attempts)
  }

pub fn Assembly.new(target: Manifest, held: [Manifest], options: Options = Options {}) -> Assembly {
  claim result.target() == target and result.held() == held and result.options() == options
  claim every index in 0..target.chunks.size { not result.has_supplied(index) }
  claim result.history().size == 0 and result.current() is none

  inventory = Inventory(target, held)
  planner = Planner(inventory, options.request_cost, options.max_request_size)

  // The files go first, so that the requests are chosen knowing which of their pieces are bad.
  var scheduled = Schedule()
  scheduled.add(Span { first: 0, end: target.chunks.size, may_request: false })
  Assembly { inventory, planner, options, scheduled }
}

// The plan as it stands, given what has been assembled.
pub fn Assembly.plan(self) -> Plan {
  claim result.covers(@target().size())

  @planner.plan(@inventory)
}

// Ends the current read, and returns the next one, or none if the target is complete. If a read
// can't be finished, just call this, and whatever didn't come is sought again.
pub fn Assembly.next(edit self) -> Read? fails Unavailable {
  claim @hands_over(old self, [])
  claim if succeeds and result is none {
    every index in 0..@target().chunks.size { @has_supplied(index) }
  }

  // It doesn't download what's held, except across a small gap.
  claim if succeeds and result is some(read) and read.origin is :server {
    @is_best_request(read) or @is_last_resort(read)
  }

  claim every index, chunk in @target().chunks {
    if @must_fetch(index) {
      not @has_supplied(index) and every_copy_has_failed(@history(), @held(), chunk)
    }
  }

  // It only gives up on a chunk that no source has delivered when it was asked to.
  claim if fails Unavailable(lost) {
    any index, chunk in @target().chunks {
      chunk.at == lost.at
        and chunk.size == lost.size
        and @target().places_of(chunk).first() == chunk
        and not @has_supplied(index)
        and every_copy_has_failed(@history(), @held(), chunk)
        and failed_attempts(@history(), chunk) >= @options().max_attempts
        and places_have_failed(@history(), @target(), chunk, 1 + @options().max_attempts)
    }
  }

  // It can't go on asking for ever.
  claim terminates
  claim @exchanges().size <= most_tries(@target(), @held(), @options().max_attempts)
  claim if server_sent_nothing(@history()) {
    count_requests(@exchanges()) <= 2 * @options().max_attempts
  }

  claim @history() == (old self).exchanges()
  claim if succeeds and result is some(read) {
    @current() == Exchange { read, bytes: [] }
  } else {
    @current() is none
  }

  @end_read()
  var (run, span) = @peek() else {
    @schedule_rest()
    try @peek()
  }

  step = run.step(@inventory.target)
  spec before = @inventory
  proof @inventory.reads_first_place(run.first)
  read = if run.source is :held(file, at) {
    Read { origin: :held(file), at, size: step.size }
  } else if @inventory.failed_fetches(run.first) < @options.max_attempts {
    Read { origin: :server, at: step.at, size: step.size }
  } else {
    // Only the run's first chunk is read. The rest is planned again.
    chunk = @inventory.target.chunks[run.first]
    proof has_failed_so_far(@inventory, @history, run.first, @options.max_attempts)
    at = @inventory.take_later_place(run.first, @options.max_attempts)
      else fail Unavailable { at: chunk.at, size: chunk.size }
    run = Run { ..run, end: run.first + 1 }
    proof moves_on_fairly(before, @inventory, @history, run.first, @options.max_attempts)
    Read { origin: :server, at, size: chunk.size }
  }

  _ = @scheduled.pop()
  @scheduled.add(Span { ..span, first: run.end })
  exchange: ProofOnly<Exchange> = proof_only(Exchange { read, bytes: [] })
  is_later_place: ProofOnly<Bool> =
    proof_only(run.source is :server and before.failed_fetches(run.first) >= @options.max_attempts)
  @reading = Reading {
    run,
    index: run.first,
    partial: [],
    remaining: read.size,
    exchange,
    is_later_place,
  }

  read
}

// Takes the next bytes of the current read, in parts of any size, and returns the pieces that they
// complete. A piece that fails its checksum is left out, and `next` asks for it again.
pub fn Assembly.push(edit self, bytes: [u8]) -> List<Piece> fails TooManyBytes {
  claim if succeeds { @hands_over(old self, result) } else { identical(self, old self) }
  claim terminates
  claim @history() == (old self).history()
  claim if (old self).current() is some(before) {
    fails == (before.bytes.size + bytes.size > before.read.size)
      and if succeeds {
        @current() == Exchange { read: before.read, bytes: before.bytes + bytes }
      }
  } else {
    fails == (bytes.size > 0) and @current() is none
  }

  expected = @reading?.remaining else 0
  if bytes.size > expected { fail TooManyBytes { pushed: bytes.size, expected } }
  edit reading = @reading else return []

  spec before = @inventory
  spec earlier = reading.exchange
  spec start = reading.index
  reading.exchange = proof_only(Exchange { read: earlier.read, bytes: earlier.bytes + bytes })
  var pieces = List<Piece>(), at = 0
  while at < bytes.size {
    // Without this one, the proof is only found by a long search.
    invariant @inventory.hands_over(before, pieces)
    invariant @inventory.keeps_later_tries(before)
    invariant bytes.size > 0 or (identical(@inventory, before) and reading.index == start)
    invariant start <= reading.index and @inventory.agrees_from(reading.index, before)
    invariant reading.fits(@inventory.target) and bytes.size - at <= reading.remaining
    invariant reading.matches_exchange(@inventory.target, earlier.bytes.size + at)
    invariant reading.has_taken_good(@inventory)
    invariant is_fair(@inventory, @history, reading.run.source, reading.run.first, reading.index)
    invariant pays_for_reads(
      @inventory, @history.size, reading.run, reading.index, @options.max_attempts,
    )
    invariant reading.is_due(@inventory, @options.request_cost)
    decreases bytes.size - at

    size = @inventory.target.chunks[reading.index].size
    part = bytes[at..].first_items(size - reading.partial.size)
    reading.partial.extend(part)
    reading.remaining -= part.size
    at += part.size
    if reading.partial.size < size { break }

    spec unchecked = @inventory
    whole = replace(edit reading.partial, [])
    if @inventory.accept(reading.index, whole) is some(piece) {
      pieces.push(piece)
    } else {
      @inventory.reject(reading.index, reading.run.source)
    }

    @planner.update(@inventory, @inventory.first_like(reading.index))

    // These two keep the proof of `has_taken_good` short.
    prove @inventory.is_assembled(reading.index)
      or not reading.exchange.delivers(
        reading.exchange.read.at + earlier.bytes.size + at - size,
        @inventory.target.chunks[reading.index],
      )
    prove every index in 0..@inventory.target.chunks.size {
      @inventory.is_assembled(index) or not unchecked.is_assembled(index)
    }

    prove @inventory.uses_try(unchecked, reading.index, reading.run.source, @options.max_attempts)
    proof stays_fair(unchecked, @inventory, @history, reading.run, reading.index)
    reading.index += 1
  }

  proof stays_in_order(before, @inventory, @history, @options.max_attempts, reading.awaited())
  pieces
}

// Plans again for just the read's chunks, so that many bad pieces or dropped requests don't each
// cost a pass over the whole target.
fn Assembly.end_read(edit self) {
  claim @hands_over(old self, []) and @reading is none
  claim @history() == (old self).exchanges()

  reading = @reading.take() else return
  run = reading.run
  was_request = run.source is :server

  // A file that ends early has lost the rest too. A dropped connection says nothing of the rest,
  // and only counts as an attempt if it didn't get past its first chunk.
  blamed = if was_request { max(reading.index, run.first + 1) } else { run.end }
  spec before = @inventory
  for index in reading.index..blamed {
    invariant @inventory.hands_over(before, []) and @inventory.agrees_from(index, before)
    invariant @inventory.keeps_later_tries(before)
    invariant if reading.index == run.first
        and was_request
        and before.source(run.first) is :server {
      @inventory.source(run.first) is :server
        and @inventory.failed_fetches(run.first)
          == before.failed_fetches(run.first) + index - run.first
    }

    invariant is_fair(@inventory, @history, run.source, run.first, index)
    invariant pays_for_reads(@inventory, @history.size, run, index, @options.max_attempts)

    spec unblamed = @inventory
    @inventory.reject(index, run.source)
    @planner.update(@inventory, index)
    proof stays_fair(unblamed, @inventory, @history, run, index)
  }

  proof stays_in_order(before, @inventory, @history, @options.max_attempts, reading.awaited())
  proof reading.shows_place_failed(@inventory, @history, @options.max_attempts)
  proof reading.shows_why(@inventory, @history, blamed)
  @history = proof_only(@history + [reading.exchange])

  // What a held file has lost waits for the other reads, so it can share a request with others.
  @scheduled.add(Span { first: run.first, end: run.end, may_request: was_request })
}

// Schedules the requests, once the plan has no reads of held files left. With a cap, a bad held
// piece can move the cuts between requests and uncover more of those, which may be bad in turn. So
// they're taken a gap at a time, from the left, where a pass over the target for each would be too
// slow.
fn Assembly.schedule_rest(edit self) {
  (last_request, gap) = @planner.find_unread_gap(@inventory, @settled)
  @settled = last_request
  @scheduled.add(gap else Span { first: 0, end: @inventory.target.chunks.size, may_request: true })
}

// Drops whatever needs no read from the front of the schedule, and returns the read that's then at
// the front, with its span.
fn Assembly.peek(edit self) -> (Run, Span)? {
  while @scheduled.pop() is some(span) {
    run = @planner.first_read(@inventory, span) else continue
    @scheduled.add(Span { ..span, first: run.first })
    return (run, span)
  }

  none
}

// The claims above are written in terms of these definitions.

pub spec fn Assembly.target(self) -> Manifest { @inventory.target }

pub spec fn Assembly.held(self) -> [Manifest] { @inventory.held }

pub spec fn Assembly.options(self) -> Options { @options }

// The reads that have ended, in order.
pub spec fn Assembly.history(self) -> [Exchange] { @history }

// The read that's under way.
pub spec fn Assembly.current(self) -> Exchange? {
  if @reading is some(reading) { reading.exchange } else { none }
}

pub spec fn Assembly.exchanges(self) -> [Exchange] {
  if @current() is some(current) { @history + [current] } else { @history }
}

// Whether the server is the only source left for the chunk at this position.
pub spec fn Assembly.must_fetch(self, index: Size) -> Bool {
  index < @inventory.target.chunks.size and @inventory.source(index) is :server
}

// Whether the request is for chunks that have to be fetched and the small gaps between them, and
// stops only where a new request would cost no more than going on.
pub spec fn Assembly.is_best_request(self, read: Read) -> Bool {
  @reading is some(reading)
    and reading.run.source is :server
    and reading.run.is_right(@inventory, @target().chunks.size, @planner)
    and read.at == @target().chunks[reading.run.first].at
    and read.at + read.size == @target().chunks[reading.run.end - 1].end()
}

// Whether the request is for one of the first `max_attempts` later places of a chunk that has to be
// fetched, has had its attempts, and has failed at every place before this one.
pub spec fn Assembly.is_last_resort(self, read: Read) -> Bool {
  any index, chunk in @target().chunks {
    @must_fetch(index)
      and failed_attempts(@history(), chunk) >= @options.max_attempts
      and any position, place in @target().places_of(chunk) {
        0 < position <= @options.max_attempts
          and read.at == place.at
          and read.size == chunk.size
          and places_have_failed(@history(), @target(), chunk, position)
      }
  }
}

// Whether `push` has returned a piece for the chunk at this position in the target's manifest.
pub spec fn Assembly.has_supplied(self, index: Size) -> Bool {
  index < @inventory.target.chunks.size and @inventory.is_assembled(index)
}

// Whether getting here from `before` gave out just these pieces, each of them right and new.
pub spec fn Assembly.hands_over(self, before: Assembly, pieces: [Piece]) -> Bool {
  @options == before.options and @inventory.hands_over(before.inventory, pieces)
}

// The end of the chunks that the read is for.
spec fn Reading.end(self) -> Int {
  if @is_later_place { @run.first + 1 } else { @run.end }
}

// Whether the read is inside the target, and has exactly the rest of its chunks still to come.
spec fn Reading.fits(self, target: Manifest) -> Bool {
  @index <= @end() <= @run.end <= target.chunks.size
    and if @index == @end() {
      @remaining == 0
    } else {
      chunk = target.chunks[@index]
      @partial.size < chunk.size
        and chunk.at + @partial.size + @remaining == target.chunks[@end() - 1].end()
    }
}

// Whether the rest of the read is still as it was planned.
spec fn Reading.is_due(self, inventory: Inventory, request_cost: Size) -> Bool {
  chunks = inventory.target.chunks
  @run.first <= @index
    and @run.end <= chunks.size
    and @run.source.needs_read()
    and if @run.source is :server {
      is_far_from_next(inventory, @run.end, chunks.size, request_cost)
    } else {
      every index in @index..@run.end {
        inventory.source(index).is_further(@run.source, chunks[index].at - chunks[@run.first].at)
      }
    }
}
