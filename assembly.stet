// Carries out a plan, checks each piece, and plans again around the bad ones. The caller does all
// of the reading and writing.

import ./history {
  Exchange, count_requests, every_copy_has_failed, failed_attempts, has_advanced, have_all_ended,
  is_under_way, places_have_failed, server_sent_nothing,
}
import ./inventory { Piece, most_tries }
import ./manifest { Manifest }
import ./planning { Plan, RequestSize, default_request_cost }
import ./reads { ReadId, Reads }
import ./schedule { Schedule, Span }

pub data Options {
  request_cost: Size = default_request_cost,  // A gap of fewer bytes than this is bridged.

  // The server gets this many tries at a chunk's first place, and then one try at each of up to
  // this many of its later places.
  max_attempts: Size where it > 0 = 3,

  // No request is larger than this, unless it's for a single chunk.
  max_request_size: RequestSize? = none,
}

// One of the held files, by its position in the list of their manifests, or the server's file.
pub type Origin = held(file: Size) | server

// Asks the caller for `size` bytes, starting at the offset `at` in the origin.
pub data Read { origin: Origin, at: Size, size: Size } where size > 0

// The value for an HTTP Range header, in which the last offset is inclusive.
pub fn Read.range_header(self) -> Text { "bytes={@at}-{@at + @size - 1}" }

// What the caller should do next. It's only `wait` while some read is under way.
pub type Turn = read(id: ReadId, read: Read) | wait | complete

// No held file has a good copy of this chunk of the target, and the server has had all its
// attempts.
pub data Unavailable { at: Size, size: Size }

Unavailable is Shown {
  fn text(self) -> Text {
    "the server sent no good copy of the {@size} bytes at offset {@at} within max_attempts"
  }
}

// More bytes were pushed than the read asked for, as happens if a server ignores the range.
pub data TooManyBytes { pushed: Size, expected: Size }

TooManyBytes is Shown {
  fn text(self) -> Text {
    "{@pushed} bytes came, but the read had only {@expected} left"
  }
}

// Bytes came for a read that had been ended, as they may from a connection that timed out.
pub data ReadEnded {}

ReadEnded is Shown {
  fn text(self) -> Text { "bytes came for a read that had already ended" }
}

// Call `next` for a read, `push` its bytes, and write the pieces that come back. For several reads
// at once, call `start_read`, `push_to` and `end_read` instead.
pub type Assembly {
  reads: Reads,
  options: Options,
  scheduled: Schedule,
  settled: Size = 0,  // No read of a held file can still change the requests before this chunk.
  given_up: Size? = none,  // No read starts until this chunk has come.
  latest: ReadId? = none,  // This is the read that `next` last returned.
}
  claim if @given_up is some(index) { index < @reads.inventory.target.chunks.size }

pub fn Assembly.new(target: Manifest, held: [Manifest], options: Options = Options {}) -> Assembly {
  claim result.target() == target and result.held() == held and result.options() == options
  claim every index in 0..target.chunks.size { not result.has_supplied(index) }
  claim result.exchanges().size == 0 and result.current() is none

  // The files go first, so that the requests are chosen knowing which of their pieces are bad.
  var scheduled = Schedule()
  scheduled.add(Span { first: 0, end: target.chunks.size, may_request: false })
  Assembly { reads: Reads(target, held, options), options, scheduled }
}

// The plan as it stands, given what has been assembled.
pub fn Assembly.plan(self) -> Plan {
  claim result.covers(@target().size())

  @reads.planner.plan(@reads.inventory)
}

// Ends the current read, and returns the next one, or none if the target is complete. If a read
// can't be finished, just call this, and whatever didn't come is sought again. It can't say to
// wait, so it also ends any reads that came from `start_read`.
pub fn Assembly.next(edit self) -> Read? fails Unavailable {
  claim @hands_over(old self, [])
  claim if succeeds and result is none {
    every index in 0..@target().chunks.size { @has_supplied(index) }
  }

  // It doesn't download what's held, except across a small gap.
  claim if succeeds and result is some(read) and read.origin is :server {
    @is_best_request(read) or @is_last_resort(read)
  }

  claim every index, chunk in @target().chunks {
    if @must_fetch(index) {
      not @has_supplied(index) and every_copy_has_failed(@exchanges(), @held(), chunk)
    }
  }

  // It only gives up on a chunk that no source has delivered when it was asked to.
  claim if fails Unavailable(lost) {
    any index, chunk in @target().chunks {
      chunk.at == lost.at
        and chunk.size == lost.size
        and @target().places_of(chunk).first() == chunk
        and not @has_supplied(index)
        and every_copy_has_failed(@exchanges(), @held(), chunk)
        and failed_attempts(@exchanges(), chunk) >= @options().max_attempts
        and places_have_failed(@exchanges(), @target(), chunk, 1 + @options().max_attempts)
    }
  }

  // It can't go on asking for ever.
  claim terminates
  claim @exchanges().size <= most_tries(@target(), @held(), @options().max_attempts)
  claim if server_sent_nothing(@exchanges()) {
    count_requests(@exchanges()) <= 2 * @options().max_attempts
  }

  claim if succeeds and result is some(read) {
    @current() is some(current) and current.read == read and current.bytes.size == 0
  } else {
    @current() is none and have_all_ended(@exchanges())
  }

  while not @reads.under_way.is_empty() { @end_read(@reads.under_way.value_at(0).id) }
  :read(id, read) = @start_read() else return none
  @latest = id
  read
}

// Takes the next bytes of the current read, in parts of any size, and returns the pieces that they
// complete. A piece that fails its checksum is left out, and `next` asks for it again.
pub fn Assembly.push(edit self, bytes: [u8]) -> List<Piece> fails TooManyBytes {
  claim if succeeds { @hands_over(old self, result) } else { identical(self, old self) }
  claim terminates
  claim if (old self).current() is some(before) {
    fails == (before.bytes.size + bytes.size > before.read.size)
      and if succeeds {
        has_advanced(@exchanges(), (old self).exchanges(), before.id, bytes, false)
      }
  } else {
    fails == (bytes.size > 0) and identical(self, old self)
  }

  if @latest is some(id) and @reads.has(id) { return @reads.push(id, bytes) }
  if bytes.size > 0 { fail TooManyBytes { pushed: bytes.size, expected: 0 } }
  []
}

// Starts another read, without ending those under way. After `wait`, ask again once one of them has
// had bytes or has ended. It only says `complete`, or fails, when none is under way.
pub fn Assembly.start_read(edit self) -> Turn fails Unavailable {
  if @reads.await_first_byte() { return :wait }
  if @given_up is some(index) and @reads.have_exhausted(index) { return @give_up(index) }

  (planned, span) = @scheduled.pop_read(@reads.planner, @reads.inventory) else {
    if not @reads.under_way.is_empty() { return :wait }
    @schedule_rest()
    @scheduled.pop_read(@reads.planner, @reads.inventory) else return :complete
  }

  (run, read) = @reads.read_for(planned) else {
    @scheduled.add(span)
    @given_up = planned.first
    return @give_up(planned.first)
  }

  if @reads.hold_up(run, read) {
    @scheduled.add(span)
    return :wait
  }

  @scheduled.add(Span { ..span, first: run.end })
  :read(@reads.start(run, read), read)
}

// A request that's under way may yet pass over a good copy of the chunk.
fn Assembly.give_up(self, index: Size) -> Turn fails Unavailable {
  require index < @reads.inventory.target.chunks.size

  if not @reads.under_way.is_empty() { return :wait }
  chunk = @reads.inventory.target.chunks[index]
  fail Unavailable { at: chunk.at, size: chunk.size }
}

// The same as `push`, for a read that came from `start_read`.
pub fn Assembly.push_to(edit self, id: ReadId, bytes: [u8]) -> List<Piece>
    fails TooManyBytes | ReadEnded {
  if not @reads.has(id) { fail ReadEnded {} }
  @reads.push(id, bytes)
}

// Every read has to be ended, even if all its bytes have come. Whatever it spoiled or didn't bring
// is then sought again. Ending it a second time does nothing.
pub fn Assembly.end_read(edit self, id: ReadId) {
  run = @reads.end(id) else return

  // Only the read's own chunks are planned again, so that failures don't each cost a pass over the
  // target. What a held file has lost waits for `schedule_rest`, so it can share a request with
  // others.
  @scheduled.add(Span { first: run.first, end: run.end, may_request: run.source is :server })
}

// Schedules the requests, once the plan has no reads of held files left. With a cap, a bad held
// piece can move the cuts between requests and uncover more of those, which may be bad in turn. So
// they're taken a gap at a time, from the left, where a pass over the target for each would be too
// slow.
fn Assembly.schedule_rest(edit self) {
  (last_request, gap) = @reads.planner.find_unread_gap(@reads.inventory, @settled)
  @settled = last_request
  @scheduled.add(gap
    else Span { first: 0, end: @reads.inventory.target.chunks.size, may_request: true })
}

// The claims above are written in terms of these definitions.

pub spec fn Assembly.target(self) -> Manifest { @reads.inventory.target }

pub spec fn Assembly.held(self) -> [Manifest] { @reads.inventory.held }

pub spec fn Assembly.options(self) -> Options { @options }

// All the reads, in the order that they were started.
pub spec fn Assembly.exchanges(self) -> [Exchange] { @reads.history }

// Those that have ended.
pub spec fn Assembly.history(self) -> [Exchange] { @exchanges().filter(read => read.has_ended) }

// The read that `next` returned, while it's under way.
pub spec fn Assembly.current(self) -> Exchange? {
  if @latest is some(id) and is_under_way(@exchanges(), id) {
    @exchanges()[id.number]
  } else {
    none
  }
}

// Whether the server is the only source left for the chunk at this position.
pub spec fn Assembly.must_fetch(self, index: Size) -> Bool {
  index < @reads.inventory.target.chunks.size and @reads.inventory.source(index) is :server
}

// Whether the request is for chunks that have to be fetched and the small gaps between them, and
// stops only where a new request would cost no more than going on.
pub spec fn Assembly.is_best_request(self, read: Read) -> Bool {
  @latest is some(id)
    and @reads.under_way.get(id.first) is some(reading)
    and reading.run.source is :server
    and reading.run.is_right(@reads.inventory, @target().chunks.size, @reads.planner)
    and read.at == @target().chunks[reading.run.first].at
    and read.at + read.size == @target().chunks[reading.run.end - 1].end()
}

// Whether the request is for one of the first `max_attempts` later places of a chunk that has to be
// fetched, has had its attempts, and has failed at every place before this one.
pub spec fn Assembly.is_last_resort(self, read: Read) -> Bool {
  any index, chunk in @target().chunks {
    @must_fetch(index)
      and failed_attempts(@exchanges(), chunk) >= @options.max_attempts
      and any position, place in @target().places_of(chunk) {
        0 < position <= @options.max_attempts
          and read.at == place.at
          and read.size == chunk.size
          and places_have_failed(@exchanges(), @target(), chunk, position)
      }
  }
}

// Whether `push` has returned a piece for the chunk at this position in the target's manifest.
pub spec fn Assembly.has_supplied(self, index: Size) -> Bool {
  index < @reads.inventory.target.chunks.size and @reads.inventory.is_assembled(index)
}

// Whether getting here from `before` gave out just these pieces, each of them right and new.
pub spec fn Assembly.hands_over(self, before: Assembly, pieces: [Piece]) -> Bool {
  @options == before.options and @reads.inventory.hands_over(before.reads.inventory, pieces)
}
