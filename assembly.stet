// Carries out a plan, checks each piece, and plans again around the bad ones. The caller does all
// of the reading and writing.

part proofs/assembly

import ./exchanges {
  Exchange, are_requests_disjoint, count_requests, keeps_reads, every_copy_has_failed,
  failed_attempts, has_advanced, have_all_ended, is_under_way, places_have_failed,
  server_sent_nothing,
}
import ./interface { Options, Read, ReadEnded, ReadId, TooManyBytes, Turn, Unavailable }
import ./inventory { Piece, most_tries }
import ./manifest { Chunk, Manifest }
import ./planning { Plan, Run, fits, is_far_from_next, is_worth_fetching }
import ./reads { Reads }
import ./schedule { Schedule, Span }

// Whether an assembly has given up on a chunk, which is named by its position in the target.
type Status =
  | trying
  | given_up(index: Size)  // No read starts unless one that's under way brings the chunk.
  | reported(index: Size)  // The caller has been told, and no read starts until it goes on.

// Call `next` for a read, `push` its bytes, and write the pieces that come back. For several reads
// at once, call `start_read`, `push_to` and `end_read` instead.
pub type Assembly {
  reads: Reads,
  options: Options,
  scheduled: Schedule,
  settled: Size = 0,  // No read of a held file can still change the requests before this chunk.
  handed_over_until: Size = 0,  // Going on can skip the chunks before this.
  status: Status = :trying,
  latest: ReadId? = none,  // This is the read that `next` last returned.
  has_overlapped: ProofOnly<Bool> = proof_only(false),
}
  claim @reads.has_options(@options) and @scheduled.is_within(@reads.inventory.target.chunks.size)
  claim if @status is :given_up(index) | :reported(index) {
    index < @reads.inventory.target.chunks.size
  }

  claim if @status is :reported(index) {
    @reads.have_exhausted(index) and @reads.under_way.is_empty()
  }

  // Until the server sends something, every request is for one chunk, and uses up one of its tries.
  claim stays_at_one_chunk(@reads, @scheduled)

  // One at a time, reads go in the target's order, so what one finds out can't change a later one.
  claim if not @has_overlapped and @options.max_request_size is none {
    goes_in_order(@reads, @scheduled)
  }

pub fn Assembly.new(target: Manifest, held: [Manifest], options: Options = Options {}) -> Assembly {
  claim result.target() == target and result.held() == held and result.options() == options
  claim every index in 0..target.chunks.size { not result.has_handed_over(index) }
  claim result.exchanges().size == 0 and result.current() is none
  claim result.has_read_one_at_a_time()
    and result.went_on_at() == 0
    and result.unavailable() is none

  // The files go first, so that the requests are chosen knowing which of their pieces are bad.
  var scheduled = Schedule()
  scheduled.put(Span { first: 0, end: target.chunks.size, may_request: false })
  Assembly { reads: Reads(target, held, options), options, scheduled }
}

// The plan as it stands, given what has been handed over.
pub fn Assembly.plan(self) -> Plan {
  claim result.covers(@target().size())

  @reads.planner.plan(@reads.inventory)
}

// Ends the current read, and returns the next one, or none if the target is complete. If a read
// can't be finished, just call this, and whatever didn't come is sought again. It can't say to
// wait, so it also ends any reads that came from `start_read`.
pub fn Assembly.next(edit self) -> Read? fails Unavailable {
  claim terminates
  claim @hands_over_without_going_on(old self, []) and @keeps_its_rules()
  claim if succeeds and result is none { @has_handed_over_all() }
  claim if fails Unavailable(lost) { @gives_up_on(lost) } else { @unavailable() is none }
  claim if (old self).unavailable() is not none {
    fails and @unavailable() == (old self).unavailable()
  }

  // It doesn't download what's held, except across a small gap.
  claim if succeeds and result is some(read) and read.origin is :server {
    @is_best_request(read) or @is_last_resort(read)
  }

  claim @has_read_one_at_a_time() == (old self).has_read_one_at_a_time()

  spec count = (old self).exchanges().size

  claim keeps_reads(@exchanges(), (old self).exchanges()) and have_all_ended(@exchanges()[..count])
  claim if succeeds and result is some(read) {
    @exchanges().size == count + 1
      and @current() is some(current)
      and current == @exchanges()[count]
      and current.read == read
      and current.bytes.size == 0
  } else {
    @exchanges().size == count and @current() is none
  }

  while @reads.any_under_way() is some(open) {
    decreases @reads.under_way.size

    @end_read(open)
  }

  proof @reads.are_sound()
  :read(id, read) = @start_read() else return none
  @latest = id
  read
}

// Takes the next bytes of the current read, in parts of any size, and returns the pieces that they
// complete. A piece that fails its checksum is left out, and `next` asks for it again.
pub fn Assembly.push(edit self, bytes: [u8]) -> List<Piece> fails TooManyBytes {
  claim terminates
  claim if (old self).current() is some(before) {
    fails == before.is_overfilled_by(bytes)
      and if succeeds {
        @has_taken(old self, before.id, bytes, result)
      } else {
        identical(self, old self)
      }
  } else {
    fails == (bytes.size > 0) and identical(self, old self) and if succeeds { result.is_empty() }
  }

  if @latest is some(id) and @reads.has(id) { return @feed(id, bytes) }
  if bytes.size > 0 { fail TooManyBytes { pushed: bytes.size, expected: 0 } }
  []
}

// Starts another read, without ending those under way. After `wait`, ask again once one of them has
// had bytes or has ended. It only says `complete`, or fails, when none is under way.
pub fn Assembly.start_read(edit self) -> Turn fails Unavailable {
  spec earlier = (old self).exchanges()

  claim terminates
  claim @hands_over_without_going_on(old self, []) and @keeps_its_rules()
  claim if succeeds and result is :read(id, read) {
    @exchanges() == earlier + [Exchange { id, read, bytes: [], has_ended: false }]
      and id.number == earlier.size
      and @has_read_one_at_a_time()
        == ((old self).has_read_one_at_a_time() and have_all_ended(earlier))
  } else {
    @exchanges() == earlier
      and (succeeds and result is :wait) == not have_all_ended(earlier)
      and @has_read_one_at_a_time() == (old self).has_read_one_at_a_time()
  }

  claim if succeeds and result is :complete { @has_handed_over_all() }
  claim if fails Unavailable(lost) { @gives_up_on(lost) } else { @unavailable() is none }
  claim if (old self).unavailable() is not none {
    fails and @unavailable() == (old self).unavailable()
  }

  claim if succeeds and result is :read(_, read) and read.origin is :server {
    (@is_best_request(read) or @is_last_resort(read))
      and (have_all_ended(earlier) or not server_sent_nothing(earlier))
  }

  proof @reads.are_sound()
  proof @follows_rules()
  if @reads.are_awaiting_first_byte() { return :wait }
  if @status is :given_up(index) | :reported(index) and @reads.have_exhausted(index) {
    return @give_up(index)
  }

  (planned, span) = @front() else {
    if not @reads.under_way.is_empty() { return :wait }
    @schedule_rest()
    @front() else return :complete
  }

  (run, read) = @reads.read_for(planned) else return @give_up(planned.first)
  if @reads.are_blocking(run, read) { return :wait }
  :read(@launch(planned, span, run, read), read)
}

// Returns the read that's planned next, and its span, which is then at the front of the schedule.
fn Assembly.front(edit self) -> (Run, Span)? {
  claim terminates
  claim identical(self, Assembly { ..old self, scheduled: @scheduled })
  claim if result is some((run, span)) {
    @is_at_front(run, span)
  } else {
    @scheduled.is_empty() and every end: Size {
      if (old @scheduled).span_to(end) is some(dropped) { dropped.has_no_read(@reads.inventory) }
    }
  }

  (run, span) = try @scheduled.pop_read(@reads.planner, @reads.inventory)
  @scheduled.put(span)
  (run, span)
}

// Starts a read for `run`, which is the planned one or else its first chunk.
fn Assembly.launch(edit self, planned: Run, span: Span, run: Run, read: Read) -> ReadId {
  proved require @is_at_front(planned, span) and @reads.is_part_to_try(run, planned)
  proved require @reads.is_next_try(run, read) and @reads.have_room_for(run, read)
  proved require not @reads.are_stalled() and @status is not :reported(_)
  claim @status is not :reported(_)
  claim @hands_over_without_going_on(old self, []) and result.number == (old self).exchanges().size
  claim @exchanges()
    == (old self).exchanges() + [Exchange { id: result, read, bytes: [], has_ended: false }]
  claim @has_overlapped == (old @has_overlapped or not old @reads.under_way.is_empty())
  claim if read.origin is :server { @is_best_request(read) or @is_last_resort(read) }
  claim @keeps_its_rules() by { @follows_rules() }

  spec before = self
  @has_overlapped = proof_only(@has_overlapped or not @reads.under_way.is_empty())
  @scheduled.put(Span { ..span, first: run.end })
  id = @reads.start(run, read)
  proof before.launches_soundly(@reads, @scheduled, planned, span, run, Exchange {
    id,
    read,
    bytes: [],
    has_ended: false,
  })

  proof @shows_last_resort(before.reads, run, read)
  id
}

// A request that's under way may yet pass over a good copy of the chunk.
fn Assembly.give_up(edit self, index: Size) -> Turn fails Unavailable {
  require index < @reads.inventory.target.chunks.size
  proved require @reads.have_exhausted(index)
  claim identical(self, Assembly { ..old self, status: @status })
  claim if fails Unavailable(lost) {
    @reads.under_way.is_empty() and @gives_up_on(lost) and @status == :reported(index)
  } else {
    succeeds and result is :wait and not @reads.under_way.is_empty() and @status == :given_up(index)
  }

  if not @reads.under_way.is_empty() {
    @status = :given_up(index)
    return :wait
  }

  proof @reads.are_sound()
  proof @reads.have_failed_so_far(index)
  proof @reads.inventory.reads_first_place(index)
  @status = :reported(index)
  chunk = @reads.inventory.target.chunks[index]
  fail Unavailable { at: chunk.at, size: chunk.size }
}

// After `Unavailable`, gives every chunk that hasn't been handed over its tries at the server
// afresh, and returns true. At any other time it changes nothing, and returns false. It also
// refuses if the server has never sent a byte, and could get over twice `max_attempts` requests.
pub fn Assembly.go_on(edit self) -> Bool {
  spec earlier = (old self).exchanges()
  spec most = (old @options).max_attempts

  claim terminates
  claim result
    == ((old self).unavailable() is some(chunk)
      and (not server_sent_nothing(earlier)
        or count_requests(earlier) + most + min(most, @target().places_of(chunk).size - 1)
          <= 2 * most))
  claim if result {
    @went_on_at() == earlier.size and @unavailable() is none and have_all_ended(earlier)
  } else {
    identical(self, old self)
  }

  claim @hands_over(old self, []) and @exchanges() == earlier
  claim @keeps_its_rules() by { @follows_rules() }
  claim @has_read_one_at_a_time() == (old self).has_read_one_at_a_time()
  claim every index: Size { @must_fetch(index) == (old self).must_fetch(index) }

  proof @reads.are_sound()
  :reported(lost) = @status else return false
  if not @reads.can_afford_fresh_tries(lost) { return false }
  @reads.go_on()
  @status = :trying

  while @handed_over_until < lost and @reads.inventory.is_handed_over(@handed_over_until) {
    decreases lost - @handed_over_until

    @handed_over_until += 1
  }

  // A server that has sent nothing is only asked for the chunk whose tries were just counted.
  first = if @reads.has_server_sent { @handed_over_until } else { lost }

  // The old spans won't do, since a chunk that moved to its later places was cut off from the
  // rest of its request, and one that a held file has lost may be in none of them.
  @scheduled = Schedule()
  @scheduled.put(Span { first, end: @reads.inventory.target.chunks.size, may_request: true })
  true
}

// The same as `push`, for a read that came from `start_read`.
pub fn Assembly.push_to(edit self, id: ReadId, bytes: [u8]) -> List<Piece>
    fails TooManyBytes | ReadEnded {
  claim terminates
  claim fails ReadEnded == not is_under_way((old self).exchanges(), id)
  claim if is_under_way((old self).exchanges(), id) {
    fails == (old self).exchanges()[id.number].is_overfilled_by(bytes)
  }

  claim if succeeds { @has_taken(old self, id, bytes, result) } else { identical(self, old self) }

  if not @reads.has(id) { fail ReadEnded {} }
  @feed(id, bytes)
}

fn Assembly.feed(edit self, id: ReadId, bytes: [u8]) -> List<Piece> fails TooManyBytes {
  proved require is_under_way(@exchanges(), id)
  claim terminates
  claim fails == (old self).exchanges()[id.number].is_overfilled_by(bytes)
  claim if succeeds { @has_taken(old self, id, bytes, result) } else { identical(self, old self) }

  spec before = self
  pieces = @reads.push(id, bytes)
  proof before.feeds_soundly(@reads, id, bytes)
  pieces
}

// Every read has to be ended, even if all its bytes have come. Whatever it spoiled or didn't bring
// is then sought again. Ending it a second time does nothing.
pub fn Assembly.end_read(edit self, id: ReadId) {
  claim terminates
  claim if is_under_way((old self).exchanges(), id) {
    @hands_over_without_going_on(old self, [])
      and has_advanced(@exchanges(), (old self).exchanges(), id, [], true)
      and @count_under_way() == (old self).count_under_way() - 1
      and @unavailable() is none
      and @has_read_one_at_a_time() == (old self).has_read_one_at_a_time()
  } else {
    identical(self, old self)
  }

  spec before = self
  run = @reads.end(id) else return

  // Only the read's own chunks are planned again, so that failures don't each cost a pass over the
  // target. What a held file has lost waits for `schedule_rest`, so it can share a request with
  // others.
  @scheduled.put(Span { first: run.first, end: run.end, may_request: run.source is :server })
  proof before.ends_soundly(@reads, @scheduled, id, run)
}

// Schedules the requests, once the plan has no reads of held files left. With a cap, a bad held
// piece can move the cuts between requests and uncover more of those, which may be bad in turn. So
// they're taken a gap at a time, from the left, where a pass over the target for each would be too
// slow.
fn Assembly.schedule_rest(edit self) {
  proved require @reads.under_way.is_empty() and @scheduled.is_empty()
  claim terminates
  claim identical(self, Assembly { ..old self, scheduled: @scheduled, settled: @settled })

  // Unless there's something to read there, the target is complete.
  claim @reads.inventory.is_complete()
    or (@scheduled.first() is some(span) and not span.has_no_read(@reads.inventory))

  (last_request, gap) = @reads.planner.find_unread_gap(@reads.inventory, @settled)
  @settled = last_request
  @scheduled.put(gap
    else Span { first: 0, end: @reads.inventory.target.chunks.size, may_request: true })
  prove if every index in 0..@target().chunks.size {
    not @reads.inventory.source(index).needs_read()
  } {
    @reads.inventory.is_complete()
  } by {
    @reads.inventory.complete_if_nothing_to_read()
  }
}

// The claims above are written in terms of these definitions.

pub spec fn Assembly.target(self) -> Manifest { @reads.inventory.target }

pub spec fn Assembly.held(self) -> [Manifest] { @reads.inventory.held }

pub spec fn Assembly.options(self) -> Options { @options }

// All the reads, in the order that they were started.
pub spec fn Assembly.exchanges(self) -> [Exchange] { @reads.exchanges }

// How many reads had been started when it last went on, or 0 if it never has.
pub spec fn Assembly.went_on_at(self) -> Int { @reads.went_on_at }

// The reads since then.
pub spec fn Assembly.fresh_exchanges(self) -> [Exchange] { @exchanges()[@went_on_at()..] }

// The chunk that the caller has been told is unavailable, until it goes on.
pub spec fn Assembly.unavailable(self) -> Chunk? {
  if @status is :reported(index) { @target().chunks.get(index) } else { none }
}

// The read that `next` returned, while it's under way.
pub spec fn Assembly.current(self) -> Exchange? {
  if @latest is some(id) and is_under_way(@exchanges(), id) {
    @exchanges()[id.number]
  } else {
    none
  }
}

// Whether the server is the only source left for the chunk at this position.
pub spec fn Assembly.must_fetch(self, index: Size) -> Bool {
  index < @reads.inventory.target.chunks.size and @reads.inventory.source(index) is :server
}

pub spec fn Assembly.count_under_way(self) -> Int { @reads.under_way.size }

// Whether each read was only started once all the others had ended.
pub spec fn Assembly.has_read_one_at_a_time(self) -> Bool { not @has_overlapped }

pub spec fn Assembly.keeps_its_rules(self) -> Bool {
  are_requests_disjoint(@exchanges())
    // It can't keep asking for ever, unless it's told to go on.
    and @fresh_exchanges().size <= most_tries(@target(), @held(), @options.max_attempts)
    and (if server_sent_nothing(@exchanges()) {
      count_requests(@exchanges()) <= 2 * @options.max_attempts
    })
    // The server is only needed once the held files have failed.
    and every index, chunk in @target().chunks {
      if @must_fetch(index) {
        not @has_handed_over(index) and every_copy_has_failed(@exchanges(), @held(), chunk)
      }
    }
}

// Whether the caller has been told that this chunk is unavailable, and rightly.
pub spec fn Assembly.gives_up_on(self, lost: Unavailable) -> Bool {
  @has_tried_everywhere(lost)
    and @unavailable() is some(chunk)
    and chunk.at == lost.at
    and chunk.size == lost.size
}

// Whether this is a chunk that no source has delivered when it was asked to. The server's failures
// only count since it last went on.
pub spec fn Assembly.has_tried_everywhere(self, lost: Unavailable) -> Bool {
  any index, chunk in @target().chunks {
    chunk.at == lost.at
      and chunk.size == lost.size
      and @target().places_of(chunk).first() == chunk
      and not @has_handed_over(index)
      and every_copy_has_failed(@exchanges(), @held(), chunk)
      and failed_attempts(@fresh_exchanges(), chunk) >= @options.max_attempts
      and places_have_failed(@fresh_exchanges(), @target(), chunk, 1 + @options.max_attempts)
  }
}

// Whether the request is for chunks that have to be fetched and the small gaps between them, and
// fits the cap unless it's for one chunk. With no cap and one read at a time, it also stops only
// where a new request would cost no more than a longer one.
pub spec fn Assembly.is_best_request(self, read: Read) -> Bool {
  (chunks, cap) = (@target().chunks, @options.max_request_size)
  @exchanges().last() is some(newest)
    and @reads.run_from(newest.id.first) is some(run)
    and is_worth_fetching(@reads.inventory, run.first, run.end, @options.request_cost)
    and read.at == chunks[run.first].at
    and read.at + read.size == chunks[run.end - 1].end()
    and (run.end == run.first + 1 or fits(read.size, cap))
    and if cap is none and @has_read_one_at_a_time() {
      is_far_from_next(@reads.inventory, run.end, chunks.size, @options.request_cost)
    }
}

// Whether the request is for one of the first `max_attempts` later places of a chunk that has to be
// fetched, has had its attempts, and has failed at every place before this one.
pub spec fn Assembly.is_last_resort(self, read: Read) -> Bool {
  any index, chunk in @target().chunks {
    @must_fetch(index)
      and failed_attempts(@fresh_exchanges(), chunk) >= @options.max_attempts
      and any position, place in @target().places_of(chunk) {
        0 < position <= @options.max_attempts
          and read.at == place.at
          and read.size == chunk.size
          and places_have_failed(@fresh_exchanges(), @target(), chunk, position)
      }
  }
}

// Whether `push` has returned a piece for the chunk at this position in the target's manifest.
pub spec fn Assembly.has_handed_over(self, index: Size) -> Bool {
  index < @reads.inventory.target.chunks.size and @reads.inventory.is_handed_over(index)
}

pub spec fn Assembly.has_handed_over_all(self) -> Bool {
  every index in 0..@target().chunks.size { @has_handed_over(index) }
}

// Whether getting here from `before` gave these bytes to the read, and handed over just these
// pieces.
pub spec fn Assembly.has_taken(
  self,
  before: Assembly,
  id: ReadId,
  bytes: [u8],
  pieces: [Piece],
) -> Bool {
  @hands_over_without_going_on(before, pieces)
    and has_advanced(@exchanges(), before.exchanges(), id, bytes, false)
    and @count_under_way() == before.count_under_way()
    and @has_overlapped == before.has_overlapped
    and @latest == before.latest
    and @unavailable() is none
}

// Whether getting here from `before` handed over just these pieces, each of them right and new.
pub spec fn Assembly.hands_over(self, before: Assembly, pieces: [Piece]) -> Bool {
  @options == before.options and @reads.inventory.hands_over(before.reads.inventory, pieces)
}

pub spec fn Assembly.hands_over_without_going_on(self, before: Assembly, pieces: [Piece]) -> Bool {
  @hands_over(before, pieces) and @went_on_at() == before.went_on_at()
}
