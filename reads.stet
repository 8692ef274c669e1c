// The reads that are under way. It checks the pieces that they bring, and records what they show
// about each chunk's sources.

part proofs/reads

import ./exchanges {
  Exchange, are_requests_disjoint, count_requests, every_copy_has_failed, failed_attempts,
  has_advanced, has_failed, have_all_ended, is_under_way, places_have_failed, server_sent_nothing,
}
import ./extents { Extents }
import ./interface { Options, Read, ReadId, TooManyBytes }
import ./inventory { Inventory, Piece, most_tries }
import ./manifest { Chunk, Manifest }
import ./planning { Planner, Run }

// `partial` has what has come so far of the chunk at `index`. If the read is of a later place, its
// run is the chunk's first place.
pub type Reading {
  pub readonly id: ReadId,
  pub readonly run: Run,
  pub readonly read: Read,
  index: Size,
  partial: List<u8>,
  remaining: Size,
  bytes: ProofOnly<List<u8>>,
  is_later_place: ProofOnly<Bool>,
}

pub type Reads {
  pub readonly inventory: Inventory,
  pub readonly planner: Planner,
  pub readonly max_attempts: Size,
  pub readonly under_way: Map<Size, Reading> = Map(),  // The key is the read's first chunk.
  requests: Extents,  // These are the parts of the server's file that those reads ask for.
  started: Size = 0,
  requests_started: Size = 0,
  pub readonly has_server_sent: Bool = false,
  pub readonly exchanges: ProofOnly<List<Exchange>> = proof_only([]),
  budget: ProofOnly<Budget>,

  // The server's failures in this many of the first reads no longer count.
  pub readonly went_on_at: ProofOnly<Size> = proof_only(0),
}
  claim @planner.matches(@inventory) and @max_attempts > 0
  claim @started == @exchanges.size and is_recorded(@under_way, @exchanges, @inventory.target)
  claim @has_server_sent == not server_sent_nothing(@exchanges)
  claim @requests_started == count_requests(@exchanges)
  claim @went_on_at <= @started
    and every _, reading in @under_way { reading.id.number >= @went_on_at }

  // No byte of the server's file is in two requests that are under way.
  claim are_requests_disjoint(@exchanges) and are_listed(@requests, @under_way)

  // No copy is given up, and no attempt is counted, without a read that shows why. A later place is
  // only tried once those before it have failed.
  claim is_fair(@inventory, @exchanges, @went_on_at, @under_way, @max_attempts)

  // Each read uses up a try, at its first chunk.
  claim @budget.pays_for(@started - @went_on_at, @inventory, @under_way, @max_attempts)

pub fn Reads.new(target: Manifest, held: [Manifest], options: Options) -> Reads {
  claim result.inventory.target == target and result.inventory.held == held
  claim result.inventory.is_fresh() and result.exchanges.size == 0 and result.under_way.is_empty()
  claim result.has_options(options) and result.went_on_at == 0

  inventory = Inventory(target, held)
  proof inventory.counts_tries(options.max_attempts)
  budget: ProofOnly<Budget> =
    proof_only(Budget { tries: inventory.tries_by_content(options.max_attempts) })
  planner = Planner(inventory, options.request_cost, options.max_request_size)
  Reads { inventory, planner, max_attempts: options.max_attempts, requests: Extents(), budget }
}

// Whether only the server is left for the chunk, and that has had all its tries.
pub fn Reads.have_exhausted(self, index: Size) -> Bool {
  require index < @inventory.target.chunks.size

  @inventory.source(index) is :server
    and @inventory.failed_fetches(index) >= @max_attempts
    and @inventory.next_later_place(index, @max_attempts) is none
}

// Returns the read to make for a planned run, and as much of the run as it's for. It returns none
// if the run's first chunk has had all its tries.
pub fn Reads.read_for(self, run: Run) -> (Run, Read)? {
  require run.end <= @inventory.target.chunks.size
  proved require run.source.needs_read() and run.source == @inventory.source(run.first)
  claim (result is none) == @have_exhausted(run.first)
  claim if result is some((part, read)) { @is_next_try(part, read) and @is_part_to_try(part, run) }

  step = run.step(@inventory.target)
  if run.source is :held(file, at) {
    (run, Read { origin: :held(file), at, size: step.size })
  } else if @inventory.failed_fetches(run.first) < @max_attempts {
    (run, Read { origin: :server, at: step.at, size: step.size })
  } else {
    at = try @inventory.next_later_place(run.first, @max_attempts)
    size = @inventory.target.chunks[run.first].size
    (Run { ..run, end: run.first + 1 }, Read { origin: :server, at, size })
  }
}

// A server that may be down gets one request at a time.
pub fn Reads.are_awaiting_first_byte(self) -> Bool {
  claim result == @are_stalled()

  not @has_server_sent and not @requests.is_empty()
}

// A server that sends nothing gets no more than twice `max_attempts` requests in all, and a chunk
// can't be given up part of the way through its tries. So they all have to fit.
pub fn Reads.can_afford_fresh_tries(self, index: Size) -> Bool {
  require index < @inventory.target.chunks.size

  @has_server_sent
    or @inventory.server_tries(index, @max_attempts) <= 2 * @max_attempts - @requests_started
}

// Gives every chunk its tries at the server afresh.
pub fn Reads.go_on(edit self) {
  proved require @under_way.is_empty()
  claim terminates
  claim identical(self, Reads {
    ..old self,
    inventory: @inventory,
    went_on_at: @went_on_at,
    budget: @budget,
  })

  claim @inventory.hands_over(old @inventory, []) and @inventory.has_gone_on(old @inventory)
  claim @went_on_at == @exchanges.size

  @inventory.go_on()
  proof @inventory.counts_tries(@max_attempts)
  @went_on_at = proof_only(@started)
  @budget = proof_only(Budget { tries: @inventory.tries_by_content(@max_attempts) })
}

// Whether the read can't start until some that's under way has ended.
pub fn Reads.are_blocking(self, run: Run, read: Read) -> Bool {
  proved require @is_next_try(run, read)
  claim if result { not @under_way.is_empty() } else { @have_room_for(run, read) }

  if @under_way.has(run.first) { return true }
  if read.origin is not :server { return false }
  if @has_server_sent { @requests.overlaps(read.at, read.size) } else { not @under_way.is_empty() }
}

pub fn Reads.start(edit self, run: Run, read: Read) -> ReadId {
  require run.end <= @inventory.target.chunks.size
  proved require @is_next_try(run, read) and @have_room_for(run, read)
  claim @have_started(old self, run, Exchange { id: result, read, bytes: [], has_ended: false })

  spec before = self
  proof @finds_no_overlap(read)
  is_later_place = run.source is :server and @inventory.failed_fetches(run.first) >= @max_attempts
  if is_later_place { @inventory.take_later_place(run.first) }
  if read.origin is :server {
    @requests.add(read.at, read.size)
    @requests_started += 1
  }

  id = ReadId { first: run.first, number: @started }
  @started += 1
  @under_way[run.first] = Reading {
    id,
    run,
    read,
    index: run.first,
    partial: [],
    remaining: read.size,
    bytes: proof_only([]),
    is_later_place: proof_only(is_later_place),
  }

  @exchanges = proof_only(@exchanges + [Exchange { id, read, bytes: [], has_ended: false }])
  @budget = proof_only(@budget.spend(@inventory.content_id(run.first)))
  proof starts_soundly(before, @inventory, @under_way, @under_way[run.first])
  id
}

pub fn Reads.has(self, id: ReadId) -> Bool {
  claim result == is_under_way(@exchanges, id)

  @under_way.get(id.first)?.id == id
}

pub fn Reads.any_under_way(self) -> ReadId? {
  claim if result is some(id) { is_under_way(@exchanges, id) } else { @under_way.is_empty() }

  if @under_way.is_empty() { none } else { @under_way.value_at(0).id }
}

pub fn Reads.push(edit self, id: ReadId, bytes: [u8]) -> List<Piece> fails TooManyBytes {
  proved require is_under_way(@exchanges, id)

  claim terminates
  claim fails == old @exchanges[id.number].is_overfilled_by(bytes)
  claim if succeeds {
    @hands_over_without_going_on(old self, result)
      and has_advanced(@exchanges, old @exchanges, id, bytes, false)
  } else {
    identical(self, old self)
  }

  claim (old self).run_from(id.first) is some(run) and @have_lost_at_most(old self, run, bytes.size)
  claim @under_way.size == old @under_way.size
  claim every first: Size { @run_from(first) == (old self).run_from(first) }

  spec before = self
  prove @under_way.has(id.first) and @under_way[id.first].id == id
  spec earlier = @under_way[id.first]
  edit reading = @under_way[id.first]
  if bytes.size > reading.remaining {
    fail TooManyBytes { pushed: bytes.size, expected: reading.remaining }
  }

  if reading.read.origin is :server and bytes.size > 0 { @has_server_sent = true }
  pieces = reading.push(bytes, edit @inventory, edit @planner)
  proof reading.shows_why(earlier, @inventory)
  spec (later, reached) = (reading.exchange(false), reading.index)
  @exchanges = proof_only(@exchanges.with_item_at(id.number, later))
  proof advances_soundly(before, @inventory, @under_way, later, reached)
  pieces
}

// Returns the run that the read was for, or none if it had already ended.
pub fn Reads.end(edit self, id: ReadId) -> Run? {
  claim terminates
  claim @hands_over_without_going_on(old self, [])
    and (result is not none) == is_under_way(old @exchanges, id)
  claim if result is some(run) {
    has_advanced(@exchanges, old @exchanges, id, [], true)
      and (old self).run_from(id.first) == run
      and @have_lost_at_most(old self, run, 0)
      and @under_way.size == old @under_way.size - 1
      and every first: Size {
        @run_from(first) == if first == id.first { none } else { (old self).run_from(first) }
      }
  } else {
    identical(self, old self)
  }

  if not @has(id) { return none }
  spec before = self
  proof @keeps_requests_apart(id)
  reading = try @under_way.swap_remove(id.first)
  if reading.read.origin is :server { @requests.remove(reading.read.at) }

  blamed = reading.blame_rest(edit @inventory, edit @planner)
  proof reading.shows_rest_lost(@inventory, blamed)
  @exchanges = proof_only(@exchanges.with_item_at(id.number, reading.exchange(true)))
  proof advances_soundly(before, @inventory, @under_way, reading.exchange(true), blamed)
  reading.run
}

fn Reading.push(
  edit self,
  bytes: [u8],
  edit inventory: Inventory,
  edit planner: Planner,
) -> List<Piece> {
  proved require @fits(inventory.target) and @has_taken(@bytes.size) and bytes.size <= @remaining
  proved require planner.matches(inventory)
  claim terminates
  claim planner.matches(inventory) and planner.has_same_options(old planner)
  claim inventory.hands_over(old inventory, result)
  claim @continues(old self) and @bytes == old @bytes + bytes
  claim @fits(inventory.target) and @has_taken(@bytes.size)
  claim has_blamed(inventory, old inventory, @run, old @index, @index)
  claim @shows_spoiled(inventory, old @index)
  claim bytes.size > 0 or identical(inventory, old inventory)

  @bytes = proof_only(@bytes + bytes)
  var pieces = List<Piece>(), at = 0
  while at < bytes.size {
    invariant inventory.hands_over(old inventory, pieces)
    invariant @fits(inventory.target) and @has_taken(old @bytes.size + at)
    decreases bytes.size - at

    size = inventory.target.chunks[@index].size
    part = bytes[at..].first_items(size - @partial.size)
    @partial.extend(part)
    @remaining -= part.size
    at += part.size
    if @partial.size < size { break }

    whole = replace(edit @partial, [])
    if check(@run, @index, whole, edit inventory, edit planner) is some(piece) {
      pieces.push(piece)
    }

    @index += 1
  }

  pieces
}

// Holds what an ended read didn't bring against its source, and returns the end of those chunks.
fn Reading.blame_rest(self, edit inventory: Inventory, edit planner: Planner) -> Size {
  proved require @fits(inventory.target) and planner.matches(inventory)
  claim planner.matches(inventory) and planner.has_same_options(old planner)
  claim inventory.hands_over(old inventory, [])
  claim has_blamed(inventory, old inventory, @run, @index, result)
  claim result == if @run.source is :server { max(@index, @run.first + 1) } else { @run.end }
  claim every index in 0..inventory.target.chunks.size {
    inventory.source(index).needs_read() == (old inventory).source(index).needs_read()
  }

  // A file that ends early has lost the rest too. A dropped connection says nothing of the rest,
  // and only counts as an attempt if it didn't get past its first chunk.
  blamed = if @run.source is :server { max(@index, @run.first + 1) } else { @run.end }
  for index in @index..blamed { reject(@run, index, edit inventory, edit planner) }

  blamed
}

// Returns the bytes as a piece if they're good and still needed, and otherwise rejects them.
fn check(
  run: Run,
  index: Size,
  take bytes: List<u8>,
  edit inventory: Inventory,
  edit planner: Planner,
) -> Piece? {
  require run.first <= index < inventory.target.chunks.size
  proved require planner.matches(inventory)
  claim planner.matches(inventory) and planner.has_same_options(old planner)
  claim has_blamed(inventory, old inventory, run, index, index + 1)
  claim if inventory.target.chunks[index].is_checksum_of(old bytes) {
    not inventory.source(index).needs_read()
  }

  claim if result is some(piece) {
    inventory.hands_over(old inventory, [piece])
  } else {
    inventory.hands_over(old inventory, [])
  }

  first = inventory.first_like(index)
  piece = inventory.accept(index, bytes)
  if piece is none {
    reject(run, index, edit inventory, edit planner)
  } else {
    planner.update(inventory, first)
  }

  piece
}

// Records that the run's source didn't deliver the chunk at `index`.
fn reject(run: Run, index: Size, edit inventory: Inventory, edit planner: Planner) {
  require run.first <= index < inventory.target.chunks.size
  proved require planner.matches(inventory)
  claim planner.matches(inventory) and planner.has_same_options(old planner)
  claim inventory.hands_over(old inventory, [])
  claim has_blamed(inventory, old inventory, run, index, index + 1)
  claim every other in 0..inventory.target.chunks.size {
    inventory.source(other).needs_read() == (old inventory).source(other).needs_read()
  }

  chunks = inventory.target.chunks
  inventory.reject(index, run.source, chunks[index].at - chunks[run.first].at)
  planner.update(inventory, index)
}

// The claims above are written in terms of these definitions.

pub spec fn Reads.has_options(self, options: Options) -> Bool {
  @max_attempts == options.max_attempts
    and @planner.request_cost == options.request_cost
    and @planner.max_request_size == options.max_request_size
}

// Whether getting here from `before` handed over just these pieces, each of them right and new.
pub spec fn Reads.hands_over_without_going_on(self, before: Reads, pieces: [Piece]) -> Bool {
  @max_attempts == before.max_attempts
    and @went_on_at == before.went_on_at
    and @planner.has_same_options(before.planner)
    and @inventory.hands_over(before.inventory, pieces)
}

// The reads since the caller last went on.
pub spec fn Reads.fresh_exchanges(self) -> [Exchange] { @exchanges[@went_on_at..] }

// The run of the read under way that begins with this chunk.
pub spec fn Reads.run_from(self, first: Size) -> Run? { @under_way.get(first)?.run }

pub spec fn Reads.goes_to_later_place(self, run: Run) -> Bool {
  run.source is :server
    and run.first < @inventory.target.chunks.size
    and @inventory.failed_fetches(run.first) >= @max_attempts
}

pub spec fn Reads.is_part_to_try(self, part: Run, run: Run) -> Bool {
  part.first == run.first
    and part.source == run.source
    and part.end == if @goes_to_later_place(run) { run.first + 1 } else { run.end }
}

// Whether a request is under way, and the server has yet to send anything.
pub spec fn Reads.are_stalled(self) -> Bool {
  server_sent_nothing(@exchanges) and any exchange in @exchanges { exchange.is_open_request() }
}

// Whether the read is for the run, from the source that its first chunk should try next.
pub spec fn Reads.is_next_try(self, run: Run, read: Read) -> Bool {
  target = @inventory.target
  run.end <= target.chunks.size
    and run.source == @inventory.source(run.first)
    and is_read_of(run, read, target, @goes_to_later_place(run))
    and if @goes_to_later_place(run) {
      places = target.places_of(target.chunks[run.first])
      position = @inventory.later_tries(run.first) + 1
      position <= @max_attempts and position < places.size and read.at == places[position].at
    }
}

pub spec fn is_read_of(run: Run, read: Read, target: Manifest, is_later_place: Bool) -> Bool {
  run.end <= target.chunks.size
    and read.size == target.chunks[run.end - 1].end() - target.chunks[run.first].at
    and if run.source is :held(file, at) {
      read.origin == :held(file) and read.at == at and not is_later_place
    } else {
      run.source is :server
        and read.origin is :server
        and if is_later_place {
          run.end == run.first + 1
        } else {
          read.at == target.chunks[run.first].at
        }
    }
}

pub spec fn Reads.have_room_for(self, run: Run, read: Read) -> Bool {
  not @under_way.has(run.first)
    and if read.origin is :server {
      @requests.has_room(read.at, read.size)
        and (@under_way.is_empty() or not server_sent_nothing(@exchanges))
    }
}

// How many more reads may begin with this chunk.
pub spec fn Reads.allowance(self, index: Size) -> Int {
  allowance(@inventory, @under_way, index, @max_attempts)
}

// Whether all that has changed is that a read of the run is under way, and has used up a try.
pub spec fn Reads.have_started(self, before: Reads, run: Run, exchange: Exchange) -> Bool {
  @hands_over_without_going_on(before, [])
    and @exchanges == before.exchanges + [exchange]
    and exchange.id.number == before.exchanges.size
    and exchange.id.first == run.first
    and exchange.bytes.size == 0
    and not exchange.has_ended
    and @under_way.size == before.under_way.size + 1
    and (every first: Size {
      @run_from(first) == if first == run.first { run } else { before.run_from(first) }
    })
    and @allowance(run.first) < before.allowance(run.first)
    and every index in 0..@inventory.target.chunks.size {
      @inventory.source(index) == before.inventory.source(index)
        and @inventory.failed_fetches(index) == before.inventory.failed_fetches(index)
    }
}

// Whether no chunk has got a try back, and none has gone missing unless this run of a held file
// lost it. If no bytes came, none has been found either.
pub spec fn Reads.have_lost_at_most(self, before: Reads, run: Run, bytes: Int) -> Bool {
  @inventory.target == before.inventory.target and every index in 0..@inventory.target.chunks.size {
    (source, earlier) = (@inventory.source(index), before.inventory.source(index))
    (if source.needs_read() {
      earlier.needs_read()
        and @inventory.failed_fetches(index) >= before.inventory.failed_fetches(index)
        and @allowance(index) <= before.allowance(index)
    })
      and (source is not :server
        or earlier is :server
        or (run.source is not :server and index < run.end))
      and (bytes > 0 or source is :server or earlier is not :server)
  }
}

// What the type's claims mean to an assembly.
pub proof fn Reads.are_sound(self) {
  spec (target, held) = (@inventory.target, @inventory.held)

  claim @under_way.is_empty() == have_all_ended(@exchanges) and are_requests_disjoint(@exchanges)
  claim @fresh_exchanges().size <= most_tries(target, held, @max_attempts)
  claim every index, chunk in target.chunks {
    if @inventory.source(index) is :server {
      every_copy_has_failed(@exchanges, held, chunk) and 0 <= @allowance(index) <= 2 * @max_attempts
    }
  }

  claim every first: Size {
    if @run_from(first) is some(run) { run.first == first and run.end <= target.chunks.size }
  }
}

pub proof fn Reads.record(self, id: ReadId) {
  require is_under_way(@exchanges, id)
  claim @run_from(id.first) is some(run)
    and (run.source is :server) == (@exchanges[id.number].read.origin is :server)
}

// A chunk whose attempts are used up has failed at every place that it has tried.
pub proof fn Reads.have_failed_so_far(self, index: Size) {
  require index < @inventory.target.chunks.size and @inventory.source(index) is :server
  require @inventory.failed_fetches(index) >= @max_attempts and not @under_way.has(index)

  spec chunk = @inventory.target.chunks[index]

  claim failed_attempts(@fresh_exchanges(), chunk) >= @max_attempts
  claim places_have_failed(
    @fresh_exchanges(),
    @inventory.target,
    chunk,
    1 + @inventory.later_tries(index),
  )

  @inventory.reads_first_place(index)
}
