// The reads that are under way. It checks the pieces that they bring, and records what they show
// about each chunk's sources.

import ./assembly { Options, Read, TooManyBytes }
import ./extents { Extents }
import ./history { Exchange }
import ./inventory { Inventory, Piece }
import ./manifest { Manifest }
import ./planning { Planner, Run }

// Stands for one read of one assembly. A retry gets a new one, even if it has the same range.
pub type ReadId { internal first: Size, internal number: Size }

pub ReadId is Equal

// `partial` has what has come so far of the chunk at `index`. If the read is of a later place, its
// run is the chunk's first place.
pub type Reading {
  pub readonly id: ReadId,
  pub readonly run: Run,
  pub readonly read: Read,
  index: Size,
  partial: List<u8>,
  remaining: Size,
  bytes: ProofOnly<List<u8>>,
}

pub type Reads {
  pub readonly inventory: Inventory,
  pub readonly planner: Planner,
  pub readonly max_attempts: Size,
  pub readonly under_way: Map<Size, Reading> = Map(),  // The key is the read's first chunk.
  requests: Extents,  // These are the parts of the server's file that those reads ask for.
  started: Size = 0,
  has_server_sent: Bool = false,
  pub readonly history: ProofOnly<List<Exchange>> = proof_only([]),
}
  claim @planner.matches(@inventory)
  claim every first, reading in @under_way {
    reading.run.first == first and reading.fits(@inventory.target)
  }

pub fn Reads.new(target: Manifest, held: [Manifest], options: Options) -> Reads {
  inventory = Inventory(target, held)
  planner = Planner(inventory, options.request_cost, options.max_request_size)
  Reads { inventory, planner, max_attempts: options.max_attempts, requests: Extents() }
}

// Whether only the server is left for the chunk, and that has had all its tries.
pub fn Reads.have_exhausted(self, index: Size) -> Bool {
  require index < @inventory.target.chunks.size

  @inventory.source(index) is :server
    and @inventory.failed_fetches(index) >= @max_attempts
    and @inventory.next_later_place(index, @max_attempts) is none
}

// Returns the read to make for a planned run, and as much of the run as it's for. It returns none
// if the run's first chunk has had all its tries.
pub fn Reads.read_for(self, run: Run) -> (Run, Read)? {
  require run.end <= @inventory.target.chunks.size

  step = run.step(@inventory.target)
  if run.source is :held(file, at) {
    (run, Read { origin: :held(file), at, size: step.size })
  } else if @inventory.failed_fetches(run.first) < @max_attempts {
    (run, Read { origin: :server, at: step.at, size: step.size })
  } else {
    at = try @inventory.next_later_place(run.first, @max_attempts)
    size = @inventory.target.chunks[run.first].size
    (Run { ..run, end: run.first + 1 }, Read { origin: :server, at, size })
  }
}

// A server that may be down gets one request at a time.
pub fn Reads.await_first_byte(self) -> Bool { not @has_server_sent and not @requests.is_empty() }

// Whether the read can't start until some that's under way has ended.
pub fn Reads.hold_up(self, run: Run, read: Read) -> Bool {
  if @under_way.has(run.first) { return true }
  if read.origin is not :server { return false }
  if @has_server_sent { @requests.overlaps(read.at, read.size) } else { not @under_way.is_empty() }
}

pub fn Reads.start(edit self, run: Run, read: Read) -> ReadId {
  require run.end <= @inventory.target.chunks.size

  if run.source is :server and @inventory.failed_fetches(run.first) >= @max_attempts {
    @inventory.take_later_place(run.first)
  }

  if read.origin is :server { @requests.add(read.at, read.size) }
  id = ReadId { first: run.first, number: @started }
  @started += 1
  @under_way[run.first] = Reading {
    id,
    run,
    read,
    index: run.first,
    partial: [],
    remaining: read.size,
    bytes: proof_only([]),
  }

  @history = proof_only(@history + [Exchange { id, read, bytes: [], has_ended: false }])
  id
}

pub fn Reads.has(self, id: ReadId) -> Bool { @under_way.get(id.first)?.id == id }

pub fn Reads.push(edit self, id: ReadId, bytes: [u8]) -> List<Piece> fails TooManyBytes {
  proved require @has(id)

  edit reading = @under_way[id.first]
  if bytes.size > reading.remaining {
    fail TooManyBytes { pushed: bytes.size, expected: reading.remaining }
  }

  if reading.read.origin is :server and bytes.size > 0 { @has_server_sent = true }
  pieces = reading.push(bytes, edit @inventory, edit @planner)
  @history = proof_only(@history.with_item_at(id.number, reading.exchange(false)))
  pieces
}

// Returns the run that the read was for, or none if it had already ended.
pub fn Reads.end(edit self, id: ReadId) -> Run? {
  if not @has(id) { return none }
  var reading = try @under_way.swap_remove(id.first)
  if reading.read.origin is :server { @requests.remove(reading.read.at) }

  // A file that ends early has lost the rest too. A dropped connection says nothing of the rest,
  // and only counts as an attempt if it didn't get past its first chunk.
  blamed = if reading.run.source is :server { reading.run.first + 1 } else { reading.run.end }
  for index in reading.index..blamed { reject(reading.run, index, edit @inventory, edit @planner) }

  @history = proof_only(@history.with_item_at(id.number, reading.exchange(true)))
  reading.run
}

fn Reading.push(
  edit self,
  bytes: [u8],
  edit inventory: Inventory,
  edit planner: Planner,
) -> List<Piece> {
  @bytes = proof_only(@bytes + bytes)
  var pieces = List<Piece>(), at = 0
  while at < bytes.size {
    decreases bytes.size - at

    size = inventory.target.chunks[@index].size
    part = bytes[at..].first_items(size - @partial.size)
    @partial.extend(part)
    @remaining -= part.size
    at += part.size
    if @partial.size < size { break }

    if inventory.accept(@index, replace(edit @partial, [])) is some(piece) {
      pieces.push(piece)
      planner.update(inventory, inventory.first_like(@index))
    } else {
      reject(@run, @index, edit inventory, edit planner)
    }

    @index += 1
  }

  pieces
}

// Records that the run's source didn't deliver the chunk at `index`.
fn reject(run: Run, index: Size, edit inventory: Inventory, edit planner: Planner) {
  require run.first <= index < inventory.target.chunks.size

  chunks = inventory.target.chunks
  inventory.reject(index, run.source, chunks[index].at - chunks[run.first].at)
  planner.update(inventory, index)
}

// The claims above are written in terms of these definitions.

spec fn Reading.exchange(self, has_ended: Bool) -> Exchange {
  Exchange { id: @id, read: @read, bytes: @bytes, has_ended }
}

// Whether the read is inside the target, and has exactly the rest of its chunks still to come.
spec fn Reading.fits(self, target: Manifest) -> Bool {
  @run.first <= @index <= @run.end <= target.chunks.size
    and if @index == @run.end {
      @remaining == 0
    } else {
      chunk = target.chunks[@index]
      @partial.size < chunk.size
        and chunk.at + @partial.size + @remaining == target.chunks[@run.end - 1].end()
    }
}
