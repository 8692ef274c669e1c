// Carries out a plan, checks each piece, and plans again around the bad ones. The caller does all
// of the reading and writing.

import ./inventory { Inventory, Piece }
import ./manifest { Manifest }
import ./planning { Plan, Run, default_request_cost, plan_for, runs }

pub data Options {
  request_cost: Size = default_request_cost,  // A gap of fewer bytes than this is bridged.
  max_attempts: Size where it > 0 = 3,        // The server gets this many tries at each chunk.
}

// One of the held files, by its position in the list of their manifests, or the server's file.
pub type Origin = held(file: Size) | server

// Asks the caller for `size` bytes, starting at the offset `at` in the origin.
pub data Read { origin: Origin, at: Size, size: Size } where size > 0

// The value for an HTTP Range header, in which the last offset is inclusive.
pub fn Read.range_header(self) -> Text { "bytes={@at}-{@at + @size - 1}" }

// No held file has a good copy of this chunk of the target, and the server has had all its
// attempts.
pub data Unavailable { at: Size, size: Size }

Unavailable is Shown {
  fn text(self) -> Text {
    "the server sent no good copy of the {@size} bytes at offset {@at} within max_attempts"
  }
}

// More bytes were pushed than the read asked for, as happens if a server ignores the range.
pub data TooManyBytes { pushed: Size, expected: Size }

TooManyBytes is Shown {
  fn text(self) -> Text {
    "{@pushed} bytes came, but the read had only {@expected} left"
  }
}

// The read that's under way. `partial` has what has come so far of the chunk at `index`.
type Reading { run: Run, index: Size, partial: List<u8>, remaining: Size }

// Call `next` for a read, `push` its bytes, and write the pieces that come back.
pub type Assembly {
  inventory: Inventory,
  options: Options,
  scheduled: List<Run> = [],  // The last is read next.
  reading: Reading? = none,
}
  claim every run in @scheduled { run.end <= @inventory.target.chunks.size }
  claim if @reading is some(reading) { reading.fits(@inventory.target) }

pub fn Assembly.new(target: Manifest, held: [Manifest], options: Options = Options {}) -> Assembly {
  claim result.target() == target
  claim every index in 0..target.chunks.size { not result.has_supplied(index) }

  Assembly { inventory: Inventory(target, held), options }
}

// The plan as it stands, given what has been assembled.
pub fn Assembly.plan(self) -> Plan {
  claim result.covers(@target().size())

  plan_for(@inventory, @options.request_cost)
}

// Ends the current read, and returns the next one, or none if the target is complete. If a read
// can't be finished, just call this: whatever didn't come counts as bad, and is sought again.
pub fn Assembly.next(edit self) -> Read? fails Unavailable {
  claim @hands_over(old self, [])
  claim if succeeds and result is none {
    every index in 0..@target().chunks.size { @has_supplied(index) }
  }

  if @reading.take() is some(reading) { @end_read(reading) }
  if @scheduled.is_empty() { @schedule_rest() }

  run = try @scheduled.last()
  if run.source is :server and @inventory.failed_fetches(run.first) >= @options.max_attempts {
    chunk = @inventory.target.chunks[run.first]
    fail Unavailable { at: chunk.at, size: chunk.size }
  }

  _ = @scheduled.pop()
  step = run.step(@inventory.target)
  @reading = Reading { run, index: run.first, partial: [], remaining: step.size }
  if run.source is :held(file, at) {
    Read { origin: :held(file), at, size: step.size }
  } else {
    Read { origin: :server, at: step.at, size: step.size }
  }
}

// Takes the next bytes of the current read, in parts of any size, and returns the pieces that they
// complete. A piece that fails its checksum is left out, and `next` asks for it again.
pub fn Assembly.push(edit self, bytes: [u8]) -> List<Piece> fails TooManyBytes {
  claim if succeeds { @hands_over(old self, result) } else { identical(self, old self) }
  claim terminates

  expected = @reading?.remaining else 0
  if bytes.size > expected { fail TooManyBytes { pushed: bytes.size, expected } }
  edit reading = @reading else return []

  var pieces = List<Piece>(), at = 0
  while at < bytes.size {
    invariant reading.fits(@inventory.target) and bytes.size - at <= reading.remaining
    decreases bytes.size - at

    size = @inventory.target.chunks[reading.index].size
    part = bytes[at..].first_items(size - reading.partial.size)
    reading.partial.extend(part)
    reading.remaining -= part.size
    at += part.size
    if reading.partial.size < size { break }

    whole = replace(edit reading.partial, [])
    if @inventory.accept(reading.index, whole) is some(piece) {
      pieces.push(piece)
    } else {
      @inventory.reject(reading.index, reading.run.source)
    }

    reading.index += 1
  }

  pieces
}

// Plans again for just the chunks that the read covered, so that many bad pieces don't each cost a
// pass over the whole target.
fn Assembly.end_read(edit self, reading: Reading) {
  proved require reading.fits(@inventory.target)
  claim @hands_over(old self, [])

  run = reading.run
  was_request = run.source is :server
  for index in reading.index..run.end {
    @inventory.reject(index, run.source)

    // A file that ends early has lost the rest too, but a dropped connection says nothing of it.
    if was_request { break }
  }

  // What a held file has lost waits for `schedule_rest`, so it can share a request with others.
  for retry in reverse runs(@inventory, run.first, run.end, @options.request_cost) {
    if retry.source is :held(_, _) or (retry.source is :server and was_request) {
      @scheduled.push(retry)
    }
  }
}

// Schedules the plan's reads of held files, or its requests once there are none of those left. The
// files go first, so that the requests are chosen knowing which of their pieces are bad.
fn Assembly.schedule_rest(edit self) {
  claim identical(@inventory, old @inventory)
  claim if @scheduled.is_empty() { @inventory.is_complete() } by {
    @inventory.complete_if_nothing_to_read()
  }

  all = runs(@inventory, 0, @inventory.target.chunks.size, @options.request_cost)
  @scheduled = all.filter(run => run.source is :held(_, _))
  if @scheduled.is_empty() { @scheduled = all.filter(run => run.source is :server) }
  @scheduled.reverse()
}

// The claims above are written in terms of these definitions.

pub spec fn Assembly.target(self) -> Manifest { @inventory.target }

// Whether `push` has returned a piece for the chunk at this position in the target's manifest.
pub spec fn Assembly.has_supplied(self, index: Size) -> Bool {
  index < @inventory.target.chunks.size and @inventory.is_assembled(index)
}

// Whether getting here from `before` gave out just these pieces, each of them right and new.
pub spec fn Assembly.hands_over(self, before: Assembly, pieces: [Piece]) -> Bool {
  @inventory.hands_over(before.inventory, pieces)
}

// Whether the read is inside the target, and has exactly the rest of its chunks still to come.
spec fn Reading.fits(self, target: Manifest) -> Bool {
  @index <= @run.end <= target.chunks.size
    and if @index == @run.end {
      @remaining == 0
    } else {
      chunk = target.chunks[@index]
      @partial.size < chunk.size
        and chunk.at + @partial.size + @remaining == target.chunks[@run.end - 1].end()
    }
}
