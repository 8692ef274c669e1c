// Carries out a plan, and checks each piece. The caller does all of the reading and writing.

import ./inventory { Inventory, Piece }
import ./manifest { Manifest }
import ./planning { Plan, Run, default_request_cost, plan_for, runs }

pub data Options {
  request_cost: Size = default_request_cost,  // A gap of fewer bytes than this is bridged.
}

// One of the held files, by its position in the list of their manifests, or the server's file.
pub type Origin = held(file: Size) | server

// Asks the caller for `size` bytes, starting at the offset `at` in the origin.
pub data Read { origin: Origin, at: Size, size: Size } where size > 0

// The value for an HTTP Range header, in which the last offset is inclusive.
pub fn Read.range_header(self) -> Text { "bytes={@at}-{@at + @size - 1}" }

// No good copy of this chunk of the target could be had.
pub data Unavailable { at: Size, size: Size }

Unavailable is Shown {
  fn text(self) -> Text { "no good copy of the {@size} bytes at offset {@at}" }
}

// More bytes were pushed than the read asked for, as happens if a server ignores the range.
pub data TooManyBytes { pushed: Size, expected: Size }

TooManyBytes is Shown {
  fn text(self) -> Text {
    "{@pushed} bytes came, but the read had only {@expected} left"
  }
}

// The read that's under way. `partial` has what has come so far of the chunk at `index`.
type Reading { run: Run, index: Size, partial: List<u8>, remaining: Size }

// Call `next` for a read, `push` its bytes, and write the pieces that come back.
pub type Assembly {
  inventory: Inventory,
  options: Options,
  scheduled: List<Run> = [],  // The last is read next.
  reading: Reading? = none,
}

pub fn Assembly.new(target: Manifest, held: [Manifest], options: Options = Options {}) -> Assembly {
  Assembly { inventory: Inventory(target, held), options }
}

// The plan as it stands, given what has been assembled.
pub fn Assembly.plan(self) -> Plan { plan_for(@inventory, @options.request_cost) }

// Ends the current read, and returns the next one, or none if the target is complete.
pub fn Assembly.next(edit self) -> Read? fails Unavailable {
  if @reading is some(reading) {
    for index in reading.run.first..reading.run.end {
      chunk = @inventory.target.chunks[index]
      if not @inventory.is_assembled(index) { fail Unavailable { at: chunk.at, size: chunk.size } }
    }
  }

  @reading = none
  if @scheduled.is_empty() { @schedule_rest() }

  run = try @scheduled.pop()
  step = run.step(@inventory.target)
  @reading = Reading { run, index: run.first, partial: [], remaining: step.size }
  if run.source is :held(file, at) {
    Read { origin: :held(file), at, size: step.size }
  } else {
    Read { origin: :server, at: step.at, size: step.size }
  }
}

// Takes the next bytes of the current read, in parts of any size, and returns the pieces that they
// complete.
pub fn Assembly.push(edit self, bytes: [u8]) -> List<Piece> fails TooManyBytes {
  expected = @reading?.remaining else 0
  if bytes.size > expected { fail TooManyBytes { pushed: bytes.size, expected } }
  edit reading = @reading else return []

  var pieces = List<Piece>(), at = 0
  while at < bytes.size {
    size = @inventory.target.chunks[reading.index].size
    part = bytes[at..].first_items(size - reading.partial.size)
    reading.partial.extend(part)
    reading.remaining -= part.size
    at += part.size
    if reading.partial.size < size { break }

    whole = replace(edit reading.partial, [])
    if @inventory.accept(reading.index, whole) is some(piece) { pieces.push(piece) }
    reading.index += 1
  }

  pieces
}

// Schedules the plan's reads of held files, or its requests once there are none of those left.
fn Assembly.schedule_rest(edit self) {
  all = runs(@inventory, 0, @inventory.target.chunks.size, @options.request_cost)
  @scheduled = all.filter(run => run.source is :held(_, _))
  if @scheduled.is_empty() { @scheduled = all.filter(run => run.source is :server) }
  @scheduled.reverse()
}
