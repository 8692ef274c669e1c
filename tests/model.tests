// Compares an assembly with a slow, plain model, as its reads interleave and fail at random, and
// it goes on. Every chunk is a letter's 100 bytes, so the model counts in chunks.

import random

import ../chunksync {
  Assembly, Options, Origin, Read, ReadEnded, ReadId, TooManyBytes, Unavailable,
}
import ../samples { file_of, manifest_of }

// What's known about one letter. `copies` are the positions in the held file that haven't failed.
data Letter {
  places: List<Int>,
  copies: List<Int>,
  attempts: Int = 0,
  later: Int = 0,
  is_done: Bool = false,
}

// A chunk that's waiting to be read, in a read that stops at `limit` or before.
data Queued { limit: Int, may_request: Bool }

// A read for the chunks `first..end`, from the position `at` in its origin. `sent` is in bytes.
data Open { origin: Origin, at: Int, first: Int, end: Int, sent: Int = 0 }

type Answer = read(Open) | wait | complete | unavailable(Int)

type Model {
  target: List<u8>,
  options: Options,
  letters: Map<u8, Letter>,
  queue: List<Queued?>,
  open: List<Open> = [],
  has_server_sent: Bool = false,
  request_count: Int = 0,
  lost: Int? = none,
  has_told: Bool = false,
}

fn positions(file: [u8], letter: u8) -> List<Int> {
  List.filled_by(file.size, at => Int(at)).filter(at => file[at] == letter)
}

fn Model.new(target: [u8], held: [u8], options: Options) -> Model {
  letters = Map.of(
    target,
    letter => (
      letter,
      Letter { places: positions(target, letter), copies: positions(held, letter) },
    ),
  )
  queue = List<Queued?>.filled(target.size, Queued { limit: target.size, may_request: false })
  Model { target, options, letters, queue }
}

fn Model.letter(self, index: Int) -> edit Letter { @letters[@target[index]] }

fn Model.is_needed(self, index: Int) -> Bool {
  not @letter(index).is_done and @letter(index).places[0] == index
}

fn Model.is_missing(self, index: Int) -> Bool {
  @is_needed(index) and @letter(index).copies.is_empty()
}

fn Model.request_end(self, first: Int, limit: Int) -> Int {
  var end = first + 1
  for next in first + 1..limit {
    if not @is_missing(next) { continue }
    if next > end and 100 * (next - end) >= @options.request_cost { break }
    if @options.max_request_size is some(cap) and 100 * (next + 1 - first) > cap { break }
    end = next + 1
  }

  end
}

fn Model.enqueue(edit self, first: Int, end: Int, may_request: Bool) {
  for index in first..end { @queue[index] = Queued { limit: end, may_request } }
}

// The earliest queued chunks that call for a read.
fn Model.front(edit self) -> Open? {
  for first in 0..@target.size {
    queued = @queue[first] else continue
    var end = first + 1
    if @is_missing(first) {
      end = @request_end(first, queued.limit)
      if queued.may_request { return Open { origin: :server, at: first, first, end } }
    } else if @is_needed(first) {
      at = @letter(first).copies[0]
      while end < queued.limit
          and @is_needed(end)
          and @letter(end).copies.first() == at + end - first {
        end += 1
      }

      return Open { origin: :held(0), at, first, end }
    }

    @queue[first..end].fill(none)
  }

  none
}

// Queues the first gap that has a held chunk which no request would bridge, or else everything.
fn Model.plan_again(edit self) {
  var first = 0
  while first < @target.size and (@is_missing(first) or not @is_needed(first)) {
    first = if @is_missing(first) { @request_end(first, @target.size) } else { first + 1 }
  }

  if first == @target.size { return @enqueue(0, first, true) }
  var end = first
  while end < @target.size and not @is_missing(end) { end += 1 }
  @enqueue(first, end, false)
}

fn Model.ask(edit self) -> Answer {
  is_busy = not @open.is_empty()
  requests = @open.filter(open => open.origin is :server)
  if @lost is some(index) and not @letter(index).is_done {
    if is_busy { return :wait }
    @has_told = true
    return :unavailable(index)
  }

  if not @has_server_sent and not requests.is_empty() { return :wait }
  if @front() is none and not is_busy { @plan_again() }
  var read = @front() else return if is_busy { :wait } else { :complete }

  if read.origin is :server {
    letter = copy @letter(read.first)
    if letter.attempts >= @options.max_attempts {
      if letter.later == min(@options.max_attempts, letter.places.size - 1) {
        @lost = read.first
        return @ask()
      }

      read = Open { ..read, at: letter.places[letter.later + 1], end: read.first + 1 }
    }

    if requests.any(other => other.overlaps(read)) { return :wait }
    if read.at != read.first { @letter(read.first).later += 1 }
    @request_count += 1
  }

  @queue[read.first..read.end].fill(none)
  @open.push(read)
  :read(read)
}

fn Model.go_on(edit self) -> Bool {
  if not @has_told { return false }
  if not @has_server_sent and @lost is some(index) {
    most = @options.max_attempts
    fresh_tries = most + @letter(index).places[1..].first_items(most).size
    if @request_count + fresh_tries > 2 * most { return false }
  }

  for index in 0..@target.size {
    @letter(index).attempts = 0
    @letter(index).later = 0
  }

  @lost = none
  @has_told = false
  @enqueue(0, @target.size, true)
  true
}

fn Open.size(self) -> Int { @end - @first }

fn Open.overlaps(self, other: Open) -> Bool {
  @at < other.at + other.size() and other.at < @at + @size()
}

fn Model.blame(edit self, origin: Origin, index: Int) {
  if not @is_needed(index) { return }
  if origin is :server { @letter(index).attempts += 1 } else { _ = @letter(index).copies.remove(0) }
}

// Takes some bytes of a read whose whole answer is these letters, and returns each piece's offsets.
fn Model.push(edit self, position: Int, answer: [u8], size: Int) -> List<List<Int>> {
  open = @open[position]
  @open[position].sent += size
  if open.origin is :server and size > 0 { @has_server_sent = true }

  var pieces = List<List<Int>>()
  for done in open.sent / 100..(open.sent + size) / 100 {
    index = open.first + done
    if answer[done] != @target[index] {
      @blame(open.origin, index)
    } else if not @letter(index).is_done {
      @letter(index).is_done = true
      pieces.push(@letter(index).places.map(place => 100 * place))
    }
  }

  pieces
}

fn Model.end(edit self, position: Int) {
  open = @open.remove(position)
  for index in open.first + open.sent / 100..open.end {
    if open.origin is not :server or index == open.first { @blame(open.origin, index) }
  }

  @enqueue(open.first, open.end, open.origin is :server)
}

fn draw_letters(edit rng: random.Rng, size: Int, kinds: Int) -> List<u8> {
  List.filled_by(size, _ => u8(65 + rng.below(kinds)))
}

fn spelled(letters: [u8]) -> Str { letters.utf8() else panic("letters are ASCII") }

fn run_download(seed: Int) {
  var rng = random.new(seed)
  kinds = 2 + rng.below(20)
  target = draw_letters(edit rng, rng.below(30), kinds)
  held = draw_letters(edit rng, rng.below(12), kinds)
  options = Options {
    request_cost: [0, 100, 101, 201, 401, 1 << 56][rng.below(6)],
    max_attempts: 1 + rng.below(3),
    max_request_size: if rng.below(3) == 0 { none } else { 1 + rng.below(800) },
  }

  (spoil_rate, drop_rate, connections) = (rng.below(50), rng.below(30), 1 + rng.below(8))
  var assembly = Assembly(manifest_of(spelled(target)), [manifest_of(spelled(held))], options)
  var model = Model(target, held, options)
  var open = List<(ReadId, List<u8>)>(), ended = List<ReadId>(), written = Set<Int>()
  wanted = file_of(spelled(target))

  // Some servers send nothing for their first few requests.
  silent_requests = if rng.below(4) == 0 { rng.below(8) } else { 0 }
  loop {
    if rng.below(8) == 0 { expect assembly.go_on() == model.go_on() }

    if open.is_empty() or (open.size < connections and rng.below(2) == 0) {
      expected = model.ask()
      turn = assembly.start_read() catch lost {
        expect expected == :unavailable(lost.at / 100) and open.is_empty()
        if rng.below(4) == 0 { continue }
        goes_on = assembly.go_on()
        expect goes_on == model.go_on()
        if goes_on { continue } else { return }
      }

      match turn {
        :wait => expect expected == :wait and not open.is_empty()
        :complete => {
          expect expected == :complete and open.is_empty() and written.size == target.size
          return
        }
        :read(id, read) => {
          :read(planned) = expected else panic("seed {seed} gave {read}, and not {expected}")
          expect read
            == Read { origin: planned.origin, at: 100 * planned.at, size: 100 * planned.size() }
          file = if read.origin is :server { target[..] } else { held[..] }
          letters = file[planned.at..planned.at + planned.size()]
          open.push(
            (id, letters.map(letter => if rng.below(100) < spoil_rate { u8('.') } else { letter }))
          )
        }
      }

      continue
    }

    position = rng.below(open.size)
    (id, answer) = copy open[position]
    rest = copy file_of(spelled(answer))[model.open[position].sent..]
    is_down = model.open[position].origin is :server and model.request_count <= silent_requests
    if rest.is_empty() or is_down or rng.below(100) < drop_rate {
      assembly.end_read(id)
      model.end(position)
      ended.push(open.remove(position).0)
      continue
    }

    // None of these may change anything.
    expect assembly.push_to(id, rest + [0]) fails TooManyBytes { .. }
    if rng.choice(ended) is some(late) {
      expect assembly.push_to(late, rest) fails ReadEnded {}
      assembly.end_read(late)
    }

    part = rest.first_items(rng.below(300))
    pieces = assembly.push_to(id, part)
    expect pieces.map(piece => piece.offsets.map(at => Int(at)))
      == model.push(position, answer, part.size)
    for piece in pieces {
      for at in piece.offsets {
        expect written.add(at) and piece.bytes == wanted[at..at + 100]
      }
    }
  }
}

test "however reads interleave or fail, it answers as the model does" (seed: u32) {
  for variation in 0..20 { run_download(20 * Int(seed) + variation) }
}
