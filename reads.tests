// Several reads at once.

import ./assembly { Assembly }
import ./interface { ReadEnded, Unavailable }
import ./inventory { Piece }
import ./samples { file_of, manifest_of, noise }

// The target's small letters are held, in one file.
fn assembly_of(target: Str, options: Options = Options { request_cost: 0 }) -> Assembly {
  held =
    "abc".chars.filter(letter => target.contains("{letter}")).map(letter => "{letter}").join("")
  Assembly(manifest_of(target), [manifest_of(held)], options)
}

fn start(edit assembly: Assembly, expected: Read) -> ReadId {
  :read(id, read) = assembly.start_read() else panic("it gave no read, and not {expected}")
  expect read == expected
  id
}

fn request(edit assembly: Assembly, at: Size, size: Size) -> ReadId {
  start(edit assembly, Read { origin: :server, at, size })
}

fn read_held(edit assembly: Assembly, at: Size, size: Size) -> ReadId {
  start(edit assembly, Read { origin: :held(0), at, size })
}

// Pushes these letters' bytes, and returns the offsets of each piece that's handed over.
fn send(edit assembly: Assembly, id: ReadId, letters: Str) -> List<List<Size>> {
  assembly.push_to(id, file_of(letters)).map(piece => piece.offsets)
}

fn finish(edit assembly: Assembly, id: ReadId, letters: Str) {
  _ = send(edit assembly, id, letters)
  assembly.end_read(id)
}

fn refusal(edit assembly: Assembly, id: ReadId, bytes: [u8]) -> Text {
  _ = assembly.push_to(id, bytes) catch e { return "{e}" }
  panic("the bytes were accepted")
}

test "held reads run together, then one request, and then all of them" {
  var assembly = assembly_of("WaXbYcZ")
  held = List.filled_by(3, index => read_held(edit assembly, 100 * index, 100))
  for index, letter in ["a", "b", "c"] {
    expect assembly.start_read() == :wait
    expect send(edit assembly, held[index], letter) == [[100 + 200 * index]]
  }

  for id in held {
    expect assembly.start_read() == :wait
    assembly.end_read(id)
  }

  var requests: List<ReadId> = [request(edit assembly, 0, 100)]
  expect assembly.start_read() == :wait
  expect assembly.push_to(requests[0], []).is_empty() and assembly.start_read() == :wait
  expect assembly.push_to(requests[0], file_of("W")[..1]).is_empty()
  for at in [200, 400, 600] { requests.push(request(edit assembly, at, 100)) }

  answers = [copy file_of("W")[1..], file_of("X"), file_of("Y"), file_of("Z")]
  var pieces = List<Piece>()
  for at in 0..100 by 7 {
    for index, id in requests {
      pieces.append(assembly.push_to(id, answers[index][at..].first_items(7)))
    }
  }

  expect pieces.map(piece => piece.offsets) == [[0], [200], [400], [600]]
  expect pieces.flat_map(piece => piece.bytes) == file_of("WXYZ")
  for id in reverse requests {
    expect assembly.start_read() == :wait
    assembly.end_read(id)
  }

  expect assembly.start_read() == :complete
}

test "a spoiled piece is sought once its read has ended, ahead of requests not yet started" {
  var assembly = assembly_of("STUVWXYZ", Options { request_cost: 0, max_request_size: 200 })
  first = request(edit assembly, 0, 200)
  expect send(edit assembly, first, ".T") == [[100]]
  _ = request(edit assembly, 200, 200)
  assembly.end_read(first)
  _ = request(edit assembly, 0, 100)
  _ = request(edit assembly, 400, 200)
}

test "bytes for an ended read are refused, even if its retry has the same range" {
  var assembly = assembly_of("X")
  first = request(edit assembly, 0, 100)
  assembly.end_read(first)
  second = request(edit assembly, 0, 100)
  expect send(edit assembly, first, "X") fails ReadEnded {}
  assembly.end_read(first)

  expect assembly.push_to(second, file_of("XX")[..101]) fails TooManyBytes {
    pushed: 101,
    expected: 100,
  }

  expect send(edit assembly, second, "X") == [[0]]
  assembly.end_read(second)
  expect assembly.start_read() == :complete
}

test "a push that's refused says why, even if it's empty" {
  var assembly = assembly_of("X")
  id = request(edit assembly, 0, 100)
  expect refusal(edit assembly, id, noise(1, 101))
    == "101 bytes came, but the read had only 100 left"
  assembly.end_read(id)
  expect refusal(edit assembly, id, []) == "bytes came for a read that had already ended"
}

test "a server that sends nothing never has two requests at once" {
  var assembly = assembly_of("XYZXXX", Options { request_cost: 0, max_request_size: 100 })
  for at in [0, 0, 0, 300, 400, 500] {
    id = request(edit assembly, at, 100)
    expect assembly.start_read() == :wait
    assembly.end_read(id)
  }

  expect assembly.start_read() fails Unavailable { at: 0, size: 100 }
}

const one_attempt = Options { request_cost: 0, max_attempts: 1, max_request_size: 100 }

test "once a chunk is given up no read starts, but those under way hand over their pieces" {
  var assembly = assembly_of("XYZ", one_attempt)
  first = request(edit assembly, 0, 100)
  expect send(edit assembly, first, ".").is_empty()
  second = request(edit assembly, 100, 100)
  assembly.end_read(first)
  expect assembly.start_read() == :wait

  expect send(edit assembly, second, "Y") == [[100]]
  expect assembly.start_read() == :wait
  assembly.end_read(second)
  for _ in 0..2 {
    expect assembly.start_read() fails Unavailable { at: 0, size: 100 }
  }
}

test "a later place waits for the request that passes over it, which may bring the chunk" {
  is_good = each(true, false)
  var assembly = assembly_of("XabYXZ", Options { request_cost: 101, max_attempts: 1 })
  finish(edit assembly, read_held(edit assembly, 0, 200), "ab")
  first = request(edit assembly, 0, 100)
  expect send(edit assembly, first, ".").is_empty()
  second = request(edit assembly, 300, 300)
  assembly.end_read(first)
  expect assembly.start_read() == :wait

  if is_good {
    expect send(edit assembly, second, "YXZ") == [[300], [0, 400], [500]]
    assembly.end_read(second)
  } else {
    finish(edit assembly, second, "Y.Z")
    finish(edit assembly, request(edit assembly, 400, 100), "X")
  }

  expect assembly.start_read() == :complete
}

test "326 requests take 42 rounds, eight at a time" {
  sizes = manifest_of("").sizes
  data = noise(1, 326 * 200)
  held = data.chunks(200).map(pair => copy pair[100..]).join([])
  var assembly =
    Assembly(Manifest.of(data, sizes), [Manifest.of(held, sizes)], Options { request_cost: 0 })

  var rounds = List<Int>(), written = 0
  loop {
    var reads = List<(ReadId, Read)>()
    while reads.size < 8 and assembly.start_read() is :read(id, read) { reads.push((id, read)) }
    (_, first) = reads.first() else break
    if first.origin is :server { rounds.push(reads.size) }
    for (id, read) in reads {
      file = if read.origin is :server { data[..] } else { held[..] }
      written += assembly.push_to(id, file[read.at..read.at + read.size]).size
      assembly.end_read(id)
    }
  }

  expect rounds.size == 42 and rounds[0] == 1 and rounds.sum() == 326
  expect written == 652 and assembly.start_read() == :complete
}

test "retries start in the target's order, whatever order their reads ended in" {
  var assembly = assembly_of("WXYZ", Options { request_cost: 0, max_request_size: 100 })
  var requests: List<ReadId> = [request(edit assembly, 0, 100)]
  expect send(edit assembly, requests[0], ".").is_empty()
  for at in [100, 200] { requests.push(request(edit assembly, at, 100)) }
  for index in [1, 0, 2] { assembly.end_read(requests[index]) }
  for at in [0, 100, 200, 300] { _ = request(edit assembly, at, 100) }
}

test "a retry leaves out what another request has brought" {
  var assembly = assembly_of("STUVWYSZUX", Options { request_cost: 101, max_request_size: 500 })
  first = request(edit assembly, 0, 500)
  expect send(edit assembly, first, ".T").size == 1
  second = request(edit assembly, 500, 500)
  assembly.end_read(first)
  finish(edit assembly, second, "YSZUX")
  finish(edit assembly, request(edit assembly, 300, 200), "VW")
  expect assembly.start_read() == :complete
}

test "a chunk that's given up holds back the retry of an earlier one" {
  var assembly = assembly_of("XYX", one_attempt)
  first = request(edit assembly, 0, 100)
  expect send(edit assembly, first, ".").is_empty()
  finish(edit assembly, request(edit assembly, 100, 100), ".")
  expect assembly.start_read() == :wait
  assembly.end_read(first)
  expect assembly.start_read() fails Unavailable { at: 100, size: 100 }
}

test "reads start again once a request has brought the chunk that was given up" {
  var assembly =
    assembly_of("XXabYXZcW", Options { request_cost: 101, max_attempts: 1, max_request_size: 300 })
  finish(edit assembly, read_held(edit assembly, 0, 200), "ab")
  finish(edit assembly, read_held(edit assembly, 200, 100), "c")
  first = request(edit assembly, 0, 100)
  expect send(edit assembly, first, ".").is_empty()
  second = request(edit assembly, 400, 300)
  assembly.end_read(first)
  finish(edit assembly, request(edit assembly, 100, 100), ".")
  expect assembly.start_read() == :wait

  expect send(edit assembly, second, "YX") == [[400], [0, 100, 500]]
  _ = request(edit assembly, 800, 100)
}

test "a chunk's later places are tried one at a time, while the rest of its request is under way" {
  var assembly = assembly_of("XYZXX", Options { request_cost: 0, max_attempts: 2 })
  for _ in 0..2 {
    id = request(edit assembly, 0, 300)
    _ = assembly.push_to(id, [0])
    assembly.end_read(id)
  }

  later = request(edit assembly, 300, 100)
  _ = request(edit assembly, 100, 200)
  expect assembly.start_read() == :wait
  assembly.end_read(later)
  _ = request(edit assembly, 400, 100)
}

test "next ends every read that's under way, and push only feeds the one that it returned" {
  var assembly = assembly_of("aXb")
  (first, second) = (read_held(edit assembly, 0, 100), read_held(edit assembly, 100, 100))
  expect assembly.push([0]) fails TooManyBytes { pushed: 1, expected: 0 }
  expect send(edit assembly, first, "a") == [[0]]

  expect assembly.next() == Read { origin: :server, at: 100, size: 200 }
  expect send(edit assembly, second, "b") fails ReadEnded {}
  expect assembly.push(file_of("Xb")).size == 2 and assembly.next() is none
}

test "going on gives fresh tries to every chunk, and not just the one that was reported" {
  var assembly = assembly_of("XYZ", Options { ..one_attempt, max_attempts: 2 })
  first = request(edit assembly, 0, 100)
  expect send(edit assembly, first, ".").is_empty()
  second = request(edit assembly, 100, 100)
  assembly.end_read(first)
  finish(edit assembly, request(edit assembly, 0, 100), ".")
  finish(edit assembly, second, ".")
  expect assembly.start_read() fails Unavailable { at: 0, size: 100 }

  expect assembly.go_on()
  finish(edit assembly, request(edit assembly, 0, 100), "X")
  for _ in 0..2 { finish(edit assembly, request(edit assembly, 100, 100), ".") }
  expect assembly.start_read() fails Unavailable { at: 100, size: 100 }
}

test "it only goes on once it has said Unavailable, and an ended read stays ended" {
  var assembly = assembly_of("XY", one_attempt)
  first = request(edit assembly, 0, 100)
  expect send(edit assembly, first, ".").is_empty()
  second = request(edit assembly, 100, 100)
  assembly.end_read(first)
  expect assembly.start_read() == :wait
  expect not assembly.go_on() and assembly.start_read() == :wait
  finish(edit assembly, second, "Y")
  expect not assembly.go_on()
  expect assembly.start_read() fails Unavailable { at: 0, size: 100 }

  expect assembly.go_on()
  expect send(edit assembly, first, "X") fails ReadEnded {}
  third = request(edit assembly, 0, 100)
  expect send(edit assembly, first, "X") fails ReadEnded {}
  expect send(edit assembly, third, "X") == [[0]]
  assembly.end_read(third)
  expect assembly.start_read() == :complete
  expect not assembly.go_on() and assembly.start_read() == :complete
}

test "after going on, requests start together, and the earliest comes before the reported one" {
  var assembly = assembly_of("XYX", one_attempt)
  first = request(edit assembly, 0, 100)
  expect send(edit assembly, first, ".").is_empty()
  finish(edit assembly, request(edit assembly, 100, 100), ".")
  expect assembly.start_read() == :wait
  assembly.end_read(first)
  expect assembly.start_read() fails Unavailable { at: 100, size: 100 }

  expect assembly.go_on()
  for at in [0, 100] { _ = request(edit assembly, at, 100) }
}
