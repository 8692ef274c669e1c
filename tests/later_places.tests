// Chunks that the target repeats, which the server may have intact at a later place.

import ../chunksync { Options, Read, Unavailable }
import ../samples { Cost, file_of, manifest_of }
import ../world {
  Attempts, Fault, Spots, free_requests, from_letters, from_spots, listed_letters, single_chunks,
}

test "a chunk that's damaged at its first place on the server comes from a later one" {
  var (world, assembly) = from_letters("XabX", ["ab"], free_requests)
  world.served = file_of("ZabX")
  world.run(edit assembly)
  expect world.has_each_byte_once()
  expect world.requests() == [(0, 100), (0, 100), (0, 100), (300, 100)]
}

test "a chunk from a later place is handed over once, with all of its offsets" {
  var (_, assembly) = from_letters("XXX", [], Options { max_attempts: 1 })
  _ = assembly.next()
  expect assembly.next() == Read { origin: :server, at: 100, size: 100 }
  expect assembly.push(file_of("X")).map(piece => piece.offsets) == [[0, 100, 200]]
  expect assembly.next() is none
}

test "later places are tried in order, until one is good" {
  var (world, assembly) =
    from_letters("XaXaXaXaX", ["a"], Options { request_cost: 0, max_attempts: 2 })
  world.served = file_of("ZaZaXaXaX")
  world.run(edit assembly)
  expect world.has_each_byte_once() and world.requests() == single_chunks([0, 0, 200, 400])
}

test "no more than max_attempts later places are tried" {
  var (world, assembly) =
    from_letters("XaXaXaXaX", ["a"], Options { request_cost: 0, max_attempts: 2 })
  world.served = file_of("ZaZaZaXaX")
  expect world.run(edit assembly) fails Unavailable { at: 0, size: 100 }
  expect world.requests() == single_chunks([0, 0, 200, 400])
  expect assembly.next() fails Unavailable { at: 0, size: 100 }
}

test "a server that's down doesn't get a request for every repeat" {
  var (world, assembly) = from_letters("X".repeat(10_000), [], free_requests)
  world.server_faults = List.filled(9, Fault.cut_short(0))
  expect world.run(edit assembly) fails Unavailable { at: 0, size: 100 }
  expect world.requests() == single_chunks([0, 0, 0, 100, 200, 300])
}

test "a later place isn't requested if the first is good" {
  var (world, assembly) = from_letters("XabX", ["ab"], free_requests)
  world.served = file_of("XabZ")
  world.run(edit assembly)
  expect world.has_each_byte_once() and world.requests() == single_chunks([0])
}

test "a chunk with no later place is given up on after its attempts" {
  var (world, assembly) = from_letters("Xab", ["ab"], free_requests)
  world.served = file_of("Zab")
  expect world.run(edit assembly) fails Unavailable { at: 0, size: 100 }
  expect world.requests() == single_chunks([0, 0, 0])
}

test "after a later place, the rest of the request is planned again" {
  var (world, assembly) =
    from_letters("XaYWX", ["a"], Options { request_cost: 101, max_attempts: 1 })
  world.server_faults = [:cut_short(0)]
  world.run(edit assembly)
  expect world.has_each_byte_once()
  expect world.reads == [
    Read { origin: :server, at: 0, size: 400 },
    Read { origin: :server, at: 400, size: 100 },
    Read { origin: :held(0), at: 0, size: 100 },
    Read { origin: :server, at: 200, size: 200 },
  ]
}

test "a bridged piece that's bad on the server and in its file comes from a later place" {
  var (world, assembly) =
    from_letters("XaYa", ["a"], Options { request_cost: 101, max_attempts: 1 })
  world.held[0] = file_of("Z")
  world.served = file_of("XZYa")
  world.run(edit assembly)
  expect world.has_each_byte_once() and world.requests() == [(0, 300), (300, 100)]
}

test "extra failures in a shared request don't use up a chunk's later places" {
  var (world, assembly) =
    from_letters("XaYbZbb", ["ab"], Options { request_cost: 101, max_attempts: 2 })
  for answer in ["X....", ".", "Y.Z", "."] {
    _ = assembly.next()
    world.write(assembly.push(file_of(answer)))
  }

  // The server has spoiled b twice, and is about to again.
  world.served = file_of("XaY.Z.b")
  world.run(edit assembly)
  expect world.has_each_byte_once() and world.requests() == [(100, 300), (500, 100), (600, 100)]
}

test "a later place that a request passed over still gets a request of its own" {
  var (world, assembly) = from_letters("XXYX", [], Options { max_attempts: 2 })
  world.served = file_of("ZZYX")
  world.run(edit assembly)
  expect world.has_each_byte_once()
  expect world.requests() == [(0, 300), (0, 100), (100, 100), (300, 100)]
}

test "whatever is damaged, it only gives up on a chunk that has no good copy within reach" (
  served: Spots,
  held: Spots,
  request_cost: Cost,
  max_attempts: Attempts,
) {
  var (world, assembly) = from_spots(served, held, Options { request_cost, max_attempts })
  world.run(edit assembly) catch lost {
    Unavailable(missed) = lost else panic("it failed with {lost}")
    letter = served[missed.at / 100].letter
    expect served.find_where(spot => spot.letter == letter) == missed.at / 100

    places = served.filter(spot => spot.letter == letter).first_items(1 + max_attempts)
    expect places.all(spot => spot.is_damaged)
    expect held.all(spot => spot.letter != letter or spot.is_damaged)
    return
  }

  expect world.has_each_byte_once()
}

test "later places are requested last, alone, in order, once each and up to the limit" (
  served: Spots,
  held: Spots,
  server_faults: List<Fault>,
  request_cost: Cost,
  max_attempts: Attempts,
) {
  var (world, assembly) = from_spots(served, held, Options { request_cost, max_attempts })
  world.server_faults = server_faults
  target = manifest_of(listed_letters(served))

  var later_tries = Map<Size, Int>()
  while (assembly.next() catch _ { return }) is some(read) {
    if read.origin is :server {
      places = target.chunks.filter(chunk => chunk.digest == target.chunks[read.at / 100].digest)
      first = places[0]
      expect not world.times_written.has(first.at)
      if read.at != first.at {
        later_tries.increment(first.at)
        expect later_tries[first.at] <= max_attempts <= world.times_asked(:server, first)
        expect read.at == places[later_tries[first.at]].at and read.size == 100
      }
    }

    world.write(assembly.push(world.answer(read)))
  }
}
