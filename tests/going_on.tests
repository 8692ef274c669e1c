// Going on after `Unavailable`.

import ../chunksync { Options, Read, Unavailable }
import ../samples { file_of }
import ../world { Fault, free_requests, from_letters, single_chunks }

test "after Unavailable it goes on, and only reads what's left" {
  var (world, assembly) = from_letters("aXbY", ["ab"], free_requests)
  world.server_faults = [:intact, :cut_short(0), :cut_short(0), :cut_short(0)]
  expect not assembly.go_on()
  expect world.run(edit assembly) fails Unavailable { at: 300, size: 100 }
  expect world.requests() == single_chunks([100, 300, 300, 300])

  world.go_on(edit assembly)
  expect not assembly.go_on()
  world.run(edit assembly)
  expect world.has_each_byte_once()
    and world.reads == [Read { origin: :server, at: 300, size: 100 }]
}

test "a chunk that uses up its fresh tries is unavailable again, and it can go on again" {
  var (world, assembly) = from_letters("X", [], free_requests)
  world.server_faults = List.filled(6, Fault.garbage)
  for _ in 0..2 {
    for _ in 0..2 {
      expect world.run(edit assembly) fails Unavailable { at: 0, size: 100 }
    }

    expect world.requests() == single_chunks([0, 0, 0])
    world.go_on(edit assembly)
  }

  world.run(edit assembly)
  expect world.has_each_byte_once() and world.requests() == single_chunks([0])
}

test "going on tries the first place again, and then the later places from the start" {
  var (world, assembly) = from_letters("XaXaX", ["a"], Options { request_cost: 0, max_attempts: 2 })
  world.server_faults = List.filled(7, Fault.garbage)
  expect world.run(edit assembly) fails Unavailable { at: 0, size: 100 }
  expect world.requests() == single_chunks([0, 0, 200, 400])

  world.go_on(edit assembly)
  var offsets = List<List<Size>>()
  while assembly.next() is some(read) {
    pieces = assembly.push(world.answer(read))
    offsets.append(pieces.map(piece => piece.offsets))
    world.write(pieces)
  }

  expect world.requests() == single_chunks([0, 0, 200, 400])
  expect offsets == [[0, 200, 400]] and world.has_each_byte_once()
}

test "going on doesn't read a held copy that has failed" {
  var (world, assembly) = from_letters("aX", ["a"], Options { request_cost: 0, max_attempts: 1 })
  world.held[0] = file_of(".")
  world.server_faults = [:flip(0)]
  expect world.run(edit assembly) fails Unavailable { at: 0, size: 100 }
  expect world.reads
    == [Read { origin: :held(0), at: 0, size: 100 }, Read { origin: :server, at: 0, size: 200 }]

  world.go_on(edit assembly)
  world.run(edit assembly)
  expect world.has_each_byte_once() and world.reads == [Read { origin: :server, at: 0, size: 100 }]
}

test "after going on, a chunk that went to its later places shares a request again" {
  var (world, assembly) = from_letters("XYZX", [], Options { request_cost: 0, max_attempts: 1 })
  world.server_faults = List.filled(2, Fault.cut_short(1))
  expect world.run(edit assembly) fails Unavailable { at: 0, size: 100 }

  world.go_on(edit assembly)
  world.run(edit assembly)
  expect world.has_each_byte_once() and world.requests() == [(0, 300)]
}

test "after going on, a bridged piece that was bad in its file has its turn, and fresh tries" {
  var (world, assembly) = from_letters("XaY", ["a"], Options { request_cost: 101, max_attempts: 1 })
  world.held[0] = file_of(".")
  world.server_faults = [:flip_two(100, 200)]
  expect world.run(edit assembly) fails Unavailable { at: 200, size: 100 }

  world.go_on(edit assembly)
  world.run(edit assembly)
  expect world.has_each_byte_once() and world.requests() == [(100, 200)]
}

test "with a server that has sent nothing, it goes on while all the fresh tries fit the limit" {
  is_back = each(true, false)
  var (world, assembly) = from_letters("aX", ["a"], free_requests)
  world.server_faults = List.filled(if is_back { 5 } else { 9 }, Fault.cut_short(0))
  expect world.run(edit assembly) fails Unavailable { at: 100, size: 100 }
  expect assembly.go_on()
  if is_back {
    world.run(edit assembly)
    expect world.has_each_byte_once()
  } else {
    for _ in 0..2 {
      expect world.run(edit assembly) fails Unavailable { at: 100, size: 100 }
      expect not assembly.go_on()
    }
  }

  expect world.requests() == single_chunks([100, 100, 100, 100, 100, 100])
}

test "with a server that has sent nothing, a repeated chunk's fresh tries don't fit the limit" {
  var (world, assembly) = from_letters("XX", [], free_requests)
  world.server_faults = List.filled(9, Fault.cut_short(0))
  for _ in 0..2 {
    expect world.run(edit assembly) fails Unavailable { at: 0, size: 100 }
    expect not assembly.go_on()
  }

  expect world.requests() == single_chunks([0, 0, 0, 100])
}

test "one byte from the server lets it go on any number of times" {
  var (world, assembly) = from_letters("XX", [], free_requests)
  world.server_faults = [Fault.cut_short(1)] + List.filled(39, Fault.cut_short(0))
  for _ in 0..10 {
    expect world.run(edit assembly) fails Unavailable { at: 0, size: 100 }
    world.go_on(edit assembly)
  }

  world.run(edit assembly)
  expect world.has_each_byte_once()
}
