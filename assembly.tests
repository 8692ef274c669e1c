// An assembly's basic calls. The files in tests/ cover what it does when things go wrong.

import ./samples { Blocks, Cap, Cost, Files, file_of, join_blocks }
import ./world { Fault, free_requests, from_blocks, from_letters }

test "it reads the held files, and then asks the server for the rest" {
  var (world, assembly) = from_letters("XabYcX", ["zab", "c"], free_requests)
  world.run(edit assembly)
  expect world.has_each_byte_once()
  expect world.reads == [
    Read { origin: :held(0), at: 100, size: 200 },
    Read { origin: :held(1), at: 0, size: 100 },
    Read { origin: :server, at: 0, size: 100 },
    Read { origin: :server, at: 300, size: 100 },
  ]

  expect assembly.plan().steps.map(step => (step.size, step.source)) == [(600, :assembled)]
  expect assembly.next() is none
}

test "it makes the plan's requests, and writes each byte once" (
  wanted: Blocks,
  files: Files,
  request_cost: Cost,
  max_request_size: Cap?,
  part_sizes: List<u8>,
) {
  var (world, assembly) = from_blocks(wanted, files, Options { request_cost, max_request_size })
  planned = assembly.plan().requests().map(step => (step.at, step.size))
  world.run(edit assembly, part_sizes)
  expect world.has_each_byte_once() and world.requests() == planned
}

test "a piece that fails its checksum isn't handed over, but is asked for again" {
  var (_, assembly) = from_letters("abc", [], free_requests)
  _ = assembly.next()
  expect assembly.push(file_of("aZc")).map(piece => piece.offsets) == [[0], [200]]
  expect assembly.next() == Read { origin: :server, at: 100, size: 100 }
}

test "bytes that weren't asked for are refused, and change nothing" {
  var (world, assembly) = from_letters("ab", [], free_requests)
  expect assembly.push([0]) fails TooManyBytes { pushed: 1, expected: 0 }

  _ = assembly.next()
  world.write(assembly.push(world.target[..150]))
  expect assembly.push(file_of("b")) fails TooManyBytes { pushed: 100, expected: 50 }
  world.write(assembly.push(world.target[150..]))
  expect assembly.next() is none and world.has_each_byte_once()
}

expect Read { origin: :server, at: 300, size: 100 }.range_header() == "bytes=300-399"

test "at any point, the plan as it stands would finish the target" (
  wanted: Blocks,
  files: Files,
  file_faults: [Fault; 3],
  server_faults: List<Fault>,
  request_cost: Cost,
) {
  options = Options { request_cost, max_attempts: server_faults.size + 1 }
  var (world, assembly) = from_blocks(wanted, files, options)
  world.damage_held(file_faults)
  world.server_faults = server_faults

  while assembly.next() is some(read) {
    world.write(assembly.push(world.answer(read)))
    for step in assembly.plan().steps {
      needed = world.target[step.at..step.at + step.size]
      expect (step.source is :assembled) == world.times_written.has(step.at)
      match step.source {
        :held(file, at) => expect join_blocks(files[file])[at..at + step.size] == needed
        :repeat(at) =>
          expect at + step.size <= step.at and world.target[at..at + step.size] == needed
        :assembled => expect world.times_written.has(step.at + step.size - 1)
        :server => {}
      }
    }
  }
}
