// Requests with a `max_request_size`.

import ../chunksync { Options, Read, plan }
import ../samples { Cap, file_of, manifest_of }
import ../world { World, from_letters, single_chunks }

// Checks that the plan and the assembly agree, and returns what the assembly read.
fn run_capped(target: Str, request_cost: Size, max_request_size: Cap) -> World {
  var (world, assembly) = from_letters(target, ["ab"], Options { request_cost, max_request_size })
  world.run(edit assembly)
  planned = plan(manifest_of(target), [manifest_of("ab")], request_cost, max_request_size)
  expect world.has_each_byte_once()
  expect world.requests() == planned.requests().map(step => (step.at, step.size))
  world
}

test "a cap cuts a request between chunks, and a larger chunk is requested alone" {
  expect run_capped("UVWXYZ", 0, 250).requests() == [(0, 200), (200, 200), (400, 200)]
  expect run_capped("UVWXYZ", 0, each(1, 99)).requests()
    == single_chunks([0, 100, 200, 300, 400, 500])
}

test "a gap is only bridged if the chunk after it fits the cap" {
  expect run_capped("XaYbZ", 101, 500).reads == [Read { origin: :server, at: 0, size: 500 }]
  expect run_capped("XaYbZ", 101, 400).reads == [
    Read { origin: :held(0), at: 100, size: 100 },
    Read { origin: :server, at: 0, size: 300 },
    Read { origin: :server, at: 400, size: 100 },
  ]

  expect run_capped("XaYbZ", 101, 299).requests() == single_chunks([0, 200, 400])
}

test "a read of a held file has no cap" {
  expect run_capped("ab", 0, 100).reads == [Read { origin: :held(0), at: 0, size: 200 }]
}

test "a retry keeps to the cap, and to the request that it comes from" {
  var (world, assembly) = from_letters("UVWXYZ", [], Options { max_request_size: 300 })
  world.server_faults = [:cut_short(150)]
  world.run(edit assembly)
  expect world.has_each_byte_once() and world.requests() == [(0, 300), (100, 200), (300, 300)]
}

test "held chunks that a moved cut uncovers are read before the first request" {
  options = Options { request_cost: 101, max_request_size: 300 }
  var (world, assembly) = from_letters("XaYbZcWdVeU", ["abcde"], options)
  world.held[0] = file_of("a.cde")
  world.run(edit assembly)
  expect world.has_each_byte_once()
  expect world.reads[..4]
    == [100, 300, 200, 400].map(at => Read { origin: :held(0), at: Size(at), size: 100 })
  expect world.requests() == [(0, 300), (300, 200), (600, 300), (1000, 100)]
}
