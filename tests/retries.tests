// Requests that are spoiled, dropped or never answered.

import ../chunksync { Chunk, Manifest, Options, Read, Unavailable }
import ../samples { Blocks, Cost, Files, file_of, small }
import ../world {
  Attempts, Fault, Spots, World, free_requests, from_blocks, from_letters, from_spots,
}

// The chunks that only the server can still supply, going by what the world has seen.
fn World.lacking(self, target: Manifest, held: [Manifest]) -> List<Chunk> {
  target.chunks.filter(chunk => {
    not @times_written.has(chunk.at)
      and target.chunks.first_where(other => other.digest == chunk.digest) == chunk
      and not @has_untried_copy(chunk, held)
  })
}

fn World.has_untried_copy(self, chunk: Chunk, held: [Manifest]) -> Bool {
  for file, manifest in held {
    for other in manifest.chunks {
      if other.digest == chunk.digest and @times_asked(:held(file), other) == 0 { return true }
    }
  }

  false
}

test "a download that keeps being dropped continues from its last whole piece" {
  var (world, assembly) = from_letters("ABCDEF", [], Options { max_attempts: 2 })
  world.server_faults = List.filled(6, Fault.cut_short(150))
  world.run(edit assembly)
  expect world.has_each_byte_once()
  expect world.requests() == [(0, 600), (100, 500), (200, 400), (300, 300), (400, 200), (500, 100)]
}

test "a download that keeps being dropped at one place continues while it makes progress" {
  var (world, assembly) = from_letters("ABC", [], Options { max_attempts: 2 })
  world.server_faults = [:flip_and_cut(0, 250), :cut_short(250)]
  world.run(edit assembly)
  expect world.has_each_byte_once() and world.requests() == [(0, 300), (0, 300), (200, 100)]
}

test "however requests are dropped, it continues while each gets a chunk through" (
  wanted: Blocks,
  files: Files,
  file_faults: [Fault; 3],
  spare_bytes: List<u8>,
  request_cost: Cost,
) {
  var (world, assembly) = from_blocks(wanted, files, Options { request_cost, max_attempts: 1 })
  world.damage_held(file_faults)
  world.server_faults = spare_bytes.map(spare => Fault.cut_short(u16(small.max + Int(spare))))
  world.run(edit assembly)
  expect world.has_each_byte_once()
}

test "a connection that never carries a whole chunk makes no headway" {
  var (world, assembly) = from_letters("XY", [], Options {})
  world.server_faults = List.filled(30, Fault.cut_short(99))
  for _ in 0..10 {
    expect world.run(edit assembly) fails Unavailable { at: 0, size: 100 }
    expect world.requests() == [(0, 200), (0, 200), (0, 200)] and world.times_written.is_empty()
    world.go_on(edit assembly)
  }
}

test "one bad response is one attempt, however often it repeats a chunk" {
  var (world, assembly) = from_letters("XXXXY", [], Options { max_attempts: 2 })
  world.server_faults = [:garbage]
  world.run(edit assembly)
  expect world.has_each_byte_once()
}

test "a server that never delivers a chunk is given up on, before the rest is requested" {
  var (world, assembly) = from_letters("aXbY", ["ab"], free_requests)
  world.server_faults = List.filled(9, each(Fault.garbage, :cut_short(0), :cut_short(99)))
  expect world.run(edit assembly) fails Unavailable { at: 100, size: 100 }
  expect world.requests() == [(100, 100), (100, 100), (100, 100)]
  expect assembly.next() fails Unavailable { at: 100, size: 100 }
}

test "a stale manifest costs max_attempts times the first request, which a cap bounds" {
  (options, size) = each((Options {}, 1000), (Options { max_request_size: 200 }, 200))
  var (world, assembly) = from_letters("ABCDEFGHIJ", [], options)
  world.served = file_of("KLMNOPQRST")
  expect world.run(edit assembly) fails Unavailable { at: 0, size: 100 }
  expect world.requests() == List.filled(3, (Size(0), Size(size)))
    and world.times_written.is_empty()
}

test "a server that sends nothing gets no more than twice max_attempts requests" (
  served: Spots,
  held: Spots,
  request_cost: Cost,
  max_attempts: Attempts,
) {
  var (world, assembly) = from_spots(served, held, Options { request_cost, max_attempts })
  world.server_faults = List.filled(100, Fault.cut_short(0))
  for _ in 0..2 {
    world.run(edit assembly) catch _ {}
  }

  for _ in 0..3 {
    _ = assembly.go_on()
    world.run(edit assembly) catch _ {}
  }

  expect world.requests().size <= 2 * max_attempts
}

test "a bridged piece that the server spoils comes from the file that holds it" {
  var (world, assembly) = from_letters("XaY", ["a"], Options { request_cost: 101 })
  world.server_faults = [:flip(150)]
  world.run(edit assembly)
  expect world.has_each_byte_once()
  expect world.reads
    == [Read { origin: :server, at: 0, size: 300 }, Read { origin: :held(0), at: 0, size: 100 }]
}

test "a bridged piece that's bad in its file too gets a later request" {
  var (world, assembly) = from_letters("XaY", ["a"], Options { request_cost: 101 })
  world.held[0] = file_of("Z")
  world.server_faults = [:cut_short(150)]
  world.run(edit assembly)
  expect world.has_each_byte_once()
  expect world.reads == [
    Read { origin: :server, at: 0, size: 300 },
    Read { origin: :held(0), at: 0, size: 100 },
    Read { origin: :server, at: 200, size: 100 },
    Read { origin: :server, at: 100, size: 100 },
  ]
}

test "a bridged piece that the server spoils has had an attempt" {
  var (world, assembly) = from_letters("XaY", ["a"], Options { request_cost: 101, max_attempts: 1 })
  world.held[0] = file_of("Z")
  world.server_faults = [:flip(150)]
  expect world.run(edit assembly) fails Unavailable { at: 100, size: 100 }
  expect world.requests() == [(0, 300)]
}

test "a chunk that has had its attempts gets another if it shares a request" {
  var (world, assembly) =
    from_letters("XaYbZ", ["ab"], Options { request_cost: 101, max_attempts: 2 })
  _ = assembly.next()
  world.write(assembly.push(file_of("X....")))
  expect assembly.next() == Read { origin: :held(0), at: 0, size: 100 }
  expect assembly.next() == Read { origin: :server, at: 200, size: 300 }
  world.write(assembly.push(file_of("Y.Z")))
  expect assembly.next() == Read { origin: :held(0), at: 100, size: 100 }

  // The server has spoiled a once, and b twice.
  world.run(edit assembly)
  expect world.has_each_byte_once() and world.requests() == [(100, 300)]
}

test "a retry bridges a gap only if that costs less than another request" {
  request_cost = each(100, 101)
  var (world, assembly) = from_letters("ABC", [], Options { request_cost })
  world.server_faults = [:flip_two(0, 200)]
  world.run(edit assembly)
  expect world.has_each_byte_once()
  if request_cost == 100 {
    expect world.requests() == [(0, 300), (0, 100), (200, 100)]
  } else {
    expect world.requests() == [(0, 300), (0, 300)]
  }
}

test "each request, a retry too, takes in the lacking chunks near it and nothing else" (
  wanted: Blocks,
  files: Files,
  file_faults: [Fault; 3],
  server_faults: List<Fault>,
  request_cost: Cost,
) {
  options = Options { request_cost, max_attempts: server_faults.size + 1 }
  var (world, assembly) = from_blocks(wanted, files, options)
  target = Manifest.of(world.target, small)
  held = world.held.map(data => Manifest.of(data, small))
  world.damage_held(file_faults)
  world.server_faults = server_faults

  while assembly.next() is some(read) {
    if read.origin is :server {
      ahead = world.lacking(target, held).filter(chunk => chunk.at >= read.at)
      expect ahead.first()?.at == read.at

      var end = read.at
      for chunk in ahead {
        if chunk.at == end or chunk.at - end < request_cost { end = chunk.end() }
      }

      expect read.at + read.size == end
    }

    world.write(assembly.push(world.answer(read)))
  }
}

test "it recovers from damaged files and a server that fails for a while" (
  wanted: Blocks,
  files: Files,
  file_faults: [Fault; 3],
  server_faults: List<Fault>,
  request_cost: Cost,
  part_sizes: List<u8>,
) {
  options = Options { request_cost, max_attempts: server_faults.size + 1 }
  var (world, assembly) = from_blocks(wanted, files, options)
  world.damage_held(file_faults)
  world.server_faults = server_faults
  world.run(edit assembly, part_sizes)
  expect world.has_each_byte_once()
}
