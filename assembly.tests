import ./chunksync
import ./manifest { Chunk }
import ./samples { Blocks, Cap, Cost, Files, file_of, join_blocks, manifest_of, small }
import ./world {
  Attempts, Fault, Spots, World, free_requests, from_blocks, from_letters, from_spots,
  listed_letters, single_chunks,
}

test "it reads the held files, and then asks the server for the rest" {
  var (world, assembly) = from_letters("XabYcX", ["zab", "c"], free_requests)
  world.run(edit assembly)
  expect world.has_each_byte_once()
  expect world.reads == [
    Read { origin: :held(0), at: 100, size: 200 },
    Read { origin: :held(1), at: 0, size: 100 },
    Read { origin: :server, at: 0, size: 100 },
    Read { origin: :server, at: 300, size: 100 },
  ]

  expect assembly.plan().steps.map(step => (step.size, step.source)) == [(600, :assembled)]
  expect assembly.next() is none
}

test "it makes the plan's requests, and writes each byte once" (
  wanted: Blocks,
  files: Files,
  request_cost: Cost,
  max_request_size: Cap?,
  part_sizes: List<u8>,
) {
  var (world, assembly) = from_blocks(wanted, files, Options { request_cost, max_request_size })
  planned = assembly.plan().requests().map(step => (step.at, step.size))
  world.run(edit assembly, part_sizes)
  expect world.has_each_byte_once() and world.requests() == planned
}

test "a piece that fails its checksum isn't handed over, but is asked for again" {
  var (_, assembly) = from_letters("abc", [], free_requests)
  _ = assembly.next()
  expect assembly.push(file_of("aZc")).map(piece => piece.offsets) == [[0], [200]]
  expect assembly.next() == Read { origin: :server, at: 100, size: 100 }
}

test "bytes that weren't asked for are refused, and change nothing" {
  var (world, assembly) = from_letters("ab", [], free_requests)
  expect assembly.push([0]) fails TooManyBytes { pushed: 1, expected: 0 }

  _ = assembly.next()
  world.write(assembly.push(world.target[..150]))
  expect assembly.push(file_of("b")) fails TooManyBytes { pushed: 100, expected: 50 }
  world.write(assembly.push(world.target[150..]))
  expect assembly.next() is none and world.has_each_byte_once()
}

expect Read { origin: :server, at: 300, size: 100 }.range_header() == "bytes=300-399"

test "a damaged piece comes from another copy, in the same file or the next" {
  var (world, assembly) = from_letters("abc", ["abca", "b"], free_requests)
  world.held[0] = file_of("ZZca")
  world.run(edit assembly)
  expect world.has_each_byte_once()
  expect world.reads == [
    Read { origin: :held(0), at: 0, size: 300 },
    Read { origin: :held(0), at: 300, size: 100 },
    Read { origin: :held(1), at: 0, size: 100 },
  ]
}

test "a damaged piece shares a request with a missing one near it" {
  var (world, assembly) = from_letters("Xabcd", ["abcd"], Options { request_cost: 150 })
  world.held[0] = file_of("aZcd")
  world.run(edit assembly)
  expect world.has_each_byte_once() and world.requests() == [(0, 300)]
}

test "a file that has gone is asked for once" {
  var (world, assembly) = from_letters("abcd", ["abcd"], free_requests)
  world.held[0] = []
  world.run(edit assembly)
  expect world.has_each_byte_once() and world.reads.size == 2 and world.requests() == [(0, 400)]
}

test "an unreadable stretch that's filled with zeros costs the chunks that it touches" {
  var (world, assembly) = from_letters("abcde", ["abcde"], free_requests)
  world.held[0][195..205].fill(0)
  world.run(edit assembly)
  expect world.requests() == [(100, 200)] and world.has_each_byte_once()
}

test "a read of a held file that's ended there costs all the rest" {
  var (world, assembly) = from_letters("abcde", ["abcde"], free_requests)
  world.held[0].truncate(195)
  world.run(edit assembly)
  expect world.requests() == [(100, 400)] and world.has_each_byte_once()
}

test "a bridged piece that the server spoils comes from the file that holds it" {
  var (world, assembly) = from_letters("XaY", ["a"], Options { request_cost: 101 })
  world.server_faults = [:flip(150)]
  world.run(edit assembly)
  expect world.has_each_byte_once()
  expect world.reads
    == [Read { origin: :server, at: 0, size: 300 }, Read { origin: :held(0), at: 0, size: 100 }]
}

test "a bridged piece that's bad in its file too gets a later request" {
  var (world, assembly) = from_letters("XaY", ["a"], Options { request_cost: 101 })
  world.held[0] = file_of("Z")
  world.server_faults = [:cut_short(150)]
  world.run(edit assembly)
  expect world.has_each_byte_once()
  expect world.reads == [
    Read { origin: :server, at: 0, size: 300 },
    Read { origin: :held(0), at: 0, size: 100 },
    Read { origin: :server, at: 200, size: 100 },
    Read { origin: :server, at: 100, size: 100 },
  ]
}

test "a bridged piece that the server spoils has had an attempt" {
  var (world, assembly) = from_letters("XaY", ["a"], Options { request_cost: 101, max_attempts: 1 })
  world.held[0] = file_of("Z")
  world.server_faults = [:flip(150)]
  expect world.run(edit assembly) fails Unavailable { at: 100, size: 100 }
  expect world.requests() == [(0, 300)]
}

test "a download that keeps being dropped continues from its last whole piece" {
  var (world, assembly) = from_letters("ABCDEF", [], Options { max_attempts: 2 })
  world.server_faults = List.filled(6, Fault.cut_short(150))
  world.run(edit assembly)
  expect world.has_each_byte_once()
  expect world.requests() == [(0, 600), (100, 500), (200, 400), (300, 300), (400, 200), (500, 100)]
}

test "a download that keeps being dropped at one place continues while it makes progress" {
  var (world, assembly) = from_letters("ABC", [], Options { max_attempts: 2 })
  world.server_faults = [:flip_and_cut(0, 250), :cut_short(250)]
  world.run(edit assembly)
  expect world.has_each_byte_once() and world.requests() == [(0, 300), (0, 300), (200, 100)]
}

test "however requests are dropped, it continues while each gets a chunk through" (
  wanted: Blocks,
  files: Files,
  file_faults: [Fault; 3],
  spare_bytes: List<u8>,
  request_cost: Cost,
) {
  var (world, assembly) = from_blocks(wanted, files, Options { request_cost, max_attempts: 1 })
  world.damage_held(file_faults)
  world.server_faults = spare_bytes.map(spare => Fault.cut_short(u16(small.max + Int(spare))))
  world.run(edit assembly)
  expect world.has_each_byte_once()
}

test "a server that never delivers a chunk is given up on, before the rest is requested" {
  var (world, assembly) = from_letters("aXbY", ["ab"], free_requests)
  world.server_faults = List.filled(9, each(Fault.garbage, :cut_short(0), :cut_short(99)))
  expect world.run(edit assembly) fails Unavailable { at: 100, size: 100 }
  expect world.requests() == [(100, 100), (100, 100), (100, 100)]
  expect assembly.next() fails Unavailable { at: 100, size: 100 }
}

test "resuming with the target's manifest for the partial output fetches just its holes" {
  var (world, assembly) = from_letters("abcde", ["abcde"], free_requests)
  world.held[0] = file_of("aZcd")
  world.run(edit assembly)
  expect world.has_each_byte_once() and world.requests() == [(100, 100), (400, 100)]
}

test "one bad response is one attempt, however often it repeats a chunk" {
  var (world, assembly) = from_letters("XXXXY", [], Options { max_attempts: 2 })
  world.server_faults = [:garbage]
  world.run(edit assembly)
  expect world.has_each_byte_once()
}

test "it recovers from damaged files and a server that fails for a while" (
  wanted: Blocks,
  files: Files,
  file_faults: [Fault; 3],
  server_faults: List<Fault>,
  request_cost: Cost,
  part_sizes: List<u8>,
) {
  options = Options { request_cost, max_attempts: server_faults.size + 1 }
  var (world, assembly) = from_blocks(wanted, files, options)
  world.damage_held(file_faults)
  world.server_faults = server_faults
  world.run(edit assembly, part_sizes)
  expect world.has_each_byte_once()
}

test "after damage, it makes the requests that it would have planned had it known" (
  wanted: Blocks,
  files: Files,
  file_faults: [Fault; 3],
  request_cost: Cost,
  max_request_size: Cap?,
) {
  options = Options { request_cost, max_request_size }
  var (world, assembly) = from_blocks(wanted, files, options)
  world.damage_held(file_faults)
  var intact = List<Manifest>()
  for file, blocks in files {
    for index, block in blocks {
      at = join_blocks(blocks[..index]).size
      bytes = join_blocks([block])
      if world.held[file].slice(at, at + bytes.size) == bytes[..] {
        intact.push(Manifest.of(bytes, small))
      }
    }
  }

  world.run(edit assembly)
  informed = Assembly(Manifest.of(world.target, small), intact, options).plan()
  expect world.requests() == informed.requests().map(step => (step.at, step.size))
  expect world.reads.map(read => read.origin is :server).is_sorted()
}

test "a retry bridges a gap only if that costs less than another request" {
  request_cost = each(100, 101)
  var (world, assembly) = from_letters("ABC", [], Options { request_cost })
  world.server_faults = [:flip_two(0, 200)]
  world.run(edit assembly)
  expect world.has_each_byte_once()
  if request_cost == 100 {
    expect world.requests() == [(0, 300), (0, 100), (200, 100)]
  } else {
    expect world.requests() == [(0, 300), (0, 300)]
  }
}

// The chunks that only the server can still supply, going by what the world has seen.
fn World.lacking(self, target: Manifest, held: [Manifest]) -> List<Chunk> {
  target.chunks.filter(chunk => {
    not @times_written.has(chunk.at)
      and target.chunks.first_where(other => other.digest == chunk.digest) == chunk
      and not @has_untried_copy(chunk, held)
  })
}

fn World.has_untried_copy(self, chunk: Chunk, held: [Manifest]) -> Bool {
  for file, manifest in held {
    for other in manifest.chunks {
      if other.digest == chunk.digest and @times_asked(:held(file), other) == 0 { return true }
    }
  }

  false
}

test "each request, a retry too, takes in the lacking chunks near it and nothing else" (
  wanted: Blocks,
  files: Files,
  file_faults: [Fault; 3],
  server_faults: List<Fault>,
  request_cost: Cost,
) {
  options = Options { request_cost, max_attempts: server_faults.size + 1 }
  var (world, assembly) = from_blocks(wanted, files, options)
  target = Manifest.of(world.target, small)
  held = world.held.map(data => Manifest.of(data, small))
  world.damage_held(file_faults)
  world.server_faults = server_faults

  while assembly.next() is some(read) {
    if read.origin is :server {
      ahead = world.lacking(target, held).filter(chunk => chunk.at >= read.at)
      expect ahead.first()?.at == read.at

      var end = read.at
      for chunk in ahead {
        if chunk.at == end or chunk.at - end < request_cost { end = chunk.end() }
      }

      expect read.at + read.size == end
    }

    world.write(assembly.push(world.answer(read)))
  }
}

test "at any point, the plan as it stands would finish the target" (
  wanted: Blocks,
  files: Files,
  file_faults: [Fault; 3],
  server_faults: List<Fault>,
  request_cost: Cost,
) {
  options = Options { request_cost, max_attempts: server_faults.size + 1 }
  var (world, assembly) = from_blocks(wanted, files, options)
  world.damage_held(file_faults)
  world.server_faults = server_faults

  while assembly.next() is some(read) {
    world.write(assembly.push(world.answer(read)))
    for step in assembly.plan().steps {
      needed = world.target[step.at..step.at + step.size]
      expect (step.source is :assembled) == world.times_written.has(step.at)
      match step.source {
        :held(file, at) => expect join_blocks(files[file])[at..at + step.size] == needed
        :repeat(at) =>
          expect at + step.size <= step.at and world.target[at..at + step.size] == needed
        :assembled => expect world.times_written.has(step.at + step.size - 1)
        :server => {}
      }
    }
  }
}

test "a chunk that has had its attempts gets another if it shares a request" {
  var (world, assembly) =
    from_letters("XaYbZ", ["ab"], Options { request_cost: 101, max_attempts: 2 })
  _ = assembly.next()
  world.write(assembly.push(file_of("X....")))
  expect assembly.next() == Read { origin: :held(0), at: 0, size: 100 }
  expect assembly.next() == Read { origin: :server, at: 200, size: 300 }
  world.write(assembly.push(file_of("Y.Z")))
  expect assembly.next() == Read { origin: :held(0), at: 100, size: 100 }

  // The server has spoiled a once, and b twice.
  world.run(edit assembly)
  expect world.has_each_byte_once() and world.requests() == [(100, 300)]
}

test "a chunk that's damaged at its first place on the server comes from a later one" {
  var (world, assembly) = from_letters("XabX", ["ab"], free_requests)
  world.served = file_of("ZabX")
  world.run(edit assembly)
  expect world.has_each_byte_once()
  expect world.requests() == [(0, 100), (0, 100), (0, 100), (300, 100)]
}

test "a chunk from a later place is handed over once, with all of its offsets" {
  var (_, assembly) = from_letters("XXX", [], Options { max_attempts: 1 })
  _ = assembly.next()
  expect assembly.next() == Read { origin: :server, at: 100, size: 100 }
  expect assembly.push(file_of("X")).map(piece => piece.offsets) == [[0, 100, 200]]
  expect assembly.next() is none
}

test "later places are tried in order, until one is good" {
  var (world, assembly) =
    from_letters("XaXaXaXaX", ["a"], Options { request_cost: 0, max_attempts: 2 })
  world.served = file_of("ZaZaXaXaX")
  world.run(edit assembly)
  expect world.has_each_byte_once() and world.requests() == single_chunks([0, 0, 200, 400])
}

test "no more than max_attempts later places are tried" {
  var (world, assembly) =
    from_letters("XaXaXaXaX", ["a"], Options { request_cost: 0, max_attempts: 2 })
  world.served = file_of("ZaZaZaXaX")
  expect world.run(edit assembly) fails Unavailable { at: 0, size: 100 }
  expect world.requests() == single_chunks([0, 0, 200, 400])
  expect assembly.next() fails Unavailable { at: 0, size: 100 }
}

test "a server that's down doesn't get a request for every repeat" {
  var (world, assembly) = from_letters("X".repeat(10_000), [], free_requests)
  world.server_faults = List.filled(9, Fault.cut_short(0))
  expect world.run(edit assembly) fails Unavailable { at: 0, size: 100 }
  expect world.requests() == single_chunks([0, 0, 0, 100, 200, 300])
}

test "a later place isn't requested if the first is good" {
  var (world, assembly) = from_letters("XabX", ["ab"], free_requests)
  world.served = file_of("XabZ")
  world.run(edit assembly)
  expect world.has_each_byte_once() and world.requests() == single_chunks([0])
}

test "a chunk with no later place is given up on after its attempts" {
  var (world, assembly) = from_letters("Xab", ["ab"], free_requests)
  world.served = file_of("Zab")
  expect world.run(edit assembly) fails Unavailable { at: 0, size: 100 }
  expect world.requests() == single_chunks([0, 0, 0])
}

test "after a later place, the rest of the request is planned again" {
  var (world, assembly) =
    from_letters("XaYWX", ["a"], Options { request_cost: 101, max_attempts: 1 })
  world.server_faults = [:cut_short(0)]
  world.run(edit assembly)
  expect world.has_each_byte_once()
  expect world.reads == [
    Read { origin: :server, at: 0, size: 400 },
    Read { origin: :server, at: 400, size: 100 },
    Read { origin: :held(0), at: 0, size: 100 },
    Read { origin: :server, at: 200, size: 200 },
  ]
}

test "a bridged piece that's bad on the server and in its file comes from a later place" {
  var (world, assembly) =
    from_letters("XaYa", ["a"], Options { request_cost: 101, max_attempts: 1 })
  world.held[0] = file_of("Z")
  world.served = file_of("XZYa")
  world.run(edit assembly)
  expect world.has_each_byte_once() and world.requests() == [(0, 300), (300, 100)]
}

test "extra failures in a shared request don't use up a chunk's later places" {
  var (world, assembly) =
    from_letters("XaYbZbb", ["ab"], Options { request_cost: 101, max_attempts: 2 })
  for answer in ["X....", ".", "Y.Z", "."] {
    _ = assembly.next()
    world.write(assembly.push(file_of(answer)))
  }

  // The server has spoiled b twice, and is about to again.
  world.served = file_of("XaY.Z.b")
  world.run(edit assembly)
  expect world.has_each_byte_once() and world.requests() == [(100, 300), (500, 100), (600, 100)]
}

test "a later place that a request passed over still gets a request of its own" {
  var (world, assembly) = from_letters("XXYX", [], Options { max_attempts: 2 })
  world.served = file_of("ZZYX")
  world.run(edit assembly)
  expect world.has_each_byte_once()
  expect world.requests() == [(0, 300), (0, 100), (100, 100), (300, 100)]
}

test "whatever is damaged, it only gives up on a chunk that has no good copy within reach" (
  served: Spots,
  held: Spots,
  request_cost: Cost,
  max_attempts: Attempts,
) {
  var (world, assembly) = from_spots(served, held, Options { request_cost, max_attempts })
  world.run(edit assembly) catch lost {
    Unavailable(missed) = lost else panic("it failed with {lost}")
    letter = served[missed.at / 100].letter
    expect served.find_where(spot => spot.letter == letter) == missed.at / 100

    places = served.filter(spot => spot.letter == letter).first_items(1 + max_attempts)
    expect places.all(spot => spot.is_damaged)
    expect held.all(spot => spot.letter != letter or spot.is_damaged)
    return
  }

  expect world.has_each_byte_once()
}

test "later places are requested last, alone, in order, once each and up to the limit" (
  served: Spots,
  held: Spots,
  server_faults: List<Fault>,
  request_cost: Cost,
  max_attempts: Attempts,
) {
  var (world, assembly) = from_spots(served, held, Options { request_cost, max_attempts })
  world.server_faults = server_faults
  target = manifest_of(listed_letters(served))

  var later_tries = Map<Size, Int>()
  while (assembly.next() catch _ { return }) is some(read) {
    if read.origin is :server {
      places = target.chunks.filter(chunk => chunk.digest == target.chunks[read.at / 100].digest)
      first = places[0]
      expect not world.times_written.has(first.at)
      if read.at != first.at {
        later_tries.increment(first.at)
        expect later_tries[first.at] <= max_attempts <= world.times_asked(:server, first)
        expect read.at == places[later_tries[first.at]].at and read.size == 100
      }
    }

    world.write(assembly.push(world.answer(read)))
  }
}

test "a server that sends nothing gets no more than twice max_attempts requests" (
  served: Spots,
  held: Spots,
  request_cost: Cost,
  max_attempts: Attempts,
) {
  var (world, assembly) = from_spots(served, held, Options { request_cost, max_attempts })
  world.server_faults = List.filled(100, Fault.cut_short(0))
  for _ in 0..2 {
    world.run(edit assembly) catch _ {}
  }

  for _ in 0..3 {
    _ = assembly.go_on()
    world.run(edit assembly) catch _ {}
  }

  expect world.requests().size <= 2 * max_attempts
}

// Checks that the plan and the assembly agree, and returns what the assembly read.
fn run_capped(target: Str, request_cost: Size, max_request_size: Cap) -> World {
  var (world, assembly) = from_letters(target, ["ab"], Options { request_cost, max_request_size })
  world.run(edit assembly)
  planned = chunksync.plan(manifest_of(target), [manifest_of("ab")], request_cost, max_request_size)
  expect world.has_each_byte_once()
  expect world.requests() == planned.requests().map(step => (step.at, step.size))
  world
}

test "a cap cuts a request between chunks, and a larger chunk is requested alone" {
  expect run_capped("UVWXYZ", 0, 250).requests() == [(0, 200), (200, 200), (400, 200)]
  expect run_capped("UVWXYZ", 0, each(1, 99)).requests()
    == single_chunks([0, 100, 200, 300, 400, 500])
}

test "a gap is only bridged if the chunk after it fits the cap" {
  expect run_capped("XaYbZ", 101, 500).reads == [Read { origin: :server, at: 0, size: 500 }]
  expect run_capped("XaYbZ", 101, 400).reads == [
    Read { origin: :held(0), at: 100, size: 100 },
    Read { origin: :server, at: 0, size: 300 },
    Read { origin: :server, at: 400, size: 100 },
  ]

  expect run_capped("XaYbZ", 101, 299).requests() == single_chunks([0, 200, 400])
}

test "a read of a held file has no cap" {
  expect run_capped("ab", 0, 100).reads == [Read { origin: :held(0), at: 0, size: 200 }]
}

test "a retry keeps to the cap, and to the request that it comes from" {
  var (world, assembly) = from_letters("UVWXYZ", [], Options { max_request_size: 300 })
  world.server_faults = [:cut_short(150)]
  world.run(edit assembly)
  expect world.has_each_byte_once() and world.requests() == [(0, 300), (100, 200), (300, 300)]
}

test "held chunks that a moved cut uncovers are read before the first request" {
  options = Options { request_cost: 101, max_request_size: 300 }
  var (world, assembly) = from_letters("XaYbZcWdVeU", ["abcde"], options)
  world.held[0] = file_of("a.cde")
  world.run(edit assembly)
  expect world.has_each_byte_once()
  expect world.reads[..4]
    == [100, 300, 200, 400].map(at => Read { origin: :held(0), at: Size(at), size: 100 })
  expect world.requests() == [(0, 300), (300, 200), (600, 300), (1000, 100)]
}

test "after Unavailable it goes on, and only reads what's left" {
  var (world, assembly) = from_letters("aXbY", ["ab"], free_requests)
  world.server_faults = [:intact, :cut_short(0), :cut_short(0), :cut_short(0)]
  expect not assembly.go_on()
  expect world.run(edit assembly) fails Unavailable { at: 300, size: 100 }
  expect world.requests() == single_chunks([100, 300, 300, 300])

  world.go_on(edit assembly)
  expect not assembly.go_on()
  world.run(edit assembly)
  expect world.has_each_byte_once()
    and world.reads == [Read { origin: :server, at: 300, size: 100 }]
}

test "a chunk that uses up its fresh tries is unavailable again, and it can go on again" {
  var (world, assembly) = from_letters("X", [], free_requests)
  world.server_faults = List.filled(6, Fault.garbage)
  for _ in 0..2 {
    for _ in 0..2 {
      expect world.run(edit assembly) fails Unavailable { at: 0, size: 100 }
    }

    expect world.requests() == single_chunks([0, 0, 0])
    world.go_on(edit assembly)
  }

  world.run(edit assembly)
  expect world.has_each_byte_once() and world.requests() == single_chunks([0])
}

test "going on tries the first place again, and then the later places from the start" {
  var (world, assembly) = from_letters("XaXaX", ["a"], Options { request_cost: 0, max_attempts: 2 })
  world.server_faults = List.filled(7, Fault.garbage)
  expect world.run(edit assembly) fails Unavailable { at: 0, size: 100 }
  expect world.requests() == single_chunks([0, 0, 200, 400])

  world.go_on(edit assembly)
  var offsets = List<List<Size>>()
  while assembly.next() is some(read) {
    pieces = assembly.push(world.answer(read))
    offsets.append(pieces.map(piece => piece.offsets))
    world.write(pieces)
  }

  expect world.requests() == single_chunks([0, 0, 200, 400])
  expect offsets == [[0, 200, 400]] and world.has_each_byte_once()
}

test "going on doesn't read a held copy that has failed" {
  var (world, assembly) = from_letters("aX", ["a"], Options { request_cost: 0, max_attempts: 1 })
  world.held[0] = file_of(".")
  world.server_faults = [:flip(0)]
  expect world.run(edit assembly) fails Unavailable { at: 0, size: 100 }
  expect world.reads
    == [Read { origin: :held(0), at: 0, size: 100 }, Read { origin: :server, at: 0, size: 200 }]

  world.go_on(edit assembly)
  world.run(edit assembly)
  expect world.has_each_byte_once() and world.reads == [Read { origin: :server, at: 0, size: 100 }]
}

test "after going on, a chunk that went to its later places shares a request again" {
  var (world, assembly) = from_letters("XYZX", [], Options { request_cost: 0, max_attempts: 1 })
  world.server_faults = List.filled(2, Fault.cut_short(1))
  expect world.run(edit assembly) fails Unavailable { at: 0, size: 100 }

  world.go_on(edit assembly)
  world.run(edit assembly)
  expect world.has_each_byte_once() and world.requests() == [(0, 300)]
}

test "after going on, a bridged piece that was bad in its file has its turn, and fresh tries" {
  var (world, assembly) = from_letters("XaY", ["a"], Options { request_cost: 101, max_attempts: 1 })
  world.held[0] = file_of(".")
  world.server_faults = [:flip_two(100, 200)]
  expect world.run(edit assembly) fails Unavailable { at: 200, size: 100 }

  world.go_on(edit assembly)
  world.run(edit assembly)
  expect world.has_each_byte_once() and world.requests() == [(100, 200)]
}

test "with a server that has sent nothing, it goes on while all the fresh tries fit the limit" {
  is_back = each(true, false)
  var (world, assembly) = from_letters("aX", ["a"], free_requests)
  world.server_faults = List.filled(if is_back { 5 } else { 9 }, Fault.cut_short(0))
  expect world.run(edit assembly) fails Unavailable { at: 100, size: 100 }
  expect assembly.go_on()
  if is_back {
    world.run(edit assembly)
    expect world.has_each_byte_once()
  } else {
    for _ in 0..2 {
      expect world.run(edit assembly) fails Unavailable { at: 100, size: 100 }
      expect not assembly.go_on()
    }
  }

  expect world.requests() == single_chunks([100, 100, 100, 100, 100, 100])
}

test "with a server that has sent nothing, a repeated chunk's fresh tries don't fit the limit" {
  var (world, assembly) = from_letters("XX", [], free_requests)
  world.server_faults = List.filled(9, Fault.cut_short(0))
  for _ in 0..2 {
    expect world.run(edit assembly) fails Unavailable { at: 0, size: 100 }
    expect not assembly.go_on()
  }

  expect world.requests() == single_chunks([0, 0, 0, 100])
}

test "one byte from the server lets it go on any number of times" {
  var (world, assembly) = from_letters("XX", [], free_requests)
  world.server_faults = [Fault.cut_short(1)] + List.filled(39, Fault.cut_short(0))
  for _ in 0..10 {
    expect world.run(edit assembly) fails Unavailable { at: 0, size: 100 }
    world.go_on(edit assembly)
  }

  world.run(edit assembly)
  expect world.has_each_byte_once()
}

test "a stale manifest costs max_attempts times the first request, which a cap bounds" {
  (options, size) = each((Options {}, 1000), (Options { max_request_size: 200 }, 200))
  var (world, assembly) = from_letters("ABCDEFGHIJ", [], options)
  world.served = file_of("KLMNOPQRST")
  expect world.run(edit assembly) fails Unavailable { at: 0, size: 100 }
  expect world.requests() == List.filled(3, (Size(0), Size(size)))
    and world.times_written.is_empty()
}

test "a connection that never carries a whole chunk makes no headway" {
  var (world, assembly) = from_letters("XY", [], Options {})
  world.server_faults = List.filled(30, Fault.cut_short(99))
  for _ in 0..10 {
    expect world.run(edit assembly) fails Unavailable { at: 0, size: 100 }
    expect world.requests() == [(0, 200), (0, 200), (0, 200)] and world.times_written.is_empty()
    world.go_on(edit assembly)
  }
}
