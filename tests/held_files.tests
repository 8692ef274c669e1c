// Held files that are damaged, cut short or gone.

import ../chunksync { Assembly, Manifest, Options, Read }
import ../samples { Blocks, Cap, Cost, Files, file_of, join_blocks, small }
import ../world { Fault, free_requests, from_blocks, from_letters }

test "a damaged piece comes from another copy, in the same file or the next" {
  var (world, assembly) = from_letters("abc", ["abca", "b"], free_requests)
  world.held[0] = file_of("ZZca")
  world.run(edit assembly)
  expect world.has_each_byte_once()
  expect world.reads == [
    Read { origin: :held(0), at: 0, size: 300 },
    Read { origin: :held(0), at: 300, size: 100 },
    Read { origin: :held(1), at: 0, size: 100 },
  ]
}

test "a damaged piece shares a request with a missing one near it" {
  var (world, assembly) = from_letters("Xabcd", ["abcd"], Options { request_cost: 150 })
  world.held[0] = file_of("aZcd")
  world.run(edit assembly)
  expect world.has_each_byte_once() and world.requests() == [(0, 300)]
}

test "a file that has gone is asked for once" {
  var (world, assembly) = from_letters("abcd", ["abcd"], free_requests)
  world.held[0] = []
  world.run(edit assembly)
  expect world.has_each_byte_once() and world.reads.size == 2 and world.requests() == [(0, 400)]
}

test "an unreadable stretch that's filled with zeros costs the chunks that it touches" {
  var (world, assembly) = from_letters("abcde", ["abcde"], free_requests)
  world.held[0][195..205].fill(0)
  world.run(edit assembly)
  expect world.requests() == [(100, 200)] and world.has_each_byte_once()
}

test "a read of a held file that's ended there costs all the rest" {
  var (world, assembly) = from_letters("abcde", ["abcde"], free_requests)
  world.held[0].truncate(195)
  world.run(edit assembly)
  expect world.requests() == [(100, 400)] and world.has_each_byte_once()
}

test "resuming with the target's manifest for the partial output fetches just its holes" {
  var (world, assembly) = from_letters("abcde", ["abcde"], free_requests)
  world.held[0] = file_of("aZcd")
  world.run(edit assembly)
  expect world.has_each_byte_once() and world.requests() == [(100, 100), (400, 100)]
}

test "after damage, it makes the requests that it would have planned had it known" (
  wanted: Blocks,
  files: Files,
  file_faults: [Fault; 3],
  request_cost: Cost,
  max_request_size: Cap?,
) {
  options = Options { request_cost, max_request_size }
  var (world, assembly) = from_blocks(wanted, files, options)
  world.damage_held(file_faults)
  var intact = List<Manifest>()
  for file, blocks in files {
    for index, block in blocks {
      at = join_blocks(blocks[..index]).size
      bytes = join_blocks([block])
      if world.held[file].slice(at, at + bytes.size) == bytes[..] {
        intact.push(Manifest.of(bytes, small))
      }
    }
  }

  world.run(edit assembly)
  informed = Assembly(Manifest.of(world.target, small), intact, options).plan()
  expect world.requests() == informed.requests().map(step => (step.at, step.size))
  expect world.reads.map(read => read.origin is :server).is_sorted()
}
