// Checks that planning again doesn't make an assembly's time grow faster than its target.

import random

import ../chunksync { Assembly, Manifest, Options, Sizes }

const chunk_size = 64
const chunk_count = 200_000
const sizes = Sizes { min: chunk_size, average: chunk_size, max: chunk_size, may_drift: true }

// Trouble makes an assembly a few times slower. A pass over the target for each read would make it
// many hundreds of times slower.
const most_slowdown = 100

fn main() {
  var rng = random.new(1)
  data = rng.bytes(chunk_size * chunk_count)
  target = Manifest.of(data, sizes)

  limit = time_assembly(target, data, data.size, forever) * most_slowdown
  Console.print("short responses: {time_assembly(target, data, 200, limit)}")
}

fn time_assembly(target: Manifest, data: [u8], most_bytes: Size, limit: Duration) -> Duration {
  start = Clock.monotonic()
  var assembly = Assembly(target, [])
  while assembly.next() is some(read) {
    if Clock.monotonic() - start > limit { panic("it took over {limit}") }
    _ = assembly.push(data[read.at..read.at + min(read.size, most_bytes)])
  }

  Clock.monotonic() - start
}
