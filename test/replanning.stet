// Checks that planning again doesn't make an assembly's time grow faster than its target, whatever
// goes wrong with the held file and the server.

import random

import ../chunksync { Assembly, Manifest, Options }
import ./timing { Stopwatch, chunk_size, most_slowdown, spoil, tiny }

const chunk_count = 200_000

type Disk = no_file | half_held | half_held_but_lost | half_damaged

// A spoiled chunk is good the next time that it's sent. A damaged server has lost the first half of
// its file for good, so it's given a target whose second half repeats the first. One that
// flickers sends nothing for every other request and only gets one attempt, so the assembly has to
// go on after each of those.
table Server         | most_bytes: Size         | spoils: Bool | is_damaged: Bool | flickers: Bool {
  sound              | chunk_size * chunk_count | false        | false            | false
  short              | 200                      | false        | false            | false
  spoiling           | chunk_size * chunk_count | true         | false            | false
  short_and_spoiling | 400                      | true         | false            | false
  damaged            | chunk_size * chunk_count | false        | true             | false
  short_and_damaged  | 200                      | false        | true             | false
  flickering         | 200                      | true         | false            | true
}

fn main() {
  var rng = random.new(1)
  data = rng.bytes(chunk_size * chunk_count)
  doubled = data[..data.size / 2] + data[..data.size / 2]
  limit = time_assembly(data, :half_held, :sound, 0, forever) * most_slowdown

  for disk in Disk.all {
    for server in Server.all {
      target = if server.is_damaged { doubled[..] } else { data[..] }
      for request_cost in [0, 1 << 56] {
        Console.print("{disk}, {server}, request_cost {request_cost}")
        Console.print("  {time_assembly(target, disk, server, request_cost, limit)}")
      }
    }
  }
}

fn time_assembly(
  data: [u8],
  disk: Disk,
  server: Server,
  request_cost: Size,
  limit: Duration,
) -> Duration {
  (listed, file) = match disk {
    :no_file => (List<u8>(), List<u8>())
    :half_held => (spoil(data, 2), spoil(data, 2))
    :half_held_but_lost => (spoil(data, 2), List<u8>())
    :half_damaged => (copy data, spoil(data, 2))
  }

  (target, held) = (Manifest.of(data, tiny), Manifest.of(listed, tiny))
  var served = if server.spoils { spoil(data, 3) } else { copy data }
  if server.is_damaged { served[..data.size / 2].fill(0) }

  stopwatch = Stopwatch(limit)
  options = Options { request_cost, max_attempts: if server.flickers { 1 } else { 3 } }
  var assembly = Assembly(target, [held], options), requests = 0
  loop {
    stopwatch.check_limit()
    read = assembly.next() catch lost {
      if server.flickers and assembly.go_on() { continue }
      fail lost
    } else break

    if read.origin is :server {
      requests += 1
      if server.flickers and requests % 2 == 0 { continue }
      end = read.at + min(read.size, server.most_bytes)
      _ = assembly.push(served[read.at..end])
      if server.spoils { served[read.at..end].copy_from(data[read.at..end]) }
    } else {
      _ = assembly.push(file.slice(read.at, read.at + read.size) else [])
    }
  }

  stopwatch.elapsed()
}
