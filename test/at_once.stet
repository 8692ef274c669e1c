// Checks that an assembly's time doesn't grow faster than its target with a cap on requests, or
// with any number of reads under way.

import random

import ../chunksync { Assembly, Manifest, Options, Read, ReadId, RequestSize }
import ./timing { Stopwatch, chunk_size, most_slowdown, spoil, tiny }

const chunk_count = 100_000

// A lost file moves the cuts between capped requests again and again. With echoes, the requests for
// the target's second half keep bringing chunks from the unread end of its first half.
type Shape = nothing_held | half_held | half_held_but_lost | echoes

// A failing server drops each request after three chunks, and spoils every third chunk once.
type Server = sound | failing

data Trial { shape: Shape, server: Server, connections: Size, options: Options }

fn main() {
  var rng = random.new(1)
  data = rng.bytes(chunk_size * chunk_count)
  baseline = Trial {
    shape: :half_held,
    server: :sound,
    connections: 1,
    options: Options { request_cost: 0 },
  }

  limit = time_assembly(data, baseline, forever) * most_slowdown

  cuts: List<(Size, RequestSize?)> = [
    (0, none),
    (0, chunk_size),
    (1 << 56, 3 * chunk_size),
    (1 << 56, 300 * chunk_size),
    (1 << 56, data.size / 2),
  ]
  for shape in Shape.all {
    for server in Server.all {
      for (request_cost, max_request_size) in cuts {
        for connections in [8, chunk_count] {
          trial = Trial {
            shape,
            server,
            connections,
            options: Options { request_cost, max_request_size },
          }

          Console.print("{trial}")
          Console.print("  {time_assembly(data, trial, limit)}")
        }
      }
    }
  }
}

fn time_assembly(data: [u8], trial: Trial, limit: Duration) -> Duration {
  wanted = if trial.shape is :echoes { with_echoes(data) } else { copy data }
  listed = if trial.shape is :half_held | :half_held_but_lost { spoil(data, 2) } else { List<u8>() }
  file = if trial.shape is :half_held { listed[..] } else { listed[..0] }
  (target, held) = (Manifest.of(wanted, tiny), Manifest.of(listed, tiny))
  var served = if trial.server is :failing { spoil(wanted, 3) } else { copy wanted }

  stopwatch = Stopwatch(limit)
  var assembly = Assembly(target, [held], trial.options), rng = random.new(1)
  var under_way = List<(ReadId, Read)>(), written = 0
  loop {
    stopwatch.check_limit()
    while under_way.size < trial.connections and assembly.start_read() is :read(id, read) {
      under_way.push((id, read))
    }

    if under_way.is_empty() { break }
    (id, read) = under_way.swap_remove(rng.below(under_way.size))
    end = read.at
      + if trial.server is :failing { min(read.size, 3 * chunk_size) } else { read.size }
    bytes = if read.origin is :server {
      served[read.at..end]
    } else {
      file.slice(read.at, read.at + read.size) else []
    }

    written += assembly.push_to(id, bytes).sum(piece => piece.offsets.size)
    if read.origin is :server { served[read.at..end].copy_from(wanted[read.at..end]) }
    assembly.end_read(id)
  }

  if written != chunk_count { panic("{written} chunks were handed over") }
  stopwatch.elapsed()
}

// Makes every other chunk of the second half repeat one of the first half, from its end backward.
fn with_echoes(data: [u8]) -> List<u8> {
  var echoing = copy data
  for echo in 0..chunk_count / 4 {
    (source, at) = (data.size / 2 - (echo + 2) * chunk_size, data.size / 2 + 2 * echo * chunk_size)
    echoing[at..at + chunk_size].copy_from(data[source..source + chunk_size])
  }

  echoing
}
