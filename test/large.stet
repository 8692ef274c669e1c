// Runs the package on large inputs, and on ones that would make careless replanning quadratic.

import random

import ../chunksync { Assembly, Manifest, Options, Sizes }
import ./timing { chunk_size, spoil, tiny }

fn main() {
  var rng = random.new(1)
  edited_file(edit rng)
  every_other_chunk_damaged(edit rng)
  insertions_with_other_limits(edit rng)
  every_copy_damaged()
  unreadable_block(edit rng)
}

fn edited_file(edit rng: random.Rng) {
  before = rng.bytes(256 << 20)
  var after = List<u8>()
  for part in before.chunks(4 << 20) {
    after.extend(part)
    after.extend("an insertion")
  }

  start = Clock.monotonic()
  target = Manifest.of(after)
  Console.print("cut 256 MiB in {Clock.monotonic() - start}")

  requests = assemble("64 insertions", target, after, Manifest.of(before), before, Options {})
  check(requests.size == 64 and requests.sum() < 64 * 3 * 16_384, "the insertions cost too much")
}

// The first two have the least room that's allowed without `may_drift`.
fn insertions_with_other_limits(edit rng: random.Rng) {
  before = rng.bytes(32 << 20)
  after = before.chunks(1 << 18).map(part => concat([part[..1000], "!", part[1000..]])).join([])
  for sizes in [
    Sizes { min: 2048, average: 4096, max: 4096 },
    Sizes { min: 64, average: 128, max: 128 },
    Sizes { min: 64, average: 4096, max: 4096 },
    Sizes { average: 8192 },
    Sizes.around(4096),
  ] {
    (target, held) = (Manifest.of(after, sizes), Manifest.of(before, sizes))
    requests = assemble("{sizes}", target, after, held, before, Options { request_cost: 0 })
    check(requests.sum() < 128 * 4 * sizes.average, "an insertion cost four chunks or more")
  }
}

fn every_other_chunk_damaged(edit rng: random.Rng) {
  data = rng.bytes(chunk_size * 500_000)
  manifest = Manifest.of(data, tiny)
  damaged = spoil(data, 2)

  apart =
    assemble("250,000 bad pieces", manifest, data, manifest, damaged, Options { request_cost: 0 })
  check(apart.size == 250_000 and apart.sum() == data.size / 2, "good pieces were fetched")

  bridged = assemble("the same, bridged", manifest, data, manifest, damaged, Options {})
  check(bridged.size == 1, "small gaps weren't bridged")
}

fn every_copy_damaged() {
  zeros = List.filled(chunk_size * 500_000, u8(0))
  manifest = Manifest.of(zeros, tiny)
  ones = List.filled(zeros.size, u8(1))
  requests = assemble("500,000 bad copies", manifest, zeros, manifest, ones, Options {})
  check(requests == [chunk_size], "a repeated chunk was fetched more than once")
}

fn unreadable_block(edit rng: random.Rng) {
  data = rng.bytes(10_000_000)
  manifest = Manifest.of(data)
  var filled = copy data
  filled[100_000..104_096].fill(0)

  requests = assemble("an unreadable block", manifest, data, manifest, filled, Options {})
  touched = manifest.chunks.filter(chunk => chunk.at < 104_096 and 100_000 < chunk.end())
  check(requests == [touched.sum(chunk => chunk.size)], "the block cost more than its chunks")
}

// Checks that the target comes out right, and returns the size of each request.
fn assemble(
  title: Str,
  target: Manifest,
  served: [u8],
  held: Manifest,
  held_data: [u8],
  options: Options,
) -> List<Size> {
  var output = List.filled(target.size(), u8(0xff)), requests = List<Size>()
  start = Clock.monotonic()
  var assembly = Assembly(target, [held], options)
  while assembly.next() is some(read) {
    if read.origin is :server { requests.push(read.size) }
    file = if read.origin is :server { served } else { held_data }
    for part in file[read.at..read.at + read.size].chunks(1 << 16) {
      for piece in assembly.push(part) {
        for at in piece.offsets { output[at..at + piece.bytes.size].copy_from(piece.bytes) }
      }
    }
  }

  elapsed = Clock.monotonic() - start
  Console.print("{title}: {requests.size} requests for {requests.sum()} bytes, in {elapsed}")
  check(output == served, "the output is wrong")
  requests
}

fn check(is_right: Bool, problem: Str) {
  if not is_right { panic("{problem}") }
}
