import codec
import sim
import tasks
import ./samples { Limits, Stretches, data_of, digests_of_numbers, noise, parts_of, small }

test "the manifest is the same however the data is fed in" (
  limits: Limits,
  stretches: Stretches,
  part_sizes: List<u8>,
) {
  data = data_of(stretches)
  var chunker = Chunker(limits.sizes())
  for part in parts_of(data, part_sizes) { chunker.push(part) }
  expect chunker.finish() == Manifest.of(data, limits.sizes())
}

test "chunks cover the data, and only the last is undersized" (
  limits: Limits,
  stretches: Stretches,
) {
  data = data_of(stretches)
  sizes = limits.sizes()
  manifest = Manifest.of(data, sizes)

  var at = 0
  for chunk in manifest.chunks {
    expect chunk.at == at and 0 < chunk.size <= sizes.max
    expect chunk.digest == sha256.sha256(data[at..at + chunk.size])
    at += chunk.size
    expect chunk.size >= sizes.min or at == data.size
  }

  expect at == data.size and manifest.size() == data.size
}

test "data that ends on a boundary has no empty chunk after it" {
  expect Manifest.of([]).chunks.is_empty()

  data = noise(1, 2000)
  chunks = Manifest.of(data, small).chunks
  expect Manifest.of(data[..chunks[2].end()], small).chunks == chunks[..3]
}

// These sizes came from a separate implementation. If they change, old manifests stop matching.
test "the default boundaries never change" {
  data = digests_of_numbers(3200)
  expect Manifest.of(data).chunks.map(chunk => chunk.size)
    == [6585, 18829, 37427, 17708, 12234, 6792, 2825]

  expect Manifest.of(List.filled(150_000, u8(0))).chunks.map(chunk => chunk.size)
    == [65_536, 65_536, 18_928]
}

// So did these.
test "the boundaries around a chosen average never change" {
  expect Manifest.of(digests_of_numbers(250), Sizes.around(1024)).chunks.map(chunk => chunk.size)
    == [597, 385, 978, 435, 818, 827, 1616, 706, 546, 418, 583, 91]
}

// The first version of the package wrote these bytes, with limits of 100, 110 and 120.
const published = [
  "82ad43c8a1a403ad42f9acfcfa005820e41990b34883bf36112d66fcd6a04b59d4f6f528b24bd457ce6c2589",
  "78936fbd186b186b5820f58613656f64107948e2733e5bfec43d5ea222bb794ecab1b7edbba401319146186b",
  "18d6582057c39ebdaace8e9da1cdf91f1b78d833752696d593e2d34053cf44cde6d2c6881866193c01582041",
  "a4a46fe0ac2e01433032ad03922c040faad3313dccf8ef3c14be18872cdcdb0483bb34d88c76a51878186418",
  "6e",
].join("")

test "a manifest that has been published still reads, and still matches its data" {
  encoded = codec.from_hex(published) else panic("that isn't hex")
  manifest = Manifest.decode(encoded) else panic("it was refused")
  expect (manifest.sizes.min, manifest.sizes.average, manifest.sizes.max) == (100, 110, 120)
  expect manifest.chunks.map(chunk => chunk.size) == [107, 107, 102, 4]
  expect Manifest.of(digests_of_numbers(10), manifest.sizes).encode() == encoded
}

// An earlier version wrote these bytes. In a list, the manifests share their fields' names.
const saved_list = [
  "a202ad43c8a16083bb34d88c76a51a000001190010190040a103ad42f9acfcfa005820ca978112ca1bbdcafa",
  "c231b39a23dc4da786eff8147c4e72b9807785afee48bb0183bb34d88c76a5190010190001190004",
].join("")

test "a list of manifests that a caller has saved still reads" {
  encoded = codec.from_hex(saved_list) else panic("that isn't hex")
  manifests = bytes.try_decode<List<Manifest>>(encoded) else panic("it was refused")
  expect manifests == [Manifest.of([]), Manifest.of("a", Sizes.around(1024))]
}

test "a manifest reads back as it was written" (limits: Limits, stretches: Stretches) {
  manifest = Manifest.of(data_of(stretches), limits.sizes())
  expect Manifest.decode(manifest.encode()) == manifest
  expect bytes.encode(manifest) == manifest.encode()
}

test "a manifest that's cut short or has bytes after it is refused" {
  encoded = Manifest.of(noise(1, 1000), small).encode()
  for size in 0..encoded.size { expect Manifest.decode(encoded[..size]) is none }
  expect Manifest.decode(concat([encoded, "\n"])) is none
}

// These are encoded like a Manifest and its parts, but can break their rules.
data Forged is Bytes { sizes: ForgedSizes, chunks: List<ForgedChunk> }
data ForgedSizes { min: Int, average: Int, max: Int }
data ForgedChunk { at: Int, size: Int, digest: Digest = [0; 32] }

fn is_accepted(ranges: [(Int, Int)], min: Int = 100, max: Int = 300) -> Bool {
  chunks = ranges.map(((at, size)) => ForgedChunk { at, size })
  forged = Forged { sizes: ForgedSizes { min, average: 200, max }, chunks }
  Manifest.decode(bytes.encode(forged)) is not none
}

test "a manifest that breaks the rules is refused" {
  expect is_accepted([(0, 100), (100, 300), (400, 1)])

  expect not is_accepted([(1, 100)])              // It doesn't start at 0.
  expect not is_accepted([(0, 100), (101, 100)])  // There's a gap.
  expect not is_accepted([(0, 100), (99, 100)])   // There's an overlap.
  expect not is_accepted([(0, 99), (99, 100)])    // An undersized chunk isn't last.
  expect not is_accepted([(0, each(-1, 0, 301))])
  expect not is_accepted([], min: each(63, 201))
  expect not is_accepted([(0, 1 << 56), (1 << 56, 1)], max: 1 << 56)
}

// The compiler would check constants, and these are only checked as they're made.
fn sizes_at_run_time(min: Size, may_drift: Bool) -> Sizes {
  Sizes { min, average: 16_384, max: 65_536, may_drift }
}

test "limits that are made at run time work with may_drift, whichever side of the line they're on" {
  min = each(8193, 8192, 4096)
  manifest = Manifest.of(noise(1, 100_000), sizes_at_run_time(min, may_drift: true))
  expect manifest.sizes.min == min and manifest.size() == 100_000
}

test "the default limits give the same manifest and bytes with may_drift" {
  data = noise(1, 1_000_000)
  sizes = each(
    Sizes { min: 4096, average: 16_384, max: 65_536, may_drift: true },
    sizes_at_run_time(4096, may_drift: true),
  )

  (allowed, plain) = (Manifest.of(data, sizes), Manifest.of(data))
  expect allowed == plain and allowed.encode() == plain.encode()
  expect Manifest.decode(allowed.encode()) == allowed
}

test "limits that drift are refused without the permission" {
  sim.allow_panics(1)
  expect tasks.isolated(() => sizes_at_run_time(8192, may_drift: false)) succeeds
  expect tasks.isolated(() => sizes_at_run_time(8193, may_drift: false)) fails tasks.StopReport {
    ..,
  }
}

test "a manifest of limits that drift says so, and reads back the same" {
  manifest = Manifest.of(noise(1, 100_000), Sizes { min: 8193, may_drift: true })
  expect manifest.sizes.may_drift and Manifest.decode(manifest.encode()) == manifest
}

test "the permission to drift changes no manifest" (limits: Limits, stretches: Stretches) {
  data = data_of(stretches)
  sizes = limits.sizes()
  allowed = Manifest.of(data, Sizes { ..sizes, may_drift: true })
  expect allowed == Manifest.of(data, sizes)
  expect allowed.sizes.may_drift == (2 * sizes.min > sizes.average)
}
