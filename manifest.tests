import ./samples { Limits, Stretches, data_of, noise, parts_of, small }

test "the manifest is the same however the data is fed in" (
  limits: Limits,
  stretches: Stretches,
  part_sizes: List<u8>,
) {
  data = data_of(stretches)
  var chunker = Chunker(limits.sizes())
  for part in parts_of(data, part_sizes) { chunker.push(part) }
  expect chunker.finish() == Manifest.of(data, limits.sizes())
}

test "chunks cover the data, and only the last is undersized" (
  limits: Limits,
  stretches: Stretches,
) {
  data = data_of(stretches)
  sizes = limits.sizes()
  manifest = Manifest.of(data, sizes)

  var at = 0
  for chunk in manifest.chunks {
    expect chunk.at == at and 0 < chunk.size <= sizes.max
    expect chunk.digest == sha256.sha256(data[at..at + chunk.size])
    at += chunk.size
    expect chunk.size >= sizes.min or at == data.size
  }

  expect at == data.size and manifest.size() == data.size
}

test "data that ends on a boundary has no empty chunk after it" {
  expect Manifest.of([]).chunks.is_empty()

  data = noise(1, 2000)
  chunks = Manifest.of(data, small).chunks
  expect Manifest.of(data[..chunks[2].end()], small).chunks == chunks[..3]
}

// These sizes came from a separate implementation. If they change, old manifests stop matching.
test "the default boundaries never change" {
  data = digests_of_numbers(3200)
  expect Manifest.of(data).chunks.map(chunk => chunk.size)
    == [6585, 18829, 37427, 17708, 12234, 6792, 2825]
}

fn digests_of_numbers(count: Size) -> List<u8> {
  var data = List<u8>()
  for n in 0..count { data.extend(sha256.sha256("{n}")) }
  data
}
