import ./chunksync { Manifest, plan }
import ./samples { Blocks, Files, join_blocks, manifest_of, small }

test "it reuses chunks from several files, and fetches the rest" {
  expect plan(manifest_of("abXYcde"), [manifest_of("zab"), manifest_of("decab")]).steps == [
    Step { at: 0, size: 200, source: :held(0, 100) },
    Step { at: 200, size: 200, source: :server },
    Step { at: 400, size: 100, source: :held(1, 200) },
    Step { at: 500, size: 200, source: :held(1, 0) },
  ]
}

test "a chunk that the target repeats is fetched once" {
  expect plan(manifest_of("XYXYX"), []).steps == [
    Step { at: 0, size: 200, source: :server },
    Step { at: 200, size: 200, source: :repeat(0) },
    Step { at: 400, size: 100, source: :repeat(0) },
  ]
}

test "an empty target needs no steps" {
  expect plan(manifest_of(""), [manifest_of("a")]).steps.is_empty()
}

test "following the plan makes the target" (wanted: Blocks, files: Files) {
  target = join_blocks(wanted)
  held = files.map(blocks => join_blocks(blocks))

  var made = List<u8>()
  for step in plan(Manifest.of(target, small), held.map(data => Manifest.of(data, small))).steps {
    expect step.at == made.size and step.size > 0
    made.append(match step.source {
      :held(file, at) => copy held[file][at..at + step.size]
      :server => copy target[step.at..step.at + step.size]
      :repeat(at) => copy made[at..at + step.size]
    })
  }

  expect made == target
}

test "it fetches each missing chunk once, and nothing else" (wanted: Blocks, files: Files) {
  missing = Set.of(wanted.filter(block => not files.any(blocks => blocks.has(block))))
  held = files.map(blocks => Manifest.of(join_blocks(blocks), small))
  expect plan(Manifest.of(join_blocks(wanted), small), held).fetched_size()
    == join_blocks(missing.keys()).size
}
