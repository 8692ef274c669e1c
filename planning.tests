import ./chunksync { Assembly, Manifest, Sizes, plan }
import ./samples { Blocks, Cap, Cost, Files, join_blocks, log_lines, manifest_of, noise, small }

test "it reuses chunks from several files, and fetches the rest" {
  expect plan(manifest_of("abXYcde"), [manifest_of("zab"), manifest_of("decab")], 0).steps == [
    Step { at: 0, size: 200, source: :held(0, 100) },
    Step { at: 200, size: 200, source: :server },
    Step { at: 400, size: 100, source: :held(1, 200) },
    Step { at: 500, size: 200, source: :held(1, 0) },
  ]
}

test "a chunk that the target repeats is fetched once" {
  expect plan(manifest_of("XYXYX"), [], 0).steps == [
    Step { at: 0, size: 200, source: :server },
    Step { at: 200, size: 200, source: :repeat(0) },
    Step { at: 400, size: 100, source: :repeat(0) },
  ]
}

test "an empty target needs no steps" {
  expect plan(manifest_of(""), [manifest_of("a")]).steps.is_empty()
}

test "following the plan makes the target" (
  wanted: Blocks,
  files: Files,
  request_cost: Cost,
  cap: Cap?,
) {
  target = join_blocks(wanted)
  held = files.map(blocks => join_blocks(blocks))
  manifests = held.map(data => Manifest.of(data, small))

  var made = List<u8>()
  for step in plan(Manifest.of(target, small), manifests, request_cost, cap).steps {
    expect step.at == made.size and step.size > 0
    made.append(match step.source {
      :held(file, at) => copy held[file][at..at + step.size]
      :server => copy target[step.at..step.at + step.size]
      :repeat(at) => copy made[at..at + step.size]
      :assembled => panic("nothing has been assembled")
    })
  }

  expect made == target
}

test "with free requests, it fetches just the missing chunks" (wanted: Blocks, files: Files) {
  missing = Set.of(wanted.filter(block => not files.any(blocks => blocks.has(block))))
  held = files.map(blocks => Manifest.of(join_blocks(blocks), small))
  expect plan(Manifest.of(join_blocks(wanted), small), held, 0).fetched_size()
    == join_blocks(missing.keys()).size
}

fn requests(letters: Str, request_cost: Size) -> List<(Size, Size)> {
  plan(manifest_of(letters), [manifest_of("abcdef")], request_cost)
    .requests()
    .map(step => (step.at, step.size))
}

test "a gap is bridged only if that costs less than another request" {
  expect requests("XabY", 200) == [(0, 100), (300, 100)]
  expect requests("XabY", 201) == [(0, 400)]
  expect requests("XaYbcZdW", 101) == [(0, 300), (500, 300)]
  expect requests("XXY", 101) == [(0, 300)]
}

test "by default, a gap is bridged only if it's under 64 KiB" {
  gap = each(65_535, 65_536)
  sizes = Sizes { min: gap, average: gap, max: gap, may_drift: true }
  data = noise(1, 3 * gap)
  (target, held) = (Manifest.of(data, sizes), Manifest.of(data[gap..2 * gap], sizes))

  chosen = plan(target, [held])
  expect chosen.requests().size == if gap < 65_536 { 1 } else { 2 }
  expect Assembly(target, [held]).plan() == chosen
}

test "a request starts and ends at a missing chunk, however much requests cost" {
  expect requests("aXbcYd", 1 << 56) == [(100, 400)]
  expect requests("abc", 1 << 56).is_empty()
}

test "a request takes in the next missing chunk while that's near and fits the cap" (
  wanted: Blocks,
  files: Files,
  request_cost: Cost,
  cap: Cap,
) {
  var expected = List<(Int, Int)>()
  for index, block in wanted {
    if wanted[..index].has(block) or files.any(blocks => blocks.has(block)) { continue }
    (at, end) = (join_blocks(wanted[..index]).size, join_blocks(wanted[..index + 1]).size)
    if expected.last() is some((start, size))
        and (at == start + size or at - (start + size) < request_cost)
        and end - start <= cap {
      expected[expected.size - 1] = (start, end - start)
    } else {
      expected.push((at, end - at))
    }
  }

  held = files.map(blocks => Manifest.of(join_blocks(blocks), small))
  chosen = plan(Manifest.of(join_blocks(wanted), small), held, request_cost, cap)
  expect chosen.requests().map(step => (Int(step.at), Int(step.size))) == expected
}

// Tries every set of chunks that has the first of each missing block.
fn least_cost(wanted: Blocks, files: Files, request_cost: Int) -> Int {
  sizes = wanted.map(block => join_blocks([block]).size)
  var least = Int.max_value()
  for choice in 0..(1 << wanted.size) {
    var cost = 0, is_enough = true, in_request = false
    for index, block in wanted {
      is_fetched = ((choice >> index) & 1) == 1
      is_needed = not wanted[..index].has(block) and not files.any(blocks => blocks.has(block))
      if is_needed and not is_fetched { is_enough = false }
      if is_fetched {
        cost += sizes[index] + if in_request { 0 } else { request_cost }
      }

      in_request = is_fetched
    }

    if is_enough { least = min(least, cost) }
  }

  least
}

test "no other choice of requests costs less" (wanted: Blocks, files: Files, request_cost: Cost) {
  held = files.map(blocks => Manifest.of(join_blocks(blocks), small))
  chosen = plan(Manifest.of(join_blocks(wanted), small), held, request_cost)
  expect chosen.fetched_size() + request_cost * chosen.requests().size
    == least_cost(wanted, files, request_cost)
}

// README.md gives this advice.
test "a kept manifest with other limits is accepted, but saves little until the file is cut again" {
  old_file = noise(1, 1_000_000)
  (target, kept) = (Manifest.of(old_file), Manifest.of(old_file, Sizes.around(8192)))
  expect plan(target, [kept]).fetched_size() > old_file.size / 2

  held = if kept.sizes == target.sizes { kept } else { Manifest.of(old_file, target.sizes) }
  expect plan(target, [held]).fetched_size() == 0
}

// Rule 3 allows this, and README.md shows a publisher how to find it out.
test "one more line in a log can cost the rest of it, with some limits and not with others" {
  lines = log_lines(100_000)
  (before, after) = ((lines[..100] + lines[101..]).join(""), lines.join(""))
  (sizes, chunk_count, cost) = each(
    (Sizes {}, 5264, 22_079_020),
    (Sizes { min: 8192, average: 32_768, max: 131_072 }, 574, 25_418),
  )

  target = Manifest.of(after, sizes)
  expect target.size() == 22_100_000 and target.chunks.size == chunk_count
  expect plan(target, [Manifest.of(before, sizes)]).fetched_size() == cost
}
