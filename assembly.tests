import ./samples { Blocks, Cost, Files, file_of, join_blocks, manifest_of, parts_of, small }

// Stands in for the client's disk and the server.
type World {
  target: List<u8>,
  held: List<List<u8>>,
  reads: List<Read> = [],
  times_written: Map<Size, Int> = Map(),
}

fn World.answer(edit self, read: Read) -> List<u8> {
  @reads.push(read)
  file = if read.origin is :held(number) { @held[number][..] } else { @target[..] }
  copy file[read.at..read.at + read.size]
}

// Every test that writes through this checks that no wrong byte is ever written.
fn World.write(edit self, pieces: [Piece]) {
  for piece in pieces {
    for at in piece.offsets {
      expect piece.bytes == @target[at..at + piece.bytes.size]
      for offset in at..at + piece.bytes.size { @times_written.increment(offset) }
    }
  }
}

fn World.run(edit self, edit assembly: Assembly, part_sizes: [u8] = []) {
  while assembly.next() is some(read) {
    for part in parts_of(@answer(read), part_sizes) { @write(assembly.push(part)) }
  }
}

fn World.has_each_byte_once(self) -> Bool {
  @times_written.size == @target.size and @times_written.all((_, times) => times == 1)
}

fn World.requests(self) -> List<(Size, Size)> {
  @reads.filter(read => read.origin is :server).map(read => (read.at, read.size))
}

fn from_letters(target: Str, held: [Str], options: Options) -> (World, Assembly) {
  world = World { target: file_of(target), held: held.map(letters => file_of(letters)) }
  (world, Assembly(manifest_of(target), held.map(letters => manifest_of(letters)), options))
}

fn from_blocks(wanted: Blocks, files: Files, options: Options) -> (World, Assembly) {
  world = World { target: join_blocks(wanted), held: files.map(blocks => join_blocks(blocks)) }
  held = world.held.map(data => Manifest.of(data, small))
  (world, Assembly(Manifest.of(world.target, small), held, options))
}

const free_requests = Options { request_cost: 0 }

test "it reads the held files, and then asks the server for the rest" {
  var (world, assembly) = from_letters("XabYcX", ["zab", "c"], free_requests)
  world.run(edit assembly)
  expect world.has_each_byte_once()
  expect world.reads == [
    Read { origin: :held(0), at: 100, size: 200 },
    Read { origin: :held(1), at: 0, size: 100 },
    Read { origin: :server, at: 0, size: 100 },
    Read { origin: :server, at: 300, size: 100 },
  ]

  expect assembly.plan().steps.map(step => (step.size, step.source)) == [(600, :assembled)]
  expect assembly.next() is none
}

test "it makes the plan's requests, and writes each byte once" (
  wanted: Blocks,
  files: Files,
  request_cost: Cost,
  part_sizes: List<u8>,
) {
  var (world, assembly) = from_blocks(wanted, files, Options { request_cost })
  planned = assembly.plan().requests().map(step => (step.at, step.size))
  world.run(edit assembly, part_sizes)
  expect world.has_each_byte_once() and world.requests() == planned
}

test "a piece that fails its checksum isn't handed over" {
  var (_, assembly) = from_letters("abc", [], free_requests)
  _ = assembly.next()
  expect assembly.push(file_of("aZc")).map(piece => piece.offsets) == [[0], [200]]
  expect assembly.next() fails Unavailable { at: 100, size: 100 }
}

test "bytes that weren't asked for are refused, and change nothing" {
  var (world, assembly) = from_letters("ab", [], free_requests)
  expect assembly.push([0]) fails TooManyBytes { pushed: 1, expected: 0 }

  _ = assembly.next()
  world.write(assembly.push(world.target[..150]))
  expect assembly.push(file_of("b")) fails TooManyBytes { pushed: 100, expected: 50 }
  world.write(assembly.push(world.target[150..]))
  expect assembly.next() is none and world.has_each_byte_once()
}

expect Read { origin: :server, at: 300, size: 100 }.range_header() == "bytes=300-399"
