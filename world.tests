// A disk and a server that can go wrong, for the tests that run an assembly one read at a time.

import ./chunksync { Assembly, Chunk, Manifest, Options, Origin, Piece, Read }
import ./samples { Blocks, Files, file_of, join_blocks, manifest_of, parts_of, small }

pub const free_requests = Options { request_cost: 0 }

pub type Fault =
  | intact
  | flip(at: u16)
  | flip_two(at: u16, other: u16)
  | cut_short(size: u16)
  | flip_and_cut(at: u16, size: u16)
  | garbage

fn Fault.apply(self, edit bytes: List<u8>) {
  match self {
    :intact => {}
    :flip(at) => if not bytes.is_empty() { bytes[Int(at) % bytes.size] ^= 1 }
    :flip_two(at, other) => for each_at in [at, other] { Fault.flip(each_at).apply(edit bytes) }
    :cut_short(size) => bytes.truncate(size)
    :flip_and_cut(at, size) => for fault in [Fault.flip(at), :cut_short(size)] {
      fault.apply(edit bytes)
    }
    :garbage => bytes.fill(0)
  }
}

// Stands in for the client's disk and the server.
pub data World {
  target: List<u8>,
  served: List<u8>,
  held: List<List<u8>>,
  server_faults: List<Fault> = [],  // Each spoils one request, in order.
  reads: List<Read> = [],
  times_written: Map<Size, Int> = Map(),
}

fn World.new(target: [u8], take held: List<List<u8>>) -> World {
  World { target, served: target, held }
}

// The assembly's manifests still list the files as they were.
pub fn World.damage_held(edit self, faults: [Fault; 3]) {
  for file, edit bytes in @held { faults[file].apply(edit bytes) }
}

pub fn World.answer(edit self, read: Read) -> List<u8> {
  @reads.push(read)
  if read.origin is :held(file) {
    return copy @held[file].first_items(read.at + read.size)[min(read.at, @held[file].size)..]
  }

  var bytes = copy @served[read.at..read.at + read.size]
  if not @server_faults.is_empty() { @server_faults.remove(0).apply(edit bytes) }
  bytes
}

// Every test that writes through this checks that no wrong byte is ever written.
pub fn World.write(edit self, pieces: [Piece]) {
  for piece in pieces {
    for at in piece.offsets {
      expect piece.bytes == @target[at..at + piece.bytes.size]
      for offset in at..at + piece.bytes.size { @times_written.increment(offset) }
    }
  }
}

pub fn World.run(edit self, edit assembly: Assembly, part_sizes: [u8] = []) {
  while assembly.next() is some(read) {
    for part in parts_of(@answer(read), part_sizes) { @write(assembly.push(part)) }
  }
}

// Goes on, and forgets the reads so far.
pub fn World.go_on(edit self, edit assembly: Assembly) {
  expect assembly.go_on()
  @reads.clear()
}

pub fn World.has_each_byte_once(self) -> Bool {
  @times_written.size == @target.size and @times_written.all((_, times) => times == 1)
}

pub fn World.requests(self) -> List<(Size, Size)> {
  @reads.filter(read => read.origin is :server).map(read => (read.at, read.size))
}

pub fn World.times_asked(self, origin: Origin, chunk: Chunk) -> Int {
  @reads.count(read => read.origin == origin and read.at <= chunk.at < read.at + read.size)
}

// Returns what `requests` would, for one letter at each offset.
pub fn single_chunks(offsets: [Size]) -> List<(Size, Size)> { offsets.map(at => (at, Size(100))) }

// Each letter is one chunk of 100 bytes.
pub fn from_letters(target: Str, held: [Str], options: Options) -> (World, Assembly) {
  world = World(file_of(target), held.map(letters => file_of(letters)))
  (world, Assembly(manifest_of(target), held.map(letters => manifest_of(letters)), options))
}

pub fn from_blocks(wanted: Blocks, files: Files, options: Options) -> (World, Assembly) {
  world = World(join_blocks(wanted), files.map(blocks => join_blocks(blocks)))
  held = world.held.map(data => Manifest.of(data, small))
  (world, Assembly(Manifest.of(world.target, small), held, options))
}

// One chunk of a file as it's listed, and whether it's really there. With so few letters, most
// chunks are repeated.
pub data Spot { letter: Int where 0 <= it <= 3, is_damaged: Bool }
pub type Spots = List<Spot> where it.size <= 12
pub type Attempts = Int where 1 <= it <= 3

pub fn listed_letters(spots: [Spot]) -> Text { spots.map(spot => "{spot.letter}").join("") }

fn real_letters(spots: [Spot]) -> Text {
  spots.map(spot => if spot.is_damaged { "Z" } else { "{spot.letter}" }).join("")
}

pub fn from_spots(served: [Spot], held: [Spot], options: Options) -> (World, Assembly) {
  var (world, assembly) = from_letters(listed_letters(served), [listed_letters(held)], options)
  world.served = file_of(real_letters(served))
  world.held[0] = file_of(real_letters(held))
  (world, assembly)
}
