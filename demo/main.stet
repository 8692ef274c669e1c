// A program that uses the package. A published file stands in for the server, so each read of it is
// where a real client would send a range request.

import cli
import io

import ../chunksync { Assembly, Chunker, Manifest, Origin, Read, Sizes }
import ./drafts { Drafts, HeldPaths }

// Makes a new version of a file from old ones, and reads as little of the published one as it can.
type Command =
  | publish(file: cli.File)  // write FILE.chunks, which lists the file's chunks
  | fetch(published: cli.File, out: cli.File, old_files: List<cli.File>)  // copy PUBLISHED to OUT

Command is cli.Cli

data InvalidManifest {}

InvalidManifest is Shown {
  fn text(self) -> Text { "the published list of chunks is invalid" }
}

const block_size = 1 << 18

fn main() -> u8 {
  command = cli.read<Command>("demo") catch e { return cli.report(e) }
  match command {
    :publish(file) =>
      io.save("{file.path()}.chunks", manifest_of(io.open(file.path()), Sizes {}).encode())
    :fetch(published, out, old_files) => {
      fetch(published.path(), out.path(), old_files.map(file => file.path()))
    }
  }

  0
}

fn manifest_of(file: io.File, sizes: Sizes) -> Manifest {
  var chunker = Chunker(sizes)
  file.read_with(bytes => chunker.push(bytes))
  chunker.finish()
}

fn fetch(published: Path, out: Path, old_paths: [Path]) {
  // Two fetches of one file would remove each other's drafts, so the second waits.
  _lock = io.lock("{out}.lock")

  chunks_path: Path = "{published}.chunks"
  target = Manifest.decode(io.read(chunks_path)) else fail InvalidManifest {}

  var drafts = Drafts.find(out, old_paths)
  for source in [published, chunks_path] { drafts.check_source(source) }
  (old_files, held) = open_held(drafts.held_paths(old_paths, target.size()), target)

  // Pieces come in any order, so the file only gets its name once it's complete.
  draft = drafts.add()

  var assembly = Assembly(target, held), fetched = 0, has_read_all = true
  {
    while assembly.next() is some(read) {
      if read.origin is :server {
        Console.print("Range: {read.range_header()}")
        is_first = fetched == 0
        fetched += read.size

        // The held files are read before the first request, so the earlier drafts have been copied.
        if is_first and has_read_all { drafts.merge(draft) }
      }

      if not copy_pieces(edit assembly, read, published, old_files, draft) { has_read_all = false }
    }
  } catch e {
    // So far it only has copies, which may have filled the disk.
    if drafts.are_resumed() and fetched == 0 {
      drafts.remove_newest() catch _ {}
    }

    fail e
  }

  drafts.finish(draft)
  Console.print("Fetched {fetched.with_commas()} of {target.size().with_commas()} bytes.")
}

// Returns the files to take pieces from, and a manifest for each.
fn open_held(paths: HeldPaths, target: Manifest) -> (List<io.File>, List<Manifest>) {
  files = (paths.in_place + paths.to_cut).map(path => io.open(path))

  // They have to be cut with the target's limits, or few of their chunks would match.
  cut = files[paths.in_place.size..].map(file => manifest_of(file, target.sizes))
  (files, List.filled(paths.in_place.size, target) + cut)
}

// Carries out the read, and writes its pieces. Returns false if some of it couldn't be read.
fn copy_pieces(
  edit assembly: Assembly,
  read: Read,
  published: Path,
  old_files: [io.File],
  draft: io.File,
) -> Bool {
  var has_read_all = true
  for done in 0..read.size by block_size {
    (at, size) = (read.at + done, min(block_size, read.size - done))
    bytes = read_block(read.origin, at, size, published, old_files) catch e {
      if has_read_all { Log.line("{e}") }
      none
    } else {
      if read.origin is :server { return false }

      // Ending the read here would lose the rest of the file, and zeros only lose this block.
      has_read_all = false
      List.filled(size, u8(0))
    }

    for piece in assembly.push(bytes) {
      for offset in piece.offsets { draft.write_at(offset, piece.bytes) }
    }

    if bytes.size < size { break }
  }

  has_read_all
}

// Returns fewer bytes where a held file ends, and none where the published one does.
fn read_block(
  origin: Origin,
  at: Size,
  size: Size,
  published: Path,
  old_files: [io.File],
) -> List<u8>? {
  :held(file) = origin else return io.open(published).read_exact(at, size)
  var bytes = List.filled(size, u8(0))
  bytes.truncate(old_files[file].read_at(at, edit bytes))
  bytes
}
