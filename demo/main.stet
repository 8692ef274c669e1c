// A program that uses the package. A published file stands in for the server, so each read of it is
// where a real client would send a range request.

import cli
import error
import io

import ../chunksync { Assembly, Chunker, Manifest, Origin, Sizes }

// Makes a new version of a file from old ones, and reads as little of the published one as it can.
type Command =
  | publish(file: cli.File)  // write FILE.chunks, which lists the file's chunks
  | fetch(published: cli.File, out: cli.File, old_files: List<cli.File>)  // copy PUBLISHED to OUT

Command is cli.Cli

data InvalidManifest {}

InvalidManifest is Shown {
  fn text(self) -> Text { "the published list of chunks is invalid" }
}

const block_size = 1 << 18

fn main() -> u8 {
  command = cli.read<Command>("demo") catch e { return cli.report(e) }
  match command {
    :publish(file) =>
      io.save("{file.path()}.chunks", manifest_of(io.open(file.path()), Sizes {}).encode())
    :fetch(published, out, old_files) => {
      fetch(published.path(), out.path(), old_files.map(file => file.path()))
    }
  }

  0
}

fn manifest_of(file: io.File, sizes: Sizes) -> Manifest {
  var chunker = Chunker(sizes)
  file.read_with(bytes => chunker.push(bytes))
  chunker.finish()
}

fn fetch(published: Path, out: Path, old_paths: [Path]) {
  // Two fetches of one file would remove each other's drafts, so the second waits.
  _lock = io.lock("{out}.lock")

  chunks_path: Path = "{published}.chunks"
  target = Manifest.decode(io.read(chunks_path)) else fail InvalidManifest {}

  draft_path: Path = "{out}.partial"
  for source in [published, chunks_path] {
    if io.is_same_file(source, draft_path) {
      fail error.other("can't fetch from {source}, since it's the draft {draft_path}")
    }
  }

  // These stay open, since one may be an earlier run's draft, which is about to lose its name.
  old_files = old_paths.map(path => io.open(path))

  // The old files have to be cut with the target's limits, or few of their chunks would match.
  held = old_files.map(file => manifest_of(file, target.sizes))

  // Pieces come in any order, so the file only gets its name once it's complete.
  io.remove(draft_path)
  draft = io.create_new(draft_path, replacing: out)

  var assembly = Assembly(target, held), fetched = 0
  while assembly.next() is some(read) {
    if read.origin is :server {
      Console.print("Range: {read.range_header()}")
      fetched += read.size
    }

    for done in 0..read.size by block_size {
      (at, size) = (read.at + done, min(block_size, read.size - done))
      bytes = read_block(read.origin, at, size, published, old_files) else break
      for piece in assembly.push(bytes) {
        for offset in piece.offsets { draft.write_at(offset, piece.bytes) }
      }
    }
  }

  draft.sync()
  io.rename(draft_path, out)
  Console.print("Fetched {fetched.with_commas()} of {target.size().with_commas()} bytes.")
}

// Returns none if the bytes can't be read. The assembly then looks for them elsewhere, or again.
fn read_block(
  origin: Origin,
  at: Size,
  size: Size,
  published: Path,
  old_files: [io.File],
) -> List<u8>? {
  {
    match origin {
      :held(file) => old_files[file].read_exact(at, size)
      :server => io.open(published).read_exact(at, size)
    }
  } catch e {
    Log.line("{e}")
    none
  }
}
