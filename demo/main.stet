// A program that uses the package. A published file stands in for the server, so each read of it is
// where a real client would send a range request.

import cli
import io

import ../chunksync { Assembly, Chunker, Manifest, Read, Sizes }
import ./drafts { Draft, Drafts, HeldPaths }

// Makes a new version of a file from old ones, and reads as little of the published one as it can.
type Command =
  | publish(file: cli.File)  // write FILE.chunks, which lists the file's chunks
  | fetch(published: cli.File, out: cli.File, old_files: List<cli.File>)  // copy PUBLISHED to OUT

Command is cli.Cli

data InvalidManifest {}

InvalidManifest is Shown {
  fn text(self) -> Text { "the published list of chunks is invalid" }
}

const block_size = 1 << 18

fn main() -> u8 {
  command = cli.read<Command>("demo") catch e { return cli.report(e) }
  match command {
    :publish(file) =>
      io.save("{file.path()}.chunks", manifest_of(io.open(file.path()), Sizes {}).encode())
    :fetch(published, out, old_files) => {
      fetch(published.path(), out.path(), old_files.map(file => file.path()))
    }
  }

  0
}

fn manifest_of(file: io.File, sizes: Sizes) -> Manifest {
  var chunker = Chunker(sizes)
  file.read_with(bytes => chunker.push(bytes))
  chunker.finish()
}

fn fetch(published: Path, out: Path, old_paths: [Path]) {
  // Two fetches of one file would remove each other's drafts, so the second waits.
  _lock = io.lock("{out}.lock")

  chunks_path: Path = "{published}.chunks"
  target = Manifest.decode(io.read(chunks_path)) else fail InvalidManifest {}

  drafts = Drafts.find(out, old_paths)
  for source in [published, chunks_path] { drafts.check_source(source) }
  (held_files, held) = open_held(drafts.held_paths(old_paths, target.size()), target)

  // Pieces come in any order, so the file only gets its name once it's complete.
  var draft = drafts.add()
  fetched = download(Assembly(target, held), published, held_files, edit draft) catch e {
    draft.abandon()
    fail e
  }

  draft.finish()
  Console.print("Fetched {fetched.with_commas()} of {target.size().with_commas()} bytes.")
}

// Returns the files to take pieces from, and a manifest for each.
fn open_held(paths: HeldPaths, target: Manifest) -> (List<io.File>, List<Manifest>) {
  files = (paths.in_place + paths.to_cut).map(path => io.open(path))

  // They have to be cut with the target's limits, or few of their chunks would match.
  cut = files[paths.in_place.size..].map(file => manifest_of(file, target.sizes))
  (files, List.filled(paths.in_place.size, target) + cut)
}

// Makes each read that the assembly asks for, and returns how many bytes were requested.
fn download(
  take assembly: Assembly,
  published: Path,
  held_files: [io.File],
  edit draft: Draft,
) -> Int {
  var requested = 0
  while assembly.next() is some(read) {
    match read.origin {
      :held(file) => copy_held(edit assembly, read, held_files[file], edit draft)
      :server => {
        Console.print("Range: {read.range_header()}")
        requested += read.size
        draft.prepare_for_request()
        request(edit assembly, read, published, draft)
      }
    }
  }

  requested
}

// If the published file fails or ends early, this just stops, and the assembly asks again.
fn request(edit assembly: Assembly, read: Read, published: Path, draft: Draft) {
  end = read.at + read.size
  for at in read.at..end by block_size {
    bytes = io.open(published).read_exact(at, min(block_size, end - at)) catch e {
      return Log.line("{e}")
    } else return

    draft.write(assembly.push(bytes))
  }
}

fn copy_held(edit assembly: Assembly, read: Read, file: io.File, edit draft: Draft) {
  end = read.at + read.size
  var has_logged = false
  for at in read.at..end by block_size {
    size = min(block_size, end - at)
    bytes = read_up_to(file, at, size) catch e {
      // A file such as a pipe fails at every block.
      if not has_logged { Log.line("{e}") }
      has_logged = true
      draft.note_unreadable_block()

      // Ending the read here would lose the rest of the file, and zeros only lose this block.
      List.filled(size, u8(0))
    }

    draft.write(assembly.push(bytes))
    if bytes.size < size { break }
  }
}

fn read_up_to(file: io.File, at: Size, size: Size) -> List<u8> {
  var bytes = List.filled(size, u8(0))
  bytes.truncate(file.read_at(at, edit bytes))
  bytes
}
