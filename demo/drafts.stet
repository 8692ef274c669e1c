// The files that fetches write to, until the output is complete.
//
// The first is OUT.partial. A resume, which is a fetch that's given a draft as an old file, leaves
// that as it is, and writes to a new one: OUT.resume1, OUT.resume2 and so on. They're found by
// counting up, so they're only ever removed from the newest down.

import error
import io

// The first `given` of them stay until the fetch has succeeded, since the last of those is an old
// file.
pub type Drafts { out: Path, count: Size, given: Size }

pub fn Drafts.find(out: Path, old_paths: [Path]) -> Drafts {
  var drafts = Drafts { out, count: 1, given: 0 }
  while io.exists(drafts.path(drafts.count)) { drafts.count += 1 }
  given = drafts.paths().find_last_where(draft => is_among(draft, old_paths))
  Drafts { ..drafts, given: if given is some(number) { number + 1 } else { 0 } }
}

pub fn is_among(path: Path, others: [Path]) -> Bool {
  others.any(other => io.is_same_file(path, other))
}

fn Drafts.path(self, number: Int) -> Path {
  if number == 0 { "{@out}.partial" } else { "{@out}.resume{number}" }
}

fn Drafts.paths(self) -> List<Path> { List.filled_by(@count, number => @path(number)) }

fn Drafts.newest(self) -> Path { @path(@count - 1) }

pub fn Drafts.are_resumed(self) -> Bool { @given > 0 }

// Those that a resume should read, the newest first.
pub fn Drafts.to_resume(self) -> List<Path> {
  if @are_resumed() { @paths().reversed().filter(path => io.exists(path)) } else { [] }
}

// Whether the path ends in the first draft's name, though nothing is there.
pub fn Drafts.is_missing_first(self, path: Path) -> Bool {
  path.name() == @path(0).name() and not io.exists(path)
}

// Fails if the source is one of the drafts, which the fetch would remove.
pub fn Drafts.check_source(self, source: Path) {
  for draft in @paths() {
    if io.is_same_file(source, draft) {
      fail error.other("can't fetch from {source}, since it's the draft {draft}")
    }
  }
}

// Makes the draft that this fetch writes to. Unless it's a resume, that replaces all the others.
pub fn Drafts.add(edit self) -> io.File {
  if not @are_resumed() { @remove_all() }
  @count += 1
  io.create_new(@newest(), replacing: @out)
}

// Call this once the newest has all that's of use in the others. It takes the place of those that
// needn't stay, so that they don't pile up.
pub fn Drafts.merge(edit self, newest: io.File) {
  while @count - 1 > @given {
    newest.sync()
    io.rename(@newest(), @path(@count - 2))
    @count -= 1
  }
}

pub fn Drafts.remove_newest(edit self) {
  io.remove(@newest())
  @count -= 1
}

fn Drafts.remove_all(edit self) {
  while @count > 0 { @remove_newest() }
}

// Makes the newest the output, and removes the others.
pub fn Drafts.finish(edit self, newest: io.File) {
  newest.sync()
  io.rename(@newest(), @out, durable: false)
  @count -= 1

  // The output may have been an old file, and that's gone now, so it's too late to fail.
  {
    io.sync_parent(@out)
    @remove_all()
  } catch e {
    Log.line("the output is complete, but couldn't be tidied up: {e}")
  }
}
