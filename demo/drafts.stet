// The files that fetches write to, until the output is complete.
//
// The first is OUT.partial. A resume, which is a fetch that's given a draft as an old file, leaves
// that as it is, and writes to a new one: OUT.resume1, OUT.resume2 and so on. They're found by
// counting up, so they're only ever removed from the newest down.

import error
import io

import ../chunksync { Piece }

// A resume keeps the drafts up to the last that's among its old files, until it has succeeded.
pub type Drafts { out: Path, count: Size, kept_count: Size }

pub fn Drafts.find(out: Path, old_paths: [Path]) -> Drafts {
  // OUT.partial counts even if it's missing, so that removing it by hand doesn't hide the others.
  var drafts = Drafts { out, count: 1, kept_count: 0 }
  while io.exists(drafts.path(drafts.count)) { drafts.count += 1 }
  if drafts.paths().find_last_where(draft => is_among(draft, old_paths)) is some(last_listed) {
    drafts.kept_count = last_listed + 1
  }

  drafts
}

fn is_among(path: Path, others: [Path]) -> Bool {
  others.any(other => io.is_same_file(path, other))
}

fn Drafts.path(self, number: Int) -> Path {
  if number == 0 { "{@out}.partial" } else { "{@out}.resume{number}" }
}

fn Drafts.paths(self) -> List<Path> { List.filled_by(@count, number => @path(number)) }

fn Drafts.newest(self) -> Path { @path(@count - 1) }

fn Drafts.are_resumed(self) -> Bool { @kept_count > 0 }

// The files to take pieces from. Those that are `in_place` have their pieces where the target does,
// so its manifest serves for them, where cutting them could lose all that's after a hole.
pub data HeldPaths { in_place: List<Path>, to_cut: List<Path> }

// Returns the old files, and for a resume the drafts too, the newest first.
pub fn Drafts.held_paths(self, old_paths: [Path], target_size: Size) -> HeldPaths {
  held = if @may_have_finished(target_size) {
    @with_output_as_draft(old_paths)
  } else {
    HeldPaths { in_place: [], to_cut: old_paths }
  }

  if not @are_resumed() { return held }
  earlier = @paths().reversed().filter(path => io.exists(path))

  // The drafts are cut as well, since they may be of another version.
  unlisted = earlier.filter(path => not is_among(path, held.to_cut))
  HeldPaths { in_place: earlier + held.in_place, to_cut: held.to_cut + unlisted }
}

// A resume that was killed at its very end has made its draft the output.
fn Drafts.may_have_finished(self, target_size: Size) -> Bool {
  io.stat(@out) is some(stat) and stat.kind is :file and stat.size == target_size
}

// Such a resume may also have removed the OUT.partial that the same command lists again.
fn Drafts.with_output_as_draft(self, old_paths: [Path]) -> HeldPaths {
  HeldPaths {
    in_place: if @are_resumed() { [@out] } else { [] },
    to_cut: old_paths.map(path => {
      if path.name() == @path(0).name() and not io.exists(path) { @out } else { path }
    }),
  }
}

// Fails if the source is one of the drafts, which the fetch would remove.
pub fn Drafts.check_source(self, source: Path) {
  for draft in @paths() {
    if io.is_same_file(source, draft) {
      fail error.other("can't fetch from {source}, since it's the draft {draft}")
    }
  }
}

// Makes the draft that this fetch writes to. Unless it's a resume, that replaces all the others.
pub fn Drafts.add(take self) -> Draft {
  if not @are_resumed() { @remove_all() }
  @count += 1
  file = io.create_new(@newest(), replacing: @out)
  Draft { file, drafts: self, stage: :copying }
}

fn Drafts.remove_newest(edit self) {
  io.remove(@newest())
  @count -= 1
}

fn Drafts.remove_all(edit self) {
  while @count > 0 { @remove_newest() }
}

// The draft that this fetch writes to, which is the newest of `drafts`.
pub type Draft { file: io.File, drafts: Drafts, stage: Stage }

type Stage =
  | copying             // There has been no request yet, and every read of a held file has worked.
  | copying_with_holes  // One has failed, so an earlier draft may have pieces that this lacks.
  | downloading

pub fn Draft.write(self, pieces: [Piece]) {
  for piece in pieces {
    for offset in piece.offsets { @file.write_at(offset, piece.bytes) }
  }
}

pub fn Draft.note_unreadable_block(edit self) {
  if @stage is :copying { @stage = :copying_with_holes }
}

// The held files are read before the first request, so the earlier drafts have been copied by then.
pub fn Draft.prepare_for_request(edit self) {
  has_copied_all = @stage is :copying
  @stage = :downloading
  if has_copied_all { @replace_earlier() }
}

// Takes the place of the drafts that needn't be kept, so that they don't pile up.
fn Draft.replace_earlier(edit self) {
  edit drafts = @drafts
  while drafts.count - 1 > drafts.kept_count {
    @file.sync()
    io.rename(drafts.newest(), drafts.path(drafts.count - 2))
    drafts.count -= 1
  }
}

// Until a resume makes a request, its draft only has copies, which may have filled the disk.
pub fn Draft.abandon(edit self) {
  if @drafts.are_resumed() and @stage is not :downloading {
    @drafts.remove_newest() catch _ {}
  }
}

// Makes this the output, and removes the other drafts.
pub fn Draft.finish(edit self) {
  @file.sync()
  io.rename(@drafts.newest(), @drafts.out, durable: false)
  @drafts.count -= 1

  // The output may have been an old file, and that's gone now, so it's too late to fail.
  {
    io.sync_parent(@drafts.out)
    @drafts.remove_all()
  } catch e {
    Log.line("the output is complete, but couldn't be tidied up: {e}")
  }
}
