# chunksync
chunksync is a Stet package for downloading a new version of a file when you already hold most of
it. It takes what it can from your old files, and fetches only the rest. The server only has to
serve byte ranges.

The publisher cuts the new file into *chunks*, and publishes their list, which is called a
*manifest*. The content decides where each chunk ends, so an insertion usually changes only the
chunks near it. The client cuts its old files in the same way, and an *assembly* then tells it what
to read from those *held* files and what to request, in order to make the new one, the *target*. The
assembly checks each piece by SHA-256, and plans again around bad ones.

The package does no input or output of its own, so it works with any disk and any HTTP client.

## Updating a file
Add the package to your project with `stet add PATH/TO/THIS/FOLDER local/chunksync`. Then put this
program in src/main.stet, and run it with `stet run src/main.stet`. Two lists of bytes stand in for
your old file and the server's new one.

```stet
import random

import local/chunksync { Assembly, Manifest }

fn main() {
  var rng = random.new(1)
  old_file = rng.bytes(1_000_000)
  new_file = concat([old_file[..500_000], "an insertion", old_file[500_000..]])

  // The publisher puts these bytes beside the new file.
  published = Manifest.of(new_file).encode()

  // The client cuts its old files with the same limits, or few of their chunks would match.
  target = Manifest.decode(published) else return Log.line("the manifest is invalid")
  var assembly = Assembly(target, [Manifest.of(old_file, target.sizes)])

  var output = List.filled(target.size(), u8(0))
  while assembly.next() is some(read) {
    bytes = match read.origin {
      :held(_) => old_file[read.at..read.at + read.size]
      :server => {
        Console.print("Range: {read.range_header()}")
        new_file[read.at..read.at + read.size]
      }
    }

    for piece in assembly.push(bytes) {
      for at in piece.offsets { output[at..at + piece.bytes.size].copy_from(piece.bytes) }
    }
  }

  Console.print("identical: {output == new_file}")
}
```

It makes one small request, and takes the rest of the million bytes from the old file:

```text
Range: bytes=497924-515380
identical: true
```

There are three things to know before you use it on real files.
- **Write to a new file, and rename it when `next` returns none.** Pieces come in any order, and a
  repeated chunk comes once, with all of its offsets.
- **Get the target's manifest over a channel that you trust.** The checksums are only as good as
  that.
- **[Measure your own data](#measure-your-own-data) before you publish.** In a file of records that
  have about one length and share some bytes, one insertion can cost the rest of the file.

## Trying the demo
demo/main.stet updates real files, with a local file standing in for the server. Run these commands
from this folder. They make a file, change one of its lines, and fetch the new version.

```sh
mkdir -p tmp/try
stet build demo/main.stet -o tmp/try/demo
cd tmp/try
seq 1 200000 > old.txt
sed 's/^100000$/a changed line/' old.txt > new.txt
./demo publish new.txt
./demo fetch new.txt out.txt old.txt
cmp new.txt out.txt && echo identical
```

After the build's own messages, they print:

```text
Range: bytes=588022-604071
Fetched 16,050 of 1,288,903 bytes.
identical
```

[The demo's files](#the-demos-files) says what else it writes, and how to resume a fetch.

## What you can rely on
Stet proves these things, for any data and any answers from the disk and the server:
- You get the same chunks however you feed the data in. None is too large, and only the last can be
  too small.
- The result of `plan` supplies every byte of the target exactly once. It only fetches missing
  chunks, and small gaps between them.
- An assembly only hands over pieces that pass their checksums, and never the same chunk twice. It
  only says that the target is complete once it has handed over every chunk.
- It only gives up on a chunk after every held copy, and all of its tries at the server, have
  failed. It can't keep asking for ever, unless you keep telling it to go on.

These things are only tested:
- In random data, an insertion or a deletion changes only the chunks near it.
- The boundaries and the saved bytes are the same as in earlier versions, and limits in JSON obey
  the same rules as in code.
- With no cap on a request's size, a plan's choice of requests is the cheapest.
- An assembly makes its reads in the order that this page gives, and stays fast when they fail.
- The demo works, and keeps your old files when it fails.

The proofs stop at the pieces that you're handed, so they don't cover writing your file. They also
rely on two different chunks never having the same SHA-256. The exact statements, and all that they
leave out, begin at [What's proved](#whats-proved).

## The calls
| Call | What it does |
|-|-|
| `Manifest.of(data, sizes)` | Cuts data that's in memory, and lists each chunk's offset, size and digest. |
| `Chunker(sizes)`, `push(data)`, `finish()` | The same for data that arrives in parts. It keeps none of the data. |
| `Sizes { min, average, max }`, `Sizes.around(average)` | Limits on a chunk's size. The default is 4, 16 and 64 KiB, and `around` keeps those proportions. |
| `sizes.normalized()` | The same limits as a manifest has them, with `may_drift` only if they need it. |
| `manifest.encode()`, `Manifest.decode(bytes)` | Writes and reads a manifest, at about 43 bytes a chunk. |
| `plan(target, held, request_cost, max_request_size)` | Returns the `steps` that make the target, with their `requests()` and `fetched_size()`. |
| `Assembly(target, held, Options { request_cost, max_attempts, max_request_size })` | Starts to carry out that plan. |
| `assembly.next()` | Ends the current read and returns the next, or none once the target is complete. |
| `assembly.push(bytes)` | Takes the read's bytes, in parts of any size, and returns the checked pieces to write. |
| `assembly.start_read()` | Starts a read without ending any. Returns `:read(id, read)`, `:wait` or `:complete`. |
| `assembly.push_to(id, bytes)` | The same as `push`, for that read. |
| `assembly.end_read(id)` | Ends that read, however much of it came. |
| `assembly.go_on()` | After `Unavailable`, gives what's left fresh tries. Returns whether the download will go on. |
| `assembly.plan()` | Returns the plan as it stands. |

## Limits on a chunk's size
**Keep `min` at half of `average` or less.** Above that, one insertion can shift every later
boundary, and cost you the rest of the file. So limits such as `Sizes { average: 4096 }`, whose
minimum is still 4096, are refused. Use `Sizes.around(4096)` instead.

If you do want such limits, as for the fixed blocks of a disk image, add `may_drift: true`. That's
only a permission, so you can give it with any limits, and it changes no manifest. A manifest's
`sizes.may_drift` is true just when its minimum is over half its average.

With any limits, very repetitive data may have no boundaries of its own. An insertion then shifts
the cuts until that data ends.

### Measure your own data
If your file has records of about one length that share some bytes, as a log may, one more record
can shift every later boundary. The shared bytes may offer a boundary in every record, so that each
chunk is the same number of records, and the old and the new cuts never meet again. That can happen
with any limits, the defaults included, and nothing warns of it.

So before you publish, measure a typical update under several limits. Here a log gains one line.

```stet
import codec
import random

import local/chunksync { Manifest, Sizes, plan }

fn main() {
  // Use two real versions of your own file.
  var rng = random.new(1)
  text = " INFO backup-agent/17.23 finished the nightly check of this object and found no errors\n"
  lines = List.filled_by(100_000, n => "{codec.hex(rng.bytes(64))} {n.zero_pad(5)}{text}")
  (old_file, new_file) = ((lines[..100] + lines[101..]).join(""), lines.join(""))

  for average in [4096, 8192, 16_384, 32_768, 65_536] {
    sizes = Sizes.around(average)
    target = Manifest.of(new_file, sizes)
    fetched = plan(target, [Manifest.of(old_file, sizes)]).fetched_size()
    Console.print("average {average}: fetches {fetched}, and a manifest of {target.encode().size}")
  }
}
```

```text
average 4096: fetches 22077915, and a manifest of 824826
average 8192: fetches 4717024, and a manifest of 413108
average 16384: fetches 22079020, and a manifest of 217106
average 32768: fetches 25418, and a manifest of 23788
average 65536: fetches 25418, and a manifest of 12125
```

Limits that suit one update may not suit the next, so try a few. **Changing the limits makes clients
cut their old files again,** since the manifests that they've kept no longer match.

### Keeping manifests between runs
A held manifest is only of much use if it was cut with the target's limits, and the publisher may
change those. **One with other limits is accepted without a warning,** and you may then download
nearly all of a file that you already hold. So compare the two manifests' `sizes` each time, and cut
the file again if they differ:

```stet
held = if kept.sizes == target.sizes { kept } else { Manifest.of(old_file, target.sizes) }
```

### Saving limits
Limits can be saved as JSON or as bytes, and in no other format.

In JSON, they obey the same rule as in code, and `may_drift` is a member like the others, which is
false if it's left out. So reading `{"average": 4096}` fails with an error, even if an earlier
version wrote it. Add `"may_drift": true` to such a file.

As bytes, only the three numbers are saved, and they read back with `may_drift` just when they need
it.

## Tuning the requests
`request_cost` is what one more request costs you, in bytes, which is about your round-trip time
times your bandwidth. A smaller gap between missing chunks is downloaded along with them. The
default is 64 KiB.

`max_request_size` caps a request, in bytes, so that several connections can share a download. It's
at least 1, and by default there's no cap. A request starts at a missing chunk, and takes in the
next one for as long as the gap is small and the whole still fits. So no chunk is split, and one
that's larger than the cap is requested alone. This simple rule isn't always the cheapest, since
other cuts might cost a little less. Reads of held files have no cap.

## When a read goes wrong
If a request fails or ends early, just call `next`. Any pause between tries is up to you. `push`
fails with `TooManyBytes` if it's given more than the read asked for.

### Bad pieces
The assembly looks for a good copy of a chunk in this order:
1. It reads each held copy, starting with the first file in your list. But a chunk in a small gap
   comes from the server first, since it's downloaded anyway.
2. It requests the chunk from the server, for `max_attempts` tries in all, which is 3 by default. A
   request that's dropped after its first chunk isn't counted as a try.
3. If the target repeats the chunk, it requests the later places, in order and once each, but no
   more than `max_attempts` of them.

If none is good, `next` fails with `Unavailable` for the chunk's first offset, and you can
[resume](#resuming).

### A held file that can't be read
If you end its read early, the file counts as having ended there. **You lose the rest of that
read,** which can be the rest of the file. So if only a stretch is unreadable, push zeros in its
place, and read on. That costs only the held chunks that the stretch touches, which are then missing
like any others. For 4 KiB near the start of 10 MB, it's a chunk or two, where ending the read costs
9.9 MB.

### A stale manifest
If the server's file has changed since its manifest was made, every piece of a request may be bad.
**That can cost `max_attempts` times the first request** before you get `Unavailable`. If you hold
nothing of a 100 MB file, that's 300 MB. A cap bounds the cost, so with a `max_request_size` of 1 MB
it's 3 MB.

### A connection that keeps dropping
Each retry starts its chunk again, so **a connection that never carries a whole chunk makes no
headway,** however often you go on. With the default limits, a response has to be able to bring 64
KiB.

## Resuming
After `Unavailable`, call `go_on`, and keep writing to the same file. Here the connection goes down
part of the way through.

```stet
import random

import local/chunksync { Assembly, Manifest, Options }

fn main() {
  var rng = random.new(1)
  new_file = rng.bytes(1_000_000)
  var assembly = Assembly(Manifest.of(new_file), [], Options { max_request_size: 100_000 })

  var output = List.filled(new_file.size, u8(0)), outages = 0
  loop {
    read = assembly.next() catch lost {
      // The server's copy may be bad for good, so don't go on for ever.
      outages += 1
      if outages > 5 or not assembly.go_on() { fail lost }
      Console.print("This is the place to wait for the connection: {lost}")
      continue
    } else break

    is_down = outages == 0 and read.at > 800_000
    if is_down { continue }
    for piece in assembly.push(new_file[read.at..read.at + read.size]) {
      for at in piece.offsets { output[at..at + piece.bytes.size].copy_from(piece.bytes) }
    }
  }

  Console.print("identical: {output == new_file}")
}
```

- **What it does.** Every chunk that hasn't been handed over gets its tries at the server afresh:
  `max_attempts` at its first place, and then its later places. What's left is planned again, and
  read from the earliest on. A held copy that failed isn't read again, and an ended read stays
  ended. If a chunk uses up its tries again, you get `Unavailable` again, and can go on again.
- **When it says no.** It only acts once `next` or `start_read` has failed with `Unavailable`. At
  any other time it returns false, and changes nothing.
- **A server that has never sent a byte** still gets no more than twice `max_attempts` requests in
  all, so `go_on` also says no if the fresh tries wouldn't fit in that. You can then go on only
  once, and not at all if the target repeats the chunk. Nothing has been downloaded, so start
  another assembly, which can write to the same file.
- **If you no longer have the assembly,** start another, write to another new file, and list the
  partial output first among the held files. Give the target's manifest as its manifest, and only
  its holes are sought elsewhere. Cutting it again loses a chunk or so at each hole, or all that
  follows one if the boundaries don't fall back into step. Keep the partial output until the
  download has succeeded, along with the new file of each try that fails, as the demo does.

## Several reads at once
You decide how many reads to have under way. Here there are up to eight, which take turns to bring
some bytes, as connections would.

```stet
import random

import local/chunksync { Assembly, Manifest, Options, Read, ReadId }

data Connection { id: ReadId, read: Read, received: Int = 0 }

fn main() {
  var rng = random.new(1)
  old_file = rng.bytes(1_000_000)
  new_file = concat([old_file[..500_000], rng.bytes(3_000_000), old_file[500_000..]])

  target = Manifest.of(new_file)
  options = Options { max_request_size: 256 * 1024 }
  var assembly = Assembly(target, [Manifest.of(old_file, target.sizes)], options)

  var output = List.filled(target.size(), u8(0)), connections = Deque<Connection>()
  loop {
    while connections.size < 8 and assembly.start_read() is :read(id, read) {
      if read.origin is :server { Console.print("{connections.size + 1} open: {read.range_header()}") }
      connections.push_back(Connection { id, read })
    }

    // It only says to wait while a read is under way, so with none, the file is complete.
    Connection { id, read, received } = connections.pop_front() else break

    file = if read.origin is :server { new_file[..] } else { old_file[..] }
    bytes = file[read.at + received..read.at + read.size].first_items(16 * 1024)
    for piece in assembly.push_to(id, bytes) {
      for at in piece.offsets { output[at..at + piece.bytes.size].copy_from(piece.bytes) }
    }

    // End a request that fails or times out in just the same way.
    if received + bytes.size == read.size {
      assembly.end_read(id)
    } else {
      connections.push_back(Connection { id, read, received: received + bytes.size })
    }
  }

  Console.print("identical: {output == new_file}")
}
```

- **End every read,** even if all its bytes have come. What it spoiled or didn't bring is only
  sought again after that, the earliest in the target first. `push_to` fails with `ReadEnded` for a
  read that has ended, and ending it again does nothing. An id only means something to the assembly
  that gave it.
- **After `:wait`,** ask again once a read has had bytes or has ended. The planned reads of held
  files all end before the first request starts. Until the server has sent a byte, there's only one
  request. A request that would overlap one under way waits for that to end, as do those behind it.
- **Giving up.** When a chunk has no try left, no more reads start. Those under way still hand over
  their pieces. Once they've all ended, `start_read` fails with `Unavailable`, unless one of them
  brought that chunk.
- **Don't mix in `next`.** It can't say to wait, so it ends every read that's under way.

## The demo's files
A fetch of out.txt writes to a draft, out.txt.partial, which gets the name out.txt once it's
complete. Fetches of one file take turns, by a lock on out.txt.lock, an empty file that's left
behind. The output may be one of the old files, or even the published one, since it's only replaced
at the end, by a checked copy. It keeps its mode. If it's a symbolic link, it becomes a plain file,
and **the file that the link led to keeps the old version.**

- **To resume a fetch that failed,** list out.txt.partial among the old files. A resume leaves that
  as it is, and writes to another draft, out.txt.resume1 or the next free number. However it fails
  or is killed, give the same command again, which finds all the drafts by itself. You need room for
  three copies of the file, and one more for each resume that's killed before its first request.
- **Those names are the demo's own.** A fetch that succeeds removes every draft, and one that isn't
  a resume does so as it starts. A fetch is refused if the published file or its list of chunks is
  one of its drafts, by any path or link.

On one core of a server, it cut a 5 GiB file in 9 s. After 320 small insertions, it made the new
version in 21 s and 160 MB of memory, cutting the old file included, and fetched 8 MB.

## What's proved
This section and the next two give the details behind [What you can rely on](#what-you-can-rely-on).

**Cutting**
- The manifest is the same however the data is fed in. Its chunks cover the data, and each has the
  SHA-256 of its bytes.
- No chunk is empty or over the maximum, and only the last can be under the minimum. A manifest
  that's encoded reads back the same.
- With `may_drift: true`, any limits that are in order, with a minimum of 64 or more, are accepted.
  The same data and the same three numbers give equal manifests, whether or not it was said. A
  manifest's `sizes.may_drift` is true just when its minimum is over half its average.
- An edit moves no boundary before it. Once the old and the new file have a boundary in common after
  the edit, all of their later ones match. **It isn't proved that they ever have one again.** That's
  only tested, on random data. In a file of records that share some text and have about the same
  length, one new record can shift every later boundary, even with the default limits.

**The result of `plan`**
- It supplies every byte of the target exactly once.
- A step that reuses bytes points at chunks with the target's checksums, in a held file's manifest
  or earlier in the target.
- It only fetches missing chunks, each where it first occurs, and small gaps between them. A small
  gap is one of under `request_cost` bytes.
- A request fits the cap, or is for one chunk. If the next missing chunk touches it or is a small
  gap away, the request takes that in too, unless it wouldn't fit.

**An assembly**

These hold whatever bytes you push, in whatever order you make the calls, however many reads are
under way, and however often you go on. What's said of `next` and `push` goes for `start_read` and
`push_to` too. A chunk's *places* are the offsets at which the target has it.

*Pieces*
- A piece is only handed over if it passes the checksum for each of its offsets. No chunk is handed
  over twice, and `next` only returns none once they all have been.
- `push` only fails if it's given more than the read has left, and `push_to` also if the read has
  ended. Then they change nothing, and nor does ending a read again.

*Requests*
- No byte of the server's file is in two requests that are under way at once.
- An ordinary request, or its retry, only has chunks that are still needed and have no held copy
  left to try, and small gaps between them. It fits the cap, or is for one chunk.
- If there's no cap and you only ever make one read at a time, such a request doesn't stop at a
  small gap. But a held chunk just before it may turn out bad later, and then gets another request.
- The only other kind of request is for one needed chunk, at one of its first `max_attempts` later
  places. It's only made once the chunk has had its attempts, and has failed at every earlier place.
- Until the server has sent a byte, a request only starts when no other read is under way. A server
  that sends nothing gets no more than twice `max_attempts` requests in all.

*An unreadable stretch*
- If you push any bytes in place of one stretch of a held file, and the right ones for all else
  that's held, the stretch costs only the held chunks that it touches. That is, each chunk that's
  requested has no held copy clear of the stretch, or is in a small gap between two that have none.
  This one is proved just for a loop of `next` and `push` that doesn't go on.

*Giving up*
- `next` only fails with `Unavailable`, which gives a chunk's first offset, after all of these:
  - Every held copy of the chunk has failed. A copy fails if it comes spoiled, or if you end its
    read before it has come, so a good copy can fail.
  - The server has failed `max_attempts` times at the chunk's first place. It fails when a request
    brings the chunk spoiled, or begins with the chunk and stops before its end.
  - The server has failed at each of the chunk's first `max_attempts` later places.
- So if you answer each read in full, from files that don't change, it only fails if some chunk is
  damaged or absent in all of those copies and places.
- After `Unavailable`, `next` keeps failing for that chunk until you go on.

*Going on*
- `go_on` says yes just when `next` has failed and you haven't gone on since, with one exception. If
  the server has sent nothing, the chunk's fresh tries must also fit the limit on requests above.
- A no changes nothing. After a yes, what was handed over stays so, and an ended read stays ended.
- After a yes, the server's earlier failures don't count toward `Unavailable`, or toward trying a
  later place.

*Ending*
- `start_read` only says to wait while a read is under way. It only says that it's complete, or
  fails, when none is.
- There's at most one read for each chunk of the held files, plus `max_attempts` for each chunk of
  the target. That count starts again when you go on.
- None of these calls runs for ever. So the download ends, if you end each read that you start and
  don't go on for ever.

**Bad input.** No manifest or response can put an index out of range, or overflow an offset or a
size, in this package's own code. The proof doesn't cover Stet's libraries, one of which parses a
manifest's bytes for `decode`.

**What all the proofs leave out**
- They speak of checksums, so they rely on two different chunks never having the same SHA-256.
- They take the rolling hash, its table and its threshold as the code has them.
- They say nothing of a call that panics. The next section lists the checks that can.
- They stop at the pieces that `push` returns, and don't cover writing those to a file.

## What's checked at run time
- A decoded manifest's chunks are adjacent and within its limits, or `decode` returns none.
- Limits that aren't constants are checked as they're made, and bad ones panic. So does feeding a
  Chunker more than 2^56 bytes.
- Limits in JSON are checked as they're read, and bad ones make the reading fail.
- Planning a request checks that its first chunk is missing. Only a bug could make that panic.

## What's only tested
- On random data, with limits that don't need `may_drift`, the boundaries fall back into step within
  a few chunks of an insertion or a deletion. Chunks are near the average size.
- The boundaries and the hash's table match a separate implementation's, a manifest from the first
  version still reads and matches its data, and the defaults are as they're given above.
- JSON accepts just the limits that code does, and those that it writes read back equal. Manifests
  and limits that an earlier version saved as bytes still read, and are written the same.
- With no cap, no other way of fetching the first occurrence of each missing chunk costs less than
  the plan's. That's compared with trying every way, on small files.
- A `repeat` step's source ends before the step begins, so it can be copied in one go.
- An assembly makes the plan's requests, reads held files first and in the order given, and starts
  no request at a chunk's first place once that has had its attempts. No later place gets two
  requests of its own, unless it has gone on in between.
- With a cap or several reads at once, it makes the same reads as a plain model, in the same order,
  and says to wait at the same times. That covers where a request stops, the order of retries, and
  that no read starts once a chunk is given up. It also covers the reads after going on: their
  order, and that none is of a held copy that has failed.
- Damaged files, spoiled pieces, dropped requests, a cap and up to 100,000 reads under way don't
  make an assembly's time grow noticeably faster than its target. Nor does going on again and again,
  with one read at a time. With several, each `go_on` can cost a pass over the target's chunks.
- A stale manifest, and a connection that never carries a whole chunk, cost what's said above.
- `assembly.plan()` is proved to cover the target, but its sources are only tested. So are
  `range_header` and the demo.

## Working on the package
Run `stet test` as you work. A change has to pass `stet prove --thorough`, and then
`stet test --thorough --scripts`.

| Where | What's there |
|-|-|
| chunksync.stet | All that callers can import. The modules beside it are private. |
| proofs/ | A module's lemmas, which its own claims need. |
| proved.stet, laws/ | Proved laws about several calls, such as a whole download. |
| NAME.tests | Tests of the module NAME.stet, which can see its private names. |
| tests/ | Tests that use the package as a caller does, with a file for each topic. |
| samples.tests, world.tests | The sample data, and the faulty disk and server, that those tests share. |
| test/ | Scripts, which only run with `--scripts`. They try large inputs, timing, the built demo and this page's examples. |
| NOTES.md | The rules that a change has to keep. |
