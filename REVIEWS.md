# Reviews

## 2027-01-07, of ed5d7ad

### Bug: one inserted line can cost the rest of the file, with the default limits
This makes a log of 100,000 different lines, and an old version that lacks line 101:

```python
import hashlib
text = " INFO backup-agent/17.23 finished the nightly check of this object and found no errors\n"
lines = [f"{hashlib.sha512(b'%d' % i).hexdigest()} {i:05}{text}" for i in range(100_000)]
open("new.bin", "w").write("".join(lines))
open("old.bin", "w").write("".join(lines[:100] + lines[101:]))
```

Then run `tmp/demo publish new.bin` and `tmp/demo fetch new.bin out.bin old.bin`.

- **The right answer** is to fetch a few chunks. SPEC.md and rule 3 say that an insertion changes
  only the chunks near it. With `17.24` in place of `17.23`, it fetches 18,943 bytes.
- **What it did:** `Fetched 22,079,020 of 22,100,000 bytes`, with no warning. The output was right.
- **Neither of rule 3's exceptions applies.** There's no `may_drift`, and the data has boundaries of
  its own: of its 5,263 chunks, the largest is 4,301 bytes, far under the maximum.
- **How common it is:** I searched for that text, but it isn't rare. I made files of 1,024-byte
  records, each with random bytes and then a part that they all share. One more record cost over 90%
  of the file for 9 of 1,000 random shared parts of 128 bytes, and for 36 of 1,000 of 512 bytes.

The owner has ruled that published boundaries never move, so whoever takes this should know that.

### For the owner to decide
README.md or NOTES.md names each of these, so they aren't counted as bugs.
- **One unreadable block loses the rest of a held file's read.** I held all of a 100 MB target, and
  couldn't read 4 KiB at offset 1,000,000. Calling `next`, as README.md says to, fetched 99,009,361
  bytes. Pushing zeros for that block and reading on fetched 15,075. README.md doesn't suggest that.
- **An outage before the server's first byte can't be waited out.** With the defaults, `go_on` said
  yes once and then no. For a target that starts with 200,000 zeros, as a disk image may, it said no
  the first time. The ticket says that I can always go on again. This is the first question in
  NOTES.md. A new assembly has to copy everything that's held once more.
- **An id from an earlier assembly can act on a new one,** which README.md tells me to start in that
  case. Ending the old assembly's first read, as a late timeout would, ended the new one's, and its
  good bytes were refused. That costs a try, but no wrong byte is handed over.
- **The demo destroys a published file that has its draft's name.** `fetch x.partial x` left
  x.partial empty, and then failed.

### Tried, with nothing found
- 300,000 random downloads through the package as a dependency, checked against the real bytes. They
  had chunks of mixed sizes, repeats, up to four held files, damaged and short files, caps, dropped
  requests, up to six reads at once, and `go_on`. Each that completed wrote every byte once and
  rightly, and none gave up on a good copy within reach once the connection had recovered.
- Every one-byte change to three manifests, 2 million random edits, and long junk tails. There was
  no panic, and no edit lost a chunk from the list. A manifest of 5 million chunks read back in 0.5 s.
- Going on with several reads, which README.md says can be slow: 27 ms each, at a million chunks.
- The demo with an empty file, the same old file twice, links, a pipe, a folder, a published file
  cut short and then resumed, one that had grown, a cut manifest, and four fetches at once.

## 2027-01-07, a second review, of 809105e
The code hasn't changed since the review above, so its bug is still open.

### Bug 1: limits that need `may_drift` are accepted without it from a settings file
```stet
import json { Json }
import random

import local/chunksync { Manifest, Sizes, plan }

data Settings is Json { sizes: Sizes }

fn main() {
  sizes = json.decode_strict<Settings>(`{"sizes": {"average": 4096}}`).sizes
  var rng = random.new(1)
  before = rng.bytes(1_000_000)
  after = concat([before[..1000], "!", before[1000..]])
  fetched = plan(Manifest.of(after, sizes), [Manifest.of(before, sizes)]).fetched_size()
  Console.print("{sizes} fetches {fetched}")
}
```

- **The right answer** is to refuse those limits. README.md gives these very ones as its example of
  what's refused, and rule 3 only excuses them if I've used `may_drift`. Made in code, they panic.
  With the limits of `Sizes.around(4096)`, this insertion costs 3,512 bytes.
- **What it did:** `Sizes { min: 4096, average: 4096, max: 65536, may_drift: true } fetches 1000001`.
  It gave itself the permission, and one inserted byte cost the whole file, with no warning.
- **The file can't say otherwise.** With `"may_drift": false` added, `json.decode` still returns
  `may_drift: true`. `json.decode_strict` refuses that name, whether it's true or false.

NOTES.md says that only the three numbers are ever saved, but not that reading them lifts the
refusal. The ticket in c2173f1 says that the owner's program reads its limits from a settings file,
and that such limits "are still refused without the permission". It also says that a manifest with
such limits reads back equal.

### Bug 2: a resumed fetch that's interrupted loses the earlier download, in the demo
```bash
head -c 100000000 /dev/urandom > whole.bin
cp whole.bin new.bin && tmp/demo publish new.bin
truncate -s 99000000 new.bin
tmp/demo fetch new.bin out.bin  # This fails, with 98.8 MB in out.bin.partial.
cp whole.bin new.bin
(trap '' XFSZ; ulimit -f 1000; tmp/demo fetch new.bin out.bin out.bin.partial)
tmp/demo fetch new.bin out.bin out.bin.partial
```

The `ulimit` makes a write fail, and stands in for a full disk.

- **The right answer** is for the last fetch to need about 1.2 MB, as it does without the failed
  resume. README.md says to resume in this way, and a resume that fails shouldn't destroy the
  download that it was given. README.md does say that the draft's name is replaced, but then offers
  that same file as an old one, with no warning.
- **What it did:** the failed resume left just 1 MB in out.bin.partial, and the last fetch said
  `Fetched 98,990,814 of 100,000,000 bytes`. SIGINT, as from Ctrl-C, 5 MB into the resume's copying
  did the same: the next fetch needed 94,911,442 bytes. The script's final output was right.

### For the owner to decide
These aren't counted as bugs. The first two follow from rules in README.md or NOTES.md.
- **A stale manifest costs three whole downloads.** I held nothing, and the server's 100 MB file had
  gained a byte at its start since its manifest was made. With the defaults, the assembly took in
  300,000,000 bytes and handed over no piece before it said `Unavailable`. With a cap of 1 MB it took
  in 3 MB.
- **A connection that never carries a whole chunk makes no headway,** since each retry starts the
  chunk again. With every response cut off at 60,000 bytes and the default limits, a 100 MB download
  stuck at offset 165,952, through 100 calls of `go_on`. Cut off at 65,536 bytes, it finished.
- **The demo replaces an output that's a symbolic link** with a plain file, and reports success. The
  file that the link led to keeps the old version.

### Tried, with nothing found
- 6,000 generated downloads, each timed at 4,000 and at 40,000 chunks, in search of quadratic time.
  They mixed repeated, reversed and interleaved chunks, up to three damaged held files, spoiled and
  dropped requests, caps, any number of reads at once, and `go_on` with one read at a time. Every
  output was right, and the slowest took 0.3 s.
- A single chunk of over 4 GiB, whose digest matched `sha256sum`'s. A manifest of 106 million chunks,
  which took 4.4 GB and read back. Plans for a million digests that differ in just three bytes.
- Handmade manifests of 2^56 bytes, with every option at 2^56. Those with a byte more, a gap, an
  overlap, or a chunk that's empty, too small or too large were refused, both by `Manifest.decode`
  and by `bytes.try_decode<Manifest>`. So were `Options` in JSON that are out of range.
- The package in a caller's own test, and in JavaScript and WebAssembly builds. Both builds updated a
  10 MB file, and gave the same manifest as the native one, byte for byte.
- The demo with names that have newlines, escapes or bytes that aren't UTF-8, with paths through
  linked folders, and with manifests that are empty, all zeros, or two joined together.
