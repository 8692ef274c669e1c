# Reviews

## 2027-01-07, of ed5d7ad

### Bug: one inserted line can cost the rest of the file, with the default limits
This makes a log of 100,000 different lines, and an old version that lacks line 101:

```python
import hashlib
text = " INFO backup-agent/17.23 finished the nightly check of this object and found no errors\n"
lines = [f"{hashlib.sha512(b'%d' % i).hexdigest()} {i:05}{text}" for i in range(100_000)]
open("new.bin", "w").write("".join(lines))
open("old.bin", "w").write("".join(lines[:100] + lines[101:]))
```

Then run `tmp/demo publish new.bin` and `tmp/demo fetch new.bin out.bin old.bin`.

- **The right answer** is to fetch a few chunks. SPEC.md and rule 3 say that an insertion changes
  only the chunks near it. With `17.24` in place of `17.23`, it fetches 18,943 bytes.
- **What it did:** `Fetched 22,079,020 of 22,100,000 bytes`, with no warning. The output was right.
- **Neither of rule 3's exceptions applies.** There's no `may_drift`, and the data has boundaries of
  its own: of its 5,263 chunks, the largest is 4,301 bytes, far under the maximum.
- **How common it is:** I searched for that text, but it isn't rare. I made files of 1,024-byte
  records, each with random bytes and then a part that they all share. One more record cost over 90%
  of the file for 9 of 1,000 random shared parts of 128 bytes, and for 36 of 1,000 of 512 bytes.

The owner has ruled that published boundaries never move, so whoever takes this should know that.

### For the owner to decide
README.md or NOTES.md names each of these, so they aren't counted as bugs.
- **One unreadable block loses the rest of a held file's read.** I held all of a 100 MB target, and
  couldn't read 4 KiB at offset 1,000,000. Calling `next`, as README.md says to, fetched 99,009,361
  bytes. Pushing zeros for that block and reading on fetched 15,075. README.md doesn't suggest that.
- **An outage before the server's first byte can't be waited out.** With the defaults, `go_on` said
  yes once and then no. For a target that starts with 200,000 zeros, as a disk image may, it said no
  the first time. The ticket says that I can always go on again. This is the first question in
  NOTES.md. A new assembly has to copy everything that's held once more.
- **An id from an earlier assembly can act on a new one,** which README.md tells me to start in that
  case. Ending the old assembly's first read, as a late timeout would, ended the new one's, and its
  good bytes were refused. That costs a try, but no wrong byte is handed over.
- **The demo destroys a published file that has its draft's name.** `fetch x.partial x` left
  x.partial empty, and then failed.

### Tried, with nothing found
- 300,000 random downloads through the package as a dependency, checked against the real bytes. They
  had chunks of mixed sizes, repeats, up to four held files, damaged and short files, caps, dropped
  requests, up to six reads at once, and `go_on`. Each that completed wrote every byte once and
  rightly, and none gave up on a good copy within reach once the connection had recovered.
- Every one-byte change to three manifests, 2 million random edits, and long junk tails. There was
  no panic, and no edit lost a chunk from the list. A manifest of 5 million chunks read back in 0.5 s.
- Going on with several reads, which README.md says can be slow: 27 ms each, at a million chunks.
- The demo with an empty file, the same old file twice, links, a pipe, a folder, a published file
  cut short and then resumed, one that had grown, a cut manifest, and four fetches at once.
