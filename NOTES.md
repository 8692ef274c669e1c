# Notes

## Open questions about the spec
- **May the demo fetch a published file onto itself?** It may, as in `fetch x x`. I read "remove or
  write on its way" as the drafts. The output is only replaced at the end, by a checked copy.
- **Are limits needed in a format other than JSON or bytes?** A record with Sizes in TOML, YAML, CBOR
  or an SQL row doesn't compile, since reading it would break rule 14. Each such format needs a line
  like the one for JSON in cutting.stet.
- **Who does the reading and writing?** The spec names a server but no protocol. The package does
  no input or output: it says which range to read next, and the caller passes in the bytes.
- **How does the client learn the new version's chunk list?** The package can encode one as bytes,
  to be published beside the file. It's trusted as given, so signing it is up to the caller.

## Rules that must always hold
1. I get the same chunks however I feed my data in.
2. No chunk is too large, and only the last can be too small.
3. An insertion changes only the chunks near it, unless my data is so repetitive that it has no
   boundaries of its own, or I've used `may_drift` for a minimum of over half the average, or it has
   records of about one length that share some bytes. Those can shift every later boundary, with any
   limits.
4. The plan supplies every byte of the new file exactly once.
5. I don't download what I already hold in files cut with the target's limits, unless another
   request would cost me more.
6. A piece that fails its checksum never reaches my new file, wherever it came from, and no chunk is
   handed over twice, however my reads interleave or fail, and however often I go on.
7. A bad piece doesn't stop me while there's a good copy to be had, and when I'm told that the file
   is complete, it is. I'm only told that a chunk is unavailable once every held copy, its first
   place on the server, and its later places up to `max_attempts` of them have all failed. Once I've
   gone on, only its fresh tries at the server count.
8. A server that sends nothing gets no more than twice `max_attempts` requests in all. Going on never
   lifts this.
9. No byte of the server's file is in two requests that are under way at once.
10. If I end every read that I start, the download ends, and so it does each time that I go on.
11. No request is larger than `max_request_size`, unless it's for a single chunk.
12. A fetch by the demo that fails never costs me a file that I gave it to read.
13. However a resume by the demo fails or is killed, the same command again finds all that had been
    downloaded, give or take a chunk or so at each hole.
14. Limits that may drift are only accepted if I said so, or a manifest or saved bytes have them.
15. Every manifest that's been published still reads, and the same data and limits give the same one.
16. If I fill an unreadable stretch of a held file and read on, it costs only the held chunks that it
    touches. As with any missing chunks, rule 5 may then bridge a small gap beside them.

## Other rules
- The boundaries for given data and limits never change between versions, since published manifests
  depend on them. Nor do the default limits, or those that `Sizes.around` gives.
- The minimum size of a chunk is at least 64 bytes, which is the rolling hash's window.
- Limits that are out of order, or whose minimum is over half the average without `may_drift`, don't
  compile if they're constants, are an error in JSON, and otherwise panic.
- `may_drift` is part of `==` on Sizes, but only the three numbers are saved as bytes. So Sizes that
  said it needlessly read back from bytes without it. JSON always writes it.
- Data with no boundaries of its own, such as a pattern over and over, is cut at the maximum size.
  An insertion there shifts the cuts until the pattern ends.
- Empty data has no chunks, and its assembly is complete at once.
- Where several held files have a chunk, the first in the list is tried first.
- A missing chunk that the target repeats is fetched where it first occurs, even if a later
  occurrence would have saved a request. Its `max_attempts` tries go there too.
- A request for a later place is for that chunk alone, and is its one try there however it ends.
  What was left of the planned request is planned again, and needn't wait for that try.
- A later place that a request merely passes over is used if it's good. If it's bad, that isn't its
  try, and it still gets a request of its own in its turn.
- A gap that costs exactly as much as a request isn't bridged.
- A retry stays within the request that it comes from, even if the cap has room for more.
- With a cap, a bad held piece can move the cuts between requests, and so uncover held chunks that
  were to be bridged. Those are read before the first request too, one gap at a time.
- No read passes a request that waits for an overlapping one, even if that leaves connections idle.
- A retry is planned when it starts, so it leaves out what another request has brought by then.
- A chunk is given up when I ask for a read and its turn has come with no try left. If a read under
  way then brings it, reads start again at once.
- Only a byte that's accepted counts as sent by the server. While a request awaits the first, no read
  of a held file starts either.
- Even an empty push to an ended read is refused.
- A held chunk in a bridged gap is only read from its file if the server doesn't deliver it. If it
  came spoiled, that counts as one of the server's attempts. If it's bad in the file too, it's
  requested once the requests already planned have ended, even if it could have shared one of them.
- A held file that ends early loses the rest of that read. A request that ends early only counts as
  an attempt if it stops in its first chunk, so drops never end a download while each request gets
  a chunk through.
- A chunk that has had its attempts is still requested if it shares a request with an earlier one.
- Once `next` or `start_read` has failed with `Unavailable`, it keeps failing until I go on.
- I can't go on until one of them has failed, even if a chunk is given up and every read has ended.
- Going on plans all that's left as one, in the target's order, reads of held files included. So its
  requests aren't retries, and needn't stay within earlier ones. A bridged chunk that was bad in its
  file no longer waits for the others.
- A byte that the server sent before I went on still counts, so several requests can start at once.
- Once the demo has renamed its draft, the fetch has succeeded. If the folder can't then be synced,
  or another draft can't be removed, it says so and exits with 0.
- A resume also takes pieces from an output of the target's size, which stands in for a missing
  OUT.partial. So the same command still works after a resume has finished.
- A resume that fails before its first request removes its own draft.
- The demo fills a block of 256 KiB that it can't read as it copies. But an old file that can't be
  read as it's cut, which comes first, fails the fetch.
