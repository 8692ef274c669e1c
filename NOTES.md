# Notes

## Rules that must always hold
1. I get the same chunks however I feed my data in.
2. No chunk is too large, and only the last can be too small.
3. An insertion changes only the chunks near it, unless my data is so repetitive that it has no
   boundaries of its own, or I've used `may_drift` for a minimum of over half the average, or it has
   records of about one length that share some bytes. Those can shift every later boundary, with any
   limits.
4. The plan supplies every byte of the new file exactly once.
5. I don't download what I already hold in files cut with the target's limits, unless another
   request would cost me more. If I fill an unreadable stretch of one and read on, only the chunks
   that it touches stop counting as held.
6. A piece that fails its checksum never reaches my new file, wherever it came from, and no chunk is
   handed over twice, however my reads interleave or fail, and however often I go on.
7. A bad piece doesn't stop me while there's a good copy to be had, and when I'm told that the file
   is complete, it is. I'm only told that a chunk is unavailable once every held copy, its first
   place on the server, and its later places up to `max_attempts` of them have all failed. Once I've
   gone on, only its fresh tries at the server count.
8. A server that sends nothing gets no more than twice `max_attempts` requests in all, however often
   I go on.
9. No byte of the server's file is in two requests that are under way at once.
10. If I end every read that I start, the download ends, and so it does each time that I go on.
11. No request is larger than `max_request_size`, unless it's for a single chunk.
12. A fetch by the demo that fails never costs me a file that I gave it to read. However a resume
    fails or is killed, the same command again finds all that had been downloaded, give or take a
    chunk or so at each hole.
13. Limits that may drift are only accepted if I said so, or a manifest or saved bytes have them.
14. Every manifest that's been published still reads, and the same data and limits give the same one
    in every version. The default limits never change, and nor do those that `Sizes.around` gives.

## Other rules
**Limits and cutting**
- The minimum size of a chunk is at least 64 bytes, which is the rolling hash's window.
- Bad limits that are constants don't compile.
- `may_drift` is part of `==` on Sizes. JSON always writes it, and refuses a null for it.
- Data with no boundaries of its own, such as a pattern over and over, is cut at the maximum size.
- Empty data has no chunks, and its assembly is complete at once.

**Requests**
- A missing chunk that the target repeats is fetched at its first place, even if a later one would
  have saved a request.
- A chunk's one try at a later place is a request of its own, however that ends. What was left of the
  planned request is planned again, and needn't wait for it. A request that merely passes over a
  later place uses it if it's good, but isn't that try.
- A retry stays within the request that it comes from, even if the cap has room for more. It's
  planned when it starts, so it leaves out what another request has brought by then.
- A chunk that has had its attempts is still requested if it shares a request with an earlier one.
- With a cap, a bad held piece can move the cuts between requests, and so uncover held chunks that
  were to be bridged. Those are read before the first request too, one gap at a time.
- A held chunk in a bridged gap is only read from its file if the server doesn't deliver it. If it
  came spoiled, that counts as one of the server's attempts. If it's bad in the file too, it's
  requested once the requests already planned have ended, even if it could have shared one of them.
- Only a byte that's accepted counts as sent by the server, and it still counts after I go on. While
  a request awaits the first, no read of a held file starts either.
- Even an empty push to an ended read is refused.

**Giving up and going on**
- A chunk is given up when I ask for a read and its turn has come with no try left. If a read under
  way then brings it, reads start again at once.
- Going on plans all that's left as one, reads of held files included. So its requests aren't
  retries, and needn't stay within earlier ones. A bridged chunk that was bad in its file no longer
  waits for the others.

**The demo**
- Once it has renamed its draft, the fetch has succeeded. If the folder can't then be synced, or
  another draft can't be removed, it says so and exits with 0.
- A resume also takes pieces from an output of the target's size, which stands in for a missing
  OUT.partial. So the same command still works after a resume has finished.
- A resume that fails before its first request removes its own draft.
- It fills a block of 256 KiB that it can't read as it copies. But an old file that can't be read as
  it's cut, which comes first, fails the fetch.
