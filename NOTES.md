# Notes

## Open questions about the spec
- **Who does the reading and writing?** The spec names a server but no protocol. The package does
  no input or output: it says which range to read next, and the caller passes in the bytes.
- **How does the client learn the new version's chunk list?** The package can encode one as bytes,
  to be published beside the file. It's trusted as given, so signing it is up to the caller.
- **What if the server's own bytes keep failing their checksum?** There's nowhere else to get them,
  so the assembly fails after a number of attempts that the caller chooses.

## Rules that must always hold
1. I get the same chunks however I feed my data in.
2. No chunk is too large, and only the last can be too small.
3. An insertion changes only the chunks near it.
4. The plan supplies every byte of the new file exactly once.
5. I don't download what I already hold, unless another request would cost me more.
6. A piece that fails its checksum never reaches my new file.
7. A bad piece doesn't stop me while there's a good copy to be had, and when I'm told that the file
   is complete, it is.
