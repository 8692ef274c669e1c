// Laws about several calls. This file is only here for its proofs, and users can't import it.

import ./cutting { Sizes }
import ./manifest { Chunker, Manifest }

// The manifest is the same however the data is fed in.
pub fn feed_in_parts(data: [u8], part_sizes: [Size], sizes: Sizes) -> Manifest {
  claim result == Manifest.of(data, sizes)

  var chunker = Chunker(sizes), at = 0
  for size in part_sizes {
    invariant 0 <= at <= data.size and chunker.sizes() == sizes and chunker.fed() == data[..at]

    end = min(at + size, data.size)
    chunker.push(data[at..end])
    at = end
  }

  chunker.push(data[at..])
  chunker.finish()
}
