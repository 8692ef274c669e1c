// Laws about several calls. This file is only here for its proofs, and users can't import it.

import ./chunksync { plan }
import ./cutting { Sizes }
import ./manifest { Chunker, Manifest }
import ./planning { suppliers }

// The manifest is the same however the data is fed in.
pub fn feed_in_parts(data: [u8], part_sizes: [Size], sizes: Sizes) -> Manifest {
  claim result == Manifest.of(data, sizes)

  var chunker = Chunker(sizes), at = 0
  for size in part_sizes {
    invariant 0 <= at <= data.size and chunker.sizes() == sizes and chunker.fed() == data[..at]

    end = min(at + size, data.size)
    chunker.push(data[at..end])
    at = end
  }

  chunker.push(data[at..])
  chunker.finish()
}

// The plan supplies every byte of the target exactly once, and none outside it.
pub proof fn each_byte_once(target: Manifest, held: [Manifest], request_cost: Size, offset: Int) {
  claim if plan(target, held, request_cost) returns chosen {
    suppliers(chosen.steps, offset) == if 0 <= offset < target.size() { 1 } else { 0 }
  } by {
    if plan(target, held, request_cost) returns chosen {
      chosen.supplies_each_byte_once(target.size(), offset)
    }
  }
}
