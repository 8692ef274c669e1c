// What an assembly has asked for, and what it was given. This is only for claims, and isn't stored.

import ./interface { Read, ReadId }
import ./manifest { Chunk, Manifest }

// A read that was started, and all the bytes that have been pushed for it.
pub spec data Exchange { id: ReadId, read: Read, bytes: List<u8>, has_ended: Bool }

pub spec fn Exchange.is_overfilled_by(self, more: [u8]) -> Bool {
  @bytes.size + more.size > @read.size
}

// Whether the bytes from this offset in the origin have come, and pass the chunk's checksum.
pub spec fn Exchange.delivers(self, at: Int, chunk: Chunk) -> Bool {
  start = at - @read.at
  0 <= start
    and start + chunk.size <= @bytes.size
    and chunk.is_checksum_of(@bytes[start..start + chunk.size])
}

// Whether the read took in the chunk at this offset in the origin, and didn't deliver it: either it
// came spoiled, or the read ended without it.
pub spec fn Exchange.misses(self, at: Int, chunk: Chunk) -> Bool {
  @read.at <= at
    and at + chunk.size <= @read.at + @read.size
    and (@has_ended or at + chunk.size <= @read.at + @bytes.size)
    and not @delivers(at, chunk)
}

// Whether the chunk came whole but spoiled, or a request that began with it didn't deliver it. A
// request that's dropped further on has only shown how much the connection will carry.
pub spec fn Exchange.is_failed_attempt(self, chunk: Chunk) -> Bool {
  @read.origin is :server
    and @misses(chunk.at, chunk)
    and (chunk.end() <= @read.at + @bytes.size or chunk.at == @read.at)
}

pub spec fn failed_attempts(exchanges: [Exchange], chunk: Chunk) -> Int {
  exchanges.count(exchange => exchange.is_failed_attempt(chunk))
}

// Whether this copy of the chunk has been asked for, and didn't come intact.
pub spec fn has_failed(exchanges: [Exchange], file: Int, at: Int, chunk: Chunk) -> Bool {
  any exchange in exchanges {
    exchange.read.origin is :held(asked) and asked == file and exchange.misses(at, chunk)
  }
}

pub spec fn every_copy_has_failed(exchanges: [Exchange], held: [Manifest], chunk: Chunk) -> Bool {
  every file, manifest in held {
    every listed in manifest.chunks {
      if listed.is_like(chunk) { has_failed(exchanges, file, listed.at, chunk) }
    }
  }
}

// Whether the server has failed to deliver the chunk at each of its first `count` places, or at all
// of them if it has fewer.
pub spec fn places_have_failed(
  exchanges: [Exchange],
  target: Manifest,
  chunk: Chunk,
  count: Int,
) -> Bool {
  every position, place in target.places_of(chunk) {
    if position < count { failed_attempts(exchanges, place) > 0 }
  }
}

pub spec fn count_requests(exchanges: [Exchange]) -> Int {
  exchanges.count(exchange => exchange.read.origin is :server)
}

pub spec fn server_sent_nothing(exchanges: [Exchange]) -> Bool {
  every exchange in exchanges {
    if exchange.read.origin is :server { exchange.bytes.size == 0 }
  }
}

pub spec fn is_under_way(exchanges: [Exchange], id: ReadId) -> Bool {
  exchanges.get(id.number) is some(exchange) and exchange.id == id and not exchange.has_ended
}

pub spec fn have_all_ended(exchanges: [Exchange]) -> Bool {
  every exchange in exchanges { exchange.has_ended }
}

// Whether no byte of the server's file is in two requests that are under way.
pub spec fn are_requests_disjoint(exchanges: [Exchange]) -> Bool {
  every later, one in exchanges {
    every earlier in 0..later {
      other = exchanges[earlier]
      if one.is_open_request() and other.is_open_request() {
        one.read.at + one.read.size <= other.read.at
          or other.read.at + other.read.size <= one.read.at
      }
    }
  }
}

pub spec fn Exchange.is_open_request(self) -> Bool { @read.origin is :server and not @has_ended }

// Whether the two lists differ only in that this read has had these bytes, and may have ended.
pub spec fn has_advanced(
  exchanges: [Exchange],
  before: [Exchange],
  id: ReadId,
  bytes: [u8],
  has_ended: Bool,
) -> Bool {
  exchanges.size == before.size and every number, earlier in before {
    exchanges[number]
      == if number == id.number {
        Exchange { ..earlier, bytes: earlier.bytes + bytes, has_ended }
      } else {
        earlier
      }
  }
}

// Whether the exchanges start with the earlier list's reads, each with the bytes that it had then.
pub spec fn keeps_reads(exchanges: [Exchange], before: [Exchange]) -> Bool {
  exchanges.size >= before.size and every number, earlier in before {
    exchanges[number].read == earlier.read and exchanges[number].bytes == earlier.bytes
  }
}
