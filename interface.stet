// What a caller and an assembly pass to each other.

import ./planning { RequestSize, default_request_cost }

pub data Options {
  request_cost: Size = default_request_cost,  // A gap of fewer bytes than this is bridged.

  // The server gets this many tries at a chunk's first place, and then one try at each of up to
  // this many of its later places.
  max_attempts: Size where it > 0 = 3,

  // No request is larger than this, unless it's for a single chunk.
  max_request_size: RequestSize? = none,
}

// One of the held files, by its position in the list of their manifests, or the server's file.
pub type Origin = held(file: Size) | server

// Asks the caller for `size` bytes, starting at the offset `at` in the origin.
pub data Read { origin: Origin, at: Size, size: Size } where size > 0

// The value for an HTTP Range header, in which the last offset is inclusive.
pub fn Read.range_header(self) -> Text { "bytes={@at}-{@at + @size - 1}" }

// Stands for one read of one assembly. A retry gets a new one, even if it has the same range.
pub type ReadId { internal first: Size, internal number: Size }

pub ReadId is Equal

// What the caller should do next. It's only `wait` while some read is under way.
pub type Turn = read(id: ReadId, read: Read) | wait | complete

// No held file has a good copy of this chunk of the target, and the server has had all its
// attempts.
pub data Unavailable { at: Size, size: Size }

Unavailable is Shown {
  fn text(self) -> Text {
    "the server sent no good copy of the {@size} bytes at offset {@at} within max_attempts"
  }
}

// More bytes were pushed than the read asked for, as happens if a server ignores the range.
pub data TooManyBytes { pushed: Size, expected: Size }

TooManyBytes is Shown {
  fn text(self) -> Text {
    "{@pushed} bytes came, but the read had only {@expected} left"
  }
}

// Bytes came for a read that had been ended, as they may from a connection that timed out.
pub data ReadEnded {}

ReadEnded is Shown {
  fn text(self) -> Text { "bytes came for a read that had already ended" }
}
