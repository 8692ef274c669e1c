// Laws about several calls. This file is only here for its proofs, and users can't import it.

import ./assembly { Assembly }
import ./chunksync { plan }
import ./cutting { scan_keeps_earlier, scan_starts_afresh }
import ./exchanges { Exchange, every_copy_has_failed, is_under_way, places_have_failed }
import ./interface { Options, Origin, Read, ReadEnded, ReadId, TooManyBytes, Unavailable }
import ./inventory { Piece, most_tries, times_handed_over }
import ./manifest { Chunk, Chunker, Manifest }
import ./planning { suppliers }
import ./sizes { Sizes }

// The manifest is the same however the data is fed in.
pub fn feed_in_parts(data: [u8], part_sizes: [Size], sizes: Sizes) -> Manifest {
  claim result == Manifest.of(data, sizes)

  var chunker = Chunker(sizes), at = 0
  for size in part_sizes {
    invariant 0 <= at <= data.size
      and chunker.sizes() == sizes.normalized()
      and chunker.fed() == data[..at]

    end = min(at + size, data.size)
    chunker.push(data[at..end])
    at = end
  }

  chunker.push(data[at..])
  chunker.finish()
}

// Two files that start alike are cut alike until they differ, so an edit moves no earlier boundary.
pub proof fn earlier_cuts_stay(one: [u8], other: [u8], sizes: Sizes, offset: Size) {
  require offset < min(one.size, other.size) and one[..offset] == other[..offset]
  claim Manifest.of(one, sizes).is_cut_at(offset)
      == Manifest.of(other, sizes).is_cut_at(offset) by {
    scan_keeps_earlier(sizes.normalized(), one[..offset], one[offset..], offset)
    scan_keeps_earlier(sizes.normalized(), other[..offset], other[offset..], offset)
  }
}

// Once two files are both cut where they have the same bytes left, all their later cuts match.
pub proof fn later_cuts_stay(one: [u8], other: [u8], sizes: Sizes, left: Size, later: Size) {
  require later < left <= min(one.size, other.size)
  require one[one.size - left..] == other[other.size - left..]

  spec (at, other_at) = (one.size - left, other.size - left)

  claim if Manifest.of(one, sizes).is_cut_at(at) and Manifest.of(other, sizes).is_cut_at(other_at) {
    Manifest.of(one, sizes).is_cut_at(at + later)
      == Manifest.of(other, sizes).is_cut_at(other_at + later)
  } by {
    scan_keeps_earlier(sizes.normalized(), one[..at], one[at..], at)
    scan_keeps_earlier(sizes.normalized(), other[..other_at], other[other_at..], other_at)
    if later > 0 {
      scan_starts_afresh(sizes.normalized(), one[..at], one[at..], later)
      scan_starts_afresh(sizes.normalized(), other[..other_at], other[other_at..], later)
    }
  }
}

// A minimum of over half the average can't be chosen by accident.
pub proof fn drift_is_declared(sizes: Sizes) {
  claim sizes.may_drift or 2 * sizes.min <= sizes.average
}

// With the permission, any limits that are in order will do.
pub fn allow_any_limits(min: Size, average: Size, max: Size) -> Sizes {
  require 64 <= min <= average <= max
  claim never panics

  Sizes { min, average, max, may_drift: true }
}

// Only the three numbers decide what a manifest is, and so what it encodes to.
pub proof fn permission_changes_nothing(data: [u8], one: Sizes, other: Sizes) {
  require one.min == other.min and one.average == other.average and one.max == other.max
  claim Manifest.of(data, one) == Manifest.of(data, other)
}

// A manifest says whether its limits do drift, and not whether they were allowed to.
pub proof fn manifest_shows_drift(manifest: Manifest) {
  claim manifest.sizes.may_drift == (2 * manifest.sizes.min > manifest.sizes.average)
}

// The plan supplies every byte of the target exactly once, and none outside it.
pub proof fn each_byte_once(target: Manifest, held: [Manifest], request_cost: Size, offset: Int) {
  claim if plan(target, held, request_cost) returns chosen {
    suppliers(chosen.steps, offset) == if 0 <= offset < target.size() { 1 } else { 0 }
  } by {
    if plan(target, held, request_cost) returns chosen {
      chosen.supplies_each_byte_once(target.size(), offset)
    }
  }
}

// No byte of the server's file is in two requests that are under way at once.
pub proof fn no_byte_is_asked_for_twice(assembly: Assembly, offset: Int) {
  claim every number, one in assembly.exchanges() {
    every other_number, other in assembly.exchanges() {
      if is_asking_for(one, offset) and is_asking_for(other, offset) { number == other_number }
    }
  }
}

pub spec fn is_asking_for(exchange: Exchange, offset: Int) -> Bool {
  read = exchange.read
  read.origin is :server and not exchange.has_ended and read.at <= offset < read.at + read.size
}

pub type Call =
  | next
  | push(List<u8>)
  | start_read
  | push_to(ReadId, List<u8>)
  | end_read(ReadId)
  | go_on

// Whatever bytes are pushed, in whatever order of calls, every piece passes the checksum of each
// place where it's to be written, and none is handed over twice. If `start_read` or the last `next`
// says that the target is complete, then every chunk has been handed over.
pub fn assemble(
  target: Manifest,
  held: [Manifest],
  options: Options,
  calls: [Call],
) -> (List<Piece>, Bool) {
  claim every piece in result.0 { piece.belongs_in(target) }
  claim every chunk in target.chunks { times_handed_over(result.0, chunk.at) <= 1 }
  claim if result.1 {
    every chunk in target.chunks { times_handed_over(result.0, chunk.at) == 1 }
  }

  var assembly = Assembly(target, held, options), pieces = List<Piece>()
  spec start = assembly
  for call in calls {
    invariant assembly.hands_over(start, pieces)

    match call {
      :next => _ = assembly.next() catch _ { continue }
      :push(bytes) => pieces.append(assembly.push(bytes) catch _ { continue })
      :start_read => if (assembly.start_read() catch _ { continue }) is :complete {
        return (pieces, true)
      }
      :push_to(id, bytes) => pieces.append(assembly.push_to(id, bytes) catch _ { continue })
      :end_read(id) => assembly.end_read(id)
      :go_on => _ = assembly.go_on()
    }
  }

  read = assembly.next() catch _ { return (pieces, false) }
  (pieces, read is none)
}

// What's really on the disk and on the server, which may be nothing like the manifests.
pub type Contents { files: List<List<u8>>, served: List<u8> }

// The usual loop always ends, if there's a limit on how often it goes on. It only fails if some
// chunk is intact nowhere: not at its first place on the server or its next `max_attempts`, and not
// where any held file is listed as having it.
pub fn download(
  target: Manifest,
  held: [Manifest],
  options: Options,
  contents: Contents,
  most_outages: Size,
) fails Unavailable | TooManyBytes {
  claim terminates
  claim if fails {
    any chunk in target.chunks {
      contents.have_lost(chunk, target, held, options.max_attempts)
    }
  }

  var assembly = Assembly(target, held, options), outages_left = most_outages
  loop {
    // Each read was answered truthfully, so whatever failed really is damaged.
    invariant every exchange in assembly.exchanges() { contents.gave(exchange) }
    decreases (
      outages_left,
      most_tries(target, held, options.max_attempts) - assembly.fresh_exchanges().size,
    )

    read = assembly.next() catch lost {
      proof contents.loss_is_real(assembly, lost)
      if outages_left == 0 or not assembly.go_on() { fail lost }
      outages_left -= 1
      continue
    } else return

    data = contents.of(read.origin)
    bytes = data[min(read.at, data.size)..min(read.at + read.size, data.size)]
    _ = assembly.push(bytes)
  }
}

// What a caller with several connections does next: start a read, or answer and end one.
pub type Move = start | finish(Size)

// The same goes for any number of reads at once, ended in any order. Once the moves run out, it
// starts all that it can. It's never told to wait with nothing to wait for.
pub fn download_at_once(
  target: Manifest,
  held: [Manifest],
  options: Options,
  contents: Contents,
  take moves: List<Move>,
) fails Unavailable | TooManyBytes | ReadEnded {
  claim terminates
  claim if fails {
    any chunk in target.chunks {
      contents.have_lost(chunk, target, held, options.max_attempts)
    }
  }

  var assembly = Assembly(target, held, options), open = Map<ReadId, Read>()
  loop {
    invariant assembly.target() == target
      and assembly.held() == held
      and assembly.options() == options
      and assembly.went_on_at() == 0

    invariant assembly.exchanges().size <= most_tries(target, held, options.max_attempts)
    invariant every id, read in open {
      is_under_way(assembly.exchanges(), id) and assembly.exchanges()[id.number].read == read
    }

    invariant every number, exchange in assembly.exchanges() {
      if exchange.has_ended {
        contents.gave(exchange)
      } else {
        exchange.bytes.size == 0 and exchange.id.number == number and open.has(exchange.id)
      }
    }

    decreases (
      most_tries(target, held, options.max_attempts) - assembly.exchanges().size,
      open.size,
    )

    var choice = 0
    if not open.is_empty() and moves.pop() is some(:finish(chosen)) {
      choice = chosen % open.size
    } else {
      turn = assembly.start_read() catch lost {
        proof contents.loss_is_real(assembly, lost)
        fail lost
      }

      if turn is :complete { return }
      if turn is :read(id, read) {
        open[id] = read
        continue
      }
    }

    prove not open.is_empty()
    (id, read) = (copy open.key_at(choice), copy open.value_at(choice))
    data = contents.of(read.origin)
    _ = assembly.push_to(id, data[min(read.at, data.size)..min(read.at + read.size, data.size)])
    assembly.end_read(id)
    _ = open.swap_remove(id)
  }
}

// The bytes `at..end` of a held file, which can't be read.
pub data Stretch { file: Size, at: Size, end: Size }

// If the caller gives any bytes at all for an unreadable stretch and reads on, that costs only the
// held chunks that the stretch touches. This returns the requests, whatever the server answers.
pub fn download_past(
  stretch: Stretch,
  target: Manifest,
  held: [Manifest],
  options: Options,
  contents: Contents,
) -> List<Read> {
  proved require contents.are_intact_outside(stretch, held)
  claim every request in result {
    stretch.accounts_for(request, target, held, options.request_cost)
  }

  var assembly = Assembly(target, held, options), requests = List<Read>()
  loop {
    invariant assembly.target() == target
      and assembly.held() == held
      and assembly.options() == options
    invariant every exchange in assembly.exchanges() { contents.gave(exchange) }

    read = assembly.next() catch _ { return requests } else return requests
    if read.origin is :server {
      proof contents.fetch_is_forced(stretch, assembly)
      proof stretch.explains(assembly, read)
      requests.push(read)
    }

    data = contents.of(read.origin)
    _ = assembly.push(data[min(read.at, data.size)..min(read.at + read.size, data.size)]) catch _ {
      return requests
    }
  }
}

pub spec fn Stretch.touches(self, file: Int, listed: Chunk) -> Bool {
  file == @file and max(listed.at, @at) < min(listed.end(), @end)
}

pub spec fn Contents.are_intact_outside(self, stretch: Stretch, held: [Manifest]) -> Bool {
  held.size == @files.size and every file, manifest in held {
    every listed in manifest.chunks {
      stretch.touches(file, listed) or is_intact(listed, @files[file], listed.at)
    }
  }
}

// Whether the stretch touches each held copy of the chunk. That's also so if there's none.
pub spec fn Stretch.leaves_no_copy(self, chunk: Chunk, held: [Manifest]) -> Bool {
  every file, manifest in held {
    every listed in manifest.chunks {
      if listed.is_like(chunk) { @touches(file, listed) }
    }
  }
}

// Whether each chunk in the request has no held copy left, or is in a small gap between two such.
pub spec fn Stretch.accounts_for(
  self,
  request: Read,
  target: Manifest,
  held: [Manifest],
  request_cost: Size,
) -> Bool {
  every index, chunk in target.chunks {
    if chunk.at < request.at + request.size and request.at < chunk.end() {
      @leaves_no_copy(chunk, held) or any before in 0..index {
        @leaves_no_copy(target.chunks[before], held)
          and any after in index + 1..target.chunks.size {
            @leaves_no_copy(target.chunks[after], held)
              and target.chunks[after].at - target.chunks[before].end() < request_cost
          }
      }
    }
  }
}

proof fn Contents.fetch_is_forced(self, stretch: Stretch, assembly: Assembly) {
  require @are_intact_outside(stretch, assembly.held()) and assembly.keeps_its_rules()
  require every exchange in assembly.exchanges() {
    exchange.read.origin is :server or @gave(exchange)
  }

  claim every index, chunk in assembly.target().chunks {
    if assembly.must_fetch(index) { stretch.leaves_no_copy(chunk, assembly.held()) }
  }
}

proof fn Stretch.explains(self, assembly: Assembly, request: Read) {
  require assembly.is_best_request(request) or assembly.is_last_resort(request)
  require every index, chunk in assembly.target().chunks {
    if assembly.must_fetch(index) { @leaves_no_copy(chunk, assembly.held()) }
  }

  claim @accounts_for(request, assembly.target(), assembly.held(), assembly.options().request_cost)

  assembly.target().all_offsets_rise()
}

fn Contents.of(self, origin: Origin) -> [u8] {
  match origin {
    :held(file) => if file < @files.size { @files[file][..] } else { @served[..0] }
    :server => @served[..]
  }
}

spec fn is_intact(chunk: Chunk, data: [u8], at: Int) -> Bool {
  0 <= at and at + chunk.size <= data.size and chunk.is_checksum_of(data[at..at + chunk.size])
}

pub spec fn Contents.have_lost(
  self,
  chunk: Chunk,
  target: Manifest,
  held: [Manifest],
  max_attempts: Size,
) -> Bool {
  (every position, place in target.places_of(chunk) {
    if position <= max_attempts { not is_intact(chunk, @served, place.at) }
  })
    and every file, manifest in held {
      every listed in manifest.chunks {
        if listed.is_like(chunk) and file < @files.size {
          not is_intact(chunk, @files[file], listed.at)
        }
      }
    }
}

// Whether the read was answered with all that its origin has of that range.
spec fn Contents.gave(self, exchange: Exchange) -> Bool {
  (read, data) = (exchange.read, @of(exchange.read.origin))
  exchange.bytes == data[min(read.at, data.size)..min(read.at + read.size, data.size)]
}

proof fn Contents.loss_is_real(self, assembly: Assembly, lost: Unavailable) {
  spec (exchanges, target, held) = (assembly.exchanges(), assembly.target(), assembly.held())
  spec (fresh, max_attempts) = (assembly.fresh_exchanges(), assembly.options().max_attempts)

  require assembly.has_tried_everywhere(lost) and every exchange in exchanges { @gave(exchange) }

  claim any chunk in target.chunks { @have_lost(chunk, target, held, max_attempts) }

  prove every chunk in target.chunks {
    if places_have_failed(fresh, target, chunk, 1 + max_attempts)
        and every_copy_has_failed(exchanges, held, chunk) {
      @have_lost(chunk, target, held, max_attempts)
    }
  } by {
    @failures_are_real(exchanges, fresh, chunk, target, held, max_attempts)
  }
}

proof fn Contents.failures_are_real(
  self,
  exchanges: [Exchange],
  fresh: [Exchange],
  chunk: Chunk,
  target: Manifest,
  held: [Manifest],
  max_attempts: Size,
) {
  require every exchange in exchanges { @gave(exchange) }
  require every exchange in fresh { @gave(exchange) }
  require places_have_failed(fresh, target, chunk, 1 + max_attempts)
  require every_copy_has_failed(exchanges, held, chunk)
  claim @have_lost(chunk, target, held, max_attempts)
}
