// Laws about whole downloads, in which each read is answered from files that don't change.

part of proved

// What's really on the disk and on the server, which may be nothing like the manifests.
pub type RealFiles { on_disk: List<List<u8>>, served: List<u8> }

fn RealFiles.of(self, origin: Origin) -> [u8] {
  match origin {
    :held(file) => if file < @on_disk.size { @on_disk[file][..] } else { @served[..0] }
    :server => @served[..]
  }
}

fn RealFiles.answer(self, read: Read) -> [u8] {
  data = @of(read.origin)
  data[min(read.at, data.size)..min(read.at + read.size, data.size)]
}

// The usual loop always ends, if there's a limit on how often it goes on. It only fails if some
// chunk is intact nowhere: not at its first place on the server or its next `max_attempts`, and not
// where any held file is listed as having it.
pub fn download(
  target: Manifest,
  held: [Manifest],
  options: Options,
  real: RealFiles,
  most_outages: Size,
) fails Unavailable | TooManyBytes {
  claim terminates
  claim if fails {
    any chunk in target.chunks { real.have_lost(chunk, target, held, options.max_attempts) }
  }

  var assembly = Assembly(target, held, options), outages_left = most_outages
  loop {
    // Each read was answered truthfully, so whatever failed really is damaged.
    invariant every exchange in assembly.exchanges() { real.gave(exchange) }
    decreases (
      outages_left,
      most_tries(target, held, options.max_attempts) - assembly.fresh_exchanges().size,
    )

    read = assembly.next() catch lost {
      proof real.loss_is_real(assembly, lost)
      if outages_left == 0 or not assembly.go_on() { fail lost }
      outages_left -= 1
      continue
    } else return

    _ = assembly.push(real.answer(read))
  }
}

// What a caller with several connections does next: start a read, or answer and end one.
pub type Move = start | finish(Size)

// The same goes for any number of reads at once, ended in any order. Once the moves run out, it
// starts all that it can. It's never told to wait with nothing to wait for.
pub fn download_at_once(
  target: Manifest,
  held: [Manifest],
  options: Options,
  real: RealFiles,
  take moves: List<Move>,
) fails Unavailable | TooManyBytes | ReadEnded {
  claim terminates
  claim if fails {
    any chunk in target.chunks { real.have_lost(chunk, target, held, options.max_attempts) }
  }

  var assembly = Assembly(target, held, options), open = Map<ReadId, Read>()
  loop {
    invariant assembly.target() == target
      and assembly.held() == held
      and assembly.options() == options
      and assembly.went_on_at() == 0

    invariant assembly.exchanges().size <= most_tries(target, held, options.max_attempts)
    invariant every id, read in open {
      is_under_way(assembly.exchanges(), id) and assembly.exchanges()[id.number].read == read
    }

    invariant every number, exchange in assembly.exchanges() {
      if exchange.has_ended {
        real.gave(exchange)
      } else {
        exchange.bytes.size == 0 and exchange.id.number == number and open.has(exchange.id)
      }
    }

    decreases (
      most_tries(target, held, options.max_attempts) - assembly.exchanges().size,
      open.size,
    )

    var choice = 0
    if not open.is_empty() and moves.pop() is some(:finish(chosen)) {
      choice = chosen % open.size
    } else {
      turn = assembly.start_read() catch lost {
        proof real.loss_is_real(assembly, lost)
        fail lost
      }

      if turn is :complete { return }
      if turn is :read(id, read) {
        open[id] = read
        continue
      }
    }

    prove not open.is_empty()
    (id, read) = (copy open.key_at(choice), copy open.value_at(choice))
    _ = assembly.push_to(id, real.answer(read))
    assembly.end_read(id)
    _ = open.swap_remove(id)
  }
}

spec fn is_intact(chunk: Chunk, data: [u8], at: Int) -> Bool {
  0 <= at and at + chunk.size <= data.size and chunk.is_checksum_of(data[at..at + chunk.size])
}

pub spec fn RealFiles.have_lost(
  self,
  chunk: Chunk,
  target: Manifest,
  held: [Manifest],
  max_attempts: Size,
) -> Bool {
  (every position, place in target.places_of(chunk) {
    if position <= max_attempts { not is_intact(chunk, @served, place.at) }
  })
    and every file, manifest in held {
      every listed in manifest.chunks {
        if listed.is_like(chunk) and file < @on_disk.size {
          not is_intact(chunk, @on_disk[file], listed.at)
        }
      }
    }
}

// Whether the read was answered with all that its origin has of that range.
spec fn RealFiles.gave(self, exchange: Exchange) -> Bool {
  (read, data) = (exchange.read, @of(exchange.read.origin))
  exchange.bytes == data[min(read.at, data.size)..min(read.at + read.size, data.size)]
}

proof fn RealFiles.loss_is_real(self, assembly: Assembly, lost: Unavailable) {
  spec (exchanges, target, held) = (assembly.exchanges(), assembly.target(), assembly.held())
  spec (fresh, max_attempts) = (assembly.fresh_exchanges(), assembly.options().max_attempts)

  require assembly.has_tried_everywhere(lost) and every exchange in exchanges { @gave(exchange) }

  claim any chunk in target.chunks { @have_lost(chunk, target, held, max_attempts) }

  prove every chunk in target.chunks {
    if places_have_failed(fresh, target, chunk, 1 + max_attempts)
        and every_copy_has_failed(exchanges, held, chunk) {
      @have_lost(chunk, target, held, max_attempts)
    }
  } by {
    @failures_are_real(exchanges, fresh, chunk, target, held, max_attempts)
  }
}

proof fn RealFiles.failures_are_real(
  self,
  exchanges: [Exchange],
  fresh: [Exchange],
  chunk: Chunk,
  target: Manifest,
  held: [Manifest],
  max_attempts: Size,
) {
  require every exchange in exchanges { @gave(exchange) }
  require every exchange in fresh { @gave(exchange) }
  require places_have_failed(fresh, target, chunk, 1 + max_attempts)
  require every_copy_has_failed(exchanges, held, chunk)
  claim @have_lost(chunk, target, held, max_attempts)
}
