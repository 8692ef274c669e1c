// What it costs to fill a stretch of a held file that can't be read.

part of proved

// The bytes `at..end` of a held file, which can't be read.
pub data UnreadableStretch { file: Size, at: Size, end: Size }

// If the caller gives any bytes at all for an unreadable stretch and reads on, that costs only the
// held chunks that the stretch touches. This returns the requests, whatever the server answers.
pub fn download_past(
  stretch: UnreadableStretch,
  target: Manifest,
  held: [Manifest],
  options: Options,
  real: RealFiles,
) -> List<Read> {
  proved require real.are_intact_outside(stretch, held)
  claim every request in result {
    stretch.accounts_for(request, target, held, options.request_cost)
  }

  var assembly = Assembly(target, held, options), requests = List<Read>()
  loop {
    invariant assembly.target() == target
      and assembly.held() == held
      and assembly.options() == options
    invariant every exchange in assembly.exchanges() { real.gave(exchange) }

    read = assembly.next() catch _ { return requests } else return requests
    if read.origin is :server {
      proof real.fetch_is_forced(stretch, assembly)
      proof stretch.explains(assembly, read)
      requests.push(read)
    }

    _ = assembly.push(real.answer(read)) catch _ { return requests }
  }
}

pub spec fn UnreadableStretch.touches(self, file: Int, listed: Chunk) -> Bool {
  file == @file and max(listed.at, @at) < min(listed.end(), @end)
}

pub spec fn RealFiles.are_intact_outside(
  self,
  stretch: UnreadableStretch,
  held: [Manifest],
) -> Bool {
  held.size == @on_disk.size and every file, manifest in held {
    every listed in manifest.chunks {
      stretch.touches(file, listed) or is_intact(listed, @on_disk[file], listed.at)
    }
  }
}

// Whether the stretch touches each held copy of the chunk. That's also so if there's none.
pub spec fn UnreadableStretch.leaves_no_copy(self, chunk: Chunk, held: [Manifest]) -> Bool {
  every file, manifest in held {
    every listed in manifest.chunks {
      if listed.is_like(chunk) { @touches(file, listed) }
    }
  }
}

// Whether each chunk in the request has no held copy left, or is in a small gap between two such.
pub spec fn UnreadableStretch.accounts_for(
  self,
  request: Read,
  target: Manifest,
  held: [Manifest],
  request_cost: Size,
) -> Bool {
  every index, chunk in target.chunks {
    if chunk.at < request.at + request.size and request.at < chunk.end() {
      @leaves_no_copy(chunk, held) or any before in 0..index {
        @leaves_no_copy(target.chunks[before], held)
          and any after in index + 1..target.chunks.size {
            @leaves_no_copy(target.chunks[after], held)
              and target.chunks[after].at - target.chunks[before].end() < request_cost
          }
      }
    }
  }
}

proof fn RealFiles.fetch_is_forced(self, stretch: UnreadableStretch, assembly: Assembly) {
  require @are_intact_outside(stretch, assembly.held()) and assembly.keeps_its_rules()
  require every exchange in assembly.exchanges() {
    exchange.read.origin is :server or @gave(exchange)
  }

  claim every index, chunk in assembly.target().chunks {
    if assembly.must_fetch(index) { stretch.leaves_no_copy(chunk, assembly.held()) }
  }
}

proof fn UnreadableStretch.explains(self, assembly: Assembly, request: Read) {
  require assembly.is_best_request(request) or assembly.is_last_resort(request)
  require every index, chunk in assembly.target().chunks {
    if assembly.must_fetch(index) { @leaves_no_copy(chunk, assembly.held()) }
  }

  claim @accounts_for(request, assembly.target(), assembly.held(), assembly.options().request_cost)

  assembly.target().all_offsets_rise()

  // A request for a later place is for one chunk, which is like one that has to be fetched.
  prove every chunk in assembly.target().chunks {
    if assembly.is_last_resort(request)
        and chunk.at < request.at + request.size
        and request.at < chunk.end() {
      @leaves_no_copy(chunk, assembly.held())
    }
  }
}
