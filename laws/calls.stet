// Laws about an assembly, whatever calls are made and whatever bytes are pushed.

part of proved

// No byte of the server's file is in two requests that are under way at once.
pub proof fn no_byte_is_asked_for_twice(assembly: Assembly, offset: Int) {
  claim every number, one in assembly.exchanges() {
    every other_number, other in assembly.exchanges() {
      if is_asking_for(one, offset) and is_asking_for(other, offset) { number == other_number }
    }
  }
}

pub spec fn is_asking_for(exchange: Exchange, offset: Int) -> Bool {
  read = exchange.read
  read.origin is :server and not exchange.has_ended and read.at <= offset < read.at + read.size
}

pub type Call =
  | next
  | push(List<u8>)
  | start_read
  | push_to(ReadId, List<u8>)
  | end_read(ReadId)
  | go_on

// Whatever bytes are pushed, in whatever order of calls, every piece passes the checksum of each
// place where it's to be written, and none is handed over twice. If `start_read` or the last `next`
// says that the target is complete, then every chunk has been handed over.
pub fn assemble(
  target: Manifest,
  held: [Manifest],
  options: Options,
  calls: [Call],
) -> (List<Piece>, Bool) {
  claim every piece in result.0 { piece.belongs_in(target) }
  claim every chunk in target.chunks { times_handed_over(result.0, chunk.at) <= 1 }
  claim if result.1 {
    every chunk in target.chunks { times_handed_over(result.0, chunk.at) == 1 }
  }

  var assembly = Assembly(target, held, options), pieces = List<Piece>()
  spec start = assembly
  for call in calls {
    invariant assembly.hands_over(start, pieces)

    match call {
      :next => _ = assembly.next() catch _ { continue }
      :push(bytes) => pieces.append(assembly.push(bytes) catch _ { continue })
      :start_read => if (assembly.start_read() catch _ { continue }) is :complete {
        return (pieces, true)
      }
      :push_to(id, bytes) => pieces.append(assembly.push_to(id, bytes) catch _ { continue })
      :end_read(id) => assembly.end_read(id)
      :go_on => _ = assembly.go_on()
    }
  }

  read = assembly.next() catch _ { return (pieces, false) }
  (pieces, read is none)
}
