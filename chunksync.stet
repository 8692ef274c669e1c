// Cuts data at boundaries chosen by its content, and assembles a new version of a file from chunks
// that are already held plus a few range requests.

pub module

// Manifests and responses come from the network, so no index or sum may depend on their being good.
must only panic explicitly

import ./assembly
import ./exchanges
import ./interface
import ./inventory
import ./manifest
import ./planning
import ./sizes

pub type Sizes = sizes.Sizes

pub type Chunk = manifest.Chunk
pub type Chunker = manifest.Chunker
pub type Manifest = manifest.Manifest

pub type Plan = planning.Plan
pub type RequestSize = planning.RequestSize
pub type Source = inventory.Source
pub type Step = planning.Step

pub type Assembly = assembly.Assembly
pub type Options = interface.Options
pub type Origin = interface.Origin
pub type Piece = inventory.Piece
pub type Read = interface.Read
pub type ReadEnded = interface.ReadEnded
pub type ReadId = interface.ReadId
pub type TooManyBytes = interface.TooManyBytes
pub type Turn = interface.Turn
pub type Unavailable = interface.Unavailable

// Only claims use this.
pub type Exchange = exchanges.Exchange

pub const default_request_cost: Size = planning.default_request_cost

// Plans how to make the target from the held files and the server. Where several files have a
// chunk, it uses the first. Missing chunks that are fewer than `request_cost` bytes apart share a
// request, for as long as that fits `max_request_size`. A larger chunk is requested alone.
pub fn plan(
  target: Manifest,
  held: [Manifest],
  request_cost: Size = default_request_cost,
  max_request_size: RequestSize? = none,
) -> Plan {
  claim result.covers(target.size())
  claim every step in result.steps { step.has_right_source(target, held) }

  // Between them, these leave no choice of requests.
  claim every step in result.steps {
    if step.source is :server { step.wastes_nothing(target, held, request_cost) }
  }

  claim every step in result.steps {
    if step.source is :server {
      step.keeps_to(max_request_size, target)
        and step.takes_all_it_may(target, held, request_cost, max_request_size)
    }
  }

  claim if max_request_size is none { result.has_requests_apart(request_cost) }

  fresh = inventory.Inventory(target, held)
  planning.Planner(fresh, request_cost, max_request_size).plan(fresh)
}
