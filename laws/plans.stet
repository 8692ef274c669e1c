// Laws about the result of `plan`.

part of proved

// The plan supplies every byte of the target exactly once, and none outside it.
pub proof fn each_byte_once(
  target: Manifest,
  held: [Manifest],
  request_cost: Size,
  max_request_size: RequestSize?,
  offset: Int,
) {
  claim if plan(target, held, request_cost, max_request_size) returns chosen {
    suppliers(chosen.steps, offset) == if 0 <= offset < target.size() { 1 } else { 0 }
  } by {
    if plan(target, held, request_cost, max_request_size) returns chosen {
      chosen.supplies_each_byte_once(target.size(), offset)
    }
  }
}
