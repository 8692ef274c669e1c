// Cuts data at boundaries chosen by its content, and assembles a new version of a file from chunks
// that are already held plus a few range requests.

pub module

import ./cutting
import ./inventory
import ./manifest
import ./planning

pub type Sizes = cutting.Sizes

pub type Chunk = manifest.Chunk
pub type Chunker = manifest.Chunker
pub type Manifest = manifest.Manifest

pub type Plan = planning.Plan
pub type Source = inventory.Source
pub type Step = planning.Step

// Plans how to make the target from the held files and the server. Where several files have a
// chunk, it uses the first.
pub fn plan(target: Manifest, held: [Manifest]) -> Plan {
  planning.plan_for(inventory.Inventory(target, held))
}
