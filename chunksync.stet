// Cuts data at boundaries chosen by its content, and assembles a new version of a file from chunks
// that are already held plus a few range requests.

pub module

import ./cutting
import ./manifest

pub type Sizes = cutting.Sizes

pub type Chunk = manifest.Chunk
pub type Chunker = manifest.Chunker
pub type Manifest = manifest.Manifest
