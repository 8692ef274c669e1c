// Laws about several calls, which are in laws/. This module is only here for its proofs, and users
// can't import it.

part laws/cutting, laws/plans, laws/calls, laws/downloads, laws/unreadable

import ./assembly { Assembly }
import ./chunksync { plan }
import ./cutting { scan_keeps_earlier, scan_starts_afresh }
import ./exchanges { Exchange, every_copy_has_failed, is_under_way, places_have_failed }
import ./interface { Options, Origin, Read, ReadEnded, ReadId, TooManyBytes, Unavailable }
import ./inventory { Piece, most_tries, times_handed_over }
import ./manifest { Chunk, Chunker, Manifest }
import ./planning { RequestSize, suppliers }
import ./sizes { Sizes }
