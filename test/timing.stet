// What the scripts that time an assembly share. This has no main, so it isn't run by itself.

import ../chunksync { Sizes }

// The smallest chunks make the most work for a target's size.
pub const chunk_size = 64
pub const tiny = Sizes { min: chunk_size, average: chunk_size, max: chunk_size, may_drift: true }

// Trouble makes an assembly a few times slower than one that has none. A pass over the target, or
// over the reads under way, for each read would make it many hundreds of times slower.
pub const most_slowdown = 50

pub type Stopwatch { start: MonotonicTime, limit: Duration }

pub fn Stopwatch.new(limit: Duration) -> Stopwatch { Stopwatch { start: Clock.monotonic(), limit } }

pub fn Stopwatch.elapsed(self) -> Duration { Clock.monotonic() - @start }

// Call this for each read, so that a slow trial fails without having to finish.
pub fn Stopwatch.check_limit(self) {
  if @elapsed() > @limit { panic("it took over {@limit}") }
}

// Spoils one chunk in each `period`.
pub fn spoil(data: [u8], period: Size) -> List<u8> {
  require period > 0

  var spoiled = copy data
  for at in 0..data.size by period * chunk_size { spoiled[at] ^= 1 }
  spoiled
}
