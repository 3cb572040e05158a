// Memory's timing: a direct-mapped cache, which makes scattered words cost more than neighboring
// ones. It holds no values, so it can't change what a program computes.

must only panic explicitly

pub const max_latency = 1_000_000
pub const max_cycles = 1_000_000_000_000_000_000

pub type Latency = Int where 1 <= it <= max_latency

pub type PowerOfTwo = Int
  where 1 <= it <= 1 << 20 and it.is_power_of_two(), "must be a power of two, up to 1048576"

// A reading of the machine's clock.
pub type Cycle = Int where 0 <= it <= max_cycles

// When a request will be done, which may be after the clock has run out.
pub type Due = Int where 0 <= it <= max_cycles + max_latency

pub data Timing {
  hit: Latency,
  miss: Latency,
  lines: PowerOfTwo,
  line_words: PowerOfTwo,

  // If it's none, a load waits for an unfinished store, and isn't forwarded.
  forward: Latency? = none,
}

// `block` is the address of the line's first word, shifted down, or -1 before its first use.
type Line { block: Int, filled: Due }

type Shift = Int where 0 <= it < 64

pub type Cache {
  lines: List<Line>,
  shift: Shift,
  hit: Latency,
  miss: Latency,
  pub readonly hits: Size,
  pub readonly misses: Size,
} where lines.size.is_power_of_two()
  claim every method { @hit == old @hit and @miss == old @miss }

pub fn Cache.new(timing: Timing) -> Cache {
  Cache {
    lines: List.filled(timing.lines, Line { block: -1, filled: 0 }),
    shift: timing.line_words.bit_width() - 1,
    hit: timing.hit,
    miss: timing.miss,
    hits: 0,
    misses: 0,
  }
}

pub spec fn Cache.least_latency(self) -> Int { min(@hit, @miss) }

// Starts a read or a write, and returns when it will be done. A hit on a line that's still on its
// way has to wait for the line.
pub inline fn Cache.request(edit self, address: Size, now: Cycle) -> Due {
  claim result > now and result >= now + (old self).least_latency()

  block = address >> @shift
  edit line = @lines[block & (@lines.size - 1)]
  if line.block == block {
    @hits += 1
    return max(now + @hit, line.filled)
  }

  @misses += 1
  line = Line { block, filled: now + @miss }
  line.filled
}

test "neighbors hit, and a block that shares their line pushes them out" {
  var cache = Cache.new(Timing { hit: 2, miss: 100, lines: 2, line_words: 4 })
  expect cache.request(0, 0) == 100
  expect cache.request(3, 1) == 100  // The line hasn't come yet.
  expect cache.request(4, 2) == 102
  expect cache.request(1, 200) == 202
  expect cache.request(8, 201) == 301
  expect cache.request(1, 202) == 302
  expect cache.request(7, 203) == 205
  expect (cache.hits, cache.misses) == (3, 4)
}
