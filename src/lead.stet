// How far ahead the fetch stream is, measured each time that compute takes an operand.

must only panic explicitly

import ./cache { Cycle }

// The largest and the mean of a series of measurements.
pub type Series { pub readonly count: Size = 0, pub readonly most: Cycle = 0, total: i128 = 0 }
  claim 0 <= @total <= @count * cache.max_cycles

pub inline fn Series.add(edit self, measured: Cycle) {
  @count += 1
  @most = max(@most, measured)
  @total += i128(measured)
}

// Returns the mean in tenths, rounded to the nearest, or none if nothing was measured.
pub fn Series.mean_tenths(self) -> i128? {
  if @count == 0 { none } else { (@total * 20 + @count) / (i128(@count) * 2) }
}

pub data Lead {
  // How many operands were queued, including the one that was taken.
  operands: Series = Series {},

  // How long ago fetch had asked for it.
  cycles: Series = Series {},
}

test "a mean is rounded, and its total may be too large for an Int" {
  var series = Series {}
  expect series.mean_tenths() is none
  for measured in [3, 0, 2] { series.add(measured) }
  expect series.most == 3 and series.mean_tenths() == 17

  var long = Series {}
  for _ in 0..20 { long.add(cache.max_cycles) }
  expect long.mean_tenths() == i128(cache.max_cycles) * 10
}
