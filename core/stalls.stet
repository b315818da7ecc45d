// Says in terms of the readings when a run may be aborted as stalled, and when it must be. This is
// only for claims. Watch and Floor are what run, and are proved to keep to it.

import ./settings { Settings }

// The lowest of the last `stall_ticks` readings.
pub spec fn floor_of(readings: [Int], settings: Settings) -> Int {
  lowest(readings, max(readings.size - settings.stall_ticks, 0))
}

// The lowest of the readings from position `first` on.
spec fn lowest(readings: [Int], first: Int) -> Int {
  decreases max(readings.size - first, 0)
  claim if 0 <= first < readings.size {
    (every at in first..readings.size { result <= readings[at] })
      and any at in first..readings.size { result == readings[at] }
  }

  here = readings.get(first) else return 0
  if first + 1 < readings.size { min(here, lowest(readings, first + 1)) } else { here }
}

// How many readings there had been when the floor last made a new high, by more than the noise. The
// first floor counts as one.
pub spec fn last_high(readings: [Int], settings: Settings) -> Int {
  claim min(readings.size, settings.stall_ticks) <= result <= readings.size

  if readings.size <= settings.stall_ticks { return readings.size }
  before = last_high(readings[..readings.size - 1], settings)
  gain = floor_of(readings, settings) - floor_of(readings[..before], settings)
  if gain > settings.noise { readings.size } else { before }
}

// Whether the reading is back at a floor that has made no new high for `stall_ticks`.
pub spec fn is_shaking(readings: [Int], settings: Settings) -> Bool {
  readings.size - last_high(readings, settings) >= settings.stall_ticks
    and readings[readings.size - 1] - floor_of(readings, settings) <= settings.noise
}
