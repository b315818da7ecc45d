// Says in terms of a run's readings when its container is gone. This is only for claims. Load is
// what runs, and is proved to keep to it.

import ./history { is_still }
import ./settings { Settings }
import ./stalls { lowest }

// Whether over a quarter of the fill is missing at each of the last `settle_ticks` readings, and
// over half of it at one of them.
pub spec fn is_lost(readings: [Int], settings: Settings) -> Bool {
  opaque

  first = readings.size - settings.settle_ticks
  first >= 0
    and (every at in first..readings.size { lacks(readings, readings[at], 4, settings) })
    and any at in first..readings.size { lacks(readings, readings[at], 2, settings) }
}

// Whether a `reading` lacks over one in so many `parts` of what the run has filled. A drop that's
// too small to be a disturbance doesn't count.
pub spec fn lacks(readings: [Int], reading: Int, parts: Int, settings: Settings) -> Bool {
  level = level_of(readings, settings)
  readings.size >= settings.settle_ticks
    and parts * (level - reading) > level - readings[0]
    and level - reading > 2 * settings.noise + settings.rebound
}

// The highest that the reading has stayed at or above for `settle_ticks` in a row.
pub spec fn level_of(readings: [Int], settings: Settings) -> Int {
  latest = lowest(readings, max(readings.size - settings.settle_ticks, 0))
  if readings.size <= settings.settle_ticks { return latest }
  max(level_of(readings[..readings.size - 1], settings), latest)
}

// Whether the latest reading lacks over half of what the run once held, beyond any doubt from the
// noise or the stream's force.
pub spec fn is_mostly_gone(readings: [Int], settings: Settings) -> Bool {
  opaque

  last = readings.last() else return false
  any from in 0..=readings.size - settings.settle_ticks {
    every at in from..from + settings.settle_ticks {
      2 * (readings[at] - last) > readings[at] - readings[0]
        and readings[at] - last > 3 * settings.noise + settings.rebound
    }
  }
}

pub proof fn settled_loss_is_lost(readings: [Int], settings: Settings) {
  require is_still(readings, settings.settle_ticks, settings), is_mostly_gone(readings, settings)
  claim is_lost(readings, settings)

  prove every from in 0..=readings.size - settings.settle_ticks {
    any at in from..from + settings.settle_ticks { readings[at] <= level_of(readings, settings) }
  } by {
    level_is_highest(readings, from, settings)
  }
}

proof fn level_is_highest(readings: [Int], from: Int, settings: Settings) {
  spec end = from + settings.settle_ticks

  require 0 <= from, end <= readings.size

  claim any at in from..end { readings[at] <= level_of(readings, settings) }

  if end < readings.size {
    level_is_highest(readings[..readings.size - 1], from, settings)
  }
}
