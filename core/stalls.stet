// Says in terms of the readings when a run may be aborted as stalled, and when it must be. This is
// only for claims. Watch and Floor are what run, and are proved to keep to it.

part proofs/sway

import ./history { History }
import ./settings { Settings }

// A run is stalled only if this holds.
pub spec fn may_stall(history: History, settings: Settings) -> Bool {
  is_shaking(history.lull, settings) or any from in 0..history.readings.size {
    history.feed_time() - history.feed_times[from] >= settings.stall_ticks
      and is_fruitless(history.readings, from, settings)
  }
}

// The feed is on only if this holds.
pub spec fn may_feed(history: History, settings: Settings) -> Bool {
  not is_shaking(history.lull, settings)
    and (history.feed_time() < settings.stall_ticks or any at in 1..history.readings.size {
      history.feed_time() - history.feed_times[at] < settings.stall_ticks
        and is_rise(history, at, settings)
    })
}

// Whether product is plainly arriving. Either the latest reading is more than the noise above all
// that are `stall_ticks` of feed old, or it tops a climb since then, however high those were.
pub spec fn is_flowing(history: History, settings: Settings) -> Bool {
  History { readings, feed_times, .. } = history
  latest = readings.size - 1
  cutoff = history.feed_time() - settings.stall_ticks
  if readings.size != feed_times.size { return false }
  is_new_high = every at in 0..readings.size {
    feed_times[at] > cutoff or readings[latest] - readings[at] > settings.noise
  }

  is_new_high or any at in 0..readings.size {
    feed_times[at] > cutoff and is_climb(readings, at, latest, settings)
  }
}

pub proof fn flow_is_never_stalled(history: History, settings: Settings) {
  require history.is_consistent(), may_stall(history, settings)
  claim not is_flowing(history, settings)
}

// Whether the feed has been on for twice `stall_ticks` plus three periods, while the reading only
// went through the same shake or sway. A flat reading has a period of 1.
pub spec fn is_swaying(history: History, period: Int, settings: Settings) -> Bool {
  span = 2 * settings.stall_ticks + 3 * period
  history.ticks_on >= span and repeats(history.readings, history.readings.size - span, period)
}

// From position `first` on, each reading is the same as the one a `period` before.
spec fn repeats(readings: [Int], first: Int, period: Int) -> Bool {
  first >= 0
    and period >= 1
    and every at in first + period..readings.size { readings[at] == readings[at - period] }
}

pub proof fn sway_is_always_stalled(history: History, period: Int, settings: Settings) {
  require history.is_consistent(), is_swaying(history, period, settings)
  claim has_shaken(history.lull, settings)

  span = 2 * settings.stall_ticks + 2 * period
  repeats_are_shaking(history.lull, history.lull.size - span, period, settings)
}

// Whether the reading went up at position `at`, to more than the noise above one that was taken in
// the `stall_ticks` of feed before it.
pub spec fn is_rise(history: History, at: Int, settings: Settings) -> Bool {
  History { readings, feed_times, .. } = history
  1 <= at < readings.size == feed_times.size
    and readings[at] > readings[at - 1]
    and any from in 0..at {
      feed_times[at] - feed_times[from] <= settings.stall_ticks
        and readings[at] - readings[from] > settings.noise
    }
}

// Whether the readings after position `from` have neither got above that one by more than the
// noise, nor made a climb below it.
pub spec fn is_fruitless(readings: [Int], from: Int, settings: Settings) -> Bool {
  from >= 0 and every top in from..readings.size {
    readings[top] - readings[from] <= settings.noise and not is_climb(readings, from, top, settings)
  }
}

// Whether, between two positions, the reading rose by more than the noise, and then got more than
// twice the noise above all of that rise. One rise isn't enough, since it may be a bounce.
pub spec fn is_climb(readings: [Int], from: Int, top: Int, settings: Settings) -> Bool {
  0 <= from and top < readings.size and any low in from..top {
    any high in low..top {
      readings[high] - readings[low] > settings.noise
        and every at in low..=high { readings[top] - readings[at] > 2 * settings.noise }
    }
  }
}

// The lowest of the last `stall_ticks` readings.
pub spec fn floor_of(readings: [Int], settings: Settings) -> Int {
  lowest(readings, max(readings.size - settings.stall_ticks, 0))
}

// The lowest of the readings from position `first` on.
pub spec fn lowest(readings: [Int], first: Int) -> Int {
  decreases max(readings.size - first, 0)
  claim if 0 <= first < readings.size {
    (every at in first..readings.size { result <= readings[at] })
      and any at in first..readings.size { result == readings[at] }
  }

  here = readings.get(first) else return 0
  if first + 1 < readings.size { min(here, lowest(readings, first + 1)) } else { here }
}

// How many readings there had been when the floor last made a new high, by more than the noise. The
// first floor counts as one.
pub spec fn last_high(readings: [Int], settings: Settings) -> Int {
  claim min(readings.size, settings.stall_ticks) <= result <= readings.size

  if readings.size <= settings.stall_ticks { return readings.size }
  before = last_high(readings[..readings.size - 1], settings)
  gain = floor_of(readings, settings) - floor_of(readings[..before], settings)
  if gain > settings.noise { readings.size } else { before }
}

// Whether the reading is back at a floor that has made no new high for `stall_ticks`.
pub spec fn is_shaking(readings: [Int], settings: Settings) -> Bool {
  readings.size - last_high(readings, settings) >= settings.stall_ticks
    and readings[readings.size - 1] - floor_of(readings, settings) <= settings.noise
}

// Whether that was so at any of these readings.
pub spec fn has_shaken(readings: [Int], settings: Settings) -> Bool {
  any count in 1..=readings.size { is_shaking(readings[..count], settings) }
}
