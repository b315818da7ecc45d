// What a caller has seen of a run: the readings that it gave, and the answers that it got. This is
// only for claims, so it's never built, and it shares nothing with the code that it judges.

import ./material { Material }
import ./run { Drive }
import ./settings { Settings }

pub spec data History {
  readings: List<Int> = [],
  // How many ticks the feed had been on in all, when each reading was taken.
  feed_times: List<Int> = [],
  // The readings since the last new peak, or since the feed was last off.
  lull: List<Int> = [],
  // The readings that were answered with `:off`, since the feed was last on.
  quiet: List<Int> = [],
  // A spell of feed is a run's fast and slow phases together, or one pulse. These are the readings
  // since the latest spell began, starting with the one that it began at.
  spell: List<Int> = [],
  // How many answers in a row have kept the feed on.
  ticks_on: Int = 0,
  // How many times the feed has come on after an `:off`.
  pulses: Int = 0,
  // How many answers have been `:fast`, and how many `:slow`.
  fast_ticks: Int = 0,
  slow_ticks: Int = 0,
}

// The history once `reading` has been taken, but not yet answered.
pub spec fn History.with_reading(self, reading: Int) -> History {
  was_on = @ticks_on > 0
  is_peak = every earlier in @readings { earlier < reading }
  History {
    ..self,
    readings: @readings + [reading],
    feed_times: @feed_times + [if was_on { @feed_time() + 1 } else { @feed_time() }],
    lull: if was_on and not is_peak { @lull + [reading] } else { [] },
    spell: if @spell.size > 0 { @spell + [reading] } else { [] },
  }
}

// The history once `reading` has been answered with `drive`.
pub spec fn History.after(self, reading: Int, drive: Drive) -> History {
  claim if @is_consistent() { result.is_consistent() }

  is_on = drive != :off
  taken = @with_reading(reading)
  History {
    ..taken,
    spell: if is_on and @ticks_on == 0 { [reading] } else { taken.spell },
    quiet: if is_on { [] } else { @quiet + [reading] },
    ticks_on: if is_on { @ticks_on + 1 } else { 0 },
    pulses: if is_on and @quiet.size > 0 { @pulses + 1 } else { @pulses },
    fast_ticks: if drive == :fast { @fast_ticks + 1 } else { @fast_ticks },
    slow_ticks: if drive == :slow { @slow_ticks + 1 } else { @slow_ticks },
  }
}

// What follows from the way that a history is built.
pub spec fn History.is_consistent(self) -> Bool {
  count = @readings.size
  start = count - @lull.size
  @feed_times.size == count
    and min(count, 1) <= start
    and @lull == @readings[start..]
    and @quiet.size <= count
    and @quiet == @readings[count - @quiet.size..]
    and (every at in 0..count {
      every later in at..count { @feed_times[at] <= @feed_times[later] }
    })
    and (count == 0 or @feed_times[0] == 0)
    and 0 <= @ticks_on <= count
    and min(@fast_ticks, @slow_ticks) >= 0
    and (if @pulses > 0 { @was_fed() })
    and (@lull.size >= @ticks_on - 1
      or every at in 0..start - 1 { @readings[at] < @readings[start - 1] })
    and every at in start..count {
      @feed_time() - @feed_times[at - 1] == count - at
        and any earlier in 0..start { @readings[earlier] >= @readings[at] }
    }
}

// How many ticks the feed had been on in all, at the latest reading.
pub spec fn History.feed_time(self) -> Int { @feed_times.last() else 0 }

pub spec fn History.was_fed(self) -> Bool { @fast_ticks > 0 or @slow_ticks > 0 }

// Whether any of the `stall_ticks` readings after the first was more than the noise above it.
pub spec fn History.has_shown_in_time(self, settings: Settings) -> Bool {
  unseen_ticks_of(@readings, settings) < min(settings.stall_ticks, @readings.size - 1)
}

// Whether the next reading is too far below an earlier one.
pub spec fn History.is_drop(self, reading: Int, settings: Settings) -> Bool {
  any earlier in @readings { earlier - reading > 2 * settings.noise + settings.rebound }
}

// Whether the next reading is too far above the one before.
pub spec fn History.is_jump(self, reading: Int, settings: Settings) -> Bool {
  settings.max_rise is some(most) and @readings.last() is some(last) and reading - last > most
}

// Whether the feed has been on, and all that it last sent could still be falling, for all that the
// readings show.
pub spec fn History.may_be_in_air(self, settings: Settings) -> Bool {
  0 < @spell.size <= settings.stall_ticks + settings.settle_ticks
    and every reading in @spell { reading - @spell[0] <= settings.noise }
}

// Whether the last `count` readings are all within the noise of each other.
pub spec fn is_still(readings: [Int], count: Int, settings: Settings) -> Bool {
  first = max(readings.size - count, 0)
  every i in first..readings.size {
    every j in first..readings.size { readings[i] - readings[j] <= settings.noise }
  }
}

// How long product is taken to be in the air once the feed is off. Whatever was learned, that's
// until some of it has shown, and a pulse gets as long as the run's first product took to show.
// The first stop also outlasts the fast lag, which counts from the end of the fast phase.
pub spec fn History.ticks_in_air(self, material: Material, settings: Settings) -> Int {
  least = max(learned_ticks(material, settings), @ticks_awaited(settings))
  unseen_at_stop = min(unseen_ticks_of(@readings, settings), @readings.size - @quiet.size)
  if @pulses > 0 {
    max(least, min(unseen_at_stop, settings.stall_ticks))
  } else if @fast_ticks > 0 {
    max(least, learned_fast_ticks(material, settings) - @slow_ticks)
  } else {
    least
  }
}

// How many readings since the stop came before any product of the last spell had shown, counting
// only up to `stall_ticks` from when the feed came on.
spec fn History.ticks_awaited(self, settings: Settings) -> Int {
  if @spell.size == 0 { return 0 }
  min(unseen_ticks_of(@spell, settings), settings.stall_ticks) - (@spell.size - @quiet.size)
}

// The slow lag, or the delay if that's longer, in whole ticks.
pub spec fn learned_ticks(material: Material, settings: Settings) -> Int {
  lag = material.slow?.lag else settings.lag_guess
  max(max(lag, material.delay else 0.0).ceil().to_int_clamped(), 0)
}

// The same for the fast lag, taking the longest that it may be.
spec fn learned_fast_ticks(material: Material, settings: Settings) -> Int {
  guess = max(material.slow?.lag else settings.lag_guess, settings.lag_guess)
  lag = max(material.fast?.lag else guess, material.delay else 0.0)
  max(lag, material.longest_fast_lag else 0.0).ceil().to_int_clamped(0)
}

// Whether each speed's lag, the bound on the fast one and the delay are no longer than `before`.
// A lag that hasn't been learned counts as its guess.
pub spec fn has_no_longer_lag(after: Material, before: Material, settings: Settings) -> Bool {
  slow = before.slow?.lag else settings.lag_guess
  fast = before.fast?.lag else max(slow, settings.lag_guess)
  (after.slow?.lag else settings.lag_guess) <= slow
    and (after.fast?.lag else 0.0) <= fast
    and (after.longest_fast_lag else 0.0) <= (before.longest_fast_lag else fast)
    and (after.delay else 0.0) <= (before.delay else 0.0)
}

// How many readings followed the first, before one was more than the noise above it.
pub spec fn unseen_ticks_of(readings: [Int], settings: Settings) -> Int {
  claim 0 <= result <= max(readings.size - 1, 0)

  last = readings.size - 1
  if last <= 0 { return 0 }
  before = unseen_ticks_of(readings[..last], settings)
  if before == last - 1 and readings[last] - readings[0] <= settings.noise { last } else { before }
}
