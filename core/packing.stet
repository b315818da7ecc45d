// What a caller has seen of one container, over all the net runs that fill it. Like History, this
// is only for claims. Taring and Container are what run, and are proved to keep to it.

import ./history { is_still }
import ./losses { level_of }
import ./run { AbortReason }
import ./settings { Settings }
import ./target { Target }

pub spec data Packing {
  // What `start_net` was given, or for the target, the last change that was accepted.
  target: Target,
  lightest: Int,
  heaviest: Int,
  // The readings of the wait for a tare, which end with the tare if there is one.
  readings: List<Int> = [],
  tare: Int? = none,
  // The levels of the runs that have ended.
  levels: List<Int> = [],
}

pub spec fn Packing.after(self, reading: Int) -> Packing {
  Packing { ..self, readings: @readings + [reading] }
}

// What's left to be resumed, once a run that had these `readings` is aborted without being lost.
pub spec fn Packing.left_by(self, readings: [Int], settings: Settings) -> Packing? {
  if @tare is none { return none }
  if readings.size < settings.settle_ticks { return self }
  Packing { ..self, levels: @levels + [level_of(readings, settings)] }
}

pub spec fn Packing.is_in_range(self, reading: Int) -> Bool { @lightest <= reading <= @heaviest }

// Whether the last `settle_ticks` readings are within the noise of each other.
pub spec fn Packing.has_settled(self, settings: Settings) -> Bool {
  @readings.size >= settings.settle_ticks and is_still(@readings, settings.settle_ticks, settings)
}

// Whether there's a tare, and it's a reading that had settled within the range.
pub spec fn Packing.is_tared(self, settings: Settings) -> Bool {
  @tare is some(tare) and @readings.last() == tare and @has_settled(settings) and @is_in_range(tare)
}

// Whether `settle_ticks` have passed, and the reading has been still and in range for all the wait,
// or for twice `settle_ticks`.
pub spec fn Packing.is_plainly_empty(self, settings: Settings) -> Bool {
  count = min(@readings.size, 2 * settings.settle_ticks)
  count >= settings.settle_ticks
    and is_still(@readings, count, settings)
    and every at in @readings.size - count..@readings.size { @is_in_range(@readings[at]) }
}

// How many more readings a run may wait for its tare.
pub spec fn Packing.ticks_left(self, settings: Settings) -> Int {
  if @tare is none {
    settings.settle_ticks + settings.settle_timeout - @readings.size
  } else {
    0
  }
}

// Whether the time for a tare has just run out, and the readings bear out this `reason`.
pub spec fn Packing.gives_up_as(self, reason: AbortReason, settings: Settings) -> Bool {
  last = @readings.last() else return false
  @ticks_left(settings) == 0 and match reason {
    :no_container => @has_settled(settings) and last < @lightest
    :not_empty => @has_settled(settings) and last > @heaviest
    :unsettled => not is_still(@readings, @readings.size, settings)
    :requested | :stalled | :lost => false
  }
}

// Whether there's a tare, and the `reading` is too far below the lightest container.
pub spec fn Packing.is_missing(self, reading: Int, settings: Settings) -> Bool {
  @tare is not none and is_far_below(reading, @lightest, settings)
}

// Whether a run's `first` reading is too far below the tare, or below the level of an earlier run.
pub spec fn Packing.is_lighter(self, first: Int, settings: Settings) -> Bool {
  @tare is some(tare)
    and (is_far_below(first, tare, settings)
      or any level in @levels { is_far_below(first, level, settings) })
}

spec fn is_far_below(reading: Int, mark: Int, settings: Settings) -> Bool {
  mark - reading > settings.rebound + 2 * settings.noise
}
