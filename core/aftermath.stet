// What a caller has seen since an abort. Like History, this is only for claims.

import ./history { History, unseen_ticks_of, is_still }
import ./material { Material }
import ./settings { Settings }

pub spec data Aftermath {
  // How long the aborted run's product is taken to be in the air.
  ticks_in_air: Int,
  // The readings since the abort, whether or not a run was in progress.
  readings: List<Int> = [],
  // How many of them were given to a run.
  run_ticks: Int = 0,
}

// The lag is the one that was `learned` before the aborted run. As after any stop, a top-up also
// gets as long as the run's first product took to show.
pub spec fn Aftermath.of(
  run: History,
  is_topping_up: Bool,
  learned: Material,
  settings: Settings,
) -> Aftermath {
  unseen = if is_topping_up {
    min(unseen_ticks_of(run.readings, settings), settings.stall_ticks)
  } else {
    0
  }

  Aftermath { ticks_in_air: max(history.learned_ticks(learned, settings), unseen) }
}

pub spec fn Aftermath.after(self, reading: Int, is_in_run: Bool) -> Aftermath {
  run_ticks = if is_in_run { @run_ticks + 1 } else { @run_ticks }
  Aftermath { ..self, readings: @readings + [reading], run_ticks }
}

// An abort during the wait starts it again, with the same lag.
pub spec fn Aftermath.again(self) -> Aftermath { Aftermath { ticks_in_air: @ticks_in_air } }

// Whether the last `settle_ticks` readings all came after the lag, and are within the noise of each
// other.
pub spec fn Aftermath.has_settled(self, settings: Settings) -> Bool {
  @readings.size - @ticks_in_air >= settings.settle_ticks
    and is_still(@readings, settings.settle_ticks, settings)
}

// Whether the lag and `settle_ticks` have passed, and the reading has been still for all the time
// since the lag, or for twice `settle_ticks`.
pub spec fn Aftermath.is_plainly_still(self, settings: Settings) -> Bool {
  watched = @readings.size - @ticks_in_air
  watched >= settings.settle_ticks
    and is_still(@readings, min(watched, 2 * settings.settle_ticks), settings)
}

// How many more readings a run may wait for.
pub spec fn Aftermath.ticks_left(self, settings: Settings) -> Int {
  @ticks_in_air + settings.settle_ticks + settings.settle_timeout - @run_ticks
}
