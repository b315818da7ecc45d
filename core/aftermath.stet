// What a caller has seen since an abort. Like History, this is only for claims.

import ./history { History, delay_of, is_still }
import ./material { Material }
import ./settings { Settings }

pub spec data Aftermath {
  // How long the aborted run's product is taken to be in the air.
  ticks_in_air: Int,
  // The readings since the abort, whether or not a run was in progress.
  readings: List<Int> = [],
}

// The lag is the one that was `learned` before the aborted run. As after any stop, a top-up also
// gets as long as the run's first product took to show.
pub spec fn Aftermath.of(
  run: History,
  is_topping_up: Bool,
  learned: Material,
  settings: Settings,
) -> Aftermath {
  delay = if is_topping_up {
    min(delay_of(run.readings, settings), settings.stall_ticks)
  } else {
    0
  }

  Aftermath { ticks_in_air: max(history.learned_ticks(learned, settings), delay) }
}

pub spec fn Aftermath.after(self, reading: Int) -> Aftermath {
  Aftermath { ..self, readings: @readings + [reading] }
}

// Whether the last `settle_ticks` readings all came after the lag, and are within the noise of each
// other.
pub spec fn Aftermath.has_settled(self, settings: Settings) -> Bool {
  @readings.size - @ticks_in_air >= settings.settle_ticks
    and is_still(@readings, settings.settle_ticks, settings)
}
