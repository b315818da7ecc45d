// What's been learned about one material, and the switch points that follow from it.

import json { Json }
import ./settings { Settings }
import ./speed { Leg, Speed }

// How many ticks' worth of slow flow a pulse delivers beyond its length. It's negative for a valve
// that's slower to open than to close.
pub type PulseLag = F64 where -speed.largest <= it <= speed.largest

// Each field is none until a run has measured it, so `Material {}` is a new material.
pub data Material { fast: Speed? = none, slow: Speed? = none, pulse_lag: PulseLag? = none }

Material is Json

// Whether one more fast tick would leave the slow phase too little of the `remaining` distance.
internal fn Material.should_slow(self, fast: Leg, remaining: F64, settings: Settings) -> Bool {
  // A new material's first run is all slow. With nothing known, a fast feed could put many times a
  // small target in the air before the reading moved.
  slow = @slow else return true

  known = @fast_or_guess(settings)
  forecast = known.forecast_from_rest(fast, settings)

  // If the two speeds are far apart, a forecast that's a little low uses up much of the slow phase.
  // So this takes the higher of two estimates, and adds a tenth.
  overrun = 1.1 * max(forecast.overrun, forecast.flow * min(known.lag, F64(fast.ticks)))
  remaining <= overrun + forecast.flow + slow.flow * @planned_slow_ticks(settings)
}

internal fn Material.planned_slow_ticks(self, settings: Settings) -> F64 {
  @slow_or_guess(settings).ticks_after_fast(@fast_or_guess(settings), settings)
}

// Whether stopping now would land nearer the target than stopping a tick later.
internal fn Material.should_stop(
  self,
  fast: Leg,
  slow: Leg,
  remaining: F64,
  settings: Settings,
) -> Bool {
  known = @slow_or_guess(settings)
  forecast = if fast.ticks == 0 {
    known.forecast_from_rest(slow, settings)
  } else {
    known.forecast_after_fast(@fast_or_guess(settings), slow, settings)
  }

  remaining <= forecast.overrun + forecast.flow / 2.0
}

internal fn Material.slow_or_guess(self, settings: Settings) -> Speed {
  @slow else Speed { flow: 0.0, lag: settings.lag_guess }
}

fn Material.fast_or_guess(self, settings: Settings) -> Speed {
  slow = @slow_or_guess(settings)
  flow = min(slow.flow * settings.speed_ratio_guess, speed.largest)
  prove 0.0 <= flow <= speed.largest

  // One run's slow lag can be far too short on a noisy sensor, and fast flow would multiply that.
  @fast else Speed { flow, lag: max(slow.lag, settings.lag_guess) }
}
