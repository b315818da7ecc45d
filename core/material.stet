// What's been learned about one material, which is what callers save.

import json { Json }
import ./settings { Settings }
import ./speed { Lag, Speed }

// How many ticks' worth of slow flow a pulse delivers beyond its length. It's negative for a valve
// that's slower to open than to close.
pub type PulseLag = F64 where -speed.largest <= it <= speed.largest

// Each field is none until a run has measured it, so `Material {}` is a new material.
pub data Material {
  fast: Speed? = none,
  slow: Speed? = none,
  pulse_lag: PulseLag? = none,
  // How many ticks the reading stays still after the feed starts. It's only learned if `rebound` is
  // set, since the lags cover it unless the scale feels the stream.
  delay: Lag? = none,
  // Whether the last fill that was learned from was over.
  was_over: Bool = false,
  // While every fast phase has been too short to show its lag, this is the most that it may be.
  longest_fast_lag: Lag? = none,
}

Material is Json { omits_defaults = true }

// How many ticks' worth of flow the stream's force adds to the reading. It shows in how much
// shorter the lag is than the delay.
internal fn Material.force_ticks(self, settings: Settings) -> F64 {
  max((@delay else 0.0) - @slow_or_guess(settings).lag, 0.0)
}

// How many ticks a command takes to show in the reading at the `known` speed. Time things by this
// and not by the lag, which the stream's force shortens.
internal fn Material.response(self, known: Speed) -> F64 { max(known.lag, @delay else 0.0) }

internal fn Material.longest_response(self, settings: Settings) -> F64 {
  max(@response(@slow_or_guess(settings)), @response(@fast_or_guess(settings)))
}

// How long after a fast leg its product may still be landing.
internal fn Material.fast_ticks_in_air(self, settings: Settings) -> Int {
  max(@response(@fast_or_guess(settings)), @longest_fast_lag else 0.0).ceil().to_int_clamped(0)
}

// How long the valve takes to open, as far as pulses have shown.
internal fn Material.opening_ticks(self) -> F64 { max(-(@pulse_lag else 0.0), 0.0) }

internal fn Material.slow_or_guess(self, settings: Settings) -> Speed {
  @slow else Speed { flow: 0.0, lag: settings.lag_guess }
}

internal fn Material.fast_or_guess(self, settings: Settings) -> Speed {
  slow = @slow_or_guess(settings)
  flow = min(slow.flow * settings.speed_ratio_guess, speed.largest)
  prove 0.0 <= flow <= speed.largest

  // One run's slow lag can be far too short on a noisy sensor, and fast flow would multiply that.
  @fast else Speed { flow, lag: max(slow.lag, settings.lag_guess) }
}
