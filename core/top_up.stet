// Sizes the pulses of slow feed that top up a run, each from the result of the one before.

import ./material { PulseLag }
import ./settings { Settings }
import ./target { rise }

internal data Pulse {
  // The settled reading that it began at.
  from: Int,
  ticks: Int,
  // The slow flow that this run measured, or 0 if that's unknown.
  flow: F64,
  // The lag that it was sized with.
  lag: F64 = 0.0,
}

// The pulse that should come nearest to delivering what's `remaining`.
internal fn Pulse.plan(
  from: Int,
  remaining: F64,
  flow: F64,
  lag: F64,
  settings: Settings,
) -> Pulse {
  claim 1 <= result.ticks <= settings.longest_pulse

  ideal = if flow > 0.0 { remaining / flow - lag } else { 1.0 }
  Pulse { from, ticks: ideal.round().to_int_clamped(1, settings.longest_pulse), flow, lag }
}

// The lag that this pulse showed, or none if the flow is unknown. One that was too short to open
// the valve shows minus its own length, so the next is longer.
internal fn Pulse.observed_lag(self, settled: Int) -> PulseLag? {
  PulseLag.of(F64(rise(@from, settled)) / @flow - F64(@ticks))
}

// If the flow is in doubt, what looks like a lag may be a different flow. This gives the next pulse
// the shorter of the two lengths that would then deliver what's `remaining`.
internal fn Pulse.cautious_lag(self, settled: Int, remaining: F64) -> PulseLag? {
  lag = try @observed_lag(settled)
  delivered = F64(rise(@from, settled))
  if delivered <= 0.0 { return lag }

  ticks_in_proportion = F64(@ticks) * remaining / delivered
  PulseLag.of(max(lag, remaining / @flow - ticks_in_proportion))
}
