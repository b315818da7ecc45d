// Sizes the pulses of slow feed that top up a run, each from the result of the one before.

import ./legs { Legs }
import ./material { Material, PulseLag }
import ./settings { Settings }
import ./target { rise }

// What a pulse's length is worked out from.
internal data Sizing {
  // The slow flow, or 0 if that's unknown. All of a run's pulses go by the same one.
  flow: F64,
  lag: F64 = 0.0,
  // Whether the run was too short to tell a lower flow from a valve that's slow to open.
  is_flow_in_doubt: Bool = false,
}

// The sizing of a run's first pulse, from what was `known` before the run and the `likely_flow`.
// Too low a flow makes a pulse go over, while too high a one only takes another pulse.
internal fn Sizing.first(
  known: Material,
  legs: Legs,
  likely_flow: F64,
  settled: Int,
  settings: Settings,
) -> Sizing {
  possible = possible_flow(known, legs, settled, settings)
  Sizing {
    flow: max(likely_flow, possible),
    lag: known.pulse_lag else 0.0,
    is_flow_in_doubt: possible > likely_flow,
  }
}

// How high the slow flow may be, if its leg was too short to show it, or else 0. Such a leg teaches
// its mean, which a valve that's slow to open makes far too low.
fn possible_flow(known: Material, legs: Legs, settled: Int, settings: Settings) -> F64 {
  Legs { fast, slow, arrival, .. } = legs
  if fast.ticks > 0 or slow.shows_own_flow(F64(rise(slow.to, settled)), arrival, settings) {
    return 0.0
  }

  open_ticks = F64(slow.ticks) - known.opening_ticks()
  max(known.slow?.flow else 0.0, F64(rise(slow.from, settled)) / max(open_ticks, 1.0))
}

// A pulse begins `from` a settled reading.
internal data Pulse { from: Int, ticks: Int, sizing: Sizing }

// The pulse that should come nearest to delivering what's `remaining`.
internal fn Pulse.plan(from: Int, remaining: F64, sizing: Sizing, settings: Settings) -> Pulse {
  claim 1 <= result.ticks <= settings.longest_pulse

  ideal = if sizing.flow > 0.0 { remaining / sizing.flow - sizing.lag } else { 1.0 }
  Pulse { from, ticks: ideal.round().to_int_clamped(1, settings.longest_pulse), sizing }
}

// The sizing of the pulse that follows this one.
internal fn Pulse.next_sizing(self, settled: Int, remaining: F64, is_disturbed: Bool) -> Sizing {
  lag = if is_disturbed or @sizing.is_flow_in_doubt {
    @cautious_lag(settled, remaining)
  } else {
    @observed_lag(settled)
  }

  Sizing { ..@sizing, lag: lag else 0.0 }
}

// The lag that this pulse showed, or none if the flow is unknown. One that was too short to open
// the valve shows minus its own length, so the next is longer.
internal fn Pulse.observed_lag(self, settled: Int) -> PulseLag? {
  PulseLag.of(F64(rise(@from, settled)) / @sizing.flow - F64(@ticks))
}

// If the flow is in doubt, what looks like a lag may be a different flow. This gives the next pulse
// the shorter of the two lengths that would then deliver what's `remaining`.
fn Pulse.cautious_lag(self, settled: Int, remaining: F64) -> PulseLag? {
  lag = try @observed_lag(settled)
  delivered = F64(rise(@from, settled))
  if delivered <= 0.0 { return lag }

  ticks_in_proportion = F64(@ticks) * remaining / delivered
  PulseLag.of(max(lag, remaining / @sizing.flow - ticks_in_proportion))
}
