// The rules for a target that's lowered so late that the slow leg loses the room planned for it.

import ./legs { Legs }
import ./material { Material }
import ./settings { Settings }
import ./speed
import ./target { rise }

// Whether the target was lowered, and the slow leg hasn't lasted long enough to show its own flow.
// This goes by the learned lag, so that a longer one is still learned if every target is trimmed.
internal fn is_cut_short(known: Material, legs: Legs, settings: Settings) -> Bool {
  // If the first leg went on after the change, it was planned for the new target.
  is_lowered_late = legs.lowered_at == legs.first_leg_ticks()
  is_lowered_late and not speed.is_steady(legs.slow, known.longest_response(settings), settings)
}

// Whether to stop while a fast leg is still landing. The usual stop point leaves that product out,
// since the slow phase outlasts it unless the run is cut short.
internal fn has_sent_enough(
  known: Material,
  legs: Legs,
  remaining: F64,
  settings: Settings,
) -> Bool {
  if legs.fast.ticks == 0 or not is_cut_short(known, legs, settings) { return false }

  // The learned fast figures err high, and a stop is final. So they're trusted only as far as
  // top-ups could make up for their being wrong.
  expected = expected_overrun(known, legs, settings)
  shown = shown_overrun(known, legs, settings)
  overrun = if expected - shown <= top_up_reach(known, settings) { expected } else { shown }
  remaining <= overrun + known.slow_or_guess(settings).flow / 2.0
}

// What's on its way soon after a fast leg, going by what was learned.
fn expected_overrun(known: Material, legs: Legs, settings: Settings) -> F64 {
  Legs { fast, slow, .. } = legs
  known_slow = known.slow_or_guess(settings)

  // The guess at the fast speed is so high that stopping by it could leave too much to top up.
  known_fast = known.fast else known_slow
  is_steady = speed.is_steady(fast, known.response(known_fast), settings)
  at_slowing = known_fast.forecast_from_rest(fast, is_steady).overrun
  at_slowing + known_slow.flow * F64(slow.ticks) - F64(rise(slow.from, slow.to))
}

// What's on its way soon after a fast leg, going by the flow that this run has shown. It errs low.
fn shown_overrun(known: Material, legs: Legs, settings: Settings) -> F64 {
  Legs { fast, slow, arrival, .. } = legs
  known_slow = known.slow_or_guess(settings)
  unseen_ticks = F64(arrival.unseen_ticks)
  fall = unseen_ticks - known.opening_ticks()
  lag = min((known.fast else known_slow).lag, max(fall - known.force_ticks(settings), 0.0))
  fast_ticks = F64(fast.ticks)
  slow_ticks = F64(slow.ticks)
  arrived = F64(rise(fast.from, slow.to))

  // The fast stream's part is negative after one lag, since the reading may still include its
  // force.
  flow = arrived / max(fast_ticks + slow_ticks - lag, 1.0)
  fast_falling = flow * (lag - min(slow_ticks, unseen_ticks))
  falling = fast_falling + known_slow.flow * min(known_slow.lag, slow_ticks)
  if not speed.is_steady(fast, unseen_ticks, settings) { return falling }

  // A sluggish machine holds back more than that. A steady leg shows how much, by what it sent.
  open_ticks = fast_ticks - (unseen_ticks - lag)
  max(falling, fast.flow * open_ticks + known_slow.flow * slow_ticks - arrived)
}

// How much a run's top-ups can add, with one to spare. Until a pulse has shown otherwise, the valve
// may take half of each to open.
fn top_up_reach(known: Material, settings: Settings) -> F64 {
  longest = F64(settings.longest_pulse)
  opening = if known.pulse_lag is none { longest / 2.0 } else { known.opening_ticks() }
  pulses = F64(max(settings.max_top_ups - 1, 0))
  known.slow_or_guess(settings).flow * max(longest - opening, 0.0) * pulses
}
