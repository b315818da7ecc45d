// Refines a material from a settled result.

import ./material { Material, PulseLag }
import ./settings { Settings }
import ./speed { Leg, Speed }
import ./target { rise }
import ./top_up { Pulse }

// What one result showed about each speed.
internal data Lesson { fast: Speed?, slow: Speed? }

// Shares out what arrived between the two legs, now that the reading has `settled`.
internal fn lesson_of(
  known: Material,
  fast: Leg,
  slow: Leg,
  settled: Int,
  settings: Settings,
) -> Lesson {
  known_slow = known.slow_or_guess(settings)
  since_slowing = F64(rise(slow.from, settled))
  slow_flow = if fast.ticks == 0 { since_slowing / F64(slow.ticks) } else { known_slow.flow }
  seen_slow = known_slow.observed(slow, F64(rise(slow.to, settled)), slow_flow, settings)

  // Whatever the slow leg didn't send was the fast leg's overrun.
  fast_overrun = since_slowing - (seen_slow else known_slow).flow * F64(slow.ticks)
  fast_flow = (F64(rise(fast.from, fast.to)) + fast_overrun) / F64(fast.ticks)
  seen_fast = known.fast_or_guess(settings).observed(fast, fast_overrun, fast_flow, settings)

  Lesson { fast: seen_fast, slow: seen_slow }
}

internal fn learn(edit known: Material, lesson: Lesson) {
  if lesson.slow is some(seen) { known.slow = blended(known.slow else seen, seen) }

  // Slowing too late spoils a fill, while slowing too early only takes time. So a rise in the fast
  // overrun is believed at once.
  if lesson.fast is some(seen) {
    usual = blended(known.fast else seen, seen)
    known.fast = Speed { flow: max(usual.flow, seen.flow), lag: max(usual.lag, seen.lag) }
  }
}

internal fn learn_from_pulse(edit known: Material, pulse: Pulse, settled: Int, settings: Settings) {
  // A pulse that delivered nothing may have met a blockage, which says nothing about the next run.
  if rise(pulse.from, settled) <= settings.noise { return }
  seen = pulse.observed_lag(settled) else return
  known.pulse_lag = blend(known.pulse_lag else seen, seen)
}

fn blended(known: Speed, seen: Speed) -> Speed {
  Speed { flow: blend(known.flow, seen.flow), lag: blend(known.lag, seen.lag) }
}

// Moves a quarter of the way, so that one odd result can't throw the next fill far.
fn blend(known: F64, seen: F64) -> F64 {
  require known.is_finite(), seen.is_finite()
  claim known <= result <= seen or seen <= result <= known

  next = known + (seen - known) / 4.0
  next.clamp(min(known, seen), max(known, seen))
}
