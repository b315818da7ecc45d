// Refines a material from a settled result.

import ./arrival { Arrival }
import ./legs { Legs }
import ./lowering
import ./material { Material, PulseLag }
import ./settings { Settings }
import ./speed { Flow, Lag, Speed }
import ./target { Grade, rise }
import ./top_up { Pulse }

// A rise is no sign of a lag if the run sent nothing, or if it came too late to be what was sent.
internal fn can_show_lag(legs: Legs, settings: Settings) -> Bool {
  legs.was_fed() and legs.arrival.has_shown_in_time(settings)
}

// What one result showed about each speed.
internal data Lesson { fast: Speed?, slow: Speed? }

internal fn Lesson.with_no_longer_lags(self, known: Material, settings: Settings) -> Lesson {
  slow = known.slow_or_guess(settings)
  Lesson {
    fast: @fast?.with_lag_of_at_most((known.fast else slow).lag),
    slow: @slow?.with_lag_of_at_most(slow.lag),
  }
}

// Shares out what arrived between the two legs, now that the reading has `settled`.
internal fn lesson_of(known: Material, legs: Legs, settled: Int, settings: Settings) -> Lesson {
  Legs { fast, handover, slow, .. } = legs
  known_slow = known.slow_or_guess(settings)
  delay = known.delay else 0.0
  since_slowing = F64(rise(slow.from, settled))
  slow_overrun = F64(rise(slow.to, settled))

  // After a fast leg, the learned flow is a last resort, since it can't show that it's wrong.
  slow_flow = if fast.ticks == 0 {
    since_slowing / F64(slow.ticks)
  } else if slow.shows_own_flow(slow_overrun, legs.arrival, settings) {
    slow.flow
  } else {
    known_slow.flow
  }

  // If the delay has just grown, going by the learned one would pass fast flow off as slow.
  slow_delay = if known.delay is none { delay } else { max(delay, F64(legs.arrival.unseen_ticks)) }
  var seen_slow = known_slow.observed(slow, slow_overrun, slow_flow, slow_delay, settings)

  // So would a slow leg that was cut short while the fast one was still landing.
  if fast.ticks > 0 and lowering.is_cut_short(known, legs, settings) { seen_slow = none }

  // On a sluggish machine the meter can still be short of the real flow, and a fill that's timed by
  // that goes over. With no fast leg, the mean is exact.
  if fast.ticks == 0 {
    var seen = seen_slow else return Lesson { fast: none, slow: none }
    seen.raise_flow_to(slow_flow)
    return Lesson { fast: none, slow: seen }
  }

  // Whatever the slow leg didn't send was the fast leg's overrun. Only the handover is estimated
  // from the flow, since over a long leg a small error in that would swamp the answer.
  slow_sent =
    (seen_slow else known_slow).flow * F64(handover.ticks) + F64(rise(handover.to, slow.to))
  fast_overrun = since_slowing - slow_sent
  fast_sent = F64(rise(fast.from, fast.to)) + fast_overrun
  fast_flow = fast_sent / F64(fast.ticks)
  var seen_fast =
    (known.fast else known_slow).observed(fast, fast_overrun, fast_flow, delay, settings)

  if edit seen_fast is some(seen)
      and not fast.shows_own_flow(fast_overrun, legs.arrival, settings) {
    seen.raise_flow_to(cautious_fast_flow(known, legs, fast_sent, settings))
  }

  Lesson { fast: seen_fast, slow: seen_slow }
}

// The flow of a fast leg that was too short to measure it. This errs high, since too low a flow
// keeps the next fast phase on for too long, with nothing yet on the scale to show it.
fn cautious_fast_flow(known: Material, legs: Legs, sent: F64, settings: Settings) -> F64 {
  open_ticks = F64(legs.fast.ticks) - known.opening_ticks()
  flow = sent / max(open_ticks, 1.0)

  // A first lesson is taken whole, and a leg that had barely begun to land is too rough for that.
  is_rough = legs.is_fast_rough(settings)
  guess = known.fast_or_guess(settings).flow
  if known.fast is none and is_rough and 0.0 <= flow < guess { blend(guess, flow) } else { flow }
}

internal fn learn(edit known: Material, lesson: Lesson) {
  if lesson.slow is some(seen) { known.slow = blended(known.slow else seen, seen) }

  // Slowing too late spoils a fill, while slowing too early only takes time. So a rise in the fast
  // overrun is believed at once.
  if lesson.fast is some(seen) {
    usual = blended(known.fast else seen, seen)
    known.fast = Speed { flow: max(usual.flow, seen.flow), lag: max(usual.lag, seen.lag) }
  }
}

// A short first fast leg teaches the slow lag as its own, though the fast one may be longer. This
// keeps a bound on it until a leg has been long enough to tell. It goes before `learn`.
internal fn learn_longest_fast_lag(
  edit known: Material,
  legs: Legs,
  lesson: Lesson,
  settings: Settings,
) {
  is_timed = known.fast is not none and known.longest_fast_lag is none
  if lesson.fast is none or is_timed { return }

  known.longest_fast_lag = if legs.fast.ticks <= legs.arrival.unseen_ticks
      or not can_show_lag(legs, settings) {
    some(known.longest_fast_lag else settings.lag_guess)
  } else if legs.is_fast_rough(settings) {
    // The fall has shown, and what a sluggish machine adds to it is no more than the slow lag.
    Lag.of(F64(legs.arrival.unseen_ticks) + known.slow_or_guess(settings).lag)
  } else {
    none
  }
}

internal fn learn_delay(edit known: Material, legs: Legs, settled: Int, settings: Settings) {
  has_delivered = can_show_lag(legs, settings) and rise(legs.fast.from, settled) > settings.noise
  if settings.rebound == 0 or not has_delivered { return }
  seen = Lag.of(F64(legs.arrival.unseen_ticks)) else return
  known.delay = blend(known.delay else seen, seen)
}

internal fn learn_from_pulse(
  edit known: Material,
  pulse: Pulse,
  arrival: Arrival,
  settled: Int,
  settings: Settings,
) {
  if pulse.sizing.is_flow_in_doubt { return }

  // A pulse that delivered nothing may have met a blockage, which says nothing about the next run.
  if rise(pulse.from, settled) <= settings.noise { return }
  seen = pulse.observed_lag(settled) else return
  if not arrival.has_shown_in_time(settings) and seen > (known.pulse_lag else 0.0) { return }
  known.pulse_lag = blend(known.pulse_lag else seen, seen)
}

// The lag that a result showed, in full. A lesson's is no longer than its leg, and rests on one
// measurement of the flow, which is too rough to be believed at once.
internal fn full_lag(
  known: Material,
  legs: Legs,
  lesson: Lesson,
  settled: Int,
  settings: Settings,
) -> F64 {
  Legs { fast, slow, arrival, .. } = legs
  overrun = F64(rise(slow.to, settled))

  // The learned flow is the steadier one, if noise can explain the difference.
  usual = known.slow_or_guess(settings).flow
  measured = lesson.slow?.flow else usual
  error = F64(settings.noise) / F64(settings.flow_ticks)
  flow = min(max(usual, measured - error), measured + error)

  // Fast feed is still landing as a short slow leg ends. Then a long fast leg shows the lag, and
  // failing that, whatever arrived beyond what the slow leg sent.
  if lesson.fast is some(seen) and not slow.shows_own_flow(overrun, arrival, settings) {
    if F64(fast.ticks) > max(seen.lag, F64(arrival.unseen_ticks)) { return seen.lag }
    excess = overrun - flow * F64(slow.ticks)
    if excess > 0.0 { return F64(slow.ticks) + excess / seen.flow }
  }

  speed.lag_of(slow, overrun, flow)
}

// One fill that's over can be a fluke, but after two in a row a longer lag is believed at once. A
// fill that was cut short is no sign of one.
internal fn learn_from_grade(
  edit known: Material,
  legs: Legs,
  grade: Grade,
  shown_lag: F64,
  settings: Settings,
) {
  if not legs.was_fed() { return }
  is_confirmed = known.was_over and grade == :over
  known.was_over = grade == :over
  slow = known.slow else return
  if not is_confirmed or lowering.is_cut_short(known, legs, settings) { return }

  // If the first feed never showed, as when it's too short to open the valve, its delay is no lag.
  if not can_show_lag(legs, settings) { return }

  // A slow leg that ended before any of it had landed shows only the delay. What a sluggish machine
  // adds to that is unknown, but it's no more than the old lag.
  delay = F64(legs.arrival.unseen_ticks)
  is_unseen = legs.slow.ticks <= legs.arrival.unseen_ticks
  lag = if is_unseen and delay > known.response(slow) { delay + slow.lag } else { shown_lag }
  believe_at_once(edit known, lag, delay)
}

// A small fill is timed by its flow alone, so it's good however long the lag has grown, and the
// next large one would be far over. But product that shows only after the feed has been off for the
// lag and `settle_ticks` is no fluke.
internal fn learn_from_late_product(
  edit known: Material,
  legs: Legs,
  settled: Int,
  settings: Settings,
) {
  if not can_show_lag(legs, settings) { return }
  slow = known.slow else return
  delay = F64(legs.arrival.unseen_ticks)
  off_ticks = delay - F64(legs.fast.ticks) - F64(legs.slow.ticks)
  if off_ticks < known.response(slow) + F64(settings.settle_ticks) { return }

  // On a sluggish machine, little more than the noise takes much longer than the lag to show.
  if rise(legs.fast.from, settled) <= 2 * i128(settings.noise) { return }
  if lowering.is_cut_short(known, legs, settings) { return }

  // The lag has grown by as much as the delay. If the old delay is unknown, this errs long.
  believe_at_once(edit known, slow.lag + delay - (known.delay else 0.0), delay)
}

fn believe_at_once(edit known: Material, lag: F64, delay: F64) {
  // The next fill may have a fast phase, even if this one had none.
  known.slow = known.slow?.with_lag_of_at_least(lag)
  known.fast = known.fast?.with_lag_of_at_least(lag)
  if known.delay is some(usual) and usual < delay { known.delay = Lag.of(delay) }
}

fn blended(known: Speed, seen: Speed) -> Speed {
  Speed { flow: blend(known.flow, seen.flow), lag: blend(known.lag, seen.lag) }
}

// Moves a quarter of the way, so that one odd result can't throw the next fill far.
fn blend(known: F64, seen: F64) -> F64 {
  require known.is_finite(), seen.is_finite()
  claim known <= result <= seen or seen <= result <= known

  next = known + (seen - known) / 4.0
  next.clamp(min(known, seen), max(known, seen))
}
