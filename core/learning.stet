// Decides what a run teaches. It can teach at three moments, which each have one function here:
// when its reading first settles, when each pulse has settled, and when it's classed.
//
// All three refine the run's own copy of the material. The Controller keeps that copy only if the
// run finishes undisturbed, so one that's aborted or disturbed later teaches nothing after all.

import ./arrival { Arrival }
import ./history { has_no_longer_lag }
import ./legs { Legs }
import ./lowering
import ./material { Material }
import ./measuring { Speeds, speeds_of }
import ./settings { Settings }
import ./speed { Lag, Speed, blend }
import ./target { Grade, rise }
import ./top_up { Pulse }

// What a run knows once its reading has first settled.
internal data Lesson {
  material: Material,
  // The best estimate of the run's own slow flow, or 0 if there's none.
  slow_flow: F64,
  // The lag to believe at once, if the run turns out to be the second in a row that's over.
  suspected_lag: F64? = none,
}

internal fn lesson_of(
  known: Material,
  legs: Legs,
  settled: Int,
  is_disturbed: Bool,
  settings: Settings,
) -> Lesson {
  claim if is_disturbed or not legs.was_fed() { identical(result.material, known) }
  claim if not legs.arrival.has_shown_in_time(settings) {
    has_no_longer_lag(result.material, known, settings) and result.suspected_lag is none
  }

  // The rise isn't the feed's doing, or not only that, so it teaches nothing.
  if is_disturbed or not legs.was_fed() {
    slow = known.slow else speeds_of(known, legs, settled, settings).slow
    return Lesson { material: known, slow_flow: slow?.flow else 0.0 }
  }

  // It came too late to be what was sent. It teaches flows, as any unnoticed lump does, but no
  // longer lag.
  if not legs.arrival.has_shown_in_time(settings) {
    seen = speeds_of(known, legs, settled, settings)
    return Lesson {
      material: with_no_longer_lags(known, seen, settings),
      slow_flow: (seen.slow else known.slow)?.flow else 0.0,
    }
  }

  // Otherwise it teaches how long product takes to show, and then the speeds as judged by that.
  timed = with_delay(with_late_product(known, legs, settled, settings), legs, settled, settings)
  seen = speeds_of(timed, legs, settled, settings)
  material = with_speeds(timed, seen, shown_fast_lag_bound(timed, legs, settings))
  Lesson {
    material,
    slow_flow: (seen.slow else known.slow)?.flow else 0.0,
    suspected_lag: material.slow.map(
      _ => measuring.full_lag(material, legs, seen, settled, settings)
    ),
  }
}

// A pulse teaches only the lag for pulses.
internal fn learn_from_pulse(
  edit known: Material,
  pulse: Pulse,
  arrival: Arrival,
  settled: Int,
  settings: Settings,
) {
  // What looks like a lag may be a different flow.
  if pulse.sizing.is_flow_in_doubt { return }

  // A pulse that delivered nothing may have met a blockage, which says nothing about the next run.
  if rise(pulse.from, settled) <= settings.noise { return }
  seen = pulse.observed_lag(settled) else return
  if not arrival.has_shown_in_time(settings) and seen > (known.pulse_lag else 0.0) { return }
  known.pulse_lag = blend(known.pulse_lag else seen, seen)
}

// One fill that's over can be a fluke, but after two in a row a longer lag is believed at once. A
// fill that was cut short is no sign of one.
internal fn learn_from_grade(
  edit known: Material,
  legs: Legs,
  grade: Grade,
  suspected_lag: F64?,
  settings: Settings,
) {
  if not legs.was_fed() { return }
  is_second_over = known.was_over and grade == :over
  known.was_over = grade == :over
  lag = suspected_lag else return
  if is_second_over and not lowering.is_cut_short(known, legs, settings) {
    known = with_lag_at_once(known, lag, legs.arrival)
  }
}

// A small fill is timed by its flow alone, so it's good however long the lag has grown, and the
// next large one would be far over. But product that shows only after the feed has been off for the
// lag and `settle_ticks` is no fluke.
fn with_late_product(known: Material, legs: Legs, settled: Int, settings: Settings) -> Material {
  slow = known.slow else return known
  unseen_ticks = F64(legs.arrival.unseen_ticks)
  off_ticks = unseen_ticks - F64(legs.fast.ticks) - F64(legs.slow.ticks)
  if off_ticks < known.response(slow) + F64(settings.settle_ticks) { return known }

  // On a sluggish machine, little more than the noise takes much longer than the lag to show.
  if rise(legs.fast.from, settled) <= 2 * i128(settings.noise) { return known }
  if lowering.is_cut_short(known, legs, settings) { return known }

  // The lag has grown by as much as the delay. If the old delay is unknown, this errs long.
  with_lag_at_once(known, slow.lag + unseen_ticks - (known.delay else 0.0), legs.arrival)
}

// This goes for both speeds, since the next fill may have a fast phase even if this one had none.
fn with_lag_at_once(known: Material, lag: F64, arrival: Arrival) -> Material {
  seen_delay = F64(arrival.unseen_ticks)
  is_longer = known.delay is some(usual) and usual < seen_delay
  Material {
    ..known,
    fast: known.fast?.with_lag_of_at_least(lag),
    slow: known.slow?.with_lag_of_at_least(lag),
    delay: if is_longer { Lag.of(seen_delay) } else { known.delay },
  }
}

fn with_delay(known: Material, legs: Legs, settled: Int, settings: Settings) -> Material {
  if settings.rebound == 0 or rise(legs.fast.from, settled) <= settings.noise { return known }
  seen = Lag.of(F64(legs.arrival.unseen_ticks)) else return known
  Material { ..known, delay: blend(known.delay else seen, seen) }
}

// The `fast_lag_bound` is the most that the fast lag may be, or none if this run has timed it.
fn with_speeds(known: Material, seen: Speeds, fast_lag_bound: Lag?) -> Material {
  var next = known
  if seen.slow is some(slow) { next.slow = (known.slow else slow).blended_with(slow) }

  // Slowing too late spoils a fill, while slowing too early only takes time. So a rise in the fast
  // overrun is believed at once.
  if seen.fast is some(fast) {
    usual = (known.fast else fast).blended_with(fast)
    next.fast = Speed { flow: max(usual.flow, fast.flow), lag: max(usual.lag, fast.lag) }

    was_timed = known.fast is not none and known.longest_fast_lag is none
    if not was_timed { next.longest_fast_lag = fast_lag_bound }
  }

  next
}

// Learns the speeds that were `seen`, taking each lag to be no longer than the one that's known.
fn with_no_longer_lags(known: Material, seen: Speeds, settings: Settings) -> Material {
  slow = known.slow_or_guess(settings)
  believed = Speeds {
    fast: seen.fast?.with_lag_of_at_most((known.fast else slow).lag),
    slow: seen.slow?.with_lag_of_at_most(slow.lag),
  }

  with_speeds(known, believed, known.longest_fast_lag else settings.lag_guess)
}

// A short first fast leg teaches the slow lag as its own, though the fast one may be longer. So a
// bound on it is kept until a leg has been long enough to tell.
fn shown_fast_lag_bound(known: Material, legs: Legs, settings: Settings) -> Lag? {
  unseen_ticks = legs.arrival.unseen_ticks
  if legs.fast.ticks <= unseen_ticks { return known.longest_fast_lag else settings.lag_guess }
  if not legs.is_fast_rough(settings) { return none }

  // The fall has shown, and what a sluggish machine adds to it is no more than the slow lag.
  Lag.of(F64(unseen_ticks) + known.slow_or_guess(settings).lag)
}
