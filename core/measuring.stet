// Works out the flows and lags that a run showed, once its reading has settled after the first
// stop. How much of that is believed is up to learning.stet.

import ./legs { Legs }
import ./lowering
import ./material { Material }
import ./settings { Settings }
import ./speed { Speed }
import ./target { rise }

// A speed is none if the run showed nothing about it.
internal data Speeds { fast: Speed?, slow: Speed? }

// Shares out what arrived between the two legs.
internal fn speeds_of(known: Material, legs: Legs, settled: Int, settings: Settings) -> Speeds {
  if legs.fast.ticks == 0 {
    return Speeds { fast: none, slow: slow_from_rest(known, legs, settled, settings) }
  }

  slow = slow_after_fast(known, legs, settled, settings)
  slow_flow = (slow else known.slow_or_guess(settings)).flow
  Speeds { fast: fast_speed(known, legs, slow_flow, settled, settings), slow }
}

// With no fast leg, the mean flow is exact. On a sluggish machine the meter can still be short of
// that, and a fill that's timed by too low a flow goes over.
fn slow_from_rest(known: Material, legs: Legs, settled: Int, settings: Settings) -> Speed? {
  mean_flow = F64(rise(legs.slow.from, settled)) / F64(legs.slow.ticks)
  var seen = try slow_speed(known, legs, mean_flow, settled, settings)
  seen.raise_flow_to(mean_flow)
  seen
}

fn slow_after_fast(known: Material, legs: Legs, settled: Int, settings: Settings) -> Speed? {
  // The fast leg was still landing, and its flow would pass for the slow one.
  if lowering.is_cut_short(known, legs, settings) { return none }

  // The learned flow is a last resort, since it can't show that it's wrong.
  Legs { slow, arrival, .. } = legs
  shows_flow = slow.shows_own_flow(F64(rise(slow.to, settled)), arrival, settings)
  flow = if shows_flow { slow.flow } else { known.slow_or_guess(settings).flow }
  slow_speed(known, legs, flow, settled, settings)
}

fn slow_speed(known: Material, legs: Legs, flow: F64, settled: Int, settings: Settings) -> Speed? {
  // If the delay has just grown, going by the learned one would pass fast flow off as slow.
  delay = known.delay.map(learned => max(learned, F64(legs.arrival.unseen_ticks))) else 0.0
  overrun = F64(rise(legs.slow.to, settled))
  known.slow_or_guess(settings).observed(legs.slow, overrun, flow, delay, settings)
}

// Whatever the slow leg didn't send was the fast leg's overrun.
fn fast_speed(
  known: Material,
  legs: Legs,
  slow_flow: F64,
  settled: Int,
  settings: Settings,
) -> Speed? {
  Legs { fast, handover, slow, arrival, .. } = legs

  // Only the handover is estimated from the flow, since over a long leg a small error in that would
  // swamp the answer.
  slow_sent = slow_flow * F64(handover.ticks) + F64(rise(handover.to, slow.to))
  overrun = F64(rise(slow.from, settled)) - slow_sent
  sent = F64(rise(fast.from, fast.to)) + overrun

  usual = known.fast else known.slow_or_guess(settings)
  mean_flow = sent / F64(fast.ticks)
  var seen = try usual.observed(fast, overrun, mean_flow, known.delay else 0.0, settings)
  if not fast.shows_own_flow(overrun, arrival, settings) {
    seen.raise_flow_to(cautious_fast_flow(known, legs, sent, settings))
  }

  seen
}

// The flow of a fast leg that was too short to measure it. This errs high, since too low a flow
// keeps the next fast phase on for too long, with nothing yet on the scale to show it.
fn cautious_fast_flow(known: Material, legs: Legs, sent: F64, settings: Settings) -> F64 {
  open_ticks = F64(legs.fast.ticks) - known.opening_ticks()
  flow = sent / max(open_ticks, 1.0)

  // A first lesson is taken whole, and a leg that had barely begun to land is too rough for that.
  is_rough = legs.is_fast_rough(settings)
  guess = known.fast_or_guess(settings).flow
  if known.fast is none and is_rough and 0.0 <= flow < guess {
    speed.blend(guess, flow)
  } else {
    flow
  }
}

// The lag that a run showed, in full. The one in `seen` is no longer than its leg, and rests on one
// measurement of the flow, which is too rough to be believed at once.
internal fn full_lag(
  known: Material,
  legs: Legs,
  seen: Speeds,
  settled: Int,
  settings: Settings,
) -> F64 {
  Legs { fast, slow, arrival, .. } = legs
  known_slow = known.slow_or_guess(settings)
  unseen_ticks = F64(arrival.unseen_ticks)

  // A slow leg that ended before any of it had landed shows only how long that took. What a
  // sluggish machine adds to it is unknown, but is no more than the old lag.
  if slow.ticks <= arrival.unseen_ticks and unseen_ticks > known.response(known_slow) {
    return unseen_ticks + known_slow.lag
  }

  // The learned flow is the steadier one, if noise can explain the difference.
  measured = seen.slow?.flow else known_slow.flow
  error = F64(settings.noise) / F64(settings.flow_ticks)
  flow = min(max(known_slow.flow, measured - error), measured + error)

  // Fast feed is still landing as a short slow leg ends. Then a long fast leg shows the lag, and
  // failing that, whatever arrived beyond what the slow leg sent.
  overrun = F64(rise(slow.to, settled))
  if seen.fast is some(seen_fast) and not slow.shows_own_flow(overrun, arrival, settings) {
    if F64(fast.ticks) > max(seen_fast.lag, unseen_ticks) { return seen_fast.lag }
    excess = overrun - flow * F64(slow.ticks)
    if excess > 0.0 { return F64(slow.ticks) + excess / seen_fast.flow }
  }

  speed.lag_of(slow, overrun, flow)
}
