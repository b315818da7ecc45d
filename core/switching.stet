// The usual switch points: when to slow the feed, and when to stop it.

import ./material { Material }
import ./settings { Settings }
import ./speed { Leg }

// Whether one more fast tick would leave the slow phase too little of the `remaining` distance.
internal fn should_slow(known: Material, fast: Leg, remaining: F64, settings: Settings) -> Bool {
  // A new material's first run is all slow. With nothing known, a fast feed could put many times a
  // small target in the air before the reading moved.
  slow = known.slow else return true

  usual = known.fast_or_guess(settings)
  is_steady = is_surely_steady(known, fast, known.response(usual), settings)
  var forecast = usual.forecast_from_rest(fast, is_steady)

  // If the fast lag hasn't been timed, what this leg has yet to land may show that it's longer.
  if known.longest_fast_lag is some(longest) {
    unlanded = fast.unlanded(forecast.flow)
    forecast.overrun = max(forecast.overrun, min(unlanded, forecast.flow * longest))
  }

  // If the two speeds are far apart, a forecast that's a little low uses up much of the slow phase.
  // So this takes the higher of two estimates, and adds a tenth.
  overrun = 1.1 * max(forecast.overrun, forecast.flow * min(usual.lag, F64(fast.ticks)))

  // While the fast stream lands, the reading is high by its force, and mustn't reach the target.
  force = stream_force(known, fast, forecast.flow, settings)
  remaining <= overrun + force + forecast.flow + slow.flow * planned_slow_ticks(known, settings)
}

// How much to allow for the force of the fast stream.
fn stream_force(known: Material, fast: Leg, flow: F64, settings: Settings) -> F64 {
  delay = known.delay else return 0.0
  lag = known.slow_or_guess(settings).lag
  force = flow * known.force_ticks(settings)

  // A force that leaves no lag at all may be larger still, and until it lands nothing shows that.
  if lag < 1.0 and F64(fast.ticks) < delay { max(force, F64(settings.rebound)) } else { force }
}

internal fn planned_slow_ticks(known: Material, settings: Settings) -> F64 {
  usual = speed.ticks_after_fast(known.longest_response(settings), settings)
  max(usual, ticks_to_outlast_fast_lag(known, settings))
}

// Whether a leg's measured flow is its own, even if the fast lag is longer than was learned.
fn is_surely_steady(known: Material, leg: Leg, response: F64, settings: Settings) -> Bool {
  speed.is_steady(leg, response, settings)
    and F64(leg.ticks) >= ticks_to_outlast_fast_lag(known, settings)
}

// Until the fast lag has been timed, a leg has to last the longest that it may be, and then long
// enough to measure the flow. Treating that bound as a known lag would slow every fill whose fast
// phase is short. So it's waited out only once, and the window is that of a lag halfway to it.
fn ticks_to_outlast_fast_lag(known: Material, settings: Settings) -> F64 {
  longest = known.longest_fast_lag else return 0.0
  longest + F64(speed.flow_window(longest / 2.0, settings))
}

// Whether stopping now would land nearer the target than stopping a tick later.
internal fn should_stop(
  known: Material,
  fast: Leg,
  slow: Leg,
  remaining: F64,
  settings: Settings,
) -> Bool {
  usual = known.slow_or_guess(settings)
  forecast = if fast.ticks == 0 {
    is_steady = speed.is_steady(slow, known.response(usual), settings)
    leg = if is_steady { slow } else { usual.without_impact(slow, known.delay else 0.0, settings) }
    usual.forecast_from_rest(leg, is_steady)
  } else {
    is_steady = is_surely_steady(known, slow, known.longest_response(settings), settings)
    usual.forecast_after_fast(slow, is_steady)
  }

  remaining <= forecast.overrun + forecast.flow / 2.0
}

// What a slow leg has on its way, whatever has arrived. A short leg's forecast takes off what has,
// and a lump makes that too much.
internal fn least_overrun(known: Material, slow: Leg, settings: Settings) -> F64 {
  flow = known.slow?.flow else slow.flow
  flow * min(known.slow_or_guess(settings).lag, F64(slow.ticks))
}
