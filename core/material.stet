// What's been learned about one material, and the switch points that follow from it.

import json { Json }
import ./settings { Settings }
import ./speed { Lag, Leg, Speed }
import ./target { rise }

// How many ticks' worth of slow flow a pulse delivers beyond its length. It's negative for a valve
// that's slower to open than to close.
pub type PulseLag = F64 where -speed.largest <= it <= speed.largest

// Each field is none until a run has measured it, so `Material {}` is a new material.
pub data Material {
  fast: Speed? = none,
  slow: Speed? = none,
  pulse_lag: PulseLag? = none,
  // How many ticks the reading stays still after the feed starts. It's only learned if `rebound` is
  // set, since the lags cover it unless the scale feels the stream.
  delay: Lag? = none,
  // Whether the last fill that was learned from was over.
  was_over: Bool = false,
  // While every fast phase has been too short to show its lag, this is the most that it may be.
  longest_fast_lag: Lag? = none,
}

Material is Json { omits_defaults = true }

// Whether one more fast tick would leave the slow phase too little of the `remaining` distance.
internal fn Material.should_slow(self, fast: Leg, remaining: F64, settings: Settings) -> Bool {
  // A new material's first run is all slow. With nothing known, a fast feed could put many times a
  // small target in the air before the reading moved.
  slow = @slow else return true

  known = @fast_or_guess(settings)
  var forecast = known.forecast_from_rest(fast, max(@delay else 0.0, @untimed_response()), settings)

  // If the fast lag hasn't been timed, what this leg has yet to land may show that it's longer.
  if @longest_fast_lag is some(longest) {
    unlanded = fast.unlanded(forecast.flow)
    forecast.overrun = max(forecast.overrun, min(unlanded, forecast.flow * longest))
  }

  // If the two speeds are far apart, a forecast that's a little low uses up much of the slow phase.
  // So this takes the higher of two estimates, and adds a tenth.
  overrun = 1.1 * max(forecast.overrun, forecast.flow * min(known.lag, F64(fast.ticks)))

  // While the fast stream lands, the reading is high by its force, and mustn't reach the target.
  force = @stream_force(fast, forecast.flow, settings)
  remaining <= overrun + force + forecast.flow + slow.flow * @planned_slow_ticks(settings)
}

// How many ticks' worth of flow the stream's force adds to the reading. It shows in how much
// shorter the lag is than the delay.
fn Material.force_ticks(self, settings: Settings) -> F64 {
  max((@delay else 0.0) - @slow_or_guess(settings).lag, 0.0)
}

// How much to allow for the force of the fast stream.
fn Material.stream_force(self, fast: Leg, flow: F64, settings: Settings) -> F64 {
  delay = @delay else return 0.0
  lag = @slow_or_guess(settings).lag
  force = flow * @force_ticks(settings)

  // A force that leaves no lag at all may be larger still, and until it lands nothing shows that.
  if lag < 1.0 and F64(fast.ticks) < delay { max(force, F64(settings.rebound)) } else { force }
}

internal fn Material.planned_slow_ticks(self, settings: Settings) -> F64 {
  usual = speed.ticks_after_fast(@longest_response(settings), settings)
  max(usual, speed.ticks_to_steady(@untimed_response(), settings))
}

// A leg is steady after two responses, so by this one it outlasts the longest that the fast lag may
// be. Going by all of that lag would slow every fill whose fast phase is short.
fn Material.untimed_response(self) -> F64 { (@longest_fast_lag else 0.0) / 2.0 }

// How many ticks a command takes to show in the reading at the `known` speed. Time things by this
// and not by the lag, which the stream's force shortens.
internal fn Material.response(self, known: Speed) -> F64 { max(known.lag, @delay else 0.0) }

internal fn Material.longest_response(self, settings: Settings) -> F64 {
  max(@response(@slow_or_guess(settings)), @response(@fast_or_guess(settings)))
}

// How long after a fast leg its product may still be landing.
internal fn Material.fast_ticks_in_air(self, settings: Settings) -> Int {
  max(@response(@fast_or_guess(settings)), @longest_fast_lag else 0.0).ceil().to_int_clamped(0)
}

// Whether stopping now would land nearer the target than stopping a tick later.
internal fn Material.should_stop(
  self,
  fast: Leg,
  slow: Leg,
  remaining: F64,
  settings: Settings,
) -> Bool {
  known = @slow_or_guess(settings)
  forecast = if fast.ticks == 0 {
    delay = @delay else 0.0
    known.forecast_from_rest(known.without_impact(slow, delay, settings), delay, settings)
  } else {
    response = max(@longest_response(settings), @untimed_response())
    known.forecast_after_fast(slow, response, settings)
  }

  remaining <= forecast.overrun + forecast.flow / 2.0
}

// Whether to stop while a fast leg is still landing. `should_stop` leaves that product out, since
// the slow phase outlasts it unless the target is lowered. The run's own product took `unseen`
// ticks to show.
internal fn Material.has_sent_enough(
  self,
  fast: Leg,
  slow: Leg,
  unseen: Int,
  remaining: F64,
  settings: Settings,
) -> Bool {
  if fast.ticks == 0 { return false }

  // The guess at the fast speed is so high that stopping by it could leave too much to top up.
  known = @slow_or_guess(settings)
  at_slowing = (@fast else known).forecast_from_rest(fast, @delay else 0.0, settings).overrun
  expected = at_slowing + known.flow * F64(slow.ticks) - F64(rise(slow.from, slow.to))

  // The learned fast figures err high too, and a stop is final. So they're trusted only as far as
  // top-ups could make up for their being wrong.
  shown = @shown_overrun(fast, slow, unseen, settings)
  overrun = if expected - shown <= @top_up_reach(settings) { expected } else { shown }
  remaining <= overrun + known.flow / 2.0
}

// What's on its way soon after a fast leg, going by the flow that this run has shown. It errs low.
fn Material.shown_overrun(self, fast: Leg, slow: Leg, unseen: Int, settings: Settings) -> F64 {
  known = @slow_or_guess(settings)
  fall = F64(unseen) - @opening_ticks()
  lag = min((@fast else known).lag, max(fall - @force_ticks(settings), 0.0))
  fast_ticks = F64(fast.ticks)
  slow_ticks = F64(slow.ticks)
  arrived = F64(rise(fast.from, slow.to))

  // The fast stream's part is negative after one lag, since the reading may still include its
  // force.
  flow = arrived / max(fast_ticks + slow_ticks - lag, 1.0)
  falling = flow * (lag - min(slow_ticks, F64(unseen))) + known.flow * min(known.lag, slow_ticks)
  if not speed.is_steady(fast, F64(unseen), settings) { return falling }

  // A sluggish machine holds back more than that. A steady leg shows how much, by what it sent.
  open_ticks = fast_ticks - (F64(unseen) - lag)
  max(falling, fast.flow * open_ticks + known.flow * slow_ticks - arrived)
}

// How much a run's top-ups can add, with one to spare. Until a pulse has shown otherwise, the valve
// may take half of each to open.
fn Material.top_up_reach(self, settings: Settings) -> F64 {
  longest = F64(settings.longest_pulse)
  open_ticks = if @pulse_lag is none { longest / 2.0 } else { max(longest - @opening_ticks(), 0.0) }
  @slow_or_guess(settings).flow * open_ticks * F64(max(settings.max_top_ups - 1, 0))
}

// How long the valve takes to open, as far as pulses have shown.
internal fn Material.opening_ticks(self) -> F64 { max(-(@pulse_lag else 0.0), 0.0) }

// What a slow leg has on its way, whatever has arrived. A short leg's forecast takes off what has,
// and a lump makes that too much.
internal fn Material.least_overrun(self, slow: Leg, settings: Settings) -> F64 {
  flow = @slow?.flow else slow.flow
  flow * min(@slow_or_guess(settings).lag, F64(slow.ticks))
}

internal fn Material.slow_or_guess(self, settings: Settings) -> Speed {
  @slow else Speed { flow: 0.0, lag: settings.lag_guess }
}

internal fn Material.fast_or_guess(self, settings: Settings) -> Speed {
  slow = @slow_or_guess(settings)
  flow = min(slow.flow * settings.speed_ratio_guess, speed.largest)
  prove 0.0 <= flow <= speed.largest

  // One run's slow lag can be far too short on a noisy sensor, and fast flow would multiply that.
  @fast else Speed { flow, lag: max(slow.lag, settings.lag_guess) }
}
