// The model of one speed of the feed: its overrun is its flow times its lag.

import ./arrival { Arrival }
import ./flow { most_flow_from_jump }
import ./settings { Settings, Ticks }
import ./target { rise }

// No count of ticks or distance between readings is as large as this.
internal const largest = 2e19

// Rise per tick.
pub type Flow = F64 where 0.0 <= it <= largest

// How many ticks' worth of flow still arrive after the command to stop. A scale that feels the
// stream has shown some of that already, so there the lag can be shorter than the delay.
pub type Lag = F64 where 0.0 <= it <= largest

pub data Speed { flow: Flow, lag: Lag }

internal fn Speed.raise_flow_to(edit self, least: F64) {
  @flow = Flow.of(max(@flow, least)) else @flow
}

internal fn Speed.with_lag_of_at_least(self, least: F64) -> Speed {
  Speed { ..self, lag: Lag.of(max(@lag, least)) else @lag }
}

internal fn Speed.with_lag_of_at_most(self, most: Lag) -> Speed {
  Speed { ..self, lag: min(@lag, most) }
}

// The part of a run that's fed at one speed. It has been on for `ticks`, in which the reading went
// from `from` to `to`, and `flow` was measured at `to`.
internal data Leg { ticks: Size = 0, from: Int = 0, to: Int = 0, flow: F64 = 0.0 }

internal fn Leg.observe(edit self, reading: Int, flow: F64) {
  if @ticks == 0 { @from = reading }
  @to = reading
  @flow = flow
}

// The rise per tick up to `reading`, for a leg from rest, counted from when its product showed.
internal fn Leg.mean_flow(self, reading: Int, arrival: Arrival) -> F64 {
  if @ticks <= arrival.unseen_ticks { return 0.0 }
  F64(rise(@from, reading)) / (F64(@ticks) - F64(arrival.unseen_ticks))
}

// What a leg from rest has sent at this `flow`, less what has arrived.
internal fn Leg.unlanded(self, flow: F64) -> F64 { flow * F64(@ticks) - F64(rise(@from, @to)) }

// What would still arrive if a leg ended now, and how much each further tick would add to that.
internal data Forecast { overrun: F64, flow: F64 }

// The forecast for a leg that started with the feed off.
internal fn Speed.forecast_from_rest(self, leg: Leg, is_leg_steady: Bool) -> Forecast {
  if is_leg_steady { return @forecast_at(leg.flow) }

  // The measured flow is still building up, so count what was sent, less what has arrived.
  flow = max(@flow, leg.flow)
  Forecast { overrun: max(leg.unlanded(flow), 0.0), flow }
}

// The reading jumps by the stream's force as it first lands, which the meter takes for flow. This
// takes off the most that the jump could have added, or a short fill would always stop short.
internal fn Speed.without_impact(self, leg: Leg, delay: F64, settings: Settings) -> Leg {
  jump = min(@flow * delay, F64(settings.rebound))
  window = leg.ticks.clamp(1, flow_window(max(@lag, delay), settings))
  Leg { ..leg, flow: leg.flow - most_flow_from_jump(jump, window) }
}

// The forecast for a leg that followed a faster one. At first the measured flow is the faster
// leg's, and going by that would stop far too early.
internal fn Speed.forecast_after_fast(self, leg: Leg, is_leg_steady: Bool) -> Forecast {
  @forecast_at(if is_leg_steady { leg.flow } else { @flow })
}

// How long such a leg should last, for the faster flow to die away with time to spare.
internal fn ticks_after_fast(response: F64, settings: Settings) -> F64 {
  3.0 * response + 2.0 * F64(flow_window(response, settings))
}

fn Speed.forecast_at(self, flow: F64) -> Forecast { Forecast { overrun: flow * @lag, flow } }

// Whether the measured flow is this leg's own. One lag would do for a pure delay, but a machine
// with inertia is only two thirds of the way to its new speed by then.
internal fn is_steady(leg: Leg, lag: F64, settings: Settings) -> Bool {
  F64(leg.ticks) >= 2.0 * lag + F64(flow_window(lag, settings))
}

// Whether a finished leg was steady, going only by its `overrun` and by how long its own run's
// product took to show.
internal fn Leg.shows_own_flow(self, overrun: F64, arrival: Arrival, settings: Settings) -> Bool {
  if not (@flow > 0.0) { return false }
  is_steady(self, max(lag_of(self, overrun, @flow), F64(arrival.unseen_ticks)), settings)
}

// How many ticks the flow is measured over. The lag multiplies any error in the flow, so a long lag
// needs a long window.
internal fn flow_window(lag: F64, settings: Settings) -> Ticks {
  max(settings.flow_ticks, (lag / 2.0).to_int_clamped())
}

// What a leg showed about its speed, given its `overrun`, or none if it fed too little to tell.
// `mean_flow` is an estimate that doesn't rely on the flow meter.
internal fn Speed.observed(
  self,
  leg: Leg,
  overrun: F64,
  mean_flow: F64,
  delay: F64,
  settings: Settings,
) -> Speed? {
  if leg.ticks == 0 or mean_flow * F64(leg.ticks) <= F64(settings.noise) { return none }

  // This judges the leg by its own overrun and not by the learned lag. If that were too short, fast
  // flow would pass for slow flow, and the next lag would come out too short again.
  lag = lag_of(leg, overrun, mean_flow)
  if leg.flow > 0.0 and is_steady(leg, max(lag, delay), settings) {
    return Speed { flow: try Flow.of(leg.flow), lag: try Lag.of(lag_of(leg, overrun, leg.flow)) }
  }

  // A short leg never filled the whole way to the sensor, so the true lag may be longer. But
  // neither had the stream's force built up, so a lag that the delay explains may be shorter too.
  Speed {
    flow: try Flow.of(mean_flow),
    lag: if lag > max(@lag, delay) { try Lag.of(lag) } else { @lag },
  }
}

// No more can have been on its way than the leg sent, and no less than nothing.
internal fn lag_of(leg: Leg, overrun: F64, flow: F64) -> F64 {
  min(max(overrun / flow, 0.0), F64(leg.ticks))
}

internal fn Speed.blended_with(self, seen: Speed) -> Speed {
  Speed { flow: blend(@flow, seen.flow), lag: blend(@lag, seen.lag) }
}

// Moves a quarter of the way, so that one odd result can't throw the next fill far.
internal fn blend(known: F64, seen: F64) -> F64 {
  require known.is_finite(), seen.is_finite()
  claim known <= result <= seen or seen <= result <= known

  next = known + (seen - known) / 4.0
  next.clamp(min(known, seen), max(known, seen))
}
