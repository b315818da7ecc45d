import ./speed { Speed }

const usual = Settings { flow_ticks: 10 }

const rice = Material {
  fast: Speed { flow: 20.0, lag: 12.0 },
  slow: Speed { flow: 2.0, lag: 10.0 },
}

fn steady_at(flow: F64) -> Leg { Leg { ticks: 100, flow } }

// The farthest from the target at which a switch is made.
fn switch_point(switches: fn(F64) -> Bool) -> Int {
  var remaining = 10_000
  while not switches(F64(remaining)) { remaining -= 1 }
  remaining
}

fn slow_point(fast: Leg) -> Int {
  switch_point(remaining => should_slow(rice, fast, remaining, usual))
}

fn stop_point(fast: Leg, slow: Leg) -> Int {
  switch_point(remaining => should_stop(rice, fast, slow, remaining, usual))
}

test "the stop point follows the present flow" {
  expect stop_point(steady_at(20.0), steady_at(2.0)) == 21
  expect stop_point(steady_at(20.0), steady_at(4.0)) == 42
}

// The terms are the overrun, a tenth of it, one more tick, and the room for the slow phase.
test "the slow point follows the present flow, and leaves room for the slow phase" {
  expect slow_point(steady_at(20.0)) == 240 + 24 + 20 + 112
  expect slow_point(steady_at(30.0)) == 360 + 36 + 30 + 112
}

test "fast flow that's still arriving isn't taken for slow flow" {
  expect stop_point(steady_at(20.0), Leg { ticks: 5, flow: 20.0 }) == 21
}

test "what's in the air counts before the reading has moved" {
  expect stop_point(Leg {}, Leg { ticks: 6 }) == 13
  expect slow_point(Leg { ticks: 6 }) == 120 + 12 + 20 + 112
}

test "a new material isn't fed fast" { expect should_slow(Material {}, Leg {}, 1e9, usual) }

// The terms are the force, one more tick, and the room for the slow phase.
test "a force that leaves a lag of under one tick may be the whole rebound" {
  (lag, force) = each((1.0, 280), (0.5, 600))
  felt = Material { fast: Speed { flow: 20.0, lag }, slow: Speed { flow: 2.0, lag }, delay: 15.0 }
  settings = Settings { ..usual, rebound: 600 }
  expect switch_point(remaining => should_slow(felt, Leg {}, remaining, settings))
    == force + 20 + 130
}

// The most that the impact can have added is 1.5 * 2 * 10 / 10, so the flow is taken to be 3.
test "a rebound that's far more than enough doesn't hide a flow that has gone up" {
  felt = Material { ..rice, delay: 10.0 }
  settings = Settings { ..usual, rebound: each(20, 1_000_000) }
  slow = Leg { ticks: 20, from: 0, to: 30, flow: 6.0 }
  expect switch_point(remaining => should_stop(felt, Leg {}, slow, remaining, settings)) == 31
}
