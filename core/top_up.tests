const usual = Settings { longest_pulse: 25 }

test "a pulse is as long as the shortfall needs, less its own overrun" {
  expect Pulse.plan(0, 20.0, Sizing { flow: 2.0, lag: 0.0 }, usual).ticks == 10
  expect Pulse.plan(0, 20.0, Sizing { flow: 2.0, lag: 3.0 }, usual).ticks == 7
  expect Pulse.plan(0, 20.0, Sizing { flow: 2.0, lag: -3.0 }, usual).ticks == 13
}

test "with the flow unknown, a pulse is the shortest, and shows no lag" {
  pulse = Pulse.plan(0, 20.0, Sizing { flow: 0.0, lag: 0.0 }, usual)
  expect pulse.ticks == 1
  expect pulse.observed_lag(each(-1, 0, 5)) is none
}
