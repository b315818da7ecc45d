import ./speed { Leg }

const usual = Settings { flow_ticks: 10, lag_guess: 30.0 }
const slowly = Speed { flow: 2.0, lag: 10.0 }
const quickly = Speed { flow: 20.0, lag: 12.0 }
const rice = Material { fast: quickly, slow: slowly }

fn speeds_from(known: Material, fast: Leg, slow: Leg, settled: Int) -> Speeds {
  speeds_of(known, Legs { fast, handover: slow, slow }, settled, usual)
}

test "a slow run shows its flow and its lag" {
  slow = Leg { ticks: 100, from: 0, to: 180, flow: 2.0 }
  expect speeds_from(Material {}, Leg {}, slow, 200) == Speeds { fast: none, slow: slowly }
}

test "a slow run's flow is at least its mean, though the meter is still short of that" {
  slow = Leg { ticks: 100, from: 0, to: 182, flow: 1.5 }
  expect speeds_from(Material {}, Leg {}, slow, 200).slow == Speed { flow: 2.0, lag: 12.0 }
}

test "a run at two speeds shows the flow and the lag of each" {
  fast = Leg { ticks: 50, from: 0, to: 760, flow: 20.0 }
  slow = Leg { ticks: 50, from: 760, to: 1080, flow: 2.0 }
  seen = speeds_from(Material { slow: slowly }, fast, slow, 1100)
  expect seen == Speeds { fast: quickly, slow: slowly }
}

test "over a long slow leg, an error in its flow doesn't swamp the fast overrun" {
  legs = Legs {
    fast: Leg { ticks: 50, from: 0, to: 760, flow: 20.0 },
    handover: Leg { ticks: 50, from: 760, to: 1080, flow: 2.0 },
    slow: Leg { ticks: 2050, from: 760, to: 5080, flow: 2.4 },
  }

  expect speeds_of(rice, legs, 5100, usual).fast == Speed { flow: 20.0, lag: 11.0 }
}

test "a leg that ends before anything arrives shows its flow, and doesn't shorten the lag" {
  seen = speeds_from(rice, Leg {}, Leg { ticks: 4 }, 12)
  expect seen.slow == Speed { flow: 3.0, lag: 10.0 }
}

test "a slow leg that fast flow swamped doesn't teach that flow, and lengthens the lag" {
  fast = Leg { ticks: 200, from: 0, to: 2800, flow: 20.0 }
  slow = Leg { ticks: 40, from: 2800, to: 3600, flow: 20.0 }
  seen = speeds_from(rice, fast, slow, 4080)
  expect seen.slow == Speed { flow: 2.0, lag: 40.0 }
  expect seen.fast == Speed { flow: 20.0, lag: 60.0 }
}

test "a rise within the noise shows neither speed" {
  seen = speeds_from(rice, Leg {}, Leg { ticks: each(0, 1, 50) }, each(-5..=2))
  expect seen == Speeds { fast: none, slow: none }
}

test "a reading that drops back after the stop shows no lag" {
  slow = Leg { ticks: 100, from: 0, to: 200, flow: 2.0 }
  expect speeds_from(rice, Leg {}, slow, 197).slow == Speed { flow: 2.0, lag: 0.0 }
}
