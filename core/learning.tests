import ./speed { Leg }
import ./top_up { Sizing }

const usual = Settings { flow_ticks: 10, lag_guess: 30.0 }
const slowly = Speed { flow: 2.0, lag: 10.0 }
const quickly = Speed { flow: 20.0, lag: 12.0 }
const rice = Material { fast: quickly, slow: slowly }

fn lesson_from(known: Material, fast: Leg, slow: Leg, settled: Int) -> Lesson {
  lesson_of(known, Legs { fast, handover: slow, slow }, settled, usual)
}

fn shown_after(unseen_ticks: Int) -> Arrival {
  var arrival = Arrival.new(0)
  for _ in 0..unseen_ticks { arrival.observe(0, usual) }
  arrival.observe(100, usual)
  arrival
}

test "a slow run shows its flow and its lag" {
  slow = Leg { ticks: 100, from: 0, to: 180, flow: 2.0 }
  expect lesson_from(Material {}, Leg {}, slow, 200) == Lesson { fast: none, slow: slowly }
}

test "a slow run's flow is at least its mean, though the meter is still short of that" {
  slow = Leg { ticks: 100, from: 0, to: 182, flow: 1.5 }
  expect lesson_from(Material {}, Leg {}, slow, 200).slow == Speed { flow: 2.0, lag: 12.0 }
}

test "a run at two speeds shows both" {
  fast = Leg { ticks: 50, from: 0, to: 760, flow: 20.0 }
  slow = Leg { ticks: 50, from: 760, to: 1080, flow: 2.0 }
  lesson = lesson_from(Material { slow: slowly }, fast, slow, 1100)
  expect lesson == Lesson { fast: quickly, slow: slowly }
}

test "over a long slow leg, an error in its flow doesn't swamp the fast overrun" {
  legs = Legs {
    fast: Leg { ticks: 50, from: 0, to: 760, flow: 20.0 },
    handover: Leg { ticks: 50, from: 760, to: 1080, flow: 2.0 },
    slow: Leg { ticks: 2050, from: 760, to: 5080, flow: 2.4 },
  }

  expect lesson_of(rice, legs, 5100, usual).fast == Speed { flow: 20.0, lag: 11.0 }
}

test "a leg that ends before anything arrives shows its flow, and doesn't shorten the lag" {
  lesson = lesson_from(rice, Leg {}, Leg { ticks: 4 }, 12)
  expect lesson.slow == Speed { flow: 3.0, lag: 10.0 }
}

test "a slow leg that fast flow swamped doesn't teach that flow, and lengthens the lag" {
  fast = Leg { ticks: 200, from: 0, to: 2800, flow: 20.0 }
  slow = Leg { ticks: 40, from: 2800, to: 3600, flow: 20.0 }
  lesson = lesson_from(rice, fast, slow, 4080)
  expect lesson.slow == Speed { flow: 2.0, lag: 40.0 }
  expect lesson.fast == Speed { flow: 20.0, lag: 60.0 }
}

test "a rise within the noise shows nothing" {
  lesson = lesson_from(rice, Leg {}, Leg { ticks: each(0, 1, 50) }, each(-5..=2))
  expect lesson == Lesson { fast: none, slow: none }
}

test "a pulse or a delay is learned only from a rise of more than the noise" {
  settled = each(2, 3)
  var known = rice
  learn_from_pulse(
    edit known,
    Pulse { from: 0, ticks: 1, sizing: Sizing { flow: 2.0 } },
    shown_after(9),
    settled,
    usual,
  )
  legs = Legs { slow: Leg { ticks: 1 }, arrival: shown_after(9) }
  learn_delay(edit known, legs, settled, Settings { ..usual, rebound: 1 })
  expect known == if settled == 2 { rice } else { Material { ..rice, pulse_lag: 0.5, delay: 9.0 } }
}

test "a reading that drops back after the stop shows no lag" {
  slow = Leg { ticks: 100, from: 0, to: 200, flow: 2.0 }
  expect lesson_from(rice, Leg {}, slow, 197).slow == Speed { flow: 2.0, lag: 0.0 }
}

test "the first lesson is taken whole, and later ones by a quarter" {
  var known = Material {}
  learn(edit known, Lesson { fast: quickly, slow: slowly })
  expect known == rice

  learn(edit known, Lesson { fast: none, slow: Speed { flow: 6.0, lag: 2.0 } })
  expect known == Material { fast: quickly, slow: Speed { flow: 3.0, lag: 8.0 } }
}

test "the fast speed's figures rise at once, and come down by a quarter" {
  var known = rice
  learn(edit known, Lesson { fast: Speed { flow: 40.0, lag: 8.0 }, slow: none })
  expect known.fast == Speed { flow: 40.0, lag: 11.0 }
}

test "a second fill that's over shows no lag if only its top-up delivered anything" {
  var known = Material { ..rice, was_over: true }
  learn_from_grade(
    edit known,
    Legs { slow: Leg { ticks: 4 }, arrival: shown_after(140) },
    :over,
    0.0,
    usual,
  )
  expect known == Material { ..rice, was_over: true }
}
