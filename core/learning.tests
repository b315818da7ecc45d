import ./speed { Leg }
import ./top_up { Sizing }

const usual = Settings { flow_ticks: 10, lag_guess: 30.0 }
const slowly = Speed { flow: 2.0, lag: 10.0 }
const quickly = Speed { flow: 20.0, lag: 12.0 }
const rice = Material { fast: quickly, slow: slowly }

fn shown_after(unseen_ticks: Int) -> Arrival {
  var arrival = Arrival.new(0)
  for _ in 0..unseen_ticks { arrival.observe(0, usual) }
  arrival.observe(100, usual)
  arrival
}

test "a pulse or a delay is learned only from a rise of more than the noise" {
  settled = each(2, 3)
  var known = rice
  learn_from_pulse(
    edit known,
    Pulse { from: 0, ticks: 1, sizing: Sizing { flow: 2.0 } },
    shown_after(9),
    settled,
    usual,
  )
  legs = Legs { slow: Leg { ticks: 1 }, arrival: shown_after(9) }
  known = with_delay(known, legs, settled, Settings { ..usual, rebound: 1 })
  expect known == if settled == 2 { rice } else { Material { ..rice, pulse_lag: 0.5, delay: 9.0 } }
}

test "the first lesson is taken whole, and later ones by a quarter" {
  expect with_speeds(Material {}, Speeds { fast: quickly, slow: slowly }, none) == rice
  expect with_speeds(rice, Speeds { fast: none, slow: Speed { flow: 6.0, lag: 2.0 } }, none)
    == Material { fast: quickly, slow: Speed { flow: 3.0, lag: 8.0 } }
}

test "the fast speed's figures rise at once, and come down by a quarter" {
  seen = Speeds { fast: Speed { flow: 40.0, lag: 8.0 }, slow: none }
  expect with_speeds(rice, seen, none).fast == Speed { flow: 40.0, lag: 11.0 }
}

test "a second fill that's over shows no lag if only its top-up delivered anything" {
  legs = Legs { slow: Leg { ticks: 4 }, arrival: shown_after(140) }
  lesson = lesson_of(Material { ..rice, was_over: true }, legs, 0, false, usual)
  var known = copy lesson.material
  learn_from_grade(edit known, legs, :over, lesson.suspected_lag, usual)
  expect known == Material { ..rice, was_over: true }
}
