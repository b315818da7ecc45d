// Pins down the limits that the README gives, and what happens beyond them. Those of a scale that
// feels the stream are in stream_force.tests.

import cutoff { Controller, Settings, Target }
import ../demo/machine { Build }
import ./rig { bag_of, fill, fill_misread, practice, pretend, pretend_bag }

test "a flicker of 1 leaves no more than one fill in a hundred over or topped up" {
  var misses = 0
  for delay in 0..=95 by 5 {
    build = Build { ..pretend, delay, flicker: 1 }
    var controller = Controller.new(Settings { lag_guess: 100.0 })
    practice(edit controller, 10, build, pretend_bag)
    for _ in 0..50 {
      outcome = fill(edit controller, build, pretend_bag).outcome()
      if outcome.grade != :good or outcome.top_ups > 0 { misses += 1 }
    }
  }

  expect misses <= 10
}

test "a first target that's little more than what's in the air goes over" {
  (value, lands_at) = each((10, 40), (40, 52))
  var controller = Controller.new()
  expect fill(edit controller, pretend, bag_of(value)).outcome().reading == lands_at
  expect fill(edit controller, pretend, bag_of(value)).outcome().reading == value
}

test "through a sticking valve, a small fill can keep needing one top-up" {
  var controller = Controller.new()
  build = Build { ..pretend, sticking: 5 }
  practice(edit controller, 20, build, bag_of(70))
  outcome = fill(edit controller, build, bag_of(70)).outcome()
  expect outcome.grade == :good and outcome.top_ups == 1
}

test "through a sticking valve, a small fill that follows smaller ones can go over" {
  var controller = Controller.new()
  build = Build { ..pretend, sticking: 5 }
  practice(edit controller, 3, build, pretend_bag)
  practice(edit controller, 8, build, bag_of(20))
  expect fill(edit controller, build, bag_of(36)).outcome().reading == 44
}

test "a reading that stays low past the stop point keeps the feed on" {
  var controller = Controller.new(Settings { lag_guess: 15.0 })
  record = fill_misread(edit controller, pretend, pretend_bag, (_, reading) => {
    if 4960 <= reading < 4990 { reading - 300 } else { reading }
  })

  expect record.outcome().is_disturbed and record.outcome().reading == 5020
}

test "on a sluggish machine, a much longer fall can put a third fill over" {
  before = Build { ..pretend, fast: 36.0, delay: 0, inertia: 9.0, force: 7.0 }
  var controller = Controller.new(Settings { rebound: 252, lag_guess: 50.0 })
  practice(edit controller, 8, before, bag_of(2965))
  after = Build { ..before, delay: 51 }
  results = List.filled_by(4, _ => fill(edit controller, after, bag_of(2965)).outcome().reading)
  expect results[2..] == [2972, 2970]
}
