// Pins down the limits that the README gives, and what happens beyond them. Those of a scale that
// feels the stream are in stream_force.tests, and those of faults and mistakes in mishaps.tests.

import cutoff { Controller, Grade, Settings, Speed, Target }
import ../demo/machine { Build }
import ./rig {
  after_pretend_runs, bag_of, fill, fill_changing, fill_misread, practice, pretend, pretend_bag,
}

test "a flicker of 1 leaves no more than one fill in a hundred over or topped up" {
  var misses = 0
  for fall in 0..=95 by 5 {
    build = Build { ..pretend, fall, flicker: 1 }
    var controller = Controller.new(Settings { lag_guess: 100.0 })
    practice(edit controller, 10, build, pretend_bag)
    for _ in 0..50 {
      outcome = fill(edit controller, build, pretend_bag).outcome()
      if outcome.grade != :good or outcome.top_ups > 0 { misses += 1 }
    }
  }

  expect misses <= 10
}

test "a first target that's little more than what's in the air goes over" {
  (value, lands_at) = each((10, 40), (40, 52))
  var controller = Controller.new()
  expect fill(edit controller, pretend, bag_of(value)).outcome().reading == lands_at
  expect fill(edit controller, pretend, bag_of(value)).outcome().reading == value
}

test "through a sticking valve, a small fill can keep needing one top-up" {
  var controller = Controller.new()
  build = Build { ..pretend, sticking: 5 }
  practice(edit controller, 20, build, bag_of(70))
  outcome = fill(edit controller, build, bag_of(70)).outcome()
  expect outcome.grade == :good and outcome.top_ups == 1
}

test "through a sticking valve, a small fill that follows smaller ones can go over" {
  var controller = Controller.new()
  build = Build { ..pretend, sticking: 5 }
  practice(edit controller, 3, build, pretend_bag)
  practice(edit controller, 8, build, bag_of(20))
  expect fill(edit controller, build, bag_of(36)).outcome().reading == 44
}

test "a reading that stays low past the stop point keeps the feed on" {
  var controller = Controller.new(Settings { lag_guess: 15.0 })
  record = fill_misread(edit controller, pretend, pretend_bag, (_, reading) => {
    if 4960 <= reading < 4990 { reading - 300 } else { reading }
  })

  expect record.outcome().is_disturbed and record.outcome().reading == 5020
}

test "on a sluggish machine, a much longer fall can put a third fill over" {
  before = Build { ..pretend, fast: 36.0, fall: 0, inertia: 9.0, force: 7.0 }
  var controller = Controller.new(Settings { rebound: 252, lag_guess: 50.0 })
  practice(edit controller, 8, before, bag_of(2965))
  after = Build { ..before, fall: 51 }
  results = List.filled_by(4, _ => fill(edit controller, after, bag_of(2965)).outcome().reading)
  expect results[2..] == [2972, 2970]
}

test "a rise in the slow feed's fall alone can put a third fill over" {
  var controller = after_pretend_runs(5)
  after = Build { ..pretend, fast_fall: 15, fall: 75 }
  results = List.filled_by(4, _ => fill(edit controller, after, pretend_bag).outcome().reading)
  expect results == [5120, 5090, 5068, 5000]
}

test "until a longer slow fall is learned, a cut-short run can be classed with product in the air" {
  var controller = after_pretend_runs(5)
  after = Build { ..pretend, fast_fall: 15, fall: 75 }
  record = fill_changing(edit controller, [(100, bag_of(2050))], after)
  expect record.outcome().reading == 2050 and record.held == 2100
}

test "a run whose fall is well beyond stall_ticks can be classed with product in the air" {
  var controller = after_pretend_runs(5)
  record = fill(edit controller, Build { ..pretend, fall: 130 }, bag_of(20))
  expect record.outcome().reading == 20 and record.held == 40
}

test "after the fall grows, a run whose stream passes for rest can be classed with product in the air" {
  before = Build { ..pretend, fast: 0.8, slow: 0.08 }
  var controller = Controller.new(Settings { flow_ticks: 100 })
  practice(edit controller, 5, before, bag_of(300))
  record = fill(edit controller, Build { ..before, fall: 65 }, bag_of(10))
  expect record.held > record.outcome().reading
}

test "a rise in the fast feed's fall alone can put a third fill over, with mixed targets" {
  var controller = after_pretend_runs(5)
  after = Build { ..pretend, fast_fall: 40 }
  results = [300, 300, 5000, 5000].map(value => {
    fill(edit controller, after, bag_of(value)).outcome().reading
  })

  expect results == [306, 306, 5216, 5000]
}

test "what's added by hand within the stall time is taken for late product" {
  var controller = after_pretend_runs(5)
  _ = fill_misread(edit controller, pretend, bag_of(20), (tick, _) => if tick < 100 {
    0
  } else {
    20
  })

  expect controller.material().slow?.lag == 114.0
  expect fill(edit controller, pretend, pretend_bag).outcome().top_ups > 0
}

test "what's added by hand after the stall time teaches a flow, as any unnoticed lump does" {
  var controller = after_pretend_runs(5)
  _ = fill_misread(edit controller, pretend, bag_of(20), (tick, _) => if tick < 110 {
    0
  } else {
    60
  })

  expect controller.material().slow == Speed { flow: 3.0, lag: 15.0 }
}

test "a lowered target that the stream's force carries the reading past can end under" {
  (value, grade) = each((2300, Grade.good), (2500, :under), (2700, :good))
  build = Build { ..pretend, fast: 40.0, force: 15.0 }
  var controller = Controller.new(Settings { rebound: 600 })
  practice(edit controller, 5, build, pretend_bag)
  expect fill_changing(edit controller, [(50, bag_of(value))], build).outcome().grade == grade
}

test "a first run that's lowered to a small target teaches no more than a small first fill" {
  build = Build { ..pretend, fast: 40.0, force: 15.0 }
  var lowered = Controller.new(Settings { rebound: 600 })
  var small = Controller.new(Settings { rebound: 600 })
  _ = fill_changing(edit lowered, [(16, bag_of(90))], build, bag_of(1000))
  _ = fill(edit small, build, bag_of(90))
  expect lowered.material() == small.material()
  expect fill(edit lowered, build, bag_of(1000)).outcome().grade == :under
}

test "good small fills between large ones hide a longer fall, so many large ones are over" {
  var controller = after_pretend_runs(5)
  after = Build { ..pretend, fall: 60 }
  for _ in 0..15 {
    practice(edit controller, 1, after, pretend_bag)
    practice(edit controller, 1, after, bag_of(50))
  }

  expect controller.tally().over == 11
}

test "with no tolerance above the target, scatter puts many fills over" {
  var controller = after_pretend_runs(5)
  build = Build { ..pretend, flicker: 1, ripple: 0.05 }
  practice(edit controller, 100, build, Target { value: 5000, minus: 10, plus: 0 })
  expect controller.tally().over == 45
}
