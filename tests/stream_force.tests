// A scale that feels the falling stream reads high while product is landing.

import cutoff { Controller, Material, Settings, Target }
import json
import random
import ../demo/machine { Build }
import ./rig { bag_of, between, fill, fill_misread, noisy_bag, practice, pretend, pretend_bag }

test "with rebound set to cover the force, fills come to be fast and good without top-ups" {
  (fast, force, rebound) = each((20.0, 12.0, 240), (20.0, 10.0, 200), (50.0, 10.0, 500))
  var controller = Controller.new(Settings { rebound })
  for run in 1..=40 {
    record = fill(edit controller, Build { ..pretend, fast, force }, pretend_bag)
    outcome = record.outcome()
    expect not outcome.is_disturbed and outcome.grade != :over
    if run >= 10 {
      expect outcome.grade == :good and outcome.top_ups == 0 and record.ticks_at(:fast) > 0
    }
  }
}

fn covering(build: Build) -> Int {
  (build.force * build.fast * (1.0 + build.ripple)).ceil().to_int_clamped(0)
}

// Makes three more fills, which have to be good and undisturbed, with no top-ups.
fn expect_next_fills_clean(edit controller: Controller, build: Build, target: Target) {
  for _ in 0..3 {
    outcome = fill(edit controller, build, target).outcome()
    expect outcome.grade == :good and outcome.top_ups == 0 and not outcome.is_disturbed
  }
}

// Its force is no more than what's in the air, or the reading would reach the target too soon.
fn any_steady_build(edit rng: random.Rng) -> Build {
  fall = rng.below(50)
  inertia = rng.below(2) * rng.below(10)
  Build {
    ..pretend,
    fast: F64(between(edit rng, 4, 60)),
    fall,
    inertia: F64(inertia),
    force: F64(between(edit rng, 0, fall + inertia)),
  }
}

test "whatever the force and the target, fills come to be good without top-ups" (seed: Int) {
  var rng = random.new(seed)
  build = any_steady_build(edit rng)
  target = bag_of(between(edit rng, 20, each(400, 6000)))
  var controller = Controller.new(Settings { rebound: covering(build), lag_guess: 60.0 })
  practice(edit controller, 20, build, target)
  expect_next_fills_clean(edit controller, build, target)
}

test "whatever the force, what was learned on one target serves for others" (seed: Int) {
  var rng = random.new(seed)
  build = any_steady_build(edit rng)
  var controller = Controller.new(Settings { rebound: covering(build), lag_guess: 60.0 })
  practice(edit controller, 5, build, pretend_bag)
  expect controller.tally().good == 5

  target = bag_of(between(edit rng, 10, each(100, 2000)))
  expect fill(edit controller, build, target).outcome().grade == :good
}

test "small fills don't make the next large one stop short" {
  build = Build { ..pretend, fast: 40.0, force: 12.0 }
  var controller = Controller.new(Settings { rebound: covering(build) })
  practice(edit controller, 4, build, pretend_bag)
  practice(edit controller, 6, build, bag_of(30))
  practice(edit controller, 1, build, bag_of(600))
  expect_next_fills_clean(edit controller, build, pretend_bag)
}

test "whatever the force, no other targets spoil what was learned for a large one" (seed: Int) {
  var rng = random.new(seed)
  build = any_steady_build(edit rng)
  var controller = Controller.new(Settings { rebound: covering(build), lag_guess: 60.0 })
  practice(edit controller, 10, build, pretend_bag)
  largest = each(100, 2000)
  for _ in 0..10 {
    target = bag_of(between(edit rng, 10, largest))
    expect fill(edit controller, build, target).outcome().grade == :good
  }

  expect_next_fills_clean(edit controller, build, pretend_bag)
}

test "fills come to be good without top-ups on a scale that both feels the stream and flickers" {
  build = Build { force: F64(each(1..=15)) }
  var controller = Controller.new(Settings { rebound: covering(build) })
  practice(edit controller, 9, build)
  expect_next_fills_clean(edit controller, build, noisy_bag)
}

test "a rebound that's far more than enough costs no time" {
  build = Build { ..pretend, force: each(0.0, 12.0) }
  var enough = Controller.new(Settings { rebound: 240 })
  var ample = Controller.new(Settings { rebound: 1_000_000 })
  for _ in 0..5 { expect fill(edit ample, build) == fill(edit enough, build) }
}

test "a rebound that's far more than enough doesn't change a small fill" {
  build = Build { ..pretend, force: each(0.0, 12.0) }
  target = bag_of(each(40, 60, 100))
  var enough = Controller.new(Settings { rebound: 240 })
  var ample = Controller.new(Settings { rebound: 1_000_000 })
  for _ in 0..5 {
    expect fill(edit ample, build, target) == fill(edit enough, build, target)
  }
}

test "a material that was saved with only its flows and lags comes right" {
  saved = `{"fast":{"flow":20,"lag":5},"slow":{"flow":2,"lag":5},"pulse_lag":0}`
  var controller = Controller.new(Settings { rebound: 200 }, json.decode<Material>(saved))
  build = Build { ..pretend, force: 10.0 }
  practice(edit controller, 5, build, pretend_bag)
  expect_next_fills_clean(edit controller, build, pretend_bag)
}

// The feed has to be off once the reading is at the target, so these stop short by 30.
test "a force of twice what's in the air needs a tolerance to match" {
  build = Build { ..pretend, force: 30.0 }
  target = Target { value: each(300, 600, 700, 900, 5000), minus: 30, plus: 5 }
  var controller = Controller.new(Settings { rebound: covering(build) })
  practice(edit controller, 9, build, target)
  expect_next_fills_clean(edit controller, build, target)
}

test "the delay is learned only if rebound is set" {
  rebound = each(0, 1)
  var controller = Controller.new(Settings { rebound, noise: 0 })
  practice(edit controller, 3, pretend)
  expect controller.material().delay == if rebound > 0 { some(15.0) } else { none }
}

test "a run that fed nothing shows no delay, even if its reading moves" {
  var controller = Controller.new(Settings { rebound: 200 })
  record = fill_misread(edit controller, pretend, pretend_bag, (tick, _) => 4996 + min(tick, 8))
  expect not record.outcome().is_disturbed and controller.material() == Material {}
}

// The rest pin down the limits that the README gives, and what happens beyond them.

test "on the pretend filler, fills need a top-up only from a force of 18, and are still good" {
  force = each(15..=20)
  build = Build { ..pretend, force: F64(force) }
  var controller = Controller.new(Settings { rebound: covering(build) })
  practice(edit controller, 20, build, pretend_bag)
  for _ in 0..10 {
    outcome = fill(edit controller, build, pretend_bag).outcome()
    expect outcome.grade == :good and (outcome.top_ups > 0) == (force >= 18)
  }
}

test "a small fill on a sluggish machine with a strong force is good, with one top-up at most" {
  (fall, inertia, force) = each((23, 10.0, 28.0), (15, 14.0, 23.0), (34, 32.0, 59.0))
  build = Build { ..pretend, fall, inertia, force }
  for value in 60..=220 by 4 {
    var controller = Controller.new(Settings { rebound: covering(build), lag_guess: 100.0 })
    target = bag_of(value)
    practice(edit controller, 20, build, target)
    outcome = fill(edit controller, build, target).outcome()
    expect outcome.grade == :good and outcome.top_ups <= 1
  }
}

test "the force is unknown until a fill is large enough to show it, and one before that can be under" {
  build = Build { ..pretend, fast: 46.0, fall: 51, force: 32.0 }
  first = each(92, 5000)
  var controller = Controller.new(Settings { rebound: covering(build), lag_guess: 51.0 })
  practice(edit controller, 1, build, bag_of(first))
  outcome = fill(edit controller, build, bag_of(1000)).outcome()
  expect outcome.grade == if first == 92 { :under } else { :good }
}

test "a force that fades faster than the slow feed fills needs a stall_ticks that outlasts it" {
  build = Build { ..pretend, fast: 50.0, fall: 41, inertia: 37.0, force: 72.0 }
  settings = Settings { rebound: covering(build), lag_guess: 100.0 }

  var hasty = Controller.new(settings)
  practice(edit hasty, 5, build, pretend_bag)
  expect fill(edit hasty, build, pretend_bag).ending == :aborted(:stalled)

  var patient = Controller.new(Settings { ..settings, stall_ticks: 400 })
  practice(edit patient, 20, build, pretend_bag)
  expect patient.tally().good == 20
  expect_next_fills_clean(edit patient, build, pretend_bag)
}

test "a strong force with almost no fall leaves every fill under, after all its top-ups" {
  build = Build { ..pretend, fall: 1, force: 20.0 }
  var controller = Controller.new(Settings { rebound: covering(build) })
  practice(edit controller, 30, build, pretend_bag)
  expect controller.tally().under == 30
}
