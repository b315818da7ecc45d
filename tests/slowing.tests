// A fast phase can be over before any of it has landed, and is then timed only by what was learned.

import cutoff { Controller, Material, Settings, Tally, Target }
import json
import random
import ../demo/machine { Build }
import ./rig { after_pretend_runs, bag_of, between, fill, practice, pretend, pretend_bag }

test "a first fast phase of a few ticks doesn't make the next fill go over" {
  var controller = Controller.new()
  build = Build { ..pretend, fast: 40.0, sticking: 2 }
  practice(edit controller, 6, build, bag_of(500))
  expect controller.tally() == Tally { good: 6 }
}

test "short fast phases through a sticking valve don't make a larger fill go over" {
  var controller = Controller.new()
  build = Build { ..pretend, fast: 40.0, sticking: 5 }
  practice(edit controller, 3, build, pretend_bag)
  practice(edit controller, 20, build, bag_of(420))
  practice(edit controller, 1, build, bag_of(800))
  expect controller.tally() == Tally { good: 24 }
}

fn any_build(edit rng: random.Rng) -> Build {
  Build {
    ..pretend,
    fast: F64(between(edit rng, 4, 60)),
    fall: between(edit rng, 5, 50),
    inertia: F64(rng.below(2) * rng.below(5)),
    sticking: rng.below(9),
  }
}

test "no fill goes over while the fast flow is being learned" (seed: Int) {
  var rng = random.new(seed), controller = Controller.new(Settings { lag_guess: 60.0 })
  build = Build { ..any_build(edit rng), flicker: each(0, 1) }
  target = Target { value: between(edit rng, 400, 2500), minus: 15, plus: 15 }
  practice(edit controller, 12, build, target)
  expect controller.tally() == Tally { good: 12 }
}

test "no target teaches a fast flow that's far below the real one" (seed: Int) {
  // With this guess the first run is topped up, which shows how long the valve takes to open.
  var rng = random.new(seed), controller = Controller.new(Settings { lag_guess: 70.0 })
  build = any_build(edit rng)
  practice(edit controller, 3, build, pretend_bag)
  for _ in 0..20 {
    practice(edit controller, 1, build, bag_of(between(edit rng, 400, 2500)))

    expect controller.material().fast is some(fast) and fast.flow > 0.9 * build.fast
  }
}

test "a small fill doesn't make the next large one go over, though the fast feed falls for longer" {
  (fast_fall, fall) = each((25, 15), (28, 5))
  build = Build { ..pretend, fast: each(20.0, 40.0), fast_fall, fall }
  small_fills = each(0, 1, 30)
  var controller = Controller.new()
  practice(edit controller, 1, build, pretend_bag)
  practice(edit controller, small_fills, build, bag_of(500))
  practice(edit controller, 3, build, pretend_bag)
  expect controller.tally() == Tally { good: small_fills + 4 }
}

test "a small fill doesn't make the next large one slower, if the two falls are the same" {
  var controller = after_pretend_runs(1)
  practice(edit controller, each(1, 30), pretend, bag_of(500))
  expect fill(edit controller, pretend, pretend_bag).last_tick() == 375
}

test "whatever the two falls, fills after a large first one are good in any order" (seed: Int) {
  var rng = random.new(seed)
  build = Build {
    ..pretend,
    fast: F64(between(edit rng, 4, 60)),
    fast_fall: rng.below(60),
    fall: rng.below(60),
    inertia: F64(rng.below(2) * rng.below(5)),
  }

  // The material is saved and restored between fills.
  settings = Settings { lag_guess: F64(max(build.fall, build.fast_fall else 0)) + build.inertia }
  var material = Material {}
  for run in 0..12 {
    value = if run == 0 {
      2000
    } else {
      between(edit rng, 10, [100, 1000, 1000, 5000][rng.below(4)])
    }

    var controller = Controller.new(settings, material)
    record = fill(edit controller, build, bag_of(value))
    expect record.outcome().grade == :good and (record.held - value).abs() <= 5
    material = json.decode<Material>(json.encode(controller.material()))
  }
}
