// A machine or its product changes, and what was learned no longer fits.

import cutoff { Controller, Settings, Target }
import random
import ../demo/machine { Build }
import ./rig { between, fill, practice, pretend }

test "a product that starts to flow four times as freely is learned again" {
  target = Target { value: 2000, minus: 20, plus: 20 }
  var controller = Controller.new()
  practice(edit controller, 5, pretend, target)

  free = Build { ..pretend, fast: 80.0, slow: 8.0 }
  practice(edit controller, 30, free, target)
  outcome = fill(edit controller, free, target).outcome()
  expect outcome.grade == :good and outcome.top_ups == 0
  expect controller.material().slow is some(slow) and (slow.flow - 8.0).abs() < 0.1
}

test "whatever the flow was before, fills come right, and the real flow is learned" (seed: Int) {
  var rng = random.new(seed)
  build = Build {
    ..pretend,
    fast: F64(between(edit rng, 20, 300)),
    slow: 10.0,
    fall: between(edit rng, 5, 50),
    inertia: F64(rng.below(2) * rng.below(10)),
  }

  target = Target { value: between(edit rng, 200, each(6000, 30_000)), minus: 20, plus: 20 }
  change = F64(between(edit rng, 2, 6))
  scale = each(change, 1.0 / change)
  before = Build { ..build, fast: build.fast * scale, slow: build.slow * scale }

  var controller = Controller.new(Settings { lag_guess: 60.0 })
  practice(edit controller, 8, before, target)
  practice(edit controller, 30, build, target)
  outcome = fill(edit controller, build, target).outcome()
  expect outcome.grade == :good and outcome.top_ups == 0
  expect controller.material().slow is some(slow) and (slow.flow - build.slow).abs() < 0.5
}
