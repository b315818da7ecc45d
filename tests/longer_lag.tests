// The product starts to take longer to land.

import cutoff { Controller, Material, Settings, Target }
import json
import random
import ../demo/machine { Build }
import ./rig { after_plain_runs, between, fill, fill_while, practice, pretend, pretend_bag }

test "after the fall gets longer, fills are good from the third on" {
  var controller = after_plain_runs(5)
  build = Build { ..pretend, delay: each(20, 30, 45, 60) }
  for run in 1..=14 {
    grade = fill(edit controller, build, pretend_bag).outcome().grade
    if run >= 3 { expect grade == :good }
  }
}

fn fill_with_lump(edit controller: Controller) -> Int {
  record = fill_while(edit controller, pretend, pretend_bag, (tick, _, filler) => {
    if tick == 350 { filler.level += 200.0 }
  })

  record.outcome().reading
}

test "one fill that's over moves the lag only a quarter of the way" {
  var controller = after_plain_runs(5)
  expect fill_with_lump(edit controller) == 5200
  for run in 1..=12 {
    outcome = fill(edit controller, pretend, pretend_bag).outcome()
    expect outcome.grade == :good and outcome.top_ups == if run <= 8 { 1 } else { 0 }
  }
}

test "on any steady machine, a longer fall puts at most two fills in a row over" (seed: Int) {
  var rng = random.new(seed)
  fast = between(edit rng, 4, 60)
  delay = rng.below(40)
  force = rng.below(2) * rng.below(delay + 1)
  inertia = rng.below(2) * rng.below(5)
  before = Build { ..pretend, fast: F64(fast), delay, force: F64(force), inertia: F64(inertia) }
  after = Build { ..before, delay: between(edit rng, delay + 1, 90) }
  settings = Settings { rebound: force * fast, lag_guess: 50.0 }
  var controller = Controller.new(settings)
  practice(edit controller, 4, before, Target { ..pretend_bag, value: 2000 })

  // The target may change from fill to fill, and the material is saved and restored between them.
  is_mixed = each(false, true)
  var target = pretend_bag, overs = 0
  for run in 0..8 {
    if run == 0 or is_mixed {
      target.value = between(edit rng, 10, [100, 600, 5000][rng.below(3)])
    }

    controller = Controller.new(settings, json.decode<Material>(json.encode(controller.material())))
    outcome = fill(edit controller, after, target).outcome()
    overs = if outcome.grade == :over { overs + 1 } else { 0 }
    expect overs <= 2
  }
}
