// The product starts to take longer to land.

import cutoff { Controller, Material, Settings, Speed, Tally, Target }
import json
import random
import ../demo/machine { Build }
import ./rig {
  after_pretend_runs, bag_of, between, fill, fill_while, practice, pretend, pretend_bag,
}

test "after the fall gets longer, fills are good from the third on" {
  var controller = after_pretend_runs(5)
  build = Build { ..pretend, fall: each(20, 30, 45, 60) }
  for run in 1..=14 {
    grade = fill(edit controller, build, pretend_bag).outcome().grade
    if run >= 3 { expect grade == :good }
  }
}

fn fill_with_lump(edit controller: Controller) -> Int {
  record = fill_while(edit controller, pretend, pretend_bag, (tick, _, filler) => {
    if tick == 350 { filler.level += 200.0 }
  })

  record.outcome().reading
}

test "one fill that's over moves the lag only a quarter of the way" {
  var controller = after_pretend_runs(5)
  expect fill_with_lump(edit controller) == 5200
  for run in 1..=12 {
    outcome = fill(edit controller, pretend, pretend_bag).outcome()
    expect outcome.grade == :good and outcome.top_ups == if run <= 8 { 1 } else { 0 }
  }
}

test "on any steady machine, a longer fall puts at most two fills in a row over" (seed: Int) {
  var rng = random.new(seed)
  fast = between(edit rng, 4, 60)
  fall = rng.below(40)
  force = rng.below(2) * rng.below(fall + 1)
  inertia = rng.below(2) * rng.below(5)
  before = Build { ..pretend, fast: F64(fast), fall, force: F64(force), inertia: F64(inertia) }
  after = Build { ..before, fall: between(edit rng, fall + 1, 90) }
  settings = Settings { rebound: force * fast, lag_guess: 50.0 }
  var controller = Controller.new(settings)
  practice(edit controller, 4, before, bag_of(2000))

  // The target may change from fill to fill, and the material is saved and restored between them.
  is_mixed = each(false, true)
  var target = pretend_bag, overs = 0
  for run in 0..8 {
    if run == 0 or is_mixed {
      target.value = between(edit rng, 10, [100, 600, 5000][rng.below(3)])
    }

    controller = Controller.new(settings, json.decode<Material>(json.encode(controller.material())))
    outcome = fill(edit controller, after, target).outcome()
    overs = if outcome.grade == :over { overs + 1 } else { 0 }
    expect overs <= 2
  }
}

const longer = Build { ..pretend, fall: 20 }

fn slow_lag(controller: Controller) -> F64? { controller.material().slow?.lag }

type Interlude = aborted | disturbed | already_over | already_good

// Each of these runs would be over if it fed, and went on to its end.
fn Interlude.play(self, edit controller: Controller) {
  _ = fill_while(edit controller, longer, pretend_bag, (tick, running, filler) => {
    match self {
      :aborted => if tick == 200 { filler.level = 0.0 }
      :disturbed => running.disturb()
      :already_over => filler.level = 5100.0
      :already_good => filler.level = 5000.0
    }
  })
}

test "a run that's aborted, disturbed or not fed neither adds to a row of overs nor breaks it" {
  var controller = after_pretend_runs(5)
  interlude = each(Interlude.all)
  for lag in [16.25, 20.0] {
    interlude.play(edit controller)
    expect fill(edit controller, longer, pretend_bag).outcome().grade == :over
    expect slow_lag(controller) == lag
  }
}

test "a fill that isn't over breaks a row of overs, so a longer lag isn't believed at once" {
  var controller = after_pretend_runs(5)
  for build in [longer, pretend, longer] { practice(edit controller, 1, build, pretend_bag) }
  expect controller.tally().over == 2 and slow_lag(controller) is some(lag) and lag < 17.0
}

test "a shorter lag is learned a quarter at a time, even from fills that are over" {
  var controller = Controller.new(material: Material { slow: Speed { flow: 2.0, lag: 31.0 } })
  for lag in [27.0, 24.0, 21.75] {
    // A pulse of even one tick is too much for this target.
    target = Target { value: 301, minus: 0, plus: 0 }
    expect fill(edit controller, pretend, target).outcome().grade == :over
    expect slow_lag(controller) == lag
  }
}

test "a small fill whose product is late teaches the longer lag, so no large one goes over" {
  force = each(0, 12)
  before = Build { ..pretend, force: F64(force) }
  var controller = Controller.new(Settings { rebound: 20 * force })
  practice(edit controller, 5, before, pretend_bag)

  after = Build { ..before, fall: each(50, 60, 90) }
  practice(edit controller, each(1, 10), after, bag_of(20))
  practice(edit controller, 3, after, pretend_bag)
  expect controller.tally() is Tally { under: 0, over: 0, aborted: 0, .. }
}

test "a small fill whose product is late teaches the longer lag right up to the stall time" {
  var controller = after_pretend_runs(5)

  // After a fall of 98, the slow feed first shows at tick 100.
  after = Build { ..pretend, fall: each(60, 80, 95, 98) }
  small = fill(edit controller, after, bag_of(20)).outcome()
  expect small.grade == :good and small.top_ups == 0
  for _ in 0..3 {
    expect fill(edit controller, after, pretend_bag).outcome().grade == :good
  }
}

test "on a sluggish machine, a fill of little more than the noise doesn't lengthen the lag" {
  build = Build { ..pretend, slow: 0.9, inertia: 25.0 }
  var controller = Controller.new(Settings { lag_guess: 40.0 })
  practice(edit controller, 5, build, pretend_bag)
  practice(edit controller, 1, build, Target { value: 3, minus: 1, plus: 1 })
  expect slow_lag(controller) is some(lag) and lag < 45.0
}

test "a flickering sensor seldom spoils the lag that's believed" {
  var misses = 0
  for fall in 20..90 {
    var controller = Controller.new()
    practice(edit controller, 5, Build { ..pretend, flicker: 1 }, pretend_bag)
    build = Build { ..pretend, flicker: 1, fall }
    practice(edit controller, 2, build, pretend_bag)
    if fill(edit controller, build, pretend_bag).outcome().grade == :over { misses += 1 }
  }

  expect misses <= 2
}
