// The container is taken away, or most of what's in it is spilled.

import cutoff { Controller, NothingToResume, Settings, Tally, Target }
import random
import ../demo/machine { Build }
import ./rig {
  Record, after_pretend_runs, bag_of, between, complete_misread, fill, fill_misread, fill_while,
  practice, pretend, pretend_bag, start_bag,
}

// What lands afterwards piles up on the bare scale.
fn fill_and_take_away(edit controller: Controller, at: Int) -> Record {
  fill_while(edit controller, pretend, pretend_bag, (tick, _, filler) => {
    if tick == at { filler.level = 0.0 }
  })
}

test "a bag that's taken away while it fills is lost, and is neither classed nor learned from" {
  var controller = after_pretend_runs(5)
  before = controller.material()
  at = each(100, 300)
  record = fill_and_take_away(edit controller, at)
  expect record.ending == :aborted(:lost) and record.last_tick() <= at + 20
  expect controller.tally() == Tally { good: 5, aborted: 1 } and controller.material() == before
}

test "a full bag that's taken away while it settles gets no top-up" {
  var controller = after_pretend_runs(5)
  record = fill_and_take_away(edit controller, 360)
  expect record.ending == :aborted(:lost) and record.last_tick() <= 380
  expect record.drives[360..].all(drive => drive == :off)
}

test "a bag is lost, and not stalled, if the product misses the bare scale" {
  var controller = after_pretend_runs(5)
  before = controller.material()
  record = fill_misread(edit controller, pretend, pretend_bag, (tick, reading) => {
    if tick >= 100 { 0 } else { reading }
  })

  expect record.ending == :aborted(:lost) and record.last_tick() <= 120
  expect controller.material() == before
}

test "a knock either way, a resting hand and a small spill are only disturbances" {
  (last, error) = each((152, 1000), (152, -2700), (199, 300), (Int.max_value(), -300))
  var controller = after_pretend_runs(5)
  record = fill_misread(edit controller, pretend, pretend_bag, (tick, reading) => {
    if 150 <= tick <= last { reading + error } else { reading }
  })

  outcome = record.outcome()
  expect outcome.reading == 5000 and outcome.grade == :good and outcome.is_disturbed
}

test "on any machine, a bag that's taken away once it's well begun is lost in time" (seed: Int) {
  var rng = random.new(seed)
  build = Build {
    fast: F64(between(edit rng, 4, 30)),
    fall: rng.below(30),
    inertia: F64(rng.below(5)),
    force: F64(rng.below(2) * rng.below(10)),
  }

  settings = Settings { settle_ticks: between(edit rng, 5, 20), rebound: 320, lag_guess: 50.0 }
  var teacher = Controller.new(settings)
  practice(edit teacher, rng.below(4), build, pretend_bag)
  var rehearsal = Controller.new(settings, teacher.material())
  last_tick = fill(edit rehearsal, build, pretend_bag).last_tick()

  // The scale needn't read 0 with an empty bag, and the bag's own weight goes with it.
  zero = between(edit rng, -10_000, 10_000)
  target = bag_of(zero + pretend_bag.value)
  for at in [between(edit rng, last_tick * 2 / 3, last_tick), last_tick - rng.below(100)] {
    var controller = Controller.new(settings, teacher.material())
    record = fill_while(edit controller, build, target, (tick, _, filler) => {
      if tick == 0 { filler.level = F64(zero) }
      if tick == at { filler.level = F64(zero - rng.below(100)) }
    })

    expect record.ending == :aborted(:lost) and record.last_tick() < at + settings.settle_ticks
    expect controller.material() == teacher.material()
    for tick in at..record.drives.size {
      expect record.drives[tick] == :off or record.drives[tick - 1] != :off
    }
  }
}

test "a knock of any height is only a disturbance, unless it lasts for settle_ticks" {
  height = each(-100_000, -2700, 100_000)
  ticks = each(1, 19, 20)
  var controller = after_pretend_runs(5)
  record = fill_misread(edit controller, pretend, pretend_bag, (tick, reading) => {
    if 230 <= tick < 230 + ticks { reading + height } else { reading }
  })

  if ticks == 20 { expect record.is_rightly_lost() } else { expect record.outcome().is_disturbed }
}

test "a full bag is lost if over half of it is spilled, and else is topped up" {
  left = each(2490.0, 2500.0)
  var controller = after_pretend_runs(5)
  record = fill_while(edit controller, pretend, pretend_bag, (tick, _, filler) => {
    if tick == 370 { filler.level = left }
  })

  if left < 2500.0 { expect record.is_rightly_lost() } else { expect record.outcome().top_ups == 8 }
}

test "a net run is lost at once, however early or late its bag is taken" {
  taught = after_pretend_runs(5).material()
  for at in 20..=394 {
    var controller = Controller.new(material: taught), filler = start_bag(edit controller)
    record = complete_misread(edit controller, edit filler, (tick, reading) => {
      if tick >= at { 0 } else { reading }
    })

    expect record.ending == :aborted(:lost) and record.last_tick() == at
    expect controller.tally() == Tally { aborted: 1 } and controller.material() == taught
    expect controller.resume() fails NothingToResume {}
  }
}

test "a knock ends a net run only if it's further below the lightest bag than a drop may be" {
  (rebound, low, is_lost) = each((0, 95, true), (0, 96, false), (10, 85, true), (10, 86, false))
  var controller = Controller.new(Settings { rebound }, after_pretend_runs(5).material())
  var filler = start_bag(edit controller)
  record = complete_misread(edit controller, edit filler, (tick, reading) => {
    if tick == 150 { low } else { reading }
  })

  if is_lost {
    expect record.ending == :aborted(:lost) and record.last_tick() == 150
  } else {
    outcome = record.outcome()
    expect outcome.grade == :good and outcome.is_disturbed and outcome.net == 5000
  }
}

test "a net run is also lost if most of its fill is spilled, though the bag stays" {
  var controller = after_pretend_runs(5), filler = start_bag(edit controller)
  record = complete_misread(edit controller, edit filler, (tick, reading) => {
    if tick >= 300 { 500 } else { reading }
  })

  expect record.is_rightly_lost() and record.last_tick() == 319
}

// The rest pin down the limit that the README gives.

test "a bag's loss is missed only if it's taken so early that the bare scale soon holds as much" {
  (runs, at) = each((5, each(1..=375)), (0, each(1..=100)))
  var controller = after_pretend_runs(runs)
  expect (fill_and_take_away(edit controller, at).ending == :aborted(:lost)) == (at > 60)
}

test "a hand that's lifted is taken for a lost bag, if it outweighs what had been filled" {
  (hand, is_lost) = each((300, false), (600, true))
  var controller = Controller.new()
  record = fill_misread(edit controller, pretend, pretend_bag, (tick, reading) => {
    if 150 <= tick < 200 { reading + hand } else { reading }
  })

  if is_lost { expect record.is_rightly_lost() } else { expect record.outcome().grade == :good }
}
