import cutoff { Controller, Material, Settings, Speed, Tally, Target }
import random
import ../demo/machine { Build }
import ./rig {
  after_noisy_runs, after_pretend_runs, bag_of, between, cautious, fill, fill_misread, fill_while,
  noisy, noisy_bag, practice, pretend, pretend_bag,
}

test "a run that's said to be disturbed, in any phase, is classed and teaches nothing" {
  var controller = Controller.new(material: cautious)
  phase: cutoff.Phase = each(:fast, :slow, :settling, :topping_up)
  record = fill_while(edit controller, noisy, noisy_bag, (_, running, _) => {
    if running.phase() == phase { running.disturb() }
    expect running.is_disturbed() == (Int(running.phase()) >= Int(phase))
  })

  expect record.outcome().is_disturbed and controller.tally() == Tally { good: 1 }
  expect controller.material() == cautious

  // Neither that call nor one between runs carries over.
  controller.disturb()
  expect not fill(edit controller).outcome().is_disturbed
  expect controller.material() != cautious
}

test "a knock at any time is noticed, teaches nothing, and doesn't overfill" {
  knock = each(-300.0, 300.0)
  for at in 1..310 {
    var controller = after_noisy_runs(5)
    before = controller.material()
    record = fill_while(edit controller, noisy, noisy_bag, (tick, _, filler) => {
      if tick == at { filler.level += knock }
      if tick == at + 1 { filler.level -= knock }
    })

    expect record.outcome().is_disturbed and record.outcome().grade != :over
    expect controller.material() == before
  }
}

test "a lump is noticed if max_rise is set" {
  max_rise: Int? = each(none, some(40))
  var controller = after_noisy_runs(5, Settings { max_rise })
  record = fill_while(edit controller, noisy, noisy_bag, (tick, _, filler) => {
    if tick == 100 { filler.level += 50.0 }
  })

  expect record.outcome().is_disturbed == (max_rise is not none)
}

test "a dip at the first reading alone doesn't spoil the fill, and disturbs it only by max_rise" {
  max_rise: Int? = each(none, some(50))
  var controller = after_pretend_runs(5, Settings { max_rise })
  record = fill_misread(edit controller, pretend, pretend_bag, (tick, reading) => {
    if tick == 0 { -100 } else { reading }
  })

  outcome = record.outcome()
  expect outcome.grade == :good and outcome.reading == 5000 and outcome.top_ups == 0
  expect record.last_tick() == 375 and outcome.is_disturbed == (max_rise is not none)
}

test "the reading may drop back by the rebound and twice the noise, and no more" {
  var controller = Controller.new(Settings { noise: 2, rebound: 10 })
  controller.start(noisy_bag)
  drop = each(14, 15)
  var step = controller.step(noisy_bag.value + drop)
  while step.ending is none { step = controller.step(noisy_bag.value) }
  expect step.ending is some(:finished(outcome)) and outcome.is_disturbed == (drop == 15)
}

// The lag is 15, so the stop is 15.5 ticks' worth of flow short of the target.
test "a disturbed run's flow is taken to be at least the learned one" {
  (flow, is_disturbed, short_by) = each((1.0, false, 15), (1.0, true, 31), (4.0, true, 60))
  var controller = Controller.new(material: Material { slow: Speed { flow: 2.0, lag: 15.0 } })
  build = Build { ..pretend, fast: flow, slow: flow }
  record = fill_while(edit controller, build, noisy_bag, (_, running, _) => {
    if is_disturbed { running.disturb() }
  })

  expect record.outcome().stopped_at == noisy_bag.value - short_by
}

test "a lump that's noticed early in a small fill doesn't overfill it" {
  var controller = after_pretend_runs(each(5, 0), Settings { max_rise: 25 })
  target = bag_of(100)
  record = fill_misread(edit controller, pretend, target, (tick, reading) => {
    if tick >= 5 { reading + 30 } else { reading }
  })

  expect record.outcome().is_disturbed and record.outcome().grade == :good
}

test "a knock doesn't overfill a new material's first run" {
  (at, knock) = each((409, -300), (395, 300))
  var controller = Controller.new()
  target = bag_of(1000)
  record = fill_misread(edit controller, pretend, target, (tick, reading) => {
    if tick == at { reading + knock } else { reading }
  })

  expect record.outcome().is_disturbed and record.outcome().grade != :over
}

test "no knock or lump that's noticed overfills, however much has been learned" (seed: Int) {
  var rng = random.new(seed)
  build = Build { ..pretend, fast: F64(between(edit rng, 4, 60)), fall: between(edit rng, 5, 30) }
  settings = Settings { max_rise: 60 }
  var teacher = Controller.new(settings)
  practice(edit teacher, each(0, 1, 4), build, bag_of(2000))

  target = bag_of(between(edit rng, 200, each(300, 8000)))
  var rehearsal = Controller.new(settings, teacher.material())
  whole = fill(edit rehearsal, build, target)
  stop = whole.drives.find(:off) else panic("the feed never stopped")
  for _ in 0..4 {
    // A disturbance matters most just before a switch. A lump has to leave room for what's in the
    // air.
    is_lump = rng.below(3) == 0
    height = if is_lump { 70 } else { between(edit rng, 70, 500) * (2 * rng.below(2) - 1) }
    switch = if is_lump { stop - 35 } else { [whole.ticks_at(:fast), stop][rng.below(2)] }
    at = max(switch - rng.below(60), 1)

    var controller = Controller.new(settings, teacher.material())
    record = fill_misread(edit controller, build, target, (tick, reading) => {
      if tick == at or (is_lump and tick > at) { reading + height } else { reading }
    })

    expect record.outcome().is_disturbed and record.outcome().grade != :over
  }
}

test "a disturbed run's top-ups don't overfill, though the flow is less than was learned" {
  var controller =
    Controller.new(material: Material { slow: Speed { flow: 2.0, lag: F64(each(15..=40)) } })
  flow = each(0.8, 1.2, 1.6)
  build = Build { ..pretend, fast: flow, slow: flow }
  target = bag_of(300)
  record = fill_while(edit controller, build, target, (_, running, _) => running.disturb())
  expect record.outcome().grade == :good
}
