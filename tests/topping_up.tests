import cutoff { Controller, Drive, Material, Settings, Speed, Tally, Target }
import random
import ../demo/machine { Build }
import ./rig {
  after_noisy_runs, bag_of, between, fill, fill_misread, fill_while, noisy_bag, practice, pretend,
  pretend_bag,
}

// The lengths of the pulses that followed the first stop.
fn pulses(drives: [Drive]) -> List<Int> {
  spells =
    drives.split_where(drive => drive == :off).map(spell => spell.size).filter(size => size > 0)
  copy spells[1..]
}

// Believes in a longer lag than the machine has, and so stops short.
fn stopping_short(lag: F64, settings: Settings = Settings {}) -> Controller {
  Controller.new(settings, Material { slow: Speed { flow: 2.0, lag } })
}

test "a run that stops short is topped up in one pulse" {
  var controller = stopping_short(25.0)
  record = fill(edit controller)
  expect record.outcome().grade == :good and record.outcome().top_ups == 1
  expect pulses(record.drives).size == 1
}

test "a large shortfall is made up in short pulses" {
  var controller = stopping_short(50.0, Settings { longest_pulse: 10 })
  record = fill(edit controller)
  expect record.outcome().grade == :good
  expect pulses(record.drives) is [10, 10, 10, 1..=10]
}

test "a run that's out of top-ups is under" {
  max_top_ups = each(0, 2)
  var controller = stopping_short(50.0, Settings { longest_pulse: 3, max_top_ups })
  record = fill(edit controller)
  expect record.outcome().top_ups == max_top_ups and pulses(record.drives).size == max_top_ups
  expect controller.tally() == Tally { under: 1 }
}

test "pulses lengthen until they open a sticking valve, and that's remembered" {
  var controller = stopping_short(20.0)
  record = fill(edit controller, Build { sticking: 8, flicker: 0 })
  expect record.outcome().grade == :good and record.outcome().top_ups > 1
  expect controller.material().pulse_lag is some(lag) and (lag + 8.0).abs() <= 1.0
}

test "through a valve that's slow to open, a small fill after large ones isn't topped up to over" {
  (sticking, least, most) = each((5, 14, 30), (10, 24, 91))
  build = Build { ..pretend, sticking }
  var teacher = Controller.new()
  practice(edit teacher, 5, build, pretend_bag)
  for value in least..=most {
    var controller = Controller.new(material: teacher.material())
    expect fill(edit controller, build, bag_of(value)).outcome().grade == :good
  }
}

test "through a valve that's slow to open, every round of five large fills and a small one is good" {
  build = Build { ..pretend, sticking: 5 }
  var controller = Controller.new()
  for _ in 0..30 {
    practice(edit controller, 5, build, pretend_bag)
    practice(edit controller, 1, build, bag_of(15))
  }

  expect controller.tally() == Tally { good: 180 }
}

test "through a valve that's slow to open, small fills stay good as they lower the learned flow" {
  build = Build { ..pretend, fall: 9, sticking: 12 }
  var controller = Controller.new()
  practice(edit controller, 3, build, pretend_bag)
  practice(edit controller, 20, build, bag_of(60))
  expect controller.tally() == Tally { good: 23 }
}

test "whatever leaves a small fill short, its top-ups make it good" (seed: Int) {
  var rng = random.new(seed)
  fall = between(edit rng, 5, 40)
  taught_on = Build {
    ..pretend,
    fall,
    inertia: F64(rng.below(2) * rng.below(5)),
    sticking: rng.below(11),
  }

  // With a guess that's right, no top-up has shown how long the valve takes to open.
  var controller =
    Controller.new(Settings { lag_guess: F64(fall + each(0, 20)) + taught_on.inertia })
  practice(edit controller, 3, taught_on, bag_of(2000))

  // The valve may have got worse since, or the flow may have fallen.
  build =
    [taught_on, Build { ..taught_on, sticking: 10 }, Build { ..taught_on, slow: 1.0 }][rng.below(3)]
  expect fill(edit controller, build, bag_of(between(edit rng, 6, 100))).outcome().grade == :good
}

test "a pulse is waited for, though it's in the air for longer than the settling time" {
  var controller = stopping_short(70.0, Settings { settle_ticks: 10 })
  outcome = fill(edit controller, Build { fall: 60, inertia: 0.0 }).outcome()
  expect outcome.grade == :good and outcome.top_ups == 1
}

// The last of the stream is missing, so the run sees almost no overrun.
test "a pulse is waited for, though the hopper faltered just before the stop" {
  var controller = Controller.new(Settings { lag_guess: 60.0 })
  build = Build { ..pretend, fall: 60 }
  target = bag_of(1000)
  record = fill_while(edit controller, build, target, (tick, _, filler) => {
    filler.build.slow = if 445 <= tick < 500 { 0.0 } else { build.slow }
  })

  expect record.outcome().grade == :good
  expect record.outcome().reading == 2 * (record.ticks_at(:slow) - 55)
}

test "a pulse is cut short when the reading reaches the target" {
  var controller = stopping_short(25.0)
  controller.start(noisy_bag)
  _ = controller.step(noisy_bag.value)
  while controller.step(4900).drive == :off {}
  expect controller.step(4999).drive == :slow
  expect controller.step(5000).drive == :off
}

test "a pulse that the stream's force cuts short doesn't make the next one overfill" {
  var controller = Controller.new(Settings { rebound: 600 })
  outcome = fill(edit controller, Build { ..pretend, force: 30.0 }, pretend_bag).outcome()
  expect outcome.top_ups > 1 and outcome.grade == :good
}

test "wherever a high reading cuts a pulse short, the top-ups still land on target" {
  lag = each(25.0, 40.0, 60.0)
  var rehearsal = stopping_short(lag)
  whole = fill(edit rehearsal, pretend, pretend_bag)
  stop = whole.drives.find(:off) else panic("the feed never stopped")
  for at in stop + 1..whole.drives.size {
    var controller = stopping_short(lag)
    record = fill_misread(edit controller, pretend, pretend_bag, (tick, reading) => {
      if tick == at { reading + 300 } else { reading }
    })

    expect record.outcome().grade == :good
  }
}

// Even a perfect forecast scatters: the stop can only be made on a tick, and flicker upsets both
// the reading and the measured flow.
fn fair_target(value: Int, build: Build) -> Target {
  tolerance = (2.0 * build.slow).to_int_clamped() + 6
  Target { value, minus: tolerance, plus: tolerance }
}

test "on all sorts of steady machines, fills come to be good without top-ups" {
  slow = each(0.5, 2.0, 30.0)
  build = Build {
    slow,
    fast: slow * each(3.0, 10.0, 40.0),
    fall: each(0, 12, 40),
    inertia: each(0.0, 3.0, 15.0),
    sticking: each(0, 3),
  }

  target = fair_target((3000.0 * slow).to_int_clamped(), build)
  var controller = Controller.new()
  practice(edit controller, 6, build, target)
  for _ in 0..10 {
    outcome = fill(edit controller, build, target).outcome()
    expect outcome.grade == :good and outcome.top_ups == 0
  }
}

test "after the machine changes a great deal, it's learned again" {
  var controller = after_noisy_runs(5)
  changed = each(
    Build { fall: 50 },
    Build { fall: 0, inertia: 0.0 },
    Build { fast: 60.0, slow: 5.0 },
    Build { fast: 6.0, slow: 0.6 },
  )

  target = fair_target(5000, changed)
  practice(edit controller, 15, changed, target)
  for _ in 0..5 {
    outcome = fill(edit controller, changed, target).outcome()
    expect outcome.grade == :good and outcome.top_ups == 0
  }
}
