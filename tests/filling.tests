import cutoff { AlreadyRunning, Controller, Material, Settings, Step, Tally, Target }
import ../demo/machine { Build }
import ./rig {
  after_noisy_runs, after_pretend_runs, bag_of, cautious, fill, fill_misread, fill_while, noisy,
  noisy_bag, practice, pretend, pretend_bag,
}

test "the first run is slow, and the next goes fast, then slow, then off" {
  var controller = Controller.new()
  first = fill(edit controller)
  expect first.ticks_at(:fast) == 0

  var second = fill(edit controller)
  expect second.outcome().grade == :good
  second.drives.dedup()
  expect second.drives == [:fast, :slow, :off]

  // By the third, nothing is guessed.
  expect fill(edit controller).drives.size * 6 < first.drives.size
}

// With flicker, the stop tends to come on a high reading, so the best lag is a little under the
// real one.
test "with a quiet sensor, what's learned is the machine's real flow and lag" {
  var controller = Controller.new(Settings { lag_guess: each(0.0, 30.0, 200.0) })
  practice(edit controller, 10, Build { fast: 20.0, slow: 2.0, fall: 12, inertia: 3.0, flicker: 0 })

  Material { fast: some(fast), slow: some(slow), .. } = controller.material() else panic("untaught")
  expect (fast.flow - 20.0).abs() < 0.5 and (fast.lag - 15.0).abs() < 1.0
  expect (slow.flow - 2.0).abs() < 0.1 and (slow.lag - 15.0).abs() < 1.0
}

test "fills stay good though the flow differs by a fifth from one to the next" {
  var controller = after_noisy_runs(5)
  for scale in [1.2, 1.0, 0.8, 1.0, 1.2, 0.8] {
    expect fill(edit controller, Build { fast: 20.0 * scale, slow: 2.0 * scale }).outcome().grade
      == :good
  }
}

test "what was learned on one target serves for others, even those that are all in the air at once" {
  var controller = after_noisy_runs(5)
  target = Target { ..noisy_bag, value: each(12, 25, 80, 200, 400, 1000, 100_000) }
  expect fill(edit controller, target: target).outcome().grade == :good
}

test "a run that begins with enough feeds nothing, and learns nothing" {
  var controller = Controller.new()
  level = each(4994, 5006, 5007)
  record = fill_while(
    edit controller,
    Build { flicker: 0 },
    noisy_bag,
    (_, _, filler) => filler.level = F64(level),
  )
  expect record.drives.all(drive => drive == :off)
  expect record.outcome().grade == if level == 5007 { :over } else { :good }
  expect controller.material() == Material {}
}

test "a run is classed by the last of its settled readings" {
  (earlier, last, grade) = each((5004, 5006, cutoff.Grade.over), (5006, 5004, :good))
  var controller = after_pretend_runs(5)
  record = fill_misread(edit controller, pretend, pretend_bag, (tick, _) => {
    if tick <= 34 { earlier } else { last }
  })

  expect record.first_fed() is none and record.last_tick() == 35
  expect record.outcome().grade == grade and record.outcome().reading == last
}

test "a fill whose readings are all negative lands on its target" {
  var controller = after_pretend_runs(5)
  learned = controller.material()
  record = fill_misread(edit controller, pretend, bag_of(-1000), (_, reading) => reading - 6000)
  outcome = record.outcome()
  expect outcome.slowed_at == -1500 and outcome.stopped_at == -1030
  expect outcome.grade == :good and outcome.reading == -1000 and outcome.top_ups == 0
  expect record.last_tick() == 375 and controller.material() == learned
}

test "an outcome gives the readings at which the feed slowed and stopped" {
  var controller = Controller.new(material: cautious), readings = List<Int>()
  record = fill_misread(edit controller, noisy, noisy_bag, (_, reading) => {
    readings.push(reading)
    reading
  })

  expect record.drives.find(:slow).map(at => readings[at]) == record.outcome().slowed_at
  expect record.drives.find(:off).map(at => readings[at]) == record.outcome().stopped_at
}

test "a run's ending is reported and counted once" {
  var controller = Controller.new(Settings { lag_guess: 0.0 })
  expect fill(edit controller).outcome().grade == :over
  for _ in 0..100 {
    expect controller.step(0) == Step { drive: :off, ending: none }
  }

  expect controller.tally() == Tally { over: 1 }
  expect controller.phase() == :done
}

test "a run can't be started over another" {
  var controller = Controller.new()
  controller.start(noisy_bag)
  expect controller.step(0).drive == :slow
  expect controller.start(noisy_bag) fails AlreadyRunning {}
  expect controller.phase() == :slow
}

test "a machine that drifts over a long shift is followed" {
  var controller = after_noisy_runs(5)
  for run in 0..1000 {
    wear = F64(run) / 1000.0
    build = Build { fast: 20.0 - 10.0 * wear, slow: 2.0 - wear, inertia: 3.0 + 12.0 * wear }
    expect fill(edit controller, build).outcome().grade == :good
  }
}

test "small and large targets can take turns" {
  var controller = after_noisy_runs(5)
  for _ in 0..30 {
    for value in [20, 5000, 150, 60, 300, 1000] {
      expect fill(edit controller, target: Target { ..noisy_bag, value }).outcome().grade == :good
    }
  }
}

test "fills are good with a coarse sensor or a noisy one, given tolerances to match" {
  (build, target) = each(
    (Build { fast: 0.5, slow: 0.05 }, Target { value: 200, minus: 3, plus: 3 }),
    (Build { flicker: 10 }, Target { value: 5000, minus: 30, plus: 30 }),
  )

  var controller = Controller.new(Settings { noise: 2 * build.flicker })
  practice(edit controller, 50, build, target)
  expect controller.tally() == Tally { good: 50 }
}

// These fills are only just long enough for the measured flow to count as steady.
test "a small fill on a sluggish machine comes to be good without top-ups" {
  (fall, inertia) = each((0, 15.0), (5, 15.0), (0, 20.0), (15, 20.0), (12, 30.0))
  build = Build { ..pretend, fall, inertia }
  for value in 60..=220 by 4 {
    var controller = Controller.new()
    target = bag_of(value)
    practice(edit controller, 10, build, target)
    outcome = fill(edit controller, build, target).outcome()
    expect outcome.grade == :good and outcome.top_ups == 0
  }
}
