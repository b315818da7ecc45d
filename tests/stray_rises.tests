// The reading rises, but not by anything that the feed sent.

import cutoff { Controller, Drive, Material, Settings }
import random
import ../demo/machine { Machine }
import ./rig {
  Record, after_pretend_runs, bag_of, between, complete_misread, fill, fill_misread, fill_while,
  practice, pretend, pretend_bag,
}

fn sway(from: Int, tick: Int) -> Int {
  if tick % 2 == 0 { from } else { from - 3 }
}

// Whatever is fed, the reading sways `from` one value until a tick, and then rests `at` another.
fn sway_then_rest(
  edit controller: Controller,
  value: Int,
  from: Int,
  until: Int,
  at: Int,
) -> Record {
  fill_misread(edit controller, pretend, bag_of(value), (tick, _) => {
    if tick < until { sway(from, tick) } else { at }
  })
}

fn expect_usual_fill(edit controller: Controller) {
  next = fill(edit controller, pretend, pretend_bag)
  expect next.outcome().grade == :good and next.outcome().top_ups == 0 and next.last_tick() == 375
}

test "a run that starts on a full bag teaches nothing, though the reading sways and then rises" {
  (until, last_tick) = each((300, 319), (60, 79))
  var controller = after_pretend_runs(5)
  learned = controller.material()
  record = sway_then_rest(edit controller, 5000, 5000, until, 5005)
  expect record.first_fed() is none and record.last_tick() == last_tick
  expect record.outcome().grade == :good and not record.outcome().is_disturbed
  expect controller.material() == learned
  expect_usual_fill(edit controller)
}

test "a run that starts on an overfull bag teaches nothing, though the reading sways and then rises" {
  var controller = after_pretend_runs(5)
  learned = controller.material()
  record = sway_then_rest(edit controller, 5000, 5020, 300, 5030)
  expect record.first_fed() is none and record.outcome().grade == :over
  expect controller.material() == learned
}

test "a run that starts on a full bag leaves a learned delay alone, though the reading rises" {
  var controller = after_pretend_runs(5, Settings { rebound: 200 })
  learned = controller.material()
  _ = sway_then_rest(edit controller, 5000, 5000, 60, 5005)
  expect controller.material() == learned

  next = fill(edit controller, pretend, pretend_bag).outcome()
  expect next.grade == :good and next.top_ups == 0
}

test "a net run to 0 teaches nothing, though the reading sways and then rises" {
  var controller = after_pretend_runs(5), filler = Machine.new(pretend)
  learned = controller.material()
  controller.start_net(bag_of(0), 100, 140)
  record = complete_misread(edit controller, edit filler, (tick, _) => {
    if tick < 20 { 120 } else if tick < 320 { sway(120, tick) } else { 125 }
  })

  expect record.first_fed() is none and record.last_tick() == 339
  expect record.outcome().grade == :good
  expect record.outcome().tare == 120 and record.outcome().net == 5
  expect controller.material() == learned
}

test "a rise before the feed first comes on is no lag, though the run is then topped up" {
  var controller = after_pretend_runs(5)
  learned = controller.material()
  record = fill_while(edit controller, pretend, bag_of(0), (tick, running, filler) => {
    if tick < 60 { filler.level = F64(sway(0, tick)) }
    if tick == 60 {
      filler.level = 6.0
      running.change_target(bag_of(30)) catch e { panic("refused: {e}") }
    }
  })

  expect record.first_fed() == 79 and record.outcome().reading == 30
  expect controller.material() == learned
}

// Whatever is fed, the reading is 0 until a tick, and then rests `at` a higher value.
fn still_then_rest(edit controller: Controller, value: Int, until: Int, at: Int) -> Record {
  fill_misread(edit controller, pretend, bag_of(value), (tick, _) => {
    if tick < until { 0 } else { at }
  })
}

fn lags(controller: Controller) -> (F64?, F64?) {
  material = controller.material()
  (material.fast?.lag, material.slow?.lag)
}

test "what's added by hand after the stall time is classed, and teaches no lag" {
  (until, last_tick) = each((900, 919), (300, 319))
  var controller = after_pretend_runs(5)
  record = sway_then_rest(edit controller, 20, 0, until, 20)
  expect record.outcome().grade == :good and record.outcome().top_ups == 0
  expect record.last_tick() == last_tick and lags(controller) == (15.0, 15.0)
  expect_usual_fill(edit controller)
}

test "a rise on a still scale teaches no lag, however soon after the stall time it comes" {
  var controller = after_pretend_runs(5)
  outcome = still_then_rest(edit controller, 20, each(110, 101), 20).outcome()
  expect outcome.grade == :good and outcome.top_ups == 0 and lags(controller) == (15.0, 15.0)
  expect_usual_fill(edit controller)
}

test "a rise after the stall time that's over teaches a flow, and counts toward two in a row" {
  var controller = after_pretend_runs(5)
  record = still_then_rest(edit controller, 20, 110, 30)
  expect record.outcome().grade == :over and record.outcome().top_ups == 0
  expect record.last_tick() == 129 and lags(controller) == (15.0, 15.0)
  expect controller.material().slow?.flow == 2.25 and controller.material().was_over
}

test "a rise after the stall time teaches no lag, though the feed was on for longer than the lag" {
  var controller = after_pretend_runs(5)
  expect sway_then_rest(edit controller, 80, 0, 900, 80).outcome().grade == :good
  expect lags(controller) == (15.0, 15.0)
  expect_usual_fill(edit controller)
}

test "a rise after the stall time teaches no lag, though it puts two runs in a row over" {
  var controller = after_pretend_runs(5)
  until = each(110, 101)
  for _ in 0..2 {
    expect still_then_rest(edit controller, 20, until, 30).outcome().grade == :over
  }

  expect lags(controller) == (15.0, 15.0)
}

test "a rise after the stall time teaches no delay" {
  var controller = after_pretend_runs(5, Settings { rebound: 200 })
  learned = controller.material()
  expect sway_then_rest(edit controller, 20, 0, 900, 20).outcome().grade == :good
  expect controller.material() == learned
}

test "a rise that comes more than the stall time after a top-up teaches no lag for pulses" {
  var controller = after_pretend_runs(5)
  learned = controller.material()
  record = fill_misread(edit controller, pretend, bag_of(20), (tick, _) => {
    if tick <= 120 { 0 } else if tick < 900 { sway(0, tick) } else { 200 }
  })

  expect record.outcome().top_ups == 1 and record.outcome().grade == :over
  expect controller.material().pulse_lag == learned.pulse_lag
}

// A lag that hasn't been learned counts as its guess, which is 30 in the test below.
fn all_lags(material: Material) -> [F64; 5] {
  slow = material.slow?.lag else 30.0
  fast = material.fast?.lag else max(slow, 30.0)
  longest = material.longest_fast_lag else if material.fast is none { fast } else { 0.0 }
  [slow, fast, longest, material.delay else 0.0, material.pulse_lag else 0.0]
}

test "no lag is lengthened by a rise that comes after the stall time, in any spell of feed" (
  seed: Int,
) {
  var rng = random.new(seed)
  settings = Settings { stall_ticks: between(edit rng, 40, 120), rebound: each(0, 200) }
  var controller = Controller.new(settings)
  practice(edit controller, rng.below(4), pretend, bag_of([300, 2000][rng.below(2)]))

  for _ in 0..4 {
    before = controller.material()
    value = between(edit rng, 6, [40, 100, 5000][rng.below(3)])
    controller.start(bag_of(value))

    // Nothing comes of the first few spells. In the next, the reading dips and climbs back over and
    // over, which can keep the feed on, and then it rises for good.
    dry_spells = rng.below(2) * rng.below(3)
    depth = between(edit rng, 3, 4 + settings.rebound / 10)
    rises_at = settings.stall_ticks + 1 + rng.below([1, 30, 500][rng.below(3)])
    added = between(edit rng, 3, [value, 2 * value][rng.below(2)])
    lowered_at = between(edit rng, 1, 200)
    var spells = 0, ticks = 0, reading = 0, drive = Drive.off
    for tick in 0..100_000 {
      if tick == lowered_at {
        controller.change_target(bag_of(between(edit rng, 6, value)))
      }

      if spells > dry_spells and reading != added {
        reading = if ticks >= rises_at { added } else { ticks % (depth + 1) - depth }
      }

      step = controller.step(reading)
      if step.ending is not none { break }
      if drive == :off and step.drive != :off {
        spells += 1
        ticks = 0
      }

      ticks += 1
      drive = step.drive
    }

    for i, lag in all_lags(controller.material()) { expect lag <= all_lags(before)[i] }

    // This ends any wait after an abort.
    for _ in 0..200 { _ = controller.step(0) }
  }
}
