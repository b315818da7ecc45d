// The reading rises, but not by anything that the feed sent.

import cutoff { Controller, Settings }
import ../demo/machine { Machine }
import ./rig {
  Record, after_plain_runs, bag_of, complete_misread, fill, fill_misread, fill_while, practice,
  pretend, pretend_bag,
}

fn sway(from: Int, tick: Int) -> Int {
  if tick % 2 == 0 { from } else { from - 3 }
}

// Whatever is fed, the reading sways `from` one value until a tick, and then rests `at` another.
fn sway_then_rest(
  edit controller: Controller,
  value: Int,
  from: Int,
  until: Int,
  at: Int,
) -> Record {
  fill_misread(edit controller, pretend, bag_of(value), (tick, _) => {
    if tick < until { sway(from, tick) } else { at }
  })
}

fn expect_usual_fill(edit controller: Controller) {
  next = fill(edit controller, pretend, pretend_bag)
  expect next.outcome().grade == :good and next.outcome().top_ups == 0 and next.last_tick() == 375
}

test "a run that starts on a full bag teaches nothing, though the reading sways and then rises" {
  (until, last_tick) = each((300, 319), (60, 79))
  var controller = after_plain_runs(5)
  learned = controller.material()
  record = sway_then_rest(edit controller, 5000, 5000, until, 5005)
  expect record.first_fed() is none and record.last_tick() == last_tick
  expect record.outcome().grade == :good and not record.outcome().is_disturbed
  expect controller.material() == learned
  expect_usual_fill(edit controller)
}

test "nor does one that starts over" {
  var controller = after_plain_runs(5)
  learned = controller.material()
  record = sway_then_rest(edit controller, 5000, 5020, 300, 5030)
  expect record.first_fed() is none and record.outcome().grade == :over
  expect controller.material() == learned
}

test "nor one whose material has a delay" {
  var controller = Controller.new(Settings { rebound: 200 })
  practice(edit controller, 5, pretend, pretend_bag)
  learned = controller.material()
  _ = sway_then_rest(edit controller, 5000, 5000, 60, 5005)
  expect controller.material() == learned

  next = fill(edit controller, pretend, pretend_bag).outcome()
  expect next.grade == :good and next.top_ups == 0
}

test "nor a net run to 0" {
  var controller = after_plain_runs(5), filler = Machine.new(pretend)
  learned = controller.material()
  controller.start_net(bag_of(0), 100, 140)
  record = complete_misread(edit controller, edit filler, (tick, _) => {
    if tick < 20 { 120 } else if tick < 320 { sway(120, tick) } else { 125 }
  })

  expect record.first_fed() is none and record.last_tick() == 339
  expect record.outcome().grade == :good
  expect record.outcome().tare == 120 and record.outcome().net == 5
  expect controller.material() == learned
}

test "a rise before the feed first comes on is no lag, though the run is then topped up" {
  var controller = after_plain_runs(5)
  learned = controller.material()
  record = fill_while(edit controller, pretend, bag_of(0), (tick, running, filler) => {
    if tick < 60 { filler.level = F64(sway(0, tick)) }
    if tick == 60 {
      filler.level = 6.0
      running.change_target(bag_of(30)) catch e { panic("refused: {e}") }
    }
  })

  expect record.first_fed() == 79 and record.outcome().reading == 30
  expect controller.material() == learned
}

// Whatever is fed, the reading is 0 until a tick, and then rests `at` a higher value.
fn still_then_rest(edit controller: Controller, value: Int, until: Int, at: Int) -> Record {
  fill_misread(edit controller, pretend, bag_of(value), (tick, _) => {
    if tick < until { 0 } else { at }
  })
}

fn lags(controller: Controller) -> (F64?, F64?) {
  material = controller.material()
  (material.fast?.lag, material.slow?.lag)
}

test "what's added by hand after the stall time is classed, and teaches no lag" {
  (until, last_tick) = each((900, 919), (300, 319))
  var controller = after_plain_runs(5)
  record = sway_then_rest(edit controller, 20, 0, until, 20)
  expect record.outcome().grade == :good and record.outcome().top_ups == 0
  expect record.last_tick() == last_tick and lags(controller) == (15.0, 15.0)
  expect_usual_fill(edit controller)
}

test "nor does it on a still scale, however soon after the stall time it comes" {
  var controller = after_plain_runs(5)
  outcome = still_then_rest(edit controller, 20, each(110, 101), 20).outcome()
  expect outcome.grade == :good and outcome.top_ups == 0 and lags(controller) == (15.0, 15.0)
  expect_usual_fill(edit controller)
}

test "nor if the feed was on for longer than the lag" {
  var controller = after_plain_runs(5)
  expect sway_then_rest(edit controller, 80, 0, 900, 80).outcome().grade == :good
  expect lags(controller) == (15.0, 15.0)
  expect_usual_fill(edit controller)
}

test "nor if it puts two runs in a row over" {
  var controller = after_plain_runs(5)
  until = each(110, 101)
  for _ in 0..2 {
    expect still_then_rest(edit controller, 20, until, 30).outcome().grade == :over
  }

  expect lags(controller) == (15.0, 15.0)
}

test "nor does it teach a delay" {
  var controller = Controller.new(Settings { rebound: 200 })
  practice(edit controller, 5, pretend, pretend_bag)
  learned = controller.material()
  expect sway_then_rest(edit controller, 20, 0, 900, 20).outcome().grade == :good
  expect controller.material() == learned
}

test "nor a lag for pulses, if it comes that long after a top-up" {
  var controller = after_plain_runs(5)
  learned = controller.material()
  record = fill_misread(edit controller, pretend, bag_of(20), (tick, _) => {
    if tick <= 120 { 0 } else if tick < 900 { sway(0, tick) } else { 200 }
  })

  expect record.outcome().top_ups == 1 and record.outcome().grade == :over
  expect controller.material().pulse_lag == learned.pulse_lag
}
