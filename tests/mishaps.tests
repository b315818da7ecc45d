// Pins down the README's limits for a fault in the machine or a mistake by the caller that a run
// can't notice, or notices too late.

import cutoff { Controller, Target }
import ../demo/machine { Build, Machine }
import ./rig {
  after_pretend_runs, bag_of, complete, complete_misread, fill, fill_misread, fill_while, pretend,
  pretend_bag, start_bag,
}

const dry = Build { ..pretend, fast: 0.0, slow: 0.0 }

// The settled readings of the next few plain runs.
fn next_readings(
  edit controller: Controller,
  runs: Int,
  build: Build,
  target: Target,
) -> List<Int> {
  List.filled_by(runs, _ => fill(edit controller, build, target).outcome().reading)
}

test "a plain run whose bag is taken early fills the bare scale, and is good though disturbed" {
  var controller = after_pretend_runs(5)
  outcome = fill_while(edit controller, pretend, pretend_bag, (tick, _, filler) => {
    if tick == 55 { filler.level = 0.0 }
  }).outcome()

  expect outcome.grade == :good and outcome.is_disturbed
}

test "a reading that drops and stays low is classed as good, though the bag holds too much" {
  var controller = after_pretend_runs(5)
  record = fill_misread(edit controller, pretend, pretend_bag, (tick, reading) => {
    if tick >= 200 { reading - 300 } else { reading }
  })

  expect record.outcome().grade == :good and record.outcome().is_disturbed and record.held == 5300
}

test "a frozen sensor keeps the fast feed on for stall_ticks" {
  var controller = after_pretend_runs(5)
  record = fill_misread(edit controller, pretend, pretend_bag, (_, reading) => min(reading, 4000))
  expect record.ending == :aborted(:stalled) and record.held == 6300
}

test "a reading that creeps up over a dry hopper keeps the fast feed on, and is classed as good" {
  var controller = after_pretend_runs(5)
  record = fill_misread(edit controller, dry, pretend_bag, (tick, _) => tick / 10)
  expect record.ticks_at(:fast) > 45_000 and record.outcome().grade == :good
}

test "an unnoticed lump in a material's first run leaves the next four fills under" {
  var controller = Controller.new()
  _ = fill_while(edit controller, pretend, pretend_bag, (tick, _, filler) => {
    if tick == 2490 { filler.level += 1000.0 }
  })

  expect next_readings(edit controller, 5, pretend, pretend_bag) == [4400, 4650, 4838, 4978, 5000]
}

test "a short pause in the flow of a material's second run overfills the third" {
  var controller = after_pretend_runs(1)
  paused = fill_while(edit controller, pretend, pretend_bag, (tick, _, filler) => {
    filler.build = if 53 <= tick <= 72 { dry } else { pretend }
  }).outcome()

  expect paused.grade == :good and not paused.is_disturbed
  expect next_readings(edit controller, 1, pretend, pretend_bag) == [5154]
}

test "a hopper that's refilled during the top-ups overfills, even in a disturbed run" {
  var controller = after_pretend_runs(5)
  record = fill_while(edit controller, pretend, pretend_bag, (tick, running, filler) => {
    if tick == 330 { running.disturb() }
    filler.build = if 330 <= tick <= 529 { dry } else { pretend }
  })

  expect record.outcome().reading == 5030
}

test "resuming a new material's first run with little left to add is a small first fill" {
  var controller = Controller.new(), filler = start_bag(edit controller)
  stalled = complete_misread(edit controller, edit filler, (_, reading) => min(reading, 5110))
  expect stalled.ending == :aborted(:stalled)

  filler = Machine.new(pretend)
  filler.level = 5110.0
  controller.resume()
  expect complete(edit controller, edit filler).outcome().net == 5030
}

test "a fast flow beyond speed_ratio_guess overfills a material's second run" {
  var controller = Controller.new()
  rapid = Build { ..pretend, fast: 100.0 }
  expect next_readings(edit controller, 2, rapid, bag_of(1000)) == [1000, 1128]
}

test "a flow that's suddenly four times as high puts three fills over" {
  var controller = after_pretend_runs(5)
  free = Build { ..pretend, fast: 80.0, slow: 8.0 }
  target = Target { value: 1000, minus: 10, plus: 10 }
  expect next_readings(edit controller, 3, free, target) == [1736, 1096, 1016]
}
