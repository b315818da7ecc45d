// A net run is aborted, and its part-filled bag is finished without being tared again.

import cutoff { AlreadyRunning, Controller, NothingToResume, Settings, Step, Tally }
import random
import ../demo/machine { Build, Machine }
import ./rig {
  abort_after, after_pretend_runs, between, complete, complete_misread, give_readings, practice,
  pretend, pretend_bag, start_bag,
}

// Leaves the bag at 1740, and the hopper refilled.
fn run_dry(edit controller: Controller) -> Machine {
  var filler = start_bag(edit controller)
  give_readings(edit controller, edit filler, 100)
  filler.build = Build { ..pretend, fast: 0.0, slow: 0.0 }
  record = complete(edit controller, edit filler)
  expect record.ending == :aborted(:stalled) and record.readings.last() == 1740
  filler.build = pretend
  filler
}

test "a bag whose hopper ran dry is finished with the tare that it had" {
  var controller = after_pretend_runs(5), filler = run_dry(edit controller)
  controller.resume()
  expect controller.phase() == :waiting
  expect controller.tare() == 120 and controller.target() == pretend_bag

  outcome = complete(edit controller, edit filler).outcome()
  expect outcome.grade == :good and not outcome.is_disturbed
  expect outcome.tare == 120 and outcome.net == 5000
  expect controller.tally() == Tally { good: 6, aborted: 1 }
  expect controller.resume() fails NothingToResume {}
}

test "a new net run doesn't take a part-filled bag for an empty one, and gives that bag up" {
  var controller = after_pretend_runs(5), filler = run_dry(edit controller)
  controller.start_net(pretend_bag, 100, 140)
  record = complete(edit controller, edit filler)
  expect record.ending == :aborted(:not_empty) and record.first_fed() is none
  expect controller.resume() fails NothingToResume {}
}

test "whenever a run with a tare is aborted, resuming it is good and leaves the material alone" {
  taught = after_pretend_runs(5).material()
  for count in 20..=394 {
    var controller = Controller.new(material: taught), filler = start_bag(edit controller)
    abort_after(edit controller, edit filler, count)
    controller.resume()
    outcome = complete(edit controller, edit filler).outcome()
    expect outcome.grade == :good and not outcome.is_disturbed and outcome.tare == 120
    expect controller.material() == taught
  }
}

test "a run can't be resumed if it had no tare" {
  var controller = after_pretend_runs(5), filler = start_bag(edit controller)
  abort_after(edit controller, edit filler, 19)
  expect controller.resume() fails NothingToResume {}
}

test "a plain run gives the bag up, and can't be resumed itself" {
  var controller = after_pretend_runs(5), filler = run_dry(edit controller)
  controller.start(pretend_bag)
  expect controller.resume() fails AlreadyRunning {}
  abort_after(edit controller, edit filler, each(0, 100))
  expect controller.resume() fails NothingToResume {}
  expect controller.phase() == :done and controller.tally() == Tally { good: 5, aborted: 2 }
}

test "a refused start, or an abort with no run in progress, doesn't give the bag up" {
  var controller = after_pretend_runs(5), filler = run_dry(edit controller)
  expect controller.start_net(pretend_bag, 140, 100) fails
  expect controller.abort() == Step { drive: :off }
  controller.resume()
  expect complete(edit controller, edit filler).outcome().net == 5000
}

test "a resumed run that's aborted while it waits can be resumed, but not into another bag" {
  is_swapped = each(false, true)
  var controller = after_pretend_runs(5), filler = start_bag(edit controller)
  abort_after(edit controller, edit filler, 200)
  controller.resume()
  abort_after(edit controller, edit filler, 3)
  controller.resume()
  record = complete_misread(edit controller, edit filler, (tick, reading) => {
    if is_swapped and tick >= 20 { 130 } else { reading }
  })

  if is_swapped {
    expect record.ending == :aborted(:lost) and record.first_fed() is none
    expect record.last_tick() == 39
    expect controller.resume() fails NothingToResume {}
  } else {
    expect record.outcome().grade == :good and record.outcome().tare == 120
  }
}

test "a resumed run whose wait never ends can be resumed, and forgets a disturbance" {
  var controller = after_pretend_runs(5), filler = run_dry(edit controller)
  controller.resume()
  controller.disturb()
  record = complete_misread(edit controller, edit filler, (tick, reading) => reading + tick % 2 * 9)
  expect record.ending == :aborted(:unsettled)

  controller.resume()
  outcome = complete(edit controller, edit filler).outcome()
  expect outcome.net == 5000 and not outcome.is_disturbed
}

test "a resumed run is lost if it begins further below the tare or a level than a drop may be" {
  // No level is reached in 20 readings. After 200, the last 20 were all 3040 or more.
  (count, held) = each((20, 120), (200, 3040))
  (rebound, drop, is_lost) = each((0, 4, false), (0, 5, true), (10, 14, false), (10, 15, true))
  readings_between = each(0, 100)
  var controller = Controller.new(Settings { rebound }, after_pretend_runs(5).material())
  var filler = start_bag(edit controller)
  abort_after(edit controller, edit filler, count)
  give_readings(edit controller, edit filler, readings_between)

  controller.resume()
  if readings_between == 0 {
    for _ in 0..34 { expect controller.step(held - drop) == Step { drive: :off } }
  }

  expect controller.step(held - drop)
    == if is_lost { Step { drive: :off, ending: :aborted(:lost) } } else { Step { drive: :fast } }
}

test "a resumed run is lost below an earlier run's level, though a run in between stayed below it" {
  var controller = after_pretend_runs(5), filler = run_dry(edit controller)
  controller.resume()
  for _ in 0..70 { expect controller.step(1736).ending is none }
  _ = controller.abort()

  controller.resume()
  record = complete_misread(edit controller, edit filler, (_, _) => 1735)
  expect record.ending == :aborted(:lost) and record.first_fed() is none
}

test "a bag that's lifted while a resumed run waits is lost at once, but not between runs" {
  var controller = after_pretend_runs(5), filler = run_dry(edit controller)
  expect controller.step(0) == Step { drive: :off }
  controller.resume()
  expect controller.step(96) == Step { drive: :off }
  expect controller.step(95) == Step { drive: :off, ending: :aborted(:lost) }
  expect controller.resume() fails NothingToResume {}

  filler = start_bag(edit controller)
  expect complete(edit controller, edit filler).first_fed() == 53
}

test "on a noisy machine, a bag that stays put is never lost, however often it's resumed" (
  seed: Int,
) {
  var rng = random.new(seed)
  build = Build { fall: rng.below(25), inertia: F64(rng.below(4)), force: F64(rng.below(5)) }
  var controller = Controller.new(Settings { rebound: 100 })
  practice(edit controller, 2, build, pretend_bag)
  weight = between(edit rng, 101, 139)
  var filler = start_bag(edit controller, weight, build)
  give_readings(edit controller, edit filler, 20)
  tare = controller.tare() else panic("the bag wasn't tared")

  for _ in 0..between(edit rng, 1, 3) {
    abort_after(edit controller, edit filler, rng.below(100))
    give_readings(edit controller, edit filler, rng.below(2) * rng.below(100))
    controller.resume()
  }

  outcome = complete(edit controller, edit filler).outcome()
  expect outcome.tare == tare and outcome.net == outcome.reading - tare
  expect not outcome.is_disturbed
}
