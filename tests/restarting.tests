// A run is started after an abort, on the same bag, and the aborted run's product is still falling.

import cutoff { AbortReason, Controller, Drive, Material, Settings, Speed, Step, Tally }
import random
import ../demo/machine { Build, Machine }
import ./rig {
  Record, abort_after, after_pretend_runs, between, complete, give_readings, practice, pretend,
  pretend_bag,
}

fn start_and_abort(edit controller: Controller, edit filler: Machine, count: Int) {
  controller.start(pretend_bag)
  abort_after(edit controller, edit filler, count)
}

fn restart(edit controller: Controller, edit filler: Machine) -> Record {
  controller.start(pretend_bag)
  complete(edit controller, edit filler)
}

test "whenever a run is aborted, the next is good, and leaves a material that was right alone" {
  taught = after_pretend_runs(5).material()
  for count in 1..=375 {
    var controller = Controller.new(material: taught), filler = Machine.new(pretend)
    start_and_abort(edit controller, edit filler, count)
    record = restart(edit controller, edit filler)
    expect record.outcome().grade == :good and not record.outcome().is_disturbed
    expect controller.material().fast == Speed { flow: 20.0, lag: 15.0 }
    expect controller.material().slow == Speed { flow: 2.0, lag: 15.0 }
    if count == 345 { expect record.drives.all(drive => drive == :off) }
  }
}

test "readings between runs count toward the wait after an abort" {
  var controller = after_pretend_runs(5), filler = Machine.new(pretend)
  start_and_abort(edit controller, edit filler, 240)
  give_readings(edit controller, edit filler, 100)
  record = restart(edit controller, edit filler)
  expect record.drives[0] != :off
  expect record.outcome().grade == :good and record.outcome().reading == 5000
}

test "aborting a run that's waiting doesn't let the next one skip the wait" {
  var controller = after_pretend_runs(5), filler = Machine.new(pretend)
  start_and_abort(edit controller, edit filler, 100)
  start_and_abort(edit controller, edit filler, 3)
  record = restart(edit controller, edit filler)
  expect record.first_fed() == 34
  expect record.readings[15..35].all(reading => reading == 2000)
  expect record.outcome().grade == :good
}

test "a run whose wait after an abort never ends feeds nothing, and is aborted as unsettled" {
  var controller = after_pretend_runs(5), filler = Machine.new(pretend)
  start_and_abort(edit controller, edit filler, 100)
  controller.start(pretend_bag)
  for tick in 0..1034 {
    expect controller.step(2000 + tick % 2 * 10) == Step { drive: :off }
  }

  expect controller.step(2000) == Step { drive: :off, ending: :aborted(:unsettled) }
  expect controller.tally() == Tally { good: 5, aborted: 2 }
}

// Starts a run, and once it has had `count` readings, does what it takes to have it aborted.
fn spoil(edit controller: Controller, edit filler: Machine, count: Int, reason: AbortReason) {
  controller.start(pretend_bag)
  give_readings(edit controller, edit filler, count)
  stuck = filler.read()
  for tick in 0..100_000 {
    step = match reason {
      :requested => controller.abort()
      :stalled => controller.step(stuck)
      :unsettled => controller.step(pretend_bag.value + tick % 2 * 10)
      :lost => controller.step(0)
      :no_container | :not_empty => panic("only a net run ends so")
    }

    filler.drive(step.drive)
    if step.ending is some(ending) {
      expect ending == :aborted(reason)
      return
    }
  }
}

test "after any abort, the next run waits for what's falling, and then is a fresh run" (seed: Int) {
  var rng = random.new(seed)
  build = Build { ..pretend, fast: F64(between(edit rng, 4, 12)), fall: between(edit rng, 1, 60) }
  settings = Settings { settle_ticks: between(edit rng, 5, 30), lag_guess: 60.0, max_rise: 20 }
  var controller = Controller.new(settings), filler = Machine.new(build)
  practice(edit controller, rng.below(3), build, pretend_bag)
  var fresh = Controller.new(settings, controller.material())

  reason = each(AbortReason.requested, :stalled, :unsettled, :lost)
  count = between(edit rng, if reason == :requested { 0 } else { 150 }, 250)
  spoil(edit controller, edit filler, count, reason)
  for _ in 0..rng.below(3) { start_and_abort(edit controller, edit filler, rng.below(5)) }
  give_readings(edit controller, edit filler, rng.below(2) * rng.below(100))
  record = restart(edit controller, edit filler)

  // Nothing more lands until this run's own product does.
  began = record.first_fed() else panic("it never fed")
  expect record.readings[began + build.fall] == record.readings[began]

  fresh.start(pretend_bag)
  for tick in began..record.drives.size {
    ending = if tick == record.last_tick() { some(record.ending) } else { none }
    expect fresh.step(record.readings[tick]) == Step { drive: record.drives[tick], ending }
  }

  expect controller.material() == fresh.material()
}

test "a waiting run can be disturbed by its caller, but not by its readings" {
  var controller = after_pretend_runs(5), filler = Machine.new(pretend)
  start_and_abort(edit controller, edit filler, 100)
  controller.start(pretend_bag)
  give_readings(edit controller, edit filler, 25)
  expect controller.phase() == :waiting

  // The bag is changed for an empty one.
  filler.level = 0.0
  is_disturbed = each(false, true)
  if is_disturbed { controller.disturb() }
  outcome = complete(edit controller, edit filler).outcome()
  expect outcome.grade == :good and outcome.is_disturbed == is_disturbed
}

test "a wait that ended between runs stays over, though the bag is then changed" {
  var controller = after_pretend_runs(5), filler = Machine.new(pretend)
  start_and_abort(edit controller, edit filler, 100)
  give_readings(edit controller, edit filler, 35)
  filler.level = 0.0
  expect restart(edit controller, edit filler).drives[0] == :fast
}

test "restless readings between runs don't use up a run's time to wait" {
  var controller = after_pretend_runs(5), filler = Machine.new(pretend)
  start_and_abort(edit controller, edit filler, 0)
  for tick in 0..2000 {
    expect controller.step(10 + tick % 2 * 10) == Step { drive: :off }
  }

  record = restart(edit controller, edit filler)
  expect record.drives.find(:fast) == 19 and record.outcome().grade == :good
}

test "an abort with no run in progress begins no wait" {
  var controller = after_pretend_runs(5), filler = Machine.new(pretend)
  expect controller.abort() == Step { drive: :off }
  expect restart(edit controller, edit filler).drives[0] == :fast
}

test "an aborted pulse is waited for as long as the run's first product took to show" {
  var controller = Controller.new(material: Material { slow: Speed { flow: 2.0, lag: 5.0 } })
  controller.start(pretend_bag)
  for tick in 0..=60 {
    _ = controller.step(if tick < 60 { 0 } else { 4990 })
  }

  while controller.step(4990).drive == :off {}
  expect controller.abort().ending == :aborted(:requested)

  controller.start(pretend_bag)
  for _ in 1..59 + 20 { expect controller.step(0).drive == :off }
  expect controller.step(0).drive != :off
}
