// A run is given a new target while it's going.

import cutoff { BadRange, Controller, NotRunning, Speed, Tally, Target }
import ../demo/machine { Machine }
import ./rig {
  after_pretend_runs, bag_of, complete, fill, fill_changing, give_readings, pretend, pretend_bag,
  start_bag,
}

test "a raised target is filled to, and the run is counted once" {
  var controller = after_pretend_runs(5)
  record = fill_changing(edit controller, [(100, bag_of(6000))])
  outcome = record.outcome()
  expect record.last_tick() == 425 and outcome.grade == :good and not outcome.is_disturbed
  expect outcome.reading == 6000 and outcome.top_ups == 0
  expect controller.tally() == Tally { good: 6 }
}

test "a change of target doesn't clear a disturbance" {
  var controller = after_pretend_runs(5), filler = Machine.new(pretend)
  controller.start(pretend_bag)
  give_readings(edit controller, edit filler, 50)
  controller.disturb()
  give_readings(edit controller, edit filler, 50)
  controller.change_target(bag_of(6000))
  outcome = complete(edit controller, edit filler).outcome()
  expect outcome.grade == :good and outcome.is_disturbed and outcome.reading == 6000
}

test "after several changes of target, a run fills to the last" {
  (value, last_tick) = each((4000, 325), (5000, 375))
  var controller = after_pretend_runs(5)
  record = fill_changing(edit controller, [(50, bag_of(6000)), (100, bag_of(value))])
  outcome = record.outcome()
  expect record.last_tick() == last_tick and outcome.grade == :good
  expect outcome.reading == value and outcome.top_ups == 0
}

test "the target that a run already has makes no difference, in any phase" {
  runs = each(0, 5)
  var changed = after_pretend_runs(runs), plain = after_pretend_runs(runs)
  changes = List.filled_by(3000, tick => (tick, pretend_bag))
  expect fill_changing(edit changed, changes) == fill(edit plain, pretend, pretend_bag)
  expect changed.material() == plain.material()
}

test "a new material learns from a run whose target was changed" {
  var controller = Controller.new()
  record = fill_changing(edit controller, [(100, bag_of(1000))])
  outcome = record.outcome()
  expect record.last_tick() == 586 and outcome.grade == :good and not outcome.is_disturbed
  expect outcome.reading == 1000 and outcome.top_ups == 1
  expect controller.material().slow == Speed { flow: 2.0, lag: 15.0 }
}

test "a wider tolerance saves a top-up" {
  var controller = Controller.new()
  record = fill_changing(edit controller, [(100, Target { value: 5000, minus: 50, plus: 50 })])
  outcome = record.outcome()
  expect record.last_tick() == 2535 and outcome.grade == :good
  expect outcome.reading == 4970 and outcome.top_ups == 0
}

test "a net run's target can be changed while it waits for its tare" {
  var controller = after_pretend_runs(5), filler = start_bag(edit controller)
  give_readings(edit controller, edit filler, 10)
  controller.change_target(bag_of(3000))
  expect controller.target() == bag_of(3000)
  give_readings(edit controller, edit filler, 9)
  expect controller.phase() == :waiting and controller.tare() is none
  give_readings(edit controller, edit filler, 1)
  expect controller.tare() == 120

  record = complete(edit controller, edit filler)
  outcome = record.outcome()
  expect 20 + record.last_tick() == 294 and outcome.grade == :good
  expect outcome.reading == 3120 and outcome.net == 3000
}

test "a net run's new target is for the contents, and its tare stays" {
  var controller = after_pretend_runs(5), filler = start_bag(edit controller)
  give_readings(edit controller, edit filler, 100)
  controller.change_target(bag_of(6000))
  expect controller.target() == bag_of(6000) and controller.tare() == 120

  record = complete(edit controller, edit filler)
  outcome = record.outcome()
  expect 100 + record.last_tick() == 444 and outcome.grade == :good
  expect outcome.reading == 6120 and outcome.net == 6000
}

test "a resumed run keeps the new target, which can't be changed between runs" {
  var controller = after_pretend_runs(5), filler = start_bag(edit controller)
  give_readings(edit controller, edit filler, 100)
  controller.change_target(bag_of(6000))
  give_readings(edit controller, edit filler, 100)
  _ = controller.abort()
  expect controller.change_target(bag_of(7000)) fails NotRunning {}

  controller.resume()
  expect controller.target() == bag_of(6000)
  outcome = complete(edit controller, edit filler).outcome()
  expect outcome.grade == :good and outcome.tare == 120 and outcome.net == 6000
}

test "a target can be changed during the wait after an abort" {
  var controller = after_pretend_runs(5), filler = start_bag(edit controller)
  give_readings(edit controller, edit filler, 100)
  _ = controller.abort()
  is_resumed = each(false, true)
  if is_resumed { controller.resume() } else { controller.start(pretend_bag) }
  give_readings(edit controller, edit filler, 5)
  controller.change_target(bag_of(3000))
  expect controller.phase() == :waiting
  expect complete(edit controller, edit filler).outcome().reading
    == if is_resumed { 3120 } else { 3000 }
}

test "a change of target is refused before the first run, and after one has finished" {
  var controller = after_pretend_runs(each(0, 1))
  expect controller.change_target(pretend_bag) fails NotRunning {}
  expect controller.phase() == :done and controller.target() is none
}

test "a net target that wouldn't fit with some container in the range is refused" {
  // The second would fit with this bag, but not with the heaviest.
  value = each(Int.max_value(), Int.max_value() - 139)
  tick = each(10, 100)
  var controller = after_pretend_runs(5), filler = start_bag(edit controller)
  give_readings(edit controller, edit filler, tick)
  expect controller.change_target(bag_of(value)) fails BadRange.target_does_not_fit
  expect controller.target() == pretend_bag

  record = complete(edit controller, edit filler)
  outcome = record.outcome()
  expect tick + record.last_tick() == 394 and outcome.grade == :good
  expect not outcome.is_disturbed and outcome.net == 5000
}

test "a change to any target that fits is accepted, at either end of an Int" {
  var controller = Controller.new()
  controller.start_net(pretend_bag, -10, 140)
  controller.change_target(bag_of(Int.max_value() - 140))
  controller.change_target(bag_of(Int.min_value() + 10))
  expect controller.change_target(bag_of(Int.min_value() + 9)) fails BadRange.target_does_not_fit

  _ = controller.abort()
  controller.start(pretend_bag)
  controller.change_target(bag_of(each(Int.min_value(), Int.max_value())))
}
