// A net run waits for an empty container, and fills it by the weight of its contents.

import cutoff {
  AbortReason, AlreadyRunning, BadRange, Controller, NothingToResume, Settings, Step, Tally, Target,
}
import random
import ../demo/machine { Build, Machine }
import ./rig {
  abort_after, after_pretend_runs, bag_of, between, complete, complete_misread, fill, give_readings,
  practice, pretend, pretend_bag, start_bag,
}

test "a net run waits for its tare, and then feeds at once" {
  var controller = after_pretend_runs(5)
  controller.start_net(pretend_bag, 100, 140)
  for _ in 0..=18 {
    expect controller.step(120) == Step { drive: :off }
    expect controller.phase() == :waiting and controller.tare() is none
    expect controller.target() == pretend_bag
  }

  expect controller.step(120) == Step { drive: :fast }
  expect controller.tare() == 120 and controller.target() == pretend_bag
}

test "any bag in the range gets the same contents" {
  weight = each(100, 120, 140)
  var controller = after_pretend_runs(5), filler = start_bag(edit controller, weight)
  record = complete(edit controller, edit filler)
  outcome = record.outcome()
  expect record.last_tick() == 394 and outcome.grade == :good and not outcome.is_disturbed
  expect outcome.reading == 5000 + weight and outcome.top_ups == 0
  expect outcome.tare == weight and outcome.net == 5000 and controller.tare() is none
}

test "the last full bag, the bare scale and the new bag's bounce are all waited out" {
  var controller = after_pretend_runs(5), filler = start_bag(edit controller)
  record = complete_misread(edit controller, edit filler, (tick, reading) => match tick {
    0..=39 => 5120
    40..=49 => 0
    50 => 300
    51 => 60
    52 => 150
    else => reading
  })

  expect record.first_fed() == 72 and record.last_tick() == 447
  outcome = record.outcome()
  expect outcome.grade == :good and not outcome.is_disturbed and outcome.net == 5000
}

test "a run that gets no tare feeds nothing, says why, and makes the next one wait" {
  (even, odd, reason) = each<(Int, Int, AbortReason)>(
    (99, 99, :no_container),
    (0, 0, :no_container),
    (141, 141, :not_empty),
    (120, 130, :unsettled),
  )

  var controller = after_pretend_runs(5)
  controller.start_net(pretend_bag, 100, 140)
  for tick in 0..1019 {
    expect controller.step(if tick % 2 == 0 { even } else { odd }) == Step { drive: :off }
  }

  expect controller.step(odd) == Step { drive: :off, ending: :aborted(reason) }
  expect controller.tally() == Tally { good: 5, aborted: 1 }
  expect controller.resume() fails NothingToResume {}

  var filler = start_bag(edit controller)
  expect complete(edit controller, edit filler).first_fed() == 53
}

test "why a run got no tare goes by where the reading has come to rest when the time is up" {
  (first, last, reason) =
    each<(Int, Int, AbortReason)>((5120, 0, :no_container), (0, 500, :not_empty))
  var controller = after_pretend_runs(5), filler = start_bag(edit controller)
  record = complete_misread(edit controller, edit filler, (tick, _) => {
    if tick < 1000 { first } else { last }
  })

  expect record.ending == :aborted(reason) and record.last_tick() == 1019
}

test "a tare can come at the last reading, and the time for it begins as an abort's wait ends" {
  (is_after_abort, last) = each((false, 1019), (true, 34 + 1019))
  lateness = each(0, 1)
  var controller = after_pretend_runs(5)
  if is_after_abort {
    controller.start(pretend_bag)
    _ = controller.abort()
  }

  var filler = start_bag(edit controller)
  record = complete_misread(edit controller, edit filler, (tick, reading) => {
    if tick < last - 19 + lateness { 0 } else { reading }
  })

  if lateness == 0 {
    expect record.first_fed() == last
  } else {
    expect record.ending == :aborted(:unsettled) and record.last_tick() == last
  }
}

test "readings from before the start don't count toward the tare" {
  var controller = after_pretend_runs(5), filler = start_bag(edit controller)
  abort_after(edit controller, edit filler, 19)
  give_readings(edit controller, edit filler, 100)
  controller.start_net(pretend_bag, 100, 140)
  expect complete(edit controller, edit filler).first_fed() == 19
}

test "a reading that has settled just outside the range is a tare once it flickers into it" {
  var controller = after_pretend_runs(5)
  controller.start_net(pretend_bag, 100, 140)
  for _ in 0..50 { expect controller.step(99).drive == :off }
  expect controller.step(100).drive == :fast and controller.tare() == 100
}

test "a run that's disturbed before its tare stays so, and teaches nothing" {
  var controller = Controller.new(), filler = start_bag(edit controller)
  give_readings(edit controller, edit filler, 5)
  controller.disturb()
  expect complete(edit controller, edit filler).outcome().is_disturbed
  expect controller.material() == Controller.new().material()
}

test "net runs teach what plain ones do, and a plain run after them has no tare" {
  var controller = Controller.new()
  for weight in [100, 140, 117, 133, 100] {
    var filler = start_bag(edit controller, weight)
    expect complete(edit controller, edit filler).outcome().net == 5000
  }

  expect controller.material() == after_pretend_runs(5).material()
  outcome = fill(edit controller, pretend, pretend_bag).outcome()
  expect outcome.reading == 5000 and outcome.tare is none and outcome.net is none
}

test "from its tare on, a net run is a plain one whose target is that much higher" (seed: Int) {
  var rng = random.new(seed)
  build = Build { fall: rng.below(30), inertia: F64(rng.below(5)), force: F64(rng.below(3)) }
  settings = Settings { settle_ticks: between(edit rng, 5, 30), rebound: 50, max_rise: 100 }
  target = bag_of(between(edit rng, -10, 2000))
  var controller = Controller.new(settings), filler = Machine.new(build, seed)
  practice(edit controller, rng.below(3), build, target)
  var plain = Controller.new(settings, controller.material())

  weight = between(edit rng, -10_000, 10_000)
  filler.level = F64(weight)
  controller.start_net(target, weight - 1, weight + 1)
  record = complete(edit controller, edit filler)

  began = settings.settle_ticks - 1
  tare = record.readings[began]
  plain.start(Target { ..target, value: target.value + tare })
  for tick in began..record.last_tick() {
    expect plain.step(record.readings[tick]) == Step { drive: record.drives[tick] }
  }

  outcome = record.outcome()
  expect outcome.tare == tare and outcome.net == outcome.reading - tare
  expect plain.step(outcome.reading).ending
    == :finished(cutoff.Outcome { ..outcome, tare: none, net: none })
  expect controller.material() == plain.material()
}

test "a start with a backwards range is refused" {
  var controller = after_pretend_runs(5)
  expect controller.start_net(pretend_bag, 140, 100) fails BadRange.backwards
  expect controller.phase() == :done and controller.tally() == Tally { good: 5 }
}

test "a start is refused if the target plus either end of the range wouldn't fit" {
  value = each(Int.max_value(), Int.max_value() - 139, Int.min_value() + 99)
  lightest = if value > 0 { 100 } else { -100 }
  target = bag_of(value)
  var controller = after_pretend_runs(5)
  expect controller.start_net(target, lightest, 140) fails BadRange.target_does_not_fit
  expect controller.phase() == :done and controller.tally() == Tally { good: 5 }
}

test "no run can start while a net run waits for its tare" {
  var controller = after_pretend_runs(5), filler = start_bag(edit controller)
  give_readings(edit controller, edit filler, 10)
  expect controller.start(pretend_bag) fails AlreadyRunning {}
  expect controller.start_net(pretend_bag, 0, 50) fails AlreadyRunning {}
  expect complete(edit controller, edit filler).first_fed() == 9
}

test "a net that's too large for a reading is still exact" {
  var controller = after_pretend_runs(5), filler = Machine.new(pretend)
  controller.start_net(pretend_bag, -100, -100)
  record = complete_misread(edit controller, edit filler, (tick, _) => {
    if tick < 20 { -100 } else { Int.max_value() }
  })

  expect record.outcome().grade == :over and record.outcome().net == i128(Int.max_value()) + 100
}
