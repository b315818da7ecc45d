// A target is changed too late for the run to go as one that began with it would. After five plain
// runs, the pretend filler slows at tick 240, stops at tick 340 and has settled at tick 375.

import cutoff { Controller, Settings, Tally }
import random
import ../demo/machine { Build }
import ./rig {
  after_pretend_runs, bag_of, between, complete, fill, fill_changing, fill_while, give_readings,
  practice, pretend, pretend_bag, start_bag,
}

test "a target that's lowered to what's been sent or more is met, however little room that leaves" {
  var practiced = after_pretend_runs(5)
  taught = practiced.material()
  plain = fill(edit practiced, pretend, pretend_bag)
  for tick in [2, 10, 30, 100, 239, 240, 241, 250, 260, 320] {
    for room in 0..=40 by 2 {
      value = plain.sent_before(tick) + room
      var controller = Controller.new(material: taught)
      outcome = fill_changing(edit controller, [(tick, bag_of(value))]).outcome()
      expect outcome.reading == value and outcome.top_ups == 0
    }
  }
}

test "if less fast feed was sent than the slow feed's overrun, the run stops short and tops up" {
  var controller = after_pretend_runs(5)
  outcome = fill_changing(edit controller, [(1, bag_of(30))]).outcome()
  expect outcome.reading == 30 and outcome.top_ups == 1
}

test "a target that's lowered below what's been sent stops the feed at once, and is over" {
  value = each(0, 1700, 1990)
  var controller = after_pretend_runs(5)
  record = fill_changing(edit controller, [(100, bag_of(value))])
  expect record.ticks_at(:fast) == 100 and record.ticks_at(:slow) == 0
  expect record.outcome().reading == 2000 and not record.outcome().is_disturbed
  expect controller.tally() == Tally { good: 5, over: 1 }
}

test "a material's first fast run is stopped by the flow that it measures, and not by the guess" {
  value = each(2000, 2010, 2500)
  var controller = after_pretend_runs(1)
  outcome = fill_changing(edit controller, [(100, bag_of(value))]).outcome()
  expect outcome.reading == value and outcome.top_ups == 0
}

test "a target lowered early in a first fast phase can go over by what the slow feed has in the air" {
  var controller = after_pretend_runs(1)
  expect fill_changing(edit controller, [(10, bag_of(200))]).outcome().reading == 228
}

test "a lowered target can go over if more is in the air than top-ups could make up" {
  build = Build { ..pretend, fast: 40.0 }
  var controller = Controller.new()
  practice(edit controller, 5, build, pretend_bag)
  expect fill_changing(edit controller, [(10, bag_of(400))], build).outcome().reading == 412
}

test "a lowered target that's still far off is met, while the learned fast flow is still too high" {
  var controller = Controller.new()
  practice(edit controller, 2, pretend, bag_of(2000))
  changes = [(each(32..=80), bag_of(1700))]
  outcome = fill_changing(edit controller, changes, pretend, bag_of(2000)).outcome()
  expect outcome.grade == :good and not outcome.is_disturbed
}

test "a far-off lowered target is met after more runs or with a force, and the next run is good" {
  (force, runs, first, tick, value) = each((0, 5, 2000, 45, 1500), (10, 2, 3000, 44, 2200))
  build = Build { ..pretend, force: F64(force) }
  var controller = Controller.new(Settings { rebound: 20 * force })
  practice(edit controller, runs, build, bag_of(first))
  _ = fill_changing(edit controller, [(tick, bag_of(value))], build, bag_of(first))
  practice(edit controller, 1, build, bag_of(first))
  expect controller.tally() == Tally { good: runs + 2 }
}

test "the stream's force isn't taken for product in the air, as it fades or after a shorter fall" {
  (build, fall, runs, first, tick, value) = each(
    (Build { ..pretend, fast: 26.0, fall: 24, inertia: 4.0, force: 9.0 }, 24, 5, 1938, 50, 1471),
    (Build { ..pretend, fast: 29.0, fall: 25, force: 14.0 }, 14, 3, 3120, 38, 1754),
  )

  var controller = Controller.new(Settings { rebound: 500 })
  practice(edit controller, runs, build, bag_of(first))
  changes = [(tick, bag_of(value))]
  record = fill_changing(edit controller, changes, Build { ..build, fall }, bag_of(first))
  expect record.outcome().grade == :good
}

test "whatever has been learned, a target that's lowered to well above what's sent is met" (
  seed: Int,
) {
  var rng = random.new(seed)
  fast = between(edit rng, 4, 60)
  fall = between(edit rng, 1, 25)
  force = rng.below(2) * rng.below(fall + 1)
  taught_on = Build {
    ..pretend,
    fast: F64(fast),
    fall,
    force: F64(force),
    inertia: F64(rng.below(2) * rng.below(5)),
  }

  settings = Settings { rebound: force * fast }
  first = bag_of(between(edit rng, 1000, 4000))
  var teacher = Controller.new(settings)
  practice(edit teacher, between(edit rng, 1, 5), taught_on, first)

  // The machine may also have changed since, so that less is in the air than was learned.
  build = [
    taught_on,
    Build { ..taught_on, fast: F64(fast) / 2.0 },
    Build { ..taught_on, fall: force },
  ][rng.below(3)]
  for _ in 0..3 {
    tick = between(edit rng, 1, 80)
    room = force * fast + between(edit rng, 100, 1000)
    var controller = Controller.new(settings, teacher.material())
    record = fill_while(edit controller, build, first, (at, running, filler) => {
      if at == tick {
        running.change_target(bag_of(min(filler.held() + room, first.value))) catch e {
          panic("refused: {e}")
        }
      }
    })

    expect record.outcome().grade == :good
  }
}

test "a target that's raised in the slow phase is filled slowly" {
  var controller = after_pretend_runs(5)
  record = fill_changing(edit controller, [(300, bag_of(6000))])
  expect record.ticks_at(:fast) == 240 and record.ticks_at(:slow) == 600
  expect record.outcome().reading == 6000 and record.outcome().top_ups == 0
}

test "a target that's raised after the stop gets only top-ups" {
  (value, reading, top_ups) = each((5005, 5000, 0), (5100, 5100, 2), (6000, 5400, 8))
  var controller = after_pretend_runs(5)
  outcome = fill_changing(edit controller, [(each(341, 375), bag_of(value))]).outcome()
  expect outcome.reading == reading and outcome.top_ups == top_ups
  expect outcome.grade == if value == 6000 { :under } else { :good }
}

test "a net run that's raised too far for top-ups can be aborted and resumed" {
  var controller = after_pretend_runs(5), filler = start_bag(edit controller)
  give_readings(edit controller, edit filler, 380)
  expect controller.phase() == :settling
  controller.change_target(bag_of(6000))
  _ = controller.abort()
  controller.resume()
  expect complete(edit controller, edit filler).outcome().net == 6000
}

test "a target that's lowered just before the last reading is the one that's classed by" {
  var controller = after_pretend_runs(5)
  expect fill_changing(edit controller, [(375, bag_of(4994))]).outcome().grade == :over
}

test "a pulse that's under way is resized for the new target" {
  // The raise to 5030 begins a pulse of 15 ticks at tick 375, and 10 of it is sent by tick 380.
  (value, reading) = each((5000, 5010), (5016, 5016), (5030, 5030), (5050, 5050))
  var controller = after_pretend_runs(5)
  outcome = fill_changing(edit controller, [(350, bag_of(5030)), (380, bag_of(value))]).outcome()
  expect outcome.reading == reading and outcome.top_ups == 1
}

test "a disturbed run's pulse is made shorter, but no longer" {
  (value, top_ups) = each((5016, 1), (5050, 2))
  var controller = after_pretend_runs(5)
  outcome = fill_while(edit controller, pretend, pretend_bag, (tick, running, _) => {
    if tick == 350 { running.disturb() }
    if tick is 350 | 380 {
      running.change_target(bag_of(if tick == 350 { 5030 } else { value })) catch _ {
        panic("refused")
      }
    }
  }).outcome()

  expect outcome.reading == value and outcome.top_ups == top_ups
}

test "a run whose target is changed early goes just as one that began with the new target" (
  seed: Int,
) {
  var rng = random.new(seed), changed = Controller.new()
  build = Build { fall: rng.below(25), inertia: F64(rng.below(6)) }
  practice(edit changed, between(edit rng, 2, 4), build, pretend_bag)
  var plain = Controller.new(material: changed.material())
  changed = Controller.new(material: plain.material())

  target = bag_of(between(edit rng, 4000, 6000))
  record = fill_changing(edit changed, [(rng.below(30), target)], build)
  expect record == fill(edit plain, build, target) and changed.material() == plain.material()
}

test "fills that are over from being cut short don't lengthen the lag" {
  // In each, the first product takes longer to show than the lag, as it would after a rise.
  (build, first, tick) = each((Build { ..pretend, sticking: 5 }, 5000, 100), (pretend, 120, 10))
  var controller = Controller.new()
  practice(edit controller, 5, build, pretend_bag)
  for _ in 0..3 {
    record = fill_changing(edit controller, [(tick, bag_of(0))], build, bag_of(first))
    expect record.outcome().grade == :over
  }

  outcome = fill(edit controller, build, pretend_bag).outcome()
  expect outcome.reading == 5000 and outcome.top_ups == 0
}

test "on a sluggish machine, the fast flow's tail isn't learned from a slow phase that's cut short" {
  build = Build { ..pretend, fast: 40.0, inertia: 10.0 }
  var practiced = Controller.new()
  practice(edit practiced, 10, build, pretend_bag)
  for value in 2000..2300 by 10 {
    var controller = Controller.new(material: practiced.material())
    for _ in 0..2 {
      _ = fill_changing(edit controller, [(50, bag_of(value))], build)
    }

    outcome = fill(edit controller, build, pretend_bag).outcome()
    expect outcome.grade == :good and outcome.top_ups == 0
  }
}

test "a longer lag puts at most two fills in a row over, even if every target is trimmed" {
  build = Build { ..pretend, fall: each(25, 60) }
  (first, tick) = each((5000, 50), (5000, 260), (200, 10), (160, 10))
  taught = after_pretend_runs(5).material()
  for trim in [5, 20, 50, 100] {
    var controller = Controller.new(material: taught)
    grades = List.filled_by(6, _ => {
      changes = [(tick, bag_of(first - trim))]
      fill_changing(edit controller, changes, build, bag_of(first)).outcome().grade
    })

    expect grades[2..].all(grade => grade == :good)
  }
}
