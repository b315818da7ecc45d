// A small fill can be all in the air when the feed stops, with nothing on the scale to show it.

import cutoff { Controller, Settings, Tally }
import random
import ../demo/machine { Build, Machine }
import ./rig {
  Record, after_pretend_runs, bag_of, between, complete, fill, fill_changing, practice, pretend,
  pretend_bag,
}

// The records are of runs to one target, in order.
fn expect_to_come_right(records: [Record]) {
  expect records.all(record => record.outcome().reading == record.held)
  expect records.count(record => record.outcome().grade == :over) <= 2
  expect records.all(record => record.outcome().grade != :under)
}

fn expect_all_good_without_top_ups(records: [Record]) {
  expect records.all(record => record.outcome().grade == :good and record.outcome().top_ups == 0)
}

test "after the fall gets much longer, small fills are classed by what they hold, and come right" {
  (fall, value) = each((80, 20), (70, 10), (95, 30))
  var controller = after_pretend_runs(5)
  build = Build { ..pretend, fall }
  records = List.filled_by(100, _ => fill(edit controller, build, bag_of(value)))
  expect_to_come_right(records)
  expect_all_good_without_top_ups(records[80..])
}

test "after the fall gets much longer, small net runs are classed by what they hold, and come right" {
  var controller = after_pretend_runs(5)
  records = List.filled_by(100, _ => {
    var filler = Machine.new(Build { ..pretend, fall: 80 })
    filler.level = 120.0
    controller.start_net(bag_of(20), 100, 140) catch e { panic("refused: {e}") }
    complete(edit controller, edit filler)
  })

  expect records.all(record => record.outcome().net == i128(record.held) - 120)
  expect_to_come_right(records)
  expect_all_good_without_top_ups(records[80..])
}

test "after the fall gets longer, two small targets that take turns both come right" {
  (fall, first, second) = each((50, 30, 10), (60, 50, 15))
  var controller = after_pretend_runs(5), firsts = List<Record>(), seconds = List<Record>()
  for _ in 0..50 {
    firsts.push(fill(edit controller, Build { ..pretend, fall }, bag_of(first)))
    seconds.push(fill(edit controller, Build { ..pretend, fall }, bag_of(second)))
  }

  for records in [firsts, seconds] {
    expect_to_come_right(records)
    expect_all_good_without_top_ups(records[40..])
  }
}

test "whatever the fall becomes, every run is classed by what its bag holds" (seed: Int) {
  var rng = random.new(seed)
  before = Build { ..pretend, fall: rng.below(30), sticking: rng.below(2) * rng.below(6) }
  var controller = Controller.new(Settings { settle_ticks: between(edit rng, 5, 30) })
  practice(edit controller, 3, before, bag_of(2000))

  after = Build { ..before, fall: rng.below(91) }
  for _ in 0..10 {
    target = bag_of(between(edit rng, 6, [40, 40, 200, 2000][rng.below(4)]))
    record = fill(edit controller, after, target)
    expect record.outcome().reading == record.held
  }
}

test "a run that's cut short waits for the fast feed, though the slow feed landed long before" {
  build = Build { ..pretend, fast_fall: 60, fall: 5 }
  var controller = Controller.new(Settings { lag_guess: 60.0 })
  practice(edit controller, 20, build, pretend_bag)
  record = fill_changing(edit controller, [(each(1, 2), bag_of(each(50, 60)))], build)
  expect record.outcome().reading == record.held and record.outcome().grade == :good
}

test "whatever the two falls, a lowered run is topped up or classed only once all has landed" (
  seed: Int,
) {
  var rng = random.new(seed), controller = Controller.new(Settings { lag_guess: 70.0 })
  build = Build { ..pretend, fast_fall: rng.below(71), fall: rng.below(each(15, 71)) }
  practice(edit controller, 1, build, bag_of(1000))
  practice(edit controller, rng.below(12), build, bag_of(between(edit rng, 400, 4000)))

  tick = between(edit rng, 1, 8)
  target = bag_of(20 * tick + between(edit rng, -20, 100))
  record = fill_changing(edit controller, [(tick, target)], build)
  expect record.outcome().reading == record.held
  for at in 1..record.drives.size {
    if record.drives[at - 1] == :off and record.drives[at] != :off {
      expect record.readings[at] == record.sent_before(at)
    }
  }
}

test "a fill whose product shows on time waits only for the lag and settle_ticks" {
  (value, last_tick) = each((5000, 375), (20, 45), (6, 38))
  var controller = after_pretend_runs(4)
  record = fill(edit controller, pretend, bag_of(value))
  expect record.last_tick() == last_tick and record.outcome().top_ups == 0
  expect controller.tally() == Tally { good: 5 }
}

test "a run over a dry hopper ends by itself, though its product never shows" {
  dry = Build { ..pretend, fast: 0.0, slow: 0.0 }
  var controller = after_pretend_runs(5)
  large = fill(edit controller, dry, pretend_bag)
  expect large.ending == :aborted(:stalled) and large.last_tick() == 100

  controller = after_pretend_runs(5)
  expect fill(edit controller, dry, bag_of(20)).ending == :aborted(:stalled)
}
