// The container is taken away, or most of what's in it is spilled.

import cutoff { Controller, Tally }
import ./rig { Record, after_plain_runs, fill_misread, fill_while, pretend, pretend_bag }

// What lands afterwards piles up on the bare scale.
fn fill_and_take_away(edit controller: Controller, at: Int) -> Record {
  fill_while(edit controller, pretend, pretend_bag, (tick, _, filler) => {
    if tick == at { filler.level = 0.0 }
  })
}

test "a bag that's taken away while it fills is lost, and is neither classed nor learned from" {
  var controller = after_plain_runs(5)
  before = controller.material()
  at = each(100, 300)
  record = fill_and_take_away(edit controller, at)
  expect record.ending == :aborted(:lost) and record.last_tick() <= at + 20
  expect controller.tally() == Tally { good: 5, aborted: 1 } and controller.material() == before
}

test "a full bag that's taken away while it settles gets no top-up" {
  var controller = after_plain_runs(5)
  record = fill_and_take_away(edit controller, 360)
  expect record.ending == :aborted(:lost) and record.last_tick() <= 380
  expect record.drives[360..].all(drive => drive == :off)
}

test "a bag is lost, and not stalled, if the product misses the bare scale" {
  var controller = after_plain_runs(5)
  before = controller.material()
  record = fill_misread(edit controller, pretend, pretend_bag, (tick, reading) => {
    if tick >= 100 { 0 } else { reading }
  })

  expect record.ending == :aborted(:lost) and record.last_tick() <= 120
  expect controller.material() == before
}

test "a knock either way, a resting hand and a small spill are only disturbances" {
  (last, error) = each((152, 1000), (152, -2700), (199, 300), (Int.max_value(), -300))
  var controller = after_plain_runs(5)
  record = fill_misread(edit controller, pretend, pretend_bag, (tick, reading) => {
    if 150 <= tick <= last { reading + error } else { reading }
  })

  outcome = record.outcome()
  expect outcome.reading == 5000 and outcome.grade == :good and outcome.is_disturbed
}
