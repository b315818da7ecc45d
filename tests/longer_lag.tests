// The product starts to take longer to land.

import cutoff { Controller, Grade }
import ../demo/machine { Build }
import ./rig { after_plain_runs, fill, fill_while, pretend, pretend_bag }

test "after the fall gets longer, fills are good from the third on" {
  var controller = after_plain_runs(5)
  build = Build { ..pretend, delay: each(20, 30, 45, 60) }
  for run in 1..=14 {
    grade = fill(edit controller, build, pretend_bag).outcome().grade
    if run >= 3 { expect grade == :good }
  }
}

fn fill_with_lump(edit controller: Controller) -> Int {
  record = fill_while(edit controller, pretend, pretend_bag, (tick, _, filler) => {
    if tick == 350 { filler.level += 200.0 }
  })

  record.outcome().reading
}

test "one fill that's over moves the lag only a quarter of the way" {
  var controller = after_plain_runs(5)
  expect fill_with_lump(edit controller) == 5200
  for run in 1..=12 {
    outcome = fill(edit controller, pretend, pretend_bag).outcome()
    expect outcome.grade == :good and outcome.top_ups == if run <= 8 { 1 } else { 0 }
  }
}
