// A scale that feels the falling stream reads high while product is landing.

import cutoff { Controller, Settings }
import ../demo/machine { Build }
import ./rig { fill, pretend, pretend_bag }

test "with rebound set to cover the force, fills come to be fast and good without top-ups" {
  (fast, force, rebound) = each((20.0, 12.0, 240), (20.0, 10.0, 200), (50.0, 10.0, 500))
  var controller = Controller.new(Settings { rebound })
  for run in 1..=40 {
    record = fill(edit controller, Build { ..pretend, fast, force }, pretend_bag)
    outcome = record.outcome()
    expect not outcome.is_disturbed and outcome.grade != :over
    if run >= 10 {
      expect outcome.grade == :good and outcome.top_ups == 0 and record.ticks_at(:fast) > 0
    }
  }
}
