// A machine or its product changes, and what was learned no longer fits.

import cutoff { Controller, Target }
import ../demo/machine { Build }
import ./rig { fill, practice, pretend }

test "a product that starts to flow four times as freely is learned again" {
  target = Target { value: 2000, minus: 20, plus: 20 }
  var controller = Controller.new()
  practice(edit controller, 5, pretend, target)

  free = Build { ..pretend, fast: 80.0, slow: 8.0 }
  practice(edit controller, 30, free, target)
  outcome = fill(edit controller, free, target).outcome()
  expect outcome.grade == :good and outcome.top_ups == 0
  expect controller.material().slow is some(slow) and (slow.flow - 8.0).abs() < 0.1
}
