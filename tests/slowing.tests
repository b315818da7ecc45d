// A fast phase can be over before any of it has landed, and is then timed only by what was learned.

import cutoff { Controller, Tally, Target }
import ../demo/machine { Build }
import ./rig { practice, pretend, pretend_bag }

test "a first fast phase of a few ticks doesn't make the next fill go over" {
  var controller = Controller.new()
  build = Build { ..pretend, fast: 40.0, sticking: 2 }
  practice(edit controller, 6, build, Target { ..pretend_bag, value: 500 })
  expect controller.tally() == Tally { good: 6 }
}

test "short fast phases through a sticking valve don't make a larger fill go over" {
  var controller = Controller.new()
  build = Build { ..pretend, fast: 40.0, sticking: 5 }
  practice(edit controller, 3, build, pretend_bag)
  practice(edit controller, 20, build, Target { ..pretend_bag, value: 420 })
  practice(edit controller, 1, build, Target { ..pretend_bag, value: 800 })
  expect controller.tally() == Tally { good: 24 }
}
