// What a caller is told when a call is refused.

import cutoff { AlreadyRunning, BadRange }
import ./rig { after_pretend_runs, bag_of, pretend_bag }

// Returns the message that a `call` is refused with.
fn refusal<E: Shown>(call: fn() fails E) -> Text {
  call() catch e { return "{e}" }
  panic("it wasn't refused")
}

test "with no run in progress, resume and change_target say why they're refused" {
  var controller = after_pretend_runs(5)
  expect refusal(() => controller.resume()) == "the last run can't be resumed"
  expect refusal(() => controller.change_target(pretend_bag)) == "no run is in progress"
}

test "a net start to the largest Int says that it wouldn't fit" {
  var controller = after_pretend_runs(5)
  expect refusal(() => controller.start_net(bag_of(Int.max_value()), 100, 140))
    == "the target plus a container wouldn't fit in a reading"
}

test "a net start that's backwards and wouldn't fit is refused as backwards" {
  var controller = after_pretend_runs(5)
  huge = bag_of(Int.max_value())
  expect controller.start_net(huge, 140, 100) fails BadRange.backwards
  expect refusal(() => controller.start_net(huge, 140, 100))
    == "the lightest container is heavier than the heaviest"
}

test "during a run, a net start is refused as already running, whatever else is wrong with it" {
  var controller = after_pretend_runs(5)
  controller.start(pretend_bag)
  huge = bag_of(Int.max_value())
  expect controller.start_net(huge, 140, 100) fails AlreadyRunning {}
  expect refusal(() => controller.start_net(huge, 140, 100)) == "a run is already in progress"
}
