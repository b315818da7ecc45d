import cutoff { Controller, Material, Settings }
import ../demo/machine { Build }
import ./rig { fill, fill_misread, practice, pretend, pretend_bag }

fn after_plain_runs(runs: Int) -> Controller {
  var controller = Controller.new()
  practice(edit controller, runs, pretend, pretend_bag)
  controller
}

test "a run finishes and teaches, though the reading drops as the fast stream ends" {
  var controller = Controller.new(Settings { rebound: 240 })
  build = Build { ..pretend, force: 12.0 }
  for _ in 0..2 {
    expect fill(edit controller, build, pretend_bag).ending is :finished(_)
  }

  expect controller.material().fast is not none
}

test "one high reading doesn't stall a new material's run" {
  var controller = Controller.new()
  record = fill_misread(edit controller, pretend, pretend_bag, (tick, reading) => {
    if tick == 500 { reading + 300 } else { reading }
  })

  expect record.ending is :finished(outcome) and outcome.grade == :good and outcome.is_disturbed
  expect controller.material() == Material {}
}

test "a knock that ends the fast phase doesn't stall the slow one" {
  var controller = after_plain_runs(5)
  before = controller.material()
  record = fill_misread(edit controller, pretend, pretend_bag, (tick, reading) => {
    if 150 <= tick <= 152 { reading + 1000 } else { reading }
  })

  expect record.ending is :finished(outcome) and outcome.grade == :good and outcome.is_disturbed
  expect controller.material() == before
}

test "a hopper that runs dry after a knock stalls the run" {
  var controller = Controller.new()
  record = fill_misread(edit controller, pretend, pretend_bag, (tick, reading) => {
    if tick == 500 { reading + 300 } else { min(reading, 2000) }
  })

  expect record.ending == :aborted(:stalled) and 1015 < record.last_tick() <= 1115
  expect controller.material() == Material {}
}

test "a scale that shakes over a dry hopper stalls the run" {
  var controller = Controller.new()
  record = fill_misread(edit controller, pretend, pretend_bag, (tick, _) => tick % 2 * 10)
  expect record.ending == :aborted(:stalled) and record.last_tick() <= 300
}

test "a container that's taken away stalls the run" {
  var controller = after_plain_runs(5)
  before = controller.material()
  record = fill_misread(edit controller, pretend, pretend_bag, (tick, reading) => {
    if tick >= 100 { 0 } else { reading }
  })

  expect record.ending == :aborted(:stalled) and record.last_tick() <= 199
  expect controller.material() == before
}
