// Fills bags on a simulated machine, and shows the switch points being learned. Partway through,
// the product gets damp, and flows more slowly and sluggishly.

import cutoff { Controller, Ending, Target }
import json
import ./machine { Build, Machine }

const bag = Target { value: 5000, minus: 5, plus: 5 }

fn fill(edit controller: Controller, edit filler: Machine) -> Ending {
  controller.start(bag)
  loop {
    step = controller.step(filler.read())

    // This comes first, since the last step may be the one that says `:off`.
    filler.drive(step.drive)
    if step.ending is some(ending) { return ending }
  }
}

fn describe(ending: Ending) -> Text {
  match ending {
    :aborted(reason) => "aborted: {reason}"
    :finished(outcome) => {
      switches = "slowed at {outcome.slowed_at}, stopped at {outcome.stopped_at}"
      "{outcome.reading} g, {outcome.grade} ({switches}, top-ups: {outcome.top_ups})"
    }
  }
}

fn main() {
  dry = Build { fast: 20.0, slow: 2.0 }
  damp = Build { fast: 14.0, slow: 1.4, inertia: 9.0 }

  var controller = Controller.new()
  for number in 1..=10 {
    var filler = Machine.new(if number <= 4 { dry } else { damp }, number)
    Console.print("bag {number}: {describe(fill(edit controller, edit filler))}")
  }

  Console.print("learned: {json.encode(controller.material())}")
}
