// Laws about several calls. This file is only here for its proofs, and callers can't import it.

import ./cutoff { Controller, Drive, Ending }

// Any machine at all, and whoever is standing by it.
pub port Rig {
  // Obeys the last answer, and gives the next reading.
  read(drive: Drive) -> Int
  is_upset() -> Bool
}

// Every run ends without being told to, whatever the readings are.
pub fn run_to_end(edit controller: Controller) -> Ending? {
  claim terminates
  claim controller.phase() == :done
  claim (result is none) == ((old controller).phase() == :done)

  var step = cutoff.Step { drive: :off }
  while controller.phase() != :done {
    decreases (
      controller.countdown().stages,
      controller.countdown().ticks,
      controller.countdown().peak_room,
      controller.countdown().until_first_floor,
      controller.countdown().high_room,
      controller.countdown().until_high_is_old,
      controller.countdown().floor_room,
      controller.countdown().until_floor_is_old,
    )

    if Rig.is_upset() { controller.disturb() }
    step = controller.step(Rig.read(step.drive))
  }

  step.ending
}

// A run that has a tare can be aborted and resumed any number of times, and keeps its tare and its
// target. No other run can be resumed at all.
pub fn abort_and_resume(edit controller: Controller) {
  require controller.phase() != :done

  claim succeeds == ((old controller).tare() is not none)
  claim if succeeds {
    controller.tare() == (old controller).tare()
      and controller.target() == (old controller).target()
  }

  _ = controller.abort()
  controller.resume()
}
