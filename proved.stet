// Laws about several calls. This file is only here for its proofs, and callers can't import it.

import ./cutoff { Controller, Drive, Ending, Outcome, Target }

// Any machine at all, and whoever is standing by it.
pub port Rig {
  // Obeys the last answer, and gives the next reading.
  read(drive: Drive) -> Int
  is_upset() -> Bool
  correction() -> Target?
}

// Every run ends without being told to, whatever the readings are and however often its target is
// changed. This gives its ending, and the last target that it accepted, which it's classed by.
pub fn run_to_end(edit controller: Controller) -> (Ending?, Target?) {
  claim terminates
  claim controller.phase() == :done
  claim (result.0 is none) == ((old controller).phase() == :done)
  claim if result.0 is some(:finished(outcome)) { is_classed_by(outcome, result.1) }

  var step = cutoff.Step { drive: :off }, accepted = controller.target()
  while controller.phase() != :done {
    invariant if controller.phase() != :done { controller.target() == accepted }
    invariant if step.ending is some(:finished(outcome)) { is_classed_by(outcome, accepted) }
    invariant if step.ending is not none { controller.phase() == :done }
    decreases (
      controller.countdown().stages,
      controller.countdown().ticks,
      controller.countdown().peak_room,
      controller.countdown().until_first_floor,
      controller.countdown().high_room,
      controller.countdown().until_high_is_old,
      controller.countdown().floor_room,
      controller.countdown().until_floor_is_old,
    )

    if Rig.is_upset() { controller.disturb() }
    if Rig.correction() is some(target) {
      {
        controller.change_target(target)
        accepted = target
      } catch _ {}
    }

    step = controller.step(Rig.read(step.drive))
  }

  (step.ending, accepted)
}

spec fn is_classed_by(outcome: Outcome, accepted: Target?) -> Bool {
  target = accepted else return false
  net = outcome.reading - (outcome.tare else 0)
  (outcome.grade == :under) == (net < target.value - target.minus)
    and (outcome.grade == :over) == (net > target.value + target.plus)
}

// A run that has a tare can be aborted and resumed any number of times, and keeps its tare and its
// target. No other run can be resumed at all.
pub fn abort_and_resume(edit controller: Controller) {
  require controller.phase() != :done

  claim succeeds == ((old controller).tare() is not none)
  claim if succeeds {
    controller.tare() == (old controller).tare()
      and controller.target() == (old controller).target()
  }

  _ = controller.abort()
  controller.resume()
}
