// Decides when to slow and stop a fill, so that whatever is still on its way lands on target.
//
// It reads no sensor and no clock. Give a Controller one reading each tick, and do what it answers.

pub module

// A panic could leave the caller's valve open.
must only panic explicitly

import ./core/material
import ./core/run { Run }
import ./core/settings
import ./core/speed
import ./core/target

pub type Target = target.Target
pub type Amount = target.Amount
pub type Grade = target.Grade

pub type Settings = settings.Settings
pub type Ticks = settings.Ticks
pub type SpeedRatio = settings.SpeedRatio

pub type Material = material.Material
pub type Speed = speed.Speed
pub type Flow = speed.Flow
pub type Lag = speed.Lag
pub type PulseLag = material.PulseLag

pub type Drive = run.Drive
pub type Phase = run.Phase
pub type Ending = run.Ending
pub type Outcome = run.Outcome
pub type AbortReason = run.AbortReason

// What the feed should do now. Each run has exactly one step with an `ending`, which is its last.
pub data Step { drive: Drive, ending: Ending? = none }

// How many runs have ended in each way.
pub data Tally { under: Int = 0, good: Int = 0, over: Int = 0, aborted: Int = 0 }

// A run can't start until the one before it has ended.
pub data AlreadyRunning {}

AlreadyRunning is Shown {
  fn text(self) -> Text { "a run is already in progress" }
}

// Runs the fills of one material on one machine. It can't be copied, since a copy would class the
// same run again.
pub unique type Controller {
  settings: Settings,
  learned: Material,
  counts: Tally = Tally {},
  current: Run? = none,
}

export fn Controller.new(
  settings: Settings = Settings {},
  material: Material = Material {},
) -> Controller {
  Controller { settings, learned: material }
}

// Begins a run. The feed stays off until `step` has the first reading.
export fn Controller.start(edit self, target: Target) fails AlreadyRunning {
  if @current is not none { fail AlreadyRunning {} }
  @current = Run.new(target, @learned, @settings)
}

// Takes the next reading, and says what the feed should do until the one after. Between runs,
// that's always `:off`.
export fn Controller.step(edit self, reading: Int) -> Step {
  edit current = @current else return Step { drive: :off }
  current.step(reading)
  ending = current.ending() else return Step { drive: current.drive() }

  if ending is :finished(outcome) and not outcome.is_disturbed { @learned = current.material }
  @end(ending)
}

// Says that something upset the run in progress, such as a refill of the hopper. The run goes on
// and is classed, but nothing is learned from it. Between runs, this does nothing.
export fn Controller.disturb(edit self) {
  if edit @current is some(current) { current.disturb() }
}

// Ends the run in progress at once, if there is one. It needs no reading, since a dead sensor may
// be the reason.
export fn Controller.abort(edit self) -> Step {
  if @current is none { Step { drive: :off } } else { @end(:aborted(:requested)) }
}

fn Controller.end(edit self, ending: Ending) -> Step {
  match ending {
    :finished(Outcome { grade: :under, .. }) => @counts.under += 1
    :finished(Outcome { grade: :good, .. }) => @counts.good += 1
    :finished(Outcome { grade: :over, .. }) => @counts.over += 1
    :aborted(_) => @counts.aborted += 1
  }

  @current = none
  Step { drive: :off, ending }
}

// The phase of the run in progress, or `:done` if there isn't one.
export fn Controller.phase(self) -> Phase { @current?.phase() else :done }

// What's been learned from the runs that have ended.
export fn Controller.material(self) -> Material { @learned }

export fn Controller.tally(self) -> Tally { @counts }
