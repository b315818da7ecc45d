// One run toward one target, as a state machine that takes a reading each tick.

import ./flow { FlowMeter }
import ./learning
import ./material { Material }
import ./settings { Settings }
import ./settling { Settling }
import ./speed { Leg }
import ./target { Grade, Target, rise }

// What the feed should do until the next reading.
pub type Drive = fast | slow | off

// A run goes through these in order, and may skip some.
pub type Phase = fast | slow | settling | done

// The result of a run that finished.
pub data Outcome {
  grade: Grade,
  // The settled reading that was classed.
  reading: Int,
  // The readings at which the fast and the slow phase ended.
  slowed_at: Int,
  stopped_at: Int,
}

pub type Ending = finished(Outcome)

type Stage = fast | slow | settling(Settling) | ended(Ending)

pub type Run {
  pub readonly target: Target,
  pub readonly settings: Settings,
  // The run's own copy, which it refines as it goes.
  pub readonly material: Material,
  meter: FlowMeter,
  stage: Stage = :fast,
  fast: Leg = Leg {},
  slow: Leg = Leg {},
}

pub fn Run.new(target: Target, material: Material, settings: Settings) -> Run {
  Run { target, settings, material, meter: FlowMeter.new(settings.flow_ticks) }
}

pub fn Run.phase(self) -> Phase {
  match @stage {
    :fast => :fast
    :slow => :slow
    :settling(_) => :settling
    :ended(_) => :done
  }
}

pub fn Run.drive(self) -> Drive {
  match @stage {
    :fast => :fast
    :slow => :slow
    :settling(_) | :ended(_) => :off
  }
}

pub fn Run.ending(self) -> Ending? {
  if @stage is :ended(ending) { ending } else { none }
}

pub fn Run.step(edit self, reading: Int) {
  flow = @meter.measure(reading)
  @stage = match @stage {
    :fast => @feed_fast(reading, flow)
    :slow => @feed_slowly(reading, flow)
    :settling(wait) => @settle(wait, reading)
    :ended(_) => return
  }
}

fn Run.feed_fast(edit self, reading: Int, flow: F64) -> Stage {
  @fast.observe(reading, flow)
  if @has_enough(reading) or @material.should_slow(@fast, @remaining(reading), @settings) {
    return @feed_slowly(reading, flow)
  }

  @fast.ticks += 1
  :fast
}

fn Run.feed_slowly(edit self, reading: Int, flow: F64) -> Stage {
  @slow.observe(reading, flow)
  if @has_enough(reading) or @material.should_stop(@fast, @slow, @remaining(reading), @settings) {
    return :settling(Settling.new(@material.slow_or_guess(@settings).lag))
  }

  @slow.ticks += 1
  :slow
}

// This overrides any forecast. A run that begins within tolerance feeds nothing, since even one
// tick might spoil it.
fn Run.has_enough(self, reading: Int) -> Bool {
  reading >= @target.value
    or (@fast.ticks == 0 and @slow.ticks == 0 and @target.grade(reading) != :under)
}

fn Run.remaining(self, reading: Int) -> F64 { F64(rise(reading, @target.value)) }

fn Run.settle(edit self, take wait: Settling, reading: Int) -> Stage {
  wait.observe(reading, @settings)
  if not wait.has_settled(@settings) { return :settling(wait) }

  lesson = learning.lesson_of(@material, @fast, @slow, reading, @settings)
  learning.learn(edit @material, lesson)
  :ended(:finished(@outcome(reading)))
}

fn Run.outcome(self, reading: Int) -> Outcome {
  Outcome { grade: @target.grade(reading), reading, slowed_at: @fast.to, stopped_at: @slow.to }
}
