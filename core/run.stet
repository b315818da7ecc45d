// One run toward one target, as a state machine that takes a reading each tick.

import ./arrival { Arrival }
import ./container { BadRange, Container }
import ./flow { FlowMeter }
import ./history { History, has_no_longer_lag }
import ./learning
import ./legs { Legs }
import ./load { Load }
import ./lowering
import ./material { Material }
import ./proofs/countdown { Countdown }
import ./settings { Settings }
import ./settling { Settling }
import ./speed { Leg, Speed }
import ./stalls { may_stall }
import ./switching
import ./target { Grade, Target, rise }
import ./top_up { Pulse, Sizing }
import ./watch { Watch }

// What the feed should do until the next reading.
pub type Drive = fast | slow | off

// A run goes through these in order, and may skip some. It's only `waiting` if it follows an abort,
// or is a net run with no tare yet.
pub type Phase = waiting | fast | slow | settling | topping_up | done

// The result of a run that finished.
pub data Outcome {
  grade: Grade,
  // The settled reading that was classed.
  reading: Int,
  // The readings at which the fast and the slow phase ended.
  slowed_at: Int,
  stopped_at: Int,
  top_ups: Int,
  // If so, nothing was learned from the run.
  is_disturbed: Bool,
  // Only a net run has these. The net is `reading` less the tare, which an Int can't always hold.
  tare: Int? = none,
  net: i128? = none,
}

// The caller asked, or the feed was on and nothing came, or the reading wouldn't come to rest, or
// the container or most of what had been filled went missing. A net run that times out with the
// scale at rest below its range has `no_container`, and one that's above it is `not_empty`.
pub type AbortReason = requested | stalled | unsettled | lost | no_container | not_empty

pub type Ending = finished(Outcome) | aborted(AbortReason)

type Stage =
  | fast
  | slow
  | settling(Settling)
  | pulsing(pulse: Pulse, ticks_on: Int)
  | pausing(Pulse, Settling)
  | ended(Ending)

pub type Run {
  // The reading to land on, which includes the tare once there is one.
  pub readonly target: Target,
  pub readonly container: Container? = none,
  pub readonly settings: Settings,
  // The run's own copy, which it refines as it goes.
  pub readonly material: Material,
  pub readonly is_disturbed: Bool = false,
  meter: FlowMeter,
  // This is none until the first reading.
  watch: Watch? = none,
  load: Load = Load.new(),
  stage: Stage = :fast,
  legs: Legs = Legs {},
  // This counts from when the feed last came on, and is none until it has.
  latest_arrival: Arrival? = none,
  // The run's Lesson gives this, and its grade decides whether it's believed.
  suspected_lag: F64? = none,
  pub readonly top_ups: Int = 0,
}

pub fn Run.new(target: Target, material: Material, settings: Settings) -> Run {
  window = speed.flow_window(material.response(material.slow_or_guess(settings)), settings)
  Run { target, settings, material, meter: FlowMeter.new(window) }
}

// Makes this a net run, before its first reading.
pub fn Run.fill_into(edit self, container: Container) {
  @target = container.gross_target()
  @container = container
}

// In a net run that has its tare, the `target` is for the contents.
pub fn Run.change_target(edit self, target: Target) fails BadRange {
  @container = @container?.with_target(target)
  gross = @container?.gross_target() else target
  if gross.value < @target.value { @legs.lowered_at = @legs.first_leg_ticks() }
  @target = gross
}

pub fn Run.phase(self) -> Phase {
  match @stage {
    :fast => :fast
    :slow => :slow
    :settling(_) => :settling
    :pulsing(_, _) | :pausing(_, _) => :topping_up
    :ended(_) => :done
  }
}

pub fn Run.drive(self) -> Drive {
  match @stage {
    :fast => :fast
    :slow | :pulsing(_, _) => :slow
    :settling(_) | :pausing(_, _) | :ended(_) => :off
  }
}

pub fn Run.ending(self) -> Ending? {
  if @stage is :ended(ending) { ending } else { none }
}

pub fn Run.disturb(edit self) { @is_disturbed = true }

pub fn Run.step(edit self, reading: Int, past: ProofOnly<History>) {
  proved require @agrees_with(past)

  claim @target == old @target and @container == old @container
  claim identical(@settings, old @settings)
  claim Int(@phase()) >= Int((old self).phase())
  claim if reading >= @target.value { @drive() == :off }
  claim if old @is_disturbed { @is_disturbed }
  claim if @ending() is some(:finished(outcome)) {
    outcome.reading == reading
      and outcome.grade == @target.grade(reading)
      and outcome.is_disturbed == @is_disturbed
      and outcome.top_ups == past.pulses
  }

  claim if @ending() is none {
    @agrees_with(past.after(reading, @drive())) and @countdown().is_below((old self).countdown())
  }

  claim if @ending() == :aborted(:stalled) { may_stall(past.with_reading(reading), @settings) }

  claim if not past.with_reading(reading).has_shown_in_time(@settings) {
    if past.pulses == 0 {
      has_no_longer_lag(@material, old @material, @settings)
    } else {
      identical(@material, Material {
        ..old @material,
        pulse_lag: @material.pulse_lag,
        was_over: @material.was_over,
      })
    }
  }

  was_off = @latest_arrival is none or @drive() == :off
  is_wrong_container = @is_wrong_container(reading)
  @keep_watch(reading, past)
  @load.observe(reading, @settings, past)
  if @load.is_gone(@settings) or is_wrong_container {
    @stage = :ended(:aborted(:lost))
    return
  }

  flow = @meter.measure(reading)
  @stage = match @stage {
    :fast => @feed_fast(reading, flow)
    :slow => @feed_slowly(reading, flow)
    :settling(wait) => @settle(wait, reading)
    :pulsing(pulse, ticks_on) => @continue_pulse(pulse, ticks_on, reading)
    :pausing(pulse, wait) => @settle_pulse(pulse, wait, reading)
    :ended(_) => never
  }

  if was_off and @drive() != :off { @latest_arrival = Arrival.new(reading) }
  if @fault() is some(reason) { @stage = :ended(:aborted(reason)) }
}

// Whether the next reading shows that a net run's container is gone, or has been swapped.
fn Run.is_wrong_container(self, reading: Int) -> Bool {
  container = @container else return false
  container.is_missing(reading, @settings)
    or (@watch is none and container.is_lighter(reading, @settings))
}

// The container that can be resumed, if the run is aborted now for this `reason`.
pub fn Run.leftover(self, reason: AbortReason) -> Container? {
  if reason == :lost { none } else { @container?.having_held(@load.level) }
}

fn Run.keep_watch(edit self, reading: Int, past: ProofOnly<History>) {
  proved require @agrees_with(past)

  was_feeding = @drive() != :off
  edit watch = @watch else {
    @watch = Watch.new(reading)
    @legs.arrival = Arrival.new(reading)
    return
  }

  if watch.is_disturbance(reading, @settings) { @is_disturbed = true }
  watch.observe(reading, was_feeding, @settings, past)

  @legs.arrival.observe(reading, @settings)
  if edit @latest_arrival is some(arrival) { arrival.observe(reading, @settings) }
}

fn Run.fault(self) -> AbortReason? {
  match @stage {
    :fast | :slow | :pulsing(_, _) if @watch?.has_stalled(@settings) == true => :stalled
    :settling(wait) | :pausing(_, wait) if wait.is_overdue(@settings) => :unsettled
    else => none
  }
}

fn Run.feed_fast(edit self, reading: Int, flow: F64) -> Stage {
  @legs.fast.observe(reading, @safe_flow(flow, @material.fast, @legs.fast, reading))
  if @has_enough(reading)
      or switching.should_slow(@material, @legs.fast, @remaining(reading), @settings) {
    return @feed_slowly(reading, flow)
  }

  @legs.fast.ticks += 1
  :fast
}

fn Run.feed_slowly(edit self, reading: Int, flow: F64) -> Stage {
  @legs.slow.observe(reading, @safe_flow(flow, @material.slow, @legs.slow, reading))
  if F64(@legs.slow.ticks) <= switching.planned_slow_ticks(@material, @settings) {
    @legs.handover = @legs.slow
  }

  if @should_stop(reading) { return :settling(@begin_first_wait()) }
  @legs.slow.ticks += 1
  :slow
}

fn Run.should_stop(self, reading: Int) -> Bool {
  remaining = @remaining(reading)
  @has_enough(reading)
    or switching.should_stop(@material, @legs.fast, @legs.slow, remaining, @settings)
    or (@is_disturbed and remaining <= switching.least_overrun(@material, @legs.slow, @settings))
    or lowering.has_sent_enough(@material, @legs, remaining, @settings)
}

// A knock can make the flow seem to have stopped, and believing that would overfill.
fn Run.safe_flow(self, measured: F64, known: Speed?, leg: Leg, reading: Int) -> F64 {
  if not @is_disturbed { return measured }
  max(measured, known?.flow else leg.mean_flow(reading, @legs.arrival))
}

// This overrides any forecast. A run that begins within tolerance feeds nothing, since even one
// tick might spoil it.
fn Run.has_enough(self, reading: Int) -> Bool {
  reading >= @target.value
    or (@legs.fast.ticks == 0 and @legs.slow.ticks == 0 and @target.grade(reading) != :under)
}

fn Run.remaining(self, reading: Int) -> F64 { F64(rise(reading, @target.value)) }

// One odd result can teach too short a lag, so a pulse also gets as long as the run's first product
// took to show. No lag is as long as `stall_ticks`.
pub fn Run.begin_wait(self, known: Material) -> Settling {
  least = if @top_ups > 0 { min(@legs.arrival.unseen_ticks, @settings.stall_ticks) } else { 0 }
  Settling.new(known.response(known.slow_or_guess(@settings)), least)
}

// If the slow leg was cut short, the fast one's product can be the last to land.
fn Run.begin_first_wait(self) -> Settling {
  var wait = @begin_wait(@material)
  if @legs.fast.ticks > 0 {
    wait.ignore_next(@material.fast_ticks_in_air(@settings) - @legs.slow.ticks)
  }

  wait
}

// The lag may have grown since it was learned, so stillness isn't rest until the product has shown.
fn Run.keep_waiting(self, edit wait: Settling, reading: Int) {
  if @latest_arrival?.is_awaited(@settings) == true { wait.ignore_next(1) }
  wait.observe(reading, @settings)
}

fn Run.settle(edit self, take wait: Settling, reading: Int) -> Stage {
  @keep_waiting(edit wait, reading)
  if not wait.has_settled(@settings) { return :settling(wait) }

  lesson = learning.lesson_of(@material, @legs, reading, @is_disturbed, @settings)
  sizing = Sizing.first(@material, @legs, lesson.slow_flow, reading, @settings)
  @material = lesson.material
  @suspected_lag = lesson.suspected_lag
  @top_up_or_finish(reading, sizing)
}

fn Run.top_up_or_finish(edit self, settled: Int, sizing: Sizing) -> Stage {
  grade = @target.grade(settled)
  if grade != :under or @top_ups >= @settings.max_top_ups {
    learning.learn_from_grade(edit @material, @legs, grade, @suspected_lag, @settings)
    return :ended(:finished(@outcome(settled)))
  }

  pulse = Pulse.plan(settled, @remaining(settled), sizing, @settings)
  @top_ups += 1
  :pulsing(pulse, 1)
}

fn Run.continue_pulse(self, pulse: Pulse, ticks_on: Int, reading: Int) -> Stage {
  // The target may have changed since the pulse began. A disturbed run's flow is in doubt, so its
  // pulse gets no longer.
  wanted = Pulse.plan(pulse.from, @remaining(pulse.from), pulse.sizing, @settings).ticks
  ticks = if @is_disturbed { min(wanted, pulse.ticks) } else { wanted }
  if ticks_on < ticks and reading < @target.value { return :pulsing(pulse, ticks_on + 1) }

  // The next pulse is sized from this one, so it keeps the length that it really had.
  :pausing(Pulse { ..pulse, ticks: ticks_on }, @begin_wait(@material))
}

fn Run.settle_pulse(edit self, pulse: Pulse, take wait: Settling, reading: Int) -> Stage {
  @keep_waiting(edit wait, reading)
  if not wait.has_settled(@settings) { return :pausing(pulse, wait) }

  if @latest_arrival is some(arrival) {
    learning.learn_from_pulse(edit @material, pulse, arrival, reading, @settings)
  }

  @top_up_or_finish(reading, pulse.next_sizing(reading, @remaining(reading), @is_disturbed))
}

fn Run.outcome(self, reading: Int) -> Outcome {
  Outcome {
    grade: @target.grade(reading),
    reading,
    slowed_at: @legs.fast.to,
    stopped_at: @legs.slow.to,
    top_ups: @top_ups,
    is_disturbed: @is_disturbed,
    tare: @container?.tare,
    net: @container?.net(reading),
  }
}

// Whether the run's state fits what its caller has seen.
pub spec fn Run.agrees_with(self, history: History) -> Bool {
  if not @legs_agree_with(history.readings) { return false }
  if @suspected_lag is not none and not history.has_shown_in_time(@settings) { return false }
  if not @load.agrees_with(history.readings, @settings) { return false }
  watch = @watch
    else return history == History {}
      and @stage is :fast
      and @top_ups == 0
      and @latest_arrival is none

  is_feeding = @drive() != :off
  watch.agrees_with(history, @settings)
    and (if is_feeding { not watch.has_stalled(@settings) })
    and (if is_feeding { history.ticks_on > 0 } else { history.ticks_on == 0 })
    and @top_ups == history.pulses
    and 0 <= @top_ups <= @settings.max_top_ups
    and (@top_ups > 0) == (@phase() == :topping_up)
    and (if @top_ups == 0 {
      @legs.fast.ticks == history.fast_ticks and @legs.slow.ticks == history.slow_ticks
    })
    and (if @legs.was_fed() { @latest_arrival is not none })
    and (if @legs.was_fed() and @top_ups > 0 {
      @legs.arrival.has_shown or @legs.arrival.unseen_ticks >= @settings.stall_ticks
    })
    and @spell_agrees_with(history)
    and @stage_agrees_with(history)
}

spec fn Run.legs_agree_with(self, readings: [Int]) -> Bool {
  first = readings.first() else return not @legs.was_fed() and @legs.arrival.unseen_ticks == 0
  @legs.arrival.agrees_with(readings, @settings)
    and @legs.fast.from == first
    and (@stage is not :fast or @legs.fast.ticks > 0)
}

spec fn Run.spell_agrees_with(self, history: History) -> Bool {
  arrival = @latest_arrival else return history.spell.size == 0 and history.ticks_on == 0
  arrival.agrees_with(history.spell, @settings)
    and history.spell.size > history.quiet.size
    and (if @top_ups == 0 { history.spell == history.readings })
}

spec fn Run.stage_agrees_with(self, history: History) -> Bool {
  match @stage {
    :fast | :slow => history.quiet.size == 0
    :pulsing(_, ticks_on) => {
      history.quiet.size == 0 and history.ticks_on == ticks_on <= @settings.longest_pulse
    }
    :settling(wait) | :pausing(_, wait) => {
      wait.agrees_with(history.quiet, history.ticks_in_air(@material, @settings), @settings)
        and not wait.has_settled(@settings)
        and not wait.is_overdue(@settings)
    }
    :ended(_) => false
  }
}

pub spec fn Run.countdown(self) -> Countdown {
  stages = 2 * (@settings.max_top_ups - @top_ups)
  watch = @watch else return Countdown { stages: stages + 2 }
  match @stage {
    :fast | :slow => Countdown { ..watch.countdown(@settings), stages: stages + 1 }
    :pulsing(_, ticks_on) => {
      Countdown { stages: stages + 1, ticks: @settings.longest_pulse - ticks_on }
    }
    :settling(wait) | :pausing(_, wait) => {
      awaited = @latest_arrival?.ticks_left(@settings) else 0
      Countdown { stages, ticks: awaited + wait.ticks_left(@settings) }
    }
    :ended(_) => Countdown {}
  }
}
