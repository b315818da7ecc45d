// Decides when to slow and stop a fill, so that whatever is still on its way lands on target.
//
// It reads no sensor and no clock. Give a Controller one reading each tick, and do what it answers.

pub module

// A panic could leave the caller's valve open.
must only panic explicitly

import ./core/aftermath { Aftermath }
import ./core/clearing { Clearing }
import ./core/container { Container, Order }
import ./core/history { History, has_no_longer_lag, is_still }
import ./core/losses { is_lost, is_mostly_gone }
import ./core/material
import ./core/packing { Packing }
import ./core/proofs/countdown { Countdown }
import ./core/run { Run }
import ./core/settings
import ./core/speed
import ./core/stalls { has_shaken, is_flowing, is_swaying, may_feed, may_stall }
import ./core/target
import ./core/taring { Taring }

pub type Target = target.Target
pub type Amount = target.Amount
pub type Grade = target.Grade
pub type BadRange = container.BadRange

pub type Settings = settings.Settings
pub type Ticks = settings.Ticks
pub type SpeedRatio = settings.SpeedRatio

pub type Material = material.Material
pub type Speed = speed.Speed
pub type Flow = speed.Flow
pub type Lag = speed.Lag
pub type PulseLag = material.PulseLag

pub type Drive = run.Drive
pub type Phase = run.Phase
pub type Ending = run.Ending
pub type Outcome = run.Outcome
pub type AbortReason = run.AbortReason

// What the feed should do now. Each run has exactly one step with an `ending`, which is its last.
pub data Step { drive: Drive, ending: Ending? = none }

// How many runs have ended in each way.
pub data Tally { under: Int = 0, good: Int = 0, over: Int = 0, aborted: Int = 0 }

// Counts how a run ended, and gives its last step.
fn Tally.report(edit self, ending: Ending) -> Step {
  match ending {
    :finished(Outcome { grade: :under, .. }) => @under += 1
    :finished(Outcome { grade: :good, .. }) => @good += 1
    :finished(Outcome { grade: :over, .. }) => @over += 1
    :aborted(_) => @aborted += 1
  }

  Step { drive: :off, ending }
}

// A run can't start until the one before it has ended.
pub data AlreadyRunning {}

AlreadyRunning is Shown {
  fn text(self) -> Text { "a run is already in progress" }
}

// Only a run that's in progress has a target to change.
pub data NotRunning {}

NotRunning is Shown {
  fn text(self) -> Text { "no run is in progress" }
}

// Only a net run that was aborted with a tare, and wasn't lost, can be resumed.
pub data NothingToResume {}

NothingToResume is Shown {
  fn text(self) -> Text { "the last run can't be resumed" }
}

// Runs the fills of one material on one machine. It can't be copied, since a copy would class the
// same run again.
pub unique type Controller {
  settings: Settings,
  learned: Material,
  counts: Tally = Tally {},
  current: Run? = none,
  // After an abort, this gets the readings until they've settled, and the run gets none of them.
  clearing: Clearing? = none,
  // A net run's readings then go to this, until one of them is its tare.
  taring: Taring? = none,
  // The container that the last run to end left to be resumed.
  leftover: Container? = none,
  // The readings and answers since the last start, apart from those.
  history: ProofOnly<History> = proof_only(History {}),
  // What's been seen since the last abort, while the wait that follows it lasts.
  aftermath: ProofOnly<Aftermath?> = proof_only(none),
  // What's been seen of the container of a net run that's in progress, or that can be resumed.
  packing: ProofOnly<Packing?> = proof_only(none),
}
  claim if @current is some(current) {
    current.agrees_with(@history) and identical(current.settings, @settings)
  }

  claim @history.is_consistent()
  claim if @history.ticks_on > 0 { not has_shaken(@history.lull, @settings) }

  claim (@clearing is none) == (@aftermath is none)
  claim if @clearing is some(clearing) and @aftermath is some(since) {
    clearing.agrees_with(since, @settings)
      and not clearing.has_settled(@settings)
      and since.ticks_left(@settings) > 0
      and if @current is none { since.run_ticks == 0 } else { @history == History {} }
  }

  // A net run is either waiting for its tare, or has one that settled within its range.
  claim if @taring is some(taring) {
    @packing is some(seen)
      and taring.agrees_with(seen, @settings)
      and seen.ticks_left(@settings) > 0
      and (@clearing is none or seen.readings.size == 0)
      and @history == History {}
      and @current is some(current)
      and current.container is none
      and current.target == seen.target
  } else {
    match if @current is some(current) { current.container } else { @leftover } {
      none => @packing is none
      some(tared) => @packing is some(seen) and tared.agrees_with(seen) and seen.is_tared(@settings)
    }
  }

  claim if @current is some(current) and current.container is some(tared) {
    current.target == tared.gross_target()
  }

  // Until its top-ups, a run goes by what earlier ones learned.
  claim if @current is some(current) and @history.pulses == 0 {
    identical(current.material, @learned)
  }

  // During them, it has no longer lag than that unless its first feed showed in time.
  claim if @current is some(current) and not @history.has_shown_in_time(@settings) {
    has_no_longer_lag(current.material, @learned, @settings)
  }

  claim every pub method { identical(@settings, old @settings) }
  claim every pub method except [step] { identical(@material(), (old self).material()) }
  claim every pub method except [step, abort] { @tally() == (old self).tally() }
  claim every pub method except [step, start, start_net, resume] { @history == old @history }

  claim every pub method except [step, abort] { @aftermath == old @aftermath }
  claim every pub method except [step, abort, start, start_net, change_target] {
    @packing == old @packing
  }

  // A container's tare and range never change, however often it's resumed.
  claim every pub method except [start, start_net] {
    if old @packing is some(earlier) and earlier.tare is not none and @packing is some(seen) {
      seen == Packing { ..earlier, target: seen.target, levels: seen.levels }
    }
  }

  // Nor does its target, unless the caller changes it.
  claim every pub method except [start, start_net, change_target] {
    if old @packing is some(earlier) and @packing is some(seen) { seen.target == earlier.target }
  }

  // Phases only move forward, and starting a run is the only way out of `:done`.
  claim every pub method except [start, start_net, resume] {
    Int(@phase()) >= Int((old self).phase())
  }

export fn Controller.new(
  settings: Settings = Settings {},
  material: Material = Material {},
) -> Controller {
  claim result.phase() == :done and result.tally() == Tally {}
  claim identical(result.material(), material) and identical(result.settings, settings)
  claim result.aftermath is none and result.packing is none

  Controller { settings, learned: material }
}

// Begins a run. The feed stays off until `step` has the first reading. After an abort, it stays off
// until the lag has passed and the reading has settled.
export fn Controller.start(edit self, target: Target) fails AlreadyRunning {
  claim fails == ((old self).phase() != :done)
  claim if fails {
    identical(self, old self)
  } else {
    @phase() == (if @aftermath is none { :fast } else { :waiting })
      and @target() == target
      and not @is_disturbed()
      and @history == History {}
      and @packing is none
      and @tare() is none
  }

  if @current is not none { fail AlreadyRunning {} }
  @current = Run.new(target, @learned, @settings)
  @history = proof_only(History {})
  @packing = proof_only(none)
}

// Begins a run whose `target` is for the contents alone. The feed stays off until the reading has
// settled from `lightest` to `heaviest`, inclusive, and that reading is the tare.
export fn Controller.start_net(edit self, target: Target, lightest: Int, heaviest: Int)
    fails AlreadyRunning | BadRange {
  claim fails
    == ((old self).phase() != :done
      or lightest > heaviest
      or target.value + lightest < Int.min_value()
      or target.value + heaviest > Int.max_value())
  claim if fails {
    identical(self, old self)
  } else {
    @phase() == :waiting
      and @target() == target
      and not @is_disturbed()
      and @history == History {}
      and @packing == Packing { target, lightest, heaviest }
      and @tare() is none
  }

  if @current is not none { fail AlreadyRunning {} }
  order = Order.new(target, lightest, heaviest)
  @current = Run.new(target, @learned, @settings)
  @taring = Taring.new(order)
  @history = proof_only(History {})
  @packing = proof_only(Packing { target, lightest, heaviest })
}

// Begins a new run that finishes the container of an aborted net run, with the same target, range
// and tare. It waits as after any abort, and is lost if the scale then holds less than it did.
export fn Controller.resume(edit self) fails AlreadyRunning | NothingToResume {
  claim fails == ((old self).phase() != :done or old @packing is none)
  claim if fails {
    identical(self, old self)
  } else {
    @phase() == (if @aftermath is none { :fast } else { :waiting })
      and @target() == @packing?.target
      and not @is_disturbed()
      and @history == History {}
      and @tare() == @packing?.tare
      and @tare() is not none
  }

  if @current is not none { fail AlreadyRunning {} }
  container = @leftover else fail NothingToResume {}
  var resumed = Run.new(container.order.target, @learned, @settings)
  resumed.fill_into(container)
  @current = resumed
  @history = proof_only(History {})
}

// Gives the run in progress a new target, which it fills to from the next reading on. In a net run,
// that's for the contents. The run never goes back a phase, so once the feed has stopped, only its
// top-ups can make up a higher target.
export fn Controller.change_target(edit self, target: Target) fails NotRunning | BadRange {
  spec before = old self

  claim if before.phase() == :done {
    fails NotRunning
  } else if before.packing is some(seen)
      and (target.value + seen.lightest < Int.min_value()
        or target.value + seen.heaviest > Int.max_value()) {
    fails BadRange
  } else {
    succeeds
      and @target() == target
      and @packing == before.packing.map(seen => Packing { ..seen, target })
  }

  claim if fails or before.target() == target { identical(self, before) }

  // It's the same run, and is no further from its end.
  claim @phase() == before.phase() and @tare() == before.tare()
  claim @is_disturbed() == before.is_disturbed()
  claim @countdown() == before.countdown()

  edit current = @current else fail NotRunning {}
  @taring = @taring?.with_target(target)
  current.change_target(target)
  @packing = proof_only(@packing.map(seen => Packing { ..seen, target }))
}

// Takes the next reading, and says what the feed should do until the one after. Between runs,
// that's always `:off`, and the reading counts toward any wait after an abort.
export fn Controller.step(edit self, reading: Int) -> Step {
  spec before = old self
  spec past = old @history

  // A plain run has no tare to take off, and a net run that has none yet can only take this
  // reading.
  spec tare = if before.taring is none { before.tare() else 0 } else { reading }
  spec grade = before.target().map(goal => grade_of(goal, reading - tare))

  // The container of the net run in progress.
  spec packed = if before.phase() != :done { before.packing } else { none }
  spec is_missing = packed?.is_missing(reading, before.settings) == true

  // Both a top-up and a class act on the reading as though everything had landed.
  spec starts_top_up = past.quiet.size > 0 and result.drive != :off
  spec is_taken_as_landed = starts_top_up or result.ending is some(:finished(_))

  // A run gets none of the readings of a wait, until the one that ends it.
  claim @history == if is_withheld(before, self) { past } else { past.after(reading, result.drive) }
  claim ends_once(before, self, result)
  claim if result.ending is none { @target() == before.target() }

  // The feed is fast only in the fast phase, and is off at the target and between runs.
  claim (result.drive == :fast) == (@phase() == :fast)
  claim if @phase() is :waiting | :settling | :done { result.drive == :off }
  claim if before.target() is some(goal) and reading - tare >= goal.value { result.drive == :off }

  // After an abort, nothing is fed, classed or learned from until the reading has settled. The wait
  // goes on only while the reading moves, and a run that waits too long is unsettled.
  claim if old @aftermath is some(earlier) {
    since = earlier.after(reading, before.phase() != :done)
    if is_missing {
      keeps_waiting(before, self) and @aftermath == since.again()
    } else if not keeps_waiting(before, self) {
      since.has_settled(@settings)
    } else {
      not since.is_plainly_still(@settings)
        and if since.ticks_left(@settings) > 0 {
          result == Step { drive: :off } and @aftermath == since
        } else {
          result == Step { drive: :off, ending: :aborted(:unsettled) }
            and @aftermath == since.again()
        }
    }
  }

  // Any other abort begins such a wait, and nothing else does.
  claim if not keeps_waiting(before, self) {
    is_topping_up = past.pulses > 0 or (past.quiet.size > 0 and result.ending == :aborted(:stalled))
    if result.ending is some(:aborted(_)) {
      @aftermath == Aftermath.of(@history, is_topping_up, @material(), @settings)
    } else {
      @aftermath is none
    }
  }

  // A net run's tare is a reading that has settled within its range. The wait for one goes on only
  // while there's plainly none, and only until its time is up.
  claim if is_taring(before, self) and packed is some(earlier) {
    seen = earlier.after(reading)
    if @tare() is not none {
      @tare() == reading and @packing == Packing { ..seen, tare: reading } and @phase() != :waiting
    } else {
      not seen.is_plainly_empty(@settings) and result.drive == :off and match result.ending {
        none => @packing == seen and seen.ticks_left(@settings) > 0
        some(:aborted(reason)) => seen.gives_up_as(reason, @settings)
        some(:finished(_)) => false
      }
    }
  }

  claim if result.ending is some(:aborted(:no_container | :not_empty)) { is_taring(before, self) }
  claim if result.ending is none and not is_taring(before, self) {
    @packing == before.packing and @tare() == before.tare()
  }

  // Whatever those rules say, a net run is never fed or classed without such a tare.
  claim if packed is not none and result.drive != :off {
    @packing is some(seen) and seen.is_tared(@settings) and seen.tare == tare
  }

  claim if result.ending is some(:finished(outcome)) {
    if packed is some(seen) {
      seen.is_tared(@settings)
        and seen.tare == tare
        and outcome.tare == tare
        and outcome.net is some(net)
        and net == reading - tare
    } else {
      tare == 0 and outcome.tare is none and outcome.net is none
    }
  }

  // A run leaves its container to be resumed only if it's aborted, with a tare, and isn't lost.
  claim if result.ending is some(ending) {
    @packing
      == if ending is :finished(_) | :aborted(:lost) {
        none
      } else {
        packed?.left_by(@history.readings, @settings)
      }
  }

  // A new material is never fed fast, and a first reading that isn't under is never fed at all.
  claim if result.drive == :fast { before.material().slow is not none }
  claim if past.readings.size == 0 and result.drive != :off { grade == :under }

  // Once the feed has been off, only a settled reading that's under tolerance turns it on again.
  claim if starts_top_up {
    has_settled(past.quiet + [reading], @settings) and grade == :under
  }

  claim if result.ending is some(:finished(outcome)) {
    has_settled(past.quiet + [reading], @settings)
      and outcome.reading == reading
      and grade == outcome.grade
  }

  // What's in the air is waited for. After that, a wait goes on only while the reading moves.
  spec watched = before.watched_ticks(reading)
  claim if past.quiet.size > 0 and before.phase() != :done and result.ending != :aborted(:lost) {
    if @phase() != :done and result.drive == :off or result.ending == :aborted(:unsettled) {
      watched < @settings.settle_ticks
        or not is_still(@history.quiet, min(watched, 2 * @settings.settle_ticks), @settings)
    } else {
      watched >= @settings.settle_ticks and has_settled(past.quiet + [reading], @settings)
    }
  }

  // Whatever lag was learned, no run is classed or topped up while its product has yet to show.
  claim if is_taken_as_landed { not past.with_reading(reading).may_be_in_air(@settings) }

  // A run is unsettled when a wait runs out of time, and no wait goes on past that.
  spec time_limit = before.settings.settle_ticks + before.settings.settle_timeout
  claim if result.ending == :aborted(:unsettled) and not is_withheld(before, self) {
    past.quiet.size > 0 and watched == time_limit
  }

  claim if @phase() != :done and past.quiet.size > 0 and result.drive == :off {
    watched < time_limit
  }

  claim result.ending != :aborted(:requested)

  // A run is lost exactly when its readings say that the container is gone, whatever else they say.
  spec is_lighter = packed?.is_lighter(reading, before.settings) == true
  claim (result.ending == :aborted(:lost))
    == (before.phase() != :done
      and (is_lost(@history.readings, @settings)
        or is_missing
        or (is_lighter and @history.readings.size == 1)))

  // Whatever that rule says, no run is classed or starts a top-up with most of its fill gone.
  claim if is_taken_as_landed { not is_mostly_gone(@history.readings, @settings) } by {
    prove @history.readings == past.readings + [reading]
    prove has_settled(past.quiet + [reading], @settings)
    prove past.quiet + [reading] == @history.readings[past.readings.size - past.quiet.size..]
    if is_mostly_gone(@history.readings, @settings) {
      losses.settled_loss_is_lost(@history.readings, @settings)
    }
  }

  // A run is stalled only if its readings show no flow, and is fed only while they show some.
  claim if result.ending == :aborted(:stalled) { may_stall(@history, @settings) }
  claim if result.drive != :off { may_feed(@history, @settings) }

  // Whatever those two rules say, flowing product is never taken for a stall.
  claim if result.ending == :aborted(:stalled) { not is_flowing(@history, @settings) } by {
    stalls.flow_is_never_stalled(@history, @settings)
  }

  // Nor is a steady shake or sway taken for flow, whatever its shape, height and period.
  claim every period: Int { not is_swaying(@history, period, @settings) } by {
    if is_swaying(@history, period, @settings) {
      stalls.sway_is_always_stalled(@history, period, @settings)
    }
  }

  // A stall never takes the place of a result.
  claim if result.ending == :aborted(:stalled) {
    before.target() is some(goal)
      and reading - tare < goal.value
      and if past.quiet.size > 0 { grade == :under and past.pulses < @settings.max_top_ups }
  }

  // Each step brings the run nearer to its end.
  claim if @phase() != :done { @countdown().is_below(before.countdown()) }

  // Pulses keep to their limits and are reported, and a run is only under once it has had them all.
  claim if result.drive != :off and @history.pulses > 0 {
    @history.pulses <= @settings.max_top_ups and @history.ticks_on <= @settings.longest_pulse
  }

  claim if result.ending is some(:finished(outcome)) {
    outcome.top_ups == @history.pulses
      and (outcome.grade != :under or @history.pulses == @settings.max_top_ups)
  }

  // Only a run that finishes undisturbed teaches, and a disturbance is never forgotten.
  claim identical(@material(), before.material())
    or (result.ending is some(:finished(outcome))
      and not outcome.is_disturbed
      and not before.is_disturbed())
  claim if before.is_disturbed() and result.ending is none { @is_disturbed() }

  // Nor does a run teach if it never turned the feed on, whatever its readings do.
  claim if not @history.was_fed() { identical(@material(), before.material()) }

  // If nothing shows within `stall_ticks` of the first reading, no later rise is taken for a lag.
  claim if not @history.has_shown_in_time(@settings) {
    has_no_longer_lag(@material(), before.material(), @settings)
  }

  // A drop or a jump marks a run as disturbed, and no other reading does.
  spec is_upset = before.is_disturbed()
    or past.is_drop(reading, old @settings)
    or past.is_jump(reading, old @settings)
  claim if @phase() != :done { @is_disturbed() == is_upset }
  claim if result.ending is some(:finished(outcome)) { outcome.is_disturbed == is_upset }

  if @wait_after_abort(reading) is some(step) { return step }
  if @wait_for_tare(reading) is some(step) { return step }

  // Between runs, the reading is only recorded.
  if @current is none { @history = proof_only(past.after(reading, :off)) }
  @advance(:reading(reading))
}

// Gives the reading to the wait after an abort. This is none if there's no such wait, or if the
// reading has ended it.
fn Controller.wait_after_abort(edit self, reading: Int) -> Step? {
  var clearing = try @clearing

  // A resumed run has its tare while it waits, so a missing container ends it even then.
  if @current?.container?.is_missing(reading, @settings) == true { return @advance(:abort(:lost)) }

  clearing.observe(reading, @current is not none, @settings)
  if clearing.has_settled(@settings) {
    @clearing = none
    @aftermath = proof_only(none)
    return none
  }

  if clearing.is_overdue(@settings) { return @advance(:abort(:unsettled)) }
  @clearing = clearing
  @aftermath = proof_only(@aftermath?.after(reading, @current is not none))
  Step { drive: :off }
}

// Gives the reading to a net run's wait for its tare. This is none if there's no such wait, or if
// the reading is the tare.
fn Controller.wait_for_tare(edit self, reading: Int) -> Step? {
  proved require @clearing is none

  taring = try @taring
  spec earlier = @packing else never
  match taring.after(reading, @settings, proof_only(earlier)) {
    :waiting(next) => {
      @taring = next
      @packing = proof_only(earlier.after(reading))
      Step { drive: :off }
    }
    :found(container) => {
      edit current = @current else never
      current.fill_into(container)
      @taring = none
      @packing = proof_only(Packing { ..earlier.after(reading), tare: reading })
      none
    }
    :gave_up(reason) => @advance(:abort(reason))
  }
}

// A run is given its next reading, or is aborted from outside.
type Event = reading(Int) | abort(AbortReason)

// Applies an event to the run in progress, if there is one. Every run ends here.
fn Controller.advance(edit self, event: Event) -> Step {
  spec past = old @history

  proved require if event is :reading(_) { @clearing is none and @taring is none }

  edit current = @current else return Step { drive: :off }
  ending: Ending = match event {
    :abort(reason) => :aborted(reason)
    :reading(reading) => {
      current.step(reading, proof_only(past))
      @history = proof_only(past.after(reading, current.drive()))
      current.ending() else return Step { drive: current.drive() }
    }
  }

  match ending {
    :finished(outcome) => {
      if not outcome.is_disturbed { @learned = current.material }
      @leftover = none
      @packing = proof_only(none)
    }
    :aborted(reason) => {
      @leftover = current.leftover(reason)
      @packing = proof_only(left_to_resume(@packing, reason, @history, @settings))

      // The next run has to wait. If this one was still waiting, that wait begins again.
      @clearing = @clearing?.again() else Clearing.new(current.begin_wait(@learned))
      @aftermath = proof_only(
        @aftermath?.again() else Aftermath.of(@history, current.top_ups > 0, @learned, @settings),
      )
    }
  }

  @current = none
  @taring = none
  @counts.report(ending)
}

// Says that something upset the run in progress, such as a refill of the hopper. The run goes on
// and is classed, but nothing is learned from it. Between runs, this does nothing.
export fn Controller.disturb(edit self) {
  claim @phase() == (old self).phase() and @target() == (old self).target()
  claim @tare() == (old self).tare()
  claim @is_disturbed() == (@phase() != :done)

  if edit @current is some(current) { current.disturb() }
}

// Ends the run in progress at once, if there is one. It needs no reading, since a dead sensor may
// be the reason.
export fn Controller.abort(edit self) -> Step {
  claim ends_once(old self, self, result)
  claim @phase() == :done
    and result.drive == :off
    and result.ending is none | some(:aborted(:requested))

  // The next run has to wait, even if this one was still waiting.
  claim @aftermath
    == if result.ending is none {
      old @aftermath
    } else if old @aftermath is some(since) {
      some(since.again())
    } else {
      some(Aftermath.of(@history, @history.pulses > 0, @material(), @settings))
    }

  claim @packing
    == if result.ending is none {
      old @packing
    } else {
      (old @packing)?.left_by(@history.readings, @settings)
    }

  @advance(:abort(:requested))
}

// The phase of the run in progress, or `:done` if there isn't one.
export fn Controller.phase(self) -> Phase {
  current = @current else return :done
  if @clearing is none and @taring is none { current.phase() } else { :waiting }
}

// The target of the run in progress, as it was last given.
export fn Controller.target(self) -> Target? {
  current = try @current
  current.container?.order.target else current.target
}

// The tare of the run in progress, if it's a net run that has one.
export fn Controller.tare(self) -> Int? { @current?.container?.tare }

// Whether the run in progress has been disturbed.
export fn Controller.is_disturbed(self) -> Bool { @current?.is_disturbed else false }

// What's been learned from the runs that have ended.
export fn Controller.material(self) -> Material { @learned }

export fn Controller.tally(self) -> Tally { @counts }

// The last `settle_ticks` readings were all taken with the feed off, and are within the noise of
// each other. The first of `quiet` can't count, since the feed was on until then.
spec fn has_settled(quiet: [Int], settings: Settings) -> Bool {
  quiet.size > settings.settle_ticks and is_still(quiet, settings.settle_ticks, settings)
}

spec fn grade_of(goal: Target, net: Int) -> Grade {
  if net < goal.value - goal.minus {
    :under
  } else if net > goal.value + goal.plus {
    :over
  } else {
    :good
  }
}

// How long the feed will have been off at the next reading, less the time that product is in the
// air.
spec fn Controller.watched_ticks(self, reading: Int) -> Int {
  next = @history.after(reading, :off)
  @history.quiet.size - next.ticks_in_air(@current?.material else @learned, @settings)
}

internal spec fn Controller.countdown(self) -> Countdown {
  run = @current?.countdown() else return Countdown {}
  if @phase() != :waiting { return run }
  ticks = (@aftermath?.ticks_left(@settings) else 0) + (@packing?.ticks_left(@settings) else 0)
  Countdown { stages: run.stages, ticks }
}

// Whether a step's reading went to the wait after an abort, and didn't end it. One that ends it
// can be a run's first and lose it, which begins another wait.
spec fn keeps_waiting(before: Controller, after: Controller) -> Bool {
  before.aftermath is not none and after.aftermath is not none and after.history == before.history
}

// Whether a step's reading went to the wait for a tare.
spec fn is_taring(before: Controller, after: Controller) -> Bool {
  before.packing is some(seen) and seen.tare is none and not keeps_waiting(before, after)
}

// Whether it went to either wait, and didn't end it.
spec fn is_withheld(before: Controller, after: Controller) -> Bool {
  keeps_waiting(before, after) or (is_taring(before, after) and after.tare() is none)
}

spec fn left_to_resume(
  packing: Packing?,
  reason: AbortReason,
  run: History,
  settings: Settings,
) -> Packing? {
  if reason == :lost { none } else { packing?.left_by(run.readings, settings) }
}

// A step has an ending exactly when it ends a run, and the tally counts that ending and nothing
// else.
spec fn ends_once(before: Controller, after: Controller, step: Step) -> Bool {
  grade: Grade? = if step.ending is some(:finished(outcome)) { outcome.grade } else { none }
  (step.ending is not none) == (before.phase() != :done and after.phase() == :done)
    and after.tally().under == before.tally().under + one_if(grade == :under)
    and after.tally().good == before.tally().good + one_if(grade == :good)
    and after.tally().over == before.tally().over + one_if(grade == :over)
    and after.tally().aborted == before.tally().aborted + one_if(step.ending is some(:aborted(_)))
}

spec fn one_if(condition: Bool) -> Int {
  if condition { 1 } else { 0 }
}
