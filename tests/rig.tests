// Connects a Controller to a simulated machine.

import cutoff { Controller, Drive, Ending, Material, Outcome, Settings, Speed, Target }
import random
import ../demo/machine { Build, Machine }

// The README's pretend filler, which is perfectly steady, and its targets.
pub const pretend = Build { fall: 15, inertia: 0.0, flicker: 0, ripple: 0.0 }
pub const pretend_bag = bag_of(5000)

pub fn bag_of(value: Int) -> Target { Target { value, minus: 5, plus: 5 } }

// A filler whose sensor flickers and whose flow ripples, and a target with room for that. A fill
// uses these unless it's given others.
pub const noisy = Build {}
pub const noisy_bag = Target { value: 5000, minus: 6, plus: 6 }

// On the noisy filler this stops short, so its run goes through every phase.
pub const cautious = Material {
  fast: Speed { flow: 20.0, lag: 15.0 },
  slow: Speed { flow: 2.0, lag: 50.0 },
}

// `held` includes whatever lands after the run has ended.
pub data Record { readings: List<Int>, drives: List<Drive>, ending: Ending, held: Int }

pub fn Record.ticks_at(self, drive: Drive) -> Int { @drives.count(each => each == drive) }

pub fn Record.first_fed(self) -> Int? { @drives.find_where(drive => drive != :off) }

// A run's first reading is tick 0.
pub fn Record.last_tick(self) -> Int { @drives.size - 1 }

// How much a run had sent before a tick, on the pretend filler.
pub fn Record.sent_before(self, tick: Int) -> Int {
  @drives[..tick].sum(drive => match drive {
    :fast => 20
    :slow => 2
    :off => 0
  })
}

pub fn Record.outcome(self) -> Outcome {
  :finished(outcome) = @ending else panic("the run was aborted")
  outcome
}

// Whether the run was aborted as lost, and the README's rule bears that out.
pub fn Record.is_rightly_lost(self, settings: Settings = Settings {}) -> Bool {
  span = settings.settle_ticks
  if @ending != :aborted(:lost) or @readings.size < span { return false }

  var level = Int.min_value()
  for end in span..=@readings.size {
    level = max(level, @readings[end - span..end].min() else never)
  }

  filled = level - @readings[0]
  drops = @readings.last_items(span).map(reading => level - reading)
  drops.all(drop => drop > 2 * settings.noise + settings.rebound and 4 * drop > filled)
    and drops.any(drop => 2 * drop > filled)
}

// Takes the run that has been started to its end. `read` gives each tick's reading, and may act on
// the controller or the filler first.
fn record_run(
  edit controller: Controller,
  edit filler: Machine,
  read: fn(Int, edit Controller, edit Machine) -> Int,
) -> Record {
  var readings = List<Int>(), drives = List<Drive>()
  for tick in 0..100_000 {
    readings.push(read(tick, edit controller, edit filler))
    step = controller.step(readings[tick])
    filler.drive(step.drive)
    drives.push(step.drive)
    if step.ending is some(ending) {
      return Record { readings, drives, ending, held: filler.held() }
    }
  }

  panic("the run didn't end")
}

// Takes the run that has been started to its end.
pub fn complete(edit controller: Controller, edit filler: Machine) -> Record {
  record_run(edit controller, edit filler, (_, _, machine) => machine.read())
}

// Does the same, but `misread` turns each tick and its true reading into the one that's given.
pub fn complete_misread(
  edit controller: Controller,
  edit filler: Machine,
  misread: fn(Int, Int) -> Int,
) -> Record {
  record_run(edit controller, edit filler, (tick, _, machine) => misread(tick, machine.read()))
}

// Makes one run, and lets `meddle` act before each tick's reading.
pub fn fill_while(
  edit controller: Controller,
  build: Build,
  target: Target,
  meddle: fn(Int, edit Controller, edit Machine),
) -> Record {
  tally = controller.tally()
  var filler = Machine.new(build, tally.under + tally.good + tally.over)
  controller.start(target)
  record_run(edit controller, edit filler, (tick, running, machine) => {
    meddle(tick, edit running, edit machine)
    machine.read()
  })
}

pub fn fill(
  edit controller: Controller,
  build: Build = noisy,
  target: Target = noisy_bag,
) -> Record {
  fill_while(edit controller, build, target, (_, _, _) => {})
}

// Makes one run, and changes its target just before the reading of each tick that's listed.
pub fn fill_changing(
  edit controller: Controller,
  changes: [(Int, Target)],
  build: Build = pretend,
  first: Target = pretend_bag,
) -> Record {
  fill_while(edit controller, build, first, (tick, running, _) => {
    for (at, target) in changes {
      if at == tick {
        running.change_target(target) catch e { panic("refused: {e}") }
        expect running.target() == target
      }
    }
  })
}

// Makes one run, in which `misread` turns each tick and its true reading into the one that's given.
pub fn fill_misread(
  edit controller: Controller,
  build: Build,
  target: Target,
  misread: fn(Int, Int) -> Int,
) -> Record {
  var filler = Machine.new(build)
  controller.start(target)
  complete_misread(edit controller, edit filler, misread)
}

pub fn practice(
  edit controller: Controller,
  runs: Int,
  build: Build = noisy,
  target: Target = noisy_bag,
) {
  for _ in 0..runs { _ = fill(edit controller, build, target) }
}

// A new controller that has made so many plain `runs`.
fn after_runs(
  runs: Int,
  build: Build,
  target: Target,
  settings: Settings = Settings {},
) -> Controller {
  var controller = Controller.new(settings)
  practice(edit controller, runs, build, target)
  controller
}

pub fn after_pretend_runs(runs: Int, settings: Settings = Settings {}) -> Controller {
  after_runs(runs, pretend, pretend_bag, settings)
}

pub fn after_noisy_runs(runs: Int, settings: Settings = Settings {}) -> Controller {
  after_runs(runs, noisy, noisy_bag, settings)
}

pub fn give_readings(edit controller: Controller, edit filler: Machine, count: Int) {
  for _ in 0..count { filler.drive(controller.step(filler.read()).drive) }
}

// Aborts the run in progress once it has had `count` more readings.
pub fn abort_after(edit controller: Controller, edit filler: Machine, count: Int) {
  give_readings(edit controller, edit filler, count)
  expect controller.abort().ending == :aborted(:requested)
}

// Puts an empty bag on a filler, and starts a net run that takes bags of 100 to 140.
pub fn start_bag(
  edit controller: Controller,
  weight: Int = 120,
  build: Build = pretend,
) -> Machine {
  var filler = Machine.new(build)
  filler.level = F64(weight)
  controller.start_net(pretend_bag, 100, 140)
  filler
}

// Tests draw evenly from a seed, since generated numbers lean toward small ones.
pub fn between(edit rng: random.Rng, low: Int, high: Int) -> Int { low + rng.below(high - low + 1) }
