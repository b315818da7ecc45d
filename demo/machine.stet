// A simulated filler, for the demo and the tests. It shares no arithmetic with the package.

import cutoff { Drive }
import random

pub data Build {
  // How much leaves the hopper in a tick.
  fast: F64 = 20.0,
  slow: F64 = 2.0,
  // How many ticks it takes to fall, and how many the fast feed takes if that's different.
  fall: Size = 12,
  fast_fall: Size? = none,
  // How gradually the flow changes, in ticks. It's large for a winder, or a filtered scale.
  inertia: F64 = 3.0,
  // How many ticks the valve takes to open.
  sticking: Size = 0,
  // A reading is off by up to this much either way.
  flicker: Size = 1,
  // What leaves the hopper in a tick is off by up to this fraction either way.
  ripple: F64 = 0.05,
  // The scale feels the falling stream, and reads high by this many times what has just landed.
  force: F64 = 0.0,
}

pub type Machine {
  pub build: Build,
  // What's really on the scale.
  pub level: F64 = 0.0,
  rng: random.Rng,
  // What will land on each of the coming ticks.
  falling: Deque<F64> = Deque(),
  flow: F64 = 0.0,
  open_ticks: Int = 0,
}

pub fn Machine.new(build: Build, seed: Int = 1) -> Machine {
  Machine { build, rng: random.new(seed) }
}

pub fn Machine.read(edit self) -> Int {
  felt = @level + @build.force * @flow
  felt.round().to_int_clamped() + @rng.below(2 * @build.flicker + 1) - @build.flicker
}

// What will be on the scale once everything that's been sent has landed.
pub fn Machine.held(self) -> Int {
  var total = @level + @build.inertia * @flow
  for amount in @falling { total += amount }
  total.round().to_int_clamped()
}

// Sets the valve, and lets one tick pass.
pub fn Machine.drive(edit self, drive: Drive) {
  @open_ticks = if drive == :off { 0 } else { @open_ticks + 1 }
  rate = if drive == :fast { @build.fast } else { @build.slow }
  ripple = 1.0 - @build.ripple + 2.0 * @build.ripple * @rng.float()
  fall = if drive == :fast { @build.fast_fall else @build.fall } else { @build.fall }
  while @falling.size <= fall { @falling.push_back(0.0) }
  if @open_ticks > @build.sticking { @falling[fall] += rate * ripple }

  landing = @falling.remove(0)
  @flow += (landing - @flow) / (1.0 + @build.inertia)
  @level += @flow
}
