// The wait that follows an abort, while the aborted run's product lands. It belongs to no run, so
// it goes on between them.

import ./aftermath { Aftermath }
import ./settings { Settings }
import ./settling { Settling }

pub type Clearing {
  // The wait as it began, and as it is now.
  whole: Settling,
  wait: Settling,
  // How many of its readings a run has had. Only those can run out, or a caller who went on reading
  // between runs would be worse off.
  run_ticks: Size = 0,
}

pub fn Clearing.new(wait: Settling) -> Clearing { Clearing { whole: wait, wait } }

// The wait for the next run, if the one that's waiting is aborted too.
pub fn Clearing.again(self) -> Clearing { Clearing.new(@whole) }

pub fn Clearing.observe(edit self, reading: Int, is_in_run: Bool, settings: Settings) {
  @wait.observe(reading, settings)
  if is_in_run { @run_ticks += 1 }
}

pub fn Clearing.has_settled(self, settings: Settings) -> Bool { @wait.has_settled(settings) }

pub fn Clearing.is_overdue(self, settings: Settings) -> Bool {
  @run_ticks >= i128(@whole.blind_ticks) + settings.settle_ticks + settings.settle_timeout
}

// Whether this fits what the caller has seen. No reading comes with an abort, so a 0 stands for the
// one at which the feed was turned off.
pub spec fn Clearing.agrees_with(self, since: Aftermath, settings: Settings) -> Bool {
  @whole.blind_ticks == since.ticks_in_air >= 0
    and @whole.agrees_with([0], since.ticks_in_air, settings)
    and @wait.agrees_with([0] + since.readings, since.ticks_in_air, settings)
    and @run_ticks == since.run_ticks
}
