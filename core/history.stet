// What a caller has seen of a run: the readings that it gave, and the answers that it got. This is
// only for claims, so it's never built, and it shares nothing with the code that it judges.

import ./run { Drive }

pub spec data History {
  // The readings that were answered with `:off`, since the feed was last on.
  quiet: List<Int> = [],
  // How many answers in a row have kept the feed on.
  ticks_on: Int = 0,
  // How many times the feed has come on after an `:off`.
  pulses: Int = 0,
}

// The history once `reading` has been answered with `drive`.
pub spec fn History.after(self, reading: Int, drive: Drive) -> History {
  if drive == :off {
    return History { ..self, quiet: @quiet + [reading], ticks_on: 0 }
  }

  pulses = if @quiet.size > 0 { @pulses + 1 } else { @pulses }
  History { quiet: [], ticks_on: @ticks_on + 1, pulses }
}
