// How a run was fed before its first stop.

import ./arrival { Arrival }
import ./settings { Settings }
import ./speed { Leg }

internal data Legs {
  fast: Leg = Leg {},
  // The first part of `slow`, in which the fast flow died away.
  handover: Leg = Leg {},
  slow: Leg = Leg {},
  // This counts from the run's first reading.
  arrival: Arrival = Arrival.new(0),
  // How long the first leg had been fed when the target was last lowered, if it has been.
  lowered_at: Size? = none,
}

internal fn Legs.was_fed(self) -> Bool { @fast.ticks > 0 or @slow.ticks > 0 }

// The first leg is the fast one, unless that was skipped.
internal fn Legs.first_leg_ticks(self) -> Size {
  if @fast.ticks > 0 { @fast.ticks } else { @slow.ticks }
}

// Whether the fast leg had barely begun to land when it ended, if it had at all.
internal fn Legs.is_fast_rough(self, settings: Settings) -> Bool {
  @fast.ticks < i128(@arrival.unseen_ticks) + settings.flow_ticks
}
