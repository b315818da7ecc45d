// Times how long product takes to show in the reading. A run does that from its first reading, and
// again from each reading at which it turns the feed on.

import ./history { unseen_ticks_of }
import ./settings { Settings }
import ./target { rise }

internal type Arrival {
  // The reading at tick 0, and how many followed it before any product showed.
  from: Int,
  internal readonly unseen_ticks: Size = 0,
  internal readonly has_shown: Bool = false,
}

internal fn Arrival.new(from: Int) -> Arrival { Arrival { from } }

internal fn Arrival.observe(edit self, reading: Int, settings: Settings) {
  if rise(@from, reading) > settings.noise { @has_shown = true }
  if not @has_shown { @unseen_ticks += 1 }
}

// Whether all of the product could still have been falling at the latest reading.
internal fn Arrival.is_awaited(self, settings: Settings) -> Bool {
  not @has_shown and @is_within_stall_time(settings)
}

// Whether the reading rose soon enough for that to be what the feed sent.
internal fn Arrival.has_shown_in_time(self, settings: Settings) -> Bool {
  @has_shown and @is_within_stall_time(settings)
}

// This goes by the tick of the first rise, or of the latest reading if there's been none. No fall
// is longer than `stall_ticks`, so after that tick the hopper was dry, or the valve never opened.
fn Arrival.is_within_stall_time(self, settings: Settings) -> Bool {
  tick = if @has_shown { Int(@unseen_ticks) + 1 } else { @unseen_ticks }
  tick <= settings.stall_ticks
}

// Whether this fits the `readings` from its tick 0 on.
internal spec fn Arrival.agrees_with(self, readings: [Int], settings: Settings) -> Bool {
  readings.first() == @from
    and @unseen_ticks == unseen_ticks_of(readings, settings)
    and @has_shown == (@unseen_ticks < readings.size - 1)
    and (if @has_shown { readings[@unseen_ticks + 1] - @from > settings.noise })
}

// How much longer it can be awaited.
internal spec fn Arrival.ticks_left(self, settings: Settings) -> Int {
  if @has_shown { 0 } else { max(settings.stall_ticks - @unseen_ticks, 0) }
}
