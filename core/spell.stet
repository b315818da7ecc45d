// Watches for the first product of one spell of feed, which is a run's fast and slow phases
// together, or one pulse.

import ./history { delay_of }
import ./settings { Settings }
import ./target { rise }

internal type Spell {
  // The reading at which the feed came on, and how many followed it before any product showed.
  from: Int,
  internal readonly delay: Size = 0,
  has_shown: Bool = false,
}

internal fn Spell.new(from: Int) -> Spell { Spell { from } }

internal fn Spell.observe(edit self, reading: Int, settings: Settings) {
  if rise(@from, reading) > settings.noise { @has_shown = true }
  if not @has_shown { @delay += 1 }
}

// Whether all of its product could still be falling. No fall is longer than `stall_ticks`, so after
// that the hopper was dry, or the valve never opened.
internal fn Spell.is_awaited(self, settings: Settings) -> Bool {
  not @has_shown and @delay <= settings.stall_ticks
}

// Whether a spell with this `delay` showed nothing within `stall_ticks` of the feed coming on. Its
// first rise comes one reading after the delay.
internal fn is_too_late(delay: Int, settings: Settings) -> Bool { delay >= settings.stall_ticks }

// Whether this fits the `readings` since the feed came on.
internal spec fn Spell.agrees_with(self, readings: [Int], settings: Settings) -> Bool {
  readings.first() == @from
    and @delay == delay_of(readings, settings)
    and @has_shown == (@delay < readings.size - 1)
    and (if @has_shown { readings[@delay + 1] - @from > settings.noise })
}

// How much longer it can be awaited.
internal spec fn Spell.ticks_left(self, settings: Settings) -> Int {
  if @has_shown { 0 } else { max(settings.stall_ticks - @delay, 0) }
}
