// Follows how much is on the scale, to tell when the container is gone.

import ./history { History }
import ./losses { is_lost, lacks, level_of }
import ./lows { Lows }
import ./settings { Settings }
import ./target { rise }

internal type Load {
  first: Int = 0,
  // These cover the last `settle_ticks` readings.
  lows: Lows = Lows.new(),
  // The highest that the reading has stayed at or above for that long, which a knock can't raise.
  internal readonly level: Int? = none,
  // How many readings in a row have lacked over a quarter of the fill.
  short_ticks: Size = 0,
}

internal fn Load.new() -> Load { Load {} }

internal fn Load.observe(edit self, reading: Int, settings: Settings, past: ProofOnly<History>) {
  spec readings = past.readings + [reading]

  proved require @agrees_with(past.readings, settings)
  claim @agrees_with(readings, settings)
  claim @is_gone(settings) == is_lost(readings, settings)

  if @lows.ticks == 0 { @first = reading }
  @lows.observe(reading, settings.settle_ticks)
  if @lows.ticks < settings.settle_ticks { return }

  held = @lows.lowest() else never
  @level = max(@level else held.reading, held.reading)
  @short_ticks = if @lacks(reading, 4, settings) { @short_ticks + 1 } else { 0 }
}

// Product goes on piling up on the bare scale, so getting back to half doesn't show that the
// container is there.
internal fn Load.is_gone(self, settings: Settings) -> Bool {
  @short_ticks >= settings.settle_ticks
    and @lows.lowest() is some(low)
    and @lacks(low.reading, 2, settings)
}

fn Load.lacks(self, reading: Int, parts: u8, settings: Settings) -> Bool {
  level = @level else return false
  drop = rise(reading, level)
  drop * parts > rise(@first, level) and drop > settings.allowed_drop()
}

// Whether this is the load that these `readings` show.
internal spec fn Load.agrees_with(self, readings: [Int], settings: Settings) -> Bool {
  opaque

  short_from = readings.size - @short_ticks
  @lows.agrees_with(readings, settings.settle_ticks)
    and (readings.size == 0 or @first == readings[0])
    and match @level {
      none => readings.size < settings.settle_ticks and @short_ticks == 0
      some(level) => level == level_of(readings, settings)
        and settings.settle_ticks <= short_from <= readings.size
        and not lacks(readings, readings[short_from - 1], 4, settings)
        and every at in short_from..readings.size { lacks(readings, readings[at], 4, settings) }
    }
}
