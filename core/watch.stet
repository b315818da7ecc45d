// Watches a run's readings for signs that something is wrong.

import ./floor { Floor }
import ./history { History }
import ./settings { Settings }
import ./target { rise }

internal type Watch {
  previous: Int,
  peak: Int,
  // The reading at the last sign of progress, and how long the feed has been on since.
  mark: Int,
  fruitless_ticks: Int = 0,
  // The lowest reading since one was last within the noise of the mark.
  trough: Int,
  // This covers the readings since the last new peak, or since the feed was last off.
  floor: Floor,
}

internal fn Watch.new(first: Int) -> Watch {
  Watch { previous: first, peak: first, mark: first, trough: first, floor: Floor.new() }
}

// Whether the feed alone can't explain the next reading. A knock shows as a fall, if only on its
// way back, but something that's left on the scale shows just as a jump.
internal fn Watch.is_disturbance(self, reading: Int, settings: Settings) -> Bool {
  has_fallen = rise(reading, @peak) > 2 * i128(settings.noise) + settings.rebound
  has_jumped = settings.max_rise is some(most) and rise(@previous, reading) > most
  has_fallen or has_jumped
}

internal fn Watch.observe(edit self, reading: Int, was_feeding: Bool, settings: Settings) {
  if was_feeding and reading <= @peak { @floor.observe(reading, settings) } else { @floor.clear() }
  @previous = reading
  @peak = max(@peak, reading)

  // The mark may be a knock, or include the stream's force, so a climb that's below it is progress
  // too. Bouncing straight back to it isn't.
  @trough = if rise(reading, @mark) > settings.noise { min(@trough, reading) } else { reading }
  if rise(min(@mark, @trough), reading) > settings.noise {
    @mark = reading
    @trough = reading
    @fruitless_ticks = 0
  } else if was_feeding {
    @fruitless_ticks += 1
  } else {
    // A top-up's progress counts from where the reading came to rest.
    @mark = min(@mark, reading)
  }
}

internal fn Watch.has_stalled(self, settings: Settings) -> Bool {
  @fruitless_ticks >= settings.stall_ticks or @floor.is_stuck(settings)
}

internal spec fn Watch.agrees_with(self, history: History) -> Bool {
  readings = history.readings
  readings.last() == @previous
    and readings.has(@peak)
    and every reading in readings { reading <= @peak }
}
