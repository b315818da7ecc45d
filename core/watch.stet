// Watches a run's readings for signs that something is wrong.

import ./settings { Settings }
import ./target { rise }

internal type Watch {
  previous: Int,
  peak: Int,
  // The reading at the last sign of progress, and how long the feed has been on since.
  mark: Int,
  fruitless_ticks: Int = 0,
}

internal fn Watch.new(first: Int) -> Watch { Watch { previous: first, peak: first, mark: first } }

// Whether the feed alone can't explain the next reading. A knock shows as a fall, if only on its
// way back, but something that's left on the scale shows just as a jump.
internal fn Watch.is_disturbance(self, reading: Int, settings: Settings) -> Bool {
  has_fallen = rise(reading, @peak) > 2 * i128(settings.noise) + settings.rebound
  has_jumped = settings.max_rise is some(most) and rise(@previous, reading) > most
  has_fallen or has_jumped
}

internal fn Watch.observe(edit self, reading: Int, was_feeding: Bool, settings: Settings) {
  @previous = reading
  @peak = max(@peak, reading)
  if rise(@mark, reading) > settings.noise {
    @mark = reading
    @fruitless_ticks = 0
  } else if was_feeding {
    @fruitless_ticks += 1
  } else {
    // Otherwise top-ups would have to climb back to the height of a knock to show progress.
    @mark = min(@mark, reading)
  }
}

internal fn Watch.has_stalled(self, settings: Settings) -> Bool {
  @fruitless_ticks >= settings.stall_ticks
}
