// Watches a run's readings for signs that something is wrong.

import ./settings { Settings }
import ./target { rise }

internal type Watch {
  // The reading at the last sign of progress, and how long the feed has been on since.
  mark: Int,
  fruitless_ticks: Int = 0,
}

internal fn Watch.new(first: Int) -> Watch { Watch { mark: first } }

internal fn Watch.observe(edit self, reading: Int, was_feeding: Bool, settings: Settings) {
  if rise(@mark, reading) > settings.noise {
    @mark = reading
    @fruitless_ticks = 0
  } else if was_feeding {
    @fruitless_ticks += 1
  } else {
    // Otherwise top-ups would have to climb back to the height of a knock to show progress.
    @mark = min(@mark, reading)
  }
}

internal fn Watch.has_stalled(self, settings: Settings) -> Bool {
  @fruitless_ticks >= settings.stall_ticks
}
