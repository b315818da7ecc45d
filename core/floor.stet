// Tells shaking from flow by the floor, which is the lowest of the last `stall_ticks` readings.
// Product lifts the floor, but a scale that only shakes or sways keeps coming back to it.

import ./settings { Settings }
import ./target { rise }

data Low { tick: Size, reading: Int }

internal type Floor {
  ticks: Size = 0,
  // The recent readings that are lower than all those after them. The first is the floor, and the
  // last is the latest reading.
  lows: Deque<Low> = Deque(),
  // The floor's last new high. There's none until there have been `stall_ticks` readings.
  best: Low? = none,
}

internal fn Floor.new() -> Floor { Floor {} }

internal fn Floor.clear(edit self) {
  @ticks = 0
  @lows.clear()
  @best = none
}

internal fn Floor.observe(edit self, reading: Int, settings: Settings) {
  @ticks += 1
  while @lows.last() is some(low) and low.reading >= reading { @lows.pop_back() }
  if @lows.first() is some(low) and @is_old(low, settings) { @lows.pop_front() }
  @lows.push_back(Low { tick: @ticks, reading })
  if @ticks < settings.stall_ticks { return }

  floor = @lows[0].reading
  if @best is some(best) and rise(best.reading, floor) <= settings.noise { return }
  @best = Low { tick: @ticks, reading: floor }
}

// Whether the reading is back at a floor that has made no new high for `stall_ticks`.
internal fn Floor.is_stuck(self, settings: Settings) -> Bool {
  @best is some(best)
    and @is_old(best, settings)
    and @lows.first() is some(floor)
    and @lows.last() is some(latest)
    and rise(floor.reading, latest.reading) <= settings.noise
}

fn Floor.is_old(self, low: Low, settings: Settings) -> Bool {
  @ticks - low.tick >= settings.stall_ticks
}
