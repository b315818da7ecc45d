// Tells shaking from flow by the floor, which is the lowest of the last `stall_ticks` readings.
// Product lifts the floor, but a scale that only shakes or sways keeps coming back to it.

import ./lows { Low, Lows }
import ./proofs/countdown { Countdown }
import ./settings { Settings }
import ./stalls { floor_of, is_shaking, last_high }
import ./target { rise }

internal type Floor {
  lows: Lows = Lows.new(),
  // The floor's last new high. There's none until there have been `stall_ticks` readings.
  best: Low? = none,
}

internal fn Floor.new() -> Floor { Floor {} }

internal fn Floor.clear(edit self) {
  @lows.clear()
  @best = none
}

internal fn Floor.observe(edit self, reading: Int, settings: Settings) {
  spec readings = old @lows.seen + [reading]
  spec was_right = (old self).agrees_with(old @lows.seen, settings)

  claim if was_right { @agrees_with(readings, settings) }
  claim if was_right and not is_shaking(readings, settings) {
    @countdown(settings).is_below((old self).countdown(settings))
  }

  @lows.observe(reading, settings.stall_ticks)
  if @lows.ticks < settings.stall_ticks { return }

  floor = @lows.lowest() else never
  if @best is some(best) and rise(best.reading, floor.reading) <= settings.noise { return }
  @best = Low { tick: @lows.ticks, reading: floor.reading }
}

// Whether the reading is back at a floor that has made no new high for `stall_ticks`.
internal fn Floor.is_stuck(self, settings: Settings) -> Bool {
  claim if @agrees_with(@lows.seen, settings) { result == is_shaking(@lows.seen, settings) }

  @best is some(best)
    and @lows.ticks - best.tick >= settings.stall_ticks
    and @lows.lowest() is some(floor)
    and @lows.latest() is some(latest)
    and rise(floor.reading, latest.reading) <= settings.noise
}

// Whether this is the floor of just these `readings`.
internal spec fn Floor.agrees_with(self, readings: [Int], settings: Settings) -> Bool {
  high = last_high(readings, settings)
  @lows.agrees_with(readings, settings.stall_ticks) and match @best {
    none => readings.size < settings.stall_ticks
    some(best) => readings.size >= settings.stall_ticks
      and best.tick == high
      and best.reading == floor_of(readings[..high], settings)
  }
}

// Until the floor is stuck, each reading either lifts it or makes it older.
internal spec fn Floor.countdown(self, settings: Settings) -> Countdown {
  // The reading at this tick is `stall_ticks` old. It's negative until there have been that many.
  old_tick = @lows.ticks - settings.stall_ticks
  best = @best else return Countdown { until_first_floor: max(-old_tick, 0) }
  floor = @lows.lowest() else return Countdown {}
  Countdown {
    high_room: Int.max_value() - best.reading,
    until_high_is_old: max(best.tick - old_tick, 0),
    floor_room: Int.max_value() - floor.reading,
    until_floor_is_old: max(floor.tick - old_tick, 0),
  }
}
