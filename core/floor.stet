// Tells shaking from flow by the floor, which is the lowest of the last `stall_ticks` readings.
// Product lifts the floor, but a scale that only shakes or sways keeps coming back to it.

import ./proofs/countdown { Countdown }
import ./settings { Settings }
import ./stalls { floor_of, is_shaking, last_high }
import ./target { rise }

data Low { tick: Size, reading: Int }

internal type Floor {
  ticks: Size = 0,
  // The recent readings that are lower than all those after them. The first is the floor, and the
  // last is the latest reading.
  lows: Deque<Low> = Deque(),
  // The floor's last new high. There's none until there have been `stall_ticks` readings.
  best: Low? = none,
  // Every reading since it was last cleared.
  seen: ProofOnly<List<Int>> = proof_only([]),
}

internal fn Floor.new() -> Floor { Floor {} }

internal fn Floor.clear(edit self) {
  @ticks = 0
  @lows.clear()
  @best = none
  @seen = proof_only([])
}

internal fn Floor.observe(edit self, reading: Int, settings: Settings) {
  spec readings = old @seen + [reading]
  spec was_right = (old self).agrees_with(old @seen, settings)

  claim if was_right { @agrees_with(readings, settings) }
  claim if was_right and not is_shaking(readings, settings) {
    @countdown(settings).is_below((old self).countdown(settings))
  }

  @seen = proof_only(readings)
  @ticks += 1
  while @lows.last() is some(low) and low.reading >= reading {
    invariant @lows.size <= (old @lows).size
    invariant every k in 0..@lows.size { @lows[k] == (old @lows)[k] }
    invariant @lows.size == (old @lows).size or (old @lows)[@lows.size].reading >= reading

    @lows.pop_back()
  }

  if @lows.first() is some(low) and @is_old(low, settings) { @lows.pop_front() }
  @lows.push_back(Low { tick: @ticks, reading })
  prove if was_right { @has_lows_of(readings, settings) }
  if @ticks < settings.stall_ticks { return }

  floor = @lows[0].reading
  if @best is some(best) and rise(best.reading, floor) <= settings.noise { return }
  @best = Low { tick: @ticks, reading: floor }
}

// Whether the reading is back at a floor that has made no new high for `stall_ticks`.
internal fn Floor.is_stuck(self, settings: Settings) -> Bool {
  claim if @agrees_with(@seen, settings) { result == is_shaking(@seen, settings) }

  @best is some(best)
    and @is_old(best, settings)
    and @lows.first() is some(floor)
    and @lows.last() is some(latest)
    and rise(floor.reading, latest.reading) <= settings.noise
}

fn Floor.is_old(self, low: Low, settings: Settings) -> Bool {
  @ticks - low.tick >= settings.stall_ticks
}

// Whether this is the floor of just these `readings`.
internal spec fn Floor.agrees_with(self, readings: [Int], settings: Settings) -> Bool {
  high = last_high(readings, settings)
  @seen == readings
    and @ticks == readings.size
    and @has_lows_of(readings, settings)
    and match @best {
      none => readings.size < settings.stall_ticks
      some(best) => readings.size >= settings.stall_ticks
        and best.tick == high
        and best.reading == floor_of(readings[..high], settings)
    }
}

spec fn Floor.has_lows_of(self, readings: [Int], settings: Settings) -> Bool {
  first = max(readings.size - settings.stall_ticks, 0)
  (@lows.last()?.tick else 0) == readings.size and every k in 0..@lows.size {
    low = @lows[k]
    from = if k == 0 { first } else { @lows[k - 1].tick }
    first <= from < low.tick <= readings.size
      and readings[low.tick - 1] == low.reading
      and (every earlier in 0..k { @lows[earlier].reading < low.reading })
      and every at in from..readings.size { low.reading <= readings[at] }
  }
}

// Until the floor is stuck, each reading either lifts it or makes it older.
internal spec fn Floor.countdown(self, settings: Settings) -> Countdown {
  spell = settings.stall_ticks - @ticks
  best = @best else return Countdown { until_first_floor: max(spell, 0) }
  floor = @lows.first() else return Countdown {}
  Countdown {
    high_room: Int.max_value() - best.reading,
    until_high_is_old: max(best.tick + spell, 0),
    floor_room: Int.max_value() - floor.reading,
    until_floor_is_old: max(floor.tick + spell, 0),
  }
}
