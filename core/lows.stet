// Keeps track of the lowest of the last `span` readings, without searching them at each tick.

import ./settings { Ticks }

internal data Low { tick: Size, reading: Int }

internal type Lows {
  // How many readings there have been.
  internal readonly ticks: Size = 0,
  // The recent readings that are lower than all those after them. The first is the lowest, and the
  // last is the latest reading.
  lows: Deque<Low> = Deque(),
  // Every reading since it was last cleared.
  internal readonly seen: ProofOnly<List<Int>> = proof_only([]),
}

internal fn Lows.new() -> Lows { Lows {} }

internal fn Lows.clear(edit self) {
  @ticks = 0
  @lows.clear()
  @seen = proof_only([])
}

internal fn Lows.observe(edit self, reading: Int, span: Ticks) {
  spec readings = old @seen + [reading]
  spec was_right = (old self).agrees_with(old @seen, span)

  claim @ticks == old @ticks + 1 and @latest() == Low { tick: @ticks, reading }
  claim if was_right { @agrees_with(readings, span) }

  @ticks += 1
  while @lows.last() is some(low) and low.reading >= reading {
    invariant @lows.size <= (old @lows).size
    invariant every k in 0..@lows.size { @lows[k] == (old @lows)[k] }
    invariant @lows.size == (old @lows).size or (old @lows)[@lows.size].reading >= reading

    @lows.pop_back()
  }

  spec kept_to = @lows.last()?.tick else max(@seen.size - span, 0)
  prove if was_right {
    every at in kept_to..readings.size { reading <= readings[at] }
  }

  prove if was_right {
    every k in 0..@lows.size { @lows[k].reading < reading }
  }

  if @lows.first() is some(low) and @ticks - low.tick >= span { @lows.pop_front() }
  spec kept = @lows
  spec shift = if kept.size > 0 and kept[0] != (old @lows)[0] { 1 } else { 0 }
  @lows.push_back(Low { tick: @ticks, reading })
  prove if was_right {
    every k in 0..kept.size { @lows[k] == (old @lows)[k + shift] }
  }

  @seen = proof_only(readings)
}

internal fn Lows.lowest(self) -> Low? { @lows.first() }

internal fn Lows.latest(self) -> Low? { @lows.last() }

// Whether these are the lows of just these `readings`.
internal spec fn Lows.agrees_with(self, readings: [Int], span: Int) -> Bool {
  first = max(readings.size - span, 0)
  @seen == readings
    and @ticks == readings.size
    and (@lows.last()?.tick else 0) == readings.size
    and every k in 0..@lows.size {
      low = @lows[k]
      from = if k == 0 { first } else { @lows[k - 1].tick }
      first <= from < low.tick <= readings.size
        and readings[low.tick - 1] == low.reading
        and (every earlier in 0..k { @lows[earlier].reading < low.reading })
        and every at in from..readings.size { low.reading <= readings[at] }
    }
}
