// Watches a run's readings for signs that something is wrong.

import ./floor { Floor }
import ./history { History }
import ./proofs/countdown { Countdown }
import ./settings { Settings }
import ./stalls { is_fruitless, is_rise }
import ./target { rise }

spec data Position { at: Int }

internal type Watch {
  previous: Int,
  peak: Int,
  // The reading at the last sign of progress, and how long the feed has been on since.
  mark: Int,
  fruitless_ticks: Int = 0,
  // The lowest reading since one was last within the noise of the mark.
  trough: Int,
  // This covers the readings since the last new peak, or since the feed was last off.
  floor: Floor,
  // The position of the reading at the last sign of progress.
  marked: ProofOnly<Position> = proof_only(Position { at: 0 }),
}

internal fn Watch.new(first: Int) -> Watch {
  Watch { previous: first, peak: first, mark: first, trough: first, floor: Floor.new() }
}

// Whether the feed alone can't explain the next reading. A knock shows as a drop, if only on its
// way back, but something that's left on the scale shows just as a jump.
internal fn Watch.is_disturbance(self, reading: Int, settings: Settings) -> Bool {
  has_dropped = rise(reading, @peak) > settings.allowed_drop()
  has_jumped = settings.max_rise is some(most) and rise(@previous, reading) > most
  has_dropped or has_jumped
}

internal fn Watch.observe(
  edit self,
  reading: Int,
  was_feeding: Bool,
  settings: Settings,
  past: ProofOnly<History>,
) {
  proved require @agrees_with(past, settings), was_feeding == (past.ticks_on > 0)
  proved require if was_feeding { @fruitless_ticks < settings.stall_ticks }
  claim @agrees_with(past.with_reading(reading), settings)
  claim if was_feeding and not @has_stalled(settings) {
    @countdown(settings).is_below((old self).countdown(settings))
  }

  if was_feeding and reading <= @peak { @floor.observe(reading, settings) } else { @floor.clear() }
  @previous = reading
  @peak = max(@peak, reading)

  // The mark may be a knock, or include the stream's force, so a climb that's below it is progress
  // too. Bouncing straight back to it isn't.
  @trough = if rise(reading, @mark) > settings.noise { min(@trough, reading) } else { reading }
  if rise(min(@mark, @trough), reading) > settings.noise {
    @mark = reading
    @trough = reading
    @fruitless_ticks = 0
    @marked = proof_only(Position { at: past.readings.size })
  } else if was_feeding {
    @fruitless_ticks += 1
  } else {
    // A top-up's progress counts from where the reading came to rest.
    @mark = min(@mark, reading)
  }
}

internal fn Watch.has_stalled(self, settings: Settings) -> Bool {
  @fruitless_ticks >= settings.stall_ticks or @floor.is_stuck(settings)
}

// Whether the watch's state fits the run's readings.
internal spec fn Watch.agrees_with(self, history: History, settings: Settings) -> Bool {
  readings = history.readings
  readings.last() == @previous
    and readings.has(@peak)
    and (every reading in readings { reading <= @peak })
    and @floor.agrees_with(history.lull, settings)
    and 0 <= @marked.at < readings.size == history.feed_times.size
    and @fruitless_ticks == history.feed_time() - history.feed_times[@marked.at]
    and 0 <= @fruitless_ticks <= settings.stall_ticks
    and @marks_only_progress(history, settings)
    and @misses_no_progress(readings, settings)
}

// The last sign of progress was a real rise, and the next one will be too.
spec fn Watch.marks_only_progress(self, history: History, settings: Settings) -> Bool {
  History { readings, feed_times, .. } = history
  0 <= @marked.at < readings.size == feed_times.size
    and (if @marked.at == 0 { feed_times[0] == 0 } else { is_rise(history, @marked.at, settings) })
    and @previous - min(@mark, @trough) <= settings.noise
    and (any at in @marked.at..readings.size {
      readings[at] == @mark and feed_times[at] >= feed_times[@marked.at]
    })
    and (any at in @marked.at..readings.size {
      readings[at] == @trough and feed_times[at] >= feed_times[@marked.at]
    })
}

// Each rise since the mark has been a bounce, which came back to within the noise of it.
spec fn Watch.misses_no_progress(self, readings: [Int], settings: Settings) -> Bool {
  level = @mark - settings.noise
  0 <= @marked.at < readings.size
    and @mark <= readings[@marked.at]
    and is_fruitless(readings, @marked.at, settings)
    and every low in @marked.at..readings.size {
      (@trough <= readings[low] or any at in low..readings.size { readings[at] >= level })
        and every high in low..readings.size {
          readings[high] - readings[low] <= settings.noise
            or any at in low..=high { readings[at] >= level }
        }
    }
}

internal spec fn Watch.countdown(self, settings: Settings) -> Countdown {
  Countdown { ..@floor.countdown(settings), peak_room: Int.max_value() - @peak }
}
