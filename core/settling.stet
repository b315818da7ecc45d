// Waits for the reading to come to rest after the feed is turned off.

import ./history { is_still }
import ./settings { Settings }
import ./target { rise }

pub type Settling {
  // How many more readings to ignore.
  pub readonly blind_ticks: Int,
  watched_ticks: Int = 0,
  // The last `still_ticks` readings all lie between `low` and `high`.
  pub readonly still_ticks: Int = 0,
  low: Int = 0,
  high: Int = 0,
}

// The first `lag` ticks don't count, or the first `least` if that's longer. The reading is
// perfectly still while a short pulse is in the air, and taking that for rest would send a second
// pulse after it.
pub fn Settling.new(lag: F64, least: Int = 0) -> Settling {
  Settling { blind_ticks: max(lag.ceil().to_int_clamped(), least) }
}

// Makes sure that the next `count` readings don't count either.
pub fn Settling.ignore_next(edit self, count: Int) { @blind_ticks = max(@blind_ticks, count) }

pub fn Settling.observe(edit self, reading: Int, settings: Settings) {
  if @blind_ticks > 0 {
    @blind_ticks -= 1
    return
  }

  @low = min(@low, reading)
  @high = max(@high, reading)
  if @still_ticks == 0 or rise(@low, @high) > settings.noise {
    @low = reading
    @high = reading
    @still_ticks = 0
  }

  @still_ticks += 1
  @watched_ticks += 1
}

pub fn Settling.has_settled(self, settings: Settings) -> Bool {
  @still_ticks >= settings.settle_ticks
}

pub fn Settling.is_overdue(self, settings: Settings) -> Bool {
  @watched_ticks >= i128(settings.settle_ticks) + settings.settle_timeout
}

// Whether a wait that ends as soon as it has settled fits the `quiet` readings.
pub spec fn Settling.agrees_with(self, quiet: [Int], in_air: Int, settings: Settings) -> Bool {
  @counts_agree_with(quiet, in_air, settings)
    // The count only started again because the reading moved.
    and (@still_ticks == @watched_ticks
      or not is_still(quiet, min(@still_ticks + settings.settle_ticks, @watched_ticks), settings))
}

// Whether the counts are borne out by the `quiet` readings, which begin with the one at which the
// feed was turned off. The next `in_air` of them are to be ignored.
pub spec fn Settling.counts_agree_with(
  self,
  quiet: [Int],
  in_air: Int,
  settings: Settings,
) -> Bool {
  first = quiet.size - @still_ticks
  max(@blind_ticks, 0) == max(in_air - (quiet.size - 1), 0)
    and @watched_ticks == max(quiet.size - 1 - in_air, 0)
    and min(@watched_ticks, 1) <= @still_ticks <= @watched_ticks < quiet.size
    and @high - @low <= settings.noise
    and (every i in first..quiet.size { @low <= quiet[i] <= @high })
    and (@still_ticks == 0 or any i in first..quiet.size { quiet[i] == @low })
    and (@still_ticks == 0 or any i in first..quiet.size { quiet[i] == @high })
}

// How long it is until the wait is overdue.
pub spec fn Settling.ticks_left(self, settings: Settings) -> Int {
  max(@blind_ticks, 0) + settings.settle_ticks + settings.settle_timeout - @watched_ticks
}
