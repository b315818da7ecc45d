// Waits for the reading to come to rest after the feed is turned off.

import ./settings { Settings }
import ./target { rise }

pub type Settling {
  // How many more readings to ignore.
  blind_ticks: Int,
  watched_ticks: Int = 0,
  // The last `still_ticks` readings all lie between `low` and `high`.
  still_ticks: Int = 0,
  low: Int = 0,
  high: Int = 0,
}

// The first `lag` ticks don't count. The reading is perfectly still while a short pulse is in the
// air, and taking that for rest would send a second pulse after it.
pub fn Settling.new(lag: F64) -> Settling { Settling { blind_ticks: lag.ceil().to_int_clamped() } }

pub fn Settling.observe(edit self, reading: Int, settings: Settings) {
  if @blind_ticks > 0 {
    @blind_ticks -= 1
    return
  }

  @low = min(@low, reading)
  @high = max(@high, reading)
  if @still_ticks == 0 or rise(@low, @high) > settings.noise {
    @low = reading
    @high = reading
    @still_ticks = 0
  }

  @still_ticks += 1
  @watched_ticks += 1
}

pub fn Settling.has_settled(self, settings: Settings) -> Bool {
  @still_ticks >= settings.settle_ticks
}

pub fn Settling.is_overdue(self, settings: Settings) -> Bool {
  @watched_ticks >= i128(settings.settle_ticks) + settings.settle_timeout
}

// Whether the count is borne out by the `quiet` readings, which begin with the one at which the
// feed was turned off.
pub spec fn Settling.agrees_with(self, quiet: [Int], settings: Settings) -> Bool {
  0 <= @still_ticks < quiet.size
    and (@blind_ticks <= 0 or @still_ticks == 0)
    and @high - @low <= settings.noise
    and every i in quiet.size - @still_ticks..quiet.size { @low <= quiet[i] <= @high }
}
