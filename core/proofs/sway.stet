// Why a reading that only repeats itself is sure to be taken for shaking.

part of stalls

// The floor's last high is above every floor before it, and within the noise of all since.
proof fn high_beats_earlier_floors(readings: [Int], count: Int, settings: Settings) {
  require settings.stall_ticks <= count <= readings.size

  spec high = last_high(readings, settings)
  claim floor_of(readings[..count], settings)
    <= floor_of(readings[..high], settings) + settings.noise
  claim if count < high {
    floor_of(readings[..count], settings) < floor_of(readings[..high], settings)
  }

  if count < readings.size {
    high_beats_earlier_floors(readings[..readings.size - 1], count, settings)
  }
}

proof fn floor_repeats(readings: [Int], first: Int, period: Int, settings: Settings) {
  require repeats(readings, first, period), readings.size >= first + period + settings.stall_ticks
  claim floor_of(readings, settings) <= floor_of(readings[..readings.size - period], settings)
}

proof fn last_period_has_lowest(readings: [Int], first: Int, period: Int, at: Int) {
  require repeats(readings, first, period),
    first <= at < readings.size,
    first + period <= readings.size
  decreases readings.size - at
  claim readings[at] >= lowest(readings, readings.size - period)

  if at + period < readings.size { last_period_has_lowest(readings, first, period, at + period) }
}

// Once the floor has been through a whole period it makes no new high.
proof fn no_late_high(readings: [Int], first: Int, period: Int, settings: Settings) {
  require repeats(readings, first, period)

  spec high = last_high(readings, settings)
  claim high < first + period + settings.stall_ticks

  if high >= first + period + settings.stall_ticks {
    // The floor was as high a period earlier, so this high can't have been new.
    floor_repeats(readings[..high], first, period, settings)
    high_beats_earlier_floors(readings, high - period, settings)
  }
}

// And in each period, the reading comes back to the floor.
proof fn repeats_are_shaking(readings: [Int], first: Int, period: Int, settings: Settings) {
  require repeats(readings, first, period)
  require readings.size >= first + 2 * period + 2 * settings.stall_ticks - 1
  claim has_shaken(readings, settings)

  bottom = lowest(readings, readings.size - period)
  prove every at in readings.size - period..readings.size {
    if readings[at] == bottom { is_shaking(readings[..at + 1], settings) }
  } by {
    no_late_high(readings[..at + 1], first, period, settings)
    prove every earlier in first..readings.size { readings[earlier] >= bottom } by {
      last_period_has_lowest(readings, first, period, earlier)
    }
  }
}
