// What the package has to be told about a machine and its sensor.

import ./speed { Lag }
import ./target { Amount }

// A length of time, counted in readings.
pub type Ticks = Int where it >= 1

pub type SpeedRatio = F64 where 1.0 <= it <= speed.largest

// The defaults suit a sensor that's read 10 to 100 times a second, and flickers by one either way.
pub data Settings {
  // How far apart two readings can be when nothing is moving.
  noise: Amount = 2,
  // The reading has settled once this many in a row are within `noise` of each other. The count
  // starts again at a reading that breaks it. A run is lost if most of its fill is missing for as
  // long.
  settle_ticks: Ticks = 20,
  // The present flow is measured over this many ticks, or half the lag if that's longer.
  flow_ticks: Ticks = 16,
  // How long a command takes to show in the reading, until that's been learned. If it's too high, a
  // material's first run needs a top-up, and if it's too low, that run goes over.
  lag_guess: Lag = 30.0,
  // How many times the slow flow the fast one is, until that's been learned. Too high is safer.
  speed_ratio_guess: SpeedRatio = 30.0,
  // A run that's still short after this many pulses is classed as under.
  max_top_ups: Size = 8,
  longest_pulse: Ticks = 25,
  // A run is aborted if the feed is on for this long in all, and the reading doesn't rise by more
  // than `noise`. A reading that only shakes gets about twice as long. It has to be longer than the
  // lag, and is also how long a run waits for its product to show.
  stall_ticks: Ticks = 100,
  // A run is aborted if the reading is still moving this long after it could first have settled.
  settle_timeout: Ticks = 1000,
  // A run is disturbed if the reading drops from its peak by more than this plus twice the noise.
  // Raise it for a scale that rings, or that feels the force of the falling stream.
  rebound: Amount = 0,
  // If this is set, a run is disturbed if the reading rises by more in one tick.
  max_rise: Amount? = none,
}

// How far the reading can drop with nothing wrong.
internal fn Settings.allowed_drop(self) -> i128 { 2 * i128(@noise) + @rebound }
