// What the package has to be told about a machine and its sensor.

import ./target { Amount }

// A length of time, counted in readings.
pub type Ticks = Int where it >= 1

// The defaults suit a sensor that's read 10 to 100 times a second, and flickers by one either way.
pub data Settings {
  // How far apart two readings can be when nothing is moving.
  noise: Amount = 2,
  // The reading has settled once this many in a row are within `noise` of each other.
  settle_ticks: Ticks = 20,
  // The present flow is the mean over this many ticks. More is steadier, and slower to follow.
  flow_ticks: Ticks = 16,
}
