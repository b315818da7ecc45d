// Measures the present flow from the latest readings.

import ./settings { Ticks }
import ./target { rise }

pub type FlowMeter { window: Ticks, readings: Deque<Int> }

pub fn FlowMeter.new(window: Ticks) -> FlowMeter { FlowMeter { window, readings: Deque() } }

// Takes the next reading, and returns the mean rise per tick over the window, or over as much of it
// as there has been.
pub fn FlowMeter.measure(edit self, reading: Int) -> F64 {
  ticks = @readings.size
  flow = if @readings.first() is some(oldest) {
    F64(rise(oldest, reading)) / F64(ticks)
  } else {
    0.0
  }

  if ticks == @window { @readings.pop_front() }
  @readings.push_back(reading)
  flow
}
