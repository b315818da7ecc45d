// Measures the present flow from the latest readings.

import ./settings { Ticks }
import ./target { rise }

pub type FlowMeter { window: Ticks, readings: Deque<Int> }

pub fn FlowMeter.new(window: Ticks) -> FlowMeter { FlowMeter { window, readings: Deque() } }

// Takes the next reading, and returns the rise per tick over the window, or over as much of it as
// there has been.
pub fn FlowMeter.measure(edit self, reading: Int) -> F64 {
  if @readings.size > @window { @readings.pop_front() }
  @readings.push_back(reading)
  if @readings.size == 1 { return 0.0 }

  // This is the least-squares slope, which flicker upsets less than a slope between the two ends.
  count = F64(@readings.size)
  middle = (count - 1.0) / 2.0
  var moment = 0.0
  for tick, past in @readings { moment += (F64(tick) - middle) * F64(rise(reading, past)) }
  12.0 * moment / (count * (count * count - 1.0))
}

// The most that one `jump` in the reading adds to the measured flow. A least-squares slope weighs
// each tick's rise by a parabola that peaks midway through the window, at 1.5 times its mean.
internal fn most_flow_from_jump(jump: F64, window: Int) -> F64 { 1.5 * jump / F64(window) }
