fn flows(readings: [Int], window: Ticks) -> List<F64> {
  var meter = FlowMeter.new(window)
  readings.map(reading => meter.measure(reading))
}

test "the flow follows a change within one window" {
  expect flows([0, 10, 20, 21, 22, 23], 2) == [0.0, 10.0, 10.0, 5.5, 1.0, 1.0]
}

test "a flow of less than one a tick is measured" { expect flows([0, 0, 0, 1, 1], 4).last() == 0.3 }

test "huge readings lose no precision" {
  top = Int.max_value()
  expect flows([top - 6, top - 3, top], 2).last() == 3.0
}

test "a jump adds no more to the flow than its bound, and nearly that much" {
  window = each(16, 17, 50)
  readings = List.filled(window + 1, 0) + List.filled(window + 1, 100)
  highest = flows(readings, window).max() else never
  bound = most_flow_from_jump(100.0, window)
  expect 0.9 * bound < highest <= bound
}
