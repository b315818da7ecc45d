const brief = Settings { noise: 2, stall_ticks: 3 }

fn arrival_of(readings: [Int]) -> Arrival {
  var arrival = Arrival.new(readings[0])
  for reading in readings[1..] { arrival.observe(reading, brief) }
  arrival
}

test "product is awaited through the last tick of the stall time, and no longer" {
  expect arrival_of([0, 0, 1, 2]).is_awaited(brief)
  expect not arrival_of([0, 0, 1, 2, 2]).is_awaited(brief)
  expect not arrival_of([0, 3]).is_awaited(brief)
}

test "a rise is in time at the last tick of the stall time, and no later" {
  expect arrival_of([0, 0, 0, 3, 3, 3]).has_shown_in_time(brief)
  expect not arrival_of([0, 0, 0, 0, 3]).has_shown_in_time(brief)
  expect not arrival_of([0, 0]).has_shown_in_time(brief)
}
