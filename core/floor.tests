const brief = Settings { noise: 2, stall_ticks: 3 }

// The position of the first reading at which the floor is stuck.
fn sticks_at(readings: [Int]) -> Int? {
  var floor = Floor.new()
  for at, reading in readings {
    floor.observe(reading, brief)
    if floor.is_stuck(brief) { return at }
  }

  none
}

test "a shake takes stall_ticks to show its floor, and as long again to fail to lift it" {
  expect sticks_at([9, 0, 9, 0, 9, 0]) == 5
}

test "a floor that creeps up within the noise is stuck" {
  expect sticks_at([9, 0, 9, 1, 9, 2]) == 5
}

test "shaking that rides on a flow lifts the floor" {
  expect sticks_at([9, 0, 12, 3, 15, 6, 18, 9, 21, 12]) is none
}

test "a climb isn't stuck, however far it is below an earlier floor" {
  expect sticks_at([90, 93, 96, 99, 0, 3, 6, 9, 12, 15]) is none
}
