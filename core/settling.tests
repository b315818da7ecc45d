const brief = Settings { noise: 2, settle_ticks: 4 }

// The position of the first reading that counts as settled.
fn settles_at(readings: [Int], lag: F64 = 0.0) -> Int? {
  var settling = Settling.new(lag)
  for at, reading in readings {
    settling.observe(reading, brief)
    if settling.has_settled(brief) { return at }
  }

  none
}

test "flicker within the noise counts as rest" { expect settles_at([50, 52, 51, 50, 52]) == 3 }

test "a movement starts the count toward settling again" {
  expect settles_at([50, 50, 50, 53, 53, 53, 53]) == 6
}

test "a creep isn't rest, though each step of it is within the noise" {
  expect settles_at(List.filled_by(100, tick => tick)) is none
}

test "stillness doesn't count while material may be in the air" {
  expect settles_at([50, 50, 50, 50, 50, 60, 60, 60, 60], 4.5) == 8
}

test "a swing between the ends of an Int isn't rest" {
  expect settles_at([Int.min_value(), Int.max_value(), Int.min_value(), Int.max_value()]) is none
}

test "stillness that begins partway through a count can take longer to be seen" {
  expect settles_at([48, 50, 50, 51, 51, 51, 51]) == 6
}
