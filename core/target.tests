test "both ends of the tolerance are good" {
  target = Target { value: 100, minus: 2, plus: 5 }
  expect target.grade(97) == :under
  expect target.grade(each(98..=105)) == :good
  expect target.grade(106) == :over
}

test "with no tolerance, only the target is good" {
  target = Target { value: -7, minus: 0, plus: 0 }
  expect [-8, -7, -6].map(reading => target.grade(reading)) == [:under, :good, :over]
}

test "a tolerance may reach past the ends of an Int" {
  highest = Target { value: Int.max_value(), minus: 1, plus: Int.max_value() }
  expect highest.grade(Int.max_value()) == :good
  expect highest.grade(Int.min_value()) == :under

  lowest = Target { value: Int.min_value(), minus: Int.max_value(), plus: 1 }
  expect lowest.grade(Int.min_value()) == :good
  expect lowest.grade(Int.max_value()) == :over
}
