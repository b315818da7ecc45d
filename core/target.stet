// What a run aims for, and how its result is classed.

// A distance between two readings.
pub type Amount = Int where it >= 0

// The reading to land on. Anything from `value - minus` to `value + plus`, inclusive, is good.
pub data Target { value: Int, minus: Amount, plus: Amount }

pub type Grade = under | good | over

pub fn Target.grade(self, reading: Int) -> Grade {
  claim (result == :under) == (reading < @value - @minus)
  claim (result == :over) == (reading > @value + @plus)

  error = rise(@value, reading)
  if error < -@minus { :under } else if error > @plus { :over } else { :good }
}

// How far the reading went up. It's exact for any two readings, which an Int wouldn't be.
pub fn rise(from: Int, to: Int) -> i128 {
  claim result == to - from

  i128(to) - from
}
