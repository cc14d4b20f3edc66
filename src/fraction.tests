type Small = Int where -1000 <= it <= 1000
type Positive = Int where 1 <= it <= 1000

fn over(top: Int, bottom: Int) -> Fraction {
  Fraction.from_integer(Integer.from_int(top)).scaled(1, bottom)
}

test "three thirds are exactly one" {
  expect sum([over(1, 3), over(1, 3), over(1, 3)]) == over(1, 1)
  expect over(3, 3).is_integer() and not over(1, 3).is_integer()
}

test "equal values are equal fractions" (top: Small, bottom: Positive, factor: Positive) {
  expect over(top * factor, bottom * factor) == over(top, bottom)
  expect over(top, bottom).plus(over(-top, bottom)) == Fraction.zero()
}

test "numbers can outgrow a machine word" {
  most = Int.max_value()
  expect over(most, 7).scaled(most, 1).scaled(7, most) == over(most, 1)
}

test "a tie goes the way that the rounding says" {
  expect over(5, 2).rounded(:half_up).to_int() == 3
  expect over(5, 2).rounded(:half_even).to_int() == 2
  expect over(7, 2).rounded(:half_even).to_int() == 4
  expect over(29, 10).rounded(:down).to_int() == 2
}
