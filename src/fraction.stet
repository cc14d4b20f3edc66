// Exact fractions of any size.
import big { Integer }

pub type Fraction { pub readonly numerator: Integer, pub readonly denominator: Integer }
  claim @denominator.value() > 0

// The numerator and the denominator as plain numbers, for claims.
pub spec fn Fraction.top(self) -> Int { @numerator.value() }
pub spec fn Fraction.bottom(self) -> Int { @denominator.value() }

// Whether this fraction has the value `top / bottom`.
pub spec fn Fraction.equals(self, top: Int, bottom: Int) -> Bool {
  @top() * bottom == top * @bottom()
}

pub fn Fraction.from_integer(n: Integer) -> Fraction {
  claim result.top() == n.value() and result.bottom() == 1

  Fraction { numerator: n, denominator: Integer.from_int(1) }
}

pub fn Fraction.zero() -> Fraction { Fraction.from_integer(Integer.from_int(0)) }

// Every fraction is kept in lowest terms, so that `==` compares values.
fn reduced(top: Integer, bottom: Integer) -> Fraction {
  proved require bottom.value() > 0
  claim result.equals(top.value(), bottom.value())

  common = top.magnitude.gcd(bottom.magnitude).to_integer()
  Fraction { numerator: without_factor(top, common), denominator: without_factor(bottom, common) }
}

fn without_factor(n: Integer, factor: Integer) -> Integer {
  claim result.value() * factor.value() == n.value() and factor.value() != 0

  division = n.div_rem_floor(factor) else panic("a common divisor isn't zero")
  if not division.remainder.is_zero() { panic("a common divisor leaves no remainder") }
  division.quotient
}

pub fn Fraction.plus(self, other: Fraction) -> Fraction {
  claim result.equals(@top() * other.bottom() + other.top() * @bottom(), @bottom() * other.bottom())

  reduced(
    @numerator.mul(other.denominator).add(other.numerator.mul(@denominator)),
    @denominator.mul(other.denominator),
  )
}

pub fn Fraction.minus(self, other: Fraction) -> Fraction {
  claim result.equals(@top() * other.bottom() - other.top() * @bottom(), @bottom() * other.bottom())

  // Most taxes deduct nothing, and reducing a long fraction is slow.
  if other.numerator.is_zero() { return self }
  @plus(Fraction { ..other, numerator: other.numerator.neg() })
}

// The sum of `parts` is `sum_top(parts) / sum_bottom(parts)`, by the schoolbook rule.
pub spec fn sum_top(parts: [Fraction]) -> Int {
  last = parts.last() else return 0
  rest = parts[..parts.size - 1]
  sum_top(rest) * last.bottom() + last.top() * sum_bottom(rest)
}

pub spec fn sum_bottom(parts: [Fraction]) -> Int {
  claim result > 0

  last = parts.last() else return 1
  sum_bottom(parts[..parts.size - 1]) * last.bottom()
}

pub spec fn Fraction.is_sum_of(self, parts: [Fraction]) -> Bool {
  @equals(sum_top(parts), sum_bottom(parts))
}

pub proof fn sum_is_at_least(parts: [Fraction], floors: [Int]) {
  require parts.size == floors.size
  require every at, part in parts { part.top() >= floors[at] * part.bottom() }
  claim sum_top(parts) >= floors.sum() * sum_bottom(parts)

  if parts.size > 0 {
    sum_is_at_least(parts[..parts.size - 1], floors[..parts.size - 1])
  }
}

pub fn sum(parts: [Fraction]) -> Fraction {
  claim result.is_sum_of(parts)

  var total = Fraction.zero()
  for at, part in parts {
    invariant total.is_sum_of(parts[..at])

    total = total.plus(part)
  }

  total
}

// Multiplies by `top / bottom`.
pub fn Fraction.scaled(self, top: Int, bottom: Int) -> Fraction {
  require bottom > 0
  claim result.equals(@top() * top, @bottom() * bottom)

  reduced(@numerator.mul_int(top), @denominator.mul_int(bottom))
}

// Like `scaled`, for numbers of any size.
pub fn Fraction.times(self, top: Integer, bottom: Integer) -> Fraction {
  proved require bottom.value() > 0
  claim result.equals(@top() * top.value(), @bottom() * bottom.value())

  reduced(@numerator.mul(top), @denominator.mul(bottom))
}

pub fn Fraction.is_negative(self) -> Bool {
  claim result == (@top() < 0)

  @numerator.compare(Integer.from_int(0)) < 0
}

pub fn Fraction.is_integer(self) -> Bool { @denominator == Integer.from_int(1) }

// Returns an integer next to this one, as `rounding` says.
pub fn Fraction.rounded(self, rounding: Round) -> Integer {
  claim big.is_rounded_quotient(result.value(), @top(), @bottom(), rounding)

  // Rounding never moves a number by as much as 1, so it leaves an integer alone.
  claim (result.value() * @bottom() - @top()).abs() < @bottom()

  @numerator.div_rounded(@denominator, rounding) else panic("a denominator isn't zero")
}
