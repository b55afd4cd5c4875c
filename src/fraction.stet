// Exact fractions of any size. The 21st derivative of 1/x already has a coefficient that doesn't
// fit in 64 bits.
import ./whole as wholes { Whole }

// Always in lowest terms, so `==` compares values.
pub type Fraction { pub readonly numerator: Whole, pub readonly denominator: Whole }
  claim @denominator.exact() > 0

pub Fraction is Equal

pub fn Fraction.new(numerator: Whole, denominator: Whole) -> Fraction {
  require not denominator.is_zero() and not denominator.is_negative()
  claim result.equals(numerator.exact(), denominator.exact())

  common = numerator.gcd(denominator)
  Fraction { numerator: numerator.divided(common), denominator: denominator.divided(common) }
}

// For numbers that came from a Fraction, and so have no common factor to look for.
pub inline fn in_lowest_terms(take numerator: Whole, take denominator: Whole) -> Fraction {
  require not denominator.is_zero() and not denominator.is_negative()

  Fraction { numerator, denominator }
}

// Whether this fraction's value is top / bottom.
spec fn Fraction.equals(self, top: Int, bottom: Int) -> Bool { @top() * bottom == top * @bottom() }

spec fn Fraction.top(self) -> Int { @numerator.exact() }
spec fn Fraction.bottom(self) -> Int { @denominator.exact() }

pub fn whole(n: Int) -> Fraction {
  claim result.equals(n, 1)

  Fraction { numerator: wholes.of(n), denominator: :small(1) }
}

pub fn half() -> Fraction { Fraction { numerator: :small(1), denominator: :small(2) } }

pub fn Fraction.is_zero(self) -> Bool { @numerator.is_zero() }
pub fn Fraction.is_one(self) -> Bool { @numerator.is_one() and @is_whole() }
pub fn Fraction.is_negative(self) -> Bool { @numerator.is_negative() }
pub fn Fraction.is_whole(self) -> Bool { @denominator.is_one() }

pub fn Fraction.to_int(self) -> Int? {
  if @is_whole() { @numerator.to_int() } else { none }
}

pub fn Fraction.negated(self) -> Fraction {
  claim result.equals(-@top(), @bottom())

  Fraction { numerator: @numerator.negated(), denominator: @denominator }
}

pub fn Fraction.plus(self, other: Fraction) -> Fraction {
  claim result.equals(@top() * other.bottom() + other.top() * @bottom(), @bottom() * other.bottom())

  numerator = @numerator.times(other.denominator).plus(other.numerator.times(@denominator))
  Fraction(numerator, @denominator.times(other.denominator))
}

pub fn Fraction.times(self, other: Fraction) -> Fraction {
  claim result.equals(@top() * other.top(), @bottom() * other.bottom())

  // Canceling first is much quicker when one of the two is short.
  first = @numerator.gcd(other.denominator)
  second = other.numerator.gcd(@denominator)
  (a, d) = (@numerator.divided(first), other.denominator.divided(first))
  (c, b) = (other.numerator.divided(second), @denominator.divided(second))
  Fraction { numerator: a.times(c), denominator: b.times(d) }
}

pub fn Fraction.reciprocal(self) -> Fraction {
  require not @is_zero()
  claim result.equals(@bottom(), @top())

  numerator = if @is_negative() { @denominator.negated() } else { @denominator }
  Fraction { numerator, denominator: @numerator.abs() }
}

// A power with more bits than this is left as it's written, so that 9^9^9 doesn't fill the heap.
const max_power_bits = 4096

// Returns none if the exponent isn't whole, or if the answer would be very long.
pub fn Fraction.power(self, exponent: Fraction) -> Fraction? {
  require not @is_zero()

  if @is_one() { return self }
  count = try exponent.to_int()
  max_count = max_power_bits / max(@numerator.bit_length(), @denominator.bit_length())
  if not -max_count <= count <= max_count { return none }

  base = if count < 0 { @reciprocal() } else { self }
  Fraction(base.numerator.pow(count.abs()), base.denominator.pow(count.abs()))
}

pub Fraction is Shown {
  fn text(self) -> Text {
    if @is_whole() { "{@numerator}" } else { "{@numerator}/{@denominator}" }
  }
}
