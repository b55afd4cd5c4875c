// Exact fractions of any size. The 21st derivative of 1/x already has a coefficient that doesn't
// fit in 64 bits.
import big { Integer }

// Always in lowest terms, so `==` compares values.
pub type Fraction { pub readonly numerator: Integer, pub readonly denominator: Integer }
  claim @denominator.value() > 0

pub Fraction is Equal

pub fn Fraction.new(numerator: Integer, denominator: Integer) -> Fraction {
  require denominator.sign() > 0
  claim result.equals(numerator.value(), denominator.value())

  if denominator.to_int() == 1 { return Fraction { numerator, denominator } }
  common = numerator.magnitude.gcd(denominator.magnitude).to_integer()
  Fraction {
    numerator: divide_exactly(numerator, common),
    denominator: divide_exactly(denominator, common),
  }
}

fn divide_exactly(number: Integer, divisor: Integer) -> Integer {
  claim result.value() * divisor.value() == number.value()

  division = number.div_rem_truncated(divisor) else panic("a denominator's gcd isn't zero")
  if not division.remainder.is_zero() { panic("a gcd divides both of its numbers") }
  division.quotient
}

// Whether this fraction's value is top / bottom.
spec fn Fraction.equals(self, top: Int, bottom: Int) -> Bool { @top() * bottom == top * @bottom() }

spec fn Fraction.top(self) -> Int { @numerator.value() }
spec fn Fraction.bottom(self) -> Int { @denominator.value() }

pub fn whole(n: Int) -> Fraction {
  claim result.equals(n, 1)

  Fraction { numerator: Integer.from_int(n), denominator: Integer.from_int(1) }
}

pub fn half() -> Fraction { Fraction(Integer.from_int(1), Integer.from_int(2)) }

pub fn Fraction.is_zero(self) -> Bool { @numerator.is_zero() }
pub fn Fraction.is_one(self) -> Bool { @to_int() == 1 }
pub fn Fraction.is_negative(self) -> Bool { @numerator.negative }
pub fn Fraction.is_whole(self) -> Bool { @denominator.to_int() == 1 }

pub fn Fraction.to_int(self) -> Int? {
  if @is_whole() { @numerator.to_int() } else { none }
}

pub fn Fraction.negated(self) -> Fraction {
  claim result.equals(-@top(), @bottom())

  Fraction { numerator: @numerator.neg(), denominator: @denominator }
}

pub fn Fraction.plus(self, other: Fraction) -> Fraction {
  claim result.equals(@top() * other.bottom() + other.top() * @bottom(), @bottom() * other.bottom())

  numerator = @numerator.mul(other.denominator).add(other.numerator.mul(@denominator))
  Fraction(numerator, @denominator.mul(other.denominator))
}

pub fn Fraction.times(self, other: Fraction) -> Fraction {
  claim result.equals(@top() * other.top(), @bottom() * other.bottom())

  Fraction(@numerator.mul(other.numerator), @denominator.mul(other.denominator))
}

pub fn Fraction.reciprocal(self) -> Fraction {
  require not @is_zero()
  claim result.equals(@bottom(), @top())

  numerator = if @is_negative() { @denominator.neg() } else { @denominator }
  Fraction { numerator, denominator: @numerator.abs() }
}

// A power with more bits than this is left as it's written, so that 9^9^9 doesn't fill the heap.
const max_power_bits = 4096

// Returns none if the exponent isn't whole, or if the answer would be very long.
pub fn Fraction.power(self, exponent: Fraction) -> Fraction? {
  require not @is_zero()

  if @is_one() { return self }
  count = try exponent.to_int()
  max_count =
    max_power_bits / max(@numerator.magnitude.bit_length(), @denominator.magnitude.bit_length())
  if not -max_count <= count <= max_count { return none }

  base = if count < 0 { @reciprocal() } else { self }
  Fraction(base.numerator.pow(count.abs()), base.denominator.pow(count.abs()))
}

pub Fraction is Shown {
  fn text(self) -> Text {
    if @is_whole() { @numerator.decimal() } else { "{@numerator}/{@denominator}" }
  }
}
