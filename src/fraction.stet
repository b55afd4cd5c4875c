// Exact fractions of any size. The 21st derivative of 1/x already has a coefficient that doesn't
// fit in 64 bits.
import big
import ./euclid
import ./whole as wholes { Whole }

// Always in lowest terms, so `==` compares values. Each operation proves that it keeps them so. It
// can't be a claim on the type, since `in_lowest_terms` takes its caller's word.
pub type Fraction { pub readonly numerator: Whole, pub readonly denominator: Whole }
  claim @denominator.exact() > 0

pub Fraction is Equal

pub fn Fraction.new(numerator: Whole, denominator: Whole) -> Fraction {
  require not denominator.is_zero() and not denominator.is_negative()
  claim result.equals(numerator.exact(), denominator.exact()) and result.is_reduced()

  common = numerator.gcd(denominator)
  (top, bottom) = (numerator.divided(common), denominator.divided(common))
  proof euclid.dividing_leaves_coprime(
    numerator.exact(),
    denominator.exact(),
    top.exact(),
    bottom.exact(),
  )
  Fraction { numerator: top, denominator: bottom }
}

// For numbers that came from a Fraction, and so have no common factor to look for.
pub inline fn in_lowest_terms(take numerator: Whole, take denominator: Whole) -> Fraction {
  require not denominator.is_zero() and not denominator.is_negative()

  Fraction { numerator, denominator }
}

// Whether this fraction's value is top / bottom.
pub spec fn Fraction.equals(self, top: Int, bottom: Int) -> Bool {
  @top() * bottom == top * @bottom()
}

spec fn Fraction.top(self) -> Int { @numerator.exact() }
spec fn Fraction.bottom(self) -> Int { @denominator.exact() }
pub spec fn Fraction.is_reduced(self) -> Bool { euclid.is_coprime(@top(), @bottom()) }

// This is what makes equal numbers one cell.
pub proof fn equal_by_value(a: Fraction, b: Fraction) {
  require a.is_reduced(), b.is_reduced(), a.equals(b.top(), b.bottom())
  claim a == b

  euclid.lowest_terms_are_unique(a.top(), a.bottom(), b.top(), b.bottom())
  wholes.equal_by_value(a.numerator, b.numerator)
  wholes.equal_by_value(a.denominator, b.denominator)
}

pub fn whole(n: Int) -> Fraction {
  claim result.equals(n, 1) and result.is_reduced()

  Fraction { numerator: wholes.of(n), denominator: :small(1) }
}

pub fn half() -> Fraction {
  claim result.equals(1, 2) and result.is_reduced()

  Fraction { numerator: :small(1), denominator: :small(2) }
}

pub fn Fraction.is_zero(self) -> Bool { @numerator.is_zero() }
pub fn Fraction.is_one(self) -> Bool { @numerator.is_one() and @is_whole() }
pub fn Fraction.is_negative(self) -> Bool { @numerator.is_negative() }
pub fn Fraction.is_whole(self) -> Bool { @denominator.is_one() }

// Of the numerator or the denominator, whichever is longer.
pub inline fn Fraction.bit_length(self) -> Int {
  max(@numerator.bit_length(), @denominator.bit_length())
}

// As it's written, so a whole number has none below a bar.
pub fn Fraction.digit_count(self) -> Int {
  @numerator.digit_count() + (if @is_whole() { 0 } else { @denominator.digit_count() })
}

pub fn Fraction.to_int(self) -> Int? {
  if @is_whole() { @numerator.to_int() } else { none }
}

pub fn Fraction.negated(self) -> Fraction {
  claim result.equals(-@top(), @bottom())
  claim if @is_reduced() { result.is_reduced() }

  Fraction { numerator: @numerator.negated(), denominator: @denominator }
}

pub fn Fraction.abs(self) -> Fraction {
  claim result.top() >= 0
    and (result.equals(@top(), @bottom()) or result.equals(-@top(), @bottom()))
  claim if @is_reduced() { result.is_reduced() }

  if @is_negative() { @negated() } else { self }
}

pub fn Fraction.sign(self) -> Int {
  claim -1 <= result <= 1 and (result < 0) == (@top() < 0) and (result > 0) == (@top() > 0)

  if @is_negative() { -1 } else { Int(not @is_zero()) }
}

pub fn Fraction.plus(self, other: Fraction) -> Fraction {
  claim result.equals(@top() * other.bottom() + other.top() * @bottom(), @bottom() * other.bottom())
  claim result.is_reduced()

  numerator = @numerator.times(other.denominator).plus(other.numerator.times(@denominator))
  Fraction(numerator, @denominator.times(other.denominator))
}

pub fn Fraction.minus(self, other: Fraction) -> Fraction { @plus(other.negated()) }

pub fn Fraction.times(self, other: Fraction) -> Fraction {
  claim result.equals(@top() * other.top(), @bottom() * other.bottom())
  claim if @is_reduced() and other.is_reduced() { result.is_reduced() }

  // Canceling first is much quicker when one of the two is short.
  first = @numerator.gcd(other.denominator)
  second = other.numerator.gcd(@denominator)
  (a, d) = (@numerator.divided(first), other.denominator.divided(first))
  (c, b) = (other.numerator.divided(second), @denominator.divided(second))
  prove if @is_reduced() and other.is_reduced() {
    euclid.is_coprime(a.exact() * c.exact(), b.exact() * d.exact())
  } by {
    euclid.dividing_leaves_coprime(@top(), other.bottom(), a.exact(), d.exact())
    euclid.dividing_leaves_coprime(other.top(), @bottom(), c.exact(), b.exact())
    euclid.factors_are_coprime(a.exact(), first.exact(), b.exact(), second.exact())
    euclid.factors_are_coprime(c.exact(), second.exact(), d.exact(), first.exact())
    euclid.products_are_coprime(a.exact(), c.exact(), b.exact(), d.exact())
  }

  Fraction { numerator: a.times(c), denominator: b.times(d) }
}

pub fn Fraction.reciprocal(self) -> Fraction {
  require not @is_zero()
  claim result.equals(@bottom(), @top())
  claim if @is_reduced() { result.is_reduced() }

  proof euclid.ignores_order_and_signs(@top(), @bottom())
  numerator = if @is_negative() { @denominator.negated() } else { @denominator }
  Fraction { numerator, denominator: @numerator.abs() }
}

// A power with more bits than this is left as it's written, so that 9^9^9 doesn't fill the heap.
pub const max_power_bits = 4096

// Returns none if the exponent isn't whole, or if the answer would be very long.
pub fn Fraction.power(self, exponent: Fraction) -> Fraction? {
  require not @is_zero()
  claim if result is some(answer) {
    answer.is_reduced()
      and (@is_one() and answer == self
        or exponent.bottom() == 1 and answer.is_power(self, exponent.top()))
  }

  // A short power is always worked out.
  claim if exponent.bottom() == 1
      and euclid.size(exponent.top()) <= 64
      and @numerator is :small(_)
      and @denominator is :small(_) {
    result is not none
  }

  if @is_one() { return self }
  count = try exponent.to_int()
  max_count = max_power_bits / @bit_length()
  if not -max_count <= count <= max_count { return none }

  raised = Fraction(@numerator.pow(count.abs()), @denominator.pow(count.abs()))
  if count < 0 { raised.reciprocal() } else { raised }
}

// Whether this is `base` multiplied by itself `count` times, or 1 over that if `count` is negative.
spec fn Fraction.is_power(self, base: Fraction, count: Int) -> Bool {
  (top, bottom) =
    (big.power(base.top(), euclid.size(count)), big.power(base.bottom(), euclid.size(count)))
  if count < 0 { @equals(bottom, top) } else { @equals(top, bottom) }
}

pub Fraction is Shown {
  fn text(self) -> Text {
    if @is_whole() { "{@numerator}" } else { "{@numerator}/{@denominator}" }
  }
}
