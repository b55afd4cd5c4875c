// Fractions that are only put in lowest terms when that's asked for. It takes hundreds of times as
// long as a sum or a product of long ones does, and a high derivative has millions of those.
import ./euclid
import ./fraction { Fraction }
import ./whole { Whole }

pub type LazyFraction {
  pub readonly numerator: Whole,
  pub readonly denominator: Whole,
  may_cancel: Bool,
}
  claim @denominator.exact() > 0

spec fn LazyFraction.top(self) -> Int { @numerator.exact() }
spec fn LazyFraction.bottom(self) -> Int { @denominator.exact() }

// Whether its value is top / bottom.
spec fn LazyFraction.equals(self, top: Int, bottom: Int) -> Bool {
  @top() * bottom == top * @bottom()
}

spec fn LazyFraction.will_be_reduced(self) -> Bool {
  @may_cancel or euclid.is_coprime(@top(), @bottom())
}

pub fn of(take number: Fraction) -> LazyFraction {
  claim result.numerator == number.numerator and result.denominator == number.denominator

  LazyFraction { numerator: number.numerator, denominator: number.denominator, may_cancel: false }
}

// A short one, or 0, is quick to reduce, and then stays short.
fn over(take numerator: Whole, take denominator: Whole) -> LazyFraction {
  require not denominator.is_zero() and not denominator.is_negative()
  claim result.equals(numerator.exact(), denominator.exact()) and result.will_be_reduced()

  if numerator is :small(_) and denominator is :small(_) or numerator.is_zero() {
    return of(Fraction(numerator, denominator))
  }

  LazyFraction { numerator, denominator, may_cancel: true }
}

pub fn LazyFraction.reduced(self) -> Fraction {
  claim result.equals(@top(), @bottom())
  claim if @will_be_reduced() { result.is_reduced() }

  if @may_cancel { return Fraction(@numerator, @denominator) }
  fraction.in_lowest_terms(@numerator, @denominator)
}

pub fn LazyFraction.is_zero(self) -> Bool { @numerator.is_zero() }

pub fn LazyFraction.sign(self) -> Int {
  claim -1 <= result <= 1 and (result < 0) == (@top() < 0) and (result > 0) == (@top() > 0)

  if @numerator.is_negative() { -1 } else { Int(not @is_zero()) }
}

// In lowest terms, it has at most this many bits on each side of its bar.
pub fn LazyFraction.bit_length(self) -> Int {
  max(@numerator.bit_length(), @denominator.bit_length())
}

pub fn LazyFraction.plus(self, other: LazyFraction) -> LazyFraction {
  claim result.equals(@top() * other.bottom() + other.top() * @bottom(), @bottom() * other.bottom())
  claim result.will_be_reduced()

  if @denominator == other.denominator {
    return over(@numerator.plus(other.numerator), @denominator)
  }

  // A derivative's denominators differ by short factors, so this takes only a few of Euclid's
  // steps.
  common = @denominator.gcd(other.denominator)
  (only_own, only_other) = (@denominator.divided(common), other.denominator.divided(common))
  numerator = @numerator.times(only_other).plus(other.numerator.times(only_own))
  over(numerator, @denominator.times(only_other))
}

pub fn LazyFraction.times(self, other: LazyFraction) -> LazyFraction {
  claim result.equals(@top() * other.top(), @bottom() * other.bottom())
  claim result.will_be_reduced()

  over(@numerator.times(other.numerator), @denominator.times(other.denominator))
}
