// Arithmetic on two bounds that a number lies between. Each result holds every value that the
// operation could have, since its bounds are only ever rounded outward.
import big { Integer }
import ./fraction { Fraction }
import ./whole { Whole }

// From low * 2^shift to high * 2^shift.
pub type Interval { low: Integer, high: Integer, shift: Int }

pub fn of(n: Int) -> Interval { between(n, n) }

pub fn between(low: Int, high: Int) -> Interval {
  require low <= high

  Interval { low: Integer.from_int(low), high: Integer.from_int(high), shift: 0 }
}

pub fn of_fraction(number: Fraction, bits: Int) -> Interval {
  of_quotient(number.numerator, number.denominator, bits)
}

pub fn of_quotient(numerator: Whole, denominator: Whole, bits: Int) -> Interval {
  top = point(numerator.to_integer(), 0)
  if denominator.is_one() { return top.trimmed(bits) }
  top.over(point(denominator.to_integer(), 0), bits)
}

fn point(take n: Integer, shift: Int) -> Interval { Interval { low: n, high: n, shift } }

// Reading

pub fn Interval.lower(self) -> Interval { point(@low, @shift) }
pub fn Interval.upper(self) -> Interval { point(@high, @shift) }
pub fn Interval.middle(self) -> Interval { point(@low.add(@high), @shift - 1) }

// These take as many bits as the shift is large.
pub fn Interval.ends(self) -> (Fraction, Fraction) {
  unit = whole.of_integer(Integer.from_int(1).shl(max(-@shift, 0)))
  (low, high) = @bounds_at(min(@shift, 0))
  (Fraction(whole.of_integer(low), unit), Fraction(whole.of_integer(high), unit))
}

// Each of these is true only if it's true of every value.
pub fn Interval.is_positive(self) -> Bool { @low.sign() > 0 }
pub fn Interval.is_negative(self) -> Bool { @high.negative }
pub fn Interval.is_nonnegative(self) -> Bool { not @low.negative }
pub fn Interval.is_nonzero(self) -> Bool { @is_positive() or @is_negative() }
pub fn Interval.is_zero(self) -> Bool { @low.is_zero() and @high.is_zero() }

pub fn Interval.signs_of_ends(self) -> (Int, Int) { (@low.sign(), @high.sign()) }
pub fn Interval.is_point(self) -> Bool { @low == @high }

// Every value's size is below 2 to this power, and the largest is at least half of that.
pub fn Interval.magnitude(self) -> Int {
  if @is_zero() { -(1 << 60) } else { @bit_length() + @shift }
}

fn Interval.bit_length(self) -> Int {
  max(@low.magnitude.bit_length(), @high.magnitude.bit_length())
}

pub fn Interval.has_whole_number(self) -> Bool {
  @shift >= 0 or halved_up(@low, -@shift).compare(@high.shr(-@shift)) <= 0
}

// The whole number at or below its lower bound.
pub fn Interval.floor(self) -> Interval { point(@bounds_at(0).0, 0) }

// Rounding

// Divides by 2^count, and rounds up.
fn halved_up(n: Integer, count: Size) -> Integer {
  claim (result.value() - 1) * big.power(2, count)
    < n.value()
    <= result.value() * big.power(2, count)

  n.sub_int(1).shr(count).add_int(1)
}

// Bounds that hold these, as multiples of 2^shift.
fn Interval.bounds_at(self, shift: Int) -> (Integer, Integer) {
  // They're only ever rounded outward.
  claim if shift <= @shift {
    result.0.value() == @low.value() * big.power(2, @shift - shift)
      and result.1.value() == @high.value() * big.power(2, @shift - shift)
  } else {
    result.0.value() * big.power(2, shift - @shift) <= @low.value()
      and result.1.value() * big.power(2, shift - @shift) >= @high.value()
  }

  if shift <= @shift { return (@low.shl(@shift - shift), @high.shl(@shift - shift)) }
  (@low.shr(shift - @shift), halved_up(@high, shift - @shift))
}

fn Interval.trimmed(take self, bits: Int) -> Interval {
  if @is_zero() { return of(0) }

  shift = @magnitude() - bits
  if shift <= @shift { return self }
  (low, high) = @bounds_at(shift)
  Interval { low, high, shift }
}

// Where two intervals are lined up. Nothing is lost if they're near enough in size to cancel.
fn common_shift(a: Interval, b: Interval, bits: Int) -> Int {
  if a.is_zero() { return b.shift }
  if b.is_zero() { return a.shift }

  finest = min(a.shift, b.shift)
  if (a.magnitude() - b.magnitude()).abs() <= 1 { return finest }
  max(finest, max(a.magnitude(), b.magnitude()) - bits)
}

// Arithmetic, whose results keep about `bits` bits

// Holds both, and all that's between them.
pub fn Interval.joined(self, other: Interval, bits: Int) -> Interval {
  shift = common_shift(self, other, bits)
  ((a, b), (c, d)) = (@bounds_at(shift), other.bounds_at(shift))
  Interval { low: least(a, c), high: greatest(b, d), shift }.trimmed(bits)
}

fn least(take a: Integer, take b: Integer) -> Integer {
  if a.compare(b) <= 0 { a } else { b }
}

fn greatest(take a: Integer, take b: Integer) -> Integer {
  if a.compare(b) >= 0 { a } else { b }
}

pub fn Interval.negated(self) -> Interval {
  Interval { low: @high.neg(), high: @low.neg(), shift: @shift }
}

pub fn Interval.abs(self) -> Interval {
  if @is_nonnegative() { return self }
  if @is_negative() { return @negated() }
  Interval { low: Integer.from_int(0), high: greatest(@low.neg(), @high), shift: @shift }
}

pub fn Interval.sign(self) -> Interval { between(@low.sign(), @high.sign()) }

// From minus its greatest size to plus that.
pub fn Interval.either_way(self) -> Interval {
  size = greatest(@low.neg(), @high)
  Interval { low: size.neg(), high: size, shift: @shift }
}

// Multiplies by 2^count.
pub fn Interval.doubled(take self, count: Int) -> Interval {
  Interval { ..self, shift: @shift + count }
}

pub fn Interval.plus(self, other: Interval, bits: Int) -> Interval {
  shift = common_shift(self, other, bits)
  ((a, b), (c, d)) = (@bounds_at(shift), other.bounds_at(shift))
  Interval { low: a.add(c), high: b.add(d), shift }.trimmed(bits)
}

pub fn Interval.minus(self, other: Interval, bits: Int) -> Interval { @plus(other.negated(), bits) }

pub fn Interval.times(self, other: Interval, bits: Int) -> Interval {
  (low, high) = product_bounds(@low, @high, other.low, other.high)
  Interval { low, high, shift: @shift + other.shift }.trimmed(bits)
}

// The least and the greatest product of a number from a to b and one from c to d.
fn product_bounds(a: Integer, b: Integer, c: Integer, d: Integer) -> (Integer, Integer) {
  // A product is least and greatest at two of the four corners.
  claim if a.value() <= b.value() and c.value() <= d.value() {
    result.0.value() <= min(
      min(a.value() * c.value(), a.value() * d.value()),
      min(b.value() * c.value(), b.value() * d.value()),
    )
      and result.1.value() >= max(
        max(a.value() * c.value(), a.value() * d.value()),
        max(b.value() * c.value(), b.value() * d.value()),
      )
  }

  if not a.negative {
    (if c.negative { b.mul(c) } else { a.mul(c) }, if d.negative { a.mul(d) } else { b.mul(d) })
  } else if b.negative {
    (if d.negative { b.mul(d) } else { a.mul(d) }, if c.negative { a.mul(c) } else { b.mul(c) })
  } else {
    (least(a.mul(d), b.mul(c)), greatest(a.mul(c), b.mul(d)))
  }
}

pub fn Interval.over(self, divisor: Interval, bits: Int) -> Interval {
  require divisor.is_nonzero()

  if divisor.is_negative() { return @negated().over(divisor.negated(), bits) }

  lift = max(bits + divisor.bit_length() - @bit_length(), 0)
  low = quotient(@low.shl(lift), if @low.negative { divisor.low } else { divisor.high }, :floor)
  high =
    quotient(@high.shl(lift), if @high.negative { divisor.high } else { divisor.low }, :ceiling)
  Interval { low, high, shift: @shift - lift - divisor.shift }.trimmed(bits)
}

fn quotient(n: Integer, divisor: Integer, rounding: Round) -> Integer {
  n.div_rounded(divisor, rounding) else panic("the divisor isn't 0")
}

pub fn Interval.power(self, count: Int, bits: Int) -> Interval {
  if count < 0 { return of(1).over(self, bits).power(-count, bits) }
  if count == 0 { return of(1) }

  root = @power(count / 2, bits).abs()
  square = root.times(root, bits)
  if count % 2 == 0 { square } else { square.times(self, bits) }
}

pub fn Interval.sqrt(self, bits: Int) -> Interval {
  require @is_nonnegative()

  shift = min(@shift, @shift + @bit_length() - 2 * bits).floor_div(2)
  (low, high) = @bounds_at(2 * shift)
  root = high.magnitude.sqrt().to_integer()
  Interval {
    low: low.magnitude.sqrt().to_integer(),
    high: root.add_int(Int(root.mul(root) != high)),
    shift,
  }.trimmed(bits)
}
