// The true value of one step, from those of its operands. It's a fraction while the steps are
// exact, and an interval after that.
import ./elementary { Precision }
import ./formula { Function }
import ./fraction { Fraction }
import ./interval { Interval }
import ./lazy_fraction { LazyFraction }
import ./roots { whole_root }

pub type Value =
  // The `sign` of an interval without 0 is a fraction again, and so is much that follows from it.
  // Those aren't exact, so --exact won't print them, but they can show that a step is defined.
  | rational(LazyFraction, is_exact: Bool)
  | near(Frozen<Interval>)
  | unbounded  // It has a value, but this precision can't show that it's in range.

pub table Refusal | message: Str {
  undefined       | "a step of the calculation is undefined"
  corner          | "the argument of abs or sign is 0, so this program cannot tell whether the derivative exists"
  out_of_range    | "a step of the calculation is out of range"
  unsettled       | "cannot settle whether a step of the calculation is defined"
  unsettled_range | "cannot settle whether a step of the calculation is out of range"
  not_a_fraction  | "the value is not known to be a fraction"
}

// A step that's too long to stay exact has more bits than this, and so more than 10,000 digits.
pub const max_exact_bits = 33_220

// A step's size is within 2 to plus or minus this, which is about 1e1262611.
const max_magnitude = 1 << 22

// A larger power goes by logarithms.
const max_multiplied_power = 1 << 20

// How hard one attempt tries. A fraction of more than `fraction_bits` becomes an interval. With
// `keeps_exact`, an exact one only does past `max_exact_bits`.
pub data Effort { precision: Precision, fraction_bits: Int, keeps_exact: Bool }

pub fn Effort.bits(self) -> Int { @precision.bits }

fn Effort.longest_fraction(self, is_exact: Bool) -> Int {
  if is_exact and @keeps_exact { max_exact_bits } else { @fraction_bits }
}

pub fn exact(take number: Fraction) -> Value { of(number, is_exact: true) }

fn of(take number: Fraction, is_exact: Bool) -> Value {
  :rational(lazy_fraction.of(number), is_exact)
}

// What's certain of a value

pub fn Value.is_exact(self) -> Bool { self is :rational(_, true) }
fn Value.is_fraction_zero(self) -> Bool { self is :rational(number, _) and number.is_zero() }
fn Value.is_exactly_zero(self) -> Bool { @is_exact() and @is_fraction_zero() }
fn Value.is_exactly_one(self) -> Bool { @is_exact() and (@fraction()?.is_one() else false) }

// In lowest terms, which is slow for a long one.
pub fn Value.fraction(self) -> Fraction? {
  if self is :rational(number, _) { number.reduced() } else { none }
}

// The least and the greatest sign that a value may have. Each is -1, 0 or 1.
type Sign { least: Int, greatest: Int }

// Each of these is true only if it's certain.
fn Sign.is_positive(self) -> Bool { @least > 0 }
fn Sign.is_negative(self) -> Bool { @greatest < 0 }
fn Sign.is_nonnegative(self) -> Bool { @least >= 0 }
fn Sign.is_nonzero(self) -> Bool { @is_positive() or @is_negative() }
fn Sign.is_zero(self) -> Bool { @least == 0 and @greatest == 0 }

fn Value.sign(self) -> Sign {
  (least, greatest) = match self {
    :rational(number, _) => (number.sign(), number.sign())
    :near(bounds) => bounds.signs_of_ends()
    :unbounded => (-1, 1)
  }

  Sign { least, greatest }
}

fn Value.bounds(self, bits: Int) -> Interval {
  match self {
    :rational(number, _) => interval.of_quotient(number.numerator, number.denominator, bits)
    :near(bounds) => bounds.value
    :unbounded => panic("the step looked for this first")
  }
}

// A function may need all of a fraction's digits, as in ln(1 + 1e-5000) or sin(1e5000).
fn Value.argument(self, bits: Int) -> Interval {
  number = @fraction() else return @bounds(bits)
  interval.of_fraction(number, bits + min(number.bit_length(), max_exact_bits))
}

// Results

fn Effort.of_fraction(self, take number: Fraction, is_exact: Bool) -> Value {
  if number.bit_length() <= @longest_fraction(is_exact) { return of(number, is_exact) }
  in_range(interval.of_fraction(number, @bits()))
}

// Only its length in lowest terms can make a step too long to stay a fraction.
fn Effort.of_lazy_fraction(self, take number: LazyFraction, is_exact: Bool) -> Value {
  if number.bit_length() <= @longest_fraction(is_exact) { return :rational(number, is_exact) }
  @of_fraction(number.reduced(), is_exact)
}

fn in_range(take bounds: Interval) -> Value {
  if bounds.magnitude() > max_magnitude {
    if bounds.abs().lower().magnitude() > max_magnitude { fail Refusal.out_of_range }
    return :unbounded
  }

  if bounds.magnitude() < -max_magnitude and not bounds.is_zero() {
    if bounds.is_nonzero() { fail Refusal.out_of_range }
    return :near(Frozen.of(interval.between(-1, 1).doubled(-max_magnitude)))
  }

  :near(Frozen.of(bounds))
}

pub fn Effort.pi(self) -> Value { :near(Frozen.of(@precision.pi)) }

// Sums and products

pub fn Effort.sum(self, u: Value, v: Value) -> Value {
  if u is :rational(a, _) and v is :rational(b, _) {
    return @of_lazy_fraction(a.plus(b), is_exact: u.is_exact() and v.is_exact())
  }

  if u is :unbounded or v is :unbounded { return :unbounded }
  if u is :near(a) and v is :near(b) { return in_range(a.plus(b.value, @bits())) }
  in_range(u.bounds(@bits()).plus(v.bounds(@bits()), @bits()))
}

pub fn Effort.product(self, u: Value, v: Value) -> Value {
  if u.is_fraction_zero() or v.is_fraction_zero() {
    return of(fraction.whole(0), is_exact: u.is_exactly_zero() or v.is_exactly_zero())
  }

  if u is :rational(a, _) and v is :rational(b, _) {
    is_exact = u.is_exact() and v.is_exact()

    // If it has to be reduced, that's quicker before multiplying.
    if a.bit_length() + b.bit_length() > @longest_fraction(is_exact) {
      return @of_fraction(a.reduced().times(b.reduced()), is_exact)
    }

    return :rational(a.times(b), is_exact)
  }

  if u is :unbounded or v is :unbounded { return :unbounded }
  if u is :near(a) and v is :near(b) { return in_range(a.times(b.value, @bits())) }
  in_range(u.bounds(@bits()).times(v.bounds(@bits()), @bits()))
}

// Powers

pub fn Effort.power(self, base: Value, exponent: Value) -> Value {
  refuse_undefined_power(base, exponent)
  if @power_from_fractions(base, exponent) is some(power) { return power }
  if exponent.sign().is_zero() { return in_range(interval.of(1)) }
  if base is :unbounded or exponent is :unbounded { return :unbounded }

  u = base.argument(@bits())
  if exponent.fraction() is some(number)
      and number.plus(number).to_int() is some(halves)
      and -max_multiplied_power <= halves <= max_multiplied_power {
    if number.is_whole() { return in_range(u.power(halves / 2, @bits())) }
    return in_range(u.sqrt(@bits()).power(halves, @bits()))
  }

  size = @power_by_logarithm(u.abs(), exponent.bounds(@bits())) else return :unbounded
  is_odd = exponent.fraction() is some(number) and not number.times(fraction.half()).is_whole()
  if u.is_nonnegative() or not is_odd { return in_range(size) }
  in_range(if u.is_negative() { size.negated() } else { size.either_way() })
}

// A negative number has only whole powers, and 0 has no negative ones.
fn refuse_undefined_power(base: Value, exponent: Value) {
  (u, v) = (base.sign(), exponent.sign())
  is_whole = exponent.fraction() is some(number) and number.is_whole()
  if u.is_positive() or u.is_nonnegative() and v.is_positive() { return }
  if is_whole and (u.is_negative() or v.is_nonnegative()) { return }

  may_be_whole = match exponent {
    :rational(_, _) => is_whole
    :near(bounds) => bounds.has_whole_number()
    :unbounded => true
  }

  is_undefined = u.is_negative() and not may_be_whole or u.is_zero() and v.is_negative()
  fail if is_undefined { Refusal.undefined } else { Refusal.unsettled }
}

// The power has to be defined. Returns none if it isn't a fraction, or is far too long.
fn Effort.power_from_fractions(self, base: Value, exponent: Value) -> Value? {
  // In these two cases, one operand is enough to make the power exact.
  if exponent.is_fraction_zero() {
    return of(fraction.whole(1), is_exact: exponent.is_exact() or base.is_exactly_one())
  }

  u = try base.fraction()
  if u.is_one() or u.is_zero() { return of(u, base.is_exact()) }

  is_exact = base.is_exact() and exponent.is_exact()
  power = try raised_fraction(u, try exponent.fraction(), @longest_fraction(is_exact))
  @of_fraction(power, is_exact)
}

// Returns u^v, unless that's no fraction, or has far more than `max_bits`. u mustn't be 0 or 1.
fn raised_fraction(u: Fraction, v: Fraction, max_bits: Int) -> Fraction? {
  if u.negated().is_one() {
    return if v.times(fraction.half()).is_whole() { fraction.whole(1) } else { u }
  }

  (count, degree) = ((try v.numerator.to_int()).abs(), try v.denominator.to_int())
  (top, bottom) = (try whole_root(u.numerator, degree), try whole_root(u.denominator, degree))
  if count > max_bits / (max(top.bit_length(), bottom.bit_length()) - 1) { return none }

  raised = fraction.in_lowest_terms(top.pow(count), bottom.pow(count))
  if v.is_negative() { raised.reciprocal() } else { raised }
}

// The base can't be negative, and may only be 0 if the exponent is positive. Returns none if the
// power may be out of range.
fn Effort.power_by_logarithm(self, base: Interval, exponent: Interval) -> Interval? {
  if base.is_zero() { return base }
  if base.is_positive() {
    return @exp(exponent.times(elementary.ln(base, @bits()), @bits()))
  }

  logarithm = exponent.times(elementary.ln(base.upper(), @bits()), @bits())
  if not elementary.is_below_max_exponent(logarithm) { return none }
  elementary.exp(logarithm, @bits()).joined(interval.of(0), @bits())
}

// Returns none if it may be out of range.
fn Effort.exp(self, u: Interval) -> Interval? {
  if may_overflow(:exp, u) { return none }
  elementary.exp(u, @bits())
}

// Functions

pub fn Effort.call(self, function: Function, argument: Value) -> Value {
  if argument.fraction() is some(number) and call_on_fraction(function, number) is some(found) {
    return of(found, argument.is_exact())
  }

  if function is :sign and argument.sign().is_nonzero() {
    return of(fraction.whole(argument.sign().least), is_exact: false)
  }

  if argument is :unbounded { return call_on_unbounded(function) }

  u = argument.argument(@bits())
  refuse_outside_domain(function, u, @bits())
  if may_overflow(function, u) { return :unbounded }
  in_range(@call_on_interval(function, u))
}

// The argument may be any number.
fn call_on_unbounded(function: Function) -> Value {
  match function {
    :ln | :tan | :asin | :acos => fail Refusal.unsettled
    :exp | :sinh | :cosh | :abs => :unbounded
    :sign => in_range(interval.between(-1, 1))
    :sin | :cos | :atan | :tanh => in_range(interval.between(-2, 2))
  }
}

// The poles of `tan` are left to `Effort.tan`, since they only show in the cosine that it needs.
fn refuse_outside_domain(function: Function, u: Interval, bits: Int) {
  if function is :ln and not u.is_positive() {
    fail if u.negated().is_nonnegative() { Refusal.undefined } else { Refusal.unsettled }
  }

  if function is :asin | :acos {
    margin = interval.of(1).minus(u.abs(), bits)
    if margin.is_negative() { fail Refusal.undefined }
    if not margin.is_nonnegative() { fail Refusal.unsettled }
  }
}

// Whether the result may be too large to work out. This fails if it's surely out of range.
fn may_overflow(function: Function, u: Interval) -> Bool {
  if function is not :exp | :sinh | :cosh { return false }
  if not elementary.is_below_max_exponent(u.abs().lower()) { fail Refusal.out_of_range }
  if function is :exp { return not elementary.is_below_max_exponent(u) }
  not elementary.is_below_max_exponent(u.abs())
}

fn Effort.call_on_interval(self, function: Function, u: Interval) -> Interval {
  match function {
    :sin => elementary.sin(u, @precision)
    :cos => elementary.cos(u, @precision)
    :tan => @tan(u)
    :asin => elementary.asin(u, @bits())
    :acos => elementary.acos(u, @precision)
    :atan => elementary.atan(u, @bits())
    :sinh => elementary.sinh(u, @bits())
    :cosh => elementary.cosh(u, @bits())
    :tanh => elementary.tanh(u, @bits())
    :exp => elementary.exp(u, @bits())
    :ln => elementary.ln(u, @bits())
    :abs => u.abs()
    :sign => u.sign()
  }
}

fn Effort.tan(self, u: Interval) -> Interval {
  cosine = elementary.cos(u, @precision)
  if not cosine.is_nonzero() { fail Refusal.unsettled }
  elementary.sin(u, @precision).over(cosine, @bits())
}

// By the Lindemann-Weierstrass theorem, these are the only fractions that a function gives for one.
fn call_on_fraction(function: Function, argument: Fraction) -> Fraction? {
  match function {
    :sin | :tan | :asin | :atan | :sinh | :tanh if argument.is_zero() => fraction.whole(0)
    :cos | :cosh | :exp if argument.is_zero() => fraction.whole(1)
    :ln | :acos if argument.is_one() => fraction.whole(0)
    :abs => argument.abs()
    :sign => fraction.whole(argument.sign())
    else => none
  }
}

// Where there's a value, but no slope

// Why there's no slope to give, where this is the argument of `abs` or `sign`.
pub fn Value.refusal_at_corner(self) -> Refusal? {
  if @sign().is_nonzero() { return none }
  if @sign().is_zero() { Refusal.corner } else { Refusal.unsettled }
}

// 0^0 is 1, but 0 to any other power is 0 or undefined, so there's no slope if the exponent moves.
pub fn refuse_jump(base: Value, exponent: Value) {
  if base.sign().is_zero() and exponent.sign().is_zero() { fail Refusal.undefined }
  if not base.sign().is_nonzero() and not exponent.sign().is_nonzero() { fail Refusal.unsettled }
}
