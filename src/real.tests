// Floating point with hundreds of bits, to say what a formula's true value is. It uses none of the
// program's arithmetic. Each operation loses a few of the last bits, and a function up to 80.
import big { Integer }
import ./formula { Formula }
import ./fraction { Fraction }
import ./numbers

// Its value is digits * 2^shift, and `digits` is cut down to `bits` bits.
pub type Real { digits: Integer, shift: Int, bits: Size }

// It's undefined, or is far beyond the range of an F64.
pub data NoValue {}

pub fn of(take digits: Integer, shift: Int, bits: Size) -> Real {
  if digits.is_zero() { return Real { digits, shift: 0, bits } }

  extra = max(digits.magnitude.bit_length() - bits, 0)
  kept = Integer.from_sign_and_magnitude(digits.negative, digits.magnitude.shr(extra))
  Real { digits: kept, shift: shift + extra, bits }
}

pub fn ratio(top: Int, bottom: Int, bits: Size) -> Real {
  of(Integer.from_int(top), 0, bits).over(of(Integer.from_int(bottom), 0, bits))
}

// Reads a number such as -1.5e-7.
pub fn parse(text: Str, bits: Size) -> Real {
  (significand, exponent) = text.cut('e')
  (before, after) = significand.cut('.')
  digits = Integer.parse_decimal(before + (after else "")) else panic("it's a number")
  scale = ((exponent else "0").to_int() else panic("it's a number")) - (after else "").size
  of(digits, 0, bits).times(ratio(10, 1, bits).whole_power(scale))
}

pub fn of_fraction(number: Fraction, bits: Size) -> Real {
  of(number.numerator.to_integer(), 0, bits).over(of(number.denominator.to_integer(), 0, bits))
}

// A whole number, with as many bits as this one.
pub fn Real.whole(self, n: Int) -> Real { of(Integer.from_int(n), 0, @bits) }

pub fn Real.is_zero(self) -> Bool { @digits.is_zero() }
pub fn Real.is_negative(self) -> Bool { @digits.negative }
pub fn Real.at_most(self, other: Real) -> Bool { not other.minus(self).is_negative() }

// Its size is below 2 to this power, and at least half of that.
pub fn Real.log2(self) -> Int {
  if @is_zero() { -(1 << 40) } else { @digits.magnitude.bit_length() + @shift }
}

fn Real.truncated(self) -> Integer {
  if @shift >= 0 { return @digits.shl(@shift) }
  Integer.from_sign_and_magnitude(@digits.negative, @digits.magnitude.shr(-@shift))
}

pub fn Real.to_whole(self) -> Int? {
  if @log2() > 60 or not @minus(of(@truncated(), 0, @bits)).is_zero() { return none }
  @truncated().to_int()
}

pub fn Real.doubled(self, times: Int) -> Real { of(@digits, @shift + times, @bits) }
pub fn Real.negated(self) -> Real { of(@digits.neg(), @shift, @bits) }
pub fn Real.abs(self) -> Real { of(@digits.abs(), @shift, @bits) }

pub fn Real.plus(self, other: Real) -> Real {
  if other.log2() < @log2() - @bits { return self }
  if @log2() < other.log2() - other.bits { return other }

  shift = min(@shift, other.shift)
  sum = @digits.shl(@shift - shift).add(other.digits.shl(other.shift - shift))
  of(sum, shift, max(@bits, other.bits))
}

pub fn Real.minus(self, other: Real) -> Real { @plus(other.negated()) }

pub fn Real.times(self, other: Real) -> Real {
  of(@digits.mul(other.digits), @shift + other.shift, @bits)
}

pub fn Real.over(self, other: Real) -> Real {
  lift = @bits + other.digits.magnitude.bit_length()
  division = @digits.shl(lift).div_rem_truncated(other.digits) else fail NoValue {}
  of(division.quotient, @shift - lift - other.shift, @bits)
}

fn Real.whole_power(self, n: Int) -> Real {
  if n < 0 { return @whole(1).over(@whole_power(-n)) }
  if n == 0 { return @whole(1) }

  root = @whole_power(n / 2)
  if not root.is_zero() and root.log2().abs() > 1 << 20 { fail NoValue {} }
  if n % 2 == 0 { root.times(root) } else { root.times(root).times(self) }
}

pub fn Real.power(self, exponent: Real) -> Real {
  if exponent.to_whole() is some(n) { return @whole_power(n) }
  if @is_zero() and not exponent.is_negative() { return self }
  exponent.times(@ln()).exp()
}

fn Real.sqrt(self) -> Real {
  if @is_negative() { fail NoValue {} }

  lift = 2 * @bits + @shift.floor_mod(2)
  of(@digits.magnitude.shl(lift).sqrt().to_integer(), (@shift - lift) / 2, @bits)
}

// Adds up first + first*ratio/divisor(1) + first*ratio^2/(divisor(1)*divisor(2)) + ...
fn series(first: Real, ratio: Real, divisor: fn(Int) -> Int) -> Real {
  var sum = copy first, term = copy first, k = 1
  while not term.is_zero() and term.log2() > sum.log2() - sum.bits {
    term = term.times(ratio).over(term.whole(divisor(k)))
    sum = sum.plus(term)
    k += 1
  }

  sum
}

fn Real.exp(self) -> Real {
  if @log2() > 16 { fail NoValue {} }

  halvings = max(@log2() + 8, 0)
  var value = series(@whole(1), @doubled(-halvings), k => k)
  for _ in 0..halvings { value = value.times(value) }
  value
}

// Adds up t + t*square/3 + t*square^2/5 + ...
fn odd_series(t: Real, square: Real) -> Real {
  var sum = copy t, power = copy t, k = 1
  while not power.is_zero() and power.log2() > sum.log2() - sum.bits {
    (power, k) = (power.times(square), k + 2)
    sum = sum.plus(power.over(t.whole(k)))
  }

  sum
}

fn Real.ln(self) -> Real {
  if @is_negative() or @is_zero() { fail NoValue {} }

  t = @minus(@whole(1)).over(@plus(@whole(1)))
  if t.log2() > -6 { @sqrt().ln().doubled(1) } else { odd_series(t, t.times(t)).doubled(1) }
}

fn Real.atan(self) -> Real {
  if @log2() <= -6 { return odd_series(self, @times(self).negated()) }
  @over(@whole(1).plus(@whole(1).plus(@times(self)).sqrt())).atan().doubled(1)
}

fn Real.pi(self) -> Real { @whole(1).atan().doubled(2) }

fn Real.sin(self) -> Real {
  if @log2() > 80 { fail NoValue {} }

  var angle = copy self
  if @log2() > 3 {
    turn = @pi().doubled(1)
    angle = @minus(turn.times(of(@over(turn).truncated(), 0, @bits)))
  }

  series(angle, angle.times(angle).negated(), k => 2 * k * (2 * k + 1))
}

fn Real.cos(self) -> Real {
  half = @doubled(-1).sin()
  @whole(1).minus(half.times(half).doubled(1))
}

fn Real.sinh(self) -> Real {
  if @log2() < 0 { return series(self, @times(self), k => 2 * k * (2 * k + 1)) }
  @exp().minus(@negated().exp()).doubled(-1)
}

fn Real.cosh(self) -> Real { @exp().plus(@negated().exp()).doubled(-1) }

fn Real.asin(self) -> Real {
  @over(@whole(1).plus(@whole(1).minus(@times(self)).sqrt())).atan().doubled(1)
}

pub fn Real.apply(self, function: Str) -> Real {
  match function {
    "sin" => @sin()
    "cos" => @cos()
    "tan" => @sin().over(@cos())
    "asin" => @asin()
    "acos" => @whole(1).minus(self).doubled(-1).sqrt().asin().doubled(1)
    "atan" => @atan()
    "sinh" => @sinh()
    "cosh" => @cosh()
    "tanh" => @sinh().over(@cosh())
    "exp" => @exp()
    "ln" => @ln()
    "abs" => @abs()
    "sign" => @whole(@digits.sign())
    else => panic("there's no such function")
  }
}

// The value of one of the program's formulas, which mustn't have debris.
pub fn value_of(formula: Formula, x: Real) -> Real {
  var values = List<Real>()
  for id, cell in formula.cells {
    values.push(match cell.tag() {
      :small | :fraction => of_fraction(numbers.decode(formula.cells, cell), x.bits)
      :pi => x.pi()
      :sum => values[cell.left()].plus(values[cell.right()])
      :scaled | :product => values[cell.left()].times(values[cell.right()])
      :power => values[cell.left()].power(values[cell.right()])
      :call => values[cell.left()].apply(formula.function(u32(id)).name)
      :x | :digit | :positive | :negative | :forwarded => x
    })
  }

  values[formula.root]
}

test "each function has its known value, to 45 places" {
  (function, argument, expected) = each(
    ("sin", "1e20", "-0.6452512852657808442058117113125230074069041967"),
    ("cos", "-2.5", "-0.8011436155469337148335027904673516644285678488"),
    ("tan", "1.5", "14.1014199471717193876460836519877564456595435772"),
    ("asin", "-0.9", "-1.1197695149986341866866770558453996158951621864"),
    ("acos", "-0.3", "1.8754889808102941272033246528672806090531447314"),
    ("atan", "3", "1.2490457723982544258299170772810901230778294041"),
    ("sinh", "0.25", "0.2526123168081683079141251505420579055197542874"),
    ("cosh", "3", "10.0676619957777658419539360351158898368098037154"),
    ("tanh", "-2", "-0.9640275800758168839464137241009231502550299762"),
    ("exp", "-1.5", "0.2231301601484298289332804707640125213421716294"),
    ("ln", "1e-30", "-69.0775527898213705205397436405309262280330446589"),
  )

  error = parse(argument, 256).apply(function).minus(parse(expected, 256))
  expect error.abs().at_most(parse("1e-45", 256))
}
