// The formula's functions, on intervals. Each shrinks its argument and adds up a series, all in
// interval arithmetic and with a bound for the terms that are left, so rounding needs no analysis.
// Too few bits can only make a result wide, and never wrong.
import ./interval { Interval }

pub type Precision { pub readonly bits: Int, pub readonly pi: Interval }

pub fn Precision.new(bits: Int) -> Precision { Precision { bits, pi: pi(bits) } }

// Machin's formula.
fn pi(bits: Int) -> Interval {
  work = working_bits(bits)
  first = atan_of_reciprocal(5, work).doubled(4)
  first.minus(atan_of_reciprocal(239, work).doubled(2), bits)
}

fn atan_of_reciprocal(n: Int, bits: Int) -> Interval {
  series(interval.of(1).over(interval.of(n), bits), interval.of(-1), bits, k => {
    (2 * k - 1, (2 * k + 1) * n * n)
  })
}

// An argument is shrunk to below 2^-this, which about balances that work with the series'.
fn smallness(bits: Int) -> Int { 2 + bits.isqrt() / 3 }

// This leaves room for what shrinking an argument loses.
fn working_bits(bits: Int) -> Int { bits + 2 * smallness(bits) + 32 }

// Term k is the one before, times `ratio` and the fraction that `factor` gives. Each has to be at
// most half of the one before, so that all those after the last add up to no more than it.
fn series(first: Interval, ratio: Interval, bits: Int, factor: fn(Int) -> (Int, Int)) -> Interval {
  var sum = copy first, term = copy first, k = 1
  loop {
    needed = bits - (first.magnitude() - term.magnitude())
    if needed <= 0 or term.is_zero() { return sum.plus(term.either_way(), bits) }

    (top, bottom) = factor(k)
    term = term
      .times(ratio, needed + 8)
      .times(interval.of(top), needed + 8)
      .over(interval.of(bottom), needed + 8)
    sum = sum.plus(term, bits)
    k += 1
  }
}

// For a function that only rises or only falls.
fn at_both_ends(x: Interval, bits: Int, f: fn(Interval, Int) -> Interval) -> Interval {
  at_lower = f(x.lower(), working_bits(bits))
  at_lower.joined(if x.is_point() { at_lower } else { f(x.upper(), working_bits(bits)) }, bits)
}

// Exponentials

// An exponential's argument has to be below this.
pub const max_exponent = 1 << 23

pub fn is_below_max_exponent(x: Interval) -> Bool {
  x.minus(interval.of(max_exponent), 64).is_negative()
}

pub fn exp(x: Interval, bits: Int) -> Interval {
  require is_below_max_exponent(x)

  at_both_ends(x, bits, (end, work) => {
    if is_below_max_exponent(end.negated()) {
      exp_at(end, work)
    } else {
      interval.between(0, 1).doubled(-max_exponent)
    }
  })
}

fn exp_at(x: Interval, bits: Int) -> Interval {
  halvings = max(x.magnitude() + smallness(bits), 0)
  var value = series(interval.of(1), x.doubled(-halvings), bits, k => (1, k))
  for _ in 0..halvings { value = value.times(value, bits) }
  value
}

pub fn sinh(x: Interval, bits: Int) -> Interval {
  require is_below_max_exponent(x.abs())

  at_both_ends(x, bits, sinh_at)
}

fn sinh_at(x: Interval, bits: Int) -> Interval {
  if x.magnitude() < -smallness(bits) { return sine_series(x, x.times(x, bits), bits) }

  rising = exp_at(x, bits)
  rising.minus(interval.of(1).over(rising, bits), bits).doubled(-1)
}

pub fn cosh(x: Interval, bits: Int) -> Interval { hypotenuse(sinh(x, bits), bits) }

pub fn tanh(x: Interval, bits: Int) -> Interval {
  at_both_ends(x, bits, (end, work) => {
    if end.abs().minus(interval.of(work), 64).is_positive() {
      nearly_one = interval.of(1).minus(interval.between(0, 1).doubled(-work), work)
      return if end.is_negative() { nearly_one.negated() } else { nearly_one }
    }

    opposite = sinh_at(end, work)
    opposite.over(hypotenuse(opposite, work), work)
  })
}

// The square root of 1 + x^2.
fn hypotenuse(x: Interval, bits: Int) -> Interval {
  interval.of(1).plus(x.power(2, bits), bits).sqrt(bits)
}

pub fn ln(x: Interval, bits: Int) -> Interval {
  require x.is_positive()

  at_both_ends(x, bits, (end, work) => {
    var root = copy end, doublings = 1
    while root.minus(interval.of(1), work).magnitude() > -smallness(work) {
      root = root.sqrt(work)
      doublings += 1
    }

    t = root.minus(interval.of(1), work).over(root.plus(interval.of(1), work), work)
    arc_series(t, t.times(t, work), work).doubled(doublings)
  })
}

// Circular functions

pub fn sin(x: Interval, precision: Precision) -> Interval { wave(x, precision, quarter_turns: 0) }
pub fn cos(x: Interval, precision: Precision) -> Interval { wave(x, precision, quarter_turns: 1) }

// The sine of x plus some quarter turns. Its slope is at most 1, so it's no further from its value
// in the middle than x is from there.
fn wave(x: Interval, precision: Precision, quarter_turns: Int) -> Interval {
  radius = x.upper().minus(x.middle(), 64).either_way()
  if radius.magnitude() > 0 or x.magnitude() > max_angle_bits { return interval.between(-1, 1) }

  // Taking whole turns from a large angle cancels as many bits as it has before the point.
  bits = working_bits(precision.bits) + max(x.magnitude(), 0)
  half_turn = if x.magnitude() > 64 { pi(bits) } else { precision.pi }
  var angle = x.middle().plus(half_turn.times(interval.of(quarter_turns), bits).doubled(-1), bits)
  if angle.magnitude() > 2 {
    turn = half_turn.doubled(1)
    angle = angle.minus(turn.times(angle.over(turn, bits).floor(), bits), bits)
  }

  small_sine(angle, working_bits(precision.bits)).plus(radius, precision.bits)
}

// Past this, working out enough of pi would be too slow.
const max_angle_bits = 1 << 16

// Goes by sin(3t) = sin(t) * (3 - 4*sin(t)^2).
fn small_sine(x: Interval, bits: Int) -> Interval {
  var angle = copy x, triplings = 0
  while angle.magnitude() > -smallness(bits) {
    angle = angle.over(interval.of(3), bits)
    triplings += 1
  }

  var sine = sine_series(angle, angle.times(angle, bits).negated(), bits)
  for _ in 0..triplings {
    sine = sine.times(interval.of(3).minus(sine.times(sine, bits).doubled(2), bits), bits)
  }

  sine
}

// x + x*square/3! + x*square^2/5! + ...
fn sine_series(x: Interval, square: Interval, bits: Int) -> Interval {
  series(x, square, bits, k => (1, 2 * k * (2 * k + 1)))
}

pub fn atan(x: Interval, bits: Int) -> Interval { at_both_ends(x, bits, atan_at) }

fn atan_at(x: Interval, bits: Int) -> Interval {
  var t = copy x, halvings = 0
  while t.magnitude() > -smallness(bits) {
    t = t.over(interval.of(1).plus(hypotenuse(t, bits), bits), bits)
    halvings += 1
  }

  arc_series(t, t.times(t, bits).negated(), bits).doubled(halvings)
}

// t + t*square/3 + t*square^2/5 + ...
fn arc_series(t: Interval, square: Interval, bits: Int) -> Interval {
  series(t, square, bits, k => (2 * k - 1, 2 * k + 1))
}

// This and `acos` need x to be from -1 to 1.
pub fn asin(x: Interval, bits: Int) -> Interval {
  at_both_ends(x, bits, (end, work) => {
    atan_at(end.over(interval.of(1).plus(other_side(end, work), work), work), work).doubled(1)
  })
}

pub fn acos(x: Interval, precision: Precision) -> Interval {
  at_both_ends(x, precision.bits, (end, work) => {
    half = atan_at(other_side(end, work).over(interval.of(1).plus(end.abs(), work), work), work)
    if end.is_negative() { precision.pi.minus(half.doubled(1), work) } else { half.doubled(1) }
  })
}

// The square root of 1 - x^2.
fn other_side(x: Interval, bits: Int) -> Interval {
  interval.of(1).minus(x, bits).times(interval.of(1).plus(x, bits), bits).sqrt(bits)
}
