import ./formula { Function }
import ./real { Real }

const model_bits = 900

// Returns none outside the function's domain.
fn applied(function: Function, x: Interval, bits: Int) -> Interval? {
  precision = Precision(bits)
  is_within_one = interval.of(1).minus(x.abs(), 64).is_nonnegative()
  match function {
    :sin => sin(x, precision)
    :cos => cos(x, precision)
    :tan => none
    :asin => if is_within_one { asin(x, bits) } else { none }
    :acos => if is_within_one { acos(x, precision) } else { none }
    :atan => atan(x, bits)
    :sinh => sinh(x, bits)
    :cosh => cosh(x, bits)
    :tanh => tanh(x, bits)
    :exp => exp(x, bits)
    :ln => if x.is_positive() { ln(x, bits) } else { none }
    :abs => x.abs()
    :sign => x.sign()
  }
}

fn real_ends(x: Interval) -> (Real, Real) {
  (low, high) = x.ends()
  (real.of_fraction(low, model_bits), real.of_fraction(high, model_bits))
}

// The model's own rounding is allowed for.
fn holds(x: Interval, truth: Real) -> Bool {
  (low, high) = real_ends(x)
  slack = truth.abs().doubled(100 - model_bits)
  low.at_most(truth.plus(slack)) and truth.minus(slack).at_most(high)
}

type Bits = Int where 8 <= it <= 400
type Halvings = Int where 6 <= it <= 40

test "a function's result holds its value all over the argument" (
  function: Function,
  start: i16,
  width: u16,
  halvings: Halvings,
  bits: Bits,
) {
  set_time_limit(120s)
  x = interval.between(start, Int(start) + width).doubled(-halvings)
  result = applied(function, x, bits) else return
  (low, high) = real_ends(x)
  for k in 0..=4 {
    inside = low.plus(high.minus(low).times(real.ratio(k, 4, model_bits)))
    expect holds(result, inside.apply(function.name))
  }
}

test "at a point, it's nearly as tight as its bits allow" (
  function: Function,
  top: i16,
  halvings: Halvings,
  bits: Bits,
) {
  set_time_limit(120s)
  x = interval.of(top).doubled(-halvings)
  result = applied(function, x, bits + 64) else return
  expect holds(result, real_ends(x).0.apply(function.name))
  expect result.is_point()
    or result.upper().minus(result.lower(), 64).magnitude() < result.magnitude() - bits
}

test "the ends of a domain, and the exact values, are held" {
  x = interval.of(each(-1, 0, 1))
  for function in Function.all {
    if applied(function, x, 200) is some(result) {
      expect holds(result, real_ends(x).0.apply(function.name))
    }
  }
}

test "a huge or tiny argument takes no more bits" {
  (tiny, huge) = (interval.of(1).doubled(-4_000_000), interval.of(1).doubled(4_000_000))
  for function in [Function.sin, :asin, :atan, :sinh, :tanh] {
    result = applied(function, tiny, 100) else panic("it's defined")
    expect result.minus(tiny, 100).magnitude() < tiny.magnitude() - 90
  }

  expect tanh(huge, 100).minus(interval.of(1), 100).magnitude() < -90
  expect atan(huge, 100).minus(pi(100).doubled(-1), 100).magnitude() < -90
  expect holds(
    ln(huge, 100),
    real.ratio(2, 1, model_bits).apply("ln").times(real.ratio(4_000_000, 1, 64)),
  )
  expect exp(huge.negated(), 100).magnitude() < -8_000_000
  expect sin(huge, Precision(100)).ends() == interval.between(-1, 1).ends()
}

test "a large angle is reduced by enough of pi" {
  result = sin(interval.of(3).doubled(75), Precision(100))
  expect holds(result, real.ratio(3, 1, model_bits).doubled(75).apply("sin"))
  expect result.upper().minus(result.lower(), 64).magnitude() < -90
}
