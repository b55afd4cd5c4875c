import ./rounding
import ./whole

fn effort() -> Effort {
  Effort { precision: Precision(200), fraction_bits: max_exact_bits, keeps_exact: false }
}

fn ratio(top: Int, bottom: Int = 1) -> Value { exact(Fraction(whole.of(top), whole.of(bottom))) }

// It's 0, but no precision shows that.
fn blurred_zero() -> Value { effort().call(:sin, effort().pi()) }

fn described(step: fn() -> Value fails Refusal) -> Text {
  value = step() catch e { return e.name }
  match value {
    :rational(number, true) => "{number.reduced()}"
    :rational(number, false) => "inexact {number.reduced()}"
    :near(bounds) => "about {rounding.of_interval(bounds.value, 5, 200) else "0"}"
    :unbounded => "unbounded"
  }
}

fn raised(base: Value, exponent: Value) -> Text { described(() => effort().power(base, exponent)) }
fn called(function: Function, u: Value) -> Text { described(() => effort().call(function, u)) }

test "a power is exact if its operands are, and it's a fraction" {
  expect raised(ratio(8), ratio(2, 3)) == "4" and raised(ratio(4, 9), ratio(-3, 2)) == "27/8"
  expect raised(ratio(-5, 2), ratio(-2)) == "4/25" and raised(ratio(0), ratio(0)) == "1"
  expect raised(ratio(-1), ratio(Int.max_value())) == "-1"
  expect raised(ratio(0), effort().pi()) == "0" and raised(ratio(1), effort().pi()) == "1"
  expect raised(ratio(8), ratio(1, 2)) == "about 2.8284"
  expect raised(ratio(9), ratio(1, 3)) == "about 2.0801"
  expect raised(each(effort().pi(), blurred_zero(), Value.unbounded), ratio(0)) == "1"
  expect raised(effort().pi(), blurred_zero()) == "about 1"
  expect effort().product(ratio(0), effort().pi()).is_exact()
}

// A whole number that's only known by the sign of an inexact value.
fn by_sign(n: Int) -> Value {
  effort().sum(effort().call(:sign, effort().pi()), ratio(n - 1))
}

test "what follows from an inexact fraction is exact only if any other value would give it too" {
  expect described(() => effort().product(by_sign(2), ratio(3))) == "inexact 6"
  expect described(() => effort().product(by_sign(0), each(ratio(3), effort().pi()))) == "inexact 0"
  expect described(() => effort().product(by_sign(each(0, 2)), ratio(0))) == "0"
  expect raised(ratio(1), by_sign(each(0, 2))) == "1" and raised(by_sign(2), ratio(0)) == "1"
  expect raised(ratio(0), by_sign(2)) == "0" and raised(ratio(0), by_sign(0)) == "inexact 1"
  expect raised(by_sign(1), ratio(2)) == "inexact 1" and raised(ratio(3), by_sign(2)) == "inexact 9"
  expect called(:cos, by_sign(0)) == "inexact 1"
}

test "a small effort can keep long fractions that are exact, and no others" {
  small = Effort { precision: Precision(200), fraction_bits: 62, keeps_exact: each(false, true) }
  expect small.power(ratio(3), ratio(100)).is_exact() == small.keeps_exact
  expect small.power(by_sign(3), ratio(100)) is :near(_)
}

test "a step of 10,000 digits is exact" {
  expect raised(ratio(10), ratio(9999)).size == 10_000
  expect raised(ratio(2), ratio(-33_219)).size == 10_002
  expect raised(ratio(-2), ratio(3_000_001)) == "about -1.941e903090"
}

test "a power is refused unless it's surely defined" {
  expect raised(ratio(-8), ratio(1, 3)) == "undefined"
    and raised(ratio(0), ratio(-1)) == "undefined"
  expect raised(ratio(-8), effort().pi()) == "undefined"
  expect raised(ratio(each(-8, 0)), blurred_zero()) == "unsettled"
  expect raised(blurred_zero(), each(ratio(-1), ratio(1, 2))) == "unsettled"
  expect raised(blurred_zero(), ratio(each(3, (1 << 40) + 1))) == "about 0"
  expect refuse_jump(ratio(0), ratio(0)) fails :undefined
  expect refuse_jump(blurred_zero(), ratio(0)) fails :unsettled
  expect refuse_jump(blurred_zero(), ratio(1)) succeeds
}

test "a function is refused unless it's surely defined" {
  expect called(:ln, ratio(each(0, -1))) == "undefined" and called(:ln, ratio(1)) == "0"
  expect called(:ln, blurred_zero()) == "unsettled"
  expect called(:asin, ratio(-1)) == "about -1.5708" and called(:acos, ratio(1)) == "0"
  expect called(:acos, effort().sum(ratio(1), blurred_zero())) == "unsettled"
  expect called(:tan, effort().product(effort().pi(), ratio(1, 2))) == "unsettled"

  tiny = effort().power(ratio(10), ratio(-9000))
  expect called(:asin, effort().sum(ratio(1), tiny)) == "undefined"
  expect called(:acos, effort().sum(ratio(1), effort().product(ratio(-2), tiny))) == "about 2e-4500"
}

test "abs is a fraction where its argument is, and sign wherever it's settled" {
  expect called(:abs, ratio(each(-3, 3), 4)) == "3/4"
    and called(each(Function.abs, :sign), ratio(0)) == "0"
  expect called(:sign, ratio(-3, 4)) == "-1" and called(:sign, ratio(3, 4)) == "1"

  minus_pi = effort().product(ratio(-1), effort().pi())
  expect called(:abs, minus_pi) == "about 3.1416" and called(:sign, minus_pi) == "inexact -1"
  expect called(:abs, :unbounded) == "unbounded"
  expect effort().call(:sign, each(blurred_zero(), Value.unbounded)) is :near(bounds)
    and bounds.ends() == interval.between(-1, 1).ends()
}

test "a step is only out of range if it surely is" {
  expect called(:exp, ratio(2_302_585)) == "about 9.112e999999"
  expect called(each(Function.exp, :sinh, :cosh), ratio(each(3_000_000, -3_000_000, 1 << 40)))
    == "out_of_range"

  wide = effort().product(blurred_zero(), effort().power(ratio(10), ratio(100)))
  expect called(each(Function.exp, :cosh), wide) == "unbounded"
  expect called(:atan, :unbounded) == "about 0" and called(:ln, :unbounded) == "unsettled"
}
