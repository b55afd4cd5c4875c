// Plain --at goes by a step's sign where its value doesn't fit in a float.
import random
import /src/algebra { DivisionByZero }
import /src/helpers { worked_out }
import /src/main { value_at }
import /src/real
import ./drawn { surrounded }

test "an overflow in the formula doesn't hide that it's undefined" {
  expect value_at("ln(x^201)", 1, "-100") == "undefined"
  expect value_at("ln(-exp(x))", 1, "1000") == "undefined"
  expect value_at("10^400 + ln(x)", 1, "-1") == "undefined"
  expect value_at("ln(x^201)", 1, "100") == "2.01"
  expect value_at("x + ln(exp(1000) - exp(1001))", 1, "0") == "1 +/- infinity"
  expect value_at("ln(2*exp(x))", 1, each("1000", "-720", "-1000")) == "1"
}

test "abs and sign pass on the sign of what's too large or small for a float" {
  expect value_at("x + 0*ln(abs(x^201))", 1, each("-100", "-0.001")) == "1"
  expect value_at("x + 0*ln(sign(x^201))", 1, each("100", "0.001")) == "1"
  expect value_at("x + 0*ln(sign(x^201))", 1, each("-100", "-0.001")) == "undefined"
}

// None of these fits in a float.
const vast: List<Text> = [
  "exp(1000)", "10^400", "(-10^400)", "sinh(-800)", "(-pi)^1001", "(-pi)^1000",
]

// The sign of each of these follows from those of its parts. The @ stands for a second part.
const steps_with_a_sign: List<Text> = [
  "(#)*(@)", "(@)/(#)", "-(#)", "(#)^2", "(#)^-3", "atan(#)", "sinh(atan(#))", "tanh(atan(#))",
  "exp(atan(#))", "cosh(atan(#))", "pi^atan(#)",
]

const other_steps: List<Text> = ["# + @", "# - @", "sin(3*atan(#))", "cos(2*atan(#) + 1)"]

test "the logarithm of a part that overflows is trusted only if that part is positive" (
  seed: u64,
  is_sign_plain: Bool,
) {
  set_time_limit(120s)
  var rng = random.new(seed)
  steps = if is_sign_plain { steps_with_a_sign } else { steps_with_a_sign + other_steps }
  others = vast + ["2", "cos(2)"]
  var part = vast[rng.below(vast.size)], has_underflow = false
  for _ in 0..rng.below(4) {
    has_underflow |= precise_value(part).log2() < -1000
    step = steps[rng.below(steps.size)]
    part = step.replace("#", part).replace("@", others[rng.below(others.size)])
    _ = precise_value(part) catch DivisionByZero(_) { return }
  }

  truth = precise_value(part)
  is_positive = not truth.is_negative() and not truth.is_zero()
  shown = value_at("x + ln({part})", 1, "0")
  if shown == (if is_positive { "1" } else { "undefined" }) { return }

  // Floating point can't tell the sine of what underflowed from 0.
  expect not is_sign_plain and (shown == "1 +/- infinity" or shown == "undefined" and has_underflow)
}

fn precise_value(text: Str) -> real.Real { real.value_of(worked_out(text), real.ratio(0, 1, 2048)) }

test "whatever overflows beside an undefined step, the formula is refused" (seed: u64) {
  var rng = random.new(seed)
  undefined = ["ln(x)", "(1 + sqrt(x))", "asin(x)", "1/(x*x - 4)", "x^pi"][rng.below(5)]
  parts = [surrounded(edit rng, vast[rng.below(vast.size)]), surrounded(edit rng, undefined)]
  expect value_at("{parts[0]} + {parts[1]}", 1, "-2") == "undefined"
  expect value_at("{parts[1]} + {parts[0]}", 1, "-2") == "undefined"
}
