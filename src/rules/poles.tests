// No value is trusted at a pole, though rounding may hide it.
import random
import /src/evaluate { NoValue }
import /src/main { BadPoint, is_refused_or_doubted, value_at }
import ./drawn { Order, poles, surrounded, vanishing }

test "a pole that rounding hid still shows, after a bounded function or in a derivative" {
  expect value_at("atan(tan(x))", 1, "pi/2") == "1 +/- infinity"
  expect value_at("atan(tan(x))", 0, "pi/2") == "1.570796327 +/- infinity"
  expect value_at("1e12 + tanh(1/x)", 0, "sin(pi)") == "1e12 +/- infinity"
  expect value_at("atan(tan(x))", 1, "pi/3") == "1"
}

test "whatever surrounds a pole, no value there is trusted" (seed: u64, order: Order) {
  var rng = random.new(seed)
  (pole, point) = poles[rng.below(poles.size)]
  moving = surrounded(edit rng, pole.replace("#", "x"))
  expect is_refused_or_doubted(value_at(moving, order, point))

  // This pole isn't in the derivative at all.
  constant = surrounded(edit rng, pole.replace("#", "({point})"))
  expect is_refused_or_doubted(value_at("exp(x) + {constant}", order, "1"))
}

test "a pole leaves a value in doubt, even if it's simplified away or in the point" (
  seed: u64,
  order: Order,
) {
  var rng = random.new(seed)
  (pole, point) = poles[rng.below(poles.size)]
  zero = vanishing[rng.below(vanishing.size)].replace("#", "({pole})")
  expect value_at("x + {zero.replace("#", "x")}", order, point).ends_with(" +/- infinity")

  // As a constant, one divisor simplifies to 2^(3/2) - 2*sqrt(2), which is 0 in floating point too.
  constant = "1 + {zero.replace("#", "({point})")}"
  if point == "sqrt(2)" {
    expect (value_at("x", order, constant) catch BadPoint(e) { e.reason })
      == NoValue.undefined.message
  } else {
    expect value_at("x", order, constant).ends_with(" +/- infinity")
  }
}

test "whatever surrounds a pole, there's no true value there" (seed: u64, order: Order) {
  set_time_limit(120s)
  var rng = random.new(seed)
  (pole, point) = poles[rng.below(poles.size)]
  text = "x + 0*({surrounded(edit rng, pole.replace("#", "x"))})"
  expect value_at(text, order, point, :digits(5)) is "unsettled" | "undefined"
}
