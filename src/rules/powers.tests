// Where a power of 0, or of a negative number, has a slope.
import random
import /src/heap { Heap }
import /src/main { value_at }
import ./drawn { Order, vanishing }

test "a power of 0 has no slope where it jumps" {
  expect value_at(each("0^x", "x*0^x"), each(1, 2, 20), "0") == "undefined"
  expect value_at("0^x", 0, "0") == "1" and value_at("0^x", 1, "1") == "0"
  expect value_at("x*x^0 + 0^0", 1, "0") == "1"
}

// What an operand is at x = 1. A blurred one is 0, but floating point just misses that.
type Operand = zero | blurred | positive

fn spellings(operand: Operand) -> List<Text> {
  match operand {
    :zero => [
      "0", "2 - 2", "exp(0) - 1", "sin(1) - sin(1)", "x - 1", "1 - x", "-ln(x)", "x - x", "0*x",
      "sqrt(0*x)", "x^0 - 1", "0^x",
    ]
    :blurred => ["sin(pi)", "sin(pi*x)"]
    :positive => ["2", "1/2", "pi", "x", "x + 1"]
  }
}

test "0^0 has a slope only if its exponent was typed with no x" (
  seed: u64,
  base: Operand,
  exponent: Operand,
  order: Order,
) {
  var rng = random.new(seed)
  (bases, exponents) = (spellings(base), spellings(exponent))
  (u, v) = (bases[rng.below(bases.size)], exponents[rng.below(exponents.size)])
  text = "exp(x - 1) + {vanishing[rng.below(vanishing.size)].replace("#", "(({u})^({v}))")}"
  shown = value_at(text, order, "1", heap: Heap(1000, collects_always: rng.below(2) == 0))

  may_jump = order > 0 and v.replace("exp", "").contains("x")
  if base is :zero and exponent is :zero and may_jump {
    expect shown == "undefined"
  } else if base is :positive or exponent is :positive {
    expect shown == "1"
  } else if may_jump {
    expect shown == "1 +/- infinity"
  } else {
    // An exponent that was rounded may have been negative, and negating x counts as rounding it.
    is_rounded = exponent is :blurred or v is "1 - x" | "-ln(x)"
    expect shown == (if is_rounded { "1 +/- infinity" } else { "1" })
  }
}

test "an operand that's only too small for a float makes no jump" {
  expect value_at(each("x + 0*exp(-1000)^x", "x + 0*1e-400^x", "x + 0^(x - x + 1e-400)"), 1, "0")
    == "1"
}

test "a negative number's power needs its exponent's derivative to simplify to 0" {
  expect value_at("(-2)^sign(x)", 1, "-0.81") == "0"
  expect value_at("(-1)^(0.5*(x + abs(x))*x)", 1, "-0.81") == "undefined"
  expect value_at("(-1)^(x + abs(x))", 1, "-0.81", :exact, Heap(100)) == "undefined"
}
