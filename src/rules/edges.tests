// What plain --at trusts near the edge of the domain of a power, asin or acos.
import random
import server/scenarios { run_command }
import /src/main { BadPoint, is_refused_or_doubted, printed, value_at, with_tool }
import ./drawn { Order, surrounded, vanishing, with_x_as }

test "asin and acos have no value at a number just past 1" {
  expect value_at(each("x+asin(1+1e-20)", "x+acos(-1-1e-20)"), 1, "0") == "undefined"
}

type Places = Int where 0 <= it <= 1000

test "a number is judged exactly, however near the edge of a domain" (
  places: Places,
  order: Order,
) {
  // Each is defined where # is small and positive, and not where it's negative.
  steps = [
    "asin(1 - #)",
    "asin(# - 1)",
    "acos(1 - #)",
    "acos(x - x + # - 1)",
    "ln(#)",
    "sqrt(#)",
    "(#)^(1/3)",
  ]

  for step in steps {
    inside = step.replace("#", "1e-{places}")
    expect value_at("exp(x) + 0*{inside}", order, "0") == "1"
    for distance in ["1e-{places}", "1e{places}"] {
      outside = step.replace("#", "-{distance}")
      expect value_at("exp(x) + {outside}", order, "0") == "undefined"
      expect value_at("exp(x) + 0*{outside}", order, "0") == "undefined"
      expect value_at("x", order, "0*{outside}") fails BadPoint { .. }
    }
  }
}

test "a rounded argument is trusted if it stays within 1e-6 of its domain" {
  expect value_at("sqrt(1-x^2)", 0, "1") == "0 +/- 2.2e-8"
  expect value_at("asin(x)", 0, "1+1e-20") == "1.570796327 +/- 2.2e-8"
}

test "a negative base that rounds onto 0 is trusted, unless its exponent is a number" {
  expect value_at("x + (-1e-400)^pi", 1, "0") == "1"
  expect value_at("x + (-1e-400)^(1/2)", 1, "0") == "undefined"
}

test "a step that rounding has spoiled isn't trusted to be in its domain" with scenarios {
  with_tool(() => {
    for (line, digits) in [
      ("1+x^2*asin(4*(1-cos(x))/x^2) -n 0 --at 1e-9", "1"),
      ("x+x^4*(1/4-(1-cos(x))/x^2)^(3/2) --at 1e-9 --collect-always", "1"),
      ("sqrt(x)^2 --at sin(1e30)", "1"),
      ("x --at sqrt(sin(1e30))", "1"),
      ("sqrt(sinh(x)^2-cosh(x)^2+1/2) -n 0 --at 20", "0.7071067812"),
      ("sqrt(1e20-x^2) -n 0 --at 1e10", "0"),
    ] {
      expect run_command(line) == printed("{digits} +/- infinity")
    }
  })
}

// Each is 0 at x = 1. The larger # is, the further from that rounding may take it.
const blurred_zeros: List<Text> = [
  "(pi*x + 1e# - 1e# - pi)",
  "sin(1e#*pi*x)",
  "(cosh(#*x)^2 - sinh(#*x)^2 - 1)",
  "1e#*(exp(ln(7*x)) - 7)",
  "sign(sin(1e#*pi*x))",
]

// Each is defined where # is small and positive, and is as far outside its domain as # is below 0.
const steps_with_an_edge: List<Text> = [
  "sqrt(#)", "(#)^(3/2)", "(#)^(1/3)", "(#)^pi", "(#)^(x/2)", "asin(1 - (#))", "asin(# - 1)",
  "acos(1 - (#))", "acos(# - 1)",
]

type Blur = Int where 0 <= it <= 30

test "however its argument is rounded, no step that's over 1e-6 outside its domain is trusted" (
  seed: u64,
  blur: Blur,
  order: Order,
) {
  var rng = random.new(seed)
  zero = blurred_zeros[rng.below(blurred_zeros.size)].replace("#", "{blur}")
  outside = "{["", "-"][rng.below(2)]}{zero} - {["1.01e-6", "1e-4", "0.3", "1"][rng.below(4)]}"
  step = steps_with_an_edge[rng.below(steps_with_an_edge.size)]
  typed = step.replace("#", outside)
  hidden = vanishing[rng.below(vanishing.size)]
  for (text, at) in [
    (surrounded(edit rng, typed), "1"),
    ("x + {hidden.replace("#", "({typed})")}", "1"),
    ("x", with_x_as(typed, "1")),
    (
      "x + {hidden.replace("#", "({with_x_as(step, "1").replace("#", "x")})")}",
      with_x_as(outside, "1"),
    ),
  ] {
    expect is_refused_or_doubted(value_at(text, order, at) catch BadPoint(_) { continue })
  }
}

test "a step is trusted if it can't be over 1e-6 outside its domain" {
  // With 1e8, the base's error is about 2e-8, and with 1e11 it's 2e-5.
  step = steps_with_an_edge[each(0..steps_with_an_edge.size)]
  expect value_at("x + 0*{step.replace("#", "x + 1e8 - 1e8 - 1")}", 1, "1") == "1"
  expect value_at("x + 0*{step.replace("#", "x + 1e11 - 1e11 - 0.999")}", 1, "1") == "1"
  expect value_at("x + 0*{step.replace("#", "x + 1e11 - 1e11 - 1")}", 1, "1") == "1 +/- infinity"
}

test "a spoiled base is no cause for doubt if it's positive, or if its power is whole" {
  power = each("sqrt(exp(#))", "(#)^3", "(#)^1e30", "(#)^x", "(#)^sign(pi)")
  expect value_at("x + 0*{power.replace("#", "sin(1e30)")}", 0, "2") == "2"
}
