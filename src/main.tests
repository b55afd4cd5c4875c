// These tests run the real main on a simulated machine.
import random
import server/scenarios { CommandResult, run_command }
import ./helpers { worked_out }
import ./model
import ./real
import ./taylor

fn with_tool(scene: fn()) { scenarios.run(main, autostart: false, scene) }

fn printed(line: Str) -> CommandResult { CommandResult { stdout: "{line}\n" } }

fn refused(exit_code: u8, message: Str) -> CommandResult {
  CommandResult { exit_code, stderr: "derive: {message}\n" }
}

test "a derivative is printed, or summarised" with scenarios {
  with_tool(() => {
    expect run_command("x*sin(x)") == printed("sin(x) + x*cos(x)")
    expect run_command("-x^3 -n 2") == printed("-6*x")
    expect run_command("x*exp(x) -n 20") == printed("20*exp(x) + x*exp(x)")
    expect run_command("x+x -n 0") == printed("2*x")
    expect run_command("sin(sin(sin(x))) -n 20 --max-length 0")
      == printed("...\n[cut short: 4,001 distinct parts, and about 10^16 symbols in all]")
  })
}

test "a summary counts a long number's digits" with scenarios {
  with_tool(() => {
    expect run_command("1/x -n 1000 --max-length 20") == printed(
      "40238726007709377354...\n[cut short: 5 distinct parts, and about 10^3 symbols in all]"
    )
    expect run_command("1e-1000 -n 0 --max-length 5")
      == printed("1/100...\n[cut short: 1 distinct part, and about 10^3 symbols in all]")
  })
}

test "a summary counts equal parts once, after like terms are gathered" with scenarios {
  with_tool(() => {
    expect run_command("x^2*(sin(x)+cos(x)+pi)-pi*x^2 -n 0") == printed("x^2*sin(x) + x^2*cos(x)")
    expect run_command("x^2*(sin(x)+cos(x)+pi)-pi*x^2 -n 0 --max-length 5")
      == printed("x^2*s...\n[cut short: 8 distinct parts, and about 10^1 symbols in all]")
    expect run_command("exp(sin(x)) -n 14 --max-length 0")
      == printed("...\n[cut short: 163 distinct parts, and about 10^3 symbols in all]")
  })
}

test "a derivative is evaluated at a point" with scenarios {
  with_tool(() => {
    expect run_command("sin(x) --at pi/3") == printed("0.5")
    expect run_command("x^3 --at -1.5") == printed("6.75")
    expect run_command("x+10^400 --at 0") == printed("1")
    expect run_command("sin(x) --at pi/2") == printed("6.123233996e-17 +/- 1.1e-15")

    undefined =
      refused(1, "a step of the calculation is undefined, as far as floating point can tell")
    expect run_command("ln(x) --at -1") == undefined
    expect run_command("sqrt(x) --at 0") == undefined
    expect run_command("exp(x) --at 1000")
      == refused(1, "the value, or a step on the way to it, is too large for floating point")
    expect run_command("x --at x") == refused(2, "--at: expected a value that doesn't depend on x")
    expect run_command("x --at 1/0") == refused(2, "--at: division by zero")
    expect run_command("x --at 1,5") == refused(2, "--at: character 2: expected one of + - * / ^")
  })
}

test "each refusal has its message and exit code" with scenarios {
  with_tool(() => {
    expect run_command("1/(x-x)") == refused(1, "division by zero")
    expect run_command("2x") == refused(2, "character 2: expected one of + - * / ^")
    expect run_command("exp(sin(x)) -n 20 --heap 100")
      == refused(3, "the live cells don't fit in a heap of 100; try a larger --heap")
    for bad in ["", "x -n -1", "x --heap 0", "x --heap 1073741825"] {
      result = run_command(bad)
      expect result.exit_code == 2 and result.stdout == ""
    }
  })
}

test "a divisor that's always 0 may only be noticed by --at" with scenarios {
  with_tool(() => {
    expect run_command("1/((x+1)-(1+x))") == printed("0")
    expect run_command("1/((x+1)-(1+x)) --at 2") == refused(1, NoValue.undefined.message)
  })
}

test "--stats reports the forced collections" with scenarios {
  with_tool(() => {
    expect run_command("sin(x) --collect-always --stats") == CommandResult {
      stdout: "cos(x)\n",
      stderr: "cells allocated: 4\ncells differentiated: 2\ncollections: 7\ncells copied: 15\nmost cells kept: 4\n",
    }
  })
}

// What `--at` shows, with any `form` of true value, or else the name of its refusal.
fn value_at(
  text: Str,
  order: Size,
  at: Str,
  form: Form? = none,
  take heap: Heap = Heap(100_000),
) -> Text {
  options = Options {
    formula: cli.AnyText(text),
    order,
    at: cli.AnyText(at),
    digits: if form is some(:digits(count)) { count } else { none },
    exact: form is some(:exact),
    collect_always: false,
    stats: false,
  }

  (answer(edit heap, options) catch NoValue(e) { e.name }) catch Refusal(e) { e.name }
}

test "a pole that rounding hid still shows, after a bounded function or in a derivative" {
  expect value_at("atan(tan(x))", 1, "pi/2") == "1 +/- infinity"
  expect value_at("atan(tan(x))", 0, "pi/2") == "1.570796327 +/- infinity"
  expect value_at("1e12 + tanh(1/x)", 0, "sin(pi)") == "1e12 +/- infinity"
  expect value_at("atan(tan(x))", 1, "pi/3") == "1"
}

// Each has a pole where # is this point, and floating point just misses it.
const poles: List<(Text, Text)> = [
  ("tan(#)", "pi/2"),
  ("tan(3*#)", "pi/6"),
  ("1/sin(#)", "pi"),
  ("cos(#)^-3", "pi/2"),
  ("1/(#^3 - 2*#)", "sqrt(2)"),
  ("ln(#)", "sin(pi)"),
]

// Simplifying any of these keeps the part that's put in place of #.
const surroundings: List<Text> = [
  "sin(#)", "cos(#)", "atan(#)", "tanh(#)", "asin(tanh(#)/2)", "exp(-(#)^2)", "1e12 + #",
  "(#)/1e30", "x*(#)", "1/(3 + #)", "(#)^2", "(#)^(x - 1)", "1^(#)", "(-1)^(#)",
]

fn surrounded(edit rng: random.Rng, part: Str) -> Text {
  var text: Text = part
  for _ in 0..rng.below(4) {
    text = surroundings[rng.below(surroundings.size)].replace("#", text)
  }

  text
}

fn is_refused_or_doubted(shown: Str) -> Bool {
  shown.ends_with(" +/- infinity") or NoValue.from_name(shown) is not none
}

type Order = Int where 0 <= it <= 3

test "whatever surrounds a pole, no value there is trusted" (seed: u64, order: Order) {
  var rng = random.new(seed)
  (pole, point) = poles[rng.below(poles.size)]
  moving = surrounded(edit rng, pole.replace("#", "x"))
  expect is_refused_or_doubted(value_at(moving, order, point))

  // This pole isn't in the derivative at all.
  constant = surrounded(edit rng, pole.replace("#", "({point})"))
  expect is_refused_or_doubted(value_at("exp(x) + {constant}", order, "1"))
}

test "an overflow in the formula doesn't hide that it's undefined" {
  expect value_at("ln(x^201)", 1, "-100") == "undefined"
  expect value_at("ln(-exp(x))", 1, "1000") == "undefined"
  expect value_at("10^400 + ln(x)", 1, "-1") == "undefined"
  expect value_at("ln(x^201)", 1, "100") == "2.01"
  expect value_at("x + ln(exp(1000) - exp(1001))", 1, "0") == "1 +/- infinity"
  expect value_at("ln(2*exp(x))", 1, each("1000", "-720", "-1000")) == "1"
}

// None of these fits in a float.
const vast: List<Text> = [
  "exp(1000)", "10^400", "(-10^400)", "sinh(-800)", "(-pi)^1001", "(-pi)^1000",
]

// The sign of each of these follows from those of its parts. The @ stands for a second part.
const steps_with_a_sign: List<Text> = [
  "(#)*(@)", "(@)/(#)", "-(#)", "(#)^2", "(#)^-3", "atan(#)", "sinh(atan(#))", "tanh(atan(#))",
  "exp(atan(#))", "cosh(atan(#))", "pi^atan(#)",
]

const other_steps: List<Text> = ["# + @", "# - @", "sin(3*atan(#))", "cos(2*atan(#) + 1)"]

test "the logarithm of a part that overflows is trusted only if that part is positive" (
  seed: u64,
  is_sign_plain: Bool,
) {
  set_time_limit(120s)
  var rng = random.new(seed)
  steps = if is_sign_plain { steps_with_a_sign } else { steps_with_a_sign + other_steps }
  others = vast + ["2", "cos(2)"]
  var part = vast[rng.below(vast.size)], has_underflow = false
  for _ in 0..rng.below(4) {
    has_underflow |= precise_value(part).log2() < -1000
    step = steps[rng.below(steps.size)]
    part = step.replace("#", part).replace("@", others[rng.below(others.size)])
    _ = precise_value(part) catch DivisionByZero(_) { return }
  }

  truth = precise_value(part)
  is_positive = not truth.is_negative() and not truth.is_zero()
  shown = value_at("x + ln({part})", 1, "0")
  if shown == (if is_positive { "1" } else { "undefined" }) { return }

  // Floating point can't tell the sine of what underflowed from 0.
  expect not is_sign_plain and (shown == "1 +/- infinity" or shown == "undefined" and has_underflow)
}

fn precise_value(text: Str) -> real.Real { real.value_of(worked_out(text), real.ratio(0, 1, 2048)) }

test "whatever overflows beside an undefined step, the formula is refused" (seed: u64) {
  var rng = random.new(seed)
  undefined = ["ln(x)", "(1 + sqrt(x))", "asin(x)", "1/(x*x - 4)", "x^pi"][rng.below(5)]
  parts = [surrounded(edit rng, vast[rng.below(vast.size)]), surrounded(edit rng, undefined)]
  expect value_at("{parts[0]} + {parts[1]}", 1, "-2") == "undefined"
  expect value_at("{parts[1]} + {parts[0]}", 1, "-2") == "undefined"
}

test "a step that simplifying removes is still judged" with scenarios {
  with_tool(() => {
    undefined = refused(1, NoValue.undefined.message)
    expect run_command("sqrt(x)*x^(3/2) --at -3") == undefined
    expect run_command("sqrt(x)^2 --at -1") == undefined
    expect run_command("(x-1)^2/(x-1) --at 1") == undefined
    expect run_command("(x-1)^2/(x-1) -n 0 --at 1 --collect-always") == undefined
    expect run_command("x+0*tan(x) --at pi/2") == printed("1 +/- infinity")
    expect run_command("x^2 --at sqrt(-1)^2") == refused(2, "--at: {NoValue.undefined.message}")
    expect run_command("sqrt(x)^2") == printed("1")
  })
}

test "a step that simplifying removes goes by its sign if it has to, and keeps exact numbers" {
  expect value_at("ln(exp(x))+x^(6/3)/(1e30+1-1e30)", 1, "-1000") == "-1999"
  expect value_at("x*exp(x)/exp(x)", 0, "2") == "2"
  expect value_at("x + 0*ln(x^201)", 1, "100") == "1"
  expect value_at("x + 0*ln(x^201)", 1, "-100") == "undefined"
  expect value_at("x + 0/1e-400 + 0^1e-400 + sqrt(0)", 1, "1") == "1"
}

test "a point that's typed with an x is a mistake, whatever else it has" with scenarios {
  with_tool(() => {
    needs_x = refused(2, "--at: expected a value that doesn't depend on x")
    for at in ["x/x", "x-x+1", "x^0", "1+0*sin(x)", "1+0*ln(x)", "1/(x-x)", "1/0+x", "ln(-1)*x"] {
      expect run_command("x^2 --at {at}") == needs_x
    }

    expect run_command("x^2 --at exp(0)") == printed("2")
  })
}

test "a negative base that rounds onto 0 is trusted, unless its exponent is a number" {
  expect value_at("x + (-1e-400)^pi", 1, "0") == "1"
  expect value_at("x + (-1e-400)^(1/2)", 1, "0") == "undefined"
}

test "a mistake that comes after an undefined step is still reported" with scenarios {
  with_tool(() => {
    expect run_command("sqrt(x)^2+(x --at -1") == refused(2, "character 13: expected )")
    expect run_command("ln(x)+1/0 --at -1") == refused(1, "division by zero")
  })
}

test "steps that were simplified away take no room in the heap" {
  text = List.filled_by(200, k => "0*ln(x + {k})").join(" + ")
  expect value_at("x + {text}", 1, "0.5", heap: Heap(8)) == "1"
}

const exact_points = [-3.0, -1.0, 0.0, 0.5, 1.0, 2.0]

// Simplifying turns each of these into 0, whatever is put in place of #.
const vanishing: List<Text> = ["0*#", "(# - #)", "(#^0 - 1)", "(ln(exp(#)) - #)"]

// Returns the model's outcome, once the program has agreed with it.
fn expect_judged_as_typed(seed: u64, order: Order, x: F64) -> model.Outcome {
  tree = model.random_tree(seed)
  (text, outcome) = (tree.written(), tree.outcome(x, order))
  zero = vanishing[random.new(~seed).below(vanishing.size)].replace("#", text)
  shown = value_at(text, order, "{x}") catch DivisionByZero(_) { return :unsure }
  hidden = value_at("exp(x - {x}) + {zero}", order, "{x}")
  match outcome {
    :undefined => expect tree.refusals(x, order).has(shown) and hidden == shown
    :exact(_) | :rounded(_) => expect shown == unjudged_value(text, order, "{x}") and hidden == "1"
    :unsure => {}
  }

  // The point isn't differentiated, whatever the order.
  point = "3 + {with_x_as(zero, "{x}")}"
  as_point = value_at("exp(x - 3)", order, point) catch BadPoint(e) { e.reason }
  match tree.outcome(x, 0) {
    :undefined => expect as_point == NoValue.undefined.message or as_point == "division by zero"
    :exact(_) | :rounded(_) => expect as_point == "1"
    :unsure => {}
  }

  outcome
}

// The derivative's value, whether or not the formula has one.
fn unjudged_value(text: Str, order: Size, at: Str) -> Text {
  x = evaluate(worked_out(at), none)
  result = worked_out(text, order)
  "{evaluate(result, x)}" catch e { e.name }
}

test "there's a value only where each typed step has one" (seed: u64, order: Order) {
  for x in exact_points { _ = expect_judged_as_typed(seed, order, x) }
}

test "the model is sure of most formulas, and finds many undefined" {
  set_time_limit(120s)
  outcomes =
    List.filled_by(1200, k => expect_judged_as_typed(u64(k), k / 6 % 4, exact_points[k % 6]))
  expect outcomes.count(outcome => outcome is :undefined) >= 100
  expect outcomes.count(outcome => outcome is :unsure) <= 200
}

test "a pole leaves a value in doubt, even if it's simplified away or in the point" (
  seed: u64,
  order: Order,
) {
  var rng = random.new(seed)
  (pole, point) = poles[rng.below(poles.size)]
  zero = vanishing[rng.below(vanishing.size)].replace("#", "({pole})")
  expect value_at("x + {zero.replace("#", "x")}", order, point).ends_with(" +/- infinity")

  // As a constant, one divisor simplifies to 2^(3/2) - 2*sqrt(2), which is 0 in floating point too.
  constant = "1 + {zero.replace("#", "({point})")}"
  if point == "sqrt(2)" {
    expect (value_at("x", order, constant) catch BadPoint(e) { e.reason })
      == NoValue.undefined.message
  } else {
    expect value_at("x", order, constant).ends_with(" +/- infinity")
  }
}

test "steps are judged alike in any heap, whenever it collects" (seed: u64, order: Order, gap: u8) {
  set_time_limit(120s)
  text = "{model.random_tree(seed).written()} + 0*{model.random_tree(~seed).written()}"
  at = "{exact_points[gap % 6]}"
  expected = value_at(text, order, at) catch DivisionByZero(_) { return }
  expect value_at(text, order, at, heap: Heap(100_000, collects_always: true)) == expected
  expect value_at(text, order, at, heap: Heap(100_000, collects_every: 1 + gap % 7)) == expected
  for limit in 1..=40 {
    shown = value_at(text, order, at, heap: Heap(limit)) catch HeapFull(_) { continue }
    expect shown == expected
  }
}

test "a power of 0 has no slope where it jumps" {
  expect value_at(each("0^x", "x*0^x"), each(1, 2, 20), "0") == "undefined"
  expect value_at("0^x", 0, "0") == "1" and value_at("0^x", 1, "1") == "0"
  expect value_at("x*x^0 + 0^0", 1, "0") == "1"
}

// What an operand is at x = 1. A blurred one is 0, but floating point just misses that.
type Operand = zero | blurred | positive

fn spellings(operand: Operand) -> List<Text> {
  match operand {
    :zero => [
      "0", "2 - 2", "exp(0) - 1", "sin(1) - sin(1)", "x - 1", "1 - x", "-ln(x)", "x - x", "0*x",
      "sqrt(0*x)", "x^0 - 1", "0^x",
    ]
    :blurred => ["sin(pi)", "sin(pi*x)"]
    :positive => ["2", "1/2", "pi", "x", "x + 1"]
  }
}

test "0^0 has a slope only if its exponent was typed with no x" (
  seed: u64,
  base: Operand,
  exponent: Operand,
  order: Order,
) {
  var rng = random.new(seed)
  (bases, exponents) = (spellings(base), spellings(exponent))
  (u, v) = (bases[rng.below(bases.size)], exponents[rng.below(exponents.size)])
  text = "exp(x - 1) + {vanishing[rng.below(vanishing.size)].replace("#", "(({u})^({v}))")}"
  shown = value_at(text, order, "1", heap: Heap(1000, collects_always: rng.below(2) == 0))

  may_jump = order > 0 and v.replace("exp", "").contains("x")
  if base is :zero and exponent is :zero and may_jump {
    expect shown == "undefined"
  } else if base is :positive or exponent is :positive {
    expect shown == "1"
  } else if may_jump {
    expect shown == "1 +/- infinity"
  } else {
    // An exponent that was rounded may have been negative, and negating x counts as rounding it.
    is_rounded = exponent is :blurred or v is "1 - x" | "-ln(x)"
    expect shown == (if is_rounded { "1 +/- infinity" } else { "1" })
  }
}

test "an operand that's only too small for a float makes no jump" {
  expect value_at(each("x + 0*exp(-1000)^x", "x + 0*1e-400^x", "x + 0^(x - x + 1e-400)"), 1, "0")
    == "1"
}

test "asin and acos have no value at a number just past 1" {
  expect value_at(each("x+asin(1+1e-20)", "x+acos(-1-1e-20)"), 1, "0") == "undefined"
}

test "a rounded argument is trusted if it stays within 1e-6 of its domain" {
  expect value_at("sqrt(1-x^2)", 0, "1") == "0 +/- 2.2e-8"
  expect value_at("asin(x)", 0, "1+1e-20") == "1.570796327 +/- 2.2e-8"
}

test "a step that rounding has spoiled isn't trusted to be in its domain" with scenarios {
  with_tool(() => {
    for (line, digits) in [
      ("1+x^2*asin(4*(1-cos(x))/x^2) -n 0 --at 1e-9", "1"),
      ("x+x^4*(1/4-(1-cos(x))/x^2)^(3/2) --at 1e-9 --collect-always", "1"),
      ("sqrt(x)^2 --at sin(1e30)", "1"),
      ("x --at sqrt(sin(1e30))", "1"),
      ("sqrt(sinh(x)^2-cosh(x)^2+1/2) -n 0 --at 20", "0.7071067812"),
      ("sqrt(1e20-x^2) -n 0 --at 1e10", "0"),
    ] {
      expect run_command(line) == printed("{digits} +/- infinity")
    }
  })
}

// Each is 0 at x = 1. The larger # is, the further from that rounding may take it.
const blurred_zeros: List<Text> = [
  "(pi*x + 1e# - 1e# - pi)",
  "sin(1e#*pi*x)",
  "(cosh(#*x)^2 - sinh(#*x)^2 - 1)",
  "1e#*(exp(ln(7*x)) - 7)",
  "sign(sin(1e#*pi*x))",
]

// Each is defined where # is small and positive, and is as far outside its domain as # is below 0.
const steps_with_an_edge: List<Text> = [
  "sqrt(#)", "(#)^(3/2)", "(#)^(1/3)", "(#)^pi", "(#)^(x/2)", "asin(1 - (#))", "asin(# - 1)",
  "acos(1 - (#))", "acos(# - 1)",
]

fn with_x_as(text: Str, value: Str) -> Text {
  text.replace("exp", "@").replace("x", "({value})").replace("@", "exp")
}

type Blur = Int where 0 <= it <= 30

test "however its argument is rounded, no step that's over 1e-6 outside its domain is trusted" (
  seed: u64,
  blur: Blur,
  order: Order,
) {
  var rng = random.new(seed)
  zero = blurred_zeros[rng.below(blurred_zeros.size)].replace("#", "{blur}")
  outside = "{["", "-"][rng.below(2)]}{zero} - {["1.01e-6", "1e-4", "0.3", "1"][rng.below(4)]}"
  step = steps_with_an_edge[rng.below(steps_with_an_edge.size)]
  typed = step.replace("#", outside)
  hidden = vanishing[rng.below(vanishing.size)]
  for (text, at) in [
    (surrounded(edit rng, typed), "1"),
    ("x + {hidden.replace("#", "({typed})")}", "1"),
    ("x", with_x_as(typed, "1")),
    (
      "x + {hidden.replace("#", "({with_x_as(step, "1").replace("#", "x")})")}",
      with_x_as(outside, "1"),
    ),
  ] {
    expect is_refused_or_doubted(value_at(text, order, at) catch BadPoint(_) { continue })
  }
}

test "a step is trusted if it can't be over 1e-6 outside its domain" {
  // With 1e8, the base's error is about 2e-8, and with 1e11 it's 2e-5.
  step = steps_with_an_edge[each(0..steps_with_an_edge.size)]
  expect value_at("x + 0*{step.replace("#", "x + 1e8 - 1e8 - 1")}", 1, "1") == "1"
  expect value_at("x + 0*{step.replace("#", "x + 1e11 - 1e11 - 0.999")}", 1, "1") == "1"
  expect value_at("x + 0*{step.replace("#", "x + 1e11 - 1e11 - 1")}", 1, "1") == "1 +/- infinity"
}

test "a spoiled base is no cause for doubt if it's positive, or if its power is whole" {
  power = each("sqrt(exp(#))", "(#)^3", "(#)^1e30", "(#)^x", "(#)^sign(pi)")
  expect value_at("x + 0*{power.replace("#", "sin(1e30)")}", 0, "2") == "2"
}

type Places = Int where 0 <= it <= 1000

test "a number is judged exactly, however near the edge of a domain" (
  places: Places,
  order: Order,
) {
  // Each is defined where # is small and positive, and not where it's negative.
  steps = [
    "asin(1 - #)",
    "asin(# - 1)",
    "acos(1 - #)",
    "acos(x - x + # - 1)",
    "ln(#)",
    "sqrt(#)",
    "(#)^(1/3)",
  ]

  for step in steps {
    inside = step.replace("#", "1e-{places}")
    expect value_at("exp(x) + 0*{inside}", order, "0") == "1"
    for distance in ["1e-{places}", "1e{places}"] {
      outside = step.replace("#", "-{distance}")
      expect value_at("exp(x) + {outside}", order, "0") == "undefined"
      expect value_at("exp(x) + 0*{outside}", order, "0") == "undefined"
      expect value_at("x", order, "0*{outside}") fails BadPoint { .. }
    }
  }
}

// True values

test "--exact prints a fraction, or says that it knows of none" with scenarios {
  with_tool(() => {
    expect run_command("1/(1+exp(-x)) -n 21 --at 0 --exact --collect-always")
      == printed("4722116521/4")
    expect run_command("exp(exp(x)-1) -n 20 --at 0 --exact --max-length 3")
      == printed("51724158235372")
    expect run_command("1/x -n 3 --at 2 --exact") == printed("-3/8")
    expect run_command("ln(x) --at 2 --exact") == printed("1/2")
    expect run_command("x^(2/3)+0^pi+1^pi -n 0 --at 8 --exact") == printed("5")
    expect run_command("x*sin(x+1) -n 0 --at 0 --exact") == printed("0")
    expect run_command("sqrt(1-x^2) -n 0 --at 1 --exact") == printed("0")
    expect run_command("x/x --at 1e-400 --exact") == printed("0")
    expect run_command("x^(x+0.5) -n 0 --at -2.5 --exact") == printed("4/25")
    for inexact in ["exp(x) --at 1", "sin(x) --at pi", "pi^x -n 0 --at sin(pi)"] {
      expect run_command("{inexact} --exact")
        == refused(1, "the value is not known to be a fraction")
    }

    expect run_command("x --exact").exit_code == 2
  })
}

test "a value to the power of an exact 0 is exact, if it's defined" with scenarios {
  with_tool(() => {
    expect run_command("pi^x -n 0 --at 0 --exact") == printed("1")
    expect run_command("x*(-pi)^(x-2)/3 -n 0 --at 2 --exact") == printed("2/3")
    expect run_command("ln(x-1)^x -n 0 --at 0 --exact") == refused(1, Refusal.undefined.message)
    expect run_command("tan(pi/2)^x -n 0 --at 0 --exact") == refused(1, Refusal.unsettled.message)
  })
}

test "--exact judges each step by its true value" with scenarios {
  with_tool(() => {
    undefined = Refusal.undefined.message
    for line in [
      "asin(x) -n 0 --at 1+1e-20",
      "sqrt(x)^2 --at -1e-400",
      "x*0^x --at 0",
      "sqrt(x) --at 0",
      "x+(-1e-400)^pi --at 0",
      "tan(pi/2)+ln(x) --at -1",
      "x+asin(1+1e-1025) --at 0",
    ] {
      expect run_command("{line} --exact") == refused(1, undefined)
    }

    expect run_command("x+0*tan(x) --at pi/2 --exact") == refused(1, Refusal.unsettled.message)
    expect run_command("x+0*tan(x) --at pi/2+1e-1990 --exact") == printed("1")
    expect run_command("x --at sqrt(-1)^2 --exact") == refused(2, "--at: {undefined}")
    expect run_command("x --at 0*tan(pi/2) --exact")
      == refused(2, "--at: {Refusal.unsettled.message}")
    expect run_command("x --at 9^9^9 --exact") == refused(2, "--at: {Refusal.out_of_range.message}")
    expect run_command("x --at x/x --exact") == refused(2, "--at: {NoValue.needs_x.message}")
  })
}

test "--digits prints the true value, correctly rounded" with scenarios {
  with_tool(() => {
    for (line, expected) in [
      ("sin(x)/x -n 20 --at 0.5 --digits 30", "0.0422876312539399626985247890927"),
      ("1/(1+exp(-x)) -n 20 --at -800 --digits 12", "3.66787458418e-348"),
      ("1/x --at 20 --digits 1", "-0.003"),
      ("1/x -n 171 --at 1 --digits 5 --max-length 1", "-1.241e309"),
      ("exp(exp(x)-1) -n 20 --at 0 --digits 14", "51724158235372"),
      ("exp(exp(x)-1) -n 20 --at 0 --digits 3", "5.17e13"),
      ("sqrt(1-x^2) -n 0 --at 1 --digits 5", "0"),
      ("x/x --at 1e-400 --digits 5", "0"),
      ("x^(x+0.5) -n 0 --at -2.5 --digits 5", "0.16"),
      ("sin(x) --at pi --digits 5", "-1"),
      ("sin(x) -n 0 --at pi+1e-1995 --digits 5", "-1e-1995"),
      ("x^2 -n 0 --at 1.5e-4000 --digits 2", "2.3e-8000"),
      ("x^2-1e-8000 -n 0 --at 1e-4000 --digits 2", "0"),
      ("(1+1/x)^x -n 0 --at 1e5000 --digits 5", "2.7183"),
      ("x*pi -n 0 --at 1e-1000000 --digits 3", "3.14e-1000000"),
      ("x*tanh(x) -n 0 --at 1e1000000 --digits 3", "1e1000000"),
    ] {
      expect run_command(line) == printed(expected)
    }
  })
}

test "--digits gives a bound or refuses, where it can't settle a value" with scenarios {
  with_tool(() => {
    (value, bound) = run_command("sin(x) -n 2 --at pi --digits 5").stdout.trim().cut_text(" +/- ")
    expect value == "0" and real.parse(bound else "1", 64).at_most(real.parse("1e-2005", 64))
    expect run_command("sin(x)^2 -n 0 --at pi/6 --digits 1").stdout.ends_with(" +/- 0.051\n")
    expect run_command("sin(x) -n 0 --at 1e100000 --digits 5") == printed("0 +/- 1")

    for (line, refusal) in [
      ("asin(x) -n 0 --at 1+1e-20", Refusal.undefined),
      ("x+0*tan(x) --at pi/2", :unsettled),
      ("exp(x) --at 1e7", :out_of_range),
      ("exp(1e3000*sin(x)) -n 0 --at pi", :unsettled_range),
    ] {
      expect run_command("{line} --digits 5") == refused(1, refusal.message)
    }

    expect run_command("x+exp(1e3000*sin(pi)) --at 1 --digits 5") == printed("1")
    for bad in [
      "--digits 5",
      "--at 1 --digits 5 --exact",
      "--at 1 --digits 0",
      "--at 1 --digits 1001",
    ] {
      result = run_command("x {bad}")
      expect result.exit_code == 2 and result.stdout == ""
    }
  })
}

fn read_number(text: Str) -> real.Real {
  (top, bottom) = text.cut('/')
  real.parse(top, 800).over(real.parse(bottom else "1", 800))
}

type FewDigits = Int where 1 <= it <= 60

test "true values agree with a formula's Taylor series" (
  seed: u64,
  order: Order,
  digits: FewDigits,
) {
  set_time_limit(120s)
  tree = model.random_tree(seed)
  at = ["0.37", "-0.81", "1.9", "4", "0.25"][random.new(~seed).below(5)]
  truth = taylor.derivative(tree, real.parse(at, 800), order) catch real.NoValue(_) { return }
  noise = real.parse("1e-120", 800)
  for form in [Form.exact, :digits(digits)] {
    shown = value_at(tree.written(), order, at, form) catch DivisionByZero(_) { return }

    // The model takes a step that rounds onto an edge to be on it.
    if shown == "unsettled" or shown == "not_a_fraction" and form is :exact { continue }

    (value, bound) = shown.cut_text(" +/- ")
    allowed = if form is :exact { "0" } else { bound else half_of_last_place(value, digits) }
    expect read_number(value).minus(truth).abs().at_most(real.parse(allowed, 800).plus(noise))
  }
}

fn half_of_last_place(value: Str, digits: Int) -> Text {
  (significand, exponent) = value.trim_prefix("-").cut('e')
  (before, after) = significand.cut('.')
  first = (before + (after else "")).bytes.find_where(c => c != '0') else return "0"
  "5e{((exponent else "0").to_int() else panic("it's a number")) + before.size - 1 - first - digits}"
}

test "there's a true value only where each typed step has one" (seed: u64, order: Order, pick: u8) {
  set_time_limit(120s)
  (tree, x) = (model.random_tree(seed), exact_points[pick % 6])
  hidden = "x^3 + {vanishing[pick / 6 % 4].replace("#", tree.written())}"
  for form in [Form.exact, :digits(5)] {
    shown = value_at(hidden, order, "{x}", form) catch DivisionByZero(_) { return }

    match tree.outcome(x, order) {
      :undefined => expect tree.refusals(x, order).has(shown)
      :exact(_) | :rounded(_) => expect shown == value_at("x^3", order, "{x}", form, Heap(100))
      :unsure => {}
    }
  }
}

// Each of these is a fraction if # and @ are, and many have factors that cancel.
const rational_steps: List<Text> = [
  "# + @",
  "# - @",
  "(#)*(@)",
  "(#)/(@)",
  "(#)^2",
  "1/(1 + (#)^2)",
  "abs(#)",
  "6*(#)/35 + 1/10",
  "(# + 1)*(@) - (#)*(@)",
]

test "a long fraction is the one that reducing every step gives" (
  seed: u64,
  top: Int,
  bottom: u64,
) {
  var rng = random.new(seed), parts: List<Text> = ["x", "x"]
  for _ in 0..1 + rng.below(4) {
    step = rational_steps[rng.below(rational_steps.size)]
    (latest, other) = (parts[parts.size - 1], parts[rng.below(parts.size)])
    parts.push("({step.replace("#", latest).replace("@", other)})")
  }

  // With the point in place of x, the simplifier works it out, unless a power is very long.
  (text, at) = (parts[parts.size - 1], "{top}/({bottom} + 1)")
  simplified = worked_out(with_x_as(text, at)) catch DivisionByZero(_) { return }
  expected = simplified.number(simplified.root) else return
  expect value_at(text, 0, at, :exact) == "{expected}"
  expect value_at(text, 0, at, :digits(30)) == rounding.of_fraction(expected, 30)
}

test "it's a step's length in lowest terms that decides whether it's exact" {
  // At this point, x has 6,000 digits on each side of its bar.
  at = "(1e3000 + 1)^2/1e6000"
  for (text, expected) in [
    ("(x + 1)*(x + 2)", "not_a_fraction"),
    ("(x + 1)/(1 + x)", "1"),
    ("(x + 1 - x)*(x + 2 - x)*(x + 3 - x)", "6"),
    ("(-1)^(x + 1 - x)", "-1"),
    ("sqrt(x + 3 + x - 2*x + 1)", "2"),
  ] {
    expect value_at(text, 0, at, :exact) == expected
  }
}

test "whatever surrounds a pole, there's no true value there" (seed: u64, order: Order) {
  set_time_limit(120s)
  var rng = random.new(seed)
  (pole, point) = poles[rng.below(poles.size)]
  text = "x + 0*({surrounded(edit rng, pole.replace("#", "x"))})"
  expect value_at(text, order, point, :digits(5)) is "unsettled" | "undefined"
}

test "a true value is the same in any heap, and fits wherever --at does" (
  seed: u64,
  order: Order,
  gap: u8,
) {
  set_time_limit(120s)
  text = "{model.random_tree(seed).written()} + 0*{model.random_tree(~seed).written()}"
  at = ["1/3", "sqrt(2)", "1e10 + 0*ln(3)", "-1", "0"][gap % 5]
  form: Form = if gap % 2 == 0 { :exact } else { :digits(20) }
  expected = value_at(text, order, at, form) catch DivisionByZero(_) { return }
  expect value_at(text, order, at, form, Heap(100_000, collects_always: true)) == expected
  expect value_at(text, order, at, form, Heap(100_000, collects_every: 1 + gap % 7)) == expected

  for limit in 1..=200 {
    plain = value_at(text, order, at, heap: Heap(limit)) catch HeapFull(_) { continue }

    // Plain --at doesn't differentiate a formula that it refuses as typed.
    if plain is "undefined" | "corner" { return }
    expect value_at(text, order, at, form, Heap(limit)) == expected
    return
  }
}

// Absolute values and signs

test "abs and sign work in the formula and in the point, with every option" with scenarios {
  with_tool(() => {
    for (line, expected) in [
      ("abs(x)", "sign(x)"),
      ("abs(-3)*x^2+abs(x)+sign(x) -n 2", "6"),
      ("ln(abs(cos(x)))", "-sin(x)/cos(x)"),
      ("ln(abs(x)) --at -2", "-0.5"),
      ("ln(abs(x^201)) --at -100", "-2.01"),
      ("ln(abs(cos(x))) -n 20 --at 2 --digits 25", "-2702875362398563662878330"),
      ("x*abs(x^2-4) -n 2 --at 1", "-6"),
      ("x^2 --at sign(-pi)*abs(cos(pi))", "-2"),
      ("sign(x)*abs(x)^(3/2) -n 3 --at -4 --exact --collect-always", "-3/64"),
      ("abs(x-1)/x -n 5 --at sign(-7)*abs(-1/2) --exact", "-7680"),
      ("abs(sin(x)) --at 4 --digits 20", "0.65364362086361191464"),
      ("sign(x) -n 0 --at -1e-2000 --exact", "-1"),
      ("sign(sin(x)) -n 0 --at pi+1e-1995 --digits 5", "-1"),
      ("sign(sin(x)) -n 0 --at pi --digits 5", "0 +/- 1"),
    ] {
      expect run_command(line) == printed(expected)
    }

    expect run_command("abs(x) --at pi --exact") == refused(1, Refusal.not_a_fraction.message)
    expect run_command("abs(x*exp(1e3000*sin(x))) -n 0 --at pi --digits 5")
      == refused(1, Refusal.unsettled_range.message)
  })
}

test "abs and sign pass on the sign of what's too large or small for a float" {
  expect value_at("x + 0*ln(abs(x^201))", 1, each("-100", "-0.001")) == "1"
  expect value_at("x + 0*ln(sign(x^201))", 1, each("100", "0.001")) == "1"
  expect value_at("x + 0*ln(sign(x^201))", 1, each("-100", "-0.001")) == "undefined"
}

test "abs and sign have a value where their argument is 0, but no slope" with scenarios {
  with_tool(() => {
    for (option, message) in [
      ("", NoValue.corner.message),
      (" --exact", Refusal.corner.message),
      (" --digits 5", Refusal.corner.message),
    ] {
      for line in [
        "abs(x) --at 0",
        "abs(x) -n 20 --at 0",
        "sign(x) --at 0",
        "abs(x^2-4) -n 2 --at -2",
        "abs(x-0.1) --at 0.1 --collect-always",
        "x*abs(x) -n 2 --at 0",
        "x+0*sign(x) --at 0",
      ] {
        expect run_command("{line}{option}") == refused(1, message)
      }

      expect run_command("abs(x)+sign(x) -n 0 --at 0{option}") == printed("0")
      expect run_command("x+abs(x-x)+sign(0*x)+abs(sin(pi)) --at abs(0)+sign(0){option}")
        == printed("1")
    }
  })
}

test "a refusal at a corner doesn't say that there's no derivative" with scenarios {
  with_tool(() => {
    corner = "the argument of abs or sign is 0"
    so = "so this program cannot tell whether the derivative exists"
    expect run_command("x*abs(x) --at 0 {each("--exact", "--digits 5")}")
      == refused(1, "{corner}, {so}")
    expect run_command("x*abs(x) --at 0")
      == refused(1, "{corner}, as far as floating point can tell, {so}")
  })
}

test "a slope is in doubt where rounding may hide that the argument is 0" with scenarios {
  with_tool(() => {
    expect run_command("abs(sin(x)) --at pi") == printed("-1 +/- infinity")
    expect run_command("sign(sin(x)) --at pi") == printed("0 +/- infinity")
    for option in ["--exact", "--digits 5"] {
      expect run_command("sign(sin(x)) --at pi {option}") == refused(1, Refusal.unsettled.message)
      expect run_command("sign(sin(x)) --at pi+1e-1990 {option}") == printed("0")
      expect run_command("abs(x) --at -1e-400 {option}") == printed("-1")
    }
  })
}

// At x = 1, where # is 0, each of these has a value, may have one, or is out of range.
const beside_a_corner: List<Text> = [
  "x", "sqrt(#)", "1/(1 + #)", "tan(pi*x/2)", "abs(sin(pi*x))", "exp(1e7*x)", "sign(1 - x^2)",
]

const undefined_beside_a_corner: List<Text> = [
  "ln(#)", "1/(#)", "(#)^-1", "1/(x - 1)", "asin(x + 1)", "0^(x - 1)", "sqrt(# - 1)",
]

test "a corner is named as the reason, unless another typed step is undefined" (
  seed: u64,
  order: Order,
  is_undefined: Bool,
) {
  set_time_limit(120s)
  var rng = random.new(seed)
  argument = ["x - 1", "ln(x)", "1 - x^2"][rng.below(3)]
  corner = "{["abs", "sign"][rng.below(2)]}({argument})"
  others = if is_undefined { undefined_beside_a_corner } else { beside_a_corner }
  var parts: List<Text> = [corner, "0*{others[rng.below(others.size)].replace("#", corner)}"]
  rng.shuffle(edit parts)

  (text, expected) = (parts.join(" + "), if is_undefined { "undefined" } else { "corner" })
  expect value_at(text, order + 1, "1", heap: Heap(1000, collects_always: rng.below(2) == 0))
    == expected
  for form in [Form.exact, :digits(5)] {
    expect value_at(text, order + 1, "1", form, Heap(1000)) == expected
  }
}

test "a corner doesn't hide a step that takes more precision to find undefined" {
  text = "abs(x) + ln(sin(pi + 1e-500)){each("", " + exp(1e7)")}"
  expect value_at(text, 1, "0", each(Form.exact, :digits(5)), Heap(1000)) == "undefined"
}

// Each is 0 at this point, and changes its sign there.
const crossings: List<(Text, Text)> = [
  ("x", "0"),
  ("1 - x", "1"),
  ("x^2 - 0.01", "-0.1"),
  ("ln(x)", "1"),
  ("cos(x)", "pi/2"),
  ("x^2 - 2", "sqrt(2)"),
  ("exp(x) - 3", "ln(3)"),
]

test "whatever surrounds a corner or a jump, no slope there is trusted" (seed: u64, order: Order) {
  set_time_limit(120s)
  var rng = random.new(seed)
  (argument, point) = crossings[rng.below(crossings.size)]
  text = surrounded(edit rng, "{["abs", "sign"][rng.below(2)]}({argument})")
  expect is_refused_or_doubted(value_at(text, order + 1, point))

  form: Form = if rng.below(2) == 0 { :exact } else { :digits(5) }
  expect value_at(text, order + 1, point, form) is "unsettled" | "undefined" | "corner"
}

test "a sign that rounding may have changed can't make a later step look defined" {
  // The sine is 0, or negative, though it's positive in floating point.
  at = each("pi", "pi + 1e-20")
  expect value_at("sign(sin(x))", 0, at) == "1 +/- 2"
  expect value_at("2 + 0*sign(sin(x))", 0, at) == "2"
  expect value_at("2 + 0*sqrt(sign(sin(x)) - 1/2)", 0, at) == "2 +/- infinity"
  expect value_at("2 + 0*asin(sign(sin(x)) - 3/2)", 0, at) == "2 +/- infinity"
  expect value_at("2 + 0*sqrt(x - 1/2)", 0, "sign(sin({at}))") == "2 +/- infinity"
}

test "the sign of a number is certain, however small it is" {
  expect value_at("sqrt(sign(1e-400))*x^2", 1, "sign(-1e-400)") == "-2"
}

test "a sign that's settled also settles a tie, a 0 or a whole exponent" with scenarios {
  with_tool(() => {
    expect run_command("0.15*abs(x) --at -pi --digits 1") == printed("-0.2")
    expect run_command("abs(x)/3-x/3 --at pi --digits 5") == printed("0")
    expect run_command("x^sign(x) -n 0 --at -pi --digits 5") == printed("-0.31831")
    expect run_command("x+0*(-2)^sign(pi) --at 1 --exact") == printed("1")
  })
}

test "--exact doesn't doubt a step that a settled sign shows to be defined" with scenarios {
  with_tool(() => {
    for at in ["sign(pi)", "(-1)^sign(pi)", "sqrt(sign(pi)/3-1/3)"] {
      expect run_command("x --at {at} --exact") == printed("1")
    }

    expect run_command("x^sign(x) --at -pi --digits 5") == printed("-0.10132")
    expect run_command("x^sign(x) --at -pi --exact") == refused(1, Refusal.not_a_fraction.message)
    expect run_command("x --at (-1)^sign(sin(pi)) --exact")
      == refused(2, "--at: {Refusal.unsettled.message}")
  })
}

// Each is a fraction, though it only comes to one by the sign of an inexact value.
const settled_by_sign: List<Text> = [
  "sign(pi)",
  "2*sign(-e)",
  "(sign(pi) - 1)",
  "(sign(sqrt(2))/3 - 1/3)",
  "(sign(ln(3))/3 + 2/3)",
  "(sign(pi)/3^50 + 1 - 1/3^50)",
]

// Whether these are defined, or exact, can turn on just which fraction # is.
const delicate_steps: List<Text> = [
  "(-1)^(#)", "(-pi)^(#)", "0^(#)", "1^(#)", "(#)^0", "(#)^x", "sqrt(#)", "asin(#)", "ln(#)",
  "1/(#)", "x*(#)", "x + #", "(#)/3 - 1/3", "sign(#)", "tan(pi*(#)/2)",
]

test "--exact settles what --digits does, and gives the same value or none" (
  seed: u64,
  order: Order,
  is_in_point: Bool,
) {
  set_time_limit(120s)
  var rng = random.new(seed), part = settled_by_sign[rng.below(settled_by_sign.size)]
  for _ in 0..=rng.below(3) {
    part = delicate_steps[rng.below(delicate_steps.size)].replace("#", part)
  }

  at = ["0", "1", "-2", "1/3", "-pi"][rng.below(5)]
  (text, point) = if is_in_point { ("x^2", with_x_as(part, at)) } else { ("x^2*({part})", at) }
  exact = (value_at(text, order, point, :exact) catch DivisionByZero(_) {
    return
  }) catch BadPoint(e) {
    "--at: {e.reason}"
  }

  rounded = value_at(text, order, point, :digits(30)) catch BadPoint(e) { "--at: {e.reason}" }
  if Refusal.from_name(rounded) is not none or rounded.starts_with("--at") {
    expect exact == rounded
  } else if exact != "not_a_fraction" {
    expect Refusal.from_name(exact) is none and value_at("x", 0, exact, :digits(30)) == rounded
  }
}

test "what follows from the sign of an inexact value is only exact where any value would be" {
  sign = settled_by_sign[each(0..settled_by_sign.size)]
  for (text, expected) in [
    ("#", "not_a_fraction"),
    ("# + x", "not_a_fraction"),
    ("cos(#)", "not_a_fraction"),
    ("(-1)^(#)", "not_a_fraction"),
    ("2^(#)", "not_a_fraction"),
    ("x*(-1)^(#)", "0"),
    ("((-1)^(#))^x", "1"),
    ("(x + 1)^((-1)^(#))", "1"),
    ("x^(2 + (-1)^(#))", "0"),
    ("x^(1 - abs((-1)^(#)))", "not_a_fraction"),
  ] {
    expect value_at(text.replace("#", sign), 0, "0", :exact) == expected
  }

  expect value_at("x", 0, sign, :exact) == "not_a_fraction"
}

test "a negative number's power needs its exponent's derivative to simplify to 0" {
  expect value_at("(-2)^sign(x)", 1, "-0.81") == "0"
  expect value_at("(-1)^(0.5*(x + abs(x))*x)", 1, "-0.81") == "undefined"
  expect value_at("(-1)^(x + abs(x))", 1, "-0.81", :exact, Heap(100)) == "undefined"
}
