import random
import ./algebra { DivisionByZero }
import ./cell { Cell }
import ./helpers { worked_out }
import ./model
import ./real { Real }

fn derivative_at(text: Str, order: Size, x: F64) -> Estimate {
  evaluate(worked_out(text, order), Estimate { value: x, error: 0.0 })
}

fn shown(text: Str, order: Size, x: F64) -> Text { "{derivative_at(text, order, x)}" }

test shown {
  "x^3", 1, -2.0            => "12"
  "sin(x)", 2, 0.0          => "0"
  "-pi", 0, 0.0             => "-3.141592654"
  "x/3000", 1, 0.0          => "0.0003333333333"
  "10^10 - 1/10", 0, 0.0    => "1e10"
  "1.5e-7", 0, 0.0          => "1.5e-7"
  "1/x", 20, 1.0            => "2.432902008e18"
  "x^(10^30 + 1)", 0, -1.0  => "1 +/- 2"
  "exp(-x)", 0, 800.0       => "0 +/- 2.3e-308"
  "abs(x) - 3", 0, -3.0     => "0"
  "abs(x)", 20, -3.0        => "0"
  "sign(x) + 1", 0, -3.0    => "0"
  "sign(x)", 0, 0.0         => "0"
  "sign(sin(pi*x))", 0, 1.0 => "1 +/- 2"
  "sign(x^2 - 4)", 0, 2.0   => "0 +/- 1"
}

test "high derivatives at 0 are the known Bell, tangent and Euler numbers" {
  expect shown("exp(exp(x) - 1)", 20, 0.0) == "5.172415824e13"  // 51,724,158,235,372
  expect shown("tan(x)", 19, 0.0) == "2.908888511e13"           // 29,088,885,112,832
  expect shown("1/cos(x)", 20, 0.0) == "3.703711882e14"         // 370,371,188,237,525
}

test "a value that cancellation has spoiled says so" {
  // By the Taylor series, this is 0.0474018 to the digits shown.
  estimate = derivative_at("sin(x)/x", 20, 0.1)
  expect 1.0 < (estimate.value - 0.0474018).abs() <= estimate.error
  expect "{estimate}".contains(" +/- ")
}

fn shown_at(text: Str, at: Str) -> Text {
  "{evaluate(worked_out(text), evaluate(worked_out(at), none))}"
}

// Each of these once showed an error that was too small.
test shown_at {
  "ln(x)", "sin(pi)"              => "-36.63870901 +/- infinity"
  "1/x", "sin(pi)"                => "8.165619677e15 +/- infinity"
  "tan(x)", "pi/2"                => "1.633123935e16 +/- infinity"
  "sin(x)", "1e17 + 1"            => "-0.4645301048 +/- 2.1"
  "x^(1/9)", "sin(pi)"            => "0.01706087126 +/- 0.052"
  "x - 1e5", "1e5 + 1.0000000004" => "1 +/- 4.2e-10"
}

test "a formula may have no value" {
  expect derivative_at(each("1/x", "ln(x)", "sqrt(x - 1)", "asin(x + 2)"), 0, 0.0) fails :undefined
  expect derivative_at(each("exp(x)", "10^400", "x^x"), 0, 1000.0) fails :too_large
  expect evaluate(Formula { cells: [Cell(:x)], root: 0 }, none) fails :needs_x
}

test "a negative number has no power that only rounds to a whole one" {
  expect derivative_at("x^(1 + 1e-20)", 0, -2.0) fails :undefined
  expect shown("x^(1 + 1e-20)", 0, 2.0) == "2" and shown("x^(2^40)", 0, -1.0) == "1"
  expect shown("x^(1 + exp(-100))", 0, -2.0) == "-2 +/- infinity"
}

test "debris needs no value" {
  formula = Formula { cells: [Cell(:x), cell.one], root: 1 }
  expect evaluate(formula, none).value == 1.0
}

fn true_value(formula: Formula, point: Formula, bits: Size) -> Real {
  real.value_of(formula, real.value_of(point, real.ratio(0, 1, bits)))
}

// Returns what's shown, or none if there's no value to compare. The true value is worked out twice,
// and the difference is how far that itself can be trusted.
fn expect_honest(text: Str, order: Size, at: Str) -> Text? {
  (result, point) = (worked_out(text, order), worked_out(at)) catch DivisionByZero(_) {
    return none
  }

  estimate = evaluate(result, evaluate(point, none)) catch NoValue(_) { return none }
  (rough, truth) = (
    true_value(result, point, 1200),
    true_value(result, point, 1600),
  ) catch real.NoValue(_) {
    return none
  }

  shown = "{estimate}"
  (value, error) = shown.cut_text(" +/- ")
  if error == "infinity" { return shown }

  allowed = real.parse(error else tenth_digit(estimate.value), 1600).plus(rough.minus(truth).abs())
  is_covered = real.parse(value, 1600).minus(truth).abs().at_most(allowed)
  if not is_covered { trace((text, order, at, shown)) }
  expect is_covered
  shown
}

// With no `+/-`, the digits have to be the nearest ten, unless it's very nearly a tie.
fn tenth_digit(value: F64) -> Text {
  (digits, exponent) = value.abs().decimal_digits() else return "0"
  if value == 0.0 { "0" } else { "0.6e{exponent + "{digits}".size - 10}" }
}

const easy_points: List<Text> = ["0.37", "-0.81", "1.9", "2", "0.1"]

// These are next to a pole or the edge of a domain, or are too large or small for their digits.
const hard_points: List<Text> = near_edges + extreme + blurred
const near_edges: List<Text> = ["0", "1", "pi", "pi/2", "1 - 1e-17", "1 + 1e-15", "-1 + 1e-12"]

const extreme: List<Text> = [
  "1e-5", "1e-9", "1e-160", "30", "1e8/3", "1e15/7", "1e17 + 1", "2^55*pi",
]

const blurred: List<Text> = ["sin(pi)", "(pi + 1e15) - 1e15", "(pi/3 + 1e16) - 1e16"]

type Order = Int where 0 <= it <= 5

test "the digits shown are right, or else the error shown covers the true one" (
  seed: u64,
  order: Order,
) {
  set_time_limit(120s)
  text = model.random_tree(seed).written()
  points = easy_points + hard_points
  _ = expect_honest(text, order, points[random.new(~seed).below(points.size)])
}

test "the error shown covers the true one for each function, at each hard point" {
  set_time_limit(120s)
  others: List<Text> = [
    "1/x", "1/x^2", "x^2", "x^3", "sqrt(x)", "x^(1/9)", "x^(-1/2)", "2^x", "x^x",
  ]
  for text in Function.all.map(function => "{function.name}(x)") + others {
    for at in hard_points { _ = expect_honest(text, 0, at) }
  }
}

test "most values at ordinary points are shown with no error" {
  set_time_limit(120s)
  var plain = 0
  for seed in 0..200 {
    shown = expect_honest(model.random_tree(u64(seed)).written(), seed % 4, easy_points[seed % 5])
    plain += Int(shown is some(text) and not text.contains("+/-"))
  }

  expect plain >= 140
}

test "a negative number's power is in doubt if its exponent may or may not be whole" {
  expect shown("x^(10^30 + pi)", 0, -1.0) == "1 +/- infinity"
  expect shown("1e12 + x^(10^30 + pi)", 0, -1.0) == "1e12 +/- infinity"
  expect shown("x^(sqrt(2)*sqrt(8))", 0, -2.0) == "16 +/- infinity"
}

// Each of these is 1, which simplifying doesn't see.
const ones: List<Text> = [
  "sqrt(2)*sqrt(8)/4",
  "(sin(1)^2 + cos(1)^2)",
  "tan(pi/4)",
  "exp(ln(7))/7",
  "2*sin(pi/6)",
]

type Digits = Int where 0 <= it <= 40

test "a negative number's power is never refused if it's whole, nor trusted if it isn't" (
  seed: u64,
  digits: Digits,
) {
  var rng = random.new(seed)
  whole = "{rng.below(19) - 9}e{digits}"
  expect derivative_at("x^({ones[rng.below(ones.size)]} + {whole})", 0, -1.0).is_in_doubt()

  part = ["pi", "1/3", "sqrt(2)/1e9", "exp(-100)"][rng.below(4)]
  estimate = derivative_at("x^({whole} + {part})", 0, -1.0) catch :undefined { return }
  expect estimate.is_in_doubt() and (digits > 5 or part == "exp(-100)")
}
