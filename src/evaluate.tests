import ./cell { Cell }
import ./derivative
import ./heap { Heap }
import ./parser

fn derivative_at(text: Str, order: Size, x: F64) -> Estimate {
  var heap = Heap(100_000)
  root = derivative.repeatedly(edit heap, parser.parse(edit heap, text), order)
  evaluate(formula.read(heap, root), Estimate { value: x, error: 0.0 })
}

fn shown(text: Str, order: Size, x: F64) -> Text { "{derivative_at(text, order, x)}" }

test shown {
  "x^3", 1, -2.0           => "12"
  "sin(x)", 2, 0.0         => "0"
  "-pi", 0, 0.0            => "-3.141592654"
  "x/3000", 1, 0.0         => "0.0003333333333"
  "10^10 - 1/10", 0, 0.0   => "1e10"
  "1.5e-7", 0, 0.0         => "1.5e-7"
  "1/x", 20, 1.0           => "2.432902008e18"
  "x^(10^30 + 1)", 0, -1.0 => "1 +/- 2"
  "exp(-x)", 0, 800.0      => "0 +/- 2.2e-308"
}

test "high derivatives at 0 are the known Bell, tangent and Euler numbers" {
  expect shown("exp(exp(x) - 1)", 20, 0.0) == "5.172415824e13"  // 51,724,158,235,372
  expect shown("tan(x)", 19, 0.0) == "2.908888511e13"           // 29,088,885,112,832
  expect shown("1/cos(x)", 20, 0.0) == "3.703711882e14"         // 370,371,188,237,525
}

test "a value that cancellation has spoiled says so" {
  // By the Taylor series, this is 0.0474018 to the digits shown.
  estimate = derivative_at("sin(x)/x", 20, 0.1)
  expect 1.0 < (estimate.value - 0.0474018).abs() <= estimate.error
  expect "{estimate}".contains(" +/- ")
}

test "a formula may have no value" {
  expect derivative_at(each("1/x", "ln(x)", "sqrt(x - 1)", "asin(x + 2)"), 0, 0.0) fails :undefined
  expect derivative_at(each("exp(x)", "10^400", "x^x"), 0, 1000.0) fails :too_large
  expect evaluate(Formula { cells: [Cell(:x)], root: 0 }, none) fails :needs_x
}

test "debris needs no value" {
  formula = Formula { cells: [Cell(:x), cell.one], root: 1 }
  expect evaluate(formula, none).value == 1.0
}
