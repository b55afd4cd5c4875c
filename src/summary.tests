import random
import ./algebra { DivisionByZero }
import ./cell { Cell }
import ./fraction { Fraction }
import ./helpers { worked_out }
import ./model
import ./whole { Whole }

fn untidied(formula: Formula, max_length: Size) -> Text {
  cut_short(printer.write(formula, max_length), max_length, () => measure(formula))
}

test "a formula is cut short only if it's longer than the limit" {
  sum = Formula { cells: [Cell(:x), Cell(:pi), Cell(:sum, 0, 1), Cell(:call, 2)], root: 2 }
  expect show(sum, 6) == "x + pi"
  expect show(sum, 5) == "x + p...\n[cut short: 3 distinct parts, and about 10^0 symbols in all]"
}

fn doubled(times: Int) -> Text {
  var formula = Formula { cells: [Cell(:pi), Cell(:x)], root: 1 }
  for _ in 0..times { formula.root = formula.add(:sum, formula.root, formula.root) }
  untidied(formula, 5)
}

test doubled {
  2000 => "x + x...\n[cut short: 2,001 distinct parts, and about 10^602 symbols in all]"
  2019 => "x + x...\n[cut short: 2,020 distinct parts, and about 10^608 symbols in all]"
  2020 => "x + x...\n[cut short: 2,021 distinct parts, and about 10^608 symbols in all]"
  5000 => "x + x...\n[cut short: 5,001 distinct parts, and about 10^1505 symbols in all]"
}

test "like terms are gathered in up to 10,000 distinct parts" {
  parts = each(10_000, 10_001)
  var formula = Formula { cells: [Cell(:x)], root: 0 }
  for _ in 0..parts - 4 { formula.root = formula.add(:call, formula.root) }
  negated = formula.add(:scaled, formula.add_number(fraction.whole(-1)), formula.root)
  formula.root = formula.add(:sum, formula.root, negated)
  expect measure(formula).parts == parts and (show(formula, 5) == "0") == (parts == 10_000)
}

// Many of these are a power of ten, or next to one.
fn drawn_whole(edit rng: random.Rng) -> Whole {
  base = whole.of([10, 10, 2, 7][rng.below(4)])
  base.pow(1 + rng.below([3, 25, 700][rng.below(3)])).plus(whole.of(rng.below(3) - 1))
}

fn drawn_number(edit rng: random.Rng) -> Fraction {
  denominator = if rng.below(2) == 0 { whole.of(1) } else { drawn_whole(edit rng) }
  Fraction(drawn_whole(edit rng).times(whole.of([1, 1, -1, -1, 0][rng.below(5)])), denominator)
}

test "each digit is a symbol wherever its number occurs" (seed: u64, is_vast: Bool) {
  var rng = random.new(seed), formula = Formula { cells: [Cell(:x)], root: 0 }
  var symbols = 1, parts = 1
  for _ in 0..1 + rng.below(3) {
    value = drawn_number(edit rng)
    (number, digits) = (formula.add_number(value), "{value}".bytes.count(c => c.is_digit()))
    uses = 1 + rng.below(3)
    for _ in 0..uses {
      formula.root = match rng.below(4) {
        0 => formula.add(:scaled, number, formula.root)
        1 => formula.add(:sum, number, formula.root)
        2 => formula.add(:sum, formula.root, number)
        else => formula.add(:power, formula.root, number)
      }
    }

    formula.root = formula.add(:product, formula.root, formula.root)
    symbols = 2 * (symbols + uses * (digits + 1)) + 1
    parts += uses + 2
  }

  // This many doublings take the count past what a float holds.
  doublings = if is_vast { 2100 } else { 0 }
  for _ in 0..doublings { formula.root = formula.add(:sum, formula.root, formula.root) }
  expected = F64(symbols + Int(is_vast)).log10() + F64(doublings) * F64(2).log10()
  extent = measure(formula)
  expect extent.parts == parts + doublings and (extent.magnitude - expected).abs() < 1e-8
}

// Returns whether there was anything to compare. Equal cells of a heap are one cell, so a text
// that's typed back in has each part once, unless simplifying changes it.
fn expect_counted_as_typed(text: Str, order: Size) -> Bool {
  result = worked_out(text, order) catch DivisionByZero(_) { return false }
  full = printer.write_sum(tidy.tidy(result) else return false, Int.max_value())
  typed_back = worked_out(full) catch DivisionByZero(_) { return false }
  if printer.write(typed_back, Int.max_value()) != full { return false }

  expect show(result, 0) == untidied(typed_back, 0)
  true
}

type Order = Int where 0 <= it <= 5

test "a gathered result is summarised as its own text is" (seed: u64, order: Order) {
  _ = expect_counted_as_typed(model.random_tree(seed).written(), order)
}

test "many drawn results are gathered, and can be typed back in unchanged" {
  set_time_limit(120s)
  compared = List.filled_by(400, k => {
    expect_counted_as_typed(model.random_tree(u64(k)).written(), 1 + k % 4)
  })

  expect compared.count(was => was) >= 60
}

test "a summary matches the text where a factor repeats a part, or gathering leaves a number" {
  text = each(
    "2*x*sin(x) + exp(2*x*sin(x))",
    "1 + x + ln(1 + x)",
    "x/sin(x)*cos(x) + exp(x*cos(x)/sin(x))",
    "x/sin(x)/cos(x) + exp(x/(sin(x)*cos(x)))",
    "123456789012345678901*x + 123456789012345678901*sin(x)",
    "sqrt(2)*x*sqrt(2)/2 + exp(x)",
    "3*sqrt(2*x)*sin(x)*sqrt(2*x)",
    "x/sqrt(2)*sin(x)/sqrt(2) + exp(x*sin(x)/2)",
    "1/sqrt(2*x)*sin(x)/sqrt(2*x) + sin(x)/x^2",
  )

  expect expect_counted_as_typed("{text} + e - pi + (pi - e)", 0)
}

test "a summary matches the text where gathering leaves 1 over a power" {
  expect expect_counted_as_typed("sqrt(cos(x)*cos(x))^x", 1)
  expect expect_counted_as_typed("1/sqrt(2*x^2)*pi/sqrt(2*x^2) + exp(1/x^2) + e - x + (x - e)", 0)
}

test "a sum that gathering leaves in parentheses keeps them, and has no factor of 1" {
  gathered = worked_out("sqrt(x + 1)*pi*sqrt(x + 1)/pi")
  expect show(gathered, 100) == "(x + 1)"
  expect show(gathered, 0) == "...\n[cut short: 3 distinct parts, and about 10^0 symbols in all]"
}
