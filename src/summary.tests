import random
import ./cell { Cell }
import ./fraction { Fraction }
import ./whole { Whole }

fn untidied(formula: Formula, max_length: Size) -> Text {
  cut_short(formula, measure(formula), max_length)
}

test "a formula is cut short only if it's longer than the limit" {
  sum = Formula { cells: [Cell(:x), Cell(:pi), Cell(:sum, 0, 1), Cell(:call, 2)], root: 2 }
  expect show(sum, 6) == "x + pi"
  expect show(sum, 5) == "x + p...\n[cut short: 3 distinct parts, and about 10^0 symbols in all]"
}

fn doubled(times: Int) -> Text {
  var formula = Formula { cells: [Cell(:pi), Cell(:x)], root: 1 }
  for _ in 0..times { formula.root = formula.add(:sum, formula.root, formula.root) }
  untidied(formula, 5)
}

test doubled {
  2000 => "x + x...\n[cut short: 2,001 distinct parts, and about 10^602 symbols in all]"
  2019 => "x + x...\n[cut short: 2,020 distinct parts, and about 10^608 symbols in all]"
  2020 => "x + x...\n[cut short: 2,021 distinct parts, and about 10^608 symbols in all]"
  5000 => "x + x...\n[cut short: 5,001 distinct parts, and about 10^1505 symbols in all]"
}

test "like terms are gathered in up to 10,000 distinct parts" {
  parts = each(10_000, 10_001)
  var formula = Formula { cells: [Cell(:x)], root: 0 }
  for _ in 0..parts - 4 { formula.root = formula.add(:call, formula.root) }
  negated = formula.add(:scaled, formula.add_number(fraction.whole(-1)), formula.root)
  formula.root = formula.add(:sum, formula.root, negated)
  expect measure(formula).parts == parts and (show(formula, 5) == "0") == (parts == 10_000)
}

// Many of these are a power of ten, or next to one.
fn drawn_whole(edit rng: random.Rng) -> Whole {
  base = whole.of([10, 10, 2, 7][rng.below(4)])
  base.pow(1 + rng.below([3, 25, 700][rng.below(3)])).plus(whole.of(rng.below(3) - 1))
}

fn drawn_number(edit rng: random.Rng) -> Fraction {
  denominator = if rng.below(2) == 0 { whole.of(1) } else { drawn_whole(edit rng) }
  Fraction(drawn_whole(edit rng).times(whole.of([1, 1, -1, -1, 0][rng.below(5)])), denominator)
}

test "each digit is a symbol wherever its number occurs" (seed: u64, is_vast: Bool) {
  var rng = random.new(seed), formula = Formula { cells: [Cell(:x)], root: 0 }
  var symbols = 1, parts = 1
  for _ in 0..1 + rng.below(3) {
    value = drawn_number(edit rng)
    (number, digits) = (formula.add_number(value), "{value}".bytes.count(c => c.is_digit()))
    uses = 1 + rng.below(3)
    for _ in 0..uses {
      formula.root = match rng.below(4) {
        0 => formula.add(:scaled, number, formula.root)
        1 => formula.add(:sum, number, formula.root)
        2 => formula.add(:sum, formula.root, number)
        else => formula.add(:power, formula.root, number)
      }
    }

    formula.root = formula.add(:product, formula.root, formula.root)
    symbols = 2 * (symbols + uses * (digits + 1)) + 1
    parts += uses + 2
  }

  // This many doublings take the count past what a float holds.
  doublings = if is_vast { 2100 } else { 0 }
  for _ in 0..doublings { formula.root = formula.add(:sum, formula.root, formula.root) }
  expected = F64(symbols + Int(is_vast)).log10() + F64(doublings) * F64(2).log10()
  extent = measure(formula)
  expect extent.parts == parts + doublings and (extent.magnitude - expected).abs() < 1e-8
}
