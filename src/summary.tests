import ./cell { Cell }
import ./fraction

fn untidied(formula: Formula, max_length: Size) -> Text {
  cut_short(formula, measure(formula), max_length)
}

test "a formula is cut short only if it's longer than the limit" {
  sum = Formula { cells: [Cell(:x), Cell(:pi), Cell(:sum, 0, 1), Cell(:call, 2)], root: 2 }
  expect show(sum, 6) == "x + pi"
  expect show(sum, 5) == "x + p...\n[cut short: 3 distinct parts, and about 10^0 symbols in all]"
}

fn doubled(times: Int) -> Text {
  var formula = Formula { cells: [Cell(:pi), Cell(:x)], root: 1 }
  for _ in 0..times { formula.root = formula.add(:sum, formula.root, formula.root) }
  untidied(formula, 5)
}

test doubled {
  2000 => "x + x...\n[cut short: 2,001 distinct parts, and about 10^602 symbols in all]"
  2019 => "x + x...\n[cut short: 2,020 distinct parts, and about 10^608 symbols in all]"
  2020 => "x + x...\n[cut short: 2,021 distinct parts, and about 10^608 symbols in all]"
  5000 => "x + x...\n[cut short: 5,001 distinct parts, and about 10^1505 symbols in all]"
}

test "like terms are gathered in up to 10,000 distinct parts" {
  parts = each(10_000, 10_001)
  var formula = Formula { cells: [Cell(:x)], root: 0 }
  for _ in 0..parts - 4 { formula.root = formula.add(:call, formula.root) }
  negated = formula.add(:scaled, formula.add_number(fraction.whole(-1)), formula.root)
  formula.root = formula.add(:sum, formula.root, negated)
  expect measure(formula).parts == parts and (show(formula, 5) == "0") == (parts == 10_000)
}
