// Compares the tuned program with the plain version in plain/, which has to agree to the last
// node, character and bit.
import random
import ./derivative
import ./evaluate { Estimate, evaluate }
import ./formula
import ./heap { Heap, HeapFull, Limit }
import ./helpers { worked_out }
import ./model
import ./parser
import ./plain/calculus
import ./plain/nodes
import ./plain/summary as plain_summary
import ./plain/values
import ./real
import ./summary
import ./tidy
import ./written
import ./algebra { DivisionByZero }

fn expect_same(text: Str, order: Size, max_length: Size, take heap: Heap) {
  trace((text, order))
  parsed = parser.parse(edit heap, text) catch DivisionByZero(_) { return }
  expected = calculus.derivative(nodes.of(formula.read(heap, parsed)), order)
  root = derivative.repeatedly(edit heap, parsed, order)
  found = formula.take_from(edit heap, root)
  expect nodes.of(found) == expected

  x = Estimate { value: 0.5, error: 0.0 }
  value = "{evaluate(found, x).exactly()}" catch e { e.message }
  expect value == ("{values.value_at(expected, x).exactly()}" catch e { e.message })
  expect summary.show(found, max_length) == plain_summary.show(expected, max_length)
}

fn Estimate.exactly(self) -> (u64, u64) { (@value.bits(), @error.bits()) }

const real_formulas: List<Text> = [
  "ln(1+x)/(1-x)",
  "sqrt(1+x)*ln(x)",
  "ln(1+x/200)/(1-x/200)",
  "sin(sin(sin(x)))",
  "x^x",
  "tan(ln(1+x^2))",
  "exp(sin(x))/(1+x^2)",
  "atan(x)",
  "exp(sin(x))",
  "x/(exp(x)-1)",
  "exp(-x^2/2)",
  "asin(x/3)",
  "x*(x + sin(x))",
  "(2*x + 1)*(ln(x) + exp(x))",
  "x^pi*2^x",
  "(x/3 + 1e30)^5*(x - 1/7)^4",
  "sqrt(2*x)*sqrt(2*x + 1)",
  "x*ln(abs(cos(2*x))) - abs(cos(2*x))",
  "sign(x - 1)*abs(x - 1)^(3/2)",
  "sinh(x)*cosh(x) - tanh(x)",
]

test "real formulas" {
  set_time_limit(120s)
  expect_same(real_formulas[each(0..real_formulas.size)], each(0, 1, 5, 12), 1000, Heap(100_000))
}

type Order = Int where 0 <= it <= 7

test "generated formulas" (seed: u64, order: Order, max_length: u8) {
  expect_same(model.random_tree(seed).written(), order, max_length, Heap(100_000))
}

test "an order that's high enough for a trial leap" {
  set_time_limit(120s)
  text = each("ln(1+x)/(1-x)", "exp(-x^2/2)", "x^2*(sqrt(x)*exp(x))", "1/x", "sin(x) + x^70")
  expect_same(text, 66, 1000, Heap(100_000))
}

// The first formula below needs over 700 cells.
type TightLimit = Int where 750 <= it <= 1500

test "a heap that fills in the middle of a run or a leap" (limit: TightLimit, choice: u8) {
  texts = ["x^2*(ln(1+x)/(1-x))", "x*(x^3 + sqrt(x)*exp(x))", "1e9^4/(1 + x^2)", "exp(3e9*x)*ln(x)"]
  expect_same(texts[choice % 4], 11, 100, Heap(limit))
}

type Gap = Int where 1 <= it <= 40
type CutOrder = Int where 0 <= it <= 6

test "a collection may cut a run or a leap at any cell" (seed: u64, order: CutOrder, gap: Gap) {
  set_time_limit(120s)
  expect_same(model.random_tree(seed).written(), order, 100, Heap(100_000, collects_every: gap))
}

test "a collection may cut a real formula's runs at any cell" {
  set_time_limit(120s)
  text = real_formulas[each(0..real_formulas.size)]
  expect_same(text, 7, 100, Heap(100_000, collects_every: each(1, 2, 3, 7, 30)))
}

// Passes take over from a leap in the smaller of these heaps, and the smallest have no cell to
// spare.
test "drawn formulas, in heaps that only just hold them" (seed: u64, order: Order, spare: u8) {
  set_time_limit(120s)
  text = model.random_tree(seed).written()
  var low = 0, high = 100_000
  while high - low > 1 {
    limit = low + min((high - low) / 2, low + 16)
    if fits(text, order, limit) { high = limit } else { low = limit }
  }

  for more in [0, 1, high * Int(spare) / 256] { expect_same(text, order, 100, Heap(high + more)) }
}

fn fits(text: Str, order: Size, limit: Limit) -> Bool {
  _ = worked_out(text, order, Heap(limit)) catch e { return e is not HeapFull(_) }
  true
}

// A sum of terms that all differ, whose coefficients may be fractions, or too long for an Int.
fn drawn_sum(edit rng: random.Rng, size: Int) -> Text {
  coefficients = ["1", "-1", "3", "2/7", "4294967296", "-9223372036854775807", "1e-20"]
  terms = List.filled_by(size, k => "{coefficients[rng.below(7)]}*x^{k / 2}*sin(x)^{k % 2}")
  "({terms.join(" + ")})"
}

test "drawn sums and products, on both sides of the cap of 128 terms" (seed: u64, is_sum: Bool) {
  set_time_limit(120s)
  var rng = random.new(seed)
  (size, over) = (2 + rng.below(if is_sum { 120 } else { 20 }), rng.below(3) - 1)
  first = drawn_sum(edit rng, size)
  text = if is_sum {
    "{first} - {drawn_sum(edit rng, 128 - size + over)}"
  } else {
    "{first}*{drawn_sum(edit rng, 128 / size + over)}"
  }

  expect_same(text, 0, 100_000, Heap(100_000))

  untidy = worked_out(text)
  gathered = written.as_written(tidy.tidy(untidy) else return)
  x = real.ratio(9, 10, 384)
  expect real.value_of(gathered.without_debris(), x).minus(real.value_of(untidy, x)).log2() < -200
}
