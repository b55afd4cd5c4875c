import ./cell { Cell }
import ./evaluate { Estimate, evaluate }
import ./formula { Formula }
import ./heap { Limit }
import ./helpers { tidied_text, worked_out }
import ./model
import ./parser
import ./printer
import ./real { Real }
import ./taylor

fn derived(text: Str, order: Size) -> Text {
  printer.write(worked_out(text, order, Heap(1000, collects_always: true)), 1000)
}

test derived {
  "x^3 - 2*x + pi", 0      => "x^3 - 2*x + pi"
  "x^3 - 2*x + pi", 1      => "3*x^2 - 2"
  "x^3 - 2*x + pi", 4      => "0"
  "x*sin(x)", 1            => "sin(x) + x*cos(x)"
  "cos(2*x)", 21           => "-2097152*sin(2*x)"
  "tan(x)", 1              => "1 + tan(x)^2"
  "asin(x)", 1             => "1/sqrt(1 - x^2)"
  "acos(x)", 1             => "-1/sqrt(1 - x^2)"
  "atan(x)", 1             => "1/(1 + x^2)"
  "sinh(x) + 2*cosh(x)", 1 => "cosh(x) + 2*sinh(x)"
  "tanh(x)", 1             => "1 - tanh(x)^2"
  "e^(x^2)", 1             => "2*x*exp(x^2)"
  "ln(x)", 26              => "-15511210043330985984000000/x^26"
  "sqrt(x)", 2             => "-1/(4*x^(3/2))"
  "x^pi", 1                => "pi*x^(pi - 1)"
  "2^x", 1                 => "ln(2)*2^x"
  "x^x", 1                 => "(ln(x) + 1)*x^x"
  "0^x", 1                 => "0"
  "acos(1)^(1/x)", 1       => "0"
  "ln(0) + 0^pi", 1        => "0"
  "abs(x)", 1              => "sign(x)"
  "abs(x)", 2              => "0"
  "abs(x)", 20             => "0"
  "abs(x^2 - 4)", 1        => "2*x*sign(x^2 - 4)"
  "sign(x)", 1             => "0"
  "sign(sin(x))", 1        => "0"
  "ln(abs(x))", 0          => "ln(abs(x))"
  "ln(abs(x))", 1          => "1/x"
  "ln(abs(1 - 3*x))", 1    => "-3/(1 - 3*x)"
  "ln(abs(abs(x)))", 2     => "-1/x^2"
  "ln(abs(exp(x^2)))", 1   => "2*x"
  "ln(abs(sign(x)))", 1    => "0"
  "abs(-3)*x", 1           => "3"
}

test "a pass differentiates each distinct subexpression at most once" {
  var heap = Heap(10_000, collects_always: each(false, true))
  var latest = parser.parse(edit heap, "sin(x^2)/(1 + exp(sin(x^2)))")
  for order in 0..5 {
    distinct = formula.read(heap, latest).cells.size
    before = heap.statistics().differentiated
    latest = repeatedly(edit heap, latest, 1)
    count = heap.statistics().differentiated - before
    expect if order == 0 { count == distinct } else { count < distinct }
  }
}

test "a pass differentiates each subexpression at most once, in a heap that keeps filling" (
  seed: u64,
  gap: Gap,
  is_frugal: Bool,
) {
  var heap = Heap(100_000, collects_every: gap)
  text = model.random_tree(seed).written()
  var latest = parser.parse(edit heap, text) catch algebra.DivisionByZero(_) { return }
  for _ in 0..5 {
    (distinct, before) = (heap.snapshot(latest).size, heap.statistics().differentiated)
    if is_frugal { heap.begin_frugal_pass() }
    latest = heap.keep_only(pass.differentiate(edit heap, latest), first: latest)
    heap.end_pass()
    expect heap.statistics().differentiated - before <= distinct
  }
}

type Gap = Int where 1 <= it <= 40

test "a leap differentiates a part once for each order, though 2^60 paths lead to it" {
  var heap = Heap(100_000, collects_always: each(false, true))
  var shared = parser.parse(edit heap, "sin(x)*exp(x)")
  x = heap.leaf(Cell(:x))
  for _ in 0..60 {
    shared = algebra.add(edit heap, shared, algebra.add(edit heap, x, shared))
  }

  (distinct, order) = (heap.snapshot(shared).size, 6)
  _ = try_leap(edit heap, shared, order) else panic("it fits")
  expect heap.statistics().differentiated <= order * distinct
}

test "a shared derivative isn't worked out twice, though simplifying drops it" {
  // The derivative of x^2 is 2*x, and each use of it takes the 2 away from the x.
  var heap = Heap(1000, collects_always: true)
  root = parser.parse(edit heap, "sin(x^2) + cos(x^2) + exp(x^2)")
  distinct = formula.read(heap, root).cells.size
  _ = repeatedly(edit heap, root, 1)
  expect heap.statistics().differentiated == distinct
}

test "the twentieth derivative of a nested formula takes only thousands of cells" {
  var heap = Heap(5000)
  expect repeatedly(edit heap, parser.parse(edit heap, "sin(sin(sin(x)))"), 20) succeeds
}

type LeapOrder = Int where 0 <= it <= 6

test "a leap makes the very cell that passes do" (
  seed: u64,
  order: LeapOrder,
  collects_always: Bool,
) {
  var heap = Heap(100_000, collects_always and order <= 3)
  start = parser.parse(
    edit heap,
    model.random_tree(seed).written(),
  ) catch algebra.DivisionByZero(_) {
    return
  }

  leapt = try_leap(edit heap, heap.hold_again(start), order) else panic("it fits")
  expect heap.is_same(leapt, by_passes(edit heap, heap.hold_again(start), order))
}

test "a leap is exact for a linear factor, whether or not the other stays a sum" {
  linear = each("x", "(2*x + 1)")
  other = each(
    "(sin(x) + ln(x))",
    "(x^3 + ln(x))",                // A term vanishes.
    "(2*sin(x) + (sin(x) + x^2))",  // Two terms combine.
    "(x^4/12 + x^2/2)",             // It becomes the linear factor, and then a number.
    "(x^3/3 + x^2/2)",
    "(exp(x^2) + x*(cos(x) + exp(x)))",
  )

  var heap = Heap(100_000, collects_always: each(false, true))
  start = parser.parse(edit heap, "{linear}*{other}")
  order = each(1..6)
  leapt = try_leap(edit heap, heap.hold_again(start), order) else panic("it fits")
  expect heap.is_same(leapt, by_passes(edit heap, heap.hold_again(start), order))
}

test "a high derivative leaves next to no debris" {
  var heap = Heap(100_000)
  root = repeatedly(edit heap, parser.parse(edit heap, each("ln(1 + x)/(1 - x)", "atan(x)")), 80)
  expect heap.statistics().allocated < heap.snapshot(root).size + 500
}

test "terms that cancel late aren't followed to the end" {
  var heap = Heap(1 << 30)
  start = parser.parse(edit heap, "(sin(sin(sin(x))) + x^5) - (sin(sin(sin(x))) + x^6)")
  root = repeatedly(edit heap, start, 5000)
  expect printer.write(formula.read(heap, root), 100) == "0"
  expect heap.statistics().allocated < 2000
}

test "passes take over if a leap doesn't fit" {
  var heap = Heap(40)
  start = parser.parse(edit heap, "1/x")
  expect try_leap(edit heap, start, 20) is none and heap.mark() == Handle(1)
  root = repeatedly(edit heap, start, 20)
  expect printer.write(formula.read(heap, root), 100) == "2432902008176640000/x^21"
}

type Order = Int where 0 <= it <= 3

fn expect_model_value(seed: u64, order: Order, x: F64) {
  tree = model.random_tree(seed)
  jet = tree.jet(x, 5) else return
  exact = worked_out(tree.written(), order, Heap(10_000))
  reread = worked_out(printer.write(exact, Int.max_value()), 0, Heap(10_000))
  tidied = worked_out(tidied_text(exact, Int.max_value()), 0, Heap(10_000))
  for result in [exact, reread, tidied] {
    found = evaluate(result, Estimate { value: x, error: 0.0 })
    expect found.value.is_near(jet[order], 1e-6)
  }
}

test "a derivative, and its printed forms, have the model's value" (seed: u64, order: Order) {
  for more in 0..10 {
    for x in [0.37, -0.81, 1.9] { expect_model_value(seed +% u64(more), order, x) }
  }
}

// Returns whether the model had a value to compare with. A result's text is read back if it's
// short.
fn expect_precise_value(tree: model.Tree, order: Size, x: Real) -> Bool {
  expected = taylor.derivative(tree, x, order) catch real.NoValue(_) { return false }
  exact = worked_out(tree.written(), order, Heap(1_000_000))
  var results: List<Formula> = [exact]
  for text in [printer.write(exact, 5000), tidied_text(exact, 5000)] {
    if text.size <= 5000 { results.push(worked_out(text, 0, Heap(100_000))) }
  }

  for result in results {
    error = real.value_of(result, x).minus(expected)
    expect error.log2() < max(expected.log2(), 0) - 100
  }

  true
}

type HighOrder = Int where 0 <= it <= 12

test "a derivative of high order has the precise model's value, to 30 digits" (
  seed: u64,
  order: HighOrder,
) {
  set_time_limit(120s)
  trace(model.random_tree(seed).written())
  for hundredths in [37, -81, 190] {
    _ = expect_precise_value(model.random_tree(seed), order, real.ratio(hundredths, 100, 384))
  }
}

test "the precise model has a value for most formulas, at orders that take a leap" {
  set_time_limit(120s)
  x = real.ratio(37, 100, 384)
  var compared = 0
  for seed in 0..100 {
    compared += Int(expect_precise_value(model.random_tree(u64(seed)), 4 + seed % 6, x))
  }

  expect compared >= 70
}

test "a leap that's long enough for a trial has the precise model's value" {
  set_time_limit(120s)
  one_plus_x = model.Tree.binary("+", :whole(1), :x)
  square = model.Tree.binary("^", :x, :whole(2))
  tree = each(
    model.Tree.binary("/", :call("ln", one_plus_x), :call("sqrt", :binary("+", :whole(2), :x))),
    :call("exp", :call("-", square)),
    :binary("*", square, :binary("*", :call("sqrt", one_plus_x), :call("sin", :x))),
  )

  expect expect_precise_value(tree, 66, real.ratio(37, 100, 640))
}

type SmallLimit = Int where 1 <= it <= 150

test "a small heap gives the same answer, or is really full" (
  seed: u64,
  order: LeapOrder,
  limit: SmallLimit,
  collects_always: Bool,
) {
  text = model.random_tree(seed).written()
  expected = worked_out(text, order, Heap(10_000)) catch algebra.DivisionByZero(_) { return }
  expect worked_out(text, order, Heap(10_000, collects_always: true)) == expected

  var heap = Heap(limit, collects_always)
  root = repeatedly(edit heap, parser.parse(edit heap, text), order) catch HeapFull(_) {
    expect heap.statistics().most_live == limit
    return
  }

  expect formula.read(heap, root) == expected
}

// The smallest heap that the problem fits in, if that's at most `max_limit`. Each larger one has to
// give the same answer, and each smaller one has to be really full.
fn smallest_heap(text: Str, order: Size, max_limit: Limit, collects_always: Bool = false) -> Int? {
  expected = worked_out(text, order, Heap(1_000_000))
  var smallest: Int? = none
  for limit in 1..=max_limit {
    var heap = Heap(limit, collects_always)
    root = repeatedly(edit heap, parser.parse(edit heap, text), order) catch HeapFull(_) {
      expect smallest is none and heap.statistics().most_live == limit
      continue
    }

    expect formula.read(heap, root) == expected
    smallest = smallest else limit
  }

  smallest
}

test smallest_heap {
  "cos(x)^2", 3, 40            => 18
  "cos(x)^2", 3, 40, true      => 18
  "acos(2*x+1)*(pi*3)", 6, 120 => 79
}

test "a rule's own working cells count, even if its derivative could be reused" {
  text = "((exp(x) - 2)/x/1e20)^((exp(x) - 2)/x/1e20)"
  expect smallest_heap(text, 2, 80, collects_always: each(false, true)) == 68
}

test "what fits in one heap fits in every larger one, whenever it collects" (
  seed: u64,
  order: LeapOrder,
) {
  set_time_limit(120s)
  text = model.random_tree(seed).written()
  smallest = smallest_heap(text, order, 100) catch algebra.DivisionByZero(_) { return }
  expect smallest_heap(text, order, (smallest else 0) + 3, collects_always: true) == smallest
}

test "what fits in one heap fits in every larger one, at an order that takes a trial leap" {
  set_time_limit(120s)
  expect smallest_heap(each("1/x", "sin(x - 1)", "x^2*exp(x)", "sin(x) + x^70"), 66, 250)
    is not none
}

test "ln(abs(u)) has the very derivatives that ln(u) has, in any heap" (
  seed: u64,
  order: LeapOrder,
) {
  set_time_limit(120s)
  u = model.random_tree(seed).written()
  expected = worked_out("ln({u})", order + 1, Heap(100_000)) catch algebra.DivisionByZero(_) {
    return
  }

  expect worked_out("ln(abs({u}))", order + 1, Heap(100_000)) == expected

  smallest = smallest_heap("ln(abs({u}))", order + 1, 60)
  expect smallest_heap("ln(abs({u}))", order + 1, (smallest else 0) + 3, collects_always: true)
    == smallest
}

// Whether a leap pays is decided by this, and that decides what fits.
test "a leap's work doesn't depend on when it collects" (seed: u64, order: Order) {
  text = "{model.random_tree(seed).written()} + exp(3e9*x)"
  expected = work_of_leap(text, order, Heap(100_000)) catch algebra.DivisionByZero(_) { return }
  expect work_of_leap(text, order, Heap(100_000, collects_always: true)) == expected
}

fn work_of_leap(text: Str, order: Size, take heap: Heap) -> Int {
  start = repeatedly(edit heap, parser.parse(edit heap, text), passes_before_leap)
  before = work_done(heap)
  _ = try_leap(edit heap, start, order) else panic("it fits")
  work_done(heap) - before
}
