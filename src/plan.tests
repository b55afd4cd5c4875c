import ./model
import ./parser

// What each step of the newest level stands for, by the cells that it names and not by its parts.
fn Plan.newest_level(self, heap: Heap) -> List<Text> {
  @steps[@start..].map(step => match step {
    :product(u, v) => "{@cell_of(heap, u)} * {@cell_of(heap, v)}"
    :linear_times_sum(known) => "{@cell_of(heap, known.u)} * {@cell_of(heap, known.v)}"
    :from_same(a, b) => "{@term_of(heap, a)} + {@term_of(heap, b)}"
    :from_next(_, _) => panic("the next level hasn't been made")
  })
}

fn Plan.cell_of(self, heap: Heap, part: Part) -> u32 { heap.identity(@handle(part)) }

fn Plan.term_of(self, heap: Heap, multiple: Multiple) -> Text {
  "{@cell_of(heap, multiple.coefficient)} * step {multiple.step}"
}

fn expect_no_step_twice(text: Str, order: Size, take heap: Heap) {
  start = parser.parse(edit heap, text) catch algebra.DivisionByZero(_) { return }
  heap.begin_leap()
  var plan = first_level(edit heap, start, order)
  for level in 0..=order {
    if level > 0 { plan.add_level(edit heap, is_last: level == order) }
    terms = plan.newest_level(heap)
    expect Set.of(terms).size == terms.size
  }
}

type Order = Int where 0 <= it <= 8
type Gap = Int where 1 <= it <= 40

test "no level of a drawn formula's plan has a term twice" (seed: u64, order: Order, gap: Gap?) {
  heap = Heap(100_000, collects_every: gap.map(cells => cells))
  expect_no_step_twice(model.random_tree(seed).written(), order, heap)
}

test "no level has a term twice, though each factor is in many products" {
  text = each("ln(1 + x)/(1 - x)", "sin(x)*exp(x) + sin(x)*ln(x) + x*(ln(x) + sin(x))", "atan(x)")
  expect_no_step_twice(text, 20, Heap(100_000, collects_always: each(false, true)))
}
