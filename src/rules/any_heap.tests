// Judging steps changes neither what fits in a heap, nor the answer from one heap to another.
import /src/algebra { DivisionByZero }
import /src/heap { Heap, HeapFull }
import /src/main { value_at }
import /src/model
import /src/true_value { Form }
import ./drawn { Order, exact_points }

test "steps that were simplified away take no room in the heap" {
  text = List.filled_by(200, k => "0*ln(x + {k})").join(" + ")
  expect value_at("x + {text}", 1, "0.5", heap: Heap(8)) == "1"
}

test "steps are judged alike in any heap, whenever it collects" (seed: u64, order: Order, gap: u8) {
  set_time_limit(120s)
  text = "{model.random_tree(seed).written()} + 0*{model.random_tree(~seed).written()}"
  at = "{exact_points[gap % 6]}"
  expected = value_at(text, order, at) catch DivisionByZero(_) { return }
  expect value_at(text, order, at, heap: Heap(100_000, collects_always: true)) == expected
  expect value_at(text, order, at, heap: Heap(100_000, collects_every: 1 + gap % 7)) == expected
  for limit in 1..=40 {
    shown = value_at(text, order, at, heap: Heap(limit)) catch HeapFull(_) { continue }
    expect shown == expected
  }
}

test "a true value is the same in any heap, and fits wherever --at does" (
  seed: u64,
  order: Order,
  gap: u8,
) {
  set_time_limit(120s)
  text = "{model.random_tree(seed).written()} + 0*{model.random_tree(~seed).written()}"
  at = ["1/3", "sqrt(2)", "1e10 + 0*ln(3)", "-1", "0"][gap % 5]
  form: Form = if gap % 2 == 0 { :exact } else { :digits(20) }
  expected = value_at(text, order, at, form) catch DivisionByZero(_) { return }
  expect value_at(text, order, at, form, Heap(100_000, collects_always: true)) == expected
  expect value_at(text, order, at, form, Heap(100_000, collects_every: 1 + gap % 7)) == expected

  for limit in 1..=200 {
    plain = value_at(text, order, at, heap: Heap(limit)) catch HeapFull(_) { continue }

    // Plain --at doesn't differentiate a formula that it refuses as typed.
    if plain is "undefined" | "corner" { return }
    expect value_at(text, order, at, form, Heap(limit)) == expected
    return
  }
}
