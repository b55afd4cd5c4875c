// Takes a derivative of any order.
import ./algebra
import ./heap { Handle, Heap, HeapFull }
import ./pass
import ./plan as plans { LinearTimesSum, Multiple, Plan, PlanTooLong, Step }

// Terms that cancel mostly do so at once, and a plan would follow them to the end.
const passes_before_leap = 2

// A leap this long is first tried out on an eighth of the order.
const min_order_for_trial = 64

// Past this, no heap holds the derivative of a product, and what does fit gains nothing by a plan.
const max_leap = 1 << 15

// Takes over `expression`, which has to be the newest handle, so that each pass frees the one
// before.
pub fn repeatedly(edit heap: Heap, expression: Handle, order: Size) -> Handle {
  remaining = order - passes_before_leap
  if not 2 <= remaining <= max_leap { return by_passes(edit heap, expression, order) }

  // A leap holds cells of every order at once, so passes may fit where it doesn't.
  start = by_passes(edit heap, expression, passes_before_leap)
  if leap_pays(edit heap, start, remaining)
      and try_leap(edit heap, start, remaining) is some(result) {
    return result
  }

  by_passes(edit heap, start, remaining)
}

// Passes do better if most of a leap's work wouldn't show in its answer. That's so if terms cancel
// later on, if derivatives repeat, or if the work is mostly arithmetic on long numbers.
fn leap_pays(edit heap: Heap, expression: Handle, order: Size) -> Bool {
  if order < min_order_for_trial { return true }
  if not leap_pays(edit heap, expression, order / 8) { return false }

  (before, mark) = (work_done(heap), heap.mark())
  size = try_leap(edit heap, heap.hold_again(expression), order / 8)
    .map(trial => heap.snapshot(trial).size)
  heap.release(mark)
  size is some(cells) and work_done(heap) - before <= 10 * cells + 1000
}

// This doesn't count the cells allocated, since a collection changes which of them are new.
fn work_done(heap: Heap) -> Int {
  2 * heap.statistics().differentiated + heap.statistics().digits_stored
}

// Once the heap is nearly full, the pass is taken again frugally, and so are the rest. Only those
// can report a full heap.
fn by_passes(edit heap: Heap, expression: Handle, order: Size) -> Handle {
  var latest = expression, done = 0
  while done < order and try_pass(edit heap, latest) is some(next) {
    latest = next
    done += 1
  }

  for _ in done..order {
    heap.begin_frugal_pass()
    latest = heap.keep_only(pass.differentiate(edit heap, latest), first: latest)
    heap.end_pass()
  }

  latest
}

// If there aren't cells to spare, `expression` is still the newest handle.
inline fn try_pass(edit heap: Heap, expression: Handle) -> Handle? {
  mark = heap.mark()
  result: Handle? = pass.differentiate(edit heap, expression) catch HeapFull(_) { none }
  kept: Handle? = if result is not none and heap.has_cells_to_spare() { result } else { none }
  end_attempt(edit heap, expression, mark, kept)
}

// `result` takes the place of `expression`. With none, the handles from `mark` on are dropped.
inline fn end_attempt(
  edit heap: Heap,
  expression: Handle,
  mark: Handle,
  result: Handle?,
) -> Handle? {
  heap.end_pass()
  if result is some(answer) { return heap.keep_only(answer, first: expression) }
  heap.release(mark)
  none
}

// The whole leap is one pass. If it doesn't fit, `expression` is still the newest handle.
fn try_leap(edit heap: Heap, expression: Handle, order: Size) -> Handle? {
  mark = heap.mark()
  heap.begin_leap()
  result: Handle? = follow(edit heap, Plan(edit heap, expression, order)) catch e {
    match e {
      HeapFull(_) | PlanTooLong(_) => none
      algebra.DivisionByZero(reason) => fail reason
    }
  }

  end_attempt(edit heap, expression, mark, result)
}

// Works from the plan's last level to its first. The values of two levels are on the shadow stack.
fn follow(edit heap: Heap, plan: Plan) -> Handle {
  heap.count_as_differentiated(plan.steps.size)
  next = heap.mark()
  var end = plan.steps.size
  for level, start in reverse plan.level_starts {
    same = heap.mark()
    for step in plan.steps[start..end] {
      if step is :from_next(a, b) and quick_sum(edit heap, plan, next, a, b) { continue }

      slot = heap.mark()
      value = match step {
        :product(u, v) => algebra.multiply(edit heap, plan.handle(u), plan.handle(v))
        :from_next(a, b) => sum_of(edit heap, plan, next, a, b)
        :from_same(a, b) => sum_of(edit heap, plan, same, a, b)
        :linear_times_sum(product) => {
          order = plan.level_starts.size - 1 - level
          if stays_a_sum(heap, plan.steps[start + product.same], same) {
            linear_times_sum(edit heap, plan, product, order, same, next)
          } else {
            an_order_at_a_time(edit heap, plan, product, order)
          }
        }
      }

      _ = heap.keep_only(value, first: slot)
    }

    heap.release_between(next, same)
    end = start
  }

  value_of(edit heap, plan, next, plan.root)
}

fn stays_a_sum(heap: Heap, step: Step, level: Handle) -> Bool {
  :from_same(a, b) = step else panic("the sum was split")
  algebra.stay_apart(heap, heap.after(level, a.step), heap.after(level, b.step))
}

fn linear_times_sum(
  edit heap: Heap,
  plan: Plan,
  product: LinearTimesSum,
  order: Size,
  same: Handle,
  next: Handle,
) -> Handle {
  slope = Multiple { coefficient: plan.slope_of_linear(product.u), step: product.next }
  term = value_of(edit heap, plan, next, slope)
  last = algebra.multiply(edit heap, plan.handle(product.u), heap.after(same, product.same))
  algebra.add_repeatedly(edit heap, term, last, order)
}

fn an_order_at_a_time(edit heap: Heap, plan: Plan, product: LinearTimesSum, order: Size) -> Handle {
  var latest = heap.binary(:product, plan.handle(product.u), plan.handle(product.v))
  for _ in 0..order {
    latest = heap.keep_only(pass.differentiate(edit heap, latest), first: latest)
  }

  latest
}

// Most steps end here. If it returns true, the sum is the one new handle.
inline fn quick_sum(edit heap: Heap, plan: Plan, level: Handle, a: Multiple, b: Multiple) -> Bool {
  if a.coefficient == plans.zero or b.coefficient == plans.zero { return false }

  (p, q) = (plan.handle(a.coefficient), plan.handle(b.coefficient))
  heap.quick_sum(p, heap.after(level, a.step), q, heap.after(level, b.step)) is not none
}

fn sum_of(edit heap: Heap, plan: Plan, level: Handle, a: Multiple, b: Multiple) -> Handle {
  algebra.add(edit heap, value_of(edit heap, plan, level, a), value_of(edit heap, plan, level, b))
}

// `level` is the handle of its first step's value.
inline fn value_of(edit heap: Heap, plan: Plan, level: Handle, multiple: Multiple) -> Handle {
  coefficient = plan.handle(multiple.coefficient)
  if multiple.coefficient == plans.zero { return coefficient }
  algebra.multiply_by_number(edit heap, coefficient, heap.after(level, multiple.step))
}
