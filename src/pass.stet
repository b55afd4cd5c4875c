// Differentiates an expression in the heap once, with respect to x.
import ./algebra { add, call, divide, is_call, multiply, negate, raise, subtract }
import ./cell
import ./fraction
import ./heap { Handle, Heap }

// Differentiates each cell after its operands. A cell that already knows its derivative is skipped
// with all that's under it, whether it learned that in this pass or an earlier one.
pub inline fn differentiate(edit heap: Heap, root: Handle) -> Handle {
  heap.start_walk(root)
  if not heap.has_derivative(root) { walk_under(edit heap, root) }
  heap.derivative(root)
}

fn walk_under(edit heap: Heap, root: Handle) {
  while heap.next_to_differentiate(root) is some(expression) {
    heap.set_derivative(expression, apply_rule(edit heap, expression))
    heap.release(expression)
  }
}

// An operand and its derivative.
type Operand { value: Handle, slope: Handle }

fn operand(edit heap: Heap, value: Handle) -> Operand {
  Operand { value, slope: heap.derivative(value) }
}

fn operands(edit heap: Heap, expression: Handle) -> (Operand, Operand) {
  (operand(edit heap, heap.left(expression)), operand(edit heap, heap.right(expression)))
}

fn apply_rule(edit heap: Heap, expression: Handle) -> Handle {
  match heap.cell(expression).tag() {
    :small | :fraction | :pi => heap.leaf(cell.zero)
    :x => heap.leaf(cell.one)
    :sum => {
      (u, v) = operands(edit heap, expression)
      add(edit heap, u.slope, v.slope)
    }
    :scaled => multiply(edit heap, heap.left(expression), heap.derivative(heap.right(expression)))
    :product => {
      (u, v) = operands(edit heap, expression)
      add(edit heap, multiply(edit heap, u.slope, v.value), multiply(edit heap, u.value, v.slope))
    }
    :power => power_rule(edit heap, expression)
    :call => {
      var u = operand(edit heap, heap.left(expression))
      if heap.cell(u.slope) == cell.zero { return u.slope }
      if is_call(heap, expression, :ln) and is_call(heap, u.value, :abs) {
        u = inside_abs(edit heap, u)
      }

      multiply(edit heap, u.slope, outer_slope(edit heap, expression, u.value))
    }
    :digit | :positive | :negative | :forwarded => panic("the cell isn't an expression")
  }
}

// Returns w, given abs(w). A frugal pass may have let w' go by now, so it's taken from the slope of
// abs(w), which is w' * sign(w). That product is never simplified, since w' can't contain sign(w).
fn inside_abs(edit heap: Heap, abs: Operand) -> Operand {
  Operand { value: heap.left(abs.value), slope: algebra.without_last_factor(edit heap, abs.slope) }
}

fn power_rule(edit heap: Heap, power: Handle) -> Handle {
  (u, v) = operands(edit heap, power)

  // 0^v is flat wherever it has a derivative, and the rule below would take ln(0).
  if heap.cell(u.value) == cell.zero { return u.value }

  // With a constant exponent it's v * u' * u^(v - 1), which holds for a negative u too.
  if heap.cell(v.slope) == cell.zero {
    if heap.cell(u.slope) == cell.zero { return u.slope }
    lowered = algebra.power(edit heap, u.value, subtract(edit heap, v.value, heap.leaf(cell.one)))
    return multiply(edit heap, multiply(edit heap, v.value, u.slope), lowered)
  }

  // Otherwise it's (v' * ln(u) + v * u' / u) * u^v.
  var rate = multiply(edit heap, v.slope, call(edit heap, :ln, u.value))
  if heap.cell(u.slope) != cell.zero {
    rate = add(edit heap, rate, divide(edit heap, multiply(edit heap, v.value, u.slope), u.value))
  }

  multiply(edit heap, rate, power)
}

// Returns f'(u), where `applied` is f(u).
fn outer_slope(edit heap: Heap, applied: Handle, u: Handle) -> Handle {
  match algebra.function_of(heap, applied) {
    :sin => call(edit heap, :cos, u)
    :cos => negate(edit heap, call(edit heap, :sin, u))
    :tan => one_plus_square(edit heap, applied)
    :asin => inverse_root(edit heap, one_minus_square(edit heap, u))
    :acos => negate(edit heap, inverse_root(edit heap, one_minus_square(edit heap, u)))
    :atan => raise(edit heap, one_plus_square(edit heap, u), fraction.whole(-1))
    :sinh => call(edit heap, :cosh, u)
    :cosh => call(edit heap, :sinh, u)
    :tanh => one_minus_square(edit heap, applied)
    :exp => applied
    :ln => raise(edit heap, u, fraction.whole(-1))
    :abs => call(edit heap, :sign, u)
    :sign => heap.leaf(cell.zero)
  }
}

fn one_plus_square(edit heap: Heap, u: Handle) -> Handle {
  add(edit heap, heap.leaf(cell.one), raise(edit heap, u, fraction.whole(2)))
}

fn one_minus_square(edit heap: Heap, u: Handle) -> Handle {
  subtract(edit heap, heap.leaf(cell.one), raise(edit heap, u, fraction.whole(2)))
}

fn inverse_root(edit heap: Heap, u: Handle) -> Handle {
  raise(edit heap, u, fraction.half().negated())
}
