// Builds expressions in the heap, and lightly simplifies each as it's built.
//
// The rules only look at the top of their operands. A rule that rearranged a long sum or product
// would make parts that nothing else shares, and high derivatives depend on that sharing. No rule
// may compare addresses for order either, since a collection changes it.
//
// These functions leave their working handles on the shadow stack, for the caller to release.
import ./cell { Cell }
import ./formula { Function }
import ./fraction { Fraction }
import ./heap { Handle, Heap }
import ./numbers { is_number }

pub data DivisionByZero {}

pub fn whole(edit heap: Heap, n: Int) -> Handle { numbers.store(edit heap, fraction.whole(n)) }

pub inline fn add(edit heap: Heap, a: Handle, b: Handle) -> Handle {
  if stay_apart(heap, a, b) { heap.binary(:sum, a, b) } else { combine(edit heap, a, b) }
}

// Whether adding these makes a sum, with nothing simplified.
pub inline fn stay_apart(heap: Heap, a: Handle, b: Handle) -> Bool {
  cell.stay_apart(heap.identity(a), heap.cell(a), heap.identity(b), heap.cell(b))
}

fn combine(edit heap: Heap, a: Handle, b: Handle) -> Handle {
  if heap.cell(a) == cell.zero { return b }
  if heap.cell(b) == cell.zero { return a }

  total = coefficient(edit heap, a).plus(coefficient(edit heap, b))
  if is_number(heap, a) { return numbers.store(edit heap, total) }
  scale(edit heap, total, without_coefficient(edit heap, a))
}

// Returns add(term, add(term, ... last)), with `count` additions.
pub fn add_repeatedly(edit heap: Heap, term: Handle, last: Handle, count: Size) -> Handle {
  var total = heap.hold_again(last), remaining: Int = count
  while remaining > 0 {
    is_plain = stay_apart(heap, term, total)
    total = heap.keep_only(add(edit heap, term, total), first: total)
    remaining -= 1

    // A sum that contains the term can't combine with it.
    if is_plain { remaining -= heap.pile_sums(term, total, remaining) }
  }

  total
}

pub fn subtract(edit heap: Heap, a: Handle, b: Handle) -> Handle {
  add(edit heap, a, negate(edit heap, b))
}

pub fn negate(edit heap: Heap, a: Handle) -> Handle { scale(edit heap, fraction.whole(-1), a) }

pub fn multiply(edit heap: Heap, a: Handle, b: Handle) -> Handle {
  if is_number(heap, a) { return multiply_by_number(edit heap, a, b) }
  if is_number(heap, b) { return multiply_by_number(edit heap, b, a) }

  left = without_coefficient(edit heap, a)
  right = without_coefficient(edit heap, b)
  base = base_of(edit heap, left)
  product = if heap.is_same(base, base_of(edit heap, right)) {
    raise(edit heap, base, exponent_of(edit heap, left).plus(exponent_of(edit heap, right)))
  } else {
    heap.binary(:product, left, right)
  }

  var scaled = product
  if has_coefficient(heap, a) { scaled = multiply_by_number(edit heap, heap.left(a), scaled) }
  if has_coefficient(heap, b) { scaled = multiply_by_number(edit heap, heap.left(b), scaled) }
  scaled
}

// Most of a pass's products come here, so it only reads the number's digits if it has to.
pub fn multiply_by_number(edit heap: Heap, number: Handle, term: Handle) -> Handle {
  if heap.cell(number) == cell.zero { return number }
  if heap.cell(number) == cell.one { return term }
  if is_number(heap, term) or has_coefficient(heap, term) {
    return scale(edit heap, numbers.load(heap, number), term)
  }

  heap.binary(:scaled, number, term)
}

pub fn divide(edit heap: Heap, a: Handle, b: Handle) -> Handle {
  multiply(edit heap, a, raise(edit heap, b, fraction.whole(-1)))
}

// Multiplies by a number. A term has at most one coefficient, at its front.
pub fn scale(edit heap: Heap, factor: Fraction, term: Handle) -> Handle {
  if factor.is_one() { return term }

  scaled = factor.times(coefficient(edit heap, term))
  if scaled.is_zero() or is_number(heap, term) { return numbers.store(edit heap, scaled) }

  rest = without_coefficient(edit heap, term)
  if scaled.is_one() { rest } else { heap.binary(:scaled, numbers.store(edit heap, scaled), rest) }
}

pub fn power(edit heap: Heap, base: Handle, exponent: Handle) -> Handle {
  if is_e(heap, base) { return call(edit heap, :exp, exponent) }
  if is_number(heap, exponent) { return raise(edit heap, base, numbers.load(heap, exponent)) }
  heap.binary(:power, base, exponent)
}

// Raises to a power that's a number.
pub fn raise(edit heap: Heap, base: Handle, exponent: Fraction) -> Handle {
  if exponent.is_zero() { return heap.leaf(cell.one) }
  if exponent.is_one() { return base }
  if heap.cell(base) == cell.zero {
    if exponent.is_negative() { fail DivisionByZero {} }
    return base
  }

  // Only a whole power can be moved inside: (x^2)^(1/2) isn't x, if x is negative.
  if exponent.is_whole() and has_number_exponent(heap, base) {
    return raise(edit heap, heap.left(base), exponent.times(exponent_of(edit heap, base)))
  }

  if is_number(heap, base) or has_coefficient(heap, base) {
    if coefficient(edit heap, base).power(exponent) is some(factor) {
      if is_number(heap, base) { return numbers.store(edit heap, factor) }
      return scale(edit heap, factor, raise(edit heap, heap.right(base), exponent))
    }
  }

  heap.binary(:power, base, numbers.store(edit heap, exponent))
}

pub fn call(edit heap: Heap, function: Function, argument: Handle) -> Handle {
  if heap.cell(argument) == cell.zero {
    if function is :sin | :tan | :asin | :atan | :sinh | :tanh { return argument }
    if function is :cos | :cosh | :exp { return heap.leaf(cell.one) }
  }

  if heap.cell(argument) == cell.one and function is :ln | :acos { return heap.leaf(cell.zero) }
  if function is :ln and is_call(heap, argument, :exp) { return heap.left(argument) }
  if function is :abs | :sign and is_number(heap, argument) {
    number = numbers.load(heap, argument)
    if function is :sign { return whole(edit heap, number.sign()) }
    return numbers.store(edit heap, number.abs())
  }

  // With these, ln(abs(u)) simplifies wherever ln(u) does.
  if function is :abs and (is_call(heap, argument, :abs) or is_call(heap, argument, :exp)) {
    return argument
  }

  heap.unary(:call, argument, u32(Int(function)))
}

pub fn function_of(heap: Heap, call: Handle) -> Function { Function.all[heap.cell(call).right()] }

pub fn is_call(heap: Heap, expression: Handle, function: Function) -> Bool {
  heap.cell(expression).is_a(:call) and function_of(heap, expression) == function
}

// The constant e is kept as exp(1).
fn is_e(heap: Heap, expression: Handle) -> Bool {
  is_call(heap, expression, :exp) and heap.left_cell(expression) == cell.one
}

// Taking a term apart, as coefficient * base^exponent

fn has_coefficient(heap: Heap, term: Handle) -> Bool { heap.cell(term).is_a(:scaled) }

// A number is its own coefficient.
fn coefficient(edit heap: Heap, term: Handle) -> Fraction {
  if is_number(heap, term) { return numbers.load(heap, term) }
  if not has_coefficient(heap, term) { return fraction.whole(1) }
  number = heap.left(term)
  numbers.load(heap, number)
}

fn without_coefficient(edit heap: Heap, term: Handle) -> Handle {
  if has_coefficient(heap, term) { heap.right(term) } else { term }
}

// Undoes a `multiply` that simplified nothing, whose second factor had no coefficient.
pub fn without_last_factor(edit heap: Heap, term: Handle) -> Handle {
  factors = without_coefficient(edit heap, term)
  first = if heap.cell(factors).is_a(:product) { heap.left(factors) } else { heap.leaf(cell.one) }
  scale(edit heap, coefficient(edit heap, term), first)
}

fn has_number_exponent(heap: Heap, factor: Handle) -> Bool {
  heap.cell(factor).is_a(:power) and heap.right_cell(factor).is_number()
}

pub fn base_of(edit heap: Heap, factor: Handle) -> Handle {
  if has_number_exponent(heap, factor) { heap.left(factor) } else { factor }
}

fn exponent_of(edit heap: Heap, factor: Handle) -> Fraction {
  if not has_number_exponent(heap, factor) { return fraction.whole(1) }
  number = heap.right(factor)
  numbers.load(heap, number)
}
