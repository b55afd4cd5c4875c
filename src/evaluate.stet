// Works out a formula's value in floating point, along with how far rounding may have moved it. A
// high derivative is often a small difference of huge terms, with no correct digits left.
import math
import ./formula { Formula, Function, Id }
import ./fraction { Fraction }
import ./memory
import ./numbers

pub data Estimate { value: F64, error: F64 }

const zero = Estimate { value: 0.0, error: 0.0 }

// There may be no value at all, as next to a pole. Whatever is worked out from it is in doubt too.
pub fn in_doubt(value: F64) -> Estimate { Estimate { value, error: F64.infinity() } }
pub fn Estimate.is_in_doubt(self) -> Bool { not @error.is_finite() }

pub table NoValue | message: Str {
  undefined       | "a step of the calculation is undefined, as far as floating point can tell"
  corner          | "the argument of abs or sign is 0, as far as floating point can tell, so this program cannot tell whether the derivative exists"
  too_large       | "the value, or a step on the way to it, is too large for floating point"
  needs_x         | "expected a value that doesn't depend on x"
}

pub fn evaluate(formula: Formula, x: Estimate?) -> Estimate {
  // Debris may have no value. And if several parts have none, it's the leftmost that's reported.
  evaluate_every_cell(formula, x) catch _ { evaluate_every_cell(formula.without_debris(), x) }
}

fn evaluate_every_cell(formula: Formula, x: Estimate?) -> Estimate {
  var values = List.filled(memory.padded(formula.root + 1, item_bytes: 16), zero)
  for id in 0..=formula.root { values[id] = step(formula, id, x, values) }

  values[formula.root]
}

// One cell's value, from those of its operands. A part of a number has none, and gives 0.
inline fn step(formula: Formula, id: Id, x: Estimate?, values: [Estimate]) -> Estimate {
  cell = formula.cells[id]
  estimate = if cell.is_a(:sum) {
    add(values[cell.left()], values[cell.right()])
  } else if cell.is_a(:scaled) or cell.is_a(:product) {
    multiply(values[cell.left()], values[cell.right()])
  } else {
    match cell.tag() {
      :small | :fraction => of_fraction(numbers.decode(formula.cells, cell))
      :x => x else fail NoValue.needs_x
      :pi => pi()
      :power => any_power(values[cell.left()], values[cell.right()], formula.number(cell.right()))
      :call => call(formula.function(id), values[cell.left()])
      :digit | :positive | :negative => zero
      :sum | :scaled | :product | :forwarded => panic("this kind of cell can't be here")
    }
  }

  finite(estimate)
}

// Each operation's result has to go through this before it's used.
pub inline fn finite(estimate: Estimate) -> Estimate {
  if not estimate.value.is_finite() {
    fail if estimate.value.is_nan() { NoValue.undefined } else { NoValue.too_large }
  }

  estimate
}

// Adds one operation's own rounding to the error that it inherited. A result that may have
// underflowed could have been any number too small for a float.
fn rounded(value: F64, inherited: F64, may_underflow: Bool = false) -> Estimate {
  if inherited.is_nan() { return in_doubt(value) }

  own = max(value.abs() * F64.epsilon(), if may_underflow { F64.smallest_normal() } else { 0.0 })
  Estimate { value, error: inherited + own }
}

fn Estimate.may_be_nonzero(self) -> Bool { @value != 0.0 or @error != 0.0 }

pub fn pi() -> Estimate { rounded(math.pi, 0.0) }

pub fn of_fraction(number: Fraction) -> Estimate {
  value = quotient(number) else fail NoValue.too_large
  if number.is_whole() and value.abs() < F64(1 << 53) { return Estimate { value, error: 0.0 } }
  rounded(value, 0.0, may_underflow: true)
}

// The nearest float.
fn quotient(number: Fraction) -> F64? {
  if number.bit_length() <= 53 {
    return F64(try number.numerator.to_int()) / F64(try number.denominator.to_int())
  }

  number.numerator.to_integer().divide_to_float(number.denominator.to_integer())
}

pub fn add(a: Estimate, b: Estimate) -> Estimate { rounded(a.value + b.value, a.error + b.error) }

pub fn multiply(a: Estimate, b: Estimate) -> Estimate {
  inherited = a.value.abs() * b.error + b.value.abs() * a.error + a.error * b.error
  rounded(a.value * b.value, inherited, may_underflow: a.may_be_nonzero() and b.may_be_nonzero())
}

// A negative number has only whole powers. `exact` is the exponent, if that's just a number.
pub fn any_power(base: Estimate, exponent: Estimate, exact: Fraction?) -> Estimate {
  if base.value >= 0.0 { return power(base, exponent) }
  if exact is some(number) and not number.is_whole() { fail NoValue.undefined }
  if exact is not none or exponent.error == 0.0 { return power(base, exponent) }

  nearest = exponent.value.round()
  if (exponent.value - nearest).abs() > exponent.error { fail NoValue.undefined }
  in_doubt(base.value.pow(nearest))
}

fn power(base: Estimate, exponent: Estimate) -> Estimate {
  if base.value == 0.0 and exponent.value < 0.0 { fail NoValue.undefined }

  value = base.value.pow(exponent.value)
  if base.is_in_doubt() or exponent.is_in_doubt() { return in_doubt(value) }

  (least, most) = (max(base.value.abs() - base.error, 0.0), base.value.abs() + base.error)
  inherited = max(
    spread(exponent, value.abs(), v => least.pow(v)),
    spread(exponent, value.abs(), v => most.pow(v)),
  )

  // The base may have had the other sign, or the exponent may have been odd before it was rounded.
  is_sign_unsure = base.error > base.value.abs() or base.value < 0.0 and exponent.error >= 0.5
  flipped = if is_sign_unsure { 2.0 * value.abs() } else { 0.0 }
  rounded(value, inherited + flipped, may_underflow: base.may_be_nonzero())
}

pub fn call(function: Function, argument: Estimate) -> Estimate {
  if function is :ln and argument.value == 0.0 { fail NoValue.undefined }

  value = apply(function, argument.value)
  if argument.is_in_doubt() { return in_doubt(value) }

  inherited = if argument.error == 0.0 { 0.0 } else { error_through(function, argument, value) }
  if function is :abs | :sign { return Estimate { value, error: inherited } }  // Neither rounds.
  rounded(value, inherited, may_underflow: argument.may_be_nonzero())
}

// How far the function may move from `value` within its argument's error. The two ends of that
// don't tell if there's a peak or a pole between them.
fn error_through(function: Function, argument: Estimate, value: F64) -> F64 {
  (u, error) = (argument.value, argument.error)
  match function {
    :sin | :cos => {
      slope = apply(if function is :sin { :cos } else { :sin }, u).abs()
      if error < 2.0 { min(slope * error + error * error / 2.0, 2.0) } else { 2.0 }
    }
    :tan => {
      cosine = apply(:cos, u).abs()
      if error < cosine { error / (cosine * (cosine - error)) } else { F64.infinity() }
    }
    :ln => if error < u { error / (u - error) } else { F64.infinity() }
    :asin | :acos => spread(argument, value, end => apply(function, end.clamp(-1.0, 1.0)))
    :atan | :sinh | :cosh | :tanh | :exp => spread(argument, value, end => apply(function, end))
    :abs => error
    :sign => if error < u.abs() { 0.0 } else { value.abs() + 1.0 }
  }
}

// How far f is from `middle` at the two ends of its argument's error.
fn spread(argument: Estimate, middle: F64, f: fn(F64) -> F64) -> F64 {
  below = (f(argument.value - argument.error) - middle).abs()
  if argument.error == 0.0 { return below }
  max(below, (f(argument.value + argument.error) - middle).abs())
}

fn apply(function: Function, u: F64) -> F64 {
  match function {
    :sin => u.sin_full_range()
    :cos => u.cos_full_range()
    :tan => u.tan()
    :asin => u.asin()
    :acos => u.acos()
    :atan => u.atan()
    :sinh => u.sinh()
    :cosh => u.cosh()
    :tanh => u.tanh()
    :exp => u.exp()
    :ln => u.ln()
    :abs => u.abs()
    :sign => if u > 0.0 { 1.0 } else if u < 0.0 { -1.0 } else { 0.0 }
  }
}

// Ten significant digits, followed by the error if that could change them. The error is from the
// digits that are shown, and is rounded up.
pub Estimate is Shown {
  fn text(self) -> Text {
    value = significant(@value, 10)
    if @error <= @value.abs() * 1e-11 { return value }

    cut_off = ((value.to_float() else F64.infinity()) - @value).abs()
    "{value} +/- {significant(@error + cut_off, 2, rounds_up: true)}"
  }
}

fn significant(number: F64, count: Int, rounds_up: Bool = false) -> Text {
  if number < 0.0 { return "-{significant(-number, count)}" }
  if number == 0.0 { return "0" }
  (digits, exponent) = number.decimal_digits() else return "infinity"

  dropped = max("{digits}".size - count, 0)
  unit = Int(10).pow(dropped)
  kept = (digits + (if rounds_up { unit - 1 } else { unit / 2 })) / unit
  text = "{kept}"
  magnitude = exponent + dropped + text.size - 1
  if -5 < magnitude < 10 { return "{F64.from_decimal(kept, exponent + dropped)}" }

  mantissa = "{text[..1]}.{text[1..]}"
  "{mantissa.trim_end_chars("0").trim_suffix(".")}e{magnitude}"
}
