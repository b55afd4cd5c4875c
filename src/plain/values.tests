// The plain version of src/evaluate.stet. It shares how an Estimate is shown.
import math
import /src/evaluate { Estimate, NoValue }
import /src/formula { Function }
import ./nodes { Formula }
import /src/fraction { Fraction }

pub fn value_at(formula: Formula, x: Estimate?) -> Estimate {
  var values = List<Estimate>()
  for node in formula.nodes {
    estimate = match node {
      :number(number) => of_fraction(number.value)
      :x => x else fail NoValue.needs_x
      :pi => rounded(math.pi, 0.0)
      :sum(a, b) => add(values[a], values[b])
      :product(a, b) => multiply(values[a], values[b])
      :power(a, b) if values[a].value < 0.0 and formula.number(b) is some(n) and not n.is_whole() =>
        fail NoValue.undefined
      :power(a, b)
        if values[a].value < 0.0 and formula.number(b) is none and values[b].error > 0.0 =>
          blurred_power(values[a], values[b])
      :power(a, b) => power(values[a], values[b])
      :call(function, a) => call(function, values[a])
    }

    if estimate.value.is_nan() { fail NoValue.undefined }
    if not estimate.value.is_finite() { fail NoValue.too_large }
    values.push(estimate)
  }

  values[formula.root]
}

// Adds one operation's own rounding to the error that it inherited. A result that may have
// underflowed could have been any number too small for a float.
fn rounded(value: F64, inherited: F64, may_underflow: Bool = false) -> Estimate {
  if inherited.is_nan() { return Estimate { value, error: F64.infinity() } }

  own = max(value.abs() * F64.epsilon(), if may_underflow { F64.smallest_normal() } else { 0.0 })
  Estimate { value, error: inherited + own }
}

fn may_be_nonzero(a: Estimate) -> Bool { a.value != 0.0 or a.error != 0.0 }

fn of_fraction(number: Fraction) -> Estimate {
  value = number.numerator.to_integer().divide_to_float(number.denominator.to_integer())
    else fail NoValue.too_large
  if number.is_whole() and value.abs() < F64(1 << 53) { return Estimate { value, error: 0.0 } }
  rounded(value, 0.0, may_underflow: true)
}

fn add(a: Estimate, b: Estimate) -> Estimate { rounded(a.value + b.value, a.error + b.error) }

fn multiply(a: Estimate, b: Estimate) -> Estimate {
  inherited = a.value.abs() * b.error + b.value.abs() * a.error + a.error * b.error
  rounded(a.value * b.value, inherited, may_underflow: may_be_nonzero(a) and may_be_nonzero(b))
}

// The base is negative, so there's a value only if the exponent was whole before it was rounded.
fn blurred_power(base: Estimate, exponent: Estimate) -> Estimate {
  whole = exponent.value.round()
  if (whole - exponent.value).abs() > exponent.error { fail NoValue.undefined }
  rounded(base.value.pow(whole), F64.infinity())
}

fn power(base: Estimate, exponent: Estimate) -> Estimate {
  if base.value == 0.0 and exponent.value < 0.0 { fail NoValue.undefined }

  value = base.value.pow(exponent.value)
  if max(base.error, exponent.error) == F64.infinity() { return rounded(value, F64.infinity()) }

  (least, most) = (max(base.value.abs() - base.error, 0.0), base.value.abs() + base.error)
  inherited = max(
    spread(exponent, value.abs(), v => least.pow(v)),
    spread(exponent, value.abs(), v => most.pow(v)),
  )

  // The base may have had the other sign, or the exponent may have been odd before it was rounded.
  is_sign_unsure = base.error > base.value.abs() or base.value < 0.0 and exponent.error >= 0.5
  flipped = if is_sign_unsure { 2.0 * value.abs() } else { 0.0 }
  rounded(value, inherited + flipped, may_underflow: may_be_nonzero(base))
}

fn call(function: Function, argument: Estimate) -> Estimate {
  if function is :ln and argument.value == 0.0 { fail NoValue.undefined }

  value = apply(function, argument.value)
  if argument.error == F64.infinity() { return rounded(value, F64.infinity()) }

  inherited = if argument.error == 0.0 { 0.0 } else { error_through(function, argument, value) }
  if function is :abs | :sign { return Estimate { value, error: inherited } }
  rounded(value, inherited, may_underflow: may_be_nonzero(argument))
}

// How far the function may move from `value` within its argument's error. The two ends of that
// don't tell if there's a peak or a pole between them.
fn error_through(function: Function, argument: Estimate, value: F64) -> F64 {
  (u, error) = (argument.value, argument.error)
  match function {
    :sin | :cos => {
      slope = apply(if function is :sin { :cos } else { :sin }, u).abs()
      if error < 2.0 { min(slope * error + error * error / 2.0, 2.0) } else { 2.0 }
    }
    :tan => {
      cosine = apply(:cos, u).abs()
      if error < cosine { error / (cosine * (cosine - error)) } else { F64.infinity() }
    }
    :ln => if error < u { error / (u - error) } else { F64.infinity() }
    :asin | :acos => spread(argument, value, end => apply(function, end.clamp(-1.0, 1.0)))
    :atan | :sinh | :cosh | :tanh | :exp => spread(argument, value, end => apply(function, end))
    :abs => error
    :sign => if u.abs() > error { 0.0 } else if u == 0.0 { 1.0 } else { 2.0 }
  }
}

// How far f is from `middle` at the two ends of its argument's error.
fn spread(argument: Estimate, middle: F64, f: fn(F64) -> F64) -> F64 {
  below = (f(argument.value - argument.error) - middle).abs()
  if argument.error == 0.0 { return below }
  max(below, (f(argument.value + argument.error) - middle).abs())
}

fn apply(function: Function, u: F64) -> F64 {
  match function {
    :sin => u.sin_full_range()
    :cos => u.cos_full_range()
    :tan => u.tan()
    :asin => u.asin()
    :acos => u.acos()
    :atan => u.atan()
    :sinh => u.sinh()
    :cosh => u.cosh()
    :tanh => u.tanh()
    :exp => u.exp()
    :ln => u.ln()
    :abs => u.abs()
    :sign => if u == 0.0 { 0.0 } else { u / u.abs() }
  }
}
