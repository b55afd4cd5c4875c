// Works out whether a formula has a value at a point. That's asked of the formula that was typed,
// since its derivative may have one where it has none: 1/x does at -1, and ln(x) doesn't.
//
// A step may be too large or too small for a float, and yet leave no trace in the derivative. So
// each step's sign is followed as well as its value, which is enough to tell that ln(x^201) is
// defined at 100, and isn't at -100.
import ./evaluate { Estimate, NoValue }
import ./formula { Formula, Function, Id }
import ./fraction { Fraction }

// `unknown` includes 0.
type Sign = positive | negative | unknown

// Fails if the formula is undefined at x. It mustn't have debris.
pub fn is_in_doubt(formula: Formula, x: Estimate) -> Bool {
  var values = List<Estimate?>(), signs = List<Sign>(), has_doubt = false
  for id in 0..=formula.root {
    by_rule = sign_by_rule(formula, id, signs)
    value: Estimate? = evaluate.step(
      formula,
      id,
      x,
      operand => values[operand] else fail NoValue.too_large,
    ) catch e {
      if e is :undefined and by_rule is none { fail e }
      none
    }

    has_doubt |= by_rule is none and (value?.is_in_doubt() else true)
    values.push(value)
    signs.push(match value {
      some(known) if known.value > known.error => :positive
      some(known) if known.value < -known.error => :negative
      else => by_rule else :unknown
    })
  }

  has_doubt
}

// A step's sign, from those of its operands. It's none unless they show that the step is defined,
// and this fails if they show that it isn't.
fn sign_by_rule(formula: Formula, id: Id, signs: [Sign]) -> Sign? {
  if formula.number(id) is some(number) and not number.is_zero() {
    return if number.is_negative() { :negative } else { :positive }
  }

  cell = formula.cells[id]
  match cell.tag() {
    :sum => if signs[cell.left()] == signs[cell.right()] { signs[cell.left()] } else { :unknown }
    :scaled | :product => sign_of_product(signs[cell.left()], signs[cell.right()])
    :power => sign_of_power(signs[cell.left()], formula.number(cell.right()))
    :call => sign_of_call(formula.function(id), signs[cell.left()])
    else => :unknown
  }
}

fn sign_of_product(a: Sign, b: Sign) -> Sign {
  if a is :unknown or b is :unknown { return :unknown }
  if a == b { :positive } else { :negative }
}

// `exact` is the exponent, if that's just a number.
fn sign_of_power(base: Sign, exact: Fraction?) -> Sign? {
  if base is :positive { return :positive }

  exponent = try exact
  if base is :unknown {
    return if exponent.is_whole() and not exponent.is_negative() { :unknown } else { none }
  }

  if not exponent.is_whole() { fail NoValue.undefined }
  if exponent.times(fraction.half()).is_whole() { :positive } else { :negative }
}

fn sign_of_call(function: Function, argument: Sign) -> Sign? {
  match function {
    :exp | :cosh => :positive
    :atan | :sinh | :tanh => argument
    :sin | :cos => :unknown
    :ln if argument is :positive => :unknown
    :ln if argument is :negative => fail NoValue.undefined
    :ln | :tan | :asin | :acos => none
  }
}
