// A plain model of differentiation, and random formulas to try it on. It works on numbers and not
// on symbols, and uses none of the program's code.
import random

pub type Tree = x | whole(Int) | half | call(Text, Tree) | binary(Text, Tree, Tree)

const functions: List<Text> = [
  "sin", "cos", "tan", "asin", "acos", "atan", "sinh", "cosh", "tanh", "exp", "ln", "sqrt", "-",
  "abs", "sign",
]

const operators: List<Text> = ["+", "-", "*", "*", "/", "^"]

// Parts are often reused, since that's what sharing and the simplifier's rules need.
pub fn random_tree(seed: u64) -> Tree {
  var rng = random.new(seed)
  var parts: List<Tree> = [:whole(rng.below(7) - 3), :half, :whole(2), :x, :x]
  for _ in 0..1 + rng.below(7) {
    recent = parts[parts.size - 1 - rng.below(2)]
    other = parts[rng.below(parts.size)]
    operator = operators[rng.below(operators.size)]
    parts.push(match rng.below(4) {
      0 => :call(functions[rng.below(functions.size)], recent)
      1 => :binary(operator, other, recent)
      else => :binary(operator, recent, other)
    })
  }

  parts[parts.size - 1]
}

pub fn Tree.written(self) -> Text {
  match self {
    :x => "x"
    :whole(n) => "({n})"
    :half => "0.5"
    :call(name, u) => "({name}({u.written()}))"
    :binary(operator, u, v) => "({u.written()} {operator} {v.written()})"
  }
}

// A function's value at a point, followed by its first few derivatives there.
type Jet = List<F64>

// Returns none if any step is undefined, or is so large that the model's own rounding would show.
pub fn Tree.jet(self, x: F64, size: Int) -> Jet? {
  jet: Jet = match self {
    :x => List.filled_by(size, k => if k == 0 { x } else if k == 1 { 1.0 } else { 0.0 })
    :whole(n) => constant(F64(n), size)
    :half => constant(0.5, size)
    :call(name, u) => apply(name, try u.jet(x, size))
    :binary(operator, u, v) => {
      left = try u.jet(x, size)
      if operator == "^" and left[0] <= 0.0 and v.may_be_flat_in_places() { return none }
      combine(operator, left, try v.jet(x, size))
    }
  }

  // This may be what rounding left of a 0, as in x^2/x - x, and dividing by it would be wrong.
  if 0.0 < jet[0].abs() < 1e-12 { return none }
  if jet.all(term => term.abs() < 1e4) { jet } else { none }
}

// As x + abs(x) is. A power with such an exponent has the logarithm of its base in its derivative,
// so it's refused unless the base is positive, even where the exponent is flat.
pub fn Tree.may_be_flat_in_places(self) -> Bool {
  (@written().contains("abs") or @written().contains("sign")) and @has_x_outside_sign()
}

fn Tree.has_x_outside_sign(self) -> Bool {
  match self {
    :x => true
    :whole(_) | :half => false
    :call(name, u) => name != "sign" and u.has_x_outside_sign()
    :binary(_, u, v) => u.has_x_outside_sign() or v.has_x_outside_sign()
  }
}

fn constant(value: F64, size: Int) -> Jet {
  List.filled_by(size, k => if k == 0 { value } else { 0.0 })
}

fn combine(operator: Str, u: [F64], v: [F64]) -> Jet {
  match operator {
    "+" => plus(u, v)
    "-" => plus(u, minus(v))
    "*" => times(u, v)
    "/" => divided(u, v)
    else => if v[1..].all(term => term == 0.0) {
      power(u, v[0])
    } else {
      apply("exp", times(v, apply("ln", u)))
    }
  }
}

fn plus(u: [F64], v: [F64]) -> Jet { List.filled_by(u.size, k => u[k] + v[k]) }
fn minus(u: [F64]) -> Jet { u.map(term => -term) }

// Leibniz's rule.
fn times(u: [F64], v: [F64]) -> Jet {
  List.filled_by(u.size, n => {
    var total = 0.0, ways = 1.0
    for k in 0..=n {
      total += ways * u[k] * v[n - k]
      ways = ways * F64(n - k) / F64(k + 1)
    }

    total
  })
}

// Solves u = q * v a term at a time. Multiplying by 1/v would leave x/x just short of 1.
fn divided(u: [F64], v: [F64]) -> Jet {
  var q = constant(0.0, u.size)
  for n in 0..u.size { q[n] = (u[n] - times(q, v)[n]) / v[0] }
  q
}

// The chain rule, for f(u) with this value. `slope` returns f'(u), one term shorter.
fn chain(value: F64, u: [F64], slope: fn([F64]) -> Jet) -> Jet {
  var jet: Jet = [value]
  if u.size > 1 { jet.append(times(slope(u[..u.size - 1]), u[1..])) }
  jet
}

fn power(u: [F64], k: F64) -> Jet {
  chain(u[0].pow(k), u, w => power(w, k - 1.0).map(term => k * term))
}

fn one_plus(u: [F64]) -> Jet { plus(constant(1.0, u.size), u) }

fn apply(name: Str, u: [F64]) -> Jet {
  match name {
    "sin" => chain(u[0].sin(), u, w => apply("cos", w))
    "cos" => chain(u[0].cos(), u, w => minus(apply("sin", w)))
    "tan" => chain(u[0].tan(), u, w => power(apply("cos", w), -2.0))
    "asin" => chain(u[0].asin(), u, w => power(one_plus(minus(times(w, w))), -0.5))
    "acos" => chain(u[0].acos(), u, w => minus(power(one_plus(minus(times(w, w))), -0.5)))
    "atan" => chain(u[0].atan(), u, w => power(one_plus(times(w, w)), -1.0))
    "sinh" => chain(u[0].sinh(), u, w => apply("cosh", w))
    "cosh" => chain(u[0].cosh(), u, w => apply("sinh", w))
    "tanh" => chain(u[0].tanh(), u, w => power(apply("cosh", w), -2.0))
    "exp" => chain(u[0].exp(), u, w => apply("exp", w))
    "ln" => chain(u[0].ln(), u, w => power(w, -1.0))
    "sqrt" => power(u, 0.5)
    "abs" => chain(u[0].abs(), u, w => apply("sign", w))
    // Its slope is 0, except at 0, where it has none.
    "sign" => chain(F64(Int(u[0] > 0.0) - Int(u[0] < 0.0)), u, w => constant(0.0 / w[0], w.size))
    else => minus(u)
  }
}

// What a formula comes to at a point, taking every step as it's written. It's `unsure` if a step is
// very large or small, or if rounding could decide whether one is defined.
pub type Outcome = exact(F64) | rounded(F64) | undefined | unsure

// x has to be a short binary fraction. A slope at a corner counts as undefined, if it minds them.
pub fn Tree.outcome(self, x: F64, order: Size, minds_corners: Bool = true) -> Outcome {
  match self {
    :x => :exact(x)
    :whole(n) => :exact(F64(n))
    :half => :exact(0.5)
    :call(name, u) => {
      argument = u.outcome(x, order, minds_corners)
      if name is "abs" | "sign" and minds_corners and order > 0 and u.has_x() {
        if argument.may_have_missed(0.0) { return :unsure }
        if argument == :exact(0.0) {
          return if u.leaves_zero(x) { :undefined } else { :unsure }
        }
      }

      // The program can't tell that 1 - x was worked out with no rounding.
      if name == "sign" and argument == :exact(0.0) and u is not :x | :whole(_) { return :unsure }
      outcome_of_call(name, argument)
    }
    :binary(operator, u, v) => {
      (left, right) = (u.outcome(x, order, minds_corners), v.outcome(x, order, minds_corners))
      jumps = operator == "^" and left == :exact(0.0) and right == :exact(0.0) and v.has_x()
      if jumps and order > 0 { :undefined } else { outcome_of_operator(operator, left, right, v) }
    }
  }
}

// What may be said of a formula whose outcome is undefined. It's a corner if nothing else is wrong.
pub fn Tree.refusals(self, x: F64, order: Size) -> List<Text> {
  match @outcome(x, order, minds_corners: false) {
    :undefined => ["undefined"]
    :exact(_) | :rounded(_) => ["corner"]
    :unsure => ["undefined", "corner"]
  }
}

fn Tree.has_x(self) -> Bool { @written().replace("exp", "").contains("x") }

fn Tree.leaves_zero(self, x: F64) -> Bool {
  @outcome(x + 0.25, 0).value() is some(nearby) and nearby != 0.0
}

fn Outcome.value(self) -> F64? {
  if self is :exact(value) | :rounded(value) { value } else { none }
}

fn Outcome.may_have_missed(self, edge: F64) -> Bool {
  self is :rounded(value) and (value - edge).abs() < 1e-3
}

fn outcome_of_call(name: Str, argument: Outcome) -> Outcome {
  u = argument.value() else return argument
  if name is "ln" | "sqrt" | "sign" and argument.may_have_missed(0.0) { return :unsure }
  if name is "asin" | "acos" and [-1.0, 1.0].any(edge => argument.may_have_missed(edge)) {
    return :unsure
  }

  if name == "ln" and u == 0.0 { return :undefined }
  outcome_of(apply(name, [u])[0], is_exact: name is "-" | "abs" | "sign" and argument is :exact(_))
}

fn outcome_of_operator(operator: Str, left: Outcome, right: Outcome, written: Tree) -> Outcome {
  if left is :undefined or right is :undefined { return :undefined }
  (some(u), some(v)) = (left.value(), right.value()) else return :unsure

  if operator == "/" and right.may_have_missed(0.0) { return :unsure }
  if operator == "/" and v == 0.0 { return :undefined }
  if operator == "^" {
    may_be_whole = written is not :x | :whole(_) and (v - v.round()).abs() < 1e-3
    if left.may_have_missed(0.0) or u <= 0.0 and may_be_whole { return :unsure }
    if u == 0.0 and v < 0.0 { return :undefined }
  }

  keeps_exact = operator is "+" | "-" | "*" or v == 1.0 or v == 2.0
  outcome_of(
    combine(operator, [u], [v])[0],
    keeps_exact and left is :exact(_) and right is :exact(_),
  )
}

fn outcome_of(value: F64, is_exact: Bool) -> Outcome {
  if value.is_nan() { return :undefined }
  if value.abs() > 100.0 or 0.0 < value.abs() < 1e-3 { return :unsure }
  if is_exact and (value * 1024.0).round() == value * 1024.0 {
    :exact(value)
  } else {
    :rounded(value)
  }
}
