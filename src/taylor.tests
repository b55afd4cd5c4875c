// A second model of differentiation, which is precise enough for high orders. It works out a drawn
// formula's Taylor series by the usual recurrences, with none of the program's rules.
import ./model { Tree }
import ./real { NoValue, Real }

// The coefficients of 1, h, h^2 and so on, in f(x + h).
type Series = List<Real>

pub fn derivative(tree: Tree, x: Real, order: Size) -> Real {
  var value = series(tree, x, order + 2)[order]
  for k in 1..=order { value = value.times(x.whole(k)) }
  value
}

// Fails if a step is undefined, or is so large or small that even these many bits may not do.
fn series(tree: Tree, x: Real, size: Size) -> Series {
  terms: Series = match tree {
    :x => [x, x.whole(1)] + List.filled(size - 2, x.whole(0))
    :whole(n) => constant(x.whole(n), size)
    :half => constant(x.whole(1).doubled(-1), size)
    :call(name, u) => apply(name, series(u, x, size))
    :binary(operator, u, v) => {
      left = series(u, x, size)
      if operator == "^" and left[0].at_most(x.whole(0)) and v.may_be_flat_in_places() {
        fail NoValue {}
      }

      combine(operator, left, series(v, x, size))
    }
  }

  // A tiny value may be what rounding left of a 0, and dividing by it would be wrong.
  if not terms[0].is_zero() and terms[0].log2() < -60 { fail NoValue {} }
  if terms.any(term => term.log2() > 60) { fail NoValue {} }
  terms
}

fn constant(value: Real, size: Size) -> Series { [value] + List.filled(size - 1, value.whole(0)) }

fn combine(operator: Str, u: [Real], v: [Real]) -> Series {
  match operator {
    "+" => plus(u, v)
    "-" => plus(u, minus(v))
    "*" => times(u, v)
    "/" => divided(u, v)
    else => if v[1..].all(term => term.is_zero()) {
      power(u, v[0])
    } else {
      apply("exp", times(v, apply("ln", u)))
    }
  }
}

fn plus(u: [Real], v: [Real]) -> Series { List.filled_by(u.size, k => u[k].plus(v[k])) }
fn minus(u: [Real]) -> Series { u.map(term => term.negated()) }
fn one_plus(u: [Real]) -> Series { plus(constant(u[0].whole(1), u.size), u) }

// The coefficient of h^n in a product, leaving out the terms of `v` that aren't known yet.
fn product_term(u: [Real], v: [Real], n: Int) -> Real {
  var total = u[0].whole(0)
  for k in 0..min(n + 1, v.size) { total = total.plus(u[n - k].times(v[k])) }
  total
}

fn times(u: [Real], v: [Real]) -> Series { List.filled_by(u.size, n => product_term(u, v, n)) }

fn divided(u: [Real], v: [Real]) -> Series {
  var q = List<Real>()
  for n, term in u { q.push(term.minus(product_term(v, q, n)).over(v[0])) }
  q
}

// Its last term is only there to keep the size.
fn slope(u: [Real]) -> Series {
  List.filled_by(u.size - 1, k => u[k + 1].times(u[0].whole(k + 1))) + [u[0].whole(0)]
}

// The series with this value and this slope.
fn integral(value: Real, rate: [Real]) -> Series {
  [value] + List.filled_by(rate.size - 1, k => rate[k].over(value.whole(k + 1)))
}

// Solves f' = rate * g and g' = sign * rate * f, from their values, and returns f.
fn solve(rate: [Real], sign: Int, f0: Real, g0: Real) -> Series {
  var f: Series = [f0], g: Series = [g0]
  for n in 1..rate.size {
    f.push(product_term(rate, g, n - 1).over(f0.whole(n)))
    g.push(product_term(rate, f, n - 1).over(f0.whole(sign * n)))
  }

  f
}

fn power(u: [Real], k: Real) -> Series {
  value = u[0].power(k)
  solve(divided(slope(u), u).map(term => term.times(k)), 1, value, value)
}

fn apply(name: Str, u: [Real]) -> Series {
  (at, half) = (u[0], u[0].whole(1).doubled(-1))
  match name {
    "sin" => solve(slope(u), -1, at.apply("sin"), at.apply("cos"))
    "cos" => solve(minus(slope(u)), -1, at.apply("cos"), at.apply("sin"))
    "tan" => divided(apply("sin", u), apply("cos", u))
    "asin" => integral(at.apply(name), divided(slope(u), power(one_plus(minus(times(u, u))), half)))
    "acos" => [at.apply(name)] + minus(apply("asin", u)[1..])
    "atan" => integral(at.apply(name), divided(slope(u), one_plus(times(u, u))))
    "sinh" => solve(slope(u), 1, at.apply("sinh"), at.apply("cosh"))
    "cosh" => solve(slope(u), 1, at.apply("cosh"), at.apply("sinh"))
    "tanh" => divided(apply("sinh", u), apply("cosh", u))
    "exp" => solve(slope(u), 1, at.apply(name), at.apply(name))
    "ln" => integral(at.apply(name), divided(slope(u), u))
    "sqrt" => power(u, half)
    "abs" => times(apply("sign", u), u)
    "sign" => constant(at.over(at.abs()), u.size)
    else => minus(u)
  }
}
