// The plain version of src/algebra.stet and src/derivative.stet.
import /src/algebra { DivisionByZero }
import /src/formula { Function }
import /src/fraction { Fraction }
import ./nodes { Formula, Id, Node }

pub fn derivative(start: Formula, order: Size) -> Formula {
  var store = Store { all: start }
  for id, node in start.nodes { store.ids[key(node)] = u32(id) }

  var root = start.root
  for _ in 0..order { root = store.slope(root) }
  nodes.reached(store.all.nodes, root)
}

// Every node that has been made, once each.
type Store { all: Formula, ids: Map<Key, Id> = Map(), slopes: Map<Id, Id> = Map() }

type Key = (Text, Id, Id)

fn key(node: Node) -> Key {
  match node {
    :number(value) => ("{value.value}", 0, 0)
    :x => ("x", 0, 0)
    :pi => ("pi", 0, 0)
    :sum(a, b) => ("+", a, b)
    :product(a, b) => ("*", a, b)
    :power(a, b) => ("^", a, b)
    :call(function, a) => (function.name, a, 0)
  }
}

fn Store.make(edit self, node: Node) -> Id {
  if @ids.get(key(node)) is some(id) { return id }
  id = @all.add(node)
  @ids[key(node)] = id
  id
}

fn Store.number(edit self, value: Fraction) -> Id { @make(:number(Box.of(value))) }
fn Store.whole(edit self, n: Int) -> Id { @number(fraction.whole(n)) }
fn Store.is_whole(self, id: Id, n: Int) -> Bool { @all.number(id) == fraction.whole(n) }

// Returns the coefficient and the rest, which a number doesn't have.
fn Store.split(self, id: Id) -> (Fraction, Id?) {
  if @all.number(id) is some(value) { return (value, none) }
  if @all.nodes[id] is :product(a, b) and @all.number(a) is some(value) { return (value, b) }
  (fraction.whole(1), id)
}

fn Store.base_and_exponent(self, id: Id) -> (Id, Fraction) {
  if @all.nodes[id] is :power(a, b) and @all.number(b) is some(value) { return (a, value) }
  (id, fraction.whole(1))
}

fn Store.term(edit self, coefficient: Fraction, rest: Id?) -> Id {
  if rest is some(id) and not coefficient.is_zero() {
    return if coefficient.is_one() { id } else { @make(:product(@number(coefficient), id)) }
  }

  @number(coefficient)
}

fn Store.scale(edit self, factor: Fraction, id: Id) -> Id {
  (coefficient, rest) = @split(id)
  @term(factor.times(coefficient), rest)
}

fn Store.negate(edit self, id: Id) -> Id { @scale(fraction.whole(-1), id) }

fn Store.add(edit self, a: Id, b: Id) -> Id {
  if @is_whole(a, 0) { return b }
  if @is_whole(b, 0) { return a }
  (p, u) = @split(a)
  (q, v) = @split(b)
  if u == v { @term(p.plus(q), u) } else { @make(:sum(a, b)) }
}

fn Store.multiply(edit self, a: Id, b: Id) -> Id {
  (p, left) = @split(a)
  (q, right) = @split(b)
  u = left else return @scale(p, b)
  v = right else return @scale(q, a)
  (base, m) = @base_and_exponent(u)
  (other_base, n) = @base_and_exponent(v)
  product = if base == other_base { @raise(base, m.plus(n)) } else { @make(:product(u, v)) }
  @scale(p.times(q), product)
}

fn Store.invert(edit self, id: Id) -> Id { @raise(id, fraction.whole(-1)) }

fn Store.raise(edit self, base: Id, exponent: Fraction) -> Id {
  if exponent.is_zero() { return @whole(1) }
  if exponent.is_one() { return base }
  if @is_whole(base, 0) {
    if exponent.is_negative() { fail DivisionByZero {} }
    return base
  }

  (inner, inner_exponent) = @base_and_exponent(base)
  if exponent.is_whole() and inner != base { return @raise(inner, exponent.times(inner_exponent)) }

  (coefficient, rest) = @split(base)
  if rest != base and coefficient.power(exponent) is some(factor) {
    id = rest else return @number(factor)
    return @scale(factor, @raise(id, exponent))
  }

  @make(:power(base, @number(exponent)))
}

fn Store.power(edit self, base: Id, exponent: Id) -> Id {
  if @all.nodes[base] is :call(:exp, a) and @is_whole(a, 1) { return @call(:exp, exponent) }
  if @all.number(exponent) is some(value) { return @raise(base, value) }
  @make(:power(base, exponent))
}

fn Store.call(edit self, function: Function, a: Id) -> Id {
  if @is_whole(a, 0) and function is :sin | :tan | :asin | :atan | :sinh | :tanh { return a }
  if @is_whole(a, 0) and function is :cos | :cosh | :exp { return @whole(1) }
  if @is_whole(a, 1) and function is :ln | :acos { return @whole(0) }
  if function is :ln and @all.nodes[a] is :call(:exp, inner) { return inner }
  if function is :abs and @all.nodes[a] is :call(:abs | :exp, _) { return a }
  if @all.number(a) is some(value) {
    if function is :abs {
      return if value.is_negative() { @negate(a) } else { a }
    }

    if function is :sign {
      return if value.is_zero() { a } else if value.is_negative() { @whole(-1) } else { @whole(1) }
    }
  }

  @make(:call(function, a))
}

fn Store.slope(edit self, id: Id) -> Id {
  if @slopes.get(id) is some(known) { return known }
  node = copy @all.nodes[id]
  slope = match node {
    :number(_) | :pi => @whole(0)
    :x => @whole(1)
    :sum(u, v) => @add(@slope(u), @slope(v))
    :product(u, v) => @add(@multiply(@slope(u), v), @multiply(u, @slope(v)))
    :power(u, v) => @power_slope(id, u, v)
    :call(:ln, u) if @all.nodes[u] is :call(:abs, inner) => @slope(@call(:ln, inner))
    :call(function, u) => {
      du = @slope(u)
      if @is_whole(du, 0) { du } else { @multiply(du, @outer_slope(id, function, u)) }
    }
  }

  @slopes[id] = slope
  slope
}

fn Store.power_slope(edit self, power: Id, u: Id, v: Id) -> Id {
  (du, dv) = (@slope(u), @slope(v))
  if @is_whole(u, 0) { return u }
  if @is_whole(dv, 0) {
    if @is_whole(du, 0) { return du }
    return @multiply(@multiply(v, du), @power(u, @add(v, @whole(-1))))
  }

  var rate = @multiply(dv, @call(:ln, u))
  if not @is_whole(du, 0) { rate = @add(rate, @multiply(@multiply(v, du), @invert(u))) }
  @multiply(rate, power)
}

fn Store.outer_slope(edit self, applied: Id, function: Function, u: Id) -> Id {
  match function {
    :sin => @call(:cos, u)
    :cos => @negate(@call(:sin, u))
    :tan => @one_plus_square(1, applied)
    :asin => @raise(@one_plus_square(-1, u), fraction.half().negated())
    :acos => @negate(@raise(@one_plus_square(-1, u), fraction.half().negated()))
    :atan => @invert(@one_plus_square(1, u))
    :sinh => @call(:cosh, u)
    :cosh => @call(:sinh, u)
    :tanh => @one_plus_square(-1, applied)
    :exp => applied
    :ln => @invert(u)
    :abs => @call(:sign, u)
    :sign => @whole(0)
  }
}

// Returns 1 + sign * u^2.
fn Store.one_plus_square(edit self, sign: Int, u: Id) -> Id {
  @add(@whole(1), @scale(fraction.whole(sign), @raise(u, fraction.whole(2))))
}
