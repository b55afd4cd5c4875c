// Products of powers, such as x^2*sin(x), each of which is given a number when it's first made. So
// finding like terms only takes comparing numbers.
import ./formula { Id }
import ./fraction
import ./numbers
import ./terms { Factor }

// A position in a Monomials' links.
pub type Monomial = u32

// The product of no factors.
pub const unit: Monomial = 0

// The factor with the highest base, and the product of the others.
type Link { factor: Factor, rest: Monomial }

// An exponent is written out if it's too long for a cell.
type Key = short(Monomial, Id, u64) | long(Monomial, Id, Text)

pub type Monomials { links: List<Link>, known: Map<Key, Monomial> = Map() }

pub fn Monomials.new() -> Monomials {
  Monomials {
    links: [Link { factor: Factor { base: 0, exponent: fraction.whole(0) }, rest: unit }],
  }
}

pub fn Monomials.count(self) -> Size { @links.size }

// `factor` has to have a higher base than those in `rest`.
pub fn Monomials.extended(edit self, rest: Monomial, take factor: Factor) -> Monomial {
  if factor.exponent.is_zero() { return rest }

  key: Key = if numbers.small_cell(factor.exponent) is some(small) {
    :short(rest, factor.base, small.word)
  } else {
    :long(rest, factor.base, "{factor.exponent}")
  }

  monomial = @known.get_or_insert(key, u32(@links.size))
  if monomial == @links.size { @links.push(Link { factor, rest }) }
  monomial
}

pub fn Monomials.times(edit self, a: Monomial, b: Monomial) -> Monomial {
  if a == unit { return b }
  if b == unit { return a }

  (first, second) = (@links[a], @links[b])
  if first.factor.base > second.factor.base {
    return @extended(@times(first.rest, b), first.factor)
  }

  if first.factor.base < second.factor.base {
    return @extended(@times(a, second.rest), second.factor)
  }

  exponent = first.factor.exponent.plus(second.factor.exponent)
  @extended(@times(first.rest, second.rest), Factor { base: first.factor.base, exponent })
}

// They're sorted by base, and no base appears twice.
pub fn Monomials.factors(self, monomial: Monomial) -> List<Factor> {
  var factors = List<Factor>(), rest = monomial
  while rest != unit {
    factors.push(@links[rest].factor)
    rest = @links[rest].rest
  }

  factors.reverse()
  factors
}

test "equal products are one monomial, however they're made" {
  var all = Monomials()
  exponent = each(fraction.half(), fraction.whole(1 << 40))
  u = all.extended(unit, Factor { base: 3, exponent })
  over_u = all.extended(unit, Factor { base: 3, exponent: exponent.negated() })
  v = all.extended(unit, Factor { base: 5, exponent })
  both = all.times(v, u)
  expect all.times(u, v) == both and all.times(both, over_u) == v and all.times(u, over_u) == unit
  expect all.factors(all.times(both, v))
    == [Factor { base: 3, exponent }, Factor { base: 5, exponent: exponent.plus(exponent) }]
}
