// Multiplies a finished formula out and gathers its like terms, if that makes it shorter. This
// isn't done between passes, where it would break up the parts that they share.
import ./formula { Formula, Id }
import ./fraction { Fraction }
import ./monomials { Factor, Monomial, Monomials }
import ./printer
import ./whole { Whole }

// These bound the effort. A formula that's beyond them is left as it is.
pub const max_parts = 10_000
const max_terms = 128
const max_multiplied_power = 8
const max_length = 1_000_000

type Term { count: Whole, monomial: Monomial }

// A sum, times `scale`. No two of its terms have the same monomial, and no count is 0. With the
// fractions in `scale`, gathering terms takes no division, and multiplying by a number copies none.
type Polynomial { scale: Fraction, terms: Frozen<List<Term>> }

// Returns none if the formula is best left as it is. Don't pass one with more than `max_parts`.
pub fn tidy(untidy: Formula) -> Formula? {
  var formula = untidy.without_debris(), expander = Expander {}
  expanded = try expander.multiply_out(formula)
  original = formula.root
  formula.root = add_sum(edit formula, expanded, expander.monomials)

  // Few terms can still be enormous, since a factor's base may be a derivative's unexpanded part.
  length = printer.write(formula, max_length).size
  gathered = replace(edit formula.root, original)
  if length > max_length or printer.write(formula, length).size <= length { return none }
  formula.root = gathered
  formula
}

type Expander {
  monomials: Monomials = Monomials(),
  places: List<u8> = [0],  // Where each monomial is in the sum that's being gathered, from 1, or 0.
}

fn Expander.multiply_out(edit self, formula: Formula) -> Polynomial? {
  last_users = last_users(formula)
  zero = Polynomial { scale: fraction.whole(1), terms: Frozen.of([]) }
  var parts = List.filled(formula.cells.size, zero)
  for id, cell in formula.cells {
    (a, b) = (cell.left(), cell.right())
    parts[id] = match cell.tag() {
      :small | :fraction | :digit | :positive | :negative | :forwarded => if formula.number(u32(id))
            is some(number)
          and not number.is_zero() {
        lone_term(number, monomials.unit)
      } else {
        continue
      }
      :sum => try @add(parts[a], parts[b])
      :scaled => Polynomial { scale: parts[a].scale.times(parts[b].scale), terms: parts[b].terms }
      :product => try @multiply(parts[a], parts[b])
      :power if formula.number(b) is some(exponent) =>
        @raise(parts[a], exponent) else @lone_factor(a, exponent)
      :x | :pi | :call | :power => @lone_factor(u32(id), fraction.whole(1))
    }

    // Using the same memory again saves more time than all of the arithmetic takes.
    if cell.has_two_operands() {
      if last_users[a] == id { parts[a] = zero }
      if last_users[b] == id { parts[b] = zero }
    }
  }

  parts[formula.root]
}

fn last_users(formula: Formula) -> List<Id> {
  var users = List.filled(formula.cells.size, u32(0))
  for id, cell in formula.cells {
    if not cell.has_two_operands() { continue }
    users[cell.left()] = u32(id)
    users[cell.right()] = u32(id)
  }

  users
}

fn lone_term(scale: Fraction, monomial: Monomial) -> Polynomial {
  Polynomial { scale, terms: Frozen.of([Term { count: :small(1), monomial }]) }
}

fn Expander.lone_factor(edit self, base: Id, exponent: Fraction) -> Polynomial {
  lone_term(fraction.whole(1), @monomials.extended(monomials.unit, Factor { base, exponent }))
}

fn Expander.add(edit self, a: Polynomial, b: Polynomial) -> Polynomial? {
  if a.terms.size + b.terms.size > max_terms { return none }

  // The sum's scale is the largest that goes into both of theirs a whole number of times.
  top = a.scale.numerator.gcd(b.scale.numerator)
  common = a.scale.denominator.gcd(b.scale.denominator)
  (a_only, b_only) = (a.scale.denominator.divided(common), b.scale.denominator.divided(common))
  a_times = a.scale.numerator.divided(top).times(b_only)
  b_times = b.scale.numerator.divided(top).times(a_only)
  scale = fraction.in_lowest_terms(top, a.scale.denominator.times(b_only))

  var terms = List<Term>()
  terms.reserve_exact(a.terms.size + b.terms.size)
  @places.grow_to(@monomials.count(), 0)
  for term in a.terms {
    @gather(edit terms, term.count.times(a_times), term.monomial)
  }

  for term in b.terms {
    @gather(edit terms, term.count.times(b_times), term.monomial)
  }

  @finish_gathering(edit terms)
  Polynomial { scale, terms: Frozen.of(terms) }
}

inline fn Expander.gather(
  edit self,
  edit terms: List<Term>,
  take count: Whole,
  monomial: Monomial,
) {
  place = @places[monomial]
  if place == 0 {
    terms.push(Term { count, monomial })
    @places[monomial] = u8(terms.size)
  } else {
    terms[place - 1].count = terms[place - 1].count.plus(count)
  }
}

fn Expander.finish_gathering(edit self, edit terms: List<Term>) {
  var has_canceled = false
  for term in terms {
    @places[term.monomial] = 0
    has_canceled |= term.count.is_zero()
  }

  if has_canceled { terms.retain(term => not term.count.is_zero()) }
}

fn Expander.multiply(edit self, a: Polynomial, b: Polynomial) -> Polynomial? {
  if a.terms.size * b.terms.size > max_terms { return none }

  var terms = List<Term>()
  terms.reserve_exact(a.terms.size * b.terms.size)
  for left in a.terms {
    for right in b.terms {
      monomial = @monomials.times(left.monomial, right.monomial)
      @places.grow_to(@monomials.count(), 0)
      @gather(edit terms, left.count.times(right.count), monomial)
    }
  }

  @finish_gathering(edit terms)
  reduced(a.scale.times(b.scale), terms)
}

// Cancels what the counts have in common with the denominator, or powers would keep doubling it.
fn reduced(scale: Fraction, take terms: List<Term>) -> Polynomial {
  var common = scale.denominator
  for term in terms { common = common.gcd(term.count) }
  if common.is_one() { return Polynomial { scale, terms: Frozen.of(terms) } }

  for edit term in terms { term.count = term.count.divided(common) }
  Polynomial { scale: scale.times(Fraction(common, :small(1))), terms: Frozen.of(terms) }
}

fn Expander.raise(edit self, base: Polynomial, exponent: Fraction) -> Polynomial? {
  count = try exponent.to_int()
  if not 1 <= count <= max_multiplied_power { return none }

  var product = copy base
  for _ in 1..count { product = try @multiply(product, base) }
  product
}

// A term as it's written.
type Written { coefficient: Fraction, factors: List<Factor>, degree: Fraction }

fn add_sum(edit formula: Formula, sum: Polynomial, all: Monomials) -> Id {
  var terms = sum.terms.map(term => {
    factors = all.factors(term.monomial)
    var degree = fraction.whole(0)
    for factor in factors { degree = degree.plus(factor.exponent) }
    Written { coefficient: sum.scale.times(Fraction(term.count, :small(1))), factors, degree }
  })

  terms.sort_with((a, b) => a.degree.plus(b.degree.negated()).is_negative())
  first = terms.first() else return formula.add_number(fraction.whole(0))
  var total = add_term(edit formula, first)
  for term in terms[1..] {
    total = formula.add(:sum, total, add_term(edit formula, term))
  }

  total
}

fn add_term(edit formula: Formula, term: Written) -> Id {
  var product = formula.add_number(term.coefficient)
  for factor in term.factors {
    power = if factor.exponent.is_one() {
      factor.base
    } else {
      formula.add(:power, factor.base, formula.add_number(factor.exponent))
    }

    product = formula.add(:product, product, power)
  }

  product
}
