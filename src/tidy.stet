// Multiplies a finished formula out and gathers its like terms, if that makes it shorter. This
// isn't done between passes, where it would break up the parts that they share.
import ./formula { Formula, Id }
import ./fraction { Fraction }
import ./numbers
import ./printer

// These bound the effort. A formula that's beyond them is left as it is.
pub const max_parts = 10_000
const max_terms = 128
const max_multiplied_power = 8
const max_length = 1_000_000

type Factor { base: Id, exponent: Fraction }

// The factors are sorted by base, and no base appears twice.
type Term { coefficient: Fraction, factors: List<Factor> }

fn Term.degree(self) -> Fraction {
  var total = fraction.whole(0)
  for factor in @factors { total = total.plus(factor.exponent) }
  total
}

// A sum. No two of its terms have the same factors, and no coefficient is 0.
type Terms = List<Term>

// Returns none if the formula is best left as it is. Don't pass one with more than `max_parts`.
pub fn tidy(untidy: Formula) -> Formula? {
  var formula = untidy.without_debris()
  var terms = try multiply_out(formula)
  terms.sort_with((a, b) => a.degree().plus(b.degree().negated()).is_negative())
  original = formula.root
  formula.root = add_sum(edit formula, terms)

  // Few terms can still be enormous, since a factor's base may be a derivative's unexpanded part.
  length = printer.write(formula, max_length).size
  gathered = replace(edit formula.root, original)
  if length > max_length or printer.write(formula, length).size <= length { return none }
  formula.root = gathered
  formula
}

fn multiply_out(formula: Formula) -> Terms? {
  var sums = List<Terms>()
  for id, cell in formula.cells {
    (a, b) = (cell.left(), cell.right())
    sums.push(match cell.tag() {
      :small | :fraction =>
        try gather([Term { coefficient: numbers.decode(formula.cells, cell), factors: [] }])
      :sum => try gather(sums[a] + sums[b])
      :scaled | :product => try multiply(sums[a], sums[b])
      :power if formula.number(b) is some(exponent) =>
        raise(sums[a], exponent) else lone_factor(a, exponent)
      :x | :pi | :call | :power => lone_factor(u32(id), fraction.whole(1))
      :digit | :positive | :negative | :forwarded => []
    })
  }

  sums[formula.root]
}

fn lone_factor(base: Id, exponent: Fraction) -> Terms {
  [Term { coefficient: fraction.whole(1), factors: [Factor { base, exponent }] }]
}

fn gather(take terms: List<Term>) -> Terms? {
  if terms.size > max_terms { return none }

  var gathered = List<Term>()
  for term in take terms {
    if edit gathered.first_where(other => other.factors == term.factors) is some(like) {
      like.coefficient = like.coefficient.plus(term.coefficient)
    } else {
      gathered.push(term)
    }
  }

  gathered.into_filtered(term => not term.coefficient.is_zero())
}

fn multiply(a: [Term], b: [Term]) -> Terms? {
  if a.size * b.size > max_terms { return none }
  gather(a.flat_map(left => b.map(right => multiply_terms(left, right))))
}

fn multiply_terms(a: Term, b: Term) -> Term {
  var factors = List<Factor>()
  for factor in (a.factors + b.factors).sorted_by(factor => factor.base) {
    if edit factors.last() is some(last) and last.base == factor.base {
      last.exponent = last.exponent.plus(factor.exponent)
    } else {
      factors.push(factor)
    }
  }

  factors.retain(factor => not factor.exponent.is_zero())
  Term { coefficient: a.coefficient.times(b.coefficient), factors }
}

fn raise(base: [Term], exponent: Fraction) -> Terms? {
  count = try exponent.to_int()
  if not 1 <= count <= max_multiplied_power { return none }

  var product = copy base
  for _ in 1..count { product = try multiply(product, base) }
  product
}

fn add_sum(edit formula: Formula, terms: [Term]) -> Id {
  first = terms.first() else return formula.add_number(fraction.whole(0))
  var sum = add_term(edit formula, first)
  for term in terms[1..] { sum = formula.add(:sum, sum, add_term(edit formula, term)) }
  sum
}

fn add_term(edit formula: Formula, term: Term) -> Id {
  var product = formula.add_number(term.coefficient)
  for factor in term.factors {
    power = if factor.exponent.is_one() {
      factor.base
    } else {
      formula.add(:power, factor.base, formula.add_number(factor.exponent))
    }

    product = formula.add(:product, product, power)
  }

  product
}
