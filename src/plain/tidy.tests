// The plain version of src/tidy.stet.
import ./nodes { Formula, Id }
import /src/fraction { Fraction }
import ./printer

// These bound the effort. A formula that's beyond them is left as it is.
const max_nodes = 10_000
const max_terms = 128
const max_multiplied_power = 8
const max_power_bits = 4096
const max_length = 1_000_000

type Factor { base: Id, exponent: Fraction }

// The factors are sorted by base, and no base appears twice.
type Term { coefficient: Fraction, factors: List<Factor> }

fn Term.degree(self) -> Fraction {
  var total = fraction.whole(0)
  for factor in @factors { total = total.plus(factor.exponent) }
  total
}

// A sum. No two of its terms have the same factors, and no coefficient is 0.
type Terms = List<Term>

pub fn tidy(take formula: Formula) -> Formula {
  var terms = multiply_out(formula) else return formula
  terms.sort_with((a, b) => a.degree().plus(b.degree().negated()).is_negative())
  original = formula.root
  formula.root = add_sum(edit formula, terms)

  // Few terms can still be enormous, since a factor's base may be a derivative's unexpanded part.
  length = printer.write(formula, max_length).size
  gathered = replace(edit formula.root, original)
  if length <= max_length and printer.write(formula, length).size > length {
    formula.root = gathered
  }

  formula
}

fn multiply_out(formula: Formula) -> Terms? {
  if formula.nodes.size > max_nodes { return none }

  var sums = List<Terms>()
  for id, node in formula.nodes {
    sums.push(match node {
      :number(number) => try gather([Term { coefficient: number.value, factors: [] }])
      :sum(a, b) => try gather(sums[a] + sums[b])
      :product(a, b) => try multiply(sums[a], sums[b])
      :power(base, power) if formula.number(power) is some(exponent) => {
        raise(sums[base], exponent) else lone_factor(base, exponent)
      }
      :x | :pi | :call(_, _) | :power(_, _) => lone_factor(u32(id), fraction.whole(1))
    })
  }

  sums[formula.root]
}

fn lone_factor(base: Id, exponent: Fraction) -> Terms {
  [Term { coefficient: fraction.whole(1), factors: [Factor { base, exponent }] }]
}

fn gather(take terms: List<Term>) -> Terms? {
  if terms.size > max_terms { return none }

  var gathered = List<Term>()
  for term in take terms {
    if edit gathered.first_where(other => other.factors == term.factors) is some(like) {
      like.coefficient = like.coefficient.plus(term.coefficient)
    } else {
      gathered.push(term)
    }
  }

  gathered.into_filtered(term => not term.coefficient.is_zero())
}

fn multiply(a: [Term], b: [Term]) -> Terms? {
  if a.size * b.size > max_terms { return none }
  gather(a.flat_map(left => b.map(right => multiply_terms(left, right))))
}

fn multiply_terms(a: Term, b: Term) -> Term {
  var factors = List<Factor>()
  for factor in (a.factors + b.factors).sorted_by(factor => factor.base) {
    if edit factors.last() is some(last) and last.base == factor.base {
      last.exponent = last.exponent.plus(factor.exponent)
    } else {
      factors.push(factor)
    }
  }

  factors.retain(factor => not factor.exponent.is_zero())
  Term { coefficient: a.coefficient.times(b.coefficient), factors }
}

fn raise(base: [Term], exponent: Fraction) -> Terms? {
  count = try exponent.to_int()
  if not 1 <= count <= max_multiplied_power { return none }
  if base.any(term => count * term.coefficient.bit_length() > max_power_bits) { return none }

  var product = copy base
  for _ in 1..count { product = try multiply(product, base) }
  product
}

fn add_sum(edit formula: Formula, terms: [Term]) -> Id {
  first = terms.first() else return add_number(edit formula, fraction.whole(0))
  var sum = add_term(edit formula, first)
  for term in terms[1..] { sum = formula.add(:sum(sum, add_term(edit formula, term))) }
  sum
}

fn add_term(edit formula: Formula, term: Term) -> Id {
  var product = add_number(edit formula, term.coefficient)
  for factor in term.factors {
    power = if factor.exponent.is_one() {
      factor.base
    } else {
      formula.add(:power(factor.base, add_number(edit formula, factor.exponent)))
    }

    product = formula.add(:product(product, power))
  }

  product
}

fn add_number(edit formula: Formula, number: Fraction) -> Id {
  formula.add(:number(Box.of(number)))
}
