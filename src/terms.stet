// Sums and products as they're written. Cells have only two operands and no division, but a written
// term has any number of factors, above and below a bar.
import ./formula { Formula, Id }
import ./fraction { Fraction }

// A cell to a power.
pub data Factor { base: Id, exponent: Fraction }

// coefficient * above / below. Each exponent is positive.
pub data Term { coefficient: Fraction, above: List<Factor> = [], below: List<Factor> = [] }

// At least one term, whose bases are cells of `formula`. That formula's root plays no part.
pub data Sum { formula: Formula, terms: List<Term> }

// Takes products apart. It uses the same memory for each, so a Term lasts only until the next.
pub type Splitter { term: Term = Term { coefficient: fraction.whole(1) }, unsplit: List<Id> = [] }

pub fn Splitter.new() -> Splitter { Splitter {} }

// A sum among the product's factors stays one factor.
pub fn Splitter.term_of_cell(edit self, formula: Formula, product: Id) -> edit Term {
  @begin(fraction.whole(1))
  @multiply_by_cell(formula, product)
  @term
}

// A base to the power 1 is taken apart too, since it may be a number or a product itself.
pub fn Splitter.term_of_factors(
  edit self,
  formula: Formula,
  coefficient: Fraction,
  factors: [Factor],
) -> edit Term {
  @begin(coefficient)
  for Factor { base, exponent } in factors {
    if exponent.is_one() {
      @multiply_by_cell(formula, base)
    } else {
      @multiply_by_power(base, exponent)
    }
  }

  @term
}

// From the left, however the cells group them.
pub fn Splitter.terms_of_cell(edit self, formula: Formula, sum: Id) -> List<Term> {
  var terms = List<Term>(), pending: List<Id> = [sum]
  while pending.pop() is some(id) {
    cell = formula.cells[id]
    if cell.is_a(:sum) {
      pending.extend([cell.right(), cell.left()])
    } else {
      terms.push(@term_of_cell(formula, id))
    }
  }

  terms
}

inline fn Splitter.begin(edit self, take coefficient: Fraction) {
  @term.coefficient = coefficient
  @term.above.clear()
  @term.below.clear()
}

inline fn Splitter.multiply_by_cell(edit self, formula: Formula, product: Id) {
  @unsplit.push(product)
  while @unsplit.pop() is some(id) {
    part = formula.cells[id]
    if part.is_a(:scaled) or part.is_a(:product) {
      @unsplit.push(part.right())
      @unsplit.push(part.left())
    } else if formula.number(id) is some(number) {
      @term.coefficient = if @term.coefficient.is_one() {
        number
      } else {
        @term.coefficient.times(number)
      }
    } else if part.is_a(:power) and formula.number(part.right()) is some(exponent) {
      @multiply_by_power(part.left(), exponent)
    } else {
      @term.above.push(Factor { base: id, exponent: fraction.whole(1) })
    }
  }
}

fn Splitter.multiply_by_power(edit self, base: Id, exponent: Fraction) {
  edit side = if exponent.is_negative() { @term.below } else { @term.above }
  side.push(Factor { base, exponent: exponent.abs() })
}
