// Builds the cells of a gathered sum, grouped as the parser would group its text. Parts that are
// written alike are then one cell, and a factor of 1 is none.
import ./formula { Formula, Id }
import ./fraction { Fraction }
import ./terms { Factor, Splitter, Sum, Term }

type Builder {
  built: Formula = Formula { cells: [], root: 0 },
  copies: List<Id>,  // For each of the source's cells that's written as a whole.
}

// This takes time in proportion to the sum's text, so don't pass an enormous one.
pub fn as_written(sum: Sum) -> Formula {
  source = sum.formula
  var builder = Builder { copies: List.filled(source.cells.size, u32(0)) }
  for (id, part) in reverse parts_under(sum) {
    builder.copies[id] = match part {
      :sum(terms) => builder.sum(terms)
      :indivisible => {
        cell = source.cells[id].relinked(link => builder.copies[link])
        builder.built.add(cell.tag(), cell.left(), cell.right())
      }
    }
  }

  builder.built.root = builder.sum(sum.terms)
  builder.built.with_equal_cells_merged()
}

// How a cell is written. A name, a call, or a power whose exponent isn't a number is indivisible.
type Part = sum(List<Term>) | indivisible

// The cells that are written as a whole somewhere, and not only run together with other terms or
// factors. Each comes before the parts that it's written with.
fn parts_under(sum: Sum) -> List<(Id, Part)> {
  var parts = List<(Id, Part)>(), splitter = Splitter()
  var is_part = List.filled(sum.formula.cells.size, false)
  mark_bases(edit is_part, sum.terms)
  for id, cell in reverse sum.formula.cells {
    if not is_part[id] { continue }
    if is_indivisible(sum.formula, u32(id)) {
      cell.for_each_operand(operand => { is_part[operand] = true })
      parts.push((u32(id), :indivisible))
    } else {
      terms = splitter.terms_of_cell(sum.formula, u32(id))
      mark_bases(edit is_part, terms)
      parts.push((u32(id), :sum(terms)))
    }
  }

  parts
}

fn is_indivisible(formula: Formula, id: Id) -> Bool {
  cell = formula.cells[id]
  if cell.is_a(:power) { return not formula.cells[cell.right()].is_number() }
  cell.tag() is :x | :pi | :call
}

fn mark_bases(edit is_part: [Bool], terms: [Term]) {
  for term in terms {
    for factor in term.above { is_part[factor.base] = true }
    for factor in term.below { is_part[factor.base] = true }
  }
}

// Building, once each base has been copied

fn Builder.sum(edit self, terms: [Term]) -> Id {
  var total = @term(terms[0])
  for term in terms[1..] { total = @built.add(:sum, total, @term(term)) }
  total
}

fn Builder.term(edit self, term: Term) -> Id {
  ((top, above), (bottom, below)) = (@product(term.above), @product(term.below))
  coefficient = term.coefficient.times(top).times(bottom.reciprocal())
  rest = if below is some(divisor) { @times(above, @reciprocal(divisor)) } else { above }
  factors = rest else return @built.add_number(coefficient)
  if coefficient.is_one() { return factors }
  @built.add(:scaled, @built.add_number(coefficient), factors)
}

// A product's numbers come to its front, so this returns them, and whatever they multiply.
fn Builder.product(edit self, factors: [Factor]) -> (Fraction, Id?) {
  var coefficient = fraction.whole(1), rest: Id? = none
  for Factor { base, exponent } in factors {
    factor = @power(@copies[base], exponent)
    cell = @built.cells[factor]
    if cell.is_number() {
      coefficient = coefficient.times(@number(factor))
    } else if cell.is_a(:scaled) {
      coefficient = coefficient.times(@number(cell.left()))
      rest = @times(rest, cell.right())
    } else {
      rest = @times(rest, factor)
    }
  }

  (coefficient, rest)
}

fn Builder.times(edit self, product: Id?, factor: Id) -> Id {
  if product is some(before) { @built.add(:product, before, factor) } else { factor }
}

fn Builder.reciprocal(edit self, id: Id) -> Id {
  cell = @built.cells[id]
  if cell.is_a(:power) and @built.number(cell.right()) is some(exponent) {
    return @power(cell.left(), exponent.negated())
  }

  @power(id, fraction.whole(-1))
}

fn Builder.power(edit self, base: Id, exponent: Fraction) -> Id {
  if exponent.is_one() { base } else { @built.add(:power, base, @built.add_number(exponent)) }
}

fn Builder.number(self, id: Id) -> Fraction { @built.number(id) else panic("it's a number") }
