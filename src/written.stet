// Rebuilds a formula from the terms and factors that it's printed with, as the parser would group
// them. Parts that are written alike are then one cell, and a factor of 1 is none.
import ./formula { Formula, Id }
import ./fraction { Fraction }
import ./printer

type Builder {
  source: read Formula,
  built: Formula = Formula { cells: [], root: 0 },
  copies: List<Id>,  // For each of the source's cells that stands alone.
}

// This takes time in proportion to the formula's text, so don't pass an enormous one.
pub fn as_written(formula: Formula) -> Formula {
  source = formula.without_debris()
  var builder = Builder { source, copies: List.filled(source.cells.size, u32(0)) }
  for id, is_alone in stands_alone(source) {
    if is_alone { builder.copies[id] = builder.sum(u32(id)) }
  }

  builder.built.root = builder.copies[source.root]
  builder.built.with_equal_cells_merged()
}

// Whether each cell is written as a whole somewhere, and not only run together with other terms or
// factors.
fn stands_alone(formula: Formula) -> List<Bool> {
  var is_alone = List.filled(formula.cells.size, false)
  is_alone[formula.root] = true
  for cell in formula.cells {
    if cell.is_a(:call) { is_alone[cell.left()] = true }
    if not cell.has_two_operands() or cell.is_a(:sum) { continue }
    for operand in [cell.left(), cell.right()] {
      is_alone[operand] |= cell.is_a(:power) or formula.cells[operand].is_a(:sum)
    }
  }

  is_alone
}

fn Builder.sum(edit self, terms: Id) -> Id {
  var total: Id? = none, pending: List<Id> = [terms]
  while pending.pop() is some(id) {
    cell = @source.cells[id]
    if cell.is_a(:sum) {
      pending.extend([cell.right(), cell.left()])
    } else {
      term = @term(id)
      total = if total is some(before) { @built.add(:sum, before, term) } else { term }
    }
  }

  total else panic("a sum has a term")
}

// A cell that's been built, to a power.
type Power { base: Id, exponent: Fraction }

fn Builder.term(edit self, id: Id) -> Id {
  written = printer.split_term(@source, id)
  var coefficient = written.coefficient, below = List<Power>()
  var above = written.above.map(factor => @power_of(factor))
  for factor in written.below {
    divisor = @power_of(factor)
    if divisor.exponent.is_one() and @as_multiple(divisor.base) is some((number, rest)) {
      // Gathering may leave a coefficient under the bar, as in x/sqrt(2)/sqrt(2).
      coefficient = coefficient.times(number.reciprocal())
      if rest is some(base) { below.push(Power { ..divisor, base }) }
    } else {
      below.push(divisor)
    }
  }

  if @product(below) is some(divisor) { above.push(@reciprocal(divisor)) }
  rest = @product(above) else return @built.add_number(coefficient)
  if coefficient.is_one() { return rest }
  @built.add(:scaled, @built.add_number(coefficient), rest)
}

fn Builder.reciprocal(self, id: Id) -> Power {
  cell = @built.cells[id]
  if cell.is_a(:power) and @built.number(cell.right()) is some(exponent) {
    return Power { base: cell.left(), exponent: exponent.negated() }
  }

  Power { base: id, exponent: fraction.whole(-1) }
}

// A built cell's coefficient, if it has one, and whatever that multiplies.
fn Builder.as_multiple(self, id: Id) -> (Fraction, Id?)? {
  cell = @built.cells[id]
  if cell.is_a(:scaled) { return (try @built.number(cell.left()), cell.right()) }
  (try @built.number(id), none)
}

// Its exponent is without its sign.
fn Builder.power_of(edit self, factor: printer.Factor) -> Power {
  if factor.exponent is some(id) {
    return Power { base: @copies[factor.base], exponent: printer.unsigned(@source, id) }
  }

  Power { base: @plain_factor(factor.base), exponent: fraction.whole(1) }
}

// A name, a call, a sum in parentheses, or a power whose exponent isn't a number.
fn Builder.plain_factor(edit self, id: Id) -> Id {
  if @source.cells[id].is_a(:sum) { return @copies[id] }

  cell = @source.cells[id].relinked(link => @copies[link])
  @built.add(cell.tag(), cell.left(), cell.right())
}

fn Builder.product(edit self, factors: [Power]) -> Id? {
  var total: Id? = none
  for Power { base, exponent } in factors {
    factor = if exponent.is_one() {
      base
    } else {
      @built.add(:power, base, @built.add_number(exponent))
    }

    total = if total is some(before) { @built.add(:product, before, factor) } else { factor }
  }

  total
}
