// Multiplies a finished formula out and gathers its like terms, if that makes it shorter. This
// isn't done between passes, where it would break up the parts that they share.
import ./cell
import ./formula { Formula, Id }
import ./fraction { Fraction }
import ./monomials { Monomials }
import ./polynomial { Expander, Polynomial }
import ./printer
import ./terms { Factor, Splitter, Sum, Term }

// These bound the effort, as does a limit on terms. A formula that's beyond them is left as it is.
pub const max_parts = 10_000
const max_multiplied_power = 8
const max_length = 1_000_000

// Returns none if the formula is best left as it is. Don't pass one with more than `max_parts`.
pub fn tidy(untidy: Formula) -> Sum? {
  if untidy.cells.size > 2 * max_parts {
    tidy_cells(untidy.without_debris())
  } else {
    tidy_cells(untidy)
  }
}

fn tidy_cells(untidy: Formula) -> Sum? {
  var expander = Expander()
  expanded = try multiply_out(untidy, edit expander)
  sum = Sum { formula: untidy, terms: in_written_order(untidy, expanded, expander.monomials) }

  // Few terms can still be enormous, since a factor's base may be a derivative's unexpanded part.
  length = printer.write_sum(sum, max_length).size
  if length > max_length or printer.write(untidy, length).size <= length { return none }
  sum
}

// The cells are usually in the order that they were made, with the low derivatives first. So if
// some part has too many terms, that's found early.
fn multiply_out(formula: Formula, edit expander: Expander) -> Polynomial? {
  last_users = formula.last_users(skips_debris: true)
  zero = Frozen.of(polynomial.zero())
  var parts = List<Frozen<Polynomial>>()
  for id, part in formula.cells[..=formula.root] {
    if last_users[id] == 0 {
      parts.push(zero)
      continue
    }

    (a, b) = (part.left(), part.right())
    parts.push(Frozen.of(match part.tag() {
      :small | :fraction => polynomial.lone_term(number(formula, u32(id)), monomials.unit)
      :sum => try expander.add(parts[a].value, parts[b].value)
      :scaled => parts[b].times(number(formula, a))
      :product => try expander.multiply(parts[a].value, parts[b].value)
      :power if formula.number(b) is some(exponent) => raise(
        edit expander,
        parts[a].value,
        exponent,
      ) else expander.lone_factor(Factor { base: a, exponent })
      :x | :pi | :call | :power =>
        expander.lone_factor(Factor { base: u32(id), exponent: fraction.whole(1) })
      :digit | :positive | :negative | :forwarded => panic("this kind of cell isn't an operand")
    }))

    // Using the same memory again saves more time than all of the arithmetic takes.
    part.for_each_operand(operand => {
      if last_users[operand] == id { parts[operand] = zero }
    })
  }

  parts[formula.root].value
}

fn number(formula: Formula, id: Id) -> Fraction { formula.number(id) else panic("it's a number") }

fn raise(edit expander: Expander, base: Polynomial, exponent: Fraction) -> Polynomial? {
  count = try exponent.to_int()
  if not 1 <= count <= max_multiplied_power { return none }
  for (coefficient, _) in base.list() {
    if count * coefficient.bit_length() > fraction.max_power_bits { return none }
  }

  var product = copy base
  for _ in 1..count { product = try expander.multiply(product, base) }
  product
}

// Terms go by their degree. Factors are in the order that a reader first meets them, wherever their
// cells may be.
fn in_written_order(formula: Formula, expanded: Polynomial, all: Monomials) -> List<Term> {
  positions = cell.visit_reached(formula.cells, formula.root, (_, _) => {})
  var splitter = Splitter(), by_degree = List<(Fraction, Term)>()
  for (coefficient, monomial) in expanded.list() {
    factors = all.factors(monomial).sorted_by(factor => positions[factor.base])
    by_degree.push((degree(factors), splitter.term_of_factors(formula, coefficient, factors)))
  }

  if by_degree.is_empty() { return [Term { coefficient: fraction.whole(0) }] }
  by_degree.sort_with(((a, _), (b, _)) => a.minus(b).is_negative())
  by_degree.map(((_, term)) => term)
}

fn degree(factors: [Factor]) -> Fraction {
  var total = fraction.whole(0)
  for factor in factors { total = total.plus(factor.exponent) }
  total
}
