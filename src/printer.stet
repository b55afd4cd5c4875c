// Writes a formula in the notation that the parser reads. The heap has no subtraction, division or
// square root, so they're recovered here from negative coefficients and from exponents.
import ./cell
import ./formula { Formula, Id }
import ./fraction
import ./terms { Factor, Splitter, Sum, Term }
import ./whole { Whole }

// What's still to be written. A stack of these stands in for recursion, since formulas are deep.
type Piece =
  | symbol(Symbol)
  | number(Whole)
  | leading(Id)    // Terms with nothing before them.
  | following(Id)  // Terms that begin with " + " or " - ".
  | operand(Id)    // One name, number or call, or else something in parentheses.

table Symbol | spelling: Str {
  times      | "*"
  over       | "/"
  power      | "^"
  open       | "("
  close      | ")"
  root       | "sqrt("
}

// Pieces are pushed last first.
type Printer { text: Text = "", pending: List<Piece> = [] }

// Stops early once the text is longer than `max_size`, so that it's safe on a formula of any size.
pub fn write(formula: Formula, max_size: Int) -> Text {
  var printer = Printer { pending: [:leading(formula.root)] }, splitter = Splitter()
  printer.write_pending(formula, edit splitter, max_size)
  take printer.text
}

// This stops early too.
pub fn write_sum(sum: Sum, max_size: Int) -> Text {
  var printer = Printer {}, splitter = Splitter()
  for at, term in sum.terms {
    if printer.text.size > max_size { break }
    printer.write_term(sum.formula, term, is_first: at == 0)
    printer.write_pending(sum.formula, edit splitter, max_size)
  }

  take printer.text
}

fn Printer.write_pending(edit self, formula: Formula, edit splitter: Splitter, max_size: Int) {
  while @text.size <= max_size and @pending.pop() is some(piece) {
    match piece {
      :symbol(symbol) => @text.add(symbol.spelling)
      :number(number) => @write_number(number)
      :leading(id) => @write_terms(formula, edit splitter, id, is_first: true)
      :following(id) => @write_terms(formula, edit splitter, id, is_first: false)
      :operand(id) => @write_operand(formula, id)
    }
  }
}

fn Printer.write_terms(
  edit self,
  formula: Formula,
  edit splitter: Splitter,
  sum: Id,
  is_first: Bool,
) {
  var id = sum
  while formula.cells[id].is_a(:sum) {
    @pending.push(:following(formula.cells[id].right()))
    id = formula.cells[id].left()
  }

  @write_term(formula, splitter.term_of_cell(formula, id), is_first)
}

fn Printer.write_term(edit self, formula: Formula, term: Term, is_first: Bool) {
  Term { coefficient, above, below } = term
  @text.add(sign(coefficient.is_negative(), is_first))

  divisors = below.size + Int(not coefficient.is_whole())
  if divisors > 1 { @pending.push(:symbol(:close)) }
  push_product(edit @pending, formula, coefficient.denominator, below)
  if divisors > 1 { @pending.push(:symbol(:open)) }
  if divisors > 0 { @pending.push(:symbol(:over)) }

  numerator = coefficient.numerator.abs()
  if numerator.is_one() and above.is_empty() { @text.push('1') }
  push_product(edit @pending, formula, numerator, above)
}

table sign(is_negative: Bool, is_first: Bool) -> Str {
  false | true  => ""
  true  | true  => "-"
  false | false => " + "
  true  | false => " - "
}

// Leaves the number out if it's 1.
fn push_product(edit pending: List<Piece>, formula: Formula, number: Whole, factors: [Factor]) {
  for at, factor in reverse factors {
    push_factor(edit pending, formula, factor)
    if at > 0 or not number.is_one() { pending.push(:symbol(:times)) }
  }

  if not number.is_one() { pending.push(:number(number)) }
}

fn push_factor(edit pending: List<Piece>, formula: Formula, factor: Factor) {
  if not factor.exponent.is_one() { return push_power(edit pending, factor) }

  base = formula.cells[factor.base]
  if base.is_a(:power) {
    pending.extend([:operand(base.right()), :symbol(:power), :operand(base.left())])
  } else {
    pending.push(:operand(factor.base))
  }
}

fn push_power(edit pending: List<Piece>, factor: Factor) {
  Factor { base, exponent } = factor
  if exponent == fraction.half() {
    return pending.extend([:symbol(:close), :leading(base), :symbol(:root)])
  }

  if not exponent.is_whole() {
    pending.push(:symbol(:close))
    pending.push(:number(exponent.denominator))
    pending.push(:symbol(:over))
  }

  pending.push(:number(exponent.numerator))
  if not exponent.is_whole() { pending.push(:symbol(:open)) }
  pending.push(:symbol(:power))
  pending.push(:operand(base))
}

// Most numbers are short, and those need no text of their own.
fn Printer.write_number(edit self, number: Whole) {
  if number.to_int() is some(short) { @text.add_int(short) } else { @text.add("{number}") }
}

fn Printer.write_operand(edit self, formula: Formula, id: Id) {
  operand = formula.cells[id]
  if operand.is_a(:x) { return @text.push('x') }
  if operand.is_a(:pi) { return @text.add("pi") }
  if operand.is_a(:call) {
    function = formula.function(id)
    if function is :exp and formula.cells[operand.left()] == cell.one { return @text.push('e') }
    @text.add(function.name)
    return @write_in_parentheses(operand.left())
  }

  if formula.number(id) is some(number) and number.is_whole() and not number.is_negative() {
    return @write_number(number.numerator)
  }

  @write_in_parentheses(id)
}

fn Printer.write_in_parentheses(edit self, sum: Id) {
  @text.push('(')
  @pending.push(:symbol(:close))
  @pending.push(:leading(sum))
}
