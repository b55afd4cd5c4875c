// Writes a formula in the notation that the parser reads. The heap has no subtraction, division or
// square root, so they're recovered here from negative coefficients and from exponents.
import ./cell
import ./formula { Formula, Id }
import ./fraction { Fraction }
import ./whole { Whole }

// What's still to be written. A stack of these stands in for recursion, since formulas are deep.
type Piece =
  | symbol(Symbol)
  | number(Whole)
  | exponent(Id)   // "^" and this number, without its sign.
  | leading(Id)    // Terms with nothing before them.
  | following(Id)  // Terms that begin with " + " or " - ".
  | operand(Id)    // One name, number or call, or else something in parentheses.

table Symbol | spelling: Str {
  times      | "*"
  over       | "/"
  power      | "^"
  open       | "("
  close      | ")"
  root       | "sqrt("
}

// An exponent is the number's cell, whose sign doesn't count.
pub data Factor { base: Id, exponent: Id? }

// A product as it's written, which is coefficient * above / below.
pub data Term { coefficient: Fraction, above: List<Factor>, below: List<Factor> }

// Pieces are pushed last first. The other lists are scratch space for one term.
type Printer {
  text: Text = "",
  pending: List<Piece>,
  unsplit: List<Id> = [],
  above: List<Factor> = [],
  below: List<Factor> = [],
}

// Stops early once the text is longer than `max_size`, so that it's safe on a formula of any size.
pub fn write(formula: Formula, max_size: Int) -> Text {
  var printer = Printer { pending: [:leading(formula.root)] }
  while printer.text.size <= max_size and printer.pending.pop() is some(piece) {
    match piece {
      :symbol(symbol) => printer.text.add(symbol.spelling)
      :number(number) => printer.text.add("{number}")
      :exponent(id) => printer.write_exponent(unsigned(formula, id))
      :leading(id) => printer.write_terms(formula, id, is_first: true)
      :following(id) => printer.write_terms(formula, id, is_first: false)
      :operand(id) => printer.write_operand(formula, id)
    }
  }

  take printer.text
}

fn Printer.write_terms(edit self, formula: Formula, terms: Id, is_first: Bool) {
  var id = terms
  while formula.cells[id].is_a(:sum) {
    @pending.push(:following(formula.cells[id].right()))
    id = formula.cells[id].left()
  }

  coefficient = @split(formula, id)
  @text.add(sign(coefficient.is_negative(), is_first))

  divisors = @below.size + Int(not coefficient.is_whole())
  if divisors > 1 { @pending.push(:symbol(:close)) }
  push_product(edit @pending, formula, coefficient.denominator, @below)
  if divisors > 1 { @pending.push(:symbol(:open)) }
  if divisors > 0 { @pending.push(:symbol(:over)) }

  numerator = coefficient.numerator.abs()
  if numerator.is_one() and @above.is_empty() { @text.push('1') }
  push_product(edit @pending, formula, numerator, @above)
}

table sign(is_negative: Bool, is_first: Bool) -> Str {
  false | true  => ""
  true  | true  => "-"
  false | false => " + "
  true  | false => " - "
}

pub fn split_term(formula: Formula, product: Id) -> Term {
  var printer = Printer { pending: [] }
  coefficient = printer.split(formula, product)
  Term { coefficient, above: take printer.above, below: take printer.below }
}

// Takes a product apart, as coefficient * above / below, and returns the coefficient.
fn Printer.split(edit self, formula: Formula, product: Id) -> Fraction {
  var coefficient = fraction.whole(1)
  @above.clear()
  @below.clear()
  @unsplit.push(product)
  while @unsplit.pop() is some(id) {
    part = formula.cells[id]
    if part.is_a(:scaled) or part.is_a(:product) {
      @unsplit.push(part.right())
      @unsplit.push(part.left())
    } else if formula.number(id) is some(number) {
      coefficient = coefficient.times(number)
    } else if part.is_a(:power) and formula.number(part.right()) is some(exponent) {
      edit side = if exponent.is_negative() { @below } else { @above }
      side.push(Factor { base: part.left(), exponent: part.right() })
    } else {
      @above.push(Factor { base: id, exponent: none })
    }
  }

  coefficient
}

// Leaves the number out if it's 1.
fn push_product(edit pending: List<Piece>, formula: Formula, number: Whole, factors: [Factor]) {
  for at, factor in reverse factors {
    push_factor(edit pending, formula, factor)
    if at > 0 or not number.is_one() { pending.push(:symbol(:times)) }
  }

  if not number.is_one() { pending.push(:number(number)) }
}

fn push_factor(edit pending: List<Piece>, formula: Formula, factor: Factor) {
  if factor.exponent is some(id) {
    exponent = unsigned(formula, id)
    if exponent == fraction.half() {
      return pending.extend([:symbol(:close), :leading(factor.base), :symbol(:root)])
    }

    if not exponent.is_one() {
      return pending.extend([:exponent(id), :operand(factor.base)])
    }
  }

  base = formula.cells[factor.base]
  if base.is_a(:power) {
    pending.extend([:operand(base.right()), :symbol(:power), :operand(base.left())])
  } else {
    pending.push(:operand(factor.base))
  }
}

pub fn unsigned(formula: Formula, exponent: Id) -> Fraction {
  formula.number(exponent)?.abs() else panic("a factor's exponent is a number")
}

fn Printer.write_exponent(edit self, exponent: Fraction) {
  if exponent.is_whole() { @text.add("^{exponent.numerator}") } else { @text.add("^({exponent})") }
}

fn Printer.write_operand(edit self, formula: Formula, id: Id) {
  operand = formula.cells[id]
  if operand.is_a(:x) { return @text.push('x') }
  if operand.is_a(:pi) { return @text.add("pi") }
  if operand.is_a(:call) {
    function = formula.function(id)
    if function is :exp and formula.cells[operand.left()] == cell.one { return @text.push('e') }
    @text.add(function.name)
    return @write_in_parentheses(operand.left())
  }

  if formula.number(id) is some(number) and number.is_whole() and not number.is_negative() {
    return @text.add("{number}")
  }

  @write_in_parentheses(id)
}

fn Printer.write_in_parentheses(edit self, terms: Id) {
  @text.push('(')
  @pending.push(:symbol(:close))
  @pending.push(:leading(terms))
}
