// The plain version of src/printer.stet.
import ./nodes { Formula, Id }
import /src/fraction { Fraction }

// What's still to be written. A stack of these stands in for recursion, since formulas are deep.
type Piece =
  | text(Text)
  | leading(Id)    // Terms with nothing before them.
  | following(Id)  // Terms that begin with " + " or " - ".
  | operand(Id)    // One name, number or call, or else something in parentheses.

pub data Factor { base: Id, exponent: Fraction }

// A product, as coefficient * above / below. Every exponent here is positive.
pub data Term { coefficient: Fraction, above: List<Factor> = [], below: List<Factor> = [] }

// Stops early once the text is longer than `max_size`, so that it's safe on a formula of any size.
pub fn write(formula: Formula, max_size: Int) -> Text {
  var text = "", pending: List<Piece> = [:leading(formula.root)]
  while text.size <= max_size and pending.pop() is some(piece) {
    match piece {
      :text(part) => text.add(part)
      :leading(id) => pending.append(terms(formula, id, is_first: true).reversed())
      :following(id) => pending.append(terms(formula, id, is_first: false).reversed())
      :operand(id) => pending.append(operand(formula, id).reversed())
    }
  }

  text
}

fn terms(formula: Formula, id: Id, is_first: Bool) -> List<Piece> {
  if formula.nodes[id] is :sum(left, right) {
    return [if is_first { :leading(left) } else { :following(left) }, :following(right)]
  }

  term = split(formula, id)
  var pieces: List<Piece> = [:text(sign(term.coefficient.is_negative(), is_first))]
  above = multiplicands(formula, "{term.coefficient.numerator.abs()}", term.above)
  pieces.append(if above.is_empty() { [:text("1")] } else { joined(above) })

  below = multiplicands(formula, "{term.coefficient.denominator}", term.below)
  if below.size == 1 { pieces.append([:text("/")] + joined(below)) }
  if below.size > 1 { pieces.append([:text("/(")] + joined(below) + [:text(")")]) }
  pieces
}

table sign(is_negative: Bool, is_first: Bool) -> Str {
  false | true  => ""
  true  | true  => "-"
  false | false => " + "
  true  | false => " - "
}

pub fn split(formula: Formula, product: Id) -> Term {
  var term = Term { coefficient: fraction.whole(1) }, pending: List<Id> = [product]
  while pending.pop() is some(id) {
    match formula.nodes[id] {
      :product(left, right) => pending.extend([right, left])
      :number(number) => term.coefficient = term.coefficient.times(number.value)
      :power(base, power) if formula.number(power) is some(exponent) => if exponent.is_negative() {
        term.below.push(Factor { base, exponent: exponent.negated() })
      } else {
        term.above.push(Factor { base, exponent })
      }
      else => term.above.push(Factor { base: id, exponent: fraction.whole(1) })
    }
  }

  term
}

fn multiplicands(formula: Formula, number: Str, factors: [Factor]) -> List<List<Piece>> {
  var all = factors.map(each_factor => factor(formula, each_factor))
  if number != "1" { all.insert(0, [:text(number)]) }
  all
}

fn joined(parts: [List<Piece>]) -> List<Piece> { parts.join([:text("*")]) }

fn factor(formula: Formula, factor: Factor) -> List<Piece> {
  Factor { base, exponent } = factor
  if exponent == fraction.half() { return [:text("sqrt("), :leading(base), :text(")")] }
  if not exponent.is_whole() { return [:operand(base), :text("^({exponent})")] }
  if not exponent.is_one() { return [:operand(base), :text("^{exponent}")] }
  if formula.nodes[base] is :power(a, b) { return [:operand(a), :text("^"), :operand(b)] }
  [:operand(base)]
}

fn operand(formula: Formula, id: Id) -> List<Piece> {
  match formula.nodes[id] {
    :x => [:text("x")]
    :pi => [:text("pi")]
    :call(:exp, argument) if formula.number(argument) == fraction.whole(1) => [:text("e")]
    :call(function, argument) => [:text("{function.name}("), :leading(argument), :text(")")]
    :number(n) if n.value.is_whole() and not n.value.is_negative() => [:leading(id)]
    else => [:text("("), :leading(id), :text(")")]
  }
}
