// The plain version of src/written.stet.
import ./nodes { Formula, Id, Node }
import /src/fraction { Fraction }
import ./printer { Factor }

pub fn as_written(source: Formula) -> Formula {
  var written = Formula { nodes: [], root: 0 }
  written.root = sum(edit written, source, source.root)
  written
}

fn once(edit written: Formula, take node: Node) -> Id {
  u32(written.nodes.find(node) else return written.add(node))
}

fn number(edit written: Formula, value: Fraction) -> Id {
  once(edit written, :number(Box.of(value)))
}

fn terms(source: Formula, id: Id) -> List<Id> {
  if source.nodes[id] is :sum(a, b) { terms(source, a) + terms(source, b) } else { [id] }
}

fn sum(edit written: Formula, source: Formula, id: Id) -> Id {
  all = terms(source, id)
  var total = term(edit written, source, all[0])
  for next in all[1..] {
    total = once(edit written, :sum(total, term(edit written, source, next)))
  }

  total
}

fn product(edit written: Formula, factors: [Id]) -> Id {
  var total = factors[0]
  for next in factors[1..] { total = once(edit written, :product(total, next)) }
  total
}

fn term(edit written: Formula, source: Formula, id: Id) -> Id {
  split = printer.split(source, id)
  var coefficient = split.coefficient, above = List<Id>(), below = List<Factor>()
  for Factor { base, exponent } in split.above {
    above.push(power(edit written, operand(edit written, source, base), exponent))
  }

  for Factor { base, exponent } in split.below {
    divisor = operand(edit written, source, base)
    if exponent.is_one() and written.number(divisor) is some(value) {
      coefficient = coefficient.times(value.reciprocal())
    } else if exponent.is_one()
        and written.nodes[divisor] is :product(first, rest)
        and written.number(first) is some(value) {
      coefficient = coefficient.times(value.reciprocal())
      below.push(Factor { base: rest, exponent })
    } else {
      below.push(Factor { base: divisor, exponent })
    }
  }

  if below is [only]
      and only.exponent.is_one()
      and written.nodes[only.base] is :power(base, raised)
      and written.number(raised) is some(exponent) {
    above.push(power(edit written, base, exponent.negated()))
  } else if below is [only] {
    above.push(power(edit written, only.base, only.exponent.negated()))
  } else if not below.is_empty() {
    divisors = below.map(factor => power(edit written, factor.base, factor.exponent))
    above.push(power(edit written, product(edit written, divisors), fraction.whole(-1)))
  }

  if above.is_empty() { return number(edit written, coefficient) }
  rest = product(edit written, above)
  if coefficient.is_one() { return rest }
  product(edit written, [number(edit written, coefficient), rest])
}

fn power(edit written: Formula, base: Id, exponent: Fraction) -> Id {
  if exponent.is_one() { return base }
  once(edit written, :power(base, number(edit written, exponent)))
}

fn operand(edit written: Formula, source: Formula, id: Id) -> Id {
  match source.nodes[id] {
    :x | :pi => once(edit written, source.nodes[id])
    :call(function, u) => once(edit written, :call(function, sum(edit written, source, u)))
    :power(u, v) if source.number(v) is none =>
      once(edit written, :power(sum(edit written, source, u), sum(edit written, source, v)))
    else => sum(edit written, source, id)
  }
}
