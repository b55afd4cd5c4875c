// How a number is kept in the heap. Its digits are cells too, so they count toward the heap's limit
// and are collected like everything else.
import big { Integer, Nat }
import ./cell { Cell }
import ./fraction { Fraction }
import ./heap { Handle, Heap }
import ./whole { Whole }

pub fn is_number(heap: Heap, expression: Handle) -> Bool { heap.tag(expression).is_number() }

pub fn store(edit heap: Heap, value: Fraction) -> Handle {
  if value.is_zero() { return heap.leaf(:zero) }
  if value.is_one() { return heap.leaf(:one) }

  numerator = store_integer(edit heap, value.numerator.to_integer())
  denominator = store_integer(edit heap, value.denominator.to_integer())
  heap.keep_only(heap.binary(:fraction, numerator, denominator), first: numerator)
}

fn store_integer(edit heap: Heap, value: Integer) -> Handle {
  var chain = heap.leaf(if value.negative { :negative } else { :positive })
  for at in reverse 0..value.magnitude.bit_length().ceil_div(32) {
    digit = u32.wrap(value.magnitude.limbs[at / 2] >> (32 * (at % 2)))
    chain = heap.keep_only(heap.unary(:digit, chain, digit), first: chain)
  }

  chain
}

pub fn load(heap: Heap, number: Handle) -> Fraction { heap.inspect(number, decode) }

// Reads a number's cell, whose links are positions in `cells`.
pub fn decode(cells: [Cell], number: Cell) -> Fraction {
  match number.tag {
    :zero => fraction.whole(0)
    :one => fraction.whole(1)
    :fraction => Fraction(decode_integer(cells, number.left), decode_integer(cells, number.right))
    else => panic("the cell isn't a number")
  }
}

fn decode_integer(cells: [Cell], lowest: u32) -> Whole {
  var limbs = List<u64>(), cell = cells[lowest], count = 0
  while cell.tag is :digit {
    if count % 2 == 0 { limbs.push(cell.right) } else { limbs[count / 2] |= u64(cell.right) << 32 }
    count += 1
    cell = cells[cell.left]
  }

  whole.of_integer(Integer.from_sign_and_magnitude(cell.tag is :negative, Nat { limbs }))
}
