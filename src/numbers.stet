// How a number is kept in the heap. A small one is a single cell. The digits of any other are cells
// too, so they count toward the heap's limit and are collected like everything else.
import big { Integer, Nat }
import ./cell { Cell }
import ./fraction { Fraction }
import ./heap { Handle, Heap }
import ./whole { Whole }

pub inline fn is_number(heap: Heap, expression: Handle) -> Bool {
  heap.cell(expression).is_number()
}

// The one cell that holds this number, unless it needs digits.
pub fn small_cell(value: Fraction) -> Cell? {
  cell.small(try value.numerator.to_int(), try value.denominator.to_int())
}

pub fn store(edit heap: Heap, value: Fraction) -> Handle {
  if small_cell(value) is some(small) { return heap.leaf(small) }

  numerator = store_integer(edit heap, value.numerator.to_integer())
  denominator = store_integer(edit heap, value.denominator.to_integer())
  heap.keep_only(heap.binary(:fraction, numerator, denominator), first: numerator)
}

fn store_integer(edit heap: Heap, value: Integer) -> Handle {
  var chain = heap.leaf(Cell(if value.negative { :negative } else { :positive }))
  for at in reverse 0..value.magnitude.bit_length().ceil_div(32) {
    digit = u32.wrap(value.magnitude.limbs[at / 2] >> (32 * (at % 2)))
    chain = heap.keep_only(heap.unary(:digit, chain, digit), first: chain)
  }

  chain
}

pub fn load(heap: Heap, number: Handle) -> Fraction { heap.inspect(number, decode) }

// Reads a number's cell, whose links are positions in `cells`.
pub fn decode(cells: [Cell], number: Cell) -> Fraction {
  require number.is_number()

  if number.is_a(:small) {
    return fraction.in_lowest_terms(whole.of(number.numerator()), whole.of(number.denominator()))
  }

  fraction.in_lowest_terms(
    decode_integer(cells, number.left()),
    decode_integer(cells, number.right()),
  )
}

fn decode_integer(cells: [Cell], lowest: u32) -> Whole {
  var limbs = List<u64>(), link = cells[lowest], count = 0
  while link.is_a(:digit) {
    if count % 2 == 0 {
      limbs.push(link.digit())
    } else {
      limbs[count / 2] |= u64(link.digit()) << 32
    }

    count += 1
    link = cells[link.left()]
  }

  whole.of_integer(Integer.from_sign_and_magnitude(link.is_a(:negative), Nat { limbs }))
}
