// How a number is kept in the heap. A small one is a single cell. The digits of any other are cells
// too, so they count toward the heap's limit and are collected like everything else.
import big { Integer, Nat }
import ./cell { Cell }
import ./fraction { Fraction }
import ./heap { Handle, Heap }
import ./whole { Whole }

pub inline fn is_number(heap: Heap, expression: Handle) -> Bool {
  heap.cell(expression).is_number()
}

// The one cell that holds this number, unless it needs digits.
pub fn small_cell(value: Fraction) -> Cell? {
  cell.small(try value.numerator.to_int(), try value.denominator.to_int())
}

pub fn store(edit heap: Heap, value: Fraction) -> Handle {
  if small_cell(value) is some(small) { return heap.leaf(small) }

  numerator = store_digits(edit heap, value.numerator)
  denominator = store_digits(edit heap, value.denominator)
  heap.keep_only(heap.binary(:fraction, numerator, denominator), first: numerator)
}

fn store_digits(edit heap: Heap, value: Whole) -> Handle {
  var chain = heap.leaf(sign_cell(value))
  for digit in digits(value) {
    chain = heap.keep_only(heap.unary(:digit, chain, digit), first: chain)
  }

  chain
}

// Adds a number to cells that aren't in the heap, and returns its position.
pub fn append(edit cells: List<Cell>, value: Fraction) -> u32 {
  number = small_cell(value) else Cell(
    :fraction,
    append_digits(edit cells, value.numerator),
    append_digits(edit cells, value.denominator),
  )

  cells.push(number)
  u32(cells.size - 1)
}

fn append_digits(edit cells: List<Cell>, value: Whole) -> u32 {
  cells.push(sign_cell(value))
  for digit in digits(value) { cells.push(Cell(:digit, u32(cells.size - 1), digit)) }
  u32(cells.size - 1)
}

fn sign_cell(value: Whole) -> Cell {
  Cell(if value.is_negative() { :negative } else { :positive })
}

// The most significant comes first.
fn digits(value: Whole) -> List<u32> {
  integer = value.to_integer()
  count = value.bit_length().ceil_div(32)
  List.filled_by(count, from_top => {
    at = count - 1 - from_top
    u32.wrap(integer.magnitude.limbs[at / 2] >> (32 * (at % 2)))
  })
}

pub fn load(heap: Heap, number: Handle) -> Fraction { heap.inspect(number, decode) }

// Reads a number's cell, whose links are positions in `cells`.
pub fn decode(cells: [Cell], number: Cell) -> Fraction {
  require number.is_number()

  if number.is_a(:small) {
    return fraction.in_lowest_terms(whole.of(number.numerator()), whole.of(number.denominator()))
  }

  fraction.in_lowest_terms(
    decode_integer(cells, number.left()),
    decode_integer(cells, number.right()),
  )
}

fn decode_integer(cells: [Cell], lowest: u32) -> Whole {
  var limbs = List<u64>(), link = cells[lowest], count = 0
  while link.is_a(:digit) {
    if count % 2 == 0 {
      limbs.push(link.digit())
    } else {
      limbs[count / 2] |= u64(link.digit()) << 32
    }

    count += 1
    link = cells[link.left()]
  }

  whole.of_integer(Integer.from_sign_and_magnitude(link.is_a(:negative), Nat { limbs }))
}
