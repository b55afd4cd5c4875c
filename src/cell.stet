// The layout of a heap cell, which is one 64-bit word.

// A cell's index in its space. It's only good until the next collection.
pub type Address = u32

// `links` says which fields are addresses: neither, just `left`, or both `left` and `right`.
pub table Tag | links: u8 {
  small       | 0  // A number whose numerator and denominator fit in the two fields.
  fraction    | 2  // Any other number. The links are the digits of its numerator and denominator.
  sum         | 2
  scaled      | 2  // A number times a term that's neither a number nor scaled.
  product     | 2  // Neither factor is a number, or is scaled.
  power       | 2
  call        | 1  // `left` is the argument, and `right` says which function.
  x           | 0
  pi          | 0
  positive    | 0  // A chain of digits ends with its sign.
  negative    | 0
  forwarded   | 0  // Only in the old space, during a collection. `left` is the cell's new address.
  digit       | 1  // `right` is a digit in base 2^32, and `left` has the more significant ones.
}

// From the lowest bit, it has 30 bits of `left`, 30 of `right` and 4 of the tag. A digit needs 32
// bits, so it borrows the tag's low two, which is why its tag is number 12 and the last. A field
// that the tag doesn't use is 0, so that equal cells are equal words.
pub data Cell { word: u64 }

const field_mask: u64 = (1 << 30) - 1

pub inline fn Cell.new(tag: Tag, left: u32 = 0, right: u32 = 0) -> Cell {
  require left <= field_mask, right <= field_mask or tag is :digit

  // A cell gives back just what it was made from.
  claim result.tag() == tag and result.left() == left and result.payload() == right

  Cell { word: (u64(Int(tag)) << 60) | (u64(right) << 30) | u64(left) }
}

pub inline fn Cell.left(self) -> u32 { u32(@word & field_mask) }
pub inline fn Cell.right(self) -> u32 { u32((@word >> 30) & field_mask) }
pub inline fn Cell.digit(self) -> u32 { u32.wrap(@word >> 30) }

// The whole of the second field, whatever the tag.
pub inline fn Cell.payload(self) -> u32 {
  if @is_a(:digit) { @digit() } else { @right() }
}

// No bit of a word is outside its tag and its fields, so comparing words compares just those.
pub proof fn equal_by_fields(a: Cell, b: Cell) {
  claim (a == b) == (a.tag() == b.tag() and a.left() == b.left() and a.payload() == b.payload())
}

inline fn Cell.tag_number(self) -> Int { min(Int(@word >> 60), Int(Tag.digit)) }
pub inline fn Cell.tag(self) -> Tag { Tag.all[@tag_number()] }

// These are quicker than looking the tag up.
pub inline fn Cell.is_a(self, tag: Tag) -> Bool {
  claim result == (@tag() == tag)

  if tag is :digit { Int(@word >> 60) >= Int(tag) } else { Int(@word >> 60) == Int(tag) }
}

pub inline fn Cell.has_right(self, tag: Tag, right: Address) -> Bool {
  require right <= field_mask
  claim if tag is not :digit { result == (@tag() == tag and @right() == right) }

  @word >> 30 == (u64(Int(tag)) << 30) + u64(right)
}

pub inline fn Cell.is_number(self) -> Bool {
  claim result == (@tag() is :small | :fraction)

  Int(@word >> 60) <= Int(Tag.fraction)
}

pub inline fn Cell.has_two_links(self) -> Bool {
  claim result == (@tag().links == 2)

  Int(Tag.fraction) <= Int(@word >> 60) <= Int(Tag.power)
}

// A number's digits aren't operands.
pub inline fn Cell.has_two_operands(self) -> Bool {
  claim result == (@tag() is :sum | :scaled | :product | :power)

  Int(Tag.sum) <= Int(@word >> 60) <= Int(Tag.power)
}

pub inline fn Cell.has_one_link(self) -> Bool {
  claim result == (@tag().links == 1)

  @is_a(:call) or @is_a(:digit)
}

// Left first. A call's only operand is its argument.
pub inline fn Cell.for_each_operand(self, visit: fn(Address)) {
  if @has_two_operands() {
    visit(@left())
    visit(@right())
  } else if @is_a(:call) {
    visit(@left())
  }
}

// Unlike the operands, these include a number's digits.
pub inline fn Cell.first_link_where(self, is_wanted: fn(Address) -> Bool) -> Address? {
  if (@has_two_links() or @has_one_link()) and is_wanted(@left()) { return @left() }
  if @has_two_links() and is_wanted(@right()) { @right() } else { none }
}

// Returns the cell with each of its links replaced.
pub inline fn Cell.relinked(self, new_address: fn(Address) -> Address) -> Cell {
  if @has_two_links() {
    left = new_address(@left())
    @with_links(left, new_address(@right()))
  } else if @has_one_link() {
    @with_left(new_address(@left()))
  } else {
    self
  }
}

inline fn Cell.with_links(self, left: Address, right: Address) -> Cell {
  require @has_two_links(), left <= field_mask, right <= field_mask
  claim result.tag() == @tag() and result.left() == left and result.payload() == right

  Cell { word: ((@word >> 60) << 60) | (u64(right) << 30) | u64(left) }
}

inline fn Cell.with_left(self, left: Address) -> Cell {
  require left <= field_mask
  claim result.tag() == @tag() and result.left() == left and result.payload() == @payload()

  Cell { word: (@word & ~field_mask) | u64(left) }
}

// Copies the cells that `root` reaches, each one once and after those that it links to, left first.
// The links are positions in the result, so it doesn't depend on where the cells were.
pub fn reached(cells: [Cell], root: Address) -> List<Cell> {
  var listed = List<Cell>()
  _ = visit_reached(cells, root, (cell, positions) => {
    listed.push(cell.relinked(link => positions[link] - 1))
  })

  listed
}

// Visits them in that order, and returns each one's position in it, counting from 1.
pub inline fn visit_reached(cells: [Cell], root: Address, visit: fn(Cell, [u32])) -> List<u32> {
  var positions = List.filled(cells.size, u32(0)), count: u32 = 0
  var path: List<Address> = [root]
  while path.last() is some(address) {
    cell = cells[address]
    if cell.first_link_where(link => positions[link] == 0) is some(link) {
      path.push(link)
    } else {
      visit(cell, positions)
      count += 1
      positions[address] = count
      path.pop()
    }
  }

  positions
}

// Whether two expressions make a sum when they're added. They don't if either is 0, if both are
// numbers, or if they only differ in their coefficients.
pub inline fn stay_apart(a_address: Address, a: Cell, b_address: Address, b: Cell) -> Bool {
  if a.is_number() or b.is_number() {
    return a != zero and b != zero and a.is_number() != b.is_number()
  }

  a_rest = if a.is_a(:scaled) { a.right() } else { a_address }
  b_rest = if b.is_a(:scaled) { b.right() } else { b_address }
  a_rest != b_rest
}

// Small numbers

// Added to a numerator, so that the field is never negative.
const bias = 1 << 29

// Returns none if it doesn't fit. The fraction has to be in lowest terms.
pub inline fn small(numerator: Int, denominator: Int) -> Cell? {
  claim (result is not none) == (-(1 << 29) <= numerator < 1 << 29 and 0 < denominator < 1 << 30)
  claim if result is some(number) {
    number.tag() is :small
      and number.numerator() == numerator
      and number.denominator() == denominator
  }

  if not (-bias <= numerator < bias and 0 < denominator < 2 * bias) { return none }
  Cell(:small, u32(numerator + bias), u32(denominator))
}

pub inline fn Cell.numerator(self) -> Int { Int(@left()) - bias }
pub inline fn Cell.denominator(self) -> Int { @right() }

pub const zero = Cell(:small, u32(bias), 1)
pub const one = Cell(:small, u32(bias + 1), 1)

test "a cell gives back its tag and its fields" (tag: Tag, left: u32, right: u32) {
  cell = Cell(tag, left >> 2, if tag is :digit { right } else { right >> 2 })
  expect cell.tag() == tag and Tag.all.all(other => cell.is_a(other) == (other == tag))
  expect cell.left() == left >> 2
  expect if tag is :digit { cell.digit() == right } else { cell.right() == right >> 2 }
  expect cell.has_one_link() == (tag.links == 1) and cell.has_two_links() == (tag.links == 2)
  expect cell.has_two_operands() == (tag is :sum | :scaled | :product | :power)
  expect cell.is_number() == (tag is :small | :fraction)
}

test "a number's digits aren't operands, and nor is a call's function" {
  tag = each(Tag.all)
  var operands = List<Address>()
  Cell(tag, 5, 7).for_each_operand(operand => operands.push(operand))
  expected: List<Address> = match tag {
    :sum | :scaled | :product | :power => [5, 7]
    :call => [5]
    else => []
  }

  expect operands == expected
}
