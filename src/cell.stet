// The layout of a heap cell, which is four 32-bit words.

// A cell's index in its space. It's only good until the next collection.
pub type Address = u32

pub const nowhere: Address = 0xffff_ffff

// `links` says which words are addresses: neither, just `left`, or both `left` and `right`.
pub table Tag | links: u8 {
  zero        | 0
  one         | 0
  fraction    | 2  // Any other number. The links are the digits of its numerator and denominator.
  digit       | 1  // `right` is a digit in base 2^32, and `left` has the more significant ones.
  positive    | 0  // A chain of digits ends with its sign.
  negative    | 0
  x           | 0
  pi          | 0
  sum         | 2
  product     | 2  // If either factor is a number, it's the left one.
  power       | 2
  call        | 1  // `left` is the argument, and `right` says which function.
  forwarded   | 0  // Only in the old space, during a collection. `left` is the cell's new address.
}

pub fn Tag.is_number(self) -> Bool { self is :zero | :one | :fraction }

// `left` and `right` are 0 if the tag doesn't use them, so that equal cells have equal words.
// `derivative` is no part of the expression. It's a weak link, which doesn't keep a cell alive.
pub data Cell { tag: Tag, left: u32 = 0, right: u32 = 0, derivative: Address = nowhere }

pub fn Cell.is_like(self, other: Cell) -> Bool {
  @left == other.left and @right == other.right and @tag == other.tag
}

// Returns the cell with each of its links replaced.
pub inline fn Cell.relinked(self, new_address: fn(Address) -> Address) -> Cell {
  var cell = self
  if @tag.links >= 1 { cell.left = new_address(@left) }
  if @tag.links == 2 { cell.right = new_address(@right) }
  cell
}
