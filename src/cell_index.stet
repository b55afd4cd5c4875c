// A hash table that finds a cell by its contents, so that the heap never holds two equal cells.
// Without it, the cells of a derivative more than double with each pass. With it, their number
// grows as a power of the order.
import ./cell { Address, Cell }

// The table's size is a power of two, and it's probed linearly. An empty slot is 0. Any other has
// an address plus 1 in the bits under `mask`, and bits of the cell's hash in the rest, which saves
// reading most of the cells that don't match.
pub type CellIndex { slots: List<u32> = [], mask: u32 = 0 }

pub fn CellIndex.new(room: Size) -> CellIndex {
  var index = CellIndex {}
  index.reset(room)
  index
}

// Empties the table, and sizes it to be at most half full with `room` cells.
pub fn CellIndex.reset(edit self, room: Size) {
  require 1 <= room <= 1 << 30

  size = 1 << Int(u64(2 * room - 1).bit_width())
  @slots.clear()
  @slots.grow_to(size, 0)
  @mask = u32(size - 1)
}

fn hash(cell: Cell) -> u32 {
  words = ((u64(cell.left) << 32) | u64(cell.right)) ^ (u64(Int(cell.tag)) << 59)
  mixed = words *% 0x9e37_79b9_7f4a_7c15
  u32(((mixed ^ (mixed >> 32)) *% 0xd6e8_feb8_6659_fd93) >> 32)
}

pub fn CellIndex.find(self, cells: [Cell], wanted: Cell) -> Address? {
  code = hash(wanted)
  var at = code & @mask
  while @slots[at] != 0 {
    if (@slots[at] ^ code) <= @mask {
      address = (@slots[at] & @mask) - 1
      if cells[address].is_like(wanted) { return address }
    }

    at = (at + 1) & @mask
  }

  none
}

// The cell mustn't be in the table yet.
pub fn CellIndex.add(edit self, cell: Cell, address: Address) {
  require address <= @mask / 2

  code = hash(cell)
  var at = code & @mask
  while @slots[at] != 0 { at = (at + 1) & @mask }
  @slots[at] = (code & ~@mask) | (address + 1)
}
