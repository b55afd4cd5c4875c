// A hash table that finds a cell by its contents, so that the heap never holds two equal cells.
// Without it, the cells of a derivative more than double with each pass. With it, their number
// grows as a power of the order.
import ./cell { Address, Cell }

// The table's size is a power of two. An empty slot is 0. Any other has an address plus 1 in the
// bits under `mask`, and bits of the cell's hash in the rest, which saves reading most of the cells
// that don't match.
pub type CellIndex { slots: List<u32> = [], mask: u32 = 0 }

pub fn CellIndex.new(room: Size) -> CellIndex {
  var index = CellIndex {}
  index.reset(room)
  index
}

// Empties the table, and sizes it to be at most half full with `room` cells.
pub fn CellIndex.reset(edit self, room: Size) {
  require 1 <= room <= 1 << 30

  size = 1 << Int(u64(2 * room - 1).bit_width())
  @slots.clear()
  @slots.grow_to(size, 0)
  @mask = u32(size - 1)
}

// The slots where a cell may be, in the order that they're tried.
//
// The first few go by the cell's newest link. Most cells link to one that was just made, so those
// slots are in the processor's cache, where a hashed one would cost a miss for each allocation. The
// rest go by double hashing, so that many cells with the same link don't pile up in one place.
type Probe { near: u32, code: u32, stride: u32 }

const near_tries = 8

fn Probe.new(cell: Cell) -> Probe {
  words = ((u64(cell.left) << 32) | u64(cell.right)) ^ (u64(Int(cell.tag)) << 59)
  mixed = words *% 0x9e37_79b9_7f4a_7c15
  hash = (mixed ^ (mixed >> 32)) *% 0xd6e8_feb8_6659_fd93
  newest = if cell.tag.links == 2 { max(cell.left, cell.right) } else { cell.left }

  // An odd stride reaches every slot.
  Probe { near: 2 * newest, code: u32(hash >> 32), stride: u32.wrap(hash) | 1 }
}

fn Probe.slot(self, tries: u32, mask: u32) -> u32 {
  (if tries < near_tries { @near + tries } else { @code +% tries *% @stride }) & mask
}

pub fn CellIndex.find(self, cells: [Cell], wanted: Cell) -> Address? {
  probe = Probe(wanted)
  var tries: u32 = 0
  loop {
    entry = @slots[probe.slot(tries, @mask)]
    if entry == 0 { return none }
    if (entry ^ probe.code) <= @mask {
      address = (entry & @mask) - 1
      if cells[address].is_like(wanted) { return address }
    }

    tries += 1
  }
}

// The cell mustn't be in the table yet.
pub fn CellIndex.add(edit self, cell: Cell, address: Address) {
  require address <= @mask / 2

  probe = Probe(cell)
  var tries: u32 = 0
  while @slots[probe.slot(tries, @mask)] != 0 { tries += 1 }
  @slots[probe.slot(tries, @mask)] = (probe.code & ~@mask) | (address + 1)
}

test "every cell is found, though they all have the same link" {
  cells = List.filled_by(4096, word => Cell { tag: :digit, right: u32(word) })
  var index = CellIndex(cells.size)
  for address, cell in cells {
    expect index.find(cells, cell) is none
    index.add(cell, u32(address))
  }

  for address, cell in cells { expect index.find(cells, cell) == u32(address) }
}
