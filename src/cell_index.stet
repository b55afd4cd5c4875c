// Finds a cell by its contents, so that the heap never holds two equal cells. Without it, the cells
// of a derivative more than double with each pass. With it, their number grows as a power of the
// order.
//
// A hash table would cost a cache miss for each allocation. But most cells link to one that was
// just made, so a cell is looked for near its newest link:
// 1. Right after that link, which needs no entry at all.
// 2. At the distances that are noted in the link's slot of `near`, and in the next slot.
// 3. Only if those are both taken, or if the cell has no links, in a hash table.
import hint
import ./cell { Address, Cell }

pub type CellIndex {
  near: List<i16> = [0],  // From each slot to a cell, or 0 if it's free. It has a slot to spare.
  table: List<u32> = List.filled(256, u32(0)),  // Addresses plus 1. Its size is a power of two.
  hashed: Size = 0,  // How many cells are in the table.
}

pub fn CellIndex.new() -> CellIndex { CellIndex {} }

// In a slot of `near`, this sends the search on to the table.
const too_far = i16.min_value()

// Makes room for a space of `capacity` cells, of which `size` are in use.
pub fn CellIndex.reserve(edit self, size: Size, capacity: Size) {
  var near = List.filled(capacity + 1, i16(0))
  near[..=size].copy_from(@near[..=size])
  @near = near
}

// Forgets every cell. Each slot has to be freed with `free_slots` before it's used again.
pub fn CellIndex.reset(edit self) {
  @table = List.filled(256, u32(0))
  @hashed = 0
  @near[0] = 0
}

// Frees the slots that a space gains when its room goes from `start` to `end`.
pub fn CellIndex.free_slots(edit self, start: Size, end: Size) { @near[start + 1..=end].fill(0) }

// Returns the address of the cell in `cells` that equals `wanted`. If the index knows of none, it
// notes that `wanted` is at `place`, and returns that.
pub inline fn CellIndex.find_or_add(
  edit self,
  cells: [Cell],
  wanted: Cell,
  place: Address,
) -> Address {
  if newest_link(wanted) is some(newest) {
    if newest + 1 < cells.size and cells[newest + 1] == wanted { return u32(newest + 1) }

    for slot in newest..newest + 2 {
      distance = @near[slot]
      if distance == 0 {
        if place == newest + 1 { return place }
        if too_far < place - slot <= i16.max_value() {
          @near[slot] = i16(place - slot)
          return place
        }

        @near[slot] = too_far
        break
      }

      if distance == too_far { break }
      if cells[slot + distance] == wanted { return u32(slot + distance) }
    }
  }

  @find_or_add_by_hash(cells, wanted, place)
}

fn CellIndex.find_or_add_by_hash(
  edit self,
  cells: [Cell],
  wanted: Cell,
  place: Address,
) -> Address {
  hint.no_inline()
  if 2 * @hashed >= @table.size { @grow_table(cells) }

  slot = @slot_in_table(cells, wanted)
  if @table[slot] == 0 {
    @table[slot] = place + 1
    @hashed += 1
  }

  @table[slot] - 1
}

// Tries every place where the cell may be, and notes nothing.
pub fn CellIndex.find(self, cells: [Cell], wanted: Cell) -> Address? {
  if newest_link(wanted) is some(newest) {
    for place in [newest + 1, newest + @near[newest], newest + 1 + @near[newest + 1]] {
      if cells.get(place) == wanted { return u32(place) }
    }
  }

  entry = @table[@slot_in_table(cells, wanted)]
  if entry == 0 { none } else { entry - 1 }
}

inline fn newest_link(cell: Cell) -> Int? {
  if cell.has_two_links() { return Int(max(cell.left(), cell.right())) }
  if cell.has_one_link() { Int(cell.left()) } else { none }
}

// The slot that has this cell, or else the free one where it belongs.
inline fn CellIndex.slot_in_table(self, cells: [Cell], wanted: Cell) -> Int {
  mask = @table.size - 1
  var slot = hash(wanted) & mask
  while @table[slot] != 0 and cells[@table[slot] - 1] != wanted { slot = (slot + 1) & mask }
  slot
}

fn CellIndex.grow_table(edit self, cells: [Cell]) {
  var table = List.filled(4 * @table.size, u32(0))
  mask = table.size - 1
  for entry in @table {
    if entry == 0 { continue }
    var slot = hash(cells[entry - 1]) & mask
    while table[slot] != 0 { slot = (slot + 1) & mask }
    table[slot] = entry
  }

  @table = table
}

fn hash(cell: Cell) -> Int {
  mixed = cell.word *% 0x9e37_79b9_7f4a_7c15
  Int(((mixed ^ (mixed >> 32)) *% 0xd6e8_feb8_6659_fd93) >> 32)
}
