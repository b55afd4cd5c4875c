// Finds a cell by its contents, so that the heap never holds two equal cells. Without it, the cells
// of a derivative more than double with each pass. With it, their number grows as a power of the
// order.
//
// A hash table would cost a cache miss for each allocation. But most sums, scaled cells and digits
// link to a cell that was just made, so they're looked for near their newest link:
// 1. Right after that link, which needs no entry at all.
// 2. At the distances that are noted in the link's slot of `near`, and in the next slot.
// 3. Only if those are both taken, in a hash table. All other cells are there too.
import ./cell { Address, Cell, Tag }

pub type CellIndex {
  near: List<i16> = [0],  // From each slot to a cell, or 0 if it's free. It has a slot to spare.
  table: List<u64> = List.filled(256, u64(0)),  // Its size is a power of two.
  hashed: Size = 0,  // How many cells are in the table.
}

pub fn CellIndex.new() -> CellIndex { CellIndex {} }

// In a slot of `near`, this sends the search on to the table.
const too_far = i16.min_value()

// Makes room for a space of `capacity` cells, of which `size` are in use.
pub fn CellIndex.reserve(edit self, size: Size, capacity: Size) {
  var near = List.filled(capacity + 1, i16(0))
  near[..=size].copy_from(@near[..=size])
  @near = near
}

// Forgets every cell, and notes these. Later slots have to be freed before they're used again.
pub fn CellIndex.rebuild(edit self, cells: [Cell]) {
  @table = List.filled(256, u64(0))
  @hashed = 0
  @near[..=cells.size].fill(0)
  for address, cell in cells { _ = @find_or_add(cells, cell, u32(address)) }
}

// Frees the slots that a space gains when its room goes from `start` to `end`.
pub fn CellIndex.free_slots(edit self, start: Size, end: Size) { @near[start + 1..=end].fill(0) }

// Returns the address of the cell in `cells` that equals `wanted`. If the index knows of none, it
// notes that `wanted` is at `place`, and returns that.
pub inline fn CellIndex.find_or_add(
  edit self,
  cells: [Cell],
  wanted: Cell,
  place: Address,
) -> Address {
  @find_or_add_near(cells, wanted, newest_link(wanted.tag(), wanted.left(), wanted.right()), place)
}

pub inline fn CellIndex.find_or_add_near(
  edit self,
  cells: [Cell],
  wanted: Cell,
  link: Int?,
  place: Address,
) -> Address {
  if link is some(newest) {
    if newest + 1 < cells.size and cells[newest + 1] == wanted { return u32(newest + 1) }

    for slot in newest..newest + 2 {
      distance = @near[slot]
      if distance == 0 {
        if place == newest + 1 { return place }
        if too_far < place - slot <= i16.max_value() {
          @near[slot] = i16(place - slot)
          return place
        }

        @near[slot] = too_far
        break
      }

      if distance == too_far { break }
      if cells[slot + distance] == wanted { return u32(slot + distance) }
    }
  }

  @find_or_add_by_hash(cells, wanted, place)
}

fn CellIndex.find_or_add_by_hash(
  edit self,
  cells: [Cell],
  wanted: Cell,
  place: Address,
) -> Address {
  if 8 * @hashed >= 5 * @table.size { @grow_table() }

  slot = @slot_in_table(cells, wanted)
  if @table[slot] == 0 {
    @table[slot] = (hash(wanted) << 32) | (u64(place) + 1)
    @hashed += 1
  }

  address_in(@table[slot])
}

// Tries every place where the cell may be, and notes nothing.
pub fn CellIndex.find(self, cells: [Cell], wanted: Cell) -> Address? {
  if newest_link(wanted.tag(), wanted.left(), wanted.right()) is some(newest) {
    for place in [newest + 1, newest + @near[newest], newest + 1 + @near[newest + 1]] {
      if cells.get(place) == wanted { return u32(place) }
    }
  }

  entry = @table[@slot_in_table(cells, wanted)]
  if entry == 0 { none } else { address_in(entry) }
}

// Returns none for a cell that's only looked for in the table.
pub inline fn newest_link(tag: Tag, left: u32, right: u32) -> Int? {
  if tag is :sum | :scaled { return Int(max(left, right)) }
  if tag is :digit { Int(left) } else { none }
}

// An entry of the table is 0, or a cell's hash and then its address plus 1. With the hash there,
// neither a search nor a new table has to read other cells, which are far apart.
inline fn address_in(entry: u64) -> Address { u32.wrap(entry) - 1 }

// The slot that has this cell, or else the free one where it belongs.
inline fn CellIndex.slot_in_table(self, cells: [Cell], wanted: Cell) -> Int {
  (code, mask) = (hash(wanted), @table.size - 1)
  var slot = Int(code) & mask
  while @table[slot] != 0 {
    if @table[slot] >> 32 == code and cells[address_in(@table[slot])] == wanted { break }
    slot = (slot + 1) & mask
  }

  slot
}

fn CellIndex.grow_table(edit self) {
  var table = List.filled(2 * @table.size, u64(0))
  mask = table.size - 1
  for entry in @table {
    if entry == 0 { continue }
    var slot = Int(entry >> 32) & mask
    while table[slot] != 0 { slot = (slot + 1) & mask }
    table[slot] = entry
  }

  @table = table
}

// It has 32 bits.
inline fn hash(cell: Cell) -> u64 {
  mixed = cell.word *% 0x9e37_79b9_7f4a_7c15
  ((mixed ^ (mixed >> 32)) *% 0xd6e8_feb8_6659_fd93) >> 32
}
