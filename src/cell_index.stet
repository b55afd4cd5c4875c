// Finds a cell by its contents, so that the heap never holds two equal cells. Without it, the cells
// of a derivative more than double with each pass. With it, their number grows as a power of the
// order.
//
// A hash table would cost a cache miss for each allocation. But most sums, scaled cells and digits
// link to a cell that was just made, so they're looked for near their newest link:
// 1. Right after that link, which needs no entry at all.
// 2. At the distances that are noted in the link's slot of `near`, and in the next slot.
// 3. Only if those are both taken, in a hash table. All other cells are there too.
import ./cell { Address, Cell, Tag }
import ./meaning

pub type CellIndex {
  near: List<i16> = [0],  // From each slot to a cell, or 0 if it's free. It has a slot to spare.
  table: List<u64> = List.filled(256, u64(0)),  // Its size is a power of two.
  hashed: Size = 0,  // How many cells are in the table.
}
  claim is_searchable(@table)

pub fn CellIndex.new() -> CellIndex { CellIndex {} }

// In a slot of `near`, this sends the search on to the table.
const too_far = i16.min_value()

// Makes room for a space of `capacity` cells, of which `size` are in use.
pub fn CellIndex.reserve(edit self, size: Size, capacity: Size) {
  claim @keeps_below(old self, size)

  var near = List.filled(capacity + 1, i16(0))
  near[..=size].copy_from(@near[..=size])
  @near = near
}

// Forgets every cell, and notes these. Later slots have to be freed before they're used again.
pub fn CellIndex.rebuild(edit self, cells: [Cell]) {
  proved require meaning.are_distinct(cells)
  claim @knows(cells)

  @table = List.filled(256, u64(0))
  @hashed = 0
  @near[..=cells.size].fill(0)
  for address, cell in cells { _ = @find_or_add(cells, cell, u32(address)) }
}

// Frees the slots that a space gains when its room goes from `start` to `end`.
pub fn CellIndex.free_slots(edit self, start: Size, end: Size) {
  claim @keeps_below(old self, start)

  @near[start + 1..=end].fill(0)
}

// Returns the address of the cell in `cells` that equals `wanted`. If the index knows of none, it
// notes that `wanted` is at `place`, and returns that.
pub inline fn CellIndex.find_or_add(
  edit self,
  cells: [Cell],
  wanted: Cell,
  place: Address,
) -> Address {
  @find_or_add_near(cells, wanted, newest_link(wanted.tag(), wanted.left(), wanted.right()), place)
}

pub inline fn CellIndex.find_or_add_near(
  edit self,
  cells: [Cell],
  wanted: Cell,
  link: Int?,
  place: Address,
) -> Address {
  proved require link == link_of(wanted)
  claim @leads_to(wanted, result) and @keeps(old self)
  claim cells.get(result) == wanted or result == place and (old self).misses(cells, wanted)

  if link is some(newest) {
    if newest + 1 < cells.size and cells[newest + 1] == wanted { return u32(newest + 1) }

    for slot in newest..newest + 2 {
      distance = @near[slot]
      if distance == 0 {
        if place == newest + 1 { return place }
        if too_far < place - slot <= i16.max_value() and place != slot {
          @near[slot] = i16(place - slot)
          return place
        }

        @near[slot] = too_far
        break
      }

      if distance == too_far { break }
      if cells[slot + distance] == wanted { return u32(slot + distance) }
    }
  }

  @find_or_add_by_hash(cells, wanted, place)
}

fn CellIndex.find_or_add_by_hash(
  edit self,
  cells: [Cell],
  wanted: Cell,
  place: Address,
) -> Address {
  require place < 1 << 30
  claim @near == old @near and has_entry(@table, wanted, result) and has_all(@table, old @table)
  claim cells.get(result) == wanted or result == place and lacks(old @table, cells, wanted)

  if 8 * @hashed >= 5 * @table.size { @grow_table() }

  slot = @slot_in_table(cells, wanted)
  if @table[slot] == 0 {
    @table[slot] = (hash(wanted) << 32) | (u64(place) + 1)
    @hashed += 1
  }

  address_in(@table[slot])
}

// Tries every place where the cell may be, and notes nothing.
pub fn CellIndex.find(self, cells: [Cell], wanted: Cell) -> Address? {
  claim if result is some(address) { cells.get(address) == wanted } else { @misses(cells, wanted) }

  if newest_link(wanted.tag(), wanted.left(), wanted.right()) is some(newest) {
    for place in [newest + 1, newest + @near[newest], newest + 1 + @near[newest + 1]] {
      if cells.get(place) == wanted { return u32(place) }
    }
  }

  entry = @table[@slot_in_table(cells, wanted)]
  if entry == 0 { none } else { address_in(entry) }
}

// Returns none for a cell that's only looked for in the table.
pub inline fn newest_link(tag: Tag, left: u32, right: u32) -> Int? {
  if tag is :sum | :scaled { return Int(max(left, right)) }
  if tag is :digit { Int(left) } else { none }
}

// An entry of the table is 0, or a cell's hash and then its address plus 1. With the hash there,
// neither a search nor a new table has to read other cells, which are far apart.
inline fn address_in(entry: u64) -> Address { u32.wrap(entry) - 1 }

// The slot that has this cell, or else the free one where it belongs.
inline fn CellIndex.slot_in_table(self, cells: [Cell], wanted: Cell) -> Int {
  claim 0 <= result < @table.size and is_filled(@table, home(@table.size, hash(wanted)), result)
  claim if @table[result] == 0 {
    lacks(@table, cells, wanted)
  } else {
    is_match(@table[result], cells, wanted)
  }

  code = hash(wanted)
  var slot = home(@table.size, code)
  while @table[slot] != 0 {
    invariant every at, entry in @table {
      not is_between(home(@table.size, code), at, slot)
        or entry != 0 and not is_match(entry, cells, wanted)
    }

    if @table[slot] >> 32 == code and cells[address_in(@table[slot])] == wanted { break }
    slot = next_slot(@table, slot)
  }

  slot
}

fn CellIndex.grow_table(edit self) {
  claim has_all(@table, old @table) and @near == old @near

  var table = List.filled(2 * @table.size, u64(0))
  for entry in @table {
    if entry == 0 { continue }
    var slot = home(table.size, entry >> 32)
    while table[slot] != 0 {
      invariant 0 <= slot < table.size and is_filled(table, home(table.size, entry >> 32), slot)

      slot = next_slot(table, slot)
    }

    table[slot] = entry
  }

  @table = table
}

// Where the search for a hash begins.
inline fn home(size: Size, code: u64) -> Int {
  claim size == 0 or 0 <= result < size

  Int(u32.wrap(code)) & (size - 1)
}

inline fn next_slot(table: [u64], slot: Int) -> Int {
  proved require is_power_of_two(table.size), 0 <= slot < table.size
  claim result == if slot + 1 == table.size { 0 } else { slot + 1 }

  (slot + 1) & (table.size - 1)
}

// It has 32 bits.
inline fn hash(cell: Cell) -> u64 {
  mixed = cell.word *% 0x9e37_79b9_7f4a_7c15
  ((mixed ^ (mixed >> 32)) *% 0xd6e8_feb8_6659_fd93) >> 32
}

// For proofs

pub spec fn link_of(cell: Cell) -> Int? { newest_link(cell.tag(), cell.left(), cell.payload()) }

// A search for any of these cells would find it.
pub spec fn CellIndex.knows(self, cells: [Cell]) -> Bool {
  every address, cell in cells { @leads_to(cell, address) }
}

// A search for this cell would look at this address.
pub spec fn CellIndex.leads_to(self, cell: Cell, address: Int) -> Bool {
  link = link_of(cell) else return has_entry(@table, cell, address)
  (first, second) = (@near.get(link) else 0, @near.get(link + 1) else 0)
  if address == link + 1 { return true }
  if first == 0 { return false }
  if first == too_far { return has_entry(@table, cell, address) }
  if address == link + first { return true }
  second != 0
    and (second != too_far and address == link + 1 + second or has_entry(@table, cell, address))
}

pub spec fn CellIndex.misses(self, cells: [Cell], wanted: Cell) -> Bool {
  every address, cell in cells { cell != wanted or not @leads_to(wanted, address) }
}

pub spec fn CellIndex.keeps(self, before: CellIndex) -> Bool {
  every cell: Cell {
    every address: Int {
      not before.leads_to(cell, address) or @leads_to(cell, address)
    }
  }
}

// The same, for the cells that only link to addresses below `end`.
pub spec fn CellIndex.keeps_below(self, before: CellIndex, end: Int) -> Bool {
  every cell: Cell {
    every address: Int {
      (link_of(cell) else -1) >= end
        or not before.leads_to(cell, address)
        or @leads_to(cell, address)
    }
  }
}

spec fn is_entry(entry: u64, cell: Cell, address: Int) -> Bool {
  address >= 0 and entry != 0 and entry >> 32 == hash(cell) and u32.wrap(entry) == address + 1
}

spec fn has_entry(table: [u64], cell: Cell, address: Int) -> Bool {
  any entry in table { is_entry(entry, cell, address) }
}

spec fn is_match(entry: u64, cells: [Cell], wanted: Cell) -> Bool {
  address = u32.wrap(entry) - 1
  is_entry(entry, wanted, address) and cells.get(address) == wanted
}

spec fn lacks(table: [u64], cells: [Cell], wanted: Cell) -> Bool {
  every entry in table { not is_match(entry, cells, wanted) }
}

spec fn has_all(table: [u64], entries: [u64]) -> Bool {
  every entry in entries { entry == 0 or table.has(entry) }
}

// No free slot would stop a search before it got to an entry.
spec fn is_searchable(table: [u64]) -> Bool {
  is_power_of_two(table.size) and every slot, entry in table {
    entry == 0 or is_filled(table, home(table.size, entry >> 32), slot)
  }
}

spec fn is_filled(table: [u64], first: Int, end: Int) -> Bool {
  every slot, entry in table { not is_between(first, slot, end) or entry != 0 }
}

// Slots go round in a circle.
spec fn is_between(first: Int, slot: Int, end: Int) -> Bool {
  if first <= end { first <= slot < end } else { slot >= first or slot < end }
}

spec fn is_power_of_two(n: Int) -> Bool { 0 < n <= 1 << 56 and (n & (n - 1)) == 0 }
