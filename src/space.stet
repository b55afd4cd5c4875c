// One of the heap's two spaces. It works with addresses, and never collects, so an address that's
// taken from it is only good until the heap next allocates.
import ./cell { Address, Cell, Tag }
import ./cell_index { CellIndex }
import ./collector
import ./meaning { expression }
import ./memory
import ./runs

// The lists are longer than `room`. The rest of them costs no memory until it's written to.
pub type Space {
  pub readonly cells: List<Cell> = [],
  pub readonly size: Size = 0,  // How many cells are in use.
  pub readonly room: Size = 0,  // The space is full when it has this many.
  derivatives: List<u32> = [],  // For each cell, its derivative's address plus 1, or 0.
  index: CellIndex = CellIndex(),
  stale: Size = 0,  // Up to here, `derivatives` and `index` may have leftovers from earlier use.
  pub readonly differentiated: Int = 0,
  first_young: Size = 0,  // The cells before this one were put here by a collection.
}
  claim @first_young <= @size <= @room <= @cells.size and @room <= 1 << 30

  // No forwarding word outlasts a collection.
  claim every at in 0..@size { not @cells[at].is_a(:forwarded) }

  // Equal cells are one cell.
  claim meaning.are_distinct(@cells[..@size])

  // That rests on the index, and on a young cell's coming after the link that it's looked up by.
  claim @index.knows(@cells[..@size])
  claim every at in 0..@size {
    (cell_index.link_of(@cells[at]) else -1) < max(at, @first_young)
  }

pub fn Space.new() -> Space { Space {} }

pub inline fn Space.free_cells(self) -> Int { @room - @size }

// Returns the equal cell if there already is one.
pub inline fn Space.find_or_add(edit self, tag: Tag, left: u32, right: u32) -> Address {
  require @size < @room, tag is not :forwarded
  require (cell_index.newest_link(tag, left, right) else -1) < @size
  claim result < @size and @cells[result] == Cell(tag, left, right)
  claim (old self).used().is_prefix_of(@used()) and @size <= old @size + 1

  (wanted, link) = (Cell(tag, left, right), cell_index.newest_link(tag, left, right))
  if not (link is some(newest) and @is_newest(u32(newest))) {
    address = @index.find_or_add_near(@cells[..@size], wanted, link, u32(@size))
    if address != @size { return address }
  }

  @cells[@size] = wanted
  @size += 1
  u32(@size - 1)
}

// Whether this was the last cell to be added, and so nothing links to it. A cell that does is then
// known to be new, and needs no entry in the index.
pub inline fn Space.is_newest(self, address: Address) -> Bool {
  address == @size - 1 and address >= @first_young
}

// Adds sums, each of `left` and the newest cell.
pub fn Space.pile_sums(edit self, left: Address, count: Size) {
  require @is_newest(u32(@size - 1)), left < @size, @size + count <= @room <= 1 << 30

  newest = u32(@size - 1)
  for done, edit cell in @cells[@size..@size + count] {
    cell = Cell(:sum, left, newest + u32(done))
  }

  @size += count
}

pub fn Space.find(self, wanted: Cell) -> Address? {
  claim if result is some(address) {
    @used().get(address) == wanted
  } else {
    not @used().has(wanted)
  }

  @index.find(@cells[..@size], wanted)
}

pub inline fn Space.derivative(self, address: Address) -> Address? {
  entry = @derivatives[address]
  if entry == 0 { none } else { entry - 1 }
}

pub inline fn Space.set_derivative(edit self, address: Address, derivative: Address?) {
  @derivatives[address] = if derivative is some(known) { known + 1 } else { 0 }
}

// Sets a derivative that this pass has worked out.
pub inline fn Space.remember(edit self, address: Address, derivative: Address) {
  @set_derivative(address, derivative)
  @differentiated += 1
}

pub inline fn Space.start_of_run(self, last: Address) -> Address {
  start = runs.start(@cells[..@size], @derivatives[..@size], last)

  // The next run usually follows this one, and the processor can't foresee a search from its end.
  for ahead in Int(last) + 8..2 * Int(last) - start + 24 by 8 {
    @cells.prefetch(ahead)
    @derivatives.prefetch(ahead)
  }

  start
}

// Each cell from `first` to `last` has the one before as an operand. If the cell before them has
// just been given a new derivative, this goes on with theirs. It returns how many it did.
pub inline fn Space.differentiate_run(edit self, first: Address, last: Address) -> Int {
  if not (@derivative(first - 1) is some(newest) and @is_newest(newest)) { return 0 }
  if not @cells[@size - 1].is_a(:sum) { return 0 }

  (size, end) = (@size, @size + min(last - first + 1, @free_cells()))
  count =
    runs.differentiate(@cells[..size], edit @cells[size..end], edit @derivatives[..size], first)
  @size += count
  @differentiated += count
  count
}

pub fn Space.forget_derivatives(edit self) { @derivatives[..@size].fill(0) }

// Keeps just the derivatives that are still needed to work out that of `root`.
pub fn Space.forget_used_derivatives(edit self, root: Address) {
  var is_needed = List.filled(@size, false), waiting: List<Address> = [root]
  while waiting.pop() is some(address) {
    if replace(edit is_needed[address], true) or @derivative(address) is not none { continue }

    @cells[address].for_each_operand(operand => waiting.push(operand))
  }

  for address, needed in is_needed {
    if not needed { @derivatives[address] = 0 }
  }
}

// Lengthens the lists, if they're shorter than `needed`.
pub fn Space.reserve(edit self, needed: Size) {
  if needed <= @cells.size { return }

  capacity = memory.padded(needed, item_bytes: 2)  // The narrowest list is the index's.
  var cells = List.filled(capacity, Cell { word: 0 }), derivatives = List.filled(capacity, u32(0))
  cells[..@size].copy_from(@cells[..@size])
  derivatives[..@size].copy_from(@derivatives[..@size])
  @cells = cells
  @derivatives = derivatives
  @index.reserve(@size, capacity)
  @stale = 0
}

pub fn Space.widen(edit self, room: Size) {
  require @room <= room <= @cells.size, room <= 1 << 30

  end = min(room, @stale)
  if @room < end {
    @derivatives[@room..end].fill(0)
    @index.free_slots(@room, end)
  }

  @room = room
}

pub fn Space.into_cells(take self) -> List<Cell> {
  Space { cells, size, .. } = take self
  var used = cells
  used.truncate(size)
  used
}

// Takes the live cells of `from`, as `collector.collect` says, and leaves that empty. Neither space
// has any free cells afterward.
pub fn Space.collect(edit self, edit from: Space, edit inputs: [Address], edit roots: [Address]) {
  require @size == 0
  claim @size <= old from.size and @room == @size and from.size == 0

  // Each root has the expression that it had, to any depth.
  claim @has_same_expressions(roots, old from, old roots)
    and @has_same_expressions(inputs, old from, old inputs)

  // Two roots are one cell exactly if they were.
  claim meaning.are_shared_alike(roots, old roots)

  spec before = from.cells[..from.size]
  @reserve(from.size)
  copies = collector.collect(
    edit from.cells[..from.size],
    from.derivatives[..from.size],
    edit @cells[..from.size],
    edit @derivatives[..from.size],
    edit inputs,
    edit roots,
  )

  prove every at in 0..copies.count {
    every depth: Int {
      expression(@cells[..copies.count], u32(at), depth)
        == expression(before, copies.origins[at], depth)
    }
  } by {
    meaning.copy_has_same_expression(@cells[..copies.count], before, copies.origins, u32(at), depth)
  }

  // Two equal copies would have had equal originals.
  proof meaning.copies_are_distinct(@cells[..copies.count], before, copies.origins)

  from.stale = max(from.stale, from.size)
  (from.size, from.room, from.first_young, from.differentiated) = (0, 0, 0, 0)
  from.index.rebuild([])

  // The index goes by addresses, so it has to be built again.
  @index.rebuild(@cells[..copies.count])
  (@size, @room, @first_young) = (copies.count, copies.count, copies.count)
}

pub spec fn Space.used(self) -> [Cell] { @cells[..@size] }

pub spec fn Space.has_same_expressions(
  self,
  roots: [Address],
  before: Space,
  old_roots: [Address],
) -> Bool {
  roots.size == old_roots.size and every at, root in roots {
    root < @size and every depth: Int {
      expression(@used(), root, depth) == expression(before.used(), old_roots[at], depth)
    }
  }
}
