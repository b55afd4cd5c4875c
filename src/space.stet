// One of the heap's two spaces. It works with addresses, and never collects, so an address that's
// taken from it is only good until the heap next allocates.
import ./cell { Address, Cell }
import ./cell_index { CellIndex }

// The lists are longer than `room`. The rest of them costs no memory until it's written to.
pub type Space {
  pub readonly cells: List<Cell> = [],
  pub readonly size: Size = 0,  // How many cells are in use.
  pub readonly room: Size = 0,  // The space is full when it has this many.
  derivatives: List<u32> = [],  // For each cell, its derivative's address plus 1, or 0.
  index: CellIndex = CellIndex(),
  stale: Size = 0,  // Up to here, `derivatives` and `index` may have leftovers from earlier use.
}

pub fn Space.new() -> Space { Space {} }

pub inline fn Space.free_cells(self) -> Int { @room - @size }

// Returns the equal cell if there already is one.
pub inline fn Space.find_or_add(edit self, wanted: Cell) -> Address {
  require @size < @room

  address = @index.find_or_add(@cells[..@size], wanted, u32(@size))
  if address == @size {
    @cells[@size] = wanted
    @size += 1
  }

  address
}

// Adds sums, each of `left` and the cell before it. The last cell has to have been added since the
// space was reopened. Then nothing links to it, so these are all new, and need no entry in the
// index.
pub fn Space.pile_sums(edit self, left: Address, count: Size) {
  require left < @size <= @room - count

  (first, step) = (Cell(:sum, left, u32(@size - 1)).word, Cell(:small, 0, 1).word)
  var word = first
  for edit cell in @cells[@size..@size + count] {
    cell = Cell { word }
    word += step
  }

  @size += count
}

pub fn Space.find(self, wanted: Cell) -> Address? { @index.find(@cells[..@size], wanted) }

pub inline fn Space.derivative(self, address: Address) -> Address? {
  entry = @derivatives[address]
  if entry == 0 { none } else { entry - 1 }
}

pub inline fn Space.set_derivative(edit self, address: Address, derivative: Address?) {
  @derivatives[address] = if derivative is some(known) { known + 1 } else { 0 }
}

// Lengthens the lists to `capacity`, if they're shorter than `needed`.
pub fn Space.reserve(edit self, needed: Size, capacity: Size) {
  require needed <= capacity

  if needed <= @cells.size { return }
  var cells = List.filled(capacity, Cell { word: 0 }), derivatives = List.filled(capacity, u32(0))
  cells[..@size].copy_from(@cells[..@size])
  derivatives[..@size].copy_from(@derivatives[..@size])
  @cells = cells
  @derivatives = derivatives
  @index.reserve(min(@size, @room), capacity)
  @stale = 0
}

pub fn Space.widen(edit self, room: Size) {
  require max(@room, @size) <= room <= @cells.size

  end = min(room, @stale)
  if max(@room, @size) < end { @derivatives[max(@room, @size)..end].fill(0) }
  if @room < end { @index.free_slots(@room, end) }
  @room = room
}

pub fn Space.into_cells(take self) -> List<Cell> {
  @cells.truncate(@size)
  take @cells
}

// For the collector

// Drops every cell, and leaves no room. Cells can then be copied in, before `reopen`.
pub fn Space.empty(edit self) {
  @stale = max(@stale, @size)
  @size = 0
  @room = 0
  @index.reset()
}

pub inline fn Space.copy_in(edit self, cell: Cell, derivative: Address?) -> Address {
  @cells[@size] = cell
  @set_derivative(u32(@size), derivative)
  @size += 1
  u32(@size - 1)
}

pub inline fn Space.overwrite(edit self, address: Address, cell: Cell) { @cells[address] = cell }

// The index goes by addresses, so it has to be built again.
pub fn Space.reopen(edit self, room: Size) {
  @widen(room)
  cells = @cells[..@size]
  for address, cell in cells { _ = @index.find_or_add(cells, cell, u32(address)) }
}
