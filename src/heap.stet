// The two-space heap that holds the expressions, and its shadow stack.
//
// Any allocation may move every cell, so other modules never see an address. They get a Handle,
// which is a slot of the shadow stack, and so they can't forget to register a cell that they hold.
import ./cell { Address, Cell, Tag, nowhere }
import ./cell_index { CellIndex }
import ./collector

// A handle is good until `release` or `keep_only` drops its slot.
pub type Handle = distinct Int

// The most cells that a space may hold. The index needs twice as many slots, with 32-bit numbers.
pub type Limit = Int where 1 <= it <= 1 << 30

pub data HeapFull { limit: Limit }

// After a collection, a space has room for this many times its live cells, within the limit.
// So the index that each collection rebuilds is in proportion to the live cells too.
const growth = 4
const min_room = 1024

pub data Statistics {
  allocated: Int = 0,
  differentiated: Int = 0,
  collections: Int = 0,
  copied: Int = 0,
  most_live: Int = 0,  // The most cells that any collection kept.
}

pub type Heap {
  cells: List<Cell> = [],  // The space that's in use.
  spare: List<Cell> = [],  // The other space, which holds nothing between collections.
  room: Size,              // The space is full when it has this many cells.
  index: CellIndex,
  stack: List<Address> = [],
  pinned: List<Address> = [],  // More roots: the derivatives that this pass has worked out.
  limit: Limit,
  collects_always: Bool,
  pub readonly statistics: Statistics = Statistics {},
}

pub fn Heap.new(limit: Limit, collects_always: Bool = false) -> Heap {
  room = room_for(0, limit)
  Heap { room, index: CellIndex(room), limit, collects_always }
}

fn room_for(live: Size, limit: Limit) -> Size {
  // A space is only left full if the live cells take all that the limit allows.
  claim result <= limit and (result > live) == (live < limit)
  claim result <= max(4 * live, 1024)

  min(max(growth * live, min_room), limit)
}

// Allocating

pub fn Heap.leaf(edit self, tag: Tag) -> Handle {
  require tag.links == 0

  @allocate(Cell { tag })
}

pub fn Heap.unary(edit self, tag: Tag, left: Handle, word: u32) -> Handle {
  require tag.links == 1

  @allocate(Cell { tag, left: @address(left), right: word })
}

pub fn Heap.binary(edit self, tag: Tag, left: Handle, right: Handle) -> Handle {
  require tag.links == 2

  @allocate(Cell { tag, left: @address(left), right: @address(right) })
}

// Returns the equal cell if there already is one.
fn Heap.allocate(edit self, wanted: Cell) -> Handle {
  var cell = wanted
  if @collects_always { cell = @collect(cell) }
  if @index.find(@cells, cell) is some(address) { return @hold(address) }
  if @cells.size == @room {
    cell = @collect(cell)
    if @cells.size == @room { fail HeapFull { limit: @limit } }
  }

  address = u32(@cells.size)
  @cells.push(cell)
  @index.add(cell, address)
  @statistics.allocated += 1
  @hold(address)
}

// Collecting

// Moves the live cells to the other space. `pending` is the cell that's waiting to be allocated,
// which is returned with its links brought up to date.
fn Heap.collect(edit self, pending: Cell) -> Cell {
  swap(edit @cells, edit @spare)
  for edit root in @stack { root = collector.forward(edit @spare, edit @cells, root) }
  for edit root in @pinned { root = collector.forward(edit @spare, edit @cells, root) }
  relinked = pending.relinked(link => collector.forward(edit @spare, edit @cells, link))
  collector.scan(edit @spare, edit @cells)
  collector.update_weak_links(@spare, edit @cells)
  @spare.clear()

  // The index hashes addresses, so it has to be built again.
  @room = room_for(@cells.size, @limit)
  @index.reset(@room)
  for address, cell in @cells { @index.add(cell, u32(address)) }

  @statistics.collections += 1
  @statistics.copied += @cells.size
  @statistics.most_live = max(@statistics.most_live, @cells.size)
  relinked
}

// Reading

fn Heap.address(self, handle: Handle) -> Address { @stack[Int(handle)] }
fn Heap.cell(self, handle: Handle) -> Cell { @cells[@address(handle)] }

pub fn Heap.tag(self, handle: Handle) -> Tag { @cell(handle).tag }

pub fn Heap.left_tag(self, handle: Handle) -> Tag {
  require @tag(handle).links >= 1

  @cells[@cell(handle).left].tag
}

pub fn Heap.right_tag(self, handle: Handle) -> Tag {
  require @tag(handle).links == 2

  @cells[@cell(handle).right].tag
}

pub fn Heap.left(edit self, handle: Handle) -> Handle {
  require @tag(handle).links >= 1

  @hold(@cell(handle).left)
}

pub fn Heap.right(edit self, handle: Handle) -> Handle {
  require @tag(handle).links == 2

  @hold(@cell(handle).right)
}

// The data in a cell that has one link.
pub fn Heap.word(self, handle: Handle) -> u32 {
  require @tag(handle).links == 1

  @cell(handle).right
}

// Lets `reader` follow links from a cell by itself. Nothing can move until it returns.
pub fn Heap.inspect<T>(self, handle: Handle, reader: fn([Cell], Cell) -> T) -> T {
  reader(@cells, @cell(handle))
}

// No two cells are equal, so this compares whole expressions.
pub fn Heap.is_same(self, a: Handle, b: Handle) -> Bool { @address(a) == @address(b) }

// Copies out the cells that `root` reaches, each one once and after those that it links to. The
// links are positions in the result, so it doesn't depend on where the cells are in the heap.
pub fn Heap.snapshot(self, root: Handle) -> List<Cell> {
  var listed = List<Cell>(), positions = List.filled(@cells.size, nowhere)
  var path: List<Address> = [@address(root)]
  while path.last() is some(address) {
    cell = @cells[address]
    if cell.tag.links >= 1 and positions[cell.left] == nowhere {
      path.push(cell.left)
    } else if cell.tag.links == 2 and positions[cell.right] == nowhere {
      path.push(cell.right)
    } else {
      positions[address] = u32(listed.size)
      listed.push(Cell { ..cell.relinked(link => positions[link]), derivative: nowhere })
      path.pop()
    }
  }

  listed
}

// Remembering derivatives

pub fn Heap.has_derivative(self, handle: Handle) -> Bool { @cell(handle).derivative != nowhere }

pub fn Heap.derivative(edit self, handle: Handle) -> Handle {
  require @has_derivative(handle)

  @hold(@cell(handle).derivative)
}

// This is remembered at least until `end_pass`, and then for as long as both cells are alive.
pub fn Heap.set_derivative(edit self, handle: Handle, derivative: Handle) {
  require not @has_derivative(handle)

  @cells[@address(handle)].derivative = @address(derivative)
  @pinned.push(@address(derivative))
  @statistics.differentiated += 1
}

pub fn Heap.end_pass(edit self) { @pinned.clear() }

// The shadow stack

fn Heap.hold(edit self, address: Address) -> Handle {
  @stack.push(address)
  Handle(@stack.size - 1)
}

// Returns a second handle for the same cell, which can be released without the first.
pub fn Heap.hold_again(edit self, handle: Handle) -> Handle { @hold(@address(handle)) }

// Returns the slot that the next handle will get, to pass to `release` or `keep_only` later.
pub fn Heap.mark(self) -> Handle { Handle(@stack.size) }

// Drops `first` and every later handle.
pub fn Heap.release(edit self, first: Handle) {
  require first <= @mark()

  @stack.truncate(Int(first))
}

// Drops `first` and every later handle, and returns a new one for the cell that `kept` had.
pub fn Heap.keep_only(edit self, kept: Handle, first: Handle) -> Handle {
  address = @address(kept)
  @release(first)
  @hold(address)
}
