// The heap that holds the expressions, and its shadow stack.
//
// Other modules never see an address. They get a Handle, which is a slot of the shadow stack, so
// they can't forget to register a cell that they hold.
import ./cell { Address, Cell, Tag }
import ./cell_index { CellIndex }

// A handle is good until `release` or `keep_only` drops its slot.
pub type Handle = distinct Int

// The most cells that a space may hold. The index needs twice as many slots, with 32-bit numbers.
pub type Limit = Int where 1 <= it <= 1 << 30

pub data HeapFull { limit: Limit }

pub type Heap { cells: List<Cell> = [], index: CellIndex, stack: List<Address> = [], limit: Limit }

pub fn Heap.new(limit: Limit) -> Heap { Heap { index: CellIndex(limit), limit } }

// Allocating

pub fn Heap.leaf(edit self, tag: Tag) -> Handle {
  require tag.links == 0

  @allocate(Cell { tag })
}

pub fn Heap.unary(edit self, tag: Tag, left: Handle, word: u32) -> Handle {
  require tag.links == 1

  @allocate(Cell { tag, left: @address(left), right: word })
}

pub fn Heap.binary(edit self, tag: Tag, left: Handle, right: Handle) -> Handle {
  require tag.links == 2

  @allocate(Cell { tag, left: @address(left), right: @address(right) })
}

// Returns the equal cell if there already is one.
fn Heap.allocate(edit self, cell: Cell) -> Handle {
  if @index.find(@cells, cell) is some(address) { return @hold(address) }
  if @cells.size == @limit { fail HeapFull { limit: @limit } }

  address = u32(@cells.size)
  @cells.push(cell)
  @index.add(cell, address)
  @hold(address)
}

// Reading

fn Heap.address(self, handle: Handle) -> Address { @stack[Int(handle)] }
fn Heap.cell(self, handle: Handle) -> Cell { @cells[@address(handle)] }

pub fn Heap.tag(self, handle: Handle) -> Tag { @cell(handle).tag }

pub fn Heap.left(edit self, handle: Handle) -> Handle {
  require @tag(handle).links >= 1

  @hold(@cell(handle).left)
}

pub fn Heap.right(edit self, handle: Handle) -> Handle {
  require @tag(handle).links == 2

  @hold(@cell(handle).right)
}

// The data in a cell that has one link.
pub fn Heap.word(self, handle: Handle) -> u32 {
  require @tag(handle).links == 1

  @cell(handle).right
}

// No two cells are equal, so this compares whole expressions.
pub fn Heap.is_same(self, a: Handle, b: Handle) -> Bool { @address(a) == @address(b) }

// Copies out the cells that `root` reaches, each one once and after those that it links to. The
// links are positions in the result, so it doesn't depend on where the cells are in the heap.
pub fn Heap.snapshot(self, root: Handle) -> List<Cell> {
  unseen = u32.max_value()
  var listed = List<Cell>(), positions = List.filled(@cells.size, unseen)
  var path: List<Address> = [@address(root)]
  while path.last() is some(address) {
    cell = @cells[address]
    if cell.tag.links >= 1 and positions[cell.left] == unseen {
      path.push(cell.left)
    } else if cell.tag.links == 2 and positions[cell.right] == unseen {
      path.push(cell.right)
    } else {
      positions[address] = u32(listed.size)
      listed.push(cell.relinked(link => positions[link]))
      path.pop()
    }
  }

  listed
}

// The shadow stack

fn Heap.hold(edit self, address: Address) -> Handle {
  @stack.push(address)
  Handle(@stack.size - 1)
}

// Returns the slot that the next handle will get, to pass to `release` or `keep_only` later.
pub fn Heap.mark(self) -> Handle { Handle(@stack.size) }

// Drops `first` and every later handle.
pub fn Heap.release(edit self, first: Handle) {
  require first <= @mark()

  @stack.truncate(Int(first))
}

// Drops `first` and every later handle, and returns a new one for the cell that `kept` had.
pub fn Heap.keep_only(edit self, kept: Handle, first: Handle) -> Handle {
  address = @address(kept)
  @release(first)
  @hold(address)
}
