// Works out a result for each cell of an expression in the heap, from those of the cells that it
// links to, and remembers it for later expressions that share the cell.
//
// It neither allocates a cell nor keeps one alive, so it never changes what fits in a heap.
import ./cell { Address, Cell }
import ./heap { Handle, Heap }

pub type CellCache<T: Copy + Owned> {
  needs_digits: Bool,  // Otherwise the cells of a long number's digits get no results.

  // A collection empties this. Filling it again takes time in proportion to the live cells.
  by_address: List<T?> = [],
  collections: Int = 0,
}

pub fn CellCache.new(needs_digits: Bool) -> CellCache<T> { CellCache { needs_digits } }

// Returns the root's result. Each cell under it that has none yet is passed to `work_out`, left
// first and after its links, along with the space's cells and the results so far.
pub fn CellCache.result_for(
  edit self,
  heap: Heap,
  root: Handle,
  work_out: fn(Cell, [Cell], CellCache<T>) -> T,
) -> T {
  if replace(edit @collections, heap.collections()) != heap.collections() { @by_address.clear() }
  if @has(heap.identity(root)) { return @at(heap.identity(root)) }

  heap.inspect(root, (cells, _) => {
    var path: List<Address> = [heap.identity(root)]
    while path.last() is some(address) {
      if @missing_link(cells[address]) is some(link) {
        path.push(link)
      } else {
        result = work_out(cells[address], cells, self)
        @by_address.grow_to(address + 1, none)
        @by_address[address] = result
        path.pop()
      }
    }

    @at(heap.identity(root))
  })
}

// The result for a link of the cell that's being worked out.
pub fn CellCache.at(self, link: Address) -> T {
  @by_address[link] else panic("a cell's links are done before it")
}

inline fn CellCache.missing_link(self, part: Cell) -> Address? {
  if part.is_number() and not @needs_digits { return none }
  part.first_link_where(link => not @has(link))
}

fn CellCache.has(self, address: Address) -> Bool {
  address < @by_address.size and @by_address[address] is not none
}
