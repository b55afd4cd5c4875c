// The two-space heap that holds the expressions, and its shadow stack.
//
// Any allocation may move every cell, so code that allocates never follows an address. It gets a
// Handle, which is a slot of the shadow stack, and so it can't forget to register a cell that it
// holds. Code that only reads may follow addresses inside `inspect`, and may keep one until the
// next collection. The loops that add cells by address (walk, runs and shortcuts) never collect,
// and stop when the space is full.
import ./cell { Address, Cell, Tag }
import ./meaning
import ./memory
import ./shortcuts
import ./space { Space }
import ./walk { Walk }

// A handle is good until `release` or `keep_only` drops its slot.
pub type Handle = distinct Int

// The most cells that a space may hold. A link has 30 bits.
pub type Limit = Int where 1 <= it <= 1 << 30

pub data HeapFull { limit: Limit }

// After a collection, a space has room for this many times its live cells, within the limit.
// So the index that each collection rebuilds is in proportion to the live cells too.
const growth = 4
const min_room = 1024

pub data Statistics {
  allocated: Int = 0,
  differentiated: Int = 0,
  digits_stored: Int = 0,  // Whether or not they were new cells.
  collections: Int = 0,
  copied: Int = 0,
  most_live: Int = 0,  // The most cells that any collection kept.
}

// Which derivatives are remembered depends on when collections happened, and whether a problem fits
// mustn't. So a pass only reuses those of earlier passes while the heap has cells to spare.
type Pass =
  | reusing
  | frugal  // It begins with no derivatives, and keeps only those that it still needs if it has to.
  | leap    // It begins with no derivatives, and keeps them all.

pub type Heap {
  space: Space = Space(),  // The space that's in use.
  spare: Space = Space(),  // The other space, which holds nothing between collections.
  stack: List<Address> = [],

  pass: Pass = :reusing,
  inputs: List<Address> = [],  // What this pass has been asked to differentiate.
  walk: Walk = Walk(),
  is_walk_stale: Bool = false,  // It has a new root, or a collection has moved its cells.
  rule_cells: Int = 0,          // How many cells the latest rule has asked for.
  most_rule_cells: Int = 0,
  digits_stored: Int = 0,  // Since the last collection.
  pub readonly limit: Limit,
  collects_always: Bool,
  max_free: Limit?,  // If collections are forced, each leaves room for only this many more cells.
  counts: Statistics = Statistics {},  // This leaves out what the space itself counts.
}
  // No space ever holds more than the limit.
  claim @space.room <= @limit and @spare.room <= @limit and @spare.size == 0

// With `collects_always`, the loops that work by address only ever get to add one cell. With
// `collects_every`, they add up to that many before a collection cuts them off.
pub fn Heap.new(
  limit: Limit,
  collects_always: Bool = false,
  collects_every: Limit? = none,
) -> Heap {
  var heap = Heap {
    limit,
    collects_always,
    max_free: if collects_always { 1 } else { collects_every },
  }

  room = room_for(0, limit, heap.max_free)
  heap.space.reserve(room)
  heap.space.widen(room)
  heap
}

pub fn Heap.statistics(self) -> Statistics {
  Statistics {
    ..@counts,
    allocated: @counts.allocated + @space.size,
    differentiated: @counts.differentiated + @space.differentiated,
    digits_stored: @counts.digits_stored + @digits_stored,
  }
}

fn room_for(live: Size, limit: Limit, max_free: Limit?) -> Size {
  // A space is only left full if the live cells take all that the limit allows.
  claim result <= limit and (result > live) == (live < limit)
  claim result <= max(4 * live, 1024)

  room = min(max(growth * live, min_room), limit)
  if max_free is some(free) { min(room, live + free) } else { room }
}

// Allocating

pub fn Heap.leaf(edit self, cell: Cell) -> Handle {
  require not cell.has_one_link() and not cell.has_two_links()

  @allocate(cell.tag(), cell.left(), cell.right())
}

pub inline fn Heap.unary(edit self, tag: Tag, left: Handle, word: u32) -> Handle {
  require tag.links == 1

  @digits_stored += Int(tag is :digit)
  @allocate(tag, @address(left), word)
}

pub inline fn Heap.binary(edit self, tag: Tag, left: Handle, right: Handle) -> Handle {
  require tag is :fraction | :sum | :scaled | :product | :power

  @allocate(tag, @address(left), @address(right))
}

// Returns the equal cell if there already is one.
inline fn Heap.allocate(edit self, tag: Tag, left: u32, right: u32) -> Handle {
  @rule_cells += 1
  if @space.free_cells() <= 0 or @collects_always {
    return @collect_and_allocate(Cell(tag, left, right))
  }

  @hold(@space.find_or_add(tag, left, right))
}

fn Heap.collect_and_allocate(edit self, wanted: Cell) -> Handle {
  // The heap is only called full if a collection has just left it full.
  claim if fails {
    @space.size == @limit and @counts.collections > old @counts.collections
  }

  var pending = wanted
  if @collects_always { pending = @collect(pending) }
  if @space.find(pending) is some(address) { return @hold(address) }
  if @space.free_cells() == 0 and not @grow_without_collecting() { pending = @collect(pending) }
  if @space.free_cells() == 0 and @pass is :frugal {
    @space.forget_used_derivatives(@inputs[0])
    pending = @collect(pending)
  }

  if @space.free_cells() == 0 { fail HeapFull { limit: @limit } }

  @hold(@space.find_or_add(pending.tag(), pending.left(), pending.payload()))
}

// Returns p*a + q*b, for numbers p and q, unless that needs simplifying or more room.
pub inline fn Heap.quick_sum(edit self, p: Handle, a: Handle, q: Handle, b: Handle) -> Handle? {
  if @collects_always { @move_live_cells() }

  first = try shortcuts.multiply_by_number(edit @space, @address(p), @address(a))
  second = try shortcuts.multiply_by_number(edit @space, @address(q), @address(b))
  @hold(try shortcuts.add(edit @space, first, second))
}

// Replaces `total` with term + total, up to `count` times, and returns how many times it did. It
// only does what needs neither a search nor a collection.
pub fn Heap.pile_sums(edit self, term: Handle, total: Handle, count: Size) -> Size {
  if not @space.is_newest(@address(total)) { return 0 }

  added = min(count, @space.free_cells())
  @space.pile_sums(@address(term), added)
  @stack[Int(total)] = u32(@space.size - 1)
  added
}

// In a leap, a collection would find nearly every cell alive, so the space just grows instead, up
// to the limit.
fn Heap.grow_without_collecting(edit self) -> Bool {
  // Arithmetic on long numbers leaves debris even so.
  if @pass is not :leap or @max_free is not none or 2 * @digits_stored > @space.size {
    return false
  }

  // It's quicker to reserve memory for millions of cells than to keep moving them.
  room = min(2 * @space.room, @limit)
  @space.reserve(if room < memory.long { room } else { max(room, min(4_000_000, @limit)) })
  @space.widen(room)
  @space.free_cells() > 0
}

// Collecting

// `pending` is the cell that's waiting to be allocated. It's returned with its links up to date.
fn Heap.collect(edit self, pending: Cell) -> Cell {
  claim @space.has_same_expressions(@stack, old @space, old @stack)
  claim result.tag() == pending.tag() and match pending.tag().links {
    0 => result == pending
    1 => result.payload() == pending.payload()
      and @space.has_same_expressions([result.left()], old @space, [pending.left()])
    else => @space.has_same_expressions([result.left(), result.right()], old @space, [
      pending.left(),
      pending.right(),
    ])
  }

  first = @stack.size
  held = pending.relinked(link => u32(Int(@hold(link)) - first))
  @move_live_cells()
  relinked = held.relinked(slot => @stack[first + slot])
  @stack.truncate(first)
  relinked
}

fn Heap.move_live_cells(edit self) {
  // Collection never changes an expression, and a shared cell stays shared.
  claim @space.has_same_expressions(@stack, old @space, old @stack)
  claim @space.has_same_expressions(@inputs, old @space, old @inputs)
  claim meaning.are_shared_alike(@stack, old @stack)

  // The room that it leaves follows the live cells, and isn't 0 unless they take the whole limit.
  claim @space.room <= max(4 * @space.size, 1024)
  claim (@space.free_cells() == 0) == (@space.size == @limit)
  claim @limit == old @limit and @counts.collections == old @counts.collections + 1

  before = @space.size
  @counts.differentiated += @space.differentiated
  swap(edit @space, edit @spare)
  @space.collect(edit @spare, edit @inputs, edit @stack)

  live = @space.size
  room = room_for(live, @limit, @max_free)
  @space.reserve(room)
  @space.widen(room)
  @is_walk_stale = true
  @counts.digits_stored += replace(edit @digits_stored, 0)

  @counts.allocated += before - live
  @counts.collections += 1
  @counts.copied += live
  @counts.most_live = max(@counts.most_live, live)
}

// Reading

inline fn Heap.address(self, handle: Handle) -> Address { @stack[Int(handle)] }

// The links in the result are addresses, so follow them with `left` and `right`.
pub inline fn Heap.cell(self, handle: Handle) -> Cell { @space.cells[@address(handle)] }

pub inline fn Heap.left_cell(self, handle: Handle) -> Cell { @space.cells[@left_link(handle)] }
pub inline fn Heap.right_cell(self, handle: Handle) -> Cell { @space.cells[@right_link(handle)] }
pub inline fn Heap.left(edit self, handle: Handle) -> Handle { @hold(@left_link(handle)) }
pub inline fn Heap.right(edit self, handle: Handle) -> Handle { @hold(@right_link(handle)) }

inline fn Heap.left_link(self, handle: Handle) -> Address {
  require @cell(handle).has_two_links() or @cell(handle).has_one_link()

  @cell(handle).left()
}

inline fn Heap.right_link(self, handle: Handle) -> Address {
  require @cell(handle).has_two_links()

  @cell(handle).right()
}

// Lets `reader` follow links from a cell by itself. Nothing can move until it returns.
pub fn Heap.inspect<T>(self, handle: Handle, reader: fn([Cell], Cell) -> T) -> T {
  reader(@space.cells, @cell(handle))
}

// No two cells are equal, so this compares whole expressions.
pub fn Heap.is_same(self, a: Handle, b: Handle) -> Bool { @address(a) == @address(b) }

// A number that no other cell has, until `collections` changes.
pub fn Heap.identity(self, handle: Handle) -> u32 { @address(handle) }

pub fn Heap.collections(self) -> Int { @counts.collections }

// Copies out the cells that `root` reaches, as `cell.reached` does.
pub fn Heap.snapshot(self, root: Handle) -> List<Cell> {
  cell.reached(@space.cells[..@space.size], @address(root))
}

// Returns cells that end with `root`, in which each comes after those that it links to. There may
// be debris among them. This leaves the heap with nothing but its statistics.
pub fn Heap.surrender(edit self, root: Handle) -> List<Cell> {
  address = @address(root)
  @counts = @statistics()
  @spare = Space()
  @stack.clear()
  var cells = replace(edit @space, Space()).into_cells()

  // Cells are allocated after their links, but they aren't collected in that order.
  if @counts.collections > 0 { return cell.reached(cells, address) }
  cells.truncate(address + 1)
  cells
}

// Remembering derivatives

pub inline fn Heap.has_derivative(self, handle: Handle) -> Bool {
  @space.derivative(@address(handle)) is not none
}

pub inline fn Heap.derivative(edit self, handle: Handle) -> Handle {
  @hold(@space.derivative(@address(handle)) else panic("its derivative was worked out"))
}

pub fn Heap.set_derivative(edit self, handle: Handle, derivative: Handle) {
  require not @has_derivative(handle)

  @space.remember(@address(handle), @address(derivative))
  @most_rule_cells = max(@most_rule_cells, @rule_cells)
}

pub fn Heap.count_as_differentiated(edit self, count: Size) { @counts.differentiated += count }

// Until `end_pass`, the cells under `root` stay alive, and so do their derivatives.
pub inline fn Heap.start_walk(edit self, root: Handle) {
  @inputs.push(@address(root))
  @is_walk_stale = true
}

// Differentiates the sums and products under `root`, and stops at each other cell once its operands
// are done. The caller has to set that one's derivative. Returns none once the root has one.
pub fn Heap.next_to_differentiate(edit self, root: Handle) -> Handle? {
  if @collects_always { @move_live_cells() }
  if replace(edit @is_walk_stale, false) { @walk.start_at(@address(root)) }
  @rule_cells = 0
  @hold(try @walk.advance(edit @space))
}

pub fn Heap.begin_frugal_pass(edit self) {
  @space.forget_derivatives()
  @pass = :frugal
}

pub fn Heap.begin_leap(edit self) {
  @space.forget_derivatives()
  @pass = :leap
}

// Call this when a reusing pass is done, to ask whether a frugal one would have fit too. The space
// has the derivative of each of the input's cells, so that could only need one rule's cells
// besides.
pub inline fn Heap.has_cells_to_spare(edit self) -> Bool {
  if @space.size + @most_rule_cells > @limit { @move_live_cells() }
  @space.size + @most_rule_cells <= @limit
}

pub inline fn Heap.end_pass(edit self) {
  // It may have left a cell with a derivative, but its operands with none.
  if @pass is :frugal { @space.forget_derivatives() }
  @inputs.clear()
  @pass = :reusing
}

// The shadow stack

inline fn Heap.hold(edit self, address: Address) -> Handle {
  @stack.push(address)
  Handle(@stack.size - 1)
}

// Returns a second handle for the same cell, which can be released without the first.
pub fn Heap.hold_again(edit self, handle: Handle) -> Handle { @hold(@address(handle)) }

// Returns the slot that the next handle will get, to pass to `release` or `keep_only` later.
pub fn Heap.mark(self) -> Handle { Handle(@stack.size) }

// The handle that was made `count` after `first`.
pub inline fn Heap.after(self, first: Handle, count: Size) -> Handle { Handle(Int(first) + count) }

// Drops the handles from `first` up to `end`. The cells of later ones move down to those slots.
pub fn Heap.release_between(edit self, first: Handle, end: Handle) {
  @stack.remove_range(Int(first), Int(end))
}

// Drops `first` and every later handle.
pub fn Heap.release(edit self, first: Handle) {
  require first <= @mark()

  @stack.truncate(Int(first))
}

// Drops `first` and every later handle, and returns a new one for the cell that `kept` had.
pub fn Heap.keep_only(edit self, kept: Handle, first: Handle) -> Handle {
  address = @address(kept)
  @release(first)
  @hold(address)
}
