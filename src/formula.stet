// A finished expression, taken out of the heap for printing or evaluating.
import ./cell { Cell, Tag }
import ./fraction { Fraction }
import ./heap { Handle, Heap }
import ./numbers

pub type Function =
  | sin
  | cos
  | tan
  | asin
  | acos
  | atan
  | sinh
  | cosh
  | tanh
  | exp
  | ln
  | abs
  | sign

// A position in a Formula's cells.
pub type Id = u32

// Each cell comes after those that it links to, so one loop can work through a formula of any
// depth. There may be debris among them, which the root doesn't reach.
pub data Formula { cells: List<Cell>, root: Id }

// Copies an expression, and leaves the heap as it is. The result has no debris.
pub fn read(heap: Heap, root: Handle) -> Formula { of_snapshot(heap.snapshot(root)) }

// This is quicker than `read`, but the heap can't be used afterward.
pub fn take_from(edit heap: Heap, root: Handle) -> Formula { of_snapshot(heap.surrender(root)) }

fn of_snapshot(take cells: List<Cell>) -> Formula {
  root = u32(cells.size - 1)
  Formula { cells, root }
}

// Without its debris, a formula's cells are in an order that depends on nothing but its expression.
pub fn Formula.without_debris(self) -> Formula { of_snapshot(cell.reached(@cells, @root)) }

// For each cell, the last that has it as an operand, or 0 if none does. The root's is past the end.
// With `skips_debris`, a cell that the root doesn't reach uses nothing, so all debris gets 0.
pub fn Formula.last_users(self, skips_debris: Bool) -> List<Id> {
  var users = List.filled(@cells.size, u32(0))
  users[@root] = u32(@cells.size)
  for id, cell in reverse @cells {
    if skips_debris and users[id] == 0 { continue }
    cell.for_each_operand(operand => { users[operand] = max(users[operand], u32(id)) })
  }

  users
}

// In a heap they already are, but not after `add`.
pub fn Formula.with_equal_cells_merged(self) -> Formula {
  var cells = List<Cell>(), ids = Map<u64, Id>(), moved = List<Id>()
  for cell in @cells {
    relinked = cell.relinked(link => moved[link])
    id = ids.get_or_insert(relinked.word, u32(cells.size))
    if id == cells.size { cells.push(relinked) }
    moved.push(id)
  }

  Formula { cells, root: moved[@root] }
}

pub fn Formula.add(edit self, tag: Tag, left: u32 = 0, right: u32 = 0) -> Id {
  @cells.push(Cell(tag, left, right))
  u32(@cells.size - 1)
}

pub fn Formula.add_number(edit self, value: Fraction) -> Id { numbers.append(edit @cells, value) }

pub inline fn Formula.number(self, id: Id) -> Fraction? {
  if @cells[id].is_number() { numbers.decode(@cells, @cells[id]) } else { none }
}

pub inline fn Formula.function(self, call: Id) -> Function { Function.all[@cells[call].right()] }
