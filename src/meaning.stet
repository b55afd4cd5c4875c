// What claims mean by a cell's expression, by a copy of it, and by its being alive. None of this
// runs.
import ./cell { Address, Cell, Tag }

// An expression written out in full, with no addresses. `cut` stands for what's below some depth.
pub spec type Expression =
  | cut
  | leaf(Cell)
  | unary(Tag, Expression, u32)
  | binary(Tag, Expression, Expression)

pub spec fn expression(cells: [Cell], address: Address, depth: Int) -> Expression {
  if depth <= 0 or address >= cells.size { return :cut }

  top = cells[address]
  match top.tag().links {
    0 => :leaf(top)
    1 => :unary(top.tag(), expression(cells, top.left(), depth - 1), top.payload())
    else => :binary(
      top.tag(),
      expression(cells, top.left(), depth - 1),
      expression(cells, top.right(), depth - 1),
    )
  }
}

pub spec fn are_distinct<T: Exact>(items: [T]) -> Bool {
  every j in 0..items.size {
    every i in 0..j { items[i] != items[j] }
  }
}

pub spec fn are_shared_alike(roots: [Address], old_roots: [Address]) -> Bool {
  roots.size == old_roots.size and every j in 0..roots.size {
    every i in 0..j { (roots[i] == roots[j]) == (old_roots[i] == old_roots[j]) }
  }
}

// Copies. `origins` has the old address of each new cell.

spec fn is_copy(new: Cell, original: Cell, origins: [Address]) -> Bool {
  new.tag() == original.tag() and match original.tag().links {
    0 => new == original
    1 => origins.get(new.left()) == original.left() and new.payload() == original.payload()
    else =>
      origins.get(new.left()) == original.left() and origins.get(new.right()) == original.right()
  }
}

pub spec fn are_copies(new: [Cell], originals: [Cell], origins: [Address], count: Int) -> Bool {
  count <= origins.size and count <= new.size and every at in 0..count {
    origins[at] < originals.size and is_copy(new[at], originals[origins[at]], origins)
  }
}

pub spec fn stand_for(new: [Address], originals: [Address], origins: [Address]) -> Bool {
  new.size == originals.size and every at, address in new { origins.get(address) == originals[at] }
}

// For two entries in lists of derivatives.
pub spec fn is_moved(new: u32, original: u32, origins: [Address]) -> Bool {
  0 < new <= origins.size and origins[new - 1] + 1 == original
}

pub proof fn copy_has_same_expression(
  new: [Cell],
  originals: [Cell],
  origins: [Address],
  address: Address,
  depth: Int,
) {
  require new.size == origins.size,
    are_copies(new, originals, origins, new.size),
    address < new.size
  claim expression(new, address, depth) == expression(originals, origins[address], depth)
  decreases max(depth, 0)

  top = new[address]
  if depth > 0 and top.tag().links >= 1 {
    copy_has_same_expression(new, originals, origins, top.left(), depth - 1)
  }

  if depth > 0 and top.tag().links >= 2 {
    copy_has_same_expression(new, originals, origins, top.right(), depth - 1)
  }
}

pub proof fn copies_are_distinct(new: [Cell], originals: [Cell], origins: [Address]) {
  require new.size == origins.size, are_copies(new, originals, origins, new.size)
  require are_distinct(originals), are_distinct(origins)
  claim are_distinct(new)
}

// Being alive

// The old space and its roots, as a collection begins.
pub spec data Start {
  cells: List<Cell>,
  derivatives: List<u32>,
  inputs: List<Address>,
  roots: List<Address>,
}

spec data Steps { count: Int }

spec fn links_to(source: Cell, address: Address) -> Bool {
  source.tag().links >= 1 and source.left() == address
    or source.tag().links >= 2 and source.right() == address
}

// Links lead to it from an input if `is_input`. Otherwise they lead from a root, or from the
// derivative of a cell that an input reaches.
spec fn is_within(start: Start, address: Address, is_input: Bool, steps: Int) -> Bool {
  if steps <= 0 {
    return if is_input { start.inputs.has(address) } else { start.roots.has(address) }
  }

  any source: Address {
    source < start.cells.size
        and links_to(start.cells[source], address)
        and is_within(start, source, is_input, steps - 1)
      or not is_input
        and start.derivatives.get(source) == address + 1
        and is_within(start, source, true, steps - 1)
  }
}

pub spec fn is_reached(start: Start, address: Address, is_input: Bool) -> Bool {
  opaque

  any steps: Steps {
    steps.count >= 0 and is_within(start, address, is_input, steps.count)
  }
}

pub spec fn is_live(start: Start, address: Address) -> Bool {
  is_reached(start, address, true) or is_reached(start, address, false)
}

proof fn reached_in(start: Start, address: Address, is_input: Bool, steps: Steps) {
  require steps.count >= 0, is_within(start, address, is_input, steps.count)
  claim is_reached(start, address, is_input)
}

pub proof fn root_is_live(start: Start, address: Address, is_input: Bool) {
  require if is_input { start.inputs.has(address) } else { start.roots.has(address) }
  claim is_reached(start, address, is_input)
}

proof fn link_is_live(start: Start, source: Address, address: Address, is_input: Bool) {
  require source < start.cells.size,
    is_reached(start, source, is_input),
    links_to(start.cells[source], address)
  claim is_reached(start, address, is_input)

  prove every steps: Steps {
    if steps.count >= 0 and is_within(start, source, is_input, steps.count) {
      is_reached(start, address, is_input)
    }
  } by {
    reached_in(start, address, is_input, Steps { count: steps.count + 1 })
  }
}

pub proof fn links_are_live(start: Start, source: Address, is_input: Bool) {
  require source < start.cells.size, is_reached(start, source, is_input)

  spec top = start.cells[source]
  claim if top.tag().links >= 1 { is_reached(start, top.left(), is_input) }
  claim if top.tag().links >= 2 { is_reached(start, top.right(), is_input) }

  // Each link is one more step from a root.
  if top.tag().links >= 1 { link_is_live(start, source, top.left(), is_input) }
  if top.tag().links >= 2 { link_is_live(start, source, top.right(), is_input) }
}

pub proof fn derivative_is_live(start: Start, source: Address) {
  require source < start.derivatives.size,
    start.derivatives[source] > 0,
    is_reached(start, source, true)

  spec derivative = u32(start.derivatives[source] - 1)
  claim is_reached(start, derivative, false)

  prove every steps: Steps {
    if steps.count >= 0 and is_within(start, source, true, steps.count) {
      is_reached(start, derivative, false)
    }
  } by {
    reached_in(start, derivative, false, Steps { count: steps.count + 1 })
  }
}
