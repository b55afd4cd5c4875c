// Cheney's copying collection, from one space to another. It never walks the old space, and needs
// no stack, however deep an expression is.
//
// A list of derivatives has, for each cell, its derivative's address plus 1, or 0.
import ./cell { Address, Cell }
import ./meaning { Start, are_copies, is_live, stand_for }

// How many cells have been copied. For proofs, it also has the old address of each.
pub data Copies { count: Size = 0, origins: ProofOnly<List<Address>> = proof_only([]) }

// Copies the cells that `inputs` and `roots` reach to the start of `to`, and brings both up to
// date. The cells that `inputs` reach keep their derivatives alive, and the others forget theirs.
pub fn collect(
  edit from: [Cell],
  from_derivatives: [u32],
  edit to: [Cell],
  edit to_derivatives: [u32],
  edit inputs: [Address],
  edit roots: [Address],
) -> Copies {
  require from.size == from_derivatives.size, to.size == to_derivatives.size
  proved require every cell in from { not cell.is_a(:forwarded) }

  // Each new cell is a copy of an old one, and links to the copies of that one's links.
  claim result.origins.size == result.count <= to.size
  claim are_copies(to, old from, result.origins, result.count)
  claim stand_for(inputs, old inputs, result.origins)
    and stand_for(roots, old roots, result.origins)

  // No cell is copied twice, so a shared cell stays shared.
  claim meaning.are_distinct(result.origins)

  // A derivative that's remembered is the copy of the one that the cell had.
  claim every at, origin in result.origins {
    to_derivatives[at] == 0
      or meaning.is_moved(to_derivatives[at], from_derivatives[origin], result.origins)
  }

  // No dead cell is copied.
  spec start = Start {
    cells: old from,
    derivatives: from_derivatives,
    inputs: old inputs,
    roots: old roots,
  }

  claim every origin in result.origins { is_live(start, origin) }

  // The cells under the inputs come first, which is how they're told from the others.
  var copies = Copies {}
  for at, edit input in inputs {
    invariant is_under_way(start, from, to, copies, 0)
      and has_old_derivatives(start, to_derivatives, copies, 0)
    invariant stand_for(inputs[..at], start.inputs[..at], copies.origins)
      and inputs[at..] == start.inputs[at..]
    invariant all_live(start, copies, 0, true)

    proof meaning.root_is_live(start, input, true)
    input = forward(edit from, from_derivatives, edit to, edit to_derivatives, edit copies, input)
  }

  scan(
    edit from,
    from_derivatives,
    edit to,
    edit to_derivatives,
    edit copies,
    0,
    proof_only(start),
    proof_only(true),
  )

  // Then come their derivatives, the other roots, and all that those reach.
  input_cells = copies.count
  spec input_origins = copies.origins
  for at in 0..input_cells {
    invariant is_under_way(start, from, to, copies, input_cells)
      and input_origins.is_prefix_of(copies.origins)
    invariant has_old_derivatives(start, to_derivatives, copies, at)
    invariant every done in 0..at {
      to_derivatives[done] == 0
        or meaning.is_moved(
          to_derivatives[done],
          from_derivatives[input_origins[done]],
          copies.origins,
        )
    }

    invariant all_live(start, copies, input_cells, false)

    if to_derivatives[at] == 0 { continue }
    derivative = to_derivatives[at] - 1
    proof meaning.derivative_is_live(start, input_origins[at])
    moved =
      forward(edit from, from_derivatives, edit to, edit to_derivatives, edit copies, derivative)
    to_derivatives[at] = moved + 1
  }

  spec (early_origins, kept) = (copies.origins, to_derivatives[..input_cells])
  for at, edit root in roots {
    invariant is_under_way(start, from, to, copies, input_cells)
      and early_origins.is_prefix_of(copies.origins)
    invariant has_old_derivatives(start, to_derivatives, copies, input_cells)
      and to_derivatives[..input_cells] == kept
    invariant stand_for(roots[..at], start.roots[..at], copies.origins)
      and roots[at..] == start.roots[at..]
    invariant all_live(start, copies, input_cells, false)

    proof meaning.root_is_live(start, root, false)
    root = forward(edit from, from_derivatives, edit to, edit to_derivatives, edit copies, root)
  }

  scan(
    edit from,
    from_derivatives,
    edit to,
    edit to_derivatives,
    edit copies,
    input_cells,
    proof_only(start),
    proof_only(false),
  )
  to_derivatives[input_cells..copies.count].fill(0)
  copies
}

// Returns the cell's address in the new space. The first call for a cell copies it, and leaves a
// forwarding word in its place, which is what keeps a shared cell shared.
inline fn forward(
  edit from: [Cell],
  from_derivatives: [u32],
  edit to: [Cell],
  edit to_derivatives: [u32],
  edit copies: Copies,
  address: Address,
) -> Address {
  cell = from[address]
  if cell.is_a(:forwarded) { return cell.left() }

  new_address = u32(copies.count)
  to[new_address] = cell
  to_derivatives[new_address] = from_derivatives[address]
  from[address] = Cell(:forwarded, new_address)
  copies.count += 1
  copies.origins = proof_only(copies.origins + [address])
  new_address
}

// Forwards the links of the cells from `first` on, until that copies no more. The cells past
// `scanned` are the queue, and still link to the old space.
fn scan(
  edit from: [Cell],
  from_derivatives: [u32],
  edit to: [Cell],
  edit to_derivatives: [u32],
  edit copies: Copies,
  first: Size,
  start: ProofOnly<Start>,
  is_input: ProofOnly<Bool>,
) {
  proved require from_derivatives == start.derivatives
    and is_under_way(start, from, to, copies, first)
  proved require has_old_derivatives(start, to_derivatives, copies, first)
    and all_live(start, copies, first, is_input)
  claim is_under_way(start, from, to, copies, copies.count)
    and (old copies.origins).is_prefix_of(copies.origins)
  claim has_old_derivatives(start, to_derivatives, copies, first)
    and all_live(start, copies, first, is_input)
  claim to_derivatives[..first] == (old to_derivatives)[..first]

  var scanned = first
  while scanned < copies.count {
    invariant first <= scanned
      and is_under_way(start, from, to, copies, scanned)
      and (old copies.origins).is_prefix_of(copies.origins)

    proof meaning.links_are_live(start, copies.origins[scanned], is_input)
    cell = to[scanned]
    relinked = cell.relinked(link => {
      forward(edit from, from_derivatives, edit to, edit to_derivatives, edit copies, link)
    })

    to[scanned] = relinked
    scanned += 1
  }
}

// What holds during a collection

spec fn is_under_way(start: Start, from: [Cell], to: [Cell], copies: Copies, scanned: Int) -> Bool {
  origins = copies.origins
  copies.count == origins.size
    and 0 <= scanned <= origins.size <= to.size
    and from.size == start.cells.size == start.derivatives.size
    and every cell in start.cells { not cell.is_a(:forwarded) }
    // An old cell is as it was, or else says where its one copy is.
    and every at, origin in origins {
      origin < from.size and from[origin].is_a(:forwarded) and from[origin].left() == at
    }
    and every address, cell in from {
      if cell.is_a(:forwarded) {
        origins.get(cell.left()) == address
      } else {
        cell == start.cells[address]
      }
    }
    and are_copies(to, start.cells, origins, scanned)
    and every at in scanned..origins.size { to[at] == start.cells[origins[at]] }
}

spec fn has_old_derivatives(start: Start, derivatives: [u32], copies: Copies, first: Int) -> Bool {
  0 <= first <= copies.origins.size <= derivatives.size and every at in first..copies.origins.size {
    start.derivatives.get(copies.origins[at]) == derivatives[at]
  }
}

spec fn all_live(start: Start, copies: Copies, first: Int, is_input: Bool) -> Bool {
  every at, origin in copies.origins { at < first or meaning.is_reached(start, origin, is_input) }
}
