// Cheney's copying collection, from one space to another. It never walks the old space, and needs
// no stack, however deep an expression is.
import ./cell { Address, Cell }
import ./space { Space }

// Copies the cells that `inputs` and `roots` reach, and brings both up to date. Those that `inputs`
// reach keep their derivatives alive, and the others forget theirs.
pub fn collect(edit from: Space, edit to: Space, edit inputs: [Address], edit roots: [Address]) {
  for edit input in inputs { input = forward(edit from, edit to, input) }
  scan(edit from, edit to, 0)

  input_cells = u32(to.size)
  for address in 0..input_cells {
    to.set_derivative(address, forward(edit from, edit to, to.derivative(address) else continue))
  }

  for edit root in roots { root = forward(edit from, edit to, root) }
  scan(edit from, edit to, input_cells)
  to.forget_derivatives(first: input_cells)
}

// Returns the cell's address in the new space. The first call for a cell copies it, and leaves a
// forwarding word in its place, which is what keeps a shared cell shared.
inline fn forward(edit from: Space, edit to: Space, address: Address) -> Address {
  cell = from.cells[address]
  if cell.is_a(:forwarded) { return cell.left() }

  new_address = to.copy_in(cell, from.derivative(address))
  from.overwrite(address, Cell(:forwarded, new_address))
  new_address
}

// Forwards the links of the cells from `first` on, until that copies no more. The cells past
// `scanned` are the queue, and still link to the old space.
fn scan(edit from: Space, edit to: Space, first: Address) {
  var scanned = first
  while scanned < to.size {
    cell = to.cells[scanned]
    relinked = cell.relinked(link => forward(edit from, edit to, link))
    to.overwrite(scanned, relinked)
    scanned += 1
  }
}
