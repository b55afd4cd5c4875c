// Cheney's copying collection, from one space to another. Call `forward` for each root, then
// `scan`, and then `update_weak_links`. They never walk the old space, and need no stack, however
// deep an expression is.
import ./cell { Address, Cell }
import ./space { Space }

// Returns the cell's address in the new space. The first call for a cell copies it, and leaves a
// forwarding word in its place, which is what keeps a shared cell shared.
pub inline fn forward(edit from: Space, edit to: Space, address: Address) -> Address {
  cell = from.cells[address]
  if cell.is_a(:forwarded) { return cell.left() }

  new_address = to.copy_in(cell, from.derivative(address))
  from.overwrite(address, Cell(:forwarded, new_address))
  new_address
}

pub fn forward_pinned(edit from: Space, edit to: Space) {
  for at in 0..from.pinned.size { to.pin(forward(edit from, edit to, from.pinned[at])) }
}

// Forwards the links of the cells that have been copied, until that copies no more. The cells past
// `scanned` are the queue, and still link to the old space.
//
// A derivative that's young is one of this pass's, so it's kept too, and is pinned from now on.
pub fn scan(edit from: Space, edit to: Space) {
  var scanned: Address = 0
  while scanned < to.size {
    cell = to.cells[scanned]
    relinked = cell.relinked(link => forward(edit from, edit to, link))
    to.overwrite(scanned, relinked)
    if to.derivative(scanned) is some(derivative) and derivative >= from.first_young {
      to.pin(forward(edit from, edit to, derivative))
    }

    scanned += 1
  }
}

// A cell keeps its derivative if something kept that alive, and otherwise forgets it.
pub fn update_weak_links(from: Space, edit to: Space) {
  for address in 0..u32(to.size) {
    target = from.cells[to.derivative(address) else continue]
    to.set_derivative(address, if target.is_a(:forwarded) { target.left() } else { none })
  }
}
