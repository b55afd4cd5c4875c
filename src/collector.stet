// Cheney's copying collection, from one space to another. Call `forward` for each root, then
// `scan`, and then `update_weak_links`. They never walk the old space, and need no stack, however
// deep an expression is.
import ./cell { Address, Cell, nowhere }

// Returns the cell's address in the new space. The first call for a cell copies it, and leaves a
// forwarding word in its place, which is what keeps a shared cell shared.
pub inline fn forward(edit from: [Cell], edit to: List<Cell>, address: Address) -> Address {
  cell = from[address]
  if cell.tag is :forwarded { return cell.left }

  new_address = u32(to.size)
  to.push(cell)
  from[address] = Cell { tag: :forwarded, left: new_address }
  new_address
}

// Forwards the links of the cells that have been copied, until that copies no more. The cells past
// `scanned` are the queue, and still link to the old space.
pub fn scan(edit from: [Cell], edit to: List<Cell>) {
  var scanned = 0
  while scanned < to.size {
    cell = to[scanned]
    relinked = cell.relinked(link => forward(edit from, edit to, link))
    to[scanned] = relinked
    scanned += 1
  }
}

// A cell keeps its derivative if something else kept that alive, and otherwise forgets it.
pub fn update_weak_links(from: [Cell], edit to: [Cell]) {
  for edit cell in to {
    if cell.derivative == nowhere { continue }
    target = from[cell.derivative]
    cell.derivative = if target.tag is :forwarded { target.left } else { nowhere }
  }
}
