import random
import ./cell { Tag }

// Most cells have the one before as an operand, so they lie in runs. Returns the root.
fn fill(edit space: Space, seed: u64) -> Address {
  var rng = random.new(seed)
  number = space.find_or_add(:small, 0, 1)
  var latest = space.find_or_add(:x, 0, 0)
  for at in 0..60 {
    near = if rng.below(4) == 0 { space.find_or_add(:call, 1, u32(at)) } else { latest }
    far = u32(1 + rng.below(space.size - 1))
    tag = [Tag.sum, :sum, :sum, :product][rng.below(4)]
    latest = match rng.below(5) {
      0 => space.find_or_add(:scaled, number, near)
      1 | 2 => space.find_or_add(tag, near, far)
      else => space.find_or_add(tag, far, near)
    }
  }

  latest
}

// Left before right, unless the left is scaled. It knows nothing of runs.
fn visit(space: Space, at: Address, edit done: List<Address>) {
  if done.has(at) { return }

  source = space.cells[at]
  operands: List<Address> = match source.tag() {
    :scaled => [source.right()]
    :call => [source.left()]
    :sum | :product if space.cells[source.left()].is_a(:scaled) => [source.right(), source.left()]
    :sum | :product => [source.left(), source.right()]
    else => []
  }

  for operand in operands { visit(space, operand, edit done) }
  done.push(at)
}

test "the order of a walk doesn't depend on runs, or on starting again" (
  seed: u64,
  restarts: Bool,
) {
  var space = Space(), walk = Walk(), found = List<Address>(), expected = List<Address>()
  space.reserve(200)
  space.widen(200)
  root = fill(edit space, seed)

  // In a full space, the walk stops at every cell.
  while space.free_cells() > 0 { _ = space.find_or_add(:small, u32(space.size), 1) }
  walk.start_at(root)
  while walk.advance(edit space) is some(at) {
    found.push(at)
    space.remember(at, 0)
    if restarts { walk.start_at(root) }
  }

  visit(space, root, edit expected)
  expect found == expected
}
