// The cases of src/algebra.stet that simplify nothing, which are nearly all of a high derivative's.
// They work on addresses, and never collect. Each returns none if the full rule is needed, or if
// the space is full.
import ./cell { Address, Tag }
import ./space { Space }

inline fn make(edit space: Space, tag: Tag, left: Address, right: Address) -> Address? {
  if space.free_cells() > 0 { space.find_or_add(tag, left, right) } else { none }
}

pub inline fn add(edit space: Space, a: Address, b: Address) -> Address? {
  if not cell.stay_apart(a, space.cells[a], b, space.cells[b]) { return none }
  make(edit space, :sum, a, b)
}

pub inline fn multiply_by_number(edit space: Space, number: Address, term: Address) -> Address? {
  if space.cells[number] == cell.one { return term }
  if space.cells[number] == cell.zero { return none }
  if space.cells[term].is_number() or space.cells[term].is_a(:scaled) { return none }
  make(edit space, :scaled, number, term)
}

// Multiplies a derivative by a factor that has no coefficient, on one side or the other.
pub inline fn multiply(
  edit space: Space,
  slope: Address,
  factor: Address,
  is_slope_first: Bool,
) -> Address? {
  whole = space.cells[slope]
  if whole.is_number() { return multiply_by_number(edit space, slope, factor) }

  rest = if whole.is_a(:scaled) { whole.right() } else { slope }
  if base_of(space, rest) == base_of(space, factor) { return none }

  (left, right) = if is_slope_first { (rest, factor) } else { (factor, rest) }
  product = try make(edit space, :product, left, right)
  if rest == slope { product } else { make(edit space, :scaled, whole.left(), product) }
}

inline fn base_of(space: Space, factor: Address) -> Address {
  power = space.cells[factor]
  if power.is_a(:power) and space.cells[power.right()].is_number() { power.left() } else { factor }
}
