// Most cells of a high derivative lie in runs: sums and scaled cells, each of which has the cell
// before it as an operand. A run's derivatives make another run, which can be written out with no
// search for equal cells and nothing to simplify.
//
// `derivatives` has the address of each cell's derivative plus 1, or 0.
import ./cell { Address, Cell }
import ./cell_index

// The first cell of the run that ends at `last`. It goes back only as far as the walk would by
// itself, a cell at a time, so that where the cells lie never changes the order of the work.
pub fn start(cells: [Cell], derivatives: [u32], last: Address) -> Address {
  require last < cells.size <= 1 << 30, derivatives.size == cells.size

  for before in reverse 0..last {
    source = cells[before + 1]
    is_next = if source.has_right(:sum, before) {
      derivatives[source.left()] != 0 or cells[source.left()].is_a(:scaled)
    } else if source.is_a(:sum) and source.left() == before {
      not cells[before].is_a(:scaled) or derivatives[source.right()] != 0
    } else {
      source.has_right(:scaled, before)
    }

    if not is_next or derivatives[before] != 0 { return before + 1 }
  }

  0
}

// Differentiates a run's cells from `first` on, into `added`, which follows `cells` in the space.
// The last of `cells` has to be a sum, and the derivative of the cell before `first`. This stops at
// a cell whose other operand isn't ready, and returns how many it did.
pub fn differentiate(
  cells: [Cell],
  edit added: [Cell],
  edit derivatives: [u32],
  first: Address,
) -> Int {
  require 0 < first <= cells.size - added.size, derivatives.size == cells.size
  require cells.size + added.size <= 1 << 30
  proved require every source in cells { (cell_index.link_of(source) else -1) < cells.size }

  // Each new cell's newest link is to the one before it, so it can't equal any other.
  claim 0 <= result <= added.size
  claim every at in 0..result { cell_index.link_of(added[at]) == cells.size + at - 1 }

  older = cells[..cells.size - 1]
  for done, edit derivative in added {
    (at, newest) = (first + done, u32(older.size + done))
    source = cells[at]
    if source.has_right(:sum, u32(at - 1)) {
      derivative = Cell(:sum, addend(older, derivatives[source.left()]) else return done, newest)
    } else if source.is_a(:scaled) {
      derivative = Cell(:scaled, source.left(), newest)
    } else if source.is_a(:sum) {
      derivative = Cell(:sum, newest, addend(older, derivatives[source.right()]) else return done)
    } else {
      return done
    }

    derivatives[at] = newest + 2
  }

  added.size
}

// A cell that's older than all of the run's derivatives can't be a multiple of one of them, so it
// makes a plain sum with each, unless it's 0.
inline fn addend(older: [Cell], entry: u32) -> Address? {
  address = entry -% 1  // With no derivative, this is out of range.
  if address < older.size and older[address] != cell.zero { address } else { none }
}
