// Counts the cells that a formula's root reaches, and the symbols that it's written with. A cell is
// written once for each path that leads to it, as one symbol, or one for each digit of a number.
//
// One sweep from the root down hands each cell's paths on to its operands. It goes a block at a
// time, so that the counts take little memory and stay in the processor's cache.
import ./cell { Cell }
import ./numbers

// Paths and symbols are counted in these units, to use the whole of a float's range.
pub const one_path = 1e-300

// `symbols` is infinite if there are more than about 10^608.
pub data Count { cells: Int, symbols: F64 }

// Paths that lead to a cell in a lower block.
type Credit { id: u32, paths: F64 }

type Sweep {
  cells: [Cell],
  count: Count = Count { cells: 0, symbols: 0.0 },
  credits: List<List<Credit>>,  // For each block.

  // How many digits each number has, or 0 until it's reached. Coefficients are far from the cells
  // that they scale, and have no operands, so they're counted with no credit.
  digits: List<u32>,
}

const block_size = 1 << 13

// The root is the last cell, and each comes after its operands.
pub fn count(cells: [Cell]) -> Count {
  blocks = cells.size.ceil_div(block_size)
  var sweep = Sweep {
    cells,
    credits: List.filled(blocks, []),
    digits: List.filled(cells.size, u32(0)),
  }

  sweep.credit(Credit { id: u32(cells.size - 1), paths: one_path })
  var paths = List.filled(min(cells.size, block_size), 0.0)
  for block in reverse 0..blocks {
    start = block * block_size
    size = min(block_size, cells.size - start)
    for credit in sweep.credits.pop() else panic("each block has a list") {
      paths[credit.id - start] += credit.paths
    }

    sweep.through(cells[start..start + size], edit paths[..size], u32(start))
    paths.fill(0.0)
  }

  sweep.count
}

fn Sweep.through(edit self, block: [Cell], edit paths: [F64], start: u32) {
  require paths.size == block.size <= block_size, start + block.size <= 1 << 30

  // The last credit is held back, since a long run may link to one far cell again and again.
  var total = @count, held = Credit { id: 0, paths: 0.0 }, at = block.size - 1
  while at >= 0 {
    var count = paths[at]
    if count == 0.0 {
      at -= 1
      continue
    }

    // Most cells have the one before as an operand. Its paths then stay in a variable.
    top = at
    while at > 0 {
      (cell, before) = (block[at], start + u32(at - 1))
      if cell.has_right(:sum, before) {
        @pass_on(edit paths, start, edit held, cell.left(), count)
      } else if cell.has_right(:scaled, before) {
        @count_number(edit total, cell.left(), count)
      } else if cell.is_a(:sum) and cell.left() == before {
        @pass_on(edit paths, start, edit held, cell.right(), count)
      } else {
        break
      }

      total.symbols += count
      at -= 1
      count += paths[at]
    }

    cell = block[at]
    total.cells += top - at + Int(not cell.is_number())
    if not cell.is_number() { total.symbols += count }
    if cell.is_a(:scaled) {
      @count_number(edit total, cell.left(), count)
      @pass_on(edit paths, start, edit held, cell.right(), count)
    } else if cell.has_two_operands() {
      @pass_on(edit paths, start, edit held, cell.left(), count)
      @pass_on(edit paths, start, edit held, cell.right(), count)
    } else if cell.is_a(:call) {
      @pass_on(edit paths, start, edit held, cell.left(), count)
    } else if cell.is_number() {
      @count_number(edit total, start + u32(at), count)
    }

    at -= 1
  }

  @credit(held)
  @count = total
}

inline fn Sweep.pass_on(
  edit self,
  edit paths: [F64],
  start: u32,
  edit held: Credit,
  id: u32,
  count: F64,
) {
  if id >= start {
    paths[id - start] += count
  } else if id == held.id {
    held.paths += count
  } else {
    @credit(held)
    held = Credit { id, paths: count }
  }
}

fn Sweep.credit(edit self, credit: Credit) {
  if credit.paths > 0.0 { @credits[credit.id / block_size].push(credit) }
}

inline fn Sweep.count_number(edit self, edit total: Count, id: u32, paths: F64) {
  if @digits[id] == 0 {
    @digits[id] = u32(numbers.decode(@cells, @cells[id]).digit_count())
    total.cells += 1
  }

  total.symbols += paths * F64(@digits[id])
}
