import random

const five_digits = cell.small(-100, 37) else panic("it's small")

fn plain_count(cells: [Cell]) -> Count {
  var paths = List.filled(cells.size, 0.0)
  paths[cells.size - 1] = one_path
  for id, cell in reverse cells {
    if cell.has_two_operands() or cell.is_a(:call) { paths[cell.left()] += paths[id] }
    if cell.has_two_operands() { paths[cell.right()] += paths[id] }
  }

  var symbols = 0.0
  for id, cell in cells {
    symbols += paths[id] * (if cell == five_digits { 5.0 } else { 1.0 })
  }

  Count { cells: paths.count(each_count => each_count > 0.0), symbols }
}

// There's debris among them, and their links are near, far, or the same far one many times over.
fn random_cells(seed: u64, size: Size) -> List<Cell> {
  var rng = random.new(seed), cells: List<Cell> = [cell.one], numbers: List<u32> = [0]
  for at in 1..size {
    close = u32(max(at - 1 - rng.below(12) / 10, 0))
    other = u32([rng.below(at), at / 4000, max(at - 300, 0)][at / 50 % 3])
    cells.push(match rng.below(10) {
      0 if at % 100 == 0 => {
        numbers.push(u32(at))
        if numbers.size % 2 == 0 { five_digits } else { cell.zero }
      }
      0 | 1 => Cell(:scaled, numbers[rng.below(numbers.size)], close)
      2 => Cell(:call, close, 3)
      3 => Cell(:product, close, other)
      4 | 5 => Cell(:sum, close, other)
      else => Cell(:sum, other, close)
    })
  }

  cells
}

test "blocks give the same counts as one plain sweep" {
  cells =
    random_cells(u64(each(0..4)), each(1, 2, 500, block_size, block_size + 1, 3 * block_size + 7))
  (found, expected) = (count(cells), plain_count(cells))
  expect found.cells == expected.cells and (found.symbols / expected.symbols).is_near(1.0, 1e-9)
}
