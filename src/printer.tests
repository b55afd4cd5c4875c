import ./cell { Cell }

const x = Cell(:x)
const pi = Cell(:pi)

fn number(n: Int) -> Cell { cell.small(n, 1) else panic("it's small") }

// The last cell is the root.
fn written(cells: List<Cell>, max_size: Int = 100) -> Text {
  write(Formula { cells, root: u32(cells.size - 1) }, max_size)
}

test "signs and exponents become subtraction and division" {
  expect written([x, pi, number(-2), Cell(:product, 2, 1), Cell(:sum, 0, 3)]) == "x - 2*pi"
  expect written([x, number(-1), Cell(:power, 0, 1), Cell(:product, 1, 2)]) == "-1/x"
  expect written([x, pi, number(-2), Cell(:power, 0, 2), Cell(:power, 1, 2), Cell(:product, 3, 4)])
    == "1/(x^2*pi^2)"
}

test "parentheses are written only where they're needed" {
  expect written([x, pi, Cell(:sum, 0, 1), Cell(:sum, 2, 2)]) == "x + pi + x + pi"
  expect written([x, pi, Cell(:sum, 0, 1), number(-1), Cell(:product, 3, 2)]) == "-(x + pi)"
  expect written([x, number(-2), Cell(:power, 1, 0)]) == "(-2)^x"
  expect written([
    x,
    Cell(:power, 0, 0),
    Cell(:power, 1, 1),
    Cell(:call, 2, u32(Int(formula.Function.ln))),
  ]) == "ln((x^x)^(x^x))"
}

test "writing stops early, in a formula with 2^1000 terms" {
  var cells: List<Cell> = [x]
  for id in 0..1000 { cells.push(Cell(:sum, u32(id), u32(id))) }
  expect written(cells, max_size: 8) == "x + x + x"
}
