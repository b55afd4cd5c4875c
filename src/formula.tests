import ./whole

test "a formula has each distinct expression once, after its operands" {
  var heap = Heap(100, collects_always: each(false, true))
  _ = heap.leaf(Cell(:pi))
  sine = heap.unary(:call, heap.leaf(Cell(:x)), u32(Int(Function.sin)))
  root = heap.binary(:power, sine, numbers.store(edit heap, fraction.half()))
  sum = heap.binary(:sum, root, sine)
  formula = read(heap, sum)
  expect formula.root == 4 and formula.number(2) == fraction.half()
  expect formula.cells
    == [Cell(:x), Cell(:call, 0, 0), formula.cells[2], Cell(:power, 1, 2), Cell(:sum, 3, 1)]
  expect take_from(edit heap, sum).without_debris() == formula
}

test "a number of any size can be added to a formula" (top: Int, bottom: u32) {
  var formula = Formula { cells: [], root: 0 }
  value = Fraction(whole.of(top).pow(3), whole.of(Int(bottom) + 1))
  id = formula.add_number(value)
  expect formula.number(id) == value
}

test "a cell's last user may be debris, unless that's skipped" {
  cells: List<Cell> = [Cell(:x), Cell(:pi), Cell(:call, 0), Cell(:sum, 2, 0), Cell(:power, 1, 2)]
  formula = Formula { cells, root: 3 }
  expect formula.last_users(skips_debris: false) == [3, 4, 4, 5, 0]
  expect formula.last_users(skips_debris: true) == [3, 0, 3, 5, 0]
}
