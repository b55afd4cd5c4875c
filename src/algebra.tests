// Every test collects at each allocation, which would show up a handle that was lost.
fn new_heap() -> Heap { Heap(100, collects_always: true) }

test "like terms are added" {
  var heap = new_heap()
  x = heap.leaf(Cell(:x))
  three_x = add(edit heap, x, add(edit heap, x, x))
  expect heap.is_same(three_x, multiply(edit heap, x, whole(edit heap, 3)))
  nothing = subtract(edit heap, three_x, three_x)
  expect heap.cell(nothing) == cell.zero
  expect heap.is_same(x, add(edit heap, nothing, x))
}

test "powers of one base are multiplied, and coefficients come to the front" {
  var heap = new_heap()
  x = heap.leaf(Cell(:x))
  two_x = add(edit heap, x, x)
  square = multiply(edit heap, two_x, two_x)
  expect coefficient(edit heap, square) == fraction.whole(4)
  expect heap.is_same(square, raise(edit heap, two_x, fraction.whole(2)))
  expect heap.is_same(two_x, divide(edit heap, square, two_x))
}

test "the root of a square is left alone, but not the square of a root" {
  var heap = new_heap()
  x = heap.leaf(Cell(:x))
  root = raise(edit heap, x, fraction.half())
  expect heap.is_same(x, raise(edit heap, root, fraction.whole(2)))
  square = raise(edit heap, x, fraction.whole(2))
  expect not heap.is_same(x, raise(edit heap, square, fraction.half()))
}

test "a division by zero is refused" {
  var heap = new_heap()
  x = heap.leaf(Cell(:x))
  expect divide(edit heap, x, subtract(edit heap, x, x)) fails DivisionByZero {}
}
