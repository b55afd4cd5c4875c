import ./cell { Cell }
import ./fraction

test "a formula has a node for each distinct expression, and none for digits" {
  var heap = Heap(100)
  sine = heap.unary(:call, heap.leaf(Cell(:x)), u32(Int(Function.sin)))
  root = heap.binary(:power, sine, numbers.store(edit heap, fraction.half()))
  sum = heap.binary(:sum, root, sine)
  formula = read(heap, sum)
  expect formula.root == 4
  expect formula.nodes
    == [:x, :call(:sin, 0), :number(Box.of(fraction.half())), :power(1, 2), :sum(3, 1)]
}
