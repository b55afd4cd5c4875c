test "equal cells are one cell" {
  var heap = Heap(10)
  x = heap.leaf(:x)
  pi = heap.leaf(:pi)
  sum = heap.binary(:sum, x, pi)
  expect heap.is_same(sum, heap.binary(:sum, heap.leaf(:x), pi))
  expect not heap.is_same(sum, heap.binary(:sum, pi, x))
  expect not heap.is_same(sum, heap.binary(:product, x, pi))
  expect heap.is_same(heap.left(sum), x) and heap.is_same(heap.right(sum), pi)
  expect heap.cells.size == 5
}

test "a snapshot lists a shared cell once, and leaves out what isn't reached" {
  var heap = Heap(10)
  _ = heap.leaf(:pi)
  call = heap.unary(:call, heap.leaf(:x), 7)
  expect heap.word(call) == 7
  expect heap.snapshot(heap.binary(:sum, call, call)) == [
    Cell { tag: :x },
    Cell { tag: :call, left: 0, right: 7 },
    Cell { tag: :sum, left: 1, right: 1 },
  ]
}

test "keep_only drops the other handles" {
  var heap = Heap(10)
  x = heap.leaf(:x)
  mark = heap.mark()
  kept = heap.keep_only(heap.binary(:sum, x, heap.leaf(:pi)), first: mark)
  expect heap.stack.size == 2 and heap.tag(kept) == :sum and heap.tag(x) == :x
}

test "a heap holds exactly as many live cells as its limit" {
  limit = each(1, 2, 3, 64, 65, 5000)
  var heap = Heap(limit)
  var chain = heap.leaf(:x)
  for _ in 1..limit { chain = heap.unary(:call, chain, 0) }
  expect heap.leaf(:x) succeeds
  expect heap.leaf(:pi) fails HeapFull { .. }
  expect heap.snapshot(chain).size == limit
}
