test "a number reads back as it was stored, while its digits move" (
  top: Int,
  shift: u8,
  bottom: u64,
) {
  denominator = Nat.from_u64(bottom).to_integer().add_int(1)
  value =
    Fraction(whole.of_integer(Integer.from_int(top).shl(shift)), whole.of_integer(denominator))
  var heap = Heap(100, collects_always: true)
  stored = store(edit heap, value)
  expect heap.is_same(stored, store(edit heap, value))
  expect is_number(heap, stored) and load(heap, stored) == value
}

test "a number takes a cell for each 32 bits" {
  var heap = Heap(100)
  number = store(edit heap, fraction.whole(-(5 << 32) - 7))
  expect heap.snapshot(number).filter(cell => cell.tag is :digit).map(cell => cell.right)
    == [5, 7, 1]
}
