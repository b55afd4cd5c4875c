test "a number reads back as it was stored, while its digits move" (
  top: Int,
  shift: u8,
  bottom: u64,
) {
  denominator = Nat.from_u64(bottom).to_integer().add_int(1)
  value =
    Fraction(whole.of_integer(Integer.from_int(top).shl(shift)), whole.of_integer(denominator))
  var heap = Heap(100, collects_always: true)
  stored = store(edit heap, value)
  expect heap.is_same(stored, store(edit heap, value))
  expect is_number(heap, stored) and load(heap, stored) == value
}

test "a number is one cell only if both of its parts are small" {
  var heap = Heap(100)
  top = each(-(1 << 29) - 1, -(1 << 29), (1 << 29) - 1, 1 << 29)
  bottom = each(1, (1 << 30) - 5, (1 << 30) + 3)
  value = Fraction(whole.of(top), whole.of(bottom))
  number = store(edit heap, value)
  expect load(heap, number) == value
  expect (heap.snapshot(number).size == 1) == (-(1 << 29) <= top < 1 << 29 and bottom < 1 << 30)
}

test "a long number takes a cell for each 32 bits" {
  var heap = Heap(100)
  number = store(edit heap, fraction.whole(-(5 << 32) - 7))
  expect heap.snapshot(number).filter(link => link.is_a(:digit)).map(link => link.digit())
    == [5, 7, 1]
}
