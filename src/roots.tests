type Degree = Int where 2 <= it <= 70

test "a whole root is always found, and no other" (n: u64, degree: Degree) {
  base = whole.of(Int(n >> 1)).plus(whole.of(2))
  expect whole_root(base.pow(degree), degree) == base
  expect whole_root(base.pow(degree).plus(whole.of(each(-1, 1))), degree) is none
}
