fn ratio(top: Int, bottom: Int) -> Fraction { Fraction(wholes.of(top), wholes.of(bottom)) }

type Positive = u16 where it > 0

test "equal values are equal fractions" (top: i16, bottom: Positive, factor: Positive) {
  expect ratio(Int(top) * factor, Int(bottom) * factor) == ratio(top, bottom)
}

test "a product is in lowest terms" (a: i16, b: Positive, c: i16, d: Positive) {
  expect ratio(a, b).times(ratio(c, d)) == ratio(Int(a) * c, Int(b) * d)
}

test "arithmetic is exact, and in lowest terms" {
  expect ratio(1, 6).plus(ratio(1, 3)) == half()
  expect ratio(1, 6).plus(ratio(1, 6).negated()) == whole(0)
  expect "{ratio(-2, 3).times(ratio(9, 4))}" == "-3/2"
  expect ratio(-2, 3).reciprocal() == ratio(-3, 2)
  expect "{whole(1 << 62).times(whole(8))}" == "36893488147419103232"
}

test "only a whole power of modest length is worked out" {
  expect ratio(-2, 3).power(whole(3)) == ratio(-8, 27)
  expect ratio(-2, 3).power(whole(-3)) == ratio(-27, 8)
  expect whole(7).power(whole(0)) == whole(1)
  expect whole(1).power(half()) == whole(1)
  expect whole(2).power(half()) is none
  expect whole(9).power(whole(each(1 << 40, Int.min_value()))) is none
}
