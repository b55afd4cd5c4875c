fn expect_integer_answers(m: Integer, n: Integer) {
  (a, b) = (of_integer(m), of_integer(n))
  expect a.to_integer() == m and "{a}" == "{m}" and a.bit_length() == m.magnitude.bit_length()
  expect a.negated() == of_integer(m.neg()) and a.abs() == of_integer(m.abs())
  expect a.plus(b) == of_integer(m.add(n)) and a.minus(b) == of_integer(m.sub(n))
  expect a.times(b) == of_integer(m.mul(n))
  expect a.gcd(b) == of_integer(m.magnitude.gcd(n.magnitude).to_integer())
  if not b.is_zero() { expect a.times(b).divided(b) == a }
}

test "a Whole behaves as an Integer does" (m: Int, m_shift: u8, n: Int, n_shift: u8) {
  expect_integer_answers(
    Integer.from_int(m).shl(m_shift % 70),
    Integer.from_int(n).shl(n_shift % 70),
  )
}

fn near_an_edge() -> Integer {
  Integer.from_int(each(Int.min_value(), -(1 << 32), 0, 1 << 31, Int.max_value()))
    .add_int(each(-1..2))
}

test "a Whole behaves as an Integer does, at the edges of an Int" {
  expect_integer_answers(near_an_edge(), near_an_edge())
}

// The claims don't say that this ends.
test "long numbers have the library's gcd" (m: u64, n: u64, common: u64, m_power: u8, n_power: u8) {
  factor = Nat.from_u64(common).pow(3)
  a = Nat.from_u64(m).pow(m_power % 12).add(Nat.from_u64(n)).mul(factor)
  b = Nat.from_u64(n).pow(n_power % 12).add(Nat.from_u64(1)).mul(factor)
  expect long_gcd(a, b) == a.gcd(b)
}
