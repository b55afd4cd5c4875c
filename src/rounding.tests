fn ratio(top: Int, bottom: Int) -> Fraction { Fraction(whole.of(top), whole.of(bottom)) }
fn shown(top: Int, bottom: Int, digits: Digits) -> Text { of_fraction(ratio(top, bottom), digits) }

test shown {
  0, 1, 5               => "0"
  51724158235372, 1, 14 => "51724158235372"
  51724158235372, 1, 3  => "5.17e13"
  -1, 400, 1            => "-0.003"
  1, 4, 1               => "0.3"
  1200, 1, 4            => "1200"
  1200, 1, 3            => "1.2e3"
  9995, 10, 3           => "1e3"
  9995, 10, 4           => "999.5"
  15, 100_000_000, 9    => "1.5e-7"
  95, 1_000_000, 1      => "0.0001"
  95, 1_000_000, 2      => "9.5e-5"
  -2, 3, 5              => "-0.66667"
}

// Returns the number, and the place of its first digit.
fn read(text: Str) -> (Fraction, Int) {
  (significand, exponent) = text.cut('e')
  (before, after) = significand.cut('.')
  digits = whole.of((before + (after else "")).to_int() else panic("it's a number"))
  scale = ((exponent else "0").to_int() else panic("it's a number")) - (after else "").size
  (Rounded { significand: digits, exponent: scale }.value(), scale + digits.digit_count() - 1)
}

fn size(number: Fraction) -> Fraction {
  if number.is_negative() { number.negated() } else { number }
}

type Few = Int where 1 <= it <= 8

test "the digits are the nearest, and a tie goes away from zero" (
  top: i32,
  twos: Few,
  odd: u8,
  digits: Few,
) {
  number = ratio(top, (1 << twos) * (Int(odd) + 1))
  (value, first_place) = read(of_fraction(number, digits))
  half_unit = Rounded { significand: whole.of(5), exponent: first_place - digits }.value()
  error = size(value.minus(number))
  expect value.times(half_unit.reciprocal()).times(fraction.half()).is_whole()
  expect error.minus(half_unit).is_negative()
    or error == half_unit and size(number).minus(size(value)).is_negative()
}

test "an interval's digits are those of both ends, and its bound covers both" (
  start: i32,
  width: u8,
  shift: i16,
  digits: Few,
) {
  value = interval.between(start, Int(start) + width).doubled(shift / 4)
  (low, high) = value.ends()
  if of_interval(value, digits, 64) is some(text) {
    expect text == of_fraction(low, digits) and text == of_fraction(high, digits)
  }

  line = with_bound(value, digits, 64)
  (middle, some(bound)) = line.cut_text(" +/- ") else panic("it has a bound")
  expect (middle == "0") == not value.is_nonzero()
  for end in [low, high] {
    expect not read(bound).0.minus(size(read(middle).0.minus(end))).is_negative()
  }
}

test "an interval of any size is written" {
  expect of_interval(interval.of(1).doubled(4_000_000), 5, 64) == "9.6085e1204119"
  expect of_interval(interval.between(24, 26), 1, 64) is none
  expect with_bound(interval.between(-1, 101), 5, 64) == "0 +/- 110"
  expect with_bound(interval.between(24, 26), 1, 64) == "3e1 +/- 6"
}
