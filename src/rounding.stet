// Writes a fraction or an interval to a chosen number of significant digits.
import ./fraction { Fraction }
import ./interval { Interval }
import ./whole { Whole }

pub type Digits = Int where 1 <= it <= 1000

// Its value is significand * 10^exponent.
data Rounded { significand: Whole, exponent: Int }

pub fn of_fraction(number: Fraction, digits: Digits) -> Text {
  rounded(number, digits, :half_up).written(digits)
}

// Returns none unless all of its values round alike.
pub fn of_interval(value: Interval, digits: Digits, bits: Int) -> Text? {
  (low, high, tens) = scaled_ends(value, bits)
  text = rounded(low, digits, :half_up).written(digits, tens)
  if text == rounded(high, digits, :half_up).written(digits, tens) { text } else { none }
}

// The bound is from the digits that are shown.
pub fn with_bound(value: Interval, digits: Digits, bits: Int) -> Text {
  (low, high, tens) = scaled_ends(value, bits)
  middle = if value.is_nonzero() {
    low.plus(high).times(fraction.half())
  } else {
    fraction.whole(0)
  }

  shown = rounded(middle, digits, :half_up)
  (below, above) = (shown.value().minus(low), high.minus(shown.value()))
  bound = rounded(if below.minus(above).is_negative() { above } else { below }, 2, :up)
  "{shown.written(digits, tens)} +/- {bound.written(digits, tens)}"
}

// Its ends are these times 10^tens, so that no fraction needs a million digits. An ordinary value
// has no tens, and loses nothing.
fn scaled_ends(value: Interval, bits: Int) -> (Fraction, Fraction, Int) {
  tens = if value.is_zero() { 0 } else { value.magnitude() / 3322 * 1000 }
  (low, high) = value.times(interval.of(10).power(-tens, bits + 64), bits + 64).ends()
  (low, high, tens)
}

fn rounded(number: Fraction, digits: Digits, mode: Round) -> Rounded {
  // The lengths above and below the bar tell where the first digit is, to within one place.
  exponent = number.numerator.digit_count() - number.denominator.digit_count() - digits
  is_too_long = in_units(number, exponent, :down).digit_count() > digits
  last_place = exponent + Int(is_too_long)
  Rounded { significand: in_units(number, last_place, mode), exponent: last_place }
}

// As a multiple of 10^exponent.
fn in_units(number: Fraction, exponent: Int, mode: Round) -> Whole {
  top = number.numerator.times(ten_to(max(-exponent, 0))).to_integer()
  bottom = number.denominator.times(ten_to(max(exponent, 0))).to_integer()
  whole.of_integer(top.div_rounded(bottom, mode) else panic("a denominator isn't 0"))
}

fn ten_to(count: Size) -> Whole { whole.of(10).pow(count) }

fn Rounded.value(self) -> Fraction {
  Fraction(@significand.times(ten_to(max(@exponent, 0))), ten_to(max(-@exponent, 0)))
}

// Writes it times 10^tens. It's plain from 0.0001 up to 10^digits.
fn Rounded.written(self, digits: Digits, tens: Int = 0) -> Text {
  if @significand.is_zero() { return "0" }

  all = "{@significand.abs()}"
  kept = all.trim_end_chars("0")
  first_place = @exponent + tens + all.size - 1
  unsigned = if not -4 <= first_place < digits {
    "{with_point(kept, 1)}e{first_place}"
  } else if first_place < 0 {
    "0.{"0".repeat(-first_place - 1)}{kept}"
  } else {
    with_point(kept, first_place + 1)
  }

  if @significand.is_negative() { "-{unsigned}" } else { unsigned }
}

fn with_point(digits: Str, before: Size) -> Text {
  if digits.size <= before {
    digits.pad_end(before, '0')
  } else {
    "{digits[..before]}.{digits[before..]}"
  }
}
