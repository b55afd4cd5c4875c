// With so few bits, nearly every step rounds, and a bound that's rounded the wrong way shows.
type Bits = Int where 1 <= it <= 24

data Drawn { a: i16, b: i16, shift: i8 }

fn Drawn.interval(self) -> Interval { between(min(@a, @b), max(@a, @b)).doubled(@shift / 3) }

// Its ends and its middle, and 0 if that's in it.
fn Interval.samples(self) -> List<Fraction> {
  (low, high) = @ends()
  var samples: List<Fraction> = [low, high, low.plus(high).times(fraction.half())]
  if not @is_nonzero() { samples.push(fraction.whole(0)) }
  samples
}

fn is_at_most(a: Fraction, b: Fraction) -> Bool { not b.plus(a.negated()).is_negative() }

fn Interval.holds(self, number: Fraction) -> Bool {
  (low, high) = @ends()
  is_at_most(low, number) and is_at_most(number, high)
}

test "an operation's result holds every value that it could have" (a: Drawn, b: Drawn, bits: Bits) {
  (u, v) = (a.interval(), b.interval())
  for x in u.samples() {
    expect u.abs().holds(if x.is_negative() { x.negated() } else { x })
    expect u.sign().holds(fraction.whole(x.sign()))
    expect u.either_way().holds(x) and u.either_way().holds(x.negated())
    for y in v.samples() {
      expect u.joined(v, bits).holds(x) and u.joined(v, bits).holds(y)
      expect u.plus(v, bits).holds(x.plus(y))
      expect u.minus(v, bits).holds(x.plus(y.negated()))
      expect u.times(v, bits).holds(x.times(y))
      if v.is_nonzero() { expect u.over(v, bits).holds(x.times(y.reciprocal())) }
    }
  }
}

test "a power or a root holds every value that it could have" (a: Drawn, bits: Bits) {
  u = a.interval()
  for x in u.samples() {
    var power = fraction.whole(1)
    for count in 0..6 {
      expect u.power(count, bits).holds(power)
      if u.is_nonzero() { expect u.power(-count, bits).holds(power.reciprocal()) }
      power = power.times(x)
    }

    if u.is_nonnegative() {
      (low, high) = u.sqrt(bits).ends()
      expect is_at_most(low.times(low), x) and is_at_most(x, high.times(high))
    }
  }
}

test "a fraction is held as tightly as its bits allow" (top: Int, bottom: u32, bits: Bits) {
  number = Fraction(whole.of(top), whole.of(Int(bottom) + 1))
  held = of_fraction(number, bits)
  expect held.holds(number)
  expect held.is_point()
    or held.upper().minus(held.lower(), 64).magnitude() <= held.magnitude() - bits + 2
}

test "a far smaller term still moves a bound, and takes no more bits" {
  sum = of(1).plus(of(each(1, -1)).doubled(-(1 << 40)), 64)
  expect not sum.is_point() and sum.holds(fraction.whole(1)) and sum.bit_length() <= 65
}

test "a whole number is found only where there is one" (a: Drawn) {
  u = a.interval()
  floor = u.upper().floor().ends().0
  expect floor.is_whole() and not is_at_most(floor.plus(fraction.whole(1)), u.ends().1)
  expect u.has_whole_number() == u.holds(floor)
}
