// Whole numbers of any size, which only allocate if they don't fit in an Int.
import big { Integer, Nat }
import ./euclid

// Every one of these can be negated.
type Small = Int where it > Int.min_value()
type Large = Integer where (it.to_int() else Int.min_value()) == Int.min_value()

// A number has just one form, so `==` compares values.
pub type Whole = small(Small) | large(Frozen<Large>)

pub spec fn Whole.exact(self) -> Int {
  match self {
    :small(n) => n
    :large(n) => Integer.value(n.value)
  }
}

pub proof fn equal_by_value(a: Whole, b: Whole) {
  require a.exact() == b.exact()
  claim a == b

  if a is :large(m) and b is :large(n) { Integer.equals_by_value(m.value, n.value) }
}

pub inline fn of(n: Int) -> Whole {
  claim result.exact() == n

  if n > Int.min_value() { :small(n) } else { of_integer(Integer.from_int(n)) }
}

pub fn of_integer(take n: Integer) -> Whole {
  claim result.exact() == n.value()

  if n.to_int() is some(small) and small > Int.min_value() { return :small(small) }
  :large(Frozen.of(n))
}

pub fn Whole.to_integer(self) -> Integer {
  match self {
    :small(n) => Integer.from_int(n)
    :large(n) => n.value
  }
}

pub inline fn Whole.to_int(self) -> Int? {
  if self is :small(n) { n } else { none }
}

pub inline fn Whole.is_zero(self) -> Bool { self is :small(0) }
pub inline fn Whole.is_one(self) -> Bool { self is :small(1) }

pub fn Whole.is_negative(self) -> Bool {
  match self {
    :small(n) => n < 0
    :large(n) => n.negative
  }
}

pub fn Whole.bit_length(self) -> Int {
  match self {
    :small(n) => u64(n.abs()).bit_width()
    :large(n) => n.magnitude.bit_length()
  }
}

// In base ten. This is much quicker than writing the number out.
pub fn Whole.digit_count(self) -> Int {
  match self {
    :small(0) => 1
    :small(n) => n.abs().ilog10() + 1
    :large(n) => {
      shift = n.magnitude.bit_length() - 62
      log = F64(leading_bits(n.magnitude, shift)).log10() + F64(shift) * F64(2).log10()
      nearest = log.round().to_int() else panic("a logarithm is small")

      // Next to a power of ten, the logarithm's rounding could put it on the wrong side.
      if (log - F64(nearest)).abs() > 1e-4 { return nearest + Int(log > F64(nearest)) }
      nearest + Int(n.magnitude.compare(Integer.from_int(10).pow(nearest).magnitude) >= 0)
    }
  }
}

pub fn Whole.negated(self) -> Whole {
  match self {
    :small(n) => :small(-n)
    :large(n) => of_integer(n.neg())
  }
}

pub fn Whole.abs(self) -> Whole {
  if @is_negative() { @negated() } else { self }
}

pub inline fn Whole.plus(self, other: Whole) -> Whole {
  claim result.exact() == @exact() + other.exact()

  if self is :small(a) and other is :small(b) and a.checked_add(b) is some(sum) { return of(sum) }
  long_sum(self, other)
}

pub fn Whole.minus(self, other: Whole) -> Whole { @plus(other.negated()) }

fn long_sum(a: Whole, b: Whole) -> Whole {
  of_integer(match (a, b) {
    (:large(m), :large(n)) => m.add(n.value)
    (:large(m), :small(n)) | (:small(n), :large(m)) => m.add_int(n)
    (:small(m), :small(n)) => Integer.from_int(m).add_int(n)
  })
}

pub inline fn Whole.times(self, other: Whole) -> Whole {
  claim result.exact() == @exact() * other.exact()

  if self is :small(a) and other is :small(b) and a.checked_mul(b) is some(product) {
    return of(product)
  }

  long_product(self, other)
}

fn long_product(a: Whole, b: Whole) -> Whole {
  if a.is_one() { return b }
  if b.is_one() { return a }
  of_integer(match (a, b) {
    (:large(m), :large(n)) => m.mul(n.value)
    (:large(m), :small(n)) | (:small(n), :large(m)) => m.mul_int(n)
    (:small(m), :small(n)) => Integer.from_int(m).mul_int(n)
  })
}

pub fn Whole.pow(self, count: Size) -> Whole {
  claim result.exact() == big.power(@exact(), count)

  of_integer(@to_integer().pow(count))
}

// The greatest common divisor, which is never negative.
pub fn Whole.gcd(self, other: Whole) -> Whole {
  claim result.exact() == euclid.gcd(@exact(), other.exact())

  proof euclid.ignores_order_and_signs(@exact(), other.exact())
  if @is_one() or other.is_one() { return :small(1) }
  match (self, other) {
    (:small(m), :small(n)) => :small(short_gcd(m, n))
    (:large(_), :small(0)) => @abs()
    (:small(0), :large(_)) => other.abs()
    (:large(m), :small(n)) | (:small(n), :large(m)) => {
      :small(short_gcd(n.abs(), remainder(m.value, n)))
    }
    (:large(m), :large(n)) => of_integer(long_gcd(m.magnitude, n.magnitude).to_integer())
  }
}

inline fn short_gcd(m: Small, n: Small) -> Small {
  claim result == euclid.gcd(m, n)

  common = m.gcd(n)
  prove if m != 0 or n != 0 { common == euclid.gcd(m, n) } by {
    euclid.divides_both(m, n)
    euclid.is_greatest_by_division(m, n, common)
  }

  common
}

// The library has one of these, but its result isn't proved.
fn long_gcd(m: Nat, n: Nat) -> Nat {
  claim result.value() == euclid.gcd(m.value(), n.value())

  var a = copy m, b = copy n
  while a.div_rem(b) is some(division) {
    invariant euclid.gcd(a.value(), b.value()) == euclid.gcd(m.value(), n.value())

    a = replace(edit b, division.remainder)
    if b.bit_length() > 64 { (a, b) = several_steps(a, b) }
  }

  a
}

// Lehmer's shortcut takes Euclid's steps on the leading bits, and then applies them all at once. A
// step that's wrong for the whole numbers still keeps their gcd. `a` has to be the larger.
fn several_steps(take a: Nat, take b: Nat) -> (Nat, Nat) {
  claim euclid.gcd(result.0.value(), result.1.value()) == euclid.gcd(a.value(), b.value())

  shift = a.bit_length() - 62
  var high = leading_bits(a, shift), low = leading_bits(b, shift), p = 1, q = 0, r = 0, s = 1
  while low >= 1 << 32 {
    // So the steps can be undone, which is why they keep the gcd.
    invariant euclid.size(p * s - q * r) == 1

    times = high / low
    (high, low) = (low, high % low)
    (p, q, r, s) = (r, s, p - times * r, q - times * s)
  }

  (m, n) = (a.to_integer(), b.to_integer())
  (first, second) = (m.mul_int(p).add(n.mul_int(q)), m.mul_int(r).add(n.mul_int(s)))
  proof euclid.steps_keep_gcd(m.value(), n.value(), p, q, r, s)
  (take first.magnitude, take second.magnitude)
}

fn leading_bits(n: Nat, shift: Size) -> Int { Int(n.shr(shift).to_u64() else panic("it's short")) }

// What's left of dividing one by the other, with neither's sign.
fn remainder(number: Integer, divisor: Small) -> Small {
  require divisor != 0
  claim result == number.magnitude.value() % euclid.size(divisor)

  limbs = number.magnitude.limbs
  var left: u64 = 0
  spec var quotient = 0
  for at, limb in reverse limbs {
    // This is long division, of the limbs that are done.
    invariant big.limbs_value(limbs[at..]) == quotient * euclid.size(divisor) + left

    (digit, rest) = left.div_wide(limb, u64(divisor.abs()))
    spec quotient = quotient * (1 << 64) + digit
    left = rest
  }

  Int(left)
}

// `divisor` has to be a factor of this number.
pub fn Whole.divided(self, divisor: Whole) -> Whole {
  claim result.exact() * divisor.exact() == @exact()

  if divisor.is_one() { return self }
  if self is :small(m) and divisor is :small(n) and n > 0 and m % n == 0 { return of(m / n) }

  division = @to_integer().div_rem_truncated(divisor.to_integer()) else panic("a factor isn't zero")
  if not division.remainder.is_zero() { panic("a factor leaves no remainder") }
  of_integer(division.quotient)
}

pub Whole is Shown {
  fn text(self) -> Text {
    match self {
      :small(n) => "{n}"
      :large(n) => n.decimal()
    }
  }
}
