// Whole numbers of any size, which only allocate if they don't fit in an Int.
import big { Integer }

// Every one of these can be negated.
type Small = Int where it > Int.min_value()
type Large = Integer where (it.to_int() else Int.min_value()) == Int.min_value()

// A number has just one form, so `==` compares values.
pub type Whole = small(Small) | large(Frozen<Large>)

pub spec fn Whole.exact(self) -> Int {
  match self {
    :small(n) => n
    :large(n) => Integer.value(n.value)
  }
}

pub inline fn of(n: Int) -> Whole {
  claim result.exact() == n

  if n > Int.min_value() { :small(n) } else { of_integer(Integer.from_int(n)) }
}

pub fn of_integer(take n: Integer) -> Whole {
  claim result.exact() == n.value()

  if n.to_int() is some(small) and small > Int.min_value() { return :small(small) }
  :large(Frozen.of(n))
}

pub fn Whole.to_integer(self) -> Integer {
  match self {
    :small(n) => Integer.from_int(n)
    :large(n) => n.value
  }
}

pub inline fn Whole.to_int(self) -> Int? {
  if self is :small(n) { n } else { none }
}

pub inline fn Whole.is_zero(self) -> Bool { self is :small(0) }
pub inline fn Whole.is_one(self) -> Bool { self is :small(1) }

pub fn Whole.is_negative(self) -> Bool {
  match self {
    :small(n) => n < 0
    :large(n) => n.negative
  }
}

pub fn Whole.bit_length(self) -> Int {
  match self {
    :small(n) => u64(n.abs()).bit_width()
    :large(n) => n.magnitude.bit_length()
  }
}

pub fn Whole.negated(self) -> Whole {
  match self {
    :small(n) => :small(-n)
    :large(n) => of_integer(n.neg())
  }
}

pub fn Whole.abs(self) -> Whole {
  if @is_negative() { @negated() } else { self }
}

pub inline fn Whole.plus(self, other: Whole) -> Whole {
  claim result.exact() == @exact() + other.exact()

  if self is :small(a) and other is :small(b) and a.checked_add(b) is some(sum) { return of(sum) }
  long_sum(self, other)
}

fn long_sum(a: Whole, b: Whole) -> Whole {
  of_integer(match (a, b) {
    (:large(m), :large(n)) => m.add(n.value)
    (:large(m), :small(n)) | (:small(n), :large(m)) => m.add_int(n)
    (:small(m), :small(n)) => Integer.from_int(m).add_int(n)
  })
}

pub inline fn Whole.times(self, other: Whole) -> Whole {
  claim result.exact() == @exact() * other.exact()

  if self is :small(a) and other is :small(b) and a.checked_mul(b) is some(product) {
    return of(product)
  }

  long_product(self, other)
}

fn long_product(a: Whole, b: Whole) -> Whole {
  if a.is_one() { return b }
  if b.is_one() { return a }
  of_integer(match (a, b) {
    (:large(m), :large(n)) => m.mul(n.value)
    (:large(m), :small(n)) | (:small(n), :large(m)) => m.mul_int(n)
    (:small(m), :small(n)) => Integer.from_int(m).mul_int(n)
  })
}

pub fn Whole.pow(self, count: Size) -> Whole { of_integer(@to_integer().pow(count)) }

// The greatest common divisor, which is never negative.
pub fn Whole.gcd(self, other: Whole) -> Whole {
  claim result.exact() >= 0

  if @is_one() or other.is_one() { return :small(1) }
  match (self, other) {
    (:small(m), :small(n)) => :small(m.gcd(n))
    (:large(_), :small(0)) => @abs()
    (:small(0), :large(_)) => other.abs()
    (:large(m), :small(n)) | (:small(n), :large(m)) => :small(n.gcd(remainder(m.value, n)))
    (:large(m), :large(n)) => of_integer(m.magnitude.gcd(n.magnitude).to_integer())
  }
}

// What's left of dividing one by the other, with neither's sign.
fn remainder(number: Integer, divisor: Small) -> Int {
  var left: u64 = 0
  for limb in reverse number.magnitude.limbs { left = left.div_wide(limb, u64(divisor.abs())).1 }
  Int(left)
}

// `divisor` has to be a factor of this number.
pub fn Whole.divided(self, divisor: Whole) -> Whole {
  claim result.exact() * divisor.exact() == @exact()

  if divisor.is_one() { return self }
  if self is :small(m) and divisor is :small(n) and n > 0 and m % n == 0 { return of(m / n) }

  division = @to_integer().div_rem_truncated(divisor.to_integer()) else panic("a factor isn't zero")
  if not division.remainder.is_zero() { panic("a factor leaves no remainder") }
  of_integer(division.quotient)
}

pub Whole is Shown {
  fn text(self) -> Text {
    match self {
      :small(n) => "{n}"
      :large(n) => n.decimal()
    }
  }
}
