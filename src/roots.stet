// Roots of whole numbers, where those are whole too.
import big { Nat }
import ./whole { Whole }

// Returns none unless it's whole. Only a positive number may have a degree other than 1.
pub fn whole_root(n: Whole, degree: Int) -> Whole? {
  if degree == 1 or n.is_one() { return n }
  if degree >= n.bit_length() { return none }

  found = whole.of_integer(floor_root(n.to_integer().magnitude, degree).to_integer())
  if found.pow(degree) == n { found } else { none }
}

// Newton's method, which comes down from a guess that has the leading half of the bits.
fn floor_root(n: Nat, degree: Int) -> Nat {
  unknown_bits = n.bit_length().ceil_div(degree) / 2
  if unknown_bits == 0 { return Nat.from_u64(1) }

  var guess =
    floor_root(n.shr(unknown_bits * degree), degree).add(Nat.from_u64(1)).shl(unknown_bits)
  loop {
    total = quotient(n, guess.pow(degree - 1)).add(guess.mul(Nat.from_u64(u64(degree - 1))))
    next = quotient(total, Nat.from_u64(u64(degree)))
    if next.compare(guess) >= 0 { return guess }
    guess = next
  }
}

fn quotient(n: Nat, divisor: Nat) -> Nat { n.div_rem(divisor)?.quotient else panic("it isn't 0") }
