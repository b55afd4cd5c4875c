// What claims mean by a greatest common divisor, and the facts that lowest terms rest on. None of
// this runs.

pub spec fn size(n: Int) -> Int {
  if n < 0 { -n } else { n }
}

pub spec fn gcd(a: Int, b: Int) -> Int {
  claim result >= 0 and (result == 0) == (a == 0 and b == 0)
  decreases size(b)

  if b == 0 { size(a) } else { gcd(size(b), size(a) % size(b)) }
}

pub spec fn is_coprime(a: Int, b: Int) -> Bool { gcd(a, b) == 1 }

spec data Pair { a: Int, b: Int }

// The gcd is this many of each number, added together.
spec fn weights(a: Int, b: Int) -> Pair {
  claim result.a * a + result.b * b == gcd(a, b)
  decreases size(b)

  if b == 0 {
    return Pair { a: if a < 0 { -1 } else { 1 }, b: 0 }
  }

  next = weights(size(b), size(a) % size(b))
  of_b = next.a - size(a) / size(b) * next.b
  Pair { a: if a < 0 { -next.b } else { next.b }, b: if b < 0 { -of_b } else { of_b } }
}

// Each number is the gcd times one of these.
spec fn quotients(a: Int, b: Int) -> Pair {
  claim result.a * gcd(a, b) == a and result.b * gcd(a, b) == b
  decreases size(b)

  if b == 0 {
    return Pair { a: if a < 0 { -1 } else { 1 }, b: 0 }
  }

  next = quotients(size(b), size(a) % size(b))
  of_a = size(a) / size(b) * next.a + next.b
  Pair { a: if a < 0 { -of_a } else { of_a }, b: if b < 0 { -next.a } else { next.a } }
}

// Two positive numbers that divide each other are equal.
proof fn mutual_factors(a: Int, b: Int, p: Int, q: Int) {
  require a > 0, b > 0, a == p * b, b == q * a
  claim a == b
}

// A common factor that's also p*a + q*b is the greatest.
pub proof fn is_greatest(a: Int, b: Int, factor: Int, a_rest: Int, b_rest: Int, p: Int, q: Int) {
  require factor > 0, a == a_rest * factor, b == b_rest * factor, p * a + q * b == factor
  claim gcd(a, b) == factor

  (w, k) = (weights(a, b), quotients(a, b))
  mutual_factors(gcd(a, b), factor, w.a * a_rest + w.b * b_rest, p * k.a + q * k.b)
}

// So is one that the gcd divides.
pub proof fn is_greatest_by_division(a: Int, b: Int, factor: Int) {
  require factor > 0, a % factor == 0, b % factor == 0, a != 0 or b != 0, factor % gcd(a, b) == 0
  claim gcd(a, b) == factor

  (w, times) = (weights(a, b), factor / gcd(a, b))
  is_greatest(a, b, factor, a / factor, b / factor, times * w.a, times * w.b)
}

pub proof fn divides_both(a: Int, b: Int) {
  require a != 0 or b != 0
  claim a % gcd(a, b) == 0 and b % gcd(a, b) == 0 and gcd(a, b) <= max(size(a), size(b))
}

pub proof fn ignores_order_and_signs(a: Int, b: Int) {
  claim gcd(a, b) == gcd(b, a) and gcd(a, b) == gcd(-a, b) and gcd(a, b) == gcd(size(a), size(b))

  (w, k) = (weights(a, b), quotients(a, b))
  if a != 0 or b != 0 { is_greatest(b, a, gcd(a, b), k.b, k.a, w.b, w.a) }
}

// Any of Euclid's steps, taken together, can be undone in whole numbers.
pub proof fn steps_keep_gcd(a: Int, b: Int, p: Int, q: Int, r: Int, s: Int) {
  require size(p * s - q * r) == 1
  claim gcd(p * a + q * b, r * a + s * b) == gcd(a, b)

  (w, k, sign) = (weights(a, b), quotients(a, b), p * s - q * r)
  (first, second) = (p * a + q * b, r * a + s * b)
  if a != 0 or b != 0 {
    (of_first, of_second) = (sign * (w.a * s - w.b * r), sign * (w.b * p - w.a * q))
    is_greatest(first, second, gcd(a, b), p * k.a + q * k.b, r * k.a + s * k.b, of_first, of_second)
  }
}

proof fn coprime_by(a: Int, b: Int, p: Int, q: Int) {
  require p * a + q * b == 1
  claim is_coprime(a, b)

  is_greatest(a, b, 1, a, b, p, q)
}

pub proof fn dividing_leaves_coprime(a: Int, b: Int, a_rest: Int, b_rest: Int) {
  require b != 0, a_rest * gcd(a, b) == a, b_rest * gcd(a, b) == b
  claim is_coprime(a_rest, b_rest)

  w = weights(a, b)
  coprime_by(a_rest, b_rest, w.a, w.b)
}

pub proof fn factors_are_coprime(a: Int, a_rest: Int, b: Int, b_rest: Int) {
  require is_coprime(a * a_rest, b * b_rest)
  claim is_coprime(a, b)

  w = weights(a * a_rest, b * b_rest)
  coprime_by(a, b, w.a * a_rest, w.b * b_rest)
}

proof fn product_is_coprime(a: Int, b: Int, c: Int) {
  require is_coprime(a, c), is_coprime(b, c)
  claim is_coprime(c, a * b)

  (v, w) = (weights(a, c), weights(b, c))
  coprime_by(c, a * b, v.a * a * w.b + v.b * w.a * b + v.b * w.b * c, v.a * w.a)
}

pub proof fn products_are_coprime(a: Int, b: Int, c: Int, d: Int) {
  require is_coprime(a, c), is_coprime(a, d), is_coprime(b, c), is_coprime(b, d)
  claim is_coprime(a * b, c * d)

  // The product on the left is coprime to each factor on the right, and so to their product.
  product_is_coprime(a, b, c)
  product_is_coprime(a, b, d)
  product_is_coprime(c, d, a * b)
}

// A value can be written in lowest terms in just one way.
pub proof fn lowest_terms_are_unique(a: Int, b: Int, c: Int, d: Int) {
  require b > 0, d > 0, is_coprime(a, b), is_coprime(c, d), a * d == c * b
  claim a == c and b == d

  (v, w) = (weights(a, b), weights(c, d))
  mutual_factors(b, d, w.a * a + w.b * b, v.a * c + v.b * d)
}
