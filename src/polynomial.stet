// Sums of monomials, for multiplying a formula out. Terms stay in the order that they first appear.
import ./fraction { Fraction }
import ./monomials { Monomial, Monomials }
import ./terms { Factor }
import ./whole { Whole }

// This bounds the effort. A step that would make more terms than this gives none.
const max_terms = 128

type Term { count: Whole, monomial: Monomial }

// Nearly every count fits in an Int, and a list of these is much quicker to add and to drop.
type ShortTerm { count: Int, monomial: Monomial }

// No two have the same monomial, and no count is 0.
type Terms = short(List<ShortTerm>) | long(List<Term>)

// Its terms, times `scale`. With the fractions in `scale`, gathering terms takes no division, and
// multiplying by a number copies none.
pub type Polynomial { scale: Fraction, terms: Frozen<Terms> }

pub fn zero() -> Polynomial { of(fraction.whole(1), []) }

pub fn lone_term(scale: Fraction, monomial: Monomial) -> Polynomial {
  if scale.is_zero() { return zero() }
  Polynomial { scale, terms: Frozen.of(:short([ShortTerm { count: 1, monomial }])) }
}

fn of(scale: Fraction, take terms: List<Term>) -> Polynomial {
  var short = List<ShortTerm>()
  short.reserve_exact(terms.size)
  for at in 0..terms.size {
    count = terms[at].count.to_int()
      else return Polynomial { scale, terms: Frozen.of(:long(terms)) }
    short.push(ShortTerm { count, monomial: terms[at].monomial })
  }

  Polynomial { scale, terms: Frozen.of(:short(short)) }
}

fn Polynomial.size(self) -> Size {
  match @terms.value {
    :short(terms) => terms.size
    :long(terms) => terms.size
  }
}

inline fn Polynomial.term(self, at: Int) -> Term {
  match @terms.value {
    :short(terms) => Term { count: whole.of(terms[at].count), monomial: terms[at].monomial }
    :long(terms) => terms[at]
  }
}

// `factor` mustn't be 0.
pub fn Polynomial.times(self, factor: Fraction) -> Polynomial {
  Polynomial { scale: @scale.times(factor), terms: @terms }
}

// Each term's coefficient and monomial.
pub fn Polynomial.list(self) -> List<(Fraction, Monomial)> {
  List.filled_by(@size(), at => {
    Term { count, monomial } = @term(at)
    (@scale.times(Fraction(count, :small(1))), monomial)
  })
}

pub type Expander {
  pub monomials: Monomials = Monomials(),
  places: List<u8> = [0],  // Where each monomial is in the sum that's being gathered, from 1, or 0.
}

pub fn Expander.new() -> Expander { Expander {} }

pub fn Expander.lone_factor(edit self, take factor: Factor) -> Polynomial {
  lone_term(fraction.whole(1), @monomials.extended(monomials.unit, factor))
}

pub fn Expander.add(edit self, a: Polynomial, b: Polynomial) -> Polynomial? {
  if a.size() + b.size() > max_terms { return none }

  (scale, a_times, b_times) = common_scale(a.scale, b.scale)
  @places.grow_to(@monomials.count(), 0)
  if a.terms.value is :short(first)
      and b.terms.value is :short(second)
      and a_times is :small(p)
      and b_times is :small(q)
      and add_short(edit @places, p, first, q, second) is some(terms) {
    return Polynomial { scale, terms: Frozen.of(:short(terms)) }
  }

  var terms = List<Term>()
  terms.reserve_exact(a.size() + b.size())
  for at in 0..a.size() {
    @gather(edit terms, a.term(at).count.times(a_times), a.term(at).monomial)
  }

  for at in 0..b.size() {
    @gather(edit terms, b.term(at).count.times(b_times), b.term(at).monomial)
  }

  @finish_gathering(edit terms)
  of(scale, terms)
}

// Returns the largest number that goes into both a whole number of times, and those two counts.
fn common_scale(a: Fraction, b: Fraction) -> (Fraction, Whole, Whole) {
  if a.is_one() and b.is_whole() or b.is_one() and a.is_whole() {
    return (fraction.whole(1), a.numerator, b.numerator)
  }

  top = a.numerator.gcd(b.numerator)
  common = a.denominator.gcd(b.denominator)
  (a_only, b_only) = (a.denominator.divided(common), b.denominator.divided(common))
  (
    fraction.in_lowest_terms(top, a.denominator.times(b_only)),
    a.numerator.divided(top).times(b_only),
    b.numerator.divided(top).times(a_only),
  )
}

// Returns p*a + q*b, or none if a count overflows.
fn add_short(
  edit places: [u8],
  p: Int,
  a: [ShortTerm],
  q: Int,
  b: [ShortTerm],
) -> List<ShortTerm>? {
  require a.size + b.size <= max_terms

  var sum = List<ShortTerm>()
  sum.reserve_exact(a.size + b.size)
  sum.extend(a)
  if p != 1 {
    for edit term in sum { term.count = try term.count.checked_mul(p) }
  }

  for at, term in a { places[term.monomial] = u8(at + 1) }
  has_canceled = gather_short(places, edit sum, q, b)
  for term in a { places[term.monomial] = 0 }

  if try has_canceled { sum.retain(term => term.count != 0) }
  sum
}

// Returns whether any count became 0, or none if one overflows.
fn gather_short(places: [u8], edit sum: List<ShortTerm>, q: Int, b: [ShortTerm]) -> Bool? {
  var has_canceled = false
  for term in b {
    (count, place) = (try term.count.checked_mul(q), places[term.monomial])
    if place == 0 {
      sum.push(ShortTerm { count, monomial: term.monomial })
    } else {
      edit like = sum[place - 1]
      like.count = try like.count.checked_add(count)
      if like.count == 0 { has_canceled = true }
    }
  }

  has_canceled
}

inline fn Expander.gather(
  edit self,
  edit terms: List<Term>,
  take count: Whole,
  monomial: Monomial,
) {
  place = @places[monomial]
  if place == 0 {
    terms.push(Term { count, monomial })
    @places[monomial] = u8(terms.size)
  } else {
    terms[place - 1].count = terms[place - 1].count.plus(count)
  }
}

fn Expander.finish_gathering(edit self, edit terms: List<Term>) {
  var has_canceled = false
  for term in terms {
    @places[term.monomial] = 0
    has_canceled |= term.count.is_zero()
  }

  if has_canceled { terms.retain(term => not term.count.is_zero()) }
}

pub fn Expander.multiply(edit self, a: Polynomial, b: Polynomial) -> Polynomial? {
  if a.size() * b.size() > max_terms { return none }

  var terms = List<Term>()
  terms.reserve_exact(a.size() * b.size())
  for i in 0..a.size() {
    left = a.term(i)
    for j in 0..b.size() {
      right = b.term(j)
      monomial = @monomials.times(left.monomial, right.monomial)
      if monomial >= @places.size { @places.grow_to(2 * @monomials.count(), 0) }
      @gather(edit terms, left.count.times(right.count), monomial)
    }
  }

  @finish_gathering(edit terms)
  reduced(a.scale.times(b.scale), terms)
}

// Cancels what the counts have in common with the denominator, or powers would keep doubling it.
fn reduced(scale: Fraction, take terms: List<Term>) -> Polynomial {
  if scale.is_whole() { return of(scale, terms) }

  var common = scale.denominator
  for term in terms { common = common.gcd(term.count) }
  for edit term in terms { term.count = term.count.divided(common) }
  of(scale.times(Fraction(common, :small(1))), terms)
}
