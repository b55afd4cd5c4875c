// Works out whether a formula has a value at a point. That's asked of each step as it's parsed,
// since simplifying and differentiating both give values where there were none: sqrt(x)^2 becomes
// x, and ln(x) becomes 1/x.
//
// A step may be too large or too small for a float, and yet leave no trace in the derivative. So
// each step's sign is followed as well as its value, which is enough to tell that ln(x^201) is
// defined at 100, and isn't at -100.
//
// Nothing here allocates a cell or keeps one alive, so it never changes what fits in a heap.
import ./cell { Cell }
import ./cell_cache { CellCache }
import ./evaluate { Estimate, NoValue }
import ./formula { Function }
import ./fraction { Fraction }
import ./heap { Handle, Heap }
import ./numbers
import ./parser { Operand, Step }

// From best to worst. At a `corner`, a slope is needed where the argument of `abs` or `sign` is 0.
pub type Verdict = defined | in_doubt | corner | undefined

// A step is trusted unless its error lets it be further than this outside its domain.
const edge_tolerance = 1e-6

// `unknown` includes 0.
type Sign = positive | negative | unknown

// What's known of an expression at the point.
type Known { value: Estimate?, sign: Sign }

// What's being judged. A point has no x of its own.
type Subject = point | formula(x: Estimate)

type Judge {
  subject: Subject,
  needs_slope: Bool,
  verdict: Verdict = :defined,  // The worst of any step so far. Only `worsen` changes it.
}

pub fn parse_point(edit heap: Heap, text: Str) -> (Handle, Verdict) {
  parse(edit heap, text, :point, needs_slope: false)
}

pub fn parse_formula(edit heap: Heap, text: Str, x: Estimate, order: Size) -> (Handle, Verdict) {
  parse(edit heap, text, :formula(x), needs_slope: order > 0)
}

fn parse(edit heap: Heap, text: Str, subject: Subject, needs_slope: Bool) -> (Handle, Verdict) {
  var judge = Judge { subject, needs_slope }, cache = CellCache<Known>(needs_digits: false)
  root = parser.parse_with(edit heap, text, (held, step) => judge.step(held, edit cache, step))
  _ = judge.expression(heap, edit cache, root)
  (root, judge.verdict)
}

fn Judge.step(edit self, heap: Heap, edit cache: CellCache<Known>, step: Step) {
  _ = match step {
    :corner(u) => {
      if @needs_slope { @look_for_corner(@expression(heap, edit cache, u)) }
      return
    }
    :divide_by(u) => @raise(@expression(heap, edit cache, u), fraction.whole(-1))
    :sqrt(base) => @raise(@expression(heap, edit cache, base), fraction.half())
    :call(function, argument) => {
      if function is :asin | :acos
          and heap.inspect(argument, exact_value) is some(number)
          and is_beyond_one(number) {
        @worsen(:undefined)
      }

      @call(function, @expression(heap, edit cache, argument))
    }
    :power(base, Operand { handle: exponent, has_x }) => {
      (u, v) = (@expression(heap, edit cache, base), @expression(heap, edit cache, exponent))
      if has_x and @needs_slope { @look_for_jump(u, v) }

      // Simplifying settles this one exactly, even for an exponent that no float holds.
      if heap.cell(base) == cell.zero and numbers.is_number(heap, exponent) { return }
      @power(u, v, heap.inspect(exponent, exact_value))
    }
  }
}

fn Judge.look_for_corner(edit self, argument: Known) {
  if argument.sign is not :unknown { return }
  @worsen(if argument.value?.value == 0.0 { :corner } else { :in_doubt })
}

// 0^0 is 1, but 0 to any other power is 0 or undefined, so there's no slope if the exponent moves.
fn Judge.look_for_jump(edit self, base: Known, exponent: Known) {
  if base.sign is not :unknown or exponent.sign is not :unknown { return }
  is_jump = base.value?.value == 0.0 and exponent.value?.value == 0.0
  @worsen(if is_jump { :undefined } else { :in_doubt })
}

// Whether it's outside -1 to 1.
fn is_beyond_one(number: Fraction) -> Bool {
  number.denominator.minus(number.numerator.abs()).is_negative()
}

fn exact_value(cells: [Cell], part: Cell) -> Fraction? {
  if part.is_number() { numbers.decode(cells, part) } else { none }
}

// Going through the cells

// Judges each cell under `root` that isn't known yet, after its operands.
fn Judge.expression(edit self, heap: Heap, edit cache: CellCache<Known>, root: Handle) -> Known {
  cache.result_for(heap, root, (part, cells, known) => @one_cell(part, cells, known))
}

fn Judge.one_cell(edit self, part: Cell, cells: [Cell], known: CellCache<Known>) -> Known {
  (u, v) = (part.left(), part.right())
  match part.tag() {
    :small | :fraction => @number(numbers.decode(cells, part))
    :x => {
      :formula(x) = @subject else panic("a point has no x")
      known_from(x, :unknown)
    }
    :pi => known_from(evaluate.pi(), :positive)
    :sum => @sum(known.at(u), known.at(v))
    :scaled | :product => @product(known.at(u), known.at(v))
    :power => @power(known.at(u), known.at(v), exact_value(cells, cells[v]))
    :call => match Function.all[v] {
      :sign => @sign(known.at(u))
      function => @call(function, known.at(u))
    }
    :digit | :positive | :negative | :forwarded => panic("the cell isn't an expression")
  }
}

// Judging one operation

fn Judge.number(edit self, number: Fraction) -> Known {
  @settle(() => sign_of_number(number), () => evaluate.of_fraction(number))
}

fn Judge.sum(edit self, u: Known, v: Known) -> Known {
  @settle(() => sign_of_sum(u.sign, v.sign), () => evaluate.add(u.estimate(), v.estimate()))
}

fn Judge.product(edit self, u: Known, v: Known) -> Known {
  @settle(
    () => sign_of_product(u.sign, v.sign),
    () => evaluate.multiply(u.estimate(), v.estimate()),
  )
}

fn Judge.raise(edit self, base: Known, exponent: Fraction) -> Known {
  @power(base, @number(exponent), exponent)
}

fn Judge.power(edit self, base: Known, exponent: Known, exact: Fraction?) -> Known {
  is_whole = exact?.is_whole() else exponent.is_surely_whole()

  // A negative number has only whole powers, so the domain of any other ends at 0.
  if not is_whole and base.sign is not :positive and base.value is some(u) {
    @doubt_if_outside(distance_below_zero(u))
  }

  @settle(
    () => sign_of_power(base.sign, exact),
    () => evaluate.any_power(base.estimate(), exponent.estimate(), exact),
  )
}

fn Judge.call(edit self, function: Function, u: Known) -> Known {
  if function is :asin | :acos and u.value is some(argument) {
    @doubt_if_outside(distance_beyond_one(argument))
  }

  @settle(() => sign_of_call(function, u.sign), () => evaluate.call(function, u.estimate()))
}

// If rounding may have changed a `sign`, it's off by a whole unit. `doubt_if_outside` would only
// catch that near the edge of a domain. With no bound on its error, every later step that isn't
// always defined is in doubt, unless signs alone settle it.
fn Judge.sign(edit self, u: Known) -> Known {
  known = @call(:sign, u)
  estimate = known.value else return known
  if estimate.error == 0.0 { return known }

  // A point's later steps are in the formula, whose x won't show that its error came from a `sign`.
  if @subject is :point { @worsen(:in_doubt) }
  Known { ..known, value: evaluate.in_doubt(estimate.value) }
}

// The step keeps its own estimate, so that later ones can still be found undefined by their signs.
fn Judge.doubt_if_outside(edit self, distance: F64) {
  if distance > edge_tolerance { @worsen(:in_doubt) }
}

// How far below 0 the low end of its error is.
fn distance_below_zero(u: Estimate) -> F64 { u.error - u.value }

// How far outside -1 to 1 the outer end of its error is.
fn distance_beyond_one(u: Estimate) -> F64 { u.value.abs() - 1.0 + u.error }

fn Known.estimate(self) -> Estimate { @value else fail NoValue.too_large }

fn Known.is_surely_whole(self) -> Bool {
  @value is some(estimate) and estimate.error == 0.0 and estimate.value == estimate.value.round()
}

// Signs decide whether an operation is defined if they can, and otherwise its value does.
fn Judge.settle(
  edit self,
  sign_by_rule: fn() -> Sign? fails NoValue,
  work_out: fn() -> Estimate fails NoValue,
) -> Known {
  by_rule = sign_by_rule() catch _ {
    @worsen(:undefined)
    none
  }

  value: Estimate? = evaluate.finite(work_out()) catch e {
    if e is :undefined and by_rule is none { @worsen(:undefined) }
    none
  }

  if by_rule is none and (value?.is_in_doubt() else true) { @worsen(:in_doubt) }
  known_from(value, by_rule else :unknown)
}

fn Judge.worsen(edit self, verdict: Verdict) {
  if Int(verdict) > Int(@verdict) { @verdict = verdict }
}

fn known_from(value: Estimate?, by_rule: Sign) -> Known {
  sign: Sign = match value {
    some(estimate) if estimate.value > estimate.error => :positive
    some(estimate) if estimate.value < -estimate.error => :negative
    else => by_rule
  }

  Known { value, sign }
}

// An operation's sign, from those of its operands. It's none unless they show that the operation is
// defined, and these fail if they show that it isn't.

fn sign_of_number(number: Fraction) -> Sign {
  if number.is_zero() { :unknown } else if number.is_negative() { :negative } else { :positive }
}

fn sign_of_sum(a: Sign, b: Sign) -> Sign {
  if a == b { a } else { :unknown }
}

fn sign_of_product(a: Sign, b: Sign) -> Sign {
  if a is :unknown or b is :unknown { return :unknown }
  if a == b { :positive } else { :negative }
}

// `exact` is the exponent, if that's just a number.
fn sign_of_power(base: Sign, exact: Fraction?) -> Sign? {
  if base is :positive { return :positive }

  exponent = try exact
  if base is :unknown {
    return if exponent.is_whole() and not exponent.is_negative() { :unknown } else { none }
  }

  if not exponent.is_whole() { fail NoValue.undefined }
  if exponent.times(fraction.half()).is_whole() { :positive } else { :negative }
}

fn sign_of_call(function: Function, argument: Sign) -> Sign? {
  match function {
    :exp | :cosh => :positive
    :atan | :sinh | :tanh | :sign => argument
    :abs => if argument is :unknown { :unknown } else { :positive }
    :sin | :cos => :unknown
    :ln if argument is :positive => :unknown
    :ln if argument is :negative => fail NoValue.undefined
    :ln | :tan | :asin | :acos => none
  }
}
