// Works out true values, with more and more precision until the question is settled.
import ./elementary { Precision }
import ./formula { Id }
import ./live_values { LiveValues }
import ./numbers
import ./rounding { Digits }
import ./steps { Steps }
import ./value { Effort, Refusal, Value }

pub type Form = exact | digits(Digits)

// How many digits past those that were asked for are tried before giving up.
const extra_digits = 2000

// These make up for what the steps' own rounding loses.
const spare_bits = 128

// Long fractions are slower than intervals, so any that can wait are left to the last attempt.
const short_fraction_bits = 62

// Fails unless each step has a value. `point` is none if the steps are themselves a point's.
pub fn judge(typed: Steps, point: Steps?, form: Form) {
  var attempt = first_attempt(form)
  _ = settle(typed, point, edit attempt)
}

pub fn exactly(derivative: Steps, point: Steps) -> Text {
  // Exact steps are worked out in full, so the answer is the same whichever attempt settles the
  // rest.
  var attempt = first_attempt(:exact, keeps_exact: true)
  :rational(number, true) = settle(derivative, point, edit attempt) else fail Refusal.not_a_fraction
  "{number.reduced()}"
}

pub fn to_digits(derivative: Steps, point: Steps, digits: Digits) -> Text {
  var attempt = first_attempt(:digits(digits))
  loop {
    found = settle(derivative, point, edit attempt)
    if rounded(found, digits, attempt) is some(text) { return text }
    if attempt.is_last() { fail Refusal.unsettled_range }
    attempt.try_harder()
  }
}

// Returns none if this attempt didn't settle the digits. The last one settles for a bound.
fn rounded(found: Value, digits: Digits, attempt: Attempt) -> Text? {
  match found {
    :rational(number, _) => rounding.of_fraction(number.reduced(), digits)
    :near(bounds) => {
      bits = attempt.effort.bits()
      if rounding.of_interval(bounds.value, digits, bits) is some(text) { return text }
      if attempt.is_last() { rounding.with_bound(bounds.value, digits, bits) } else { none }
    }
    :unbounded => none
  }
}

// Raising the effort

// One go through the steps. The precision is raised to `max_bits`, and then fractions may be long.
type Attempt { effort: Effort, max_bits: Int }

fn first_attempt(form: Form, keeps_exact: Bool = false) -> Attempt {
  digits = if form is :digits(count) { count } else { 0 }
  precision = Precision(bits_for(digits))
  Attempt {
    effort: Effort { precision, fraction_bits: short_fraction_bits, keeps_exact },
    max_bits: bits_for(digits + extra_digits),
  }
}

// A digit takes just under 3.322 bits.
fn bits_for(digits: Int) -> Int { (digits * 3322).ceil_div(1000) + spare_bits }

fn Attempt.is_last(self) -> Bool { @effort.fraction_bits == value.max_exact_bits }

fn Attempt.try_harder(edit self) {
  bits = @effort.bits()
  if bits < @max_bits {
    @effort.precision = Precision(if 3 * bits < @max_bits { 2 * bits } else { @max_bits })
  } else {
    @effort.fraction_bits = value.max_exact_bits
  }
}

// Returns the root's value, from the first attempt that shows each step to be defined.
fn settle(steps: Steps, point: Steps?, edit attempt: Attempt) -> Value {
  loop {
    return value_at(steps, point, attempt) catch e {
      if e is not :unsettled or attempt.is_last() { fail e }
      attempt.try_harder()
      continue
    }
  }
}

// Going through the steps

fn value_at(steps: Steps, point: Steps?, attempt: Attempt) -> Value {
  x: Value? = if point is some(of_point) { value_at(of_point, none, attempt) } else { none }
  var values = LiveValues(steps.formula), refusals = Refusals {}
  for id in 0..u32(steps.formula.cells.size) {
    found = step(steps, id, x, values, attempt.effort) catch e {
      refusals.note(e)
      Value.unbounded
    }

    if corner_refusal(steps, id, found) is some(refusal) { refusals.note(refusal) }
    values.set(id, found)
  }

  if refusals.chief(attempt.is_last()) is some(refusal) { fail refusal }
  values.at(steps.formula.root)
}

fn step(steps: Steps, id: Id, x: Value?, values: LiveValues, effort: Effort) -> Value {
  cell = steps.formula.cells[id]
  match cell.tag() {
    :small | :fraction => value.exact(numbers.decode(steps.formula.cells, cell))
    :x => x else panic("a point has no x")
    :pi => effort.pi()
    :sum => effort.sum(values.at(cell.left()), values.at(cell.right()))
    :scaled | :product => effort.product(values.at(cell.left()), values.at(cell.right()))
    :power => {
      (base, exponent) = (values.at(cell.left()), values.at(cell.right()))
      if steps.moving_powers.has(id) { value.refuse_jump(base, exponent) }
      effort.power(base, exponent)
    }
    :call => effort.call(steps.formula.function(id), values.at(cell.left()))
    // These are parts of a number, and aren't operands.
    :digit | :positive | :negative => :unbounded
    :forwarded => panic("this kind of cell can't be here")
  }
}

// Why there's no slope to give, if this is the argument of `abs` or `sign` and may be 0.
fn corner_refusal(steps: Steps, id: Id, found: Value) -> Refusal? {
  if steps.corner_arguments.has(id) { found.refusal_at_corner() } else { none }
}

// Choosing which refusal to report

type Refusals { noted: List<Refusal> = [] }

// An undefined step is the best thing to report, so this fails with that at once. Any other waits,
// since a later step may be plainly undefined.
fn Refusals.note(edit self, refusal: Refusal) {
  if refusal is :undefined { fail refusal }
  @noted.push_unique(refusal)
}

fn Refusals.chief(self, is_last: Bool) -> Refusal? {
  if @noted.is_empty() { return none }

  // A corner waits for an unsettled step, which another attempt may find undefined.
  if @noted.has(:corner) {
    return if @noted.has(:unsettled) and not is_last { :unsettled } else { :corner }
  }

  if @noted.has(:out_of_range) { :out_of_range } else { :unsettled }
}
