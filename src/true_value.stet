// Works out true values, with more and more precision until the question is settled.
import ./elementary { Precision }
import ./numbers
import ./rounding { Digits }
import ./steps { Steps }
import ./value { Effort, Refusal, Value }

pub type Form = exact | digits(Digits)

// How many digits past those that were asked for are tried before giving up.
const extra_digits = 2000

// These make up for what the steps' own rounding loses.
const spare_bits = 128

// Long fractions are slower than intervals, so any that can wait are left to the last attempt.
const short_fraction_bits = 62

// One go through the steps.
type Attempt { effort: read Effort, is_last: Bool }

// Fails unless each step has a value. `point` is none if the steps are themselves a point's.
pub fn judge(typed: Steps, point: Steps?, form: Form) {
  _ = settle(typed, point, form, keeps_exact: false, (_, _, _) => "")
}

pub fn exactly(derivative: Steps, point: Steps) -> Text {
  settle(derivative, point, :exact, keeps_exact: true, (found, _, _) => {
    (true, some(number)) = (found.is_exact(), found.fraction()) else fail Refusal.not_a_fraction
    "{number}"
  })
}

pub fn to_digits(derivative: Steps, point: Steps, digits: Digits) -> Text {
  settle(derivative, point, :digits(digits), keeps_exact: false, (found, bits, is_last) => {
    match found {
      :rational(number, _) => rounding.of_fraction(number.reduced(), digits)
      :near(bounds) => {
        text = rounding.of_interval(bounds.value, digits, bits)
        if text is none and is_last {
          rounding.with_bound(bounds.value, digits, bits)
        } else {
          text
        }
      }
      :unbounded => none
    }
  })
}

// `answer` gets the root's value, the bits that were used, and whether that was the last attempt.
// It returns none to ask for another.
fn settle(
  steps: Steps,
  point: Steps?,
  form: Form,
  keeps_exact: Bool,
  answer: fn(Value, Int, Bool) -> Text? fails Refusal,
) -> Text {
  digits = if form is :digits(count) { count } else { 0 }
  most = bits_for(digits + extra_digits)
  var effort = Effort {
    precision: Precision(bits_for(digits)),
    fraction_bits: short_fraction_bits,
    keeps_exact,
  }

  loop {
    is_last = effort.bits() == most and effort.fraction_bits == value.max_exact_bits
    found: Value? = value_at(steps, point, Attempt { effort, is_last }) catch e {
      if e is not :unsettled or is_last { fail e }
      none
    }

    if found is some(root) and answer(root, effort.bits(), is_last) is some(text) { return text }
    if is_last { fail Refusal.unsettled_range }

    if effort.bits() < most {
      effort.precision = Precision(if 3 * effort.bits() < most { 2 * effort.bits() } else { most })
    } else {
      effort.fraction_bits = value.max_exact_bits
    }
  }
}

// A digit takes just under 3.322 bits.
fn bits_for(digits: Int) -> Int { (digits * 3322).ceil_div(1000) + spare_bits }

fn value_at(steps: Steps, point: Steps?, attempt: Attempt) -> Value {
  x: Value? = if point is some(of_point) { value_at(of_point, none, attempt) } else { none }
  last_users = steps.formula.last_users(skips_debris: false)
  var values = List.filled(steps.formula.cells.size, Value.unbounded), refusals = List<Refusal>()
  for id, cell in steps.formula.cells {
    // A later step may be plainly undefined, which is the better thing to say.
    values[id] = step(steps, u32(id), x, values, attempt.effort) catch e {
      if e is :undefined { fail e }
      refusals.push_unique(e)
      Value.unbounded
    }

    if steps.corner_arguments.has(u32(id)) and values[id].refusal_at_corner() is some(refusal) {
      refusals.push_unique(refusal)
    }

    // Millions of long values wouldn't fit in memory, but few are needed at once.
    cell.for_each_operand(operand => {
      if last_users[operand] == id { values[operand] = :unbounded }
    })
  }

  if not refusals.is_empty() { fail chief_of(refusals, attempt.is_last) }
  values[steps.formula.root]
}

// A corner waits for an unsettled step, which another attempt may find undefined.
fn chief_of(refusals: [Refusal], is_last: Bool) -> Refusal {
  if refusals.has(:corner) {
    return if refusals.has(:unsettled) and not is_last { :unsettled } else { :corner }
  }

  if refusals.has(:out_of_range) { :out_of_range } else { :unsettled }
}

fn step(steps: Steps, id: u32, x: Value?, values: [Value], effort: Effort) -> Value {
  cell = steps.formula.cells[id]
  match cell.tag() {
    :small | :fraction => value.exact(numbers.decode(steps.formula.cells, cell))
    :x => x else panic("a point has no x")
    :pi => effort.pi()
    :sum => effort.sum(values[cell.left()], values[cell.right()])
    :scaled | :product => effort.product(values[cell.left()], values[cell.right()])
    :power => {
      (base, exponent) = (values[cell.left()], values[cell.right()])
      if steps.moving_powers.has(id) { value.refuse_jump(base, exponent) }
      effort.power(base, exponent)
    }
    :call => effort.call(steps.formula.function(id), values[cell.left()])
    // These are parts of a number, and aren't operands.
    :digit | :positive | :negative => :unbounded
    :forwarded => panic("this kind of cell can't be here")
  }
}
