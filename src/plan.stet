// Works out how to take many derivatives in one leap, without building the ones in between.
//
// The simplifier's rules make these exact, cell for cell, for any expressions a and b and number c:
//
//     D(add(a, b)) = add(D(a), D(b))        D(scale(c, a)) = scale(c, D(a))
//
// So if D(u*v) is p*s + q*t, then D^k(u*v) is p*D^(k-1)(s) + q*D^(k-1)(t). A plan has a level for
// each k, from the order down to 0, which lists the terms whose kth derivative is needed, and how
// to get that from the next level. A pass at a time, a product's derivatives take about n^3 cells,
// and nearly all are debris. With a plan they take n^2, and nearly all are in the answer.
import ./algebra
import ./cell
import ./heap { Handle, Heap }
import ./memory
import ./pass

// A cell that the plan holds on the shadow stack, by its position in `parts`. Unlike an address,
// that stays the same through a collection.
pub type Part = u32

pub const zero: Part = 0
pub const one: Part = 1

// A number, times the value of the step at this position in its level. If the number is `zero`,
// there's no such step.
pub data Multiple { coefficient: Part, step: u32 }

const nothing = Multiple { coefficient: zero, step: 0 }

pub type Step =
  | product(Part, Part)            // On the last level, where no derivatives are left to take.
  | from_next(Multiple, Multiple)  // The sum of two values of the next level.
  | from_same(Multiple, Multiple)  // The sum of two earlier values of its own level.
  | linear_times_sum(LinearTimesSum)

// If D(u) is a number c, then D^k(u*v) is c*D^(k-1)(v), added k times to u*D^k(v). So it needs only
// two of v's derivatives, where a product of other factors needs them all. The chain rule makes one
// of these for every function of x^2.
//
// That's only exact if each derivative of v is still a sum, with no coefficient to move outside.
// Once two terms combine or one vanishes, that stays so at every later order, so it's enough to
// look at D^k(v) when it has been built.
pub data LinearTimesSum {
  u: Part,
  v: Part,
  same: u32,  // The step for v on this level, which is a `from_same`.
  next: u32,  // The step for v on the next level.
}

// It would have more steps than the heap has cells.
pub data PlanTooLong {}

// An expression, as a number times the rest. A number's rest is `one`.
type Term { coefficient: Part, rest: Part }

// What the product rule needs to know of a factor. A base is a part without its exponent.
type Slope { derivative: Part, term: Term, base: Part, base_of_rest: Part }

// A step that was made for a product, along with its other factor.
type Latest { other: Part = zero, step: Int = -1 }

type Held {
  handle: Handle,
  slope: Slope? = none,
  operands: (Part, Part)? = none,

  // A sum is split into its terms, unless it's the derivative of a sum that wasn't. That's being
  // worked out an order at a time anyway, and splitting it would only find the same cells again.
  can_split: Bool,
}

pub type Plan {
  pub readonly steps: List<Step> = [],
  pub readonly level_starts: List<Size> = [],
  pub readonly root: Multiple = nothing,  // The answer, from the first level.

  parts: List<Held> = [],
  by_identity: Map<u32, Part> = Map(),
  collections: Int = 0,  // The identities are from after this many.
  free_slot: Handle,     // The shadow stack's first slot after the parts.

  // These find a step of the level that's being made. Most factors are in just one of its products.
  start: Size = 0,
  latest: List<Latest> = [],
  crowded: Map<(Part, Part), u32> = Map(),
  is_last_level: Bool = false,
}

// Sums that are nested deeper than this aren't split, which bounds the recursion.
const max_split_depth = 10_000

// Leaves the plan's parts on the shadow stack, for the caller to release.
pub fn Plan.new(edit heap: Heap, expression: Handle, order: Size) -> Plan {
  var plan = first_level(edit heap, expression, order)
  for level in 1..=order {
    plan.add_level(edit heap, is_last: level == order)
    if plan.steps.size > heap.limit { fail PlanTooLong {} }
  }

  plan
}

fn first_level(edit heap: Heap, expression: Handle, order: Size) -> Plan {
  var plan = Plan { free_slot: heap.mark() }

  // About what one product needs.
  plan.steps.reserve(memory.padded(min(order * order / 2, 1 << 20), item_bytes: 20))
  _ = plan.keep(edit heap, heap.leaf(cell.zero))
  _ = plan.keep(edit heap, heap.leaf(cell.one))
  plan.begin_level(is_last: order == 0)
  plan.root = plan.multiple_of(edit heap, plan.keep(edit heap, expression))
  plan
}

// Differentiates each product of the newest level, which makes the next.
inline fn Plan.add_level(edit self, edit heap: Heap, is_last: Bool) {
  start = @start
  @begin_level(is_last)
  for at in start..@start {
    step: Step = match @steps[at] {
      :product(u, v) => @differentiate(edit heap, u, v)
      :linear_times_sum(known) => {
        :linear_times_sum(LinearTimesSum { ..known, next: @step_for(edit heap, known.v) })
      }
      :from_next(_, _) | :from_same(_, _) => continue
    }

    @steps[at] = step
  }
}

pub inline fn Plan.handle(self, part: Part) -> Handle { @parts[part].handle }

// The derivative of a LinearTimesSum's `u`.
pub fn Plan.slope_of_linear(self, u: Part) -> Part {
  (@parts[u].slope else panic("it was found to be linear")).derivative
}

fn Plan.begin_level(edit self, is_last: Bool) {
  @start = @steps.size
  @level_starts.push(@start)
  @crowded.clear()
  @is_last_level = is_last
}

// A term that isn't a product is listed as `one` times itself, and the same rule serves for it.
inline fn Plan.differentiate(edit self, edit heap: Heap, u: Part, v: Part) -> Step {
  (du, dv) = (@slope(edit heap, u), @slope(edit heap, v))
  first = if du.term.coefficient == zero {
    nothing
  } else if du.base_of_rest == dv.base {
    @merged(edit heap, du.derivative, v)
  } else {
    @times(edit heap, du.term.coefficient, du.term.rest, v)
  }

  second = if dv.term.coefficient == zero {
    nothing
  } else if du.base == dv.base_of_rest {
    @merged(edit heap, u, dv.derivative)
  } else {
    @times(edit heap, dv.term.coefficient, u, dv.term.rest)
  }

  :from_next(first, second)
}

// The factors have different bases, so their product wouldn't be simplified.
inline fn Plan.times(edit self, edit heap: Heap, coefficient: Part, u: Part, v: Part) -> Multiple {
  step = if u == one or v == one {
    @step_for(edit heap, if u == one { v } else { u })
  } else {
    @step_for_product(edit heap, u, v, max_split_depth)
  }

  Multiple { coefficient, step }
}

fn Plan.merged(edit self, edit heap: Heap, a: Part, b: Part) -> Multiple {
  product = algebra.multiply(edit heap, @handle(a), @handle(b))
  @multiple_of(edit heap, @keep(edit heap, product))
}

// Adding steps to the newest level

fn Plan.multiple_of(
  edit self,
  edit heap: Heap,
  part: Part,
  depth: Int = max_split_depth,
) -> Multiple {
  Term { coefficient, rest } = @term(edit heap, part)
  if coefficient == zero { return nothing }
  Multiple { coefficient, step: @step_for(edit heap, rest, depth) }
}

fn Plan.step_for(edit self, edit heap: Heap, part: Part, depth: Int = max_split_depth) -> u32 {
  if heap.cell(@handle(part)).is_a(:product) {
    (u, v) = @operands(edit heap, part)
    return @step_for_product(edit heap, u, v, depth)
  }

  if @find_step(one, part) is some(step) { return step }
  if not @should_split(part, depth) { return @add_step(one, part, :product(one, part)) }

  (left, right) = @operands(edit heap, part)
  first = @multiple_of(edit heap, left, depth - 1)
  second = @multiple_of(edit heap, right, depth - 1)
  @add_step(one, part, :from_same(first, second))
}

inline fn Plan.should_split(self, part: Part, depth: Int) -> Bool {
  @parts[part].can_split and depth > 0 and not @is_last_level
}

inline fn Plan.step_for_product(edit self, edit heap: Heap, u: Part, v: Part, depth: Int) -> u32 {
  if @find_step(u, v) is some(step) { return step }
  if @should_split(v, depth) and @linear_times_sum(edit heap, u, v, depth) is some(step) {
    return @add_step(u, v, :linear_times_sum(step))
  }

  @add_step(u, v, :product(u, v))
}

// Its `next` is filled in along with the next level.
fn Plan.linear_times_sum(
  edit self,
  edit heap: Heap,
  u: Part,
  v: Part,
  depth: Int,
) -> LinearTimesSum? {
  du = @slope(edit heap, u)
  if du.term.rest != one or du.term.coefficient == zero or du.base != u { return none }

  same = @step_for(edit heap, v, depth)
  if @steps[@start + same] is not :from_same(_, _) { return none }
  LinearTimesSum { u, v, same, next: 0 }
}

// Each part has a slot for itself alone, and one for a product that it's the second factor of.
inline fn latest_slot(u: Part, v: Part) -> Int { 2 * Int(v) + Int(u == one) }

inline fn Plan.find_step(self, u: Part, v: Part) -> u32? {
  known = @latest[latest_slot(u, v)]
  if known.step < @start { return none }
  if known.other == u { u32(known.step - @start) } else { @crowded.get((u, v)) }
}

inline fn Plan.add_step(edit self, u: Part, v: Part, step: Step) -> u32 {
  position = u32(@steps.size - @start)
  if @latest[latest_slot(u, v)].step < @start {
    @latest[latest_slot(u, v)] = Latest { other: u, step: @steps.size }
  } else {
    @crowded[(u, v)] = position
  }

  @steps.push(step)
  position
}

// Holding parts

// Also releases every handle that was made since the last part was kept.
fn Plan.keep(edit self, edit heap: Heap, expression: Handle) -> Part {
  handle = heap.keep_only(expression, first: @free_slot)
  if @collections != heap.collections() {
    @collections = heap.collections()
    @by_identity.clear()
    for part, held in @parts { @by_identity[heap.identity(held.handle)] = u32(part) }
  }

  part = @by_identity.get_or_insert(heap.identity(handle), u32(@parts.size))
  if part < @parts.size {
    heap.release(handle)
  } else {
    @parts.push(Held { handle, can_split: heap.cell(handle).is_a(:sum) })
    @latest.extend([Latest {}, Latest {}])
    @free_slot = heap.mark()
  }

  part
}

fn Plan.operands(edit self, edit heap: Heap, part: Part) -> (Part, Part) {
  if @parts[part].operands is some(known) { return known }

  left = @keep(edit heap, heap.left(@handle(part)))
  right = @keep(edit heap, heap.right(@handle(part)))
  @parts[part].operands = (left, right)
  (left, right)
}

fn Plan.term(edit self, edit heap: Heap, part: Part) -> Term {
  whole = heap.cell(@handle(part))
  if whole.is_number() { return Term { coefficient: part, rest: one } }
  if not whole.is_a(:scaled) { return Term { coefficient: one, rest: part } }
  (coefficient, rest) = @operands(edit heap, part)
  Term { coefficient, rest }
}

fn Plan.base(edit self, edit heap: Heap, part: Part) -> Part {
  @keep(edit heap, algebra.base_of(edit heap, @handle(part)))
}

inline fn Plan.slope(edit self, edit heap: Heap, part: Part) -> Slope {
  @parts[part].slope else @work_out_slope(edit heap, part)
}

fn Plan.work_out_slope(edit self, edit heap: Heap, part: Part) -> Slope {
  derivative = @keep(edit heap, pass.differentiate(edit heap, @handle(part)))
  term = @term(edit heap, derivative)
  if heap.cell(@handle(part)).is_a(:sum) { @parts[term.rest].can_split = false }

  slope = Slope {
    derivative,
    term,
    base: @base(edit heap, part),
    base_of_rest: @base(edit heap, term.rest),
  }

  @parts[part].slope = slope
  slope
}
