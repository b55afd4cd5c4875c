// The hot loop of a pass, which visits each cell that needs a derivative after its operands.
//
// It does sums and products itself, by their addresses, and stops for any other cell. It never
// collects, so nothing moves while it works.
//
// Its order depends on the expression alone, and not on addresses. Otherwise the cells that are
// alive at each step, and so whether a problem fits, would depend on when collections happened.
import ./cell { Address }
import ./shortcuts
import ./space { Space }

// The cells from `next` to `last` still need derivatives. Each is an operand of the one after it.
type Run { next: Address, last: Address }

// Each run ends with an operand of the `next` of the run before. A collection makes it useless.
pub type Walk { runs: List<Run> = [] }

pub fn Walk.new() -> Walk { Walk {} }

pub fn Walk.start_at(edit self, root: Address) {
  @runs.clear()
  @runs.push(Run { next: root, last: root })
}

// Returns a cell whose operands have derivatives, for the caller to differentiate before it calls
// again, or none at the end.
pub fn Walk.advance(edit self, edit space: Space) -> Address? {
  while @runs.pop() is some(run) {
    var at = run.next, last = run.last
    while at <= last {
      if space.derivative(at) is not none {
        at += 1
        if at <= last { at += u32(space.differentiate_run(at, last)) }
      } else if unfinished_operand(space, at) is some(operand) {
        if operand + 1 != at {
          @runs.push(Run { next: at, last })
          last = operand
        }

        at = space.start_of_run(operand)
      } else if quick_derivative(edit space, at) is some(derivative) {
        space.remember(at, derivative)
      } else {
        @runs.push(Run { next: at, last })
        return at
      }
    }
  }

  none
}

// Of two, the one that's done last will be next to the cell's derivative, and so in its run. That's
// best for a scaled one, whose own operand is then in the run too.
inline fn unfinished_operand(space: Space, at: Address) -> Address? {
  source = space.cells[at]
  needs_left = (source.has_two_operands() and not source.is_a(:scaled) or source.is_a(:call))
    and space.derivative(source.left()) is none
  needs_right = source.has_two_operands() and space.derivative(source.right()) is none
  if not needs_right {
    return if needs_left { source.left() } else { none }
  }

  if needs_left and not space.cells[source.left()].is_a(:scaled) {
    source.left()
  } else {
    source.right()
  }
}

// The derivative of a sum or a product, unless there's something to simplify or no room.
inline fn quick_derivative(edit space: Space, at: Address) -> Address? {
  source = space.cells[at]
  (u, v) = (source.left(), source.right())
  if source.is_a(:sum) {
    shortcuts.add(edit space, try space.derivative(u), try space.derivative(v))
  } else if source.is_a(:scaled) {
    shortcuts.multiply_by_number(edit space, u, try space.derivative(v))
  } else if source.is_a(:product) {
    first = try shortcuts.multiply(edit space, try space.derivative(u), v, is_slope_first: true)
    second = try shortcuts.multiply(edit space, try space.derivative(v), u, is_slope_first: false)
    shortcuts.add(edit space, first, second)
  } else {
    none
  }
}
