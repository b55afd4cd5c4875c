// The steps that true values are worked out from. They're kept outside the heap, so they can be
// gone through again at a higher precision, and they never change what fits in it.
import ./cell { Cell }
import ./cell_cache { CellCache }
import ./formula { Formula, Id }
import ./fraction
import ./heap { Handle, Heap }
import ./numbers
import ./parser { Step }

// Each cell has to have a value, whether or not the root reaches it. `moving_powers` are those that
// mustn't be 0^0, and `corner_arguments` are those of `abs` and `sign` that mustn't be 0.
pub data Steps {
  formula: Formula,
  moving_powers: Set<Id> = Set(),
  corner_arguments: Set<Id> = Set(),
}

pub fn of_formula(formula: Formula) -> Steps { Steps { formula: formula.without_debris() } }

type Recorder {
  steps: Steps = Steps { formula: Formula { cells: [], root: 0 } },
  needs_slope: Bool,
  // By a cell's word, so that one that's copied again isn't added again.
  ids: Map<u64, Id> = Map(),
}

// Returns the simplified formula, and with it each division, power and function that was typed.
pub fn parse(edit heap: Heap, text: Str, order: Size) -> (Handle, Steps) {
  var recorder = Recorder { needs_slope: order > 0 }, copies = CellCache<Id>(needs_digits: true)
  root = parser.parse_with(edit heap, text, (held, step) => recorder.step(held, edit copies, step))
  recorder.steps.formula.root = recorder.expression(heap, edit copies, root)
  (root, take recorder.steps)
}

fn Recorder.step(edit self, heap: Heap, edit copies: CellCache<Id>, step: Step) {
  match step {
    :corner(u) => if @needs_slope {
      @steps.corner_arguments.add(@expression(heap, edit copies, u))
    }
    :divide_by(u) => @raise(@expression(heap, edit copies, u), fraction.whole(-1))
    :sqrt(base) => @raise(@expression(heap, edit copies, base), fraction.half())
    :call(function, argument) => {
      _ = @add(Cell(:call, @expression(heap, edit copies, argument), u32(Int(function))))
    }
    :power(base, exponent) => {
      (u, v) =
        (@expression(heap, edit copies, base), @expression(heap, edit copies, exponent.handle))
      power = @add(Cell(:power, u, v))
      if exponent.has_x and @needs_slope { @steps.moving_powers.add(power) }
    }
  }
}

fn Recorder.raise(edit self, base: Id, exponent: fraction.Fraction) {
  number = @add(numbers.small_cell(exponent) else panic("it's short"))
  _ = @add(Cell(:power, base, number))
}

fn Recorder.add(edit self, cell: Cell) -> Id {
  if @ids.get(cell.word) is some(id) { return id }

  id = u32(@steps.formula.cells.size)
  @steps.formula.cells.push(cell)
  @ids[cell.word] = id
  id
}

// Copies each cell under `root` that hasn't been copied yet, after those that it links to.
fn Recorder.expression(edit self, heap: Heap, edit copies: CellCache<Id>, root: Handle) -> Id {
  copies.result_for(heap, root, (part, _, copied) => @add(part.relinked(link => copied.at(link))))
}
