// Reads a formula into the heap, by operator precedence. The operands wait on the shadow stack and
// the operators in a list, so there's no limit on nesting.
import big { Integer }
import scan { Scanner }
import ./algebra
import ./cell { Cell }
import ./formula { Function }
import ./fraction { Fraction }
import ./heap { Handle, Heap }
import ./numbers
import ./whole { Whole }

const digits = ascii_set("0123456789")
const letters = ascii_set_where(c => c.is_letter())

table Operator | symbol: Str | precedence: Int {
  add          | "+"         | 1
  subtract     | "-"         | 1
  multiply     | "*"         | 2
  divide       | "/"         | 2
  power        | "^"         | 4
}

// A minus sign comes between the two, so -x^2 is -(x^2), and 2^-x*3 is (2^-x)*3.
const minus_precedence = 3

// Something that's waiting for its last operand. The last three wait for a ")" too.
type Pending = binary(Operator) | minus | group | call(Function) | sqrt

// `has_x` says whether it was typed with one, which simplifying may have removed.
pub data Operand { handle: Handle, has_x: Bool }

type Parser { input: Scanner, operands: List<Operand> = [], pending: List<Pending> = [] }

// A division, power or function as it was typed, though its operands have been simplified.
pub type Step =
  | divide_by(Handle)
  | power(base: Handle, exponent: Operand)
  | sqrt(Handle)
  | call(Function, Handle)
  // `abs` or `sign` of this, which has a corner where it's 0. So there's no slope to give there.
  | corner(argument: Handle)

pub fn parse(edit heap: Heap, text: Str) -> Handle {
  parse_with(edit heap, text, (_, _) => {})
}

// Passes each step to `on_step` before it's simplified, which may leave no trace of it.
pub fn parse_with(edit heap: Heap, text: Str, on_step: fn(Heap, Step)) -> Handle {
  var parser = Parser { input: scan.new(text) }
  loop {
    parser.read_operand(edit heap)
    while parser.input.skip_to_token() == ')' { parser.close_group(edit heap, on_step) }
    if parser.input.is_at_end() { break }

    operator = parser.read_operator()

    // Only ^ groups to the right, and nothing binds tighter than it does.
    if operator != :power { parser.reduce(edit heap, operator.precedence, on_step) }
    parser.pending.push(:binary(operator))
  }

  parser.reduce(edit heap, 0, on_step)
  if not parser.pending.is_empty() { fail parser.input.error("expected )") }
  parser.pop_operand().handle
}

// This needs no parsing, which may stop at another mistake before it gets to the x.
pub fn mentions_x(text: Str) -> Bool {
  text.bytes.split_where(c => not c.is_letter()).any(name => name == "x")
}

fn Parser.read_operator(edit self) -> Operator {
  for operator in Operator.all {
    if @input.eat(operator.symbol) { return operator }
  }

  fail @input.error("expected one of + - * / ^")
}

// Reads a number or a name, and any signs, functions and parentheses that come before it.
fn Parser.read_operand(edit self, edit heap: Heap) {
  mark = heap.mark()
  loop {
    if @input.eat_token("+") { continue }
    if @input.eat_token("-") {
      @pending.push(:minus)
    } else if @input.eat_token("(") {
      @pending.push(:group)
    } else if @read_atom(edit heap) is some(atom) {
      handle = heap.keep_only(atom, first: mark)
      return @operands.push(Operand { handle, has_x: heap.cell(handle).is_a(:x) })
    }
  }
}

// Returns none after opening a function's call.
fn Parser.read_atom(edit self, edit heap: Heap) -> Handle? {
  start = @input.offset()
  match @input.eat_while(letters) {
    "" => return @read_number(edit heap)
    "x" => return heap.leaf(Cell(:x))
    "pi" => return heap.leaf(Cell(:pi))
    "e" => return algebra.call(edit heap, :exp, heap.leaf(cell.one))
    "sqrt" => @pending.push(:sqrt)
    name =>
      @pending.push(:call(Function.from_name(name) else fail @input.error_at(start, unknown(name))))
  }

  if not @input.eat_token("(") { fail @input.error("expected (") }
  none
}

fn unknown(name: Str) -> Text {
  functions = Function.all.map(function => function.name).join(" ")
  "{name} isn't one of x pi e sqrt {functions}"
}

// Reads 12, 0.25, .5 or 1.5e-3, exactly.
fn Parser.read_number(edit self, edit heap: Heap) -> Handle {
  start = @input.offset()
  before_point = @input.eat_while(digits)
  after_point = if @input.eat(".") { @input.eat_while(digits) } else { "" }
  significand = integer(before_point + after_point)
    else fail @input.error_at(start, "expected a number, a name or (")
  value = Fraction(significand, whole.of(10).pow(after_point.size))
  if not @input.eat("e") { return numbers.store(edit heap, value) }

  is_negative = not @input.eat("+") and @input.eat("-")
  size = integer(@input.eat_while(digits)) else fail @input.error("expected an exponent")
  exponent = Fraction(if is_negative { size.negated() } else { size }, :small(1))
  algebra.scale(edit heap, value, algebra.raise(edit heap, algebra.whole(edit heap, 10), exponent))
}

fn integer(text: Str) -> Whole? {
  whole.of_integer(try Integer.parse_decimal(text, max_digits: text.size))
}

// Applies the waiting operators that bind at least this tightly, back to the last "(".
fn Parser.reduce(edit self, edit heap: Heap, min_precedence: Int, on_step: fn(Heap, Step)) {
  loop {
    match @pending.last() {
      some(:binary(operator)) if operator.precedence >= min_precedence => {
        right = @pop_operand()
        left = @last_operand()
        if operator is :divide { on_step(heap, :divide_by(right.handle)) }
        if operator is :power { on_step(heap, :power(left, right)) }
        @replace_operand(edit heap, apply(edit heap, operator, left, right.handle))
        @operands[@operands.size - 1].has_x |= right.has_x
      }
      some(:minus) if minus_precedence >= min_precedence => {
        @replace_operand(edit heap, algebra.negate(edit heap, @last_operand()))
      }
      else => return
    }

    @pending.pop()
  }
}

fn apply(edit heap: Heap, operator: Operator, left: Handle, right: Handle) -> Handle {
  match operator {
    :add => algebra.add(edit heap, left, right)
    :subtract => algebra.subtract(edit heap, left, right)
    :multiply => algebra.multiply(edit heap, left, right)
    :divide => algebra.divide(edit heap, left, right)
    :power => algebra.power(edit heap, left, right)
  }
}

fn Parser.close_group(edit self, edit heap: Heap, on_step: fn(Heap, Step)) {
  @reduce(edit heap, 0, on_step)
  opened = @pending.pop() else fail @input.error("this ) closes nothing")
  @input.expect_token(")")
  inside = @last_operand()
  if opened is :call(function) { on_step(heap, :call(function, inside)) }
  if opened is :call(:abs | :sign) and @may_move(heap) { on_step(heap, :corner(inside)) }
  if opened is :sqrt { on_step(heap, :sqrt(inside)) }
  @replace_operand(edit heap, match opened {
    :group => inside
    :call(function) => algebra.call(edit heap, function, inside)
    :sqrt => algebra.raise(edit heap, inside, fraction.half())
    :binary(_) | :minus => panic("the operators were just applied")
  })
}

fn Parser.last_operand(self) -> Handle {
  @operands.last()?.handle else panic("an operand was read")
}

// Whether the last operand may change with x.
fn Parser.may_move(self, heap: Heap) -> Bool {
  @operands[@operands.size - 1].has_x and not numbers.is_number(heap, @last_operand())
}

fn Parser.pop_operand(edit self) -> Operand { @operands.pop() else panic("an operand was read") }

// This also releases all that was used to work the new one out.
fn Parser.replace_operand(edit self, edit heap: Heap, new: Handle) {
  replaced = @pop_operand()
  @operands.push(Operand { ..replaced, handle: heap.keep_only(new, first: replaced.handle) })
}
