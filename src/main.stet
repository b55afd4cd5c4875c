// derive FORMULA [-n ORDER] [--at X]
import cli
import io
import scan
import system
import ./algebra { DivisionByZero }
import ./derivative
import ./domain { Verdict }
import ./evaluate { Estimate, NoValue, evaluate, in_doubt }
import ./formula { Formula }
import ./heap { Handle, Heap, HeapFull, Limit, Statistics }
import ./parser
import ./rounding { Digits }
import ./steps { Steps }
import ./summary
import ./true_value { Form }
import ./value { Refusal }

// Differentiates a formula in x, such as "exp(sin(x))/x^2".
data Options {
  formula: cli.AnyText,
  order: Size = 1,          // how many times to differentiate
  at: cli.AnyText?,         // print the value at this x, such as 0.5 or pi/4
  digits: Digits? = none,   // print its true value, to this many significant digits
  exact: Bool = false,      // print its true value, as a fraction
  max_length: Size = 1000,  // summarise a result that has more characters than this
  heap: Limit = 4_000_000,  // the most cells that each of the two spaces may hold
  collect_always: Bool,     // collect at every allocation, to test the collector
  stats: Bool,              // report the heap's work on standard error
}
  where at is not none or digits is none and not exact, "--digits and --exact need --at",
    digits is none or not exact, "--digits and --exact can't be used together"

Options is cli.Cli {
  formula as "FORMULA",
  order as "-n --order",
  at as "--at X",
  digits as "--digits D",
  heap as "--heap CELLS"
}

// Something that's wrong with --at, and not with the formula.
pub data BadPoint { reason: Text }

fn answer(edit heap: Heap, options: Options) -> Text {
  if options.at is some(at) {
    if options.exact { return true_value_at(edit heap, options, at.text(), :exact) }
    if options.digits is some(count) {
      return true_value_at(edit heap, options, at.text(), :digits(count))
    }

    return "{value_at_point(edit heap, options, at.text())}"
  }

  parsed = parser.parse(edit heap, options.formula.text())
  summary.show(differentiate(edit heap, parsed, options.order), options.max_length)
}

fn value_at_point(edit heap: Heap, options: Options, at: Str) -> Estimate {
  (x, point_verdict) = read_point(edit heap, at)
  (parsed, verdict) = domain.parse_formula(edit heap, options.formula.text(), x, options.order)
  if verdict is :undefined { fail NoValue.undefined }
  if verdict is :corner { fail NoValue.corner }

  estimate = evaluate(differentiate(edit heap, parsed, options.order), x)
  if verdict is :in_doubt or point_verdict is :in_doubt {
    in_doubt(estimate.value)
  } else {
    estimate
  }
}

fn true_value_at(edit heap: Heap, options: Options, at: Str, form: Form) -> Text {
  point = read_true_point(edit heap, at, form)
  (parsed, typed) = steps.parse(edit heap, options.formula.text(), options.order)
  true_value.judge(typed, point, form)

  result = steps.of_formula(differentiate(edit heap, parsed, options.order))
  match form {
    :exact => true_value.exactly(result, point)
    :digits(count) => true_value.to_digits(result, point, count)
  }
}

// The heap can't be used afterward.
fn differentiate(edit heap: Heap, parsed: Handle, order: Size) -> Formula {
  formula.take_from(edit heap, derivative.repeatedly(edit heap, parsed, order))
}

fn read_point(edit heap: Heap, text: Str) -> (Estimate, Verdict) {
  as_point(text, () => {
    (root, verdict) = domain.parse_point(edit heap, text)
    if verdict is :undefined { fail NoValue.undefined }

    point = formula.read(heap, root)
    heap.release(root)
    (evaluate(point, none), verdict)
  })
}

fn read_true_point(edit heap: Heap, text: Str, form: Form) -> Steps {
  as_point(text, () => {
    (root, typed) = steps.parse(edit heap, text, order: 0)
    heap.release(root)
    true_value.judge(typed, none, form)
    steps.of_formula(typed.formula)
  })
}

// Whatever `read` finds wrong is the point's mistake.
fn as_point<T>(
  text: Str,
  read: fn() -> T fails HeapFull | scan.ParseError | DivisionByZero | NoValue | Refusal,
) -> T {
  if parser.mentions_x(text) { fail BadPoint { reason: NoValue.needs_x.message } }

  read() catch failure {
    reason: Text = match failure {
      HeapFull(e) => fail e
      scan.ParseError(e) => describe(e)
      DivisionByZero(_) => "division by zero"
      NoValue(e) => e.message
      Refusal(e) => e.message
    }

    fail BadPoint { reason }
  }
}

fn describe(e: scan.ParseError) -> Text { "character {e.offset + 1}: {e.message}" }

fn print_statistics(statistics: Statistics) {
  io.print_error("""
    cells allocated: {statistics.allocated}
    cells differentiated: {statistics.differentiated}
    collections: {statistics.collections}
    cells copied: {statistics.copied}
    most cells kept: {statistics.most_live}
    """)
}

fn refuse(exit_code: u8, message: Str) -> u8 {
  io.report(exit_code, "derive: {system.unquoted_line(message)}")
}

fn run(edit heap: Heap, options: Options) -> u8 {
  text = answer(edit heap, options) catch failure {
    return match failure {
      DivisionByZero(_) => refuse(1, "division by zero")
      NoValue(e) => refuse(1, e.message)
      Refusal(e) => refuse(1, e.message)
      scan.ParseError(e) => refuse(2, describe(e))
      BadPoint(e) => refuse(2, "--at: {e.reason}")
      HeapFull(e) =>
        refuse(3, "the live cells don't fit in a heap of {e.limit}; try a larger --heap")
    }
  }

  Console.print(text)
  0
}

fn main() -> u8 {
  options = cli.read<Options>("derive") catch e { return cli.report(e) }
  var heap = Heap(options.heap, options.collect_always)
  exit_code = run(edit heap, options)
  if options.stats { print_statistics(heap.statistics()) }
  exit_code
}
