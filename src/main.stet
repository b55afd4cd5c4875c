// derive FORMULA [-n ORDER] [--at X]
import cli
import io
import scan
import system
import ./algebra { DivisionByZero }
import ./derivative
import ./domain
import ./evaluate { Estimate, NoValue, evaluate, in_doubt }
import ./formula
import ./heap { Heap, HeapFull, Limit, Statistics }
import ./parser
import ./summary

// Differentiates a formula in x, such as "exp(sin(x))/x^2".
data Options {
  formula: cli.AnyText,
  order: Size = 1,          // how many times to differentiate
  at: cli.AnyText?,         // print the value at this x, such as 0.5 or pi/4
  max_length: Size = 1000,  // summarise a result that has more characters than this
  heap: Limit = 4_000_000,  // the most cells that each of the two spaces may hold
  collect_always: Bool,     // collect at every allocation, to test the collector
  stats: Bool,              // report the heap's work on standard error
}

Options is cli.Cli {
  formula as "FORMULA", order as "-n --order", at as "--at X", heap as "--heap CELLS"
}

// Something that's wrong with --at, and not with the formula.
data BadPoint { reason: Text }

fn answer(edit heap: Heap, options: Options) -> Text {
  point = options.at.map(text => read_point(edit heap, text.text()))
  parsed = parser.parse(edit heap, options.formula.text())
  may_be_undefined = point is some(x) and domain.is_in_doubt(formula.read(heap, parsed), x)

  root = derivative.repeatedly(edit heap, parsed, options.order)
  result = formula.take_from(edit heap, root)
  x = point else return summary.show(result, options.max_length)
  estimate = evaluate(result, x)
  "{if may_be_undefined { in_doubt(estimate.value) } else { estimate }}"
}

fn read_point(edit heap: Heap, text: Str) -> Estimate {
  {
    root = parser.parse(edit heap, text)
    point = formula.read(heap, root)
    heap.release(root)
    evaluate(point, none)
  } catch failure {
    reason: Text = match failure {
      HeapFull(e) => fail e
      scan.ParseError(e) => describe(e)
      DivisionByZero(_) => "division by zero"
      NoValue(e) => e.message
    }

    fail BadPoint { reason }
  }
}

fn describe(e: scan.ParseError) -> Text { "character {e.offset + 1}: {e.message}" }

fn print_statistics(statistics: Statistics) {
  io.print_error("""
    cells allocated: {statistics.allocated}
    cells differentiated: {statistics.differentiated}
    collections: {statistics.collections}
    cells copied: {statistics.copied}
    most cells kept: {statistics.most_live}
    """)
}

fn refuse(exit_code: u8, message: Str) -> u8 {
  io.report(exit_code, "derive: {system.unquoted_line(message)}")
}

fn run(edit heap: Heap, options: Options) -> u8 {
  text = answer(edit heap, options) catch failure {
    return match failure {
      DivisionByZero(_) => refuse(1, "division by zero")
      NoValue(e) => refuse(1, e.message)
      scan.ParseError(e) => refuse(2, describe(e))
      BadPoint(e) => refuse(2, "--at: {e.reason}")
      HeapFull(e) =>
        refuse(3, "the live cells don't fit in a heap of {e.limit}; try a larger --heap")
    }
  }

  Console.print(text)
  0
}

fn main() -> u8 {
  options = cli.read<Options>("derive") catch e { return cli.report(e) }
  var heap = Heap(options.heap, options.collect_always)
  exit_code = run(edit heap, options)
  if options.stats { print_statistics(heap.statistics()) }
  exit_code
}
