// derive FORMULA [-n ORDER]
import cli
import io
import scan
import system
import ./algebra { DivisionByZero }
import ./derivative
import ./formula
import ./heap { Heap, HeapFull, Limit, Statistics }
import ./parser
import ./summary

// Differentiates a formula in x, such as "exp(sin(x))/x^2".
data Options {
  formula: cli.AnyText,
  order: Size = 1,          // how many times to differentiate
  max_length: Size = 1000,  // summarise a result that has more characters than this
  heap: Limit = 4_000_000,  // the most cells that each of the two spaces may hold
  collect_always: Bool,     // collect at every allocation, to test the collector
  stats: Bool,              // report the heap's work on standard error
}

Options is cli.Cli {
  formula as "FORMULA", order as "-n --order", heap as "--heap CELLS"
}

fn answer(edit heap: Heap, options: Options) -> Text {
  parsed = parser.parse(edit heap, options.formula.text())
  root = derivative.repeatedly(edit heap, parsed, options.order)
  summary.show(formula.read(heap, root), options.max_length)
}

fn print_statistics(statistics: Statistics) {
  io.print_error("""
    cells allocated: {statistics.allocated}
    cells differentiated: {statistics.differentiated}
    collections: {statistics.collections}
    cells copied: {statistics.copied}
    most cells kept: {statistics.most_live}
    """)
}

fn refuse(exit_code: u8, message: Str) -> u8 {
  io.report(exit_code, "derive: {system.unquoted_line(message)}")
}

fn run(edit heap: Heap, options: Options) -> u8 {
  text = answer(edit heap, options) catch failure {
    return match failure {
      DivisionByZero(_) => refuse(1, "division by zero")
      scan.ParseError(e) => refuse(2, "at character {e.offset + 1}: {e.message}")
      HeapFull(e) =>
        refuse(3, "the live cells don't fit in a heap of {e.limit}; try a larger --heap")
    }
  }

  Console.print(text)
  0
}

fn main() -> u8 {
  options = cli.read<Options>("derive") catch e { return cli.report(e) }
  var heap = Heap(options.heap, options.collect_always)
  exit_code = run(edit heap, options)
  if options.stats { print_statistics(heap.statistics) }
  exit_code
}
