// Shows a formula in full if it's short enough, and otherwise says how it begins and how big it is.
import ./formula { Formula }
import ./paths
import ./printer
import ./tidy
import ./written

// `magnitude` is the base 10 logarithm of the number of symbols that it's written with, where each
// digit is one. The number itself can be too large even for a float.
type Extent { parts: Int, magnitude: F64 }

pub fn show(formula: Formula, max_length: Size) -> Text {
  extent = measure(formula)
  if extent.parts <= tidy.max_parts and tidy.tidy(formula) is some(gathered) {
    text = printer.write_sum(gathered, max_length)
    return cut_short(text, max_length, () => measure(written.as_written(gathered)))
  }

  cut_short(printer.write(formula, max_length), max_length, () => extent)
}

fn cut_short(take text: Text, max_length: Size, find_extent: fn() -> Extent) -> Text {
  if text.size <= max_length { return text }

  extent = find_extent()
  parts = extent.parts.with_noun("distinct part", "distinct parts")
  "{text[..max_length]}...\n[cut short: {parts}, and about 10^{extent.magnitude.round()} symbols in all]"
}

// A part is written once for each path from the root to it.
fn measure(formula: Formula) -> Extent {
  count = paths.count(formula.cells[..=formula.root])
  magnitude = if count.symbols.is_finite() {
    count.symbols.log10() - paths.one_path.log10()
  } else {
    vast_magnitude(formula)
  }

  Extent { parts: count.cells, magnitude }
}

// This is much slower, but it goes past 10^608.
fn vast_magnitude(formula: Formula) -> F64 {
  var logs = List.filled(formula.root + 1, 0.0)
  for id, cell in formula.cells[..=formula.root] {
    logs[id] = if cell.has_two_operands() {
      log_of_sum(0.0, log_of_sum(logs[cell.left()], logs[cell.right()]))
    } else if cell.is_a(:call) {
      log_of_sum(0.0, logs[cell.left()])
    } else if formula.number(u32(id)) is some(number) {
      F64(number.digit_count()).ln()
    } else {
      0.0
    }
  }

  logs[formula.root] / F64(10).ln()
}

// Returns ln(e^a + e^b).
fn log_of_sum(a: F64, b: F64) -> F64 { max(a, b) + (-(a - b).abs()).exp().log1p() }
