// Shows a formula in full if it's short enough, and otherwise says how it begins and how big it is.
import ./cell { Cell }
import ./formula { Formula }
import ./printer
import ./tidy

// `magnitude` is the base 10 logarithm of the number of parts that it would have if none were
// shared. The number itself can be too large even for a float.
type Extent { parts: Int, magnitude: F64 }

pub fn show(formula: Formula, max_length: Size) -> Text {
  extent = measure(formula)
  if extent.parts > tidy.max_parts { return cut_short(formula, extent, max_length) }

  tidied = tidy.tidy(formula) else return cut_short(formula, extent, max_length)
  cut_short(tidied, measure(tidied), max_length)
}

fn cut_short(formula: Formula, extent: Extent, max_length: Size) -> Text {
  text = printer.write(formula, max_length)
  if text.size <= max_length { return text }

  parts = extent.parts.with_noun("distinct part", "distinct parts")
  "{text[..max_length]}...\n[cut short: {parts}, and about 10^{extent.magnitude.round()} symbols in all]"
}

// Paths are counted in these units, to use the whole of a float's range.
const one_path = 1e-300

// A part is written once for each path from the root to it, and debris has no path.
fn measure(formula: Formula) -> Extent {
  cells = formula.cells[..=formula.root]
  var paths = List.filled(cells.size, 0.0)
  (parts, total) = count_paths(cells, edit paths)
  if total.is_finite() {
    return Extent { parts, magnitude: total.log10() - one_path.log10() }
  }

  Extent { parts, magnitude: vast_magnitude(formula, edit paths) }
}

// Returns how many cells the last one reaches, and by how many paths. `paths` has to be all 0.
fn count_paths(cells: [Cell], edit paths: [F64]) -> (Int, F64) {
  require paths.size == cells.size

  // Most cells link to the one before. Handing that its paths in a variable saves a wait for
  // memory.
  var parts = 0, total = 0.0, handed_down = one_path
  for id in reverse 0..cells.size {
    (cell, count) = (cells[id], paths[id] + handed_down)
    handed_down = 0.0
    if count.bits() == 0 { continue }
    parts += 1
    total += count
    if cell.has_two_operands() {
      if cell.right() == id - 1 {
        handed_down = count
        paths[cell.left()] += count
      } else {
        if cell.left() == id - 1 { handed_down = count } else { paths[cell.left()] += count }
        paths[cell.right()] += count
      }
    } else if cell.is_a(:call) {
      paths[cell.left()] += count
    }
  }

  (parts, total)
}

// This is much slower, but it goes past 10^608.
fn vast_magnitude(formula: Formula, edit logs: [F64]) -> F64 {
  for id, cell in formula.cells[..=formula.root] {
    logs[id] = if cell.has_two_operands() {
      log_of_sum(0.0, log_of_sum(logs[cell.left()], logs[cell.right()]))
    } else if cell.is_a(:call) {
      log_of_sum(0.0, logs[cell.left()])
    } else {
      0.0
    }
  }

  logs[formula.root] / F64(10).ln()
}

// Returns ln(e^a + e^b).
fn log_of_sum(a: F64, b: F64) -> F64 { max(a, b) + (-(a - b).abs()).exp().log1p() }
