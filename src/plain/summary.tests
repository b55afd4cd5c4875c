// The plain version of src/summary.stet.
import ./nodes { Formula }
import ./printer
import ./tidy
import ./written

pub fn show(untidy: Formula, max_length: Size) -> Text {
  tidied = tidy.tidy(untidy)
  text = printer.write(tidied, max_length)
  if text.size <= max_length { return text }

  formula = if tidied.root == untidy.root { untidy } else { written.as_written(tidied) }
  parts = part_count(formula).with_noun("distinct part", "distinct parts")
  "{text[..max_length]}...\n[cut short: {parts}, and about 10^{log_size(formula).round()} symbols in all]"
}

// There may be nodes that the root doesn't reach.
fn part_count(formula: Formula) -> Int {
  var is_reached = List.filled(formula.nodes.size, false)
  is_reached[formula.root] = true
  for id, node in reverse formula.nodes {
    if not is_reached[id] { continue }
    match node {
      :number(_) | :x | :pi => {}
      :call(_, argument) => is_reached[argument] = true
      :sum(a, b) | :product(a, b) | :power(a, b) => {
        is_reached[a] = true
        is_reached[b] = true
      }
    }
  }

  is_reached.count(reached => reached)
}

// The base 10 logarithm of the number of nodes that the formula would have if none were shared,
// and each digit of a number were one. The count itself can be too large even for a float.
fn log_size(formula: Formula) -> F64 {
  var logs = List<F64>()
  for node in formula.nodes {
    logs.push(match node {
      :number(number) => F64("{number.value}".bytes.count(c => c.is_digit())).ln()
      :x | :pi => 0.0
      :call(_, argument) => log_of_sum(0.0, logs[argument])
      :sum(a, b) | :product(a, b) | :power(a, b) => log_of_sum(0.0, log_of_sum(logs[a], logs[b]))
    })
  }

  logs[formula.root] / F64(10).ln()
}

// Returns ln(e^a + e^b).
fn log_of_sum(a: F64, b: F64) -> F64 { max(a, b) + (-(a - b).abs()).exp().log1p() }
