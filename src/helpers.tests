// What the tests of several modules share.
import ./derivative
import ./formula { Formula }
import ./heap { Handle, Heap }
import ./parser
import ./printer
import ./tidy { tidy }

// A formula's derivative, with no step judged and no like terms gathered.
pub fn worked_out(text: Str, order: Size = 0, take heap: Heap = Heap(100_000)) -> Formula {
  root = derivative.repeatedly(edit heap, parser.parse(edit heap, text), order)
  expect heap.mark() == Handle(1)  // Nothing else is kept alive.
  formula.read(heap, root)
}

// With its like terms gathered, if that makes it shorter.
pub fn tidied_text(result: Formula, max_size: Int) -> Text {
  gathered = tidy(result) else return printer.write(result, max_size)
  printer.write_sum(gathered, max_size)
}
