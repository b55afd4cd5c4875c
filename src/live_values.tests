import random
import ./cell { Cell }
import ./fraction

fn numbered(id: Id) -> Value { value.exact(fraction.whole(id)) }

test "each operand's value is there when it's needed, and the root's at the end" (seed: u64) {
  var rng = random.new(seed), formula = Formula { cells: [Cell(:x)], root: u32(rng.below(40)) }
  for size in 1..40 {
    (u, v) = (u32(rng.below(size)), u32(size - 1 - rng.below(min(size, 2))))
    formula.cells.push([Cell(:sum, u, v), Cell(:product, v, v), Cell(:call, u)][rng.below(3)])
  }

  var values = LiveValues(formula)
  for id, cell in formula.cells {
    cell.for_each_operand(operand => {
      expect values.at(operand).fraction() == fraction.whole(operand)
    })

    values.set(u32(id), numbered(u32(id)))
  }

  expect values.at(formula.root).fraction() == fraction.whole(formula.root)
}

test "a long chain of steps keeps one value at a time" {
  var formula = Formula { cells: [Cell(:x)], root: 0 }
  for _ in 0..100 {
    formula.root = formula.add(:product, formula.root, formula.root)
  }

  var values = LiveValues(formula)
  for id in 0..=formula.root { values.set(id, numbered(id)) }
  expect values.values.size == 1
}
