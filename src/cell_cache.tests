import ./parser

// The tags of the cells that had to be worked out, and the root's depth.
fn measured(edit cache: CellCache<Int>, heap: Heap, root: Handle) -> (Text, Int) {
  var tags = List<Text>()
  depth = cache.result_for(heap, root, (part, _, depths) => {
    tags.push(part.tag().name)
    var deepest = 0
    part.for_each_operand(operand => { deepest = max(deepest, depths.at(operand)) })
    deepest + 1
  })

  (tags.join(" "), depth)
}

test "each cell is worked out once, left first and after its links" {
  var heap = Heap(100), cache = CellCache<Int>(needs_digits: true)
  first = parser.parse(edit heap, "sin(x)^pi + sin(x)")
  expect measured(edit cache, heap, first) == ("x call pi power sum", 4)
  expect measured(edit cache, heap, first) == ("", 4)

  second = parser.parse(edit heap, "1e9*sin(x)")
  expect measured(edit cache, heap, second) == ("positive digit digit fraction scaled", 3)
}

test "a long number's digits can be left out" {
  var heap = Heap(100), cache = CellCache<Int>(needs_digits: false)
  root = parser.parse(edit heap, "1e9*x")
  expect measured(edit cache, heap, root) == ("fraction x scaled", 2)
}

test "nothing is remembered across a collection, which moves the cells" {
  var heap = Heap(100, collects_always: true), cache = CellCache<Int>(needs_digits: true)
  root = parser.parse(edit heap, "sin(x)^pi + sin(x)")
  before = measured(edit cache, heap, root)
  _ = parser.parse(edit heap, "2*x")
  expect measured(edit cache, heap, root) == before
}
