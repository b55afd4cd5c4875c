fn number(n: Int) -> formula.Node { :number(Box.of(fraction.whole(n))) }

// The last node is the root.
fn written(nodes: List<formula.Node>, max_size: Int = 100) -> Text {
  write(Formula { nodes, root: u32(nodes.size - 1) }, max_size)
}

test "signs and exponents become subtraction and division" {
  expect written([:x, :pi, number(-2), :product(2, 1), :sum(0, 3)]) == "x - 2*pi"
  expect written([:x, number(-1), :power(0, 1), :product(1, 2)]) == "-1/x"
  expect written([:x, :pi, number(-2), :power(0, 2), :power(1, 2), :product(3, 4)])
    == "1/(x^2*pi^2)"
}

test "parentheses are written only where they're needed" {
  expect written([:x, :pi, :sum(0, 1), :sum(2, 2)]) == "x + pi + x + pi"
  expect written([:x, :pi, :sum(0, 1), number(-1), :product(3, 2)]) == "-(x + pi)"
  expect written([:x, number(-2), :power(1, 0)]) == "(-2)^x"
  expect written([:x, :power(0, 0), :power(1, 1), :call(:ln, 2)]) == "ln((x^x)^(x^x))"
}

test "writing stops early, in a formula with 2^1000 terms" {
  var nodes: List<formula.Node> = [:x]
  for id in 0..1000 { nodes.push(:sum(u32(id), u32(id))) }
  expect written(nodes, max_size: 8) == "x + x + x"
}
