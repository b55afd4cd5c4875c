// A finished expression, read out of the heap for printing or evaluating.
import ./fraction { Fraction }
import ./heap { Handle, Heap }
import ./numbers

pub type Function = sin | cos | tan | asin | acos | atan | sinh | cosh | tanh | exp | ln

// A position in a Formula's nodes.
pub type Id = u32

pub type Node =
  | number(Box<Fraction>)
  | x
  | pi
  | sum(Id, Id)
  | product(Id, Id)
  | power(Id, Id)
  | call(Function, Id)

// Each node comes after its operands, so one loop can work through a formula of any depth.
pub data Formula { nodes: List<Node>, root: Id }

pub fn Formula.add(edit self, take node: Node) -> Id {
  @nodes.push(node)
  u32(@nodes.size - 1)
}

pub fn Formula.number(self, id: Id) -> Fraction? {
  if @nodes[id] is :number(value) { value.value } else { none }
}

pub fn read(heap: Heap, root: Handle) -> Formula {
  cells = heap.snapshot(root)
  var formula = Formula { nodes: [], root: 0 }, ids = List.filled(cells.size, u32(0))
  for at, cell in cells {
    node: Node = match cell.tag() {
      :small | :fraction => :number(Box.of(numbers.decode(cells, cell)))
      :digit | :positive | :negative => continue
      :x => :x
      :pi => :pi
      :sum => :sum(ids[cell.left()], ids[cell.right()])
      :scaled | :product => :product(ids[cell.left()], ids[cell.right()])
      :power => :power(ids[cell.left()], ids[cell.right()])
      :call => :call(Function.all[cell.right()], ids[cell.left()])
      :forwarded => panic("a forwarding word outlived its collection")
    }

    ids[at] = formula.add(node)
  }

  formula.root = ids[cells.size - 1]
  formula
}
