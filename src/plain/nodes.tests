// This folder is the plain version of the calculator, which the tuned one is compared with. It has
// no heap, and takes one derivative at a time. Keep it slow and simple.
import /src/formula { Function }
import /src/fraction { Fraction }
import /src/numbers

// A position in a Formula's nodes.
pub type Id = u32

pub type Node =
  | number(Box<Fraction>)
  | x
  | pi
  | sum(Id, Id)
  | product(Id, Id)
  | power(Id, Id)
  | call(Function, Id)

// Each node comes after its operands.
pub data Formula { nodes: List<Node>, root: Id }

pub fn Formula.add(edit self, take node: Node) -> Id {
  @nodes.push(node)
  u32(@nodes.size - 1)
}

pub fn Formula.number(self, id: Id) -> Fraction? {
  if @nodes[id] is :number(value) { value.value } else { none }
}

// The nodes that `root` reaches, with each left operand before its right one.
pub fn reached(nodes: [Node], root: Id) -> Formula {
  var found = Formula { nodes: [], root: 0 }, ids = Map<Id, Id>()
  found.root = found.copy_in(nodes, root, edit ids)
  found
}

fn Formula.copy_in(edit self, nodes: [Node], id: Id, edit ids: Map<Id, Id>) -> Id {
  if ids.get(id) is some(known) { return known }
  node: Node = match nodes[id] {
    :sum(a, b) => :sum(@copy_in(nodes, a, edit ids), @copy_in(nodes, b, edit ids))
    :product(a, b) => :product(@copy_in(nodes, a, edit ids), @copy_in(nodes, b, edit ids))
    :power(a, b) => :power(@copy_in(nodes, a, edit ids), @copy_in(nodes, b, edit ids))
    :call(function, a) => :call(function, @copy_in(nodes, a, edit ids))
    :number(_) | :x | :pi => nodes[id]
  }

  added = @add(node)
  ids[id] = added
  added
}

// The same formula as one that the tuned program made.
pub fn of(tuned: formula.Formula) -> Formula {
  var nodes = List<Node>()
  for id, cell in tuned.cells {
    nodes.push(match cell.tag() {
      :small | :fraction => :number(Box.of(numbers.decode(tuned.cells, cell)))
      :x => :x
      :pi => :pi
      :sum => :sum(cell.left(), cell.right())
      :scaled | :product => :product(cell.left(), cell.right())
      :power => :power(cell.left(), cell.right())
      :call => :call(tuned.function(u32(id)), cell.left())
      :digit | :positive | :negative | :forwarded => :x  // No node links to these.
    })
  }

  reached(nodes, tuned.root)
}
