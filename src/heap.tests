import random

test "equal cells are one cell" {
  var heap = Heap(10)
  x = heap.leaf(Cell(:x))
  pi = heap.leaf(Cell(:pi))
  sum = heap.binary(:sum, x, pi)
  expect heap.is_same(sum, heap.binary(:sum, heap.leaf(Cell(:x)), pi))
  expect not heap.is_same(sum, heap.binary(:sum, pi, x))
  expect not heap.is_same(sum, heap.binary(:product, x, pi))
  expect heap.is_same(heap.left(sum), x) and heap.is_same(heap.right(sum), pi)
  expect heap.space.size == 5
}

test "a snapshot lists a shared cell once, and leaves out what isn't reached" {
  var heap = Heap(10)
  _ = heap.leaf(Cell(:pi))
  call = heap.unary(:call, heap.leaf(Cell(:x)), 7)
  expect heap.cell(call).right() == 7
  expect heap.snapshot(heap.binary(:sum, call, call))
    == [Cell(:x), Cell(:call, 0, 7), Cell(:sum, 1, 1)]
}

test "keep_only drops the other handles" {
  var heap = Heap(10)
  x = heap.leaf(Cell(:x))
  mark = heap.mark()
  kept = heap.keep_only(heap.binary(:sum, x, heap.leaf(Cell(:pi))), first: mark)
  expect heap.stack.size == 2 and heap.cell(kept).tag() == :sum and heap.cell(x).tag() == :x
}

test "a heap holds exactly as many live cells as its limit" {
  limit = each(1, 2, 3, 64, 65, 5000)
  var heap = Heap(limit)
  var chain = heap.leaf(Cell(:x))
  for _ in 1..limit { chain = heap.unary(:call, chain, 0) }
  expect heap.leaf(Cell(:x)) succeeds
  expect heap.leaf(Cell(:pi)) fails HeapFull { .. }
  expect heap.snapshot(chain).size == limit
}

fn Heap.collect_now(edit self) { @move_live_cells() }

// Allocates cells that nothing holds.
fn Heap.litter(edit self, count: Int) {
  mark = @mark()
  for word in 0..count {
    _ = @unary(:digit, @leaf(Cell(:positive)), u32(word))
    @release(mark)
  }
}

test "a cell that 2^200 paths lead to is copied once" {
  var heap = Heap(1000)
  heap.litter(50)
  mark = heap.mark()
  var doubled = heap.leaf(Cell(:x))
  for _ in 0..200 {
    doubled = heap.keep_only(heap.binary(:sum, doubled, doubled), first: mark)
  }

  before = heap.snapshot(doubled)
  heap.collect_now()
  expect heap.snapshot(doubled) == before and heap.space.size == 201
}

test "a digit that looks like an address isn't followed or changed" {
  var heap = Heap(100)
  heap.litter(5)
  word = each(u32(3), u32.max_value())
  digit = heap.unary(:digit, heap.leaf(Cell(:negative)), word)
  heap.collect_now()
  expect heap.cell(digit).digit() == word and heap.space.size == 2
}

test "a collection's work follows the live cells, whatever the limit and the debris" {
  var heap = Heap(each(2000, 1 << 30))
  var chain = heap.leaf(Cell(:x))
  for _ in 1..100 { chain = heap.unary(:call, chain, 0) }
  heap.litter(20_000)
  expect heap.statistics().collections > 10
  expect heap.statistics().copied == 101 * heap.statistics().collections
  expect heap.space.room == 1024
}

test "a full heap can be used again once cells are released" {
  var heap = Heap(2)
  x = heap.leaf(Cell(:x))
  pi = heap.leaf(Cell(:pi))
  expect heap.binary(:sum, x, x) fails HeapFull { limit: 2 }
  heap.release(pi)
  expect heap.cell(heap.binary(:sum, x, x)).tag() == :sum
}

test "a derivative is kept while its cell is under a pass's input, and is then forgotten" {
  var heap = Heap(100)
  heap.litter(5)
  pi = heap.leaf(Cell(:pi))
  heap.start_walk(heap.unary(:call, pi, 0))
  mark = heap.mark()
  heap.set_derivative(pi, heap.leaf(cell.zero))
  heap.release(mark)
  heap.collect_now()
  zero = heap.derivative(pi)
  expect heap.snapshot(zero) == [cell.zero]

  heap.release(mark)
  heap.end_pass()
  heap.collect_now()
  expect not heap.has_derivative(pi) and heap.space.size == 2
}

test "a derivative doesn't keep its own derivative alive" {
  var heap = Heap(100)
  x = heap.leaf(Cell(:x))
  one = heap.leaf(cell.one)
  heap.set_derivative(x, one)
  heap.set_derivative(one, heap.leaf(cell.zero))
  heap.release(one)
  heap.start_walk(x)
  heap.collect_now()
  kept = heap.derivative(x)
  expect heap.cell(kept) == cell.one and not heap.has_derivative(kept) and heap.space.size == 2
}

// The model never moves or frees anything. Its expressions are numbered as they're first made.
type Shape = x | pi | call(Int, u32) | sum(Int, Int)
type Model { shapes: List<Shape> = [], held: List<Int> = [] }

fn Model.hold(edit self, shape: Shape) {
  @shapes.push_unique(shape)
  @held.push(@shapes.find(shape) else panic("it was just added"))
}

fn Model.reach(self, id: Int, edit reached: List<Int>) {
  if reached.has(id) { return }
  match @shapes[id] {
    :x | :pi => {}
    :call(argument, _) => @reach(argument, edit reached)
    :sum(left, right) => {
      @reach(left, edit reached)
      @reach(right, edit reached)
    }
  }

  reached.push(id)
}

fn Model.live_count(self) -> Int {
  var reached = List<Int>()
  for id in @held { @reach(id, edit reached) }
  reached.size
}

fn Model.snapshot(self, root: Int) -> List<Cell> {
  var reached = List<Int>()
  @reach(root, edit reached)
  reached.map(id => match @shapes[id] {
    :x => Cell(:x)
    :pi => Cell(:pi)
    :call(argument, word) => Cell(:call, position(reached, argument), word)
    :sum(a, b) => Cell(:sum, position(reached, a), position(reached, b))
  })
}

fn position(ids: [Int], id: Int) -> u32 { u32(ids.find(id) else panic("it was reached")) }

// Takes one random step in both, and returns false if the heap was full.
fn step(edit heap: Heap, edit model: Model, edit rng: random.Rng) -> Bool {
  a = rng.below(model.held.size)
  b = rng.below(model.held.size)
  word = u32(rng.below(3))
  {
    match rng.below(8) {
      0 => {
        model.hold(:pi)
        _ = heap.leaf(Cell(:pi))
      }
      1 | 2 => {
        model.hold(:call(model.held[a], word))
        _ = heap.unary(:call, Handle(a), word)
      }
      3 => {
        kept = model.held[max(a, b)]
        model.held.truncate(min(a, b))
        model.held.push(kept)
        _ = heap.keep_only(Handle(max(a, b)), first: Handle(min(a, b)))
      }
      else => {
        model.hold(:sum(model.held[a], model.held[b]))
        _ = heap.binary(:sum, Handle(a), Handle(b))
      }
    }
  } catch HeapFull(_) {
    return false
  }

  true
}

type SmallLimit = Int where 1 <= it <= 40

test "the heap agrees with a model that never collects" (
  seed: u64,
  limit: SmallLimit,
  collects_always: Bool,
) {
  var heap = Heap(limit, collects_always), model = Model {}, rng = random.new(seed)
  model.hold(:x)
  _ = heap.leaf(Cell(:x))
  for _ in 0..100 {
    has_fit = step(edit heap, edit model, edit rng)
    expect has_fit == (model.live_count() <= limit)
    if not has_fit { model.held.pop() }

    for a, id in model.held {
      expect heap.snapshot(Handle(a)) == model.snapshot(id)
      for b in 0..a {
        expect heap.is_same(Handle(a), Handle(b)) == (id == model.held[b])
      }
    }
  }

  heap.collect_now()
  expect heap.space.size == model.live_count()
}

test "forced collections still try the loops that work by address" {
  var heap = Heap(100, collects_always: true)
  (one, x, pi) = (heap.leaf(cell.one), heap.leaf(Cell(:x)), heap.leaf(Cell(:pi)))
  before = heap.collections()
  sum = heap.quick_sum(one, x, one, pi) else panic("it only needs one cell")
  expect heap.collections() == before + 1 and heap.cell(sum).is_a(:sum)

  // The walk does the sum by itself, and so has no cell to stop at.
  heap.set_derivative(x, one)
  heap.start_walk(sum)
  heap.set_derivative(pi, x)
  expect heap.next_to_differentiate(sum) is none and heap.collections() == before + 2
}

test "a forced collection cuts a pile of sums short" {
  var heap = Heap(100, collects_every: 6)
  x = heap.leaf(Cell(:x))
  total = heap.binary(:sum, x, heap.leaf(Cell(:pi)))
  expect heap.pile_sums(x, total, 10) == 3
  _ = heap.binary(:sum, x, total)
  expect heap.collections() == 1
}
