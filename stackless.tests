import random
import sim
import tasks
import ./tests/helpers { cell_of, contents, list_of, next_places, numbers, places, spine }
import ./tests/plain

test "a new memory is all free, and its roots hold nil" {
  memory = Memory(3, 2)
  expect memory.cell_count() == 3 and memory.free_count() == 3 and memory.root_count() == 2
  expect memory.root(0) == :nil and memory.root(1) == :nil
}

test "a cell holds what it was given, until that's replaced" {
  var memory = Memory(2, 1)
  inner = memory.cons(:number(min_number), :nil)
  outer = memory.cons(:cell(inner), :number(max_number))
  expect memory.head(inner) == :number(min_number) and memory.tail(inner) == :nil
  expect memory.head(outer) == :cell(inner) and memory.tail(outer) == :number(max_number)

  memory.set_head(inner, :number(0))
  memory.set_tail(inner, :cell(outer))
  memory.set_root(0, :cell(outer))
  expect memory.head(inner) == :number(0) and memory.tail(inner) == :cell(outer)
  expect memory.root(0) == :cell(outer)
}

test "a memory that's full of live cells refuses another" {
  size = each(0, 1, 5)
  var memory = Memory(size, 1)
  for n in 0..size {
    memory.set_root(0, :cell(memory.cons(:number(n), memory.root(0))))
  }

  before = copy memory
  expect memory.cons(:nil, :nil) fails OutOfCells {}
  expect memory == before
  expect "{OutOfCells {}}" == "the calculator has run out of cells"
}

test "a loop of cells is kept while a root leads to it, and freed afterward" {
  var memory = Memory(4, 1)
  first = memory.cons(:number(1), :nil)
  second = memory.cons(:cell(first), :cell(first))
  memory.set_tail(first, :cell(second))
  memory.set_root(0, :cell(first))
  memory.collect()
  expect memory.free_count() == 2 and memory.tail(first) == :cell(second)

  memory.set_root(0, :nil)
  memory.collect()
  expect memory.free_count() == 4 and not memory.is_in_use(first) and not memory.is_in_use(second)
}

test "the collection in cons keeps its two values, though no root leads to them" {
  var memory = Memory(3, 0)
  head = memory.cons(:number(1), :nil)
  garbage = memory.cons(:number(2), :nil)
  tail = memory.cons(:number(3), :nil)
  expect memory.cons(:cell(head), :cell(tail)) == garbage
  expect memory.head(head) == :number(1) and memory.head(tail) == :number(3)
}

test "a number doesn't keep the cell that has the same index" {
  var memory = Memory(1, 1)
  _ = memory.cons(:nil, :nil)
  memory.set_root(0, :number(each(0, min_number)))
  memory.collect()
  expect memory.free_count() == 1
}

test "reserving collects early, so that unrooted parts outlast the next cons" {
  var memory = Memory(4, 0)
  for _ in 0..3 { _ = memory.cons(:nil, :nil) }
  memory.reserve(3)
  left = memory.cons(:number(1), :nil)
  right = memory.cons(:number(2), :nil)
  _ = memory.cons(:cell(left), :cell(right))
  expect memory.head(left) == :number(1) and memory.head(right) == :number(2)
  expect memory.reserve(5) fails OutOfCells {}
}

test "reserving too late frees a part that's already made, even if it then fails" {
  var memory = Memory(2, 0)
  part = memory.cons(:number(1), :nil)
  if each(true, false) {
    expect memory.reserve(2) succeeds
  } else {
    expect memory.reserve(3) fails OutOfCells {}
  }

  expect not memory.is_in_use(part)
}

test "the cons that collects an unrooted part may hand it out again, under the same name" {
  var memory = Memory(1, 0)
  left = memory.cons(:number(1), :nil)
  right = memory.cons(:number(2), :nil)
  expect left == right and memory.is_in_use(left) and memory.head(left) == :number(2)
}

test "with enough reserved, nested calls of cons keep each other's cells" {
  var memory = Memory(4, 2)
  memory.set_root(0, list_of(edit memory, [7]))
  for _ in 0..3 { _ = list_of(edit memory, [0]) }
  expect memory.delete(0) == 1

  memory.reserve(3)
  both = memory.cons(list_of(edit memory, [1]), list_of(edit memory, [2]))
  (head, tail) = contents(memory, both)
  expect places(memory, head) == [0] and places(memory, tail) == [1] and both.index == 2
  expect numbers(memory, head) == [1] and numbers(memory, tail) == [2]
  expect memory.free_count() == 1
}

test "reserving no cells doesn't collect, and reserving more than there are does" {
  var memory = Memory(3, 2)
  for _ in 0..3 { _ = list_of(edit memory, [0]) }
  expect memory.reserve(0) succeeds
  expect memory.free_count() == 0
  expect memory.reserve(4) fails OutOfCells {}
  expect memory.free_count() == 3
}

test "size counts a shared or looped cell once, and changes nothing in a full memory" {
  var memory = Memory(4, 0)
  looped = memory.cons(:number(1), :nil)
  _ = memory.cons(:cell(looped), :nil)
  shared_twice = memory.cons(:cell(looped), :cell(looped))
  top = memory.cons(:cell(shared_twice), :cell(looped))
  memory.set_tail(looped, :cell(looped))

  before = copy memory
  expect memory.size(:cell(top)) == 3 and memory.size(:cell(looped)) == 1
  expect memory.size(each(Value.nil, :number(0), :number(min_number))) == 0
  expect memory == before
}

test "editing a copy leaves the original alone, and the copy is garbage until it's rooted" {
  var memory = Memory(10, 1)
  list = list_of(edit memory, [1, 2, 3])
  memory.set_root(0, list)
  expect memory.size(list) == 3

  twin = memory.copy(list)
  expect numbers(memory, twin) == [1, 2, 3] and places(memory, twin) == [3, 4, 5]
  expect memory.free_count() == 4

  memory.set_head(cell_of(twin), :number(9))
  expect numbers(memory, memory.root(0)) == [1, 2, 3]
  memory.collect()
  expect memory.free_count() == 7
}

test "a copy keeps its sharing, and needs no cell to spare" {
  var memory = Memory(60, 1)
  original = helpers.doubled_list(edit memory)
  expect memory.size(original) == 30

  twin = memory.copy(original)
  expect memory.size(twin) == 30 and memory.free_count() == 0
  expect places(memory, twin) == List.filled_by(30, i => 30 + i)
  for cell in spine(memory, twin) { expect memory.head(cell) == memory.tail(cell) }
}

test "a copy that's one cell short fails, and takes none" {
  var memory = Memory(59, 1)
  original = helpers.doubled_list(edit memory)
  expect memory.copy(original) fails OutOfCells {}
  expect memory.free_count() == 29 and memory.size(original) == 30
}

test "a copy keeps its loops, and nil and numbers are copied without collecting" {
  var memory = Memory(6, 1)
  (a, b, c) = helpers.three_looped_cells(edit memory)
  expect memory.size(:cell(each(a, b, c))) == 3

  b2 = cell_of(memory.copy(:cell(b)))
  (a2, c2) = (cell_of(memory.head(b2)), cell_of(memory.tail(b2)))
  expect [a2.index, b2.index, c2.index].sorted() == [3, 4, 5]
  expect contents(memory, a2) == (:number(1), :cell(b2))
  expect contents(memory, c2) == (:cell(c2), :cell(a2))
  expect memory.free_count() == 0

  expect memory.size(:cell(a)) == 3 and memory.size(:nil) == 0 and memory.size(:number(7)) == 0
  expect memory.copy(:nil) == :nil and memory.copy(:number(7)) == :number(7)
  expect memory.free_count() == 0
}

test "nil and numbers are measured and copied even in a memory of no cells" {
  var memory = Memory(0, 0)
  value = each(Value.nil, :number(0), :number(min_number), :number(max_number))
  expect memory.size(value) == 0 and memory.copy(value) == value
}

// Cells 0, 1 and 6 are garbage, the root holds cell 2, and only cell 7 is free. The list that's
// returned is in cells 3 to 5, and no root leads to it.
fn crowded_memory() -> (Memory, Value) {
  var memory = Memory(8, 1)
  for _ in 0..2 { _ = list_of(edit memory, [0]) }
  memory.set_root(0, list_of(edit memory, [7]))
  list = list_of(edit memory, [1, 2, 3])
  _ = list_of(edit memory, [0])
  (memory, list)
}

test "the collection in copy keeps its value, though no root leads to it" {
  var (memory, list) = crowded_memory()
  twin = memory.copy(list)
  expect places(memory, twin) == [0, 1, 6] and memory.free_count() == 1
  expect numbers(memory, twin) == [1, 2, 3] and numbers(memory, list) == [1, 2, 3]
  expect numbers(memory, memory.root(0)) == [7]
}

test "a copy that fails has collected, and has changed no live cell" {
  var (memory, list) = crowded_memory()
  memory.set_head(Cell { index: 2 }, :cell(Cell { index: 0 }))
  memory.set_tail(Cell { index: 2 }, :cell(Cell { index: 1 }))
  before = copy memory
  expect memory.copy(list) fails OutOfCells {}

  for index in 0..6 {
    cell = Cell { index: u32(index) }
    expect contents(memory, cell) == contents(before, cell)
  }

  expect not memory.is_in_use(Cell { index: 6 }) and not memory.is_in_use(Cell { index: 7 })
  expect memory.free_count() == 2 and memory.cons(:nil, :nil).index == 6
}

test "reserved cells can go to any mix of copies and single cells" {
  sim.allow_panics(2)
  var memory = Memory(8, 1)
  five = list_of(edit memory, [5])
  list = list_of(edit memory, [1, 2])
  memory.reserve(5)
  first = memory.copy(list)
  second = memory.copy(list)
  both = memory.cons(first, second)
  expect memory.size(:cell(both)) == 5 and memory.free_count() == 0 and numbers(memory, five) == [5]

  memory.collect()
  expect memory.free_count() == 8
  for how in [Use.size, Use.copy_cell] {
    expect tasks.isolated(() => use_cell(memory, both, cell_of(five), how)) fails tasks.StopReport(
      _
    )
  }
}

test "deleting a root frees its list at once, and deleting it again frees nothing" {
  sim.allow_panics(1)
  var memory = Memory(10, 2)
  memory.set_root(0, list_of(edit memory, [1, 2, 3]))
  expect memory.delete(0) == 3
  expect memory.root(0) == :nil and memory.free_count() == 10

  freed = Cell { index: u32(each(0..3)) }
  expect tasks.isolated(() => memory.head(freed)) fails tasks.StopReport(_)
  expect memory.delete(0) == 0 and memory.free_count() == 10
}

test "a delete leaves a copy and a loose part alone" {
  var memory = Memory(10, 2)
  memory.set_root(0, list_of(edit memory, [1, 2, 3]))
  memory.set_root(1, memory.copy(memory.root(0)))
  loose = list_of(edit memory, [9])
  expect memory.delete(0) == 3 and memory.free_count() == 6
  expect numbers(memory, memory.root(1)) == [1, 2, 3] and numbers(memory, loose) == [9]
  expect next_places(edit memory, 4) == [0, 1, 2, 7]
}

test "after a delete, copies and new cells still take the lowest free cells" {
  var memory = Memory(8, 2)
  _ = list_of(edit memory, [0])
  rest = list_of(edit memory, [2])
  memory.set_root(1, list_of(edit memory, [5]))
  memory.set_root(0, :cell(memory.cons(:number(1), rest)))
  _ = list_of(edit memory, [0])
  expect memory.delete(0) == 2 and memory.free_count() == 5
  twin = memory.copy(memory.root(1))
  expect places(memory, twin) == [1]
  expect next_places(edit memory, 2) == [3, 5]
}

test "a delete counts a looped cell once, and works with memory full" {
  var memory = Memory(3, 2)
  (_, b, _) = helpers.three_looped_cells(edit memory)
  memory.set_root(1, :cell(b))
  expect memory.delete(1) == 3 and memory.free_count() == 3
}

test "a delete counts a cell that the list reaches in several ways once" {
  var memory = Memory(30, 2)
  memory.set_root(0, helpers.doubled_list(edit memory))
  expect memory.delete(0) == 30 and memory.free_count() == 30
}

test "deleting a number frees nothing, and a root that's out of range can't be deleted" {
  sim.allow_panics(1)
  var memory = Memory(0, 2)
  memory.set_root(0, :number(7))
  memory.set_root(1, :number(8))
  expect memory.delete(0) == 0
  expect memory.root(0) == :nil and memory.root(1) == :number(8)
  expect tasks.isolated(() => {
    var changed = copy memory
    changed.delete(2)
  }) fails tasks.StopReport(_)
}

test "a list that two roots hold is freed only when the second is deleted" {
  var memory = Memory(3, 2)
  memory.set_root(0, list_of(edit memory, [1, 2, 3]))
  memory.set_root(1, memory.root(0))
  first = each(0, 1)
  expect memory.delete(first) == 0 and memory.root(first) == :nil
  expect numbers(memory, memory.root(1 - first)) == [1, 2, 3]
  expect memory.delete(1 - first) == 3
}

test "a delete keeps the part of its list that another list shares, rooted or not" {
  var memory = Memory(4, 2)
  rest = list_of(edit memory, [2, 3])
  memory.set_root(0, :cell(memory.cons(:number(1), rest)))
  other = Value.cell(memory.cons(:number(9), rest))
  is_rooted = each(true, false)
  if is_rooted { memory.set_root(1, other) }

  expect memory.delete(0) == 1 and next_places(edit memory, 1) == [2]
  expect numbers(memory, other) == [9, 2, 3]
  memory.collect()
  expect memory.free_count() == if is_rooted { 1 } else { 4 }
}

test "a link to any cell of a ring keeps all of it from a delete" {
  var memory = Memory(4, 1)
  memory.set_root(0, list_of(edit memory, [1, 2, 3]))
  ring = spine(memory, memory.root(0))
  memory.set_tail(ring[2], memory.root(0))
  _ = memory.cons(:cell(ring[each(0..3)]), :nil)

  var expected = copy memory
  expected.set_root(0, :nil)
  expect memory.delete(0) == 0 and memory == expected
}

test "a dropped first item keeps the rest of its list from a delete, until it's collected" {
  var memory = Memory(6, 2)
  memory.set_root(0, list_of(edit memory, [1, 2, 3]))
  memory.set_root(0, memory.tail(cell_of(memory.root(0))))
  expect memory.size(memory.root(0)) == 2

  if each(true, false) {
    expect memory.delete(0) == 0 and memory.free_count() == 3
    memory.collect()
  } else {
    memory.collect()
    expect memory.delete(0) == 2
  }

  expect memory.free_count() == 6
}

test "an item that was cut out keeps the items after it from a delete" {
  var memory = Memory(8, 2)
  memory.set_root(0, list_of(edit memory, [1, 2, 3, 4, 5]))
  memory.set_tail(Cell { index: 3 }, :cell(Cell { index: 1 }))
  expect memory.size(memory.root(0)) == 4
  expect memory.delete(0) == 2 and memory.free_count() == 5
  expect numbers(memory, :cell(Cell { index: 2 })) == [3, 4, 5]
    and next_places(edit memory, 1) == [3]
}

test "a deleted cell's name comes to mean the next cell in its place" {
  var memory = Memory(10, 2)
  memory.set_root(0, list_of(edit memory, [1, 2, 3]))
  name = cell_of(memory.tail(cell_of(memory.root(0))))
  _ = memory.delete(0)
  expect name.index == 1 and not memory.is_in_use(name)

  _ = list_of(edit memory, [9, 8])
  expect memory.is_in_use(name) and memory.head(name) == :number(9)
}

test "a delete makes room for a copy that had failed" {
  var memory = Memory(5, 2)
  memory.set_root(0, list_of(edit memory, [1, 2]))
  memory.set_root(1, list_of(edit memory, [3, 4]))
  expect memory.copy(memory.root(0)) fails OutOfCells {}
  expect memory.free_count() == 1 and memory.delete(1) == 2

  twin = memory.copy(memory.root(0))
  expect places(memory, twin) == [2, 3] and numbers(memory, twin) == [1, 2]
  expect memory.free_count() == 1
}

test "a number doesn't keep the cell that has the same index from a delete" {
  var memory = Memory(2, 2)
  memory.set_root(0, list_of(edit memory, [5]))
  memory.set_root(1, :number(0))
  loose = memory.cons(:number(0), :number(0))
  expect memory.delete(0) == 1 and memory.free_count() == 1
  expect memory.root(1) == :number(0) and contents(memory, loose) == (:number(0), :number(0))
}

type Use =
  | cons_head
  | cons_tail
  | set_head
  | set_tail
  | set_root
  | read_head
  | read_tail
  | write_head
  | write_tail
  | size
  | copy_cell

fn use_cell(take memory: Memory, live: Cell, other: Cell, how: Use) {
  match how {
    :cons_head => _ = memory.cons(:cell(other), :nil)
    :cons_tail => _ = memory.cons(:nil, :cell(other))
    :set_head => memory.set_head(live, :cell(other))
    :set_tail => memory.set_tail(live, :cell(other))
    :set_root => memory.set_root(0, :cell(other))
    :read_head => _ = memory.head(other)
    :read_tail => _ = memory.tail(other)
    :write_head => memory.set_head(other, :nil)
    :write_tail => memory.set_tail(other, :nil)
    :size => _ = memory.size(:cell(other))
    :copy_cell => _ = memory.copy(:cell(other))
  }
}

test "a cell that's collected, never used or out of range can't be linked to, read or written" {
  sim.allow_panics(1)
  var memory = Memory(3, 1)
  live = memory.cons(:nil, :nil)
  freed = memory.cons(:nil, :nil)
  memory.set_root(0, :cell(live))
  memory.collect()

  how = each(Use.all)
  other = each(freed, Cell { index: 2 }, Cell { index: 3 })
  expect use_cell(memory, live, live, how) succeeds
  expect tasks.isolated(() => use_cell(memory, live, other, how)) fails tasks.StopReport(_)
}

test "a root that's out of range can't be read or written" {
  sim.allow_panics(2)
  memory = Memory(1, 2)
  expect tasks.isolated(() => memory.root(2)) fails tasks.StopReport(_)
  expect tasks.isolated(() => {
    var changed = copy memory
    changed.set_root(2, :nil)
  }) fails tasks.StopReport(_)
}

// The model has the head and tail of each cell that's in use, by its index.
type Model { size: Int, cells: Map<Cell, (Value, Value)>, roots: List<Value> }

fn indexes(values: [Value]) -> List<Int> {
  values.filter_map(value => if value is :cell(cell) { some(Int(cell.index)) } else { none })
}

fn Model.reachable(self, values: [Value]) -> List<Bool> {
  var links = List.filled(@size, List<Int>())
  for cell, (head, tail) in @cells { links[cell.index] = indexes([head, tail]) }
  plain.reachable(links, indexes(values))
}

fn Model.collect(edit self, also_kept: [Value]) {
  is_live = @reachable(@roots + also_kept)
  @cells.retain((cell, _) => is_live[cell.index])
}

fn Model.size_of(self, value: Value) -> Int { @reachable([value]).count(is_reached => is_reached) }

fn Model.any_cell(self, edit rng: random.Rng) -> Cell? { rng.choice(@cells.keys()) }

fn Model.any_value(self, edit rng: random.Rng) -> Value {
  if rng.chance(0.7) and @any_cell(edit rng) is some(cell) { return :cell(cell) }
  if rng.chance(0.5) { :nil } else { :number(rng.between(min_number, max_number)) }
}

fn cons_in_both(edit memory: Memory, edit model: Model, head: Value, tail: Value) {
  if model.cells.size == model.size { model.collect([head, tail]) }
  if model.cells.size == model.size {
    expect memory.cons(head, tail) fails OutOfCells {}
    return
  }

  cell = memory.cons(head, tail)
  expect not model.cells.has(cell)
  model.cells[cell] = (head, tail)
}

fn reserve_in_both(edit memory: Memory, edit model: Model, count: Size) {
  if model.cells.size + count > model.size { model.collect([]) }
  if model.cells.size + count > model.size {
    expect memory.reserve(count) fails OutOfCells {}
  } else {
    expect memory.reserve(count) succeeds
  }
}

// Reads the original in the model and the copy in the memory side by side, with a stack, and
// returns each original cell's twin. They have to agree at every link, however a cell is reached.
fn matched_twins(memory: Memory, model: Model, original: Value, twin: Value) -> Map<Cell, Cell> {
  var twins = Map<Cell, Cell>(), stack: List<(Value, Value)> = [(original, twin)]
  while stack.pop() is some((from, to)) {
    if from is not :cell(_) {
      expect to == from
    } else if twins.get(cell_of(from)) is some(known) {
      expect to == :cell(known)
    } else {
      twins[cell_of(from)] = cell_of(to)
      (head, tail) = model.cells[cell_of(from)]
      stack.push((head, memory.head(cell_of(to))))
      stack.push((tail, memory.tail(cell_of(to))))
    }
  }

  twins
}

fn copy_in_both(edit memory: Memory, edit model: Model, value: Value) {
  size = model.size_of(value)
  if model.cells.size + size > model.size { model.collect([value]) }
  if model.cells.size + size > model.size {
    expect memory.copy(value) fails OutOfCells {}
    return
  }

  twin = memory.copy(value)
  new_cells = matched_twins(memory, model, value, twin).values().sorted_by(cell => cell.index)
  all_cells = List.filled_by(model.size, index => Cell { index: u32(index) })
  expect new_cells == all_cells.filter(cell => not model.cells.has(cell)).first_items(size)
  for cell in new_cells { model.cells[cell] = contents(memory, cell) }
}

// All the list's cells are to go, and then any that something which stays links to is spared, until
// there are no more of those.
fn Model.delete(edit self, slot: Size) -> Int {
  var is_going = @reachable([@roots[slot]])
  @roots[slot] = :nil
  loop {
    var held = copy @roots
    for cell, (head, tail) in @cells {
      if not is_going[cell.index] { held.extend([head, tail]) }
    }

    spared = indexes(held).filter(index => is_going[index])
    if spared.is_empty() { break }
    for index in spared { is_going[index] = false }
  }

  @cells.retain((cell, _) => not is_going[cell.index])
  is_going.count(goes => goes)
}

fn delete_in_both(edit memory: Memory, edit model: Model, slot: Size) {
  expect memory.delete(slot) == model.delete(slot)
}

fn expect_agreement(memory: Memory, model: Model) {
  expect memory.free_count() == model.size - model.cells.size
  for slot, value in model.roots { expect memory.root(slot) == value }
  for index in 0..model.size {
    cell = Cell { index: u32(index) }
    expect memory.is_in_use(cell) == model.cells.has(cell)
  }

  for cell, held in model.cells { expect contents(memory, cell) == held }
}

fn step_in_both(edit memory: Memory, edit model: Model, edit rng: random.Rng) {
  value = model.any_value(edit rng)
  match rng.below(20) {
    0 => {
      memory.collect()
      model.collect([])
    }
    1..=2 => {
      slot = rng.below(model.roots.size)
      memory.set_root(slot, value)
      model.roots[slot] = value
    }
    3..=4 => if model.any_cell(edit rng) is some(cell) {
      memory.set_head(cell, value)
      model.cells[cell].0 = value
    }
    5..=6 => if model.any_cell(edit rng) is some(cell) {
      memory.set_tail(cell, value)
      model.cells[cell].1 = value
    }
    7 => reserve_in_both(edit memory, edit model, rng.below(6))
    8 => expect memory.size(value) == model.size_of(value)
    9..=10 => copy_in_both(edit memory, edit model, value)
    11 => delete_in_both(edit memory, edit model, rng.below(model.roots.size))
    else => cons_in_both(edit memory, edit model, value, model.any_value(edit rng))
  }
}

type SmallCount = Int where 0 <= it <= 24

test "a memory agrees with a plain model after every step" (seed: u64, size: SmallCount) {
  var rng = random.new(seed), memory = Memory(size, 3)
  var model = Model { size, cells: Map(), roots: [:nil, :nil, :nil] }
  for _ in 0..200 {
    step_in_both(edit memory, edit model, edit rng)
    expect_agreement(memory, model)
  }
}

// The cell at a position of a heap. They're spread out, so that no two free cells are neighbors.
fn spread_cell(position: Int) -> Cell { Cell { index: u32(2 * position + 1) } }

// Copies from the first of some cells, given their heads and tails. The rest of the memory is
// garbage.
fn check_copying(heap: [(Value, Value)]) {
  size = 2 * heap.size
  var memory = Memory(size, 1), model = Model { size, cells: Map(), roots: [:nil] }
  for _ in 0..size { cons_in_both(edit memory, edit model, :nil, :nil) }
  for position, (head, tail) in heap {
    memory.set_head(spread_cell(position), head)
    memory.set_tail(spread_cell(position), tail)
    model.cells[spread_cell(position)] = (head, tail)
  }

  copy_in_both(edit memory, edit model, :cell(spread_cell(0)))
  expect_agreement(memory, model)
}

// Each word links to the position that `target` picks for it, or past the last, holds its own
// number.
fn heap_of(size: Int, target: fn(Int) -> Int) -> List<(Value, Value)> {
  words = List.filled_by(2 * size, place => {
    position = target(place)
    if position < size { Value.cell(spread_cell(position)) } else { Value.number(place) }
  })

  List.filled_by(size, i => (words[2 * i], words[2 * i + 1]))
}

test "every heap of up to four cells is copied rightly" {
  set_time_limit(120s)
  for size in 1..=4 {
    for code in 0..(size + 1).pow(2 * size) {
      check_copying(heap_of(size, place => code / (size + 1).pow(place) % (size + 1)))
    }
  }
}

test "a random heap is copied rightly" (seed: u64, size: u8) {
  var rng = random.new(seed)
  cell_count = 4 * Int(size) + 1
  choices = cell_count + rng.below(cell_count)
  check_copying(heap_of(cell_count, _ => rng.below(choices)))
}

// Deletes a root that holds the first of some cells, while another root holds `other`. The rest of
// the memory is free, and the cells that come off the free list afterward are checked too.
fn check_deleting(heap: [(Value, Value)], other: Value) {
  size = 2 * heap.size
  var memory = Memory(size, 2)
  var model = Model { size, cells: Map(), roots: [:cell(spread_cell(0)), other] }

  // A list of the cells in between is deleted first, which leaves those free.
  for _ in heap {
    memory.set_root(0, :cell(memory.cons(:nil, memory.root(0))))
    _ = memory.cons(:nil, :nil)
  }

  expect memory.delete(0) == heap.size
  for slot, value in model.roots { memory.set_root(slot, value) }
  for position, (head, tail) in heap {
    memory.set_head(spread_cell(position), head)
    memory.set_tail(spread_cell(position), tail)
    model.cells[spread_cell(position)] = (head, tail)
  }

  delete_in_both(edit memory, edit model, 0)
  expect_agreement(memory, model)
  free = List.filled_by(size, i => i).filter(i => not model.cells.has(Cell { index: u32(i) }))
  expect next_places(edit memory, free.size) == free
}

test "every heap of up to three cells is deleted from rightly, whatever another root holds" {
  for size in 1..=3 {
    for code in 0..(size + 1).pow(2 * size) {
      heap = heap_of(size, place => code / (size + 1).pow(place) % (size + 1))
      check_deleting(heap, :nil)
      for position in 0..size { check_deleting(heap, :cell(spread_cell(position))) }
    }
  }
}

test "every heap of four cells is deleted from rightly" {
  set_time_limit(120s)
  for code in 0..5.pow(8) {
    check_deleting(heap_of(4, place => code / 5.pow(place) % 5), :nil)
  }
}

// Links mostly lead a short way up, since in a tangle the cells outside would keep nearly all.
test "a random heap is deleted from rightly" (seed: u64, size: u8) {
  var rng = random.new(seed)
  cell_count = 4 * Int(size) + 1
  stray_chance = rng.float().powi(3)
  heap = heap_of(cell_count, place => {
    if rng.chance(stray_chance) { rng.below(2 * cell_count) } else { place / 2 + 1 + rng.below(2) }
  })

  check_deleting(heap, each(Value.nil, :cell(spread_cell(rng.below(cell_count)))))
}

// `never allocates` would let a Memory set a marking stack aside when it's made, but this wouldn't.
test "a memory needs eight bytes a cell and no more, even to collect a list that fills it" {
  size = 1_000_000
  free_count = tasks.isolated(limits: tasks.Limits { memory: 8 * size + (64 << 10) }, () => {
    var memory = Memory(size, 1)
    for _ in 0..size { memory.set_root(0, :cell(memory.cons(memory.root(0), :nil))) }
    memory.collect()
    memory.free_count()
  })

  expect free_count == 0
}

test "eight bytes a cell is also enough to measure and copy a list that fills half the memory" {
  size = 1_000_000
  counts = tasks.isolated(limits: tasks.Limits { memory: 8 * size + (64 << 10) }, () => {
    var memory = Memory(size, 0), list = Value.nil
    for _ in 0..size / 2 { list = :cell(memory.cons(list, :nil)) }
    twin = memory.copy(list)
    (memory.size(twin), memory.free_count())
  })

  expect counts == (size / 2, 0)
}

test "eight bytes a cell is also enough to delete a list that fills the memory" {
  size = 1_000_000
  freed = tasks.isolated(limits: tasks.Limits { memory: 8 * size + (64 << 10) }, () => {
    var memory = Memory(size, 1)
    for _ in 0..size { memory.set_root(0, :cell(memory.cons(memory.root(0), :nil))) }
    memory.delete(0)
  })

  expect freed == size
}
