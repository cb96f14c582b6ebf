import ./tests/helpers { cell_of, contents, list_of, next_places, numbers, places, spine }

// Only this module can name a cell by its index, so the other test files call this.
pub fn cell_at(index: Int) -> Cell { Cell { index: u32(index) } }

test "a new memory is all free, and its roots hold nil" {
  memory = Memory(3, 2)
  expect memory.cell_count() == 3 and memory.free_count() == 3 and memory.root_count() == 2
  expect memory.root(0) == :nil and memory.root(1) == :nil
}

test "a cell holds what it was given, until that's replaced" {
  var memory = Memory(2, 1)
  inner = memory.cons(:number(min_number), :nil)
  outer = memory.cons(:cell(inner), :number(max_number))
  expect memory.head(inner) == :number(min_number) and memory.tail(inner) == :nil
  expect memory.head(outer) == :cell(inner) and memory.tail(outer) == :number(max_number)

  memory.set_head(inner, :number(0))
  memory.set_tail(inner, :cell(outer))
  memory.set_root(0, :cell(outer))
  expect memory.head(inner) == :number(0) and memory.tail(inner) == :cell(outer)
  expect memory.root(0) == :cell(outer)
}

test "a memory that's full of live cells refuses another" {
  size = each(0, 1, 5)
  var memory = Memory(size, 1)
  for n in 0..size {
    memory.set_root(0, :cell(memory.cons(:number(n), memory.root(0))))
  }

  before = copy memory
  expect memory.cons(:nil, :nil) fails OutOfCells {}
  expect memory == before
  expect "{OutOfCells {}}" == "the calculator has run out of cells"
}

test "a loop of cells is kept while a root leads to it, and freed afterward" {
  var memory = Memory(4, 1)
  first = memory.cons(:number(1), :nil)
  second = memory.cons(:cell(first), :cell(first))
  memory.set_tail(first, :cell(second))
  memory.set_root(0, :cell(first))
  memory.collect()
  expect memory.free_count() == 2 and memory.tail(first) == :cell(second)

  memory.set_root(0, :nil)
  memory.collect()
  expect memory.free_count() == 4 and not memory.is_in_use(first) and not memory.is_in_use(second)
}

test "the collection in cons keeps its two values, though no root leads to them" {
  var memory = Memory(3, 0)
  head = memory.cons(:number(1), :nil)
  garbage = memory.cons(:number(2), :nil)
  tail = memory.cons(:number(3), :nil)
  expect memory.cons(:cell(head), :cell(tail)) == garbage
  expect memory.head(head) == :number(1) and memory.head(tail) == :number(3)
}

test "a number doesn't keep the cell that has the same index" {
  var memory = Memory(1, 1)
  _ = memory.cons(:nil, :nil)
  memory.set_root(0, :number(each(0, min_number)))
  memory.collect()
  expect memory.free_count() == 1
}

test "reserving collects early, so that unrooted parts outlast the next cons" {
  var memory = Memory(4, 0)
  for _ in 0..3 { _ = memory.cons(:nil, :nil) }
  memory.reserve(3)
  left = memory.cons(:number(1), :nil)
  right = memory.cons(:number(2), :nil)
  _ = memory.cons(:cell(left), :cell(right))
  expect memory.head(left) == :number(1) and memory.head(right) == :number(2)
  expect memory.reserve(5) fails OutOfCells {}
}

test "reserving too late frees a part that's already made, even if it then fails" {
  var memory = Memory(2, 0)
  part = memory.cons(:number(1), :nil)
  if each(true, false) {
    expect memory.reserve(2) succeeds
  } else {
    expect memory.reserve(3) fails OutOfCells {}
  }

  expect not memory.is_in_use(part)
}

test "the cons that collects an unrooted part may hand it out again, under the same name" {
  var memory = Memory(1, 0)
  left = memory.cons(:number(1), :nil)
  right = memory.cons(:number(2), :nil)
  expect left == right and memory.is_in_use(left) and memory.head(left) == :number(2)
}

test "with enough reserved, nested calls of cons keep each other's cells" {
  var memory = Memory(4, 2)
  memory.set_root(0, list_of(edit memory, [7]))
  for _ in 0..3 { _ = list_of(edit memory, [0]) }
  expect memory.delete(0) == 1

  memory.reserve(3)
  both = memory.cons(list_of(edit memory, [1]), list_of(edit memory, [2]))
  (head, tail) = contents(memory, both)
  expect places(memory, head) == [0] and places(memory, tail) == [1] and both.index == 2
  expect numbers(memory, head) == [1] and numbers(memory, tail) == [2]
  expect memory.free_count() == 1
}

test "reserving no cells doesn't collect, and reserving more than there are does" {
  var memory = Memory(3, 2)
  for _ in 0..3 { _ = list_of(edit memory, [0]) }
  expect memory.reserve(0) succeeds
  expect memory.free_count() == 0
  expect memory.reserve(4) fails OutOfCells {}
  expect memory.free_count() == 3
}

test "size counts a shared or looped cell once, and changes nothing in a full memory" {
  var memory = Memory(4, 0)
  looped = memory.cons(:number(1), :nil)
  _ = memory.cons(:cell(looped), :nil)
  shared_twice = memory.cons(:cell(looped), :cell(looped))
  top = memory.cons(:cell(shared_twice), :cell(looped))
  memory.set_tail(looped, :cell(looped))

  before = copy memory
  expect memory.size(:cell(top)) == 3 and memory.size(:cell(looped)) == 1
  expect memory.size(each(Value.nil, :number(0), :number(min_number))) == 0
  expect memory == before
}

test "editing a copy leaves the original alone, and the copy is garbage until it's rooted" {
  var memory = Memory(10, 1)
  list = list_of(edit memory, [1, 2, 3])
  memory.set_root(0, list)
  expect memory.size(list) == 3

  twin = memory.copy(list)
  expect numbers(memory, twin) == [1, 2, 3] and places(memory, twin) == [3, 4, 5]
  expect memory.free_count() == 4

  memory.set_head(cell_of(twin), :number(9))
  expect numbers(memory, memory.root(0)) == [1, 2, 3]
  memory.collect()
  expect memory.free_count() == 7
}

test "a copy keeps its sharing, and needs no cell to spare" {
  var memory = Memory(60, 1)
  original = helpers.doubled_list(edit memory)
  expect memory.size(original) == 30

  twin = memory.copy(original)
  expect memory.size(twin) == 30 and memory.free_count() == 0
  expect places(memory, twin) == List.filled_by(30, i => 30 + i)
  for cell in spine(memory, twin) { expect memory.head(cell) == memory.tail(cell) }
}

test "a copy that's one cell short fails, and takes none" {
  var memory = Memory(59, 1)
  original = helpers.doubled_list(edit memory)
  expect memory.copy(original) fails OutOfCells {}
  expect memory.free_count() == 29 and memory.size(original) == 30
}

test "a copy keeps its loops, and nil and numbers are copied without collecting" {
  var memory = Memory(6, 1)
  (a, b, c) = helpers.three_looped_cells(edit memory)
  expect memory.size(:cell(each(a, b, c))) == 3

  b2 = cell_of(memory.copy(:cell(b)))
  (a2, c2) = (cell_of(memory.head(b2)), cell_of(memory.tail(b2)))
  expect [a2.index, b2.index, c2.index].sorted() == [3, 4, 5]
  expect contents(memory, a2) == (:number(1), :cell(b2))
  expect contents(memory, c2) == (:cell(c2), :cell(a2))
  expect memory.free_count() == 0

  expect memory.size(:cell(a)) == 3 and memory.size(:nil) == 0 and memory.size(:number(7)) == 0
  expect memory.copy(:nil) == :nil and memory.copy(:number(7)) == :number(7)
  expect memory.free_count() == 0
}

test "nil and numbers are measured and copied even in a memory of no cells" {
  var memory = Memory(0, 0)
  value = each(Value.nil, :number(0), :number(min_number), :number(max_number))
  expect memory.size(value) == 0 and memory.copy(value) == value
}

// Cells 0, 1 and 6 are garbage, the root holds cell 2, and only cell 7 is free. The list that's
// returned is in cells 3 to 5, and no root leads to it.
fn crowded_memory() -> (Memory, Value) {
  var memory = Memory(8, 1)
  for _ in 0..2 { _ = list_of(edit memory, [0]) }
  memory.set_root(0, list_of(edit memory, [7]))
  list = list_of(edit memory, [1, 2, 3])
  _ = list_of(edit memory, [0])
  (memory, list)
}

test "the collection in copy keeps its value, though no root leads to it" {
  var (memory, list) = crowded_memory()
  twin = memory.copy(list)
  expect places(memory, twin) == [0, 1, 6] and memory.free_count() == 1
  expect numbers(memory, twin) == [1, 2, 3] and numbers(memory, list) == [1, 2, 3]
  expect numbers(memory, memory.root(0)) == [7]
}

test "a copy that fails has collected, and has changed no live cell" {
  var (memory, list) = crowded_memory()
  memory.set_head(Cell { index: 2 }, :cell(Cell { index: 0 }))
  memory.set_tail(Cell { index: 2 }, :cell(Cell { index: 1 }))
  before = copy memory
  expect memory.copy(list) fails OutOfCells {}

  for index in 0..6 {
    cell = Cell { index: u32(index) }
    expect contents(memory, cell) == contents(before, cell)
  }

  expect not memory.is_in_use(Cell { index: 6 }) and not memory.is_in_use(Cell { index: 7 })
  expect memory.free_count() == 2 and memory.cons(:nil, :nil).index == 6
}

test "reserved cells can go to any mix of copies and single cells" {
  var memory = Memory(8, 1)
  five = list_of(edit memory, [5])
  list = list_of(edit memory, [1, 2])
  memory.reserve(5)
  first = memory.copy(list)
  second = memory.copy(list)
  both = memory.cons(first, second)
  expect memory.size(:cell(both)) == 5 and memory.free_count() == 0 and numbers(memory, five) == [5]

  memory.collect()
  expect memory.free_count() == 8
}

test "deleting a root frees its list at once, and deleting it again frees nothing" {
  var memory = Memory(10, 2)
  memory.set_root(0, list_of(edit memory, [1, 2, 3]))
  expect memory.delete(0) == 3
  expect memory.root(0) == :nil and memory.free_count() == 10
  expect memory.delete(0) == 0 and memory.free_count() == 10
}

test "a delete leaves a copy and a loose part alone" {
  var memory = Memory(10, 2)
  memory.set_root(0, list_of(edit memory, [1, 2, 3]))
  memory.set_root(1, memory.copy(memory.root(0)))
  loose = list_of(edit memory, [9])
  expect memory.delete(0) == 3 and memory.free_count() == 6
  expect numbers(memory, memory.root(1)) == [1, 2, 3] and numbers(memory, loose) == [9]
  expect next_places(edit memory, 4) == [0, 1, 2, 7]
}

test "after a delete, copies and new cells still take the lowest free cells" {
  var memory = Memory(8, 2)
  _ = list_of(edit memory, [0])
  rest = list_of(edit memory, [2])
  memory.set_root(1, list_of(edit memory, [5]))
  memory.set_root(0, :cell(memory.cons(:number(1), rest)))
  _ = list_of(edit memory, [0])
  expect memory.delete(0) == 2 and memory.free_count() == 5
  twin = memory.copy(memory.root(1))
  expect places(memory, twin) == [1]
  expect next_places(edit memory, 2) == [3, 5]
}

test "a delete counts a looped cell once, and works with memory full" {
  var memory = Memory(3, 2)
  (_, b, _) = helpers.three_looped_cells(edit memory)
  memory.set_root(1, :cell(b))
  expect memory.delete(1) == 3 and memory.free_count() == 3
}

test "a delete counts a cell that the list reaches in several ways once" {
  var memory = Memory(30, 2)
  memory.set_root(0, helpers.doubled_list(edit memory))
  expect memory.delete(0) == 30 and memory.free_count() == 30
}

test "deleting a number frees nothing" {
  var memory = Memory(0, 2)
  memory.set_root(0, :number(7))
  memory.set_root(1, :number(8))
  expect memory.delete(0) == 0
  expect memory.root(0) == :nil and memory.root(1) == :number(8)
}

test "a list that two roots hold is freed only when the second is deleted" {
  var memory = Memory(3, 2)
  memory.set_root(0, list_of(edit memory, [1, 2, 3]))
  memory.set_root(1, memory.root(0))
  first = each(0, 1)
  expect memory.delete(first) == 0 and memory.root(first) == :nil
  expect numbers(memory, memory.root(1 - first)) == [1, 2, 3]
  expect memory.delete(1 - first) == 3
}

test "a delete keeps the part of its list that another list shares, rooted or not" {
  var memory = Memory(4, 2)
  rest = list_of(edit memory, [2, 3])
  memory.set_root(0, :cell(memory.cons(:number(1), rest)))
  other = Value.cell(memory.cons(:number(9), rest))
  is_rooted = each(true, false)
  if is_rooted { memory.set_root(1, other) }

  expect memory.delete(0) == 1 and next_places(edit memory, 1) == [2]
  expect numbers(memory, other) == [9, 2, 3]
  memory.collect()
  expect memory.free_count() == if is_rooted { 1 } else { 4 }
}

test "a link to any cell of a ring keeps all of it from a delete" {
  var memory = Memory(4, 1)
  memory.set_root(0, list_of(edit memory, [1, 2, 3]))
  ring = spine(memory, memory.root(0))
  memory.set_tail(ring[2], memory.root(0))
  _ = memory.cons(:cell(ring[each(0..3)]), :nil)

  var expected = copy memory
  expected.set_root(0, :nil)
  expect memory.delete(0) == 0 and memory == expected
}

test "a dropped first item keeps the rest of its list from a delete, until it's collected" {
  var memory = Memory(6, 2)
  memory.set_root(0, list_of(edit memory, [1, 2, 3]))
  memory.set_root(0, memory.tail(cell_of(memory.root(0))))
  expect memory.size(memory.root(0)) == 2

  if each(true, false) {
    expect memory.delete(0) == 0 and memory.free_count() == 3
    memory.collect()
  } else {
    memory.collect()
    expect memory.delete(0) == 2
  }

  expect memory.free_count() == 6
}

test "an item that was cut out keeps the items after it from a delete" {
  var memory = Memory(8, 2)
  memory.set_root(0, list_of(edit memory, [1, 2, 3, 4, 5]))
  memory.set_tail(Cell { index: 3 }, :cell(Cell { index: 1 }))
  expect memory.size(memory.root(0)) == 4
  expect memory.delete(0) == 2 and memory.free_count() == 5
  expect numbers(memory, :cell(Cell { index: 2 })) == [3, 4, 5]
    and next_places(edit memory, 1) == [3]
}

test "a deleted cell's name comes to mean the next cell in its place" {
  var memory = Memory(10, 2)
  memory.set_root(0, list_of(edit memory, [1, 2, 3]))
  name = cell_of(memory.tail(cell_of(memory.root(0))))
  _ = memory.delete(0)
  expect name.index == 1 and not memory.is_in_use(name)

  _ = list_of(edit memory, [9, 8])
  expect memory.is_in_use(name) and memory.head(name) == :number(9)
}

test "a delete makes room for a copy that had failed" {
  var memory = Memory(5, 2)
  memory.set_root(0, list_of(edit memory, [1, 2]))
  memory.set_root(1, list_of(edit memory, [3, 4]))
  expect memory.copy(memory.root(0)) fails OutOfCells {}
  expect memory.free_count() == 1 and memory.delete(1) == 2

  twin = memory.copy(memory.root(0))
  expect places(memory, twin) == [2, 3] and numbers(memory, twin) == [1, 2]
  expect memory.free_count() == 1
}

test "a number doesn't keep the cell that has the same index from a delete" {
  var memory = Memory(2, 2)
  memory.set_root(0, list_of(edit memory, [5]))
  memory.set_root(1, :number(0))
  loose = memory.cons(:number(0), :number(0))
  expect memory.delete(0) == 1 and memory.free_count() == 1
  expect memory.root(1) == :number(0) and contents(memory, loose) == (:number(0), :number(0))
}
