// Worked cases of storing, allocating, reserving and collecting. The other calls' are in tests/.
import ./tests/helpers { contents, list_of, numbers, places }

// Only this module can name a cell by its index, so the other test files call this.
pub fn cell_at(index: Int) -> Cell { Cell { index: u32(index) } }

test "a new memory is all free, and its roots hold nil" {
  memory = Memory(3, 2)
  expect memory.cell_count() == 3 and memory.free_count() == 3 and memory.root_count() == 2
  expect memory.root(0) == :nil and memory.root(1) == :nil
}

test "a cell holds what it was given, until that's replaced" {
  var memory = Memory(2, 1)
  inner = memory.cons(:number(min_number), :nil)
  outer = memory.cons(:cell(inner), :number(max_number))
  expect memory.head(inner) == :number(min_number) and memory.tail(inner) == :nil
  expect memory.head(outer) == :cell(inner) and memory.tail(outer) == :number(max_number)

  memory.set_head(inner, :number(0))
  memory.set_tail(inner, :cell(outer))
  memory.set_root(0, :cell(outer))
  expect memory.head(inner) == :number(0) and memory.tail(inner) == :cell(outer)
  expect memory.root(0) == :cell(outer)
}

test "a memory that's full of live cells refuses another" {
  size = each(0, 1, 5)
  var memory = Memory(size, 1)
  for n in 0..size {
    memory.set_root(0, :cell(memory.cons(:number(n), memory.root(0))))
  }

  before = copy memory
  expect memory.cons(:nil, :nil) fails OutOfCells {}
  expect memory == before
  expect "{OutOfCells {}}" == "the calculator has run out of cells"
}

test "a loop of cells is kept while a root leads to it, and freed afterward" {
  var memory = Memory(4, 1)
  first = memory.cons(:number(1), :nil)
  second = memory.cons(:cell(first), :cell(first))
  memory.set_tail(first, :cell(second))
  memory.set_root(0, :cell(first))
  memory.collect()
  expect memory.free_count() == 2 and memory.tail(first) == :cell(second)

  memory.set_root(0, :nil)
  memory.collect()
  expect memory.free_count() == 4 and not memory.is_in_use(first) and not memory.is_in_use(second)
}

test "the collection in cons keeps its two values, though no root leads to them" {
  var memory = Memory(3, 0)
  head = memory.cons(:number(1), :nil)
  garbage = memory.cons(:number(2), :nil)
  tail = memory.cons(:number(3), :nil)
  expect memory.cons(:cell(head), :cell(tail)) == garbage
  expect memory.head(head) == :number(1) and memory.head(tail) == :number(3)
}

test "a number doesn't keep the cell that has the same index" {
  var memory = Memory(1, 1)
  _ = memory.cons(:nil, :nil)
  memory.set_root(0, :number(each(0, min_number)))
  memory.collect()
  expect memory.free_count() == 1
}

test "reserving collects early, so that unrooted parts outlast the next cons" {
  var memory = Memory(4, 0)
  for _ in 0..3 { _ = memory.cons(:nil, :nil) }
  memory.reserve(3)
  left = memory.cons(:number(1), :nil)
  right = memory.cons(:number(2), :nil)
  _ = memory.cons(:cell(left), :cell(right))
  expect memory.head(left) == :number(1) and memory.head(right) == :number(2)
  expect memory.reserve(5) fails OutOfCells {}
}

test "reserving too late frees a part that's already made, even if it then fails" {
  var memory = Memory(2, 0)
  part = memory.cons(:number(1), :nil)
  if each(true, false) {
    expect memory.reserve(2) succeeds
  } else {
    expect memory.reserve(3) fails OutOfCells {}
  }

  expect not memory.is_in_use(part)
}

test "the cons that collects an unrooted part may hand it out again, under the same name" {
  var memory = Memory(1, 0)
  left = memory.cons(:number(1), :nil)
  right = memory.cons(:number(2), :nil)
  expect left == right and memory.is_in_use(left) and memory.head(left) == :number(2)
}

test "with enough reserved, nested calls of cons keep each other's cells" {
  var memory = Memory(4, 2)
  memory.set_root(0, list_of(edit memory, [7]))
  for _ in 0..3 { _ = list_of(edit memory, [0]) }
  expect memory.delete(0) == 1

  memory.reserve(3)
  both = memory.cons(list_of(edit memory, [1]), list_of(edit memory, [2]))
  (head, tail) = contents(memory, both)
  expect places(memory, head) == [0] and places(memory, tail) == [1] and both.index == 2
  expect numbers(memory, head) == [1] and numbers(memory, tail) == [2]
  expect memory.free_count() == 1
}

test "reserving no cells doesn't collect, and reserving more than there are does" {
  var memory = Memory(3, 2)
  for _ in 0..3 { _ = list_of(edit memory, [0]) }
  expect memory.reserve(0) succeeds
  expect memory.free_count() == 0
  expect memory.reserve(4) fails OutOfCells {}
  expect memory.free_count() == 3
}
