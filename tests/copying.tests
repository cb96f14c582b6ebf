// Worked cases of size and copy.
import /stackless { Memory, OutOfCells, Value, cell_at, max_number, min_number }
import ./helpers { cell_of, contents, list_of, numbers, places, spine }

test "size counts a shared or looped cell once, and changes nothing in a full memory" {
  var memory = Memory(4, 0)
  looped = memory.cons(:number(1), :nil)
  _ = memory.cons(:cell(looped), :nil)
  shared_twice = memory.cons(:cell(looped), :cell(looped))
  top = memory.cons(:cell(shared_twice), :cell(looped))
  memory.set_tail(looped, :cell(looped))

  before = copy memory
  expect memory.size(:cell(top)) == 3 and memory.size(:cell(looped)) == 1
  expect memory.size(each(Value.nil, :number(0), :number(min_number))) == 0
  expect memory == before
}

test "editing a copy leaves the original alone, and the copy is garbage until it's rooted" {
  var memory = Memory(10, 1)
  list = list_of(edit memory, [1, 2, 3])
  memory.set_root(0, list)
  expect memory.size(list) == 3

  twin = memory.copy(list)
  expect numbers(memory, twin) == [1, 2, 3] and places(memory, twin) == [3, 4, 5]
  expect memory.free_count() == 4

  memory.set_head(cell_of(twin), :number(9))
  expect numbers(memory, memory.root(0)) == [1, 2, 3]
  memory.collect()
  expect memory.free_count() == 7
}

test "a copy keeps its sharing, and needs no cell to spare" {
  var memory = Memory(60, 1)
  original = helpers.doubled_list(edit memory)
  expect memory.size(original) == 30

  twin = memory.copy(original)
  expect memory.size(twin) == 30 and memory.free_count() == 0
  expect places(memory, twin) == List.filled_by(30, i => 30 + i)
  for cell in spine(memory, twin) { expect memory.head(cell) == memory.tail(cell) }
}

test "a copy that's one cell short fails, and takes none" {
  var memory = Memory(59, 1)
  original = helpers.doubled_list(edit memory)
  expect memory.copy(original) fails OutOfCells {}
  expect memory.free_count() == 29 and memory.size(original) == 30
}

test "a copy keeps its loops, and nil and numbers are copied without collecting" {
  var memory = Memory(6, 1)
  (a, b, c) = helpers.three_looped_cells(edit memory)
  expect memory.size(:cell(each(a, b, c))) == 3

  b2 = cell_of(memory.copy(:cell(b)))
  (a2, c2) = (cell_of(memory.head(b2)), cell_of(memory.tail(b2)))
  expect [a2.index, b2.index, c2.index].sorted() == [3, 4, 5]
  expect contents(memory, a2) == (:number(1), :cell(b2))
  expect contents(memory, c2) == (:cell(c2), :cell(a2))
  expect memory.free_count() == 0

  expect memory.size(:cell(a)) == 3 and memory.size(:nil) == 0 and memory.size(:number(7)) == 0
  expect memory.copy(:nil) == :nil and memory.copy(:number(7)) == :number(7)
  expect memory.free_count() == 0
}

test "nil and numbers are measured and copied even in a memory of no cells" {
  var memory = Memory(0, 0)
  value = each(Value.nil, :number(0), :number(min_number), :number(max_number))
  expect memory.size(value) == 0 and memory.copy(value) == value
}

// Cells 0, 1 and 6 are garbage, the root holds cell 2, and only cell 7 is free. The list that's
// returned is in cells 3 to 5, and no root leads to it.
fn crowded_memory() -> (Memory, Value) {
  var memory = Memory(8, 1)
  for _ in 0..2 { _ = list_of(edit memory, [0]) }
  memory.set_root(0, list_of(edit memory, [7]))
  list = list_of(edit memory, [1, 2, 3])
  _ = list_of(edit memory, [0])
  (memory, list)
}

test "the collection in copy keeps its value, though no root leads to it" {
  var (memory, list) = crowded_memory()
  twin = memory.copy(list)
  expect places(memory, twin) == [0, 1, 6] and memory.free_count() == 1
  expect numbers(memory, twin) == [1, 2, 3] and numbers(memory, list) == [1, 2, 3]
  expect numbers(memory, memory.root(0)) == [7]
}

test "a copy that fails has collected, and has changed no live cell" {
  var (memory, list) = crowded_memory()
  memory.set_head(cell_at(2), :cell(cell_at(0)))
  memory.set_tail(cell_at(2), :cell(cell_at(1)))
  before = copy memory
  expect memory.copy(list) fails OutOfCells {}

  for index in 0..6 {
    cell = cell_at(index)
    expect contents(memory, cell) == contents(before, cell)
  }

  expect not memory.is_in_use(cell_at(6)) and not memory.is_in_use(cell_at(7))
  expect memory.free_count() == 2 and memory.cons(:nil, :nil).index == 6
}

test "reserved cells can go to any mix of copies and single cells" {
  var memory = Memory(8, 1)
  five = list_of(edit memory, [5])
  list = list_of(edit memory, [1, 2])
  memory.reserve(5)
  first = memory.copy(list)
  second = memory.copy(list)
  both = memory.cons(first, second)
  expect memory.size(:cell(both)) == 5 and memory.free_count() == 0 and numbers(memory, five) == [5]

  memory.collect()
  expect memory.free_count() == 8
}
