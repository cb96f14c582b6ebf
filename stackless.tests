test "a new memory is all free, and its roots hold nil" {
  memory = Memory(3, 2)
  expect memory.cell_count() == 3 and memory.free_count() == 3 and memory.root_count() == 2
  expect memory.root(0) == :nil and memory.root(1) == :nil
}

test "a cell holds what it was given, until that's replaced" {
  var memory = Memory(2, 1)
  inner = memory.cons(:number(min_number), :nil)
  outer = memory.cons(:cell(inner), :number(max_number))
  expect memory.head(inner) == :number(min_number) and memory.tail(inner) == :nil
  expect memory.head(outer) == :cell(inner) and memory.tail(outer) == :number(max_number)

  memory.set_head(inner, :number(0))
  memory.set_tail(inner, :cell(outer))
  memory.set_root(0, :cell(outer))
  expect memory.head(inner) == :number(0) and memory.tail(inner) == :cell(outer)
  expect memory.root(0) == :cell(outer)
}

test "a memory that's full of live cells refuses another" {
  size = each(0, 1, 5)
  var memory = Memory(size, 1)
  for n in 0..size {
    memory.set_root(0, :cell(memory.cons(:number(n), memory.root(0))))
  }

  before = copy memory
  expect memory.cons(:nil, :nil) fails OutOfCells {}
  expect memory == before
  expect "{OutOfCells {}}" == "the calculator has run out of cells"
}
