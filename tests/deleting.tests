// Worked cases of delete.
import /stackless { Memory, OutOfCells, Value, cell_at }
import ./helpers { cell_of, contents, list_of, next_places, numbers, places, spine }

test "deleting a root frees its list at once, and deleting it again frees nothing" {
  var memory = Memory(10, 2)
  memory.set_root(0, list_of(edit memory, [1, 2, 3]))
  expect memory.delete(0) == 3
  expect memory.root(0) == :nil and memory.free_count() == 10
  expect memory.delete(0) == 0 and memory.free_count() == 10
}

test "a delete leaves a copy and a loose part alone" {
  var memory = Memory(10, 2)
  memory.set_root(0, list_of(edit memory, [1, 2, 3]))
  memory.set_root(1, memory.copy(memory.root(0)))
  loose = list_of(edit memory, [9])
  expect memory.delete(0) == 3 and memory.free_count() == 6
  expect numbers(memory, memory.root(1)) == [1, 2, 3] and numbers(memory, loose) == [9]
  expect next_places(edit memory, 4) == [0, 1, 2, 7]
}

test "after a delete, copies and new cells still take the lowest free cells" {
  var memory = Memory(8, 2)
  _ = list_of(edit memory, [0])
  rest = list_of(edit memory, [2])
  memory.set_root(1, list_of(edit memory, [5]))
  memory.set_root(0, :cell(memory.cons(:number(1), rest)))
  _ = list_of(edit memory, [0])
  expect memory.delete(0) == 2 and memory.free_count() == 5
  twin = memory.copy(memory.root(1))
  expect places(memory, twin) == [1]
  expect next_places(edit memory, 2) == [3, 5]
}

test "a delete counts a looped cell once, and works with memory full" {
  var memory = Memory(3, 2)
  (_, b, _) = helpers.three_looped_cells(edit memory)
  memory.set_root(1, :cell(b))
  expect memory.delete(1) == 3 and memory.free_count() == 3
}

test "a delete counts a cell that the list reaches in several ways once" {
  var memory = Memory(30, 2)
  memory.set_root(0, helpers.doubled_list(edit memory))
  expect memory.delete(0) == 30 and memory.free_count() == 30
}

test "deleting a number frees nothing" {
  var memory = Memory(0, 2)
  memory.set_root(0, :number(7))
  memory.set_root(1, :number(8))
  expect memory.delete(0) == 0
  expect memory.root(0) == :nil and memory.root(1) == :number(8)
}

test "a list that two roots hold is freed only when the second is deleted" {
  var memory = Memory(3, 2)
  memory.set_root(0, list_of(edit memory, [1, 2, 3]))
  memory.set_root(1, memory.root(0))
  first = each(0, 1)
  expect memory.delete(first) == 0 and memory.root(first) == :nil
  expect numbers(memory, memory.root(1 - first)) == [1, 2, 3]
  expect memory.delete(1 - first) == 3
}

test "a delete keeps the part of its list that another list shares, rooted or not" {
  var memory = Memory(4, 2)
  rest = list_of(edit memory, [2, 3])
  memory.set_root(0, :cell(memory.cons(:number(1), rest)))
  other = Value.cell(memory.cons(:number(9), rest))
  is_rooted = each(true, false)
  if is_rooted { memory.set_root(1, other) }

  expect memory.delete(0) == 1 and next_places(edit memory, 1) == [2]
  expect numbers(memory, other) == [9, 2, 3]
  memory.collect()
  expect memory.free_count() == if is_rooted { 1 } else { 4 }
}

test "a link to any cell of a ring keeps all of it from a delete" {
  var memory = Memory(4, 1)
  memory.set_root(0, list_of(edit memory, [1, 2, 3]))
  ring = spine(memory, memory.root(0))
  memory.set_tail(ring[2], memory.root(0))
  _ = memory.cons(:cell(ring[each(0..3)]), :nil)

  var expected = copy memory
  expected.set_root(0, :nil)
  expect memory.delete(0) == 0 and memory == expected
}

test "a dropped first item keeps the rest of its list from a delete, until it's collected" {
  var memory = Memory(6, 2)
  memory.set_root(0, list_of(edit memory, [1, 2, 3]))
  memory.set_root(0, memory.tail(cell_of(memory.root(0))))
  expect memory.size(memory.root(0)) == 2

  if each(true, false) {
    expect memory.delete(0) == 0 and memory.free_count() == 3
    memory.collect()
  } else {
    memory.collect()
    expect memory.delete(0) == 2
  }

  expect memory.free_count() == 6
}

test "an item that was cut out keeps the items after it from a delete" {
  var memory = Memory(8, 2)
  memory.set_root(0, list_of(edit memory, [1, 2, 3, 4, 5]))
  memory.set_tail(cell_at(3), :cell(cell_at(1)))
  expect memory.size(memory.root(0)) == 4
  expect memory.delete(0) == 2 and memory.free_count() == 5
  expect numbers(memory, :cell(cell_at(2))) == [3, 4, 5] and next_places(edit memory, 1) == [3]
}

test "a deleted cell's name comes to mean the next cell in its place" {
  var memory = Memory(10, 2)
  memory.set_root(0, list_of(edit memory, [1, 2, 3]))
  name = cell_of(memory.tail(cell_of(memory.root(0))))
  _ = memory.delete(0)
  expect name.index == 1 and not memory.is_in_use(name)

  _ = list_of(edit memory, [9, 8])
  expect memory.is_in_use(name) and memory.head(name) == :number(9)
}

test "a delete makes room for a copy that had failed" {
  var memory = Memory(5, 2)
  memory.set_root(0, list_of(edit memory, [1, 2]))
  memory.set_root(1, list_of(edit memory, [3, 4]))
  expect memory.copy(memory.root(0)) fails OutOfCells {}
  expect memory.free_count() == 1 and memory.delete(1) == 2

  twin = memory.copy(memory.root(0))
  expect places(memory, twin) == [2, 3] and numbers(memory, twin) == [1, 2]
  expect memory.free_count() == 1
}

test "a number doesn't keep the cell that has the same index from a delete" {
  var memory = Memory(2, 2)
  memory.set_root(0, list_of(edit memory, [5]))
  memory.set_root(1, :number(0))
  loose = memory.cons(:number(0), :number(0))
  expect memory.delete(0) == 1 and memory.free_count() == 1
  expect memory.root(1) == :number(0) and contents(memory, loose) == (:number(0), :number(0))
}
