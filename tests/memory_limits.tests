// The claim `never allocates` would let a new Memory set a marking stack aside. These tests don't.
import tasks
import /stackless { Memory, OutOfCells }

const size = 1_000_000

// Makes a memory whose root holds a list that's nested `depth` deep, and does the work on it. All
// of that has to fit in eight bytes a cell and 64 KB.
fn within_eight_bytes_a_cell<T: Plain>(
  depth: Size,
  work: fn(edit Memory) -> T fails OutOfCells,
) -> T {
  tasks.isolated(limits: tasks.Limits { memory: 8 * size + (64 << 10) }, () => {
    var memory = Memory(size, 1)
    for _ in 0..depth { memory.set_root(0, :cell(memory.cons(memory.root(0), :nil))) }
    work(edit memory)
  })
}

test "a memory needs eight bytes a cell and no more, even to collect a list that fills it" {
  free_count = within_eight_bytes_a_cell(depth: size, (edit memory) => {
    memory.collect()
    memory.free_count()
  })

  expect free_count == 0
}

test "eight bytes a cell is also enough to measure and copy a list that fills half the memory" {
  counts = within_eight_bytes_a_cell(depth: size / 2, (edit memory) => {
    twin = memory.copy(memory.root(0))
    (memory.size(twin), memory.free_count())
  })

  expect counts == (size / 2, 0)
}

test "eight bytes a cell is also enough to delete a list that fills the memory" {
  expect within_eight_bytes_a_cell(depth: size, (edit memory) => memory.delete(0)) == size
}
