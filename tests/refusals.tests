// A call panics if it's given a cell that isn't in use, or a root that's out of range.
import sim
import tasks
import /stackless { Cell, Memory, cell_at }
import ./helpers { cell_of, list_of }

type Use =
  | cons_head
  | cons_tail
  | set_head
  | set_tail
  | set_root
  | read_head
  | read_tail
  | write_head
  | write_tail
  | size
  | copy_cell

fn use_cell(take memory: Memory, live: Cell, other: Cell, how: Use) {
  match how {
    :cons_head => _ = memory.cons(:cell(other), :nil)
    :cons_tail => _ = memory.cons(:nil, :cell(other))
    :set_head => memory.set_head(live, :cell(other))
    :set_tail => memory.set_tail(live, :cell(other))
    :set_root => memory.set_root(0, :cell(other))
    :read_head => _ = memory.head(other)
    :read_tail => _ = memory.tail(other)
    :write_head => memory.set_head(other, :nil)
    :write_tail => memory.set_tail(other, :nil)
    :size => _ = memory.size(:cell(other))
    :copy_cell => _ = memory.copy(:cell(other))
  }
}

test "a cell that's collected, never used or out of range can't be linked to, read or written" {
  sim.allow_panics(1)
  var memory = Memory(3, 1)
  live = memory.cons(:nil, :nil)
  freed = memory.cons(:nil, :nil)
  memory.set_root(0, :cell(live))
  memory.collect()

  how = each(Use.all)
  other = each(freed, cell_at(2), cell_at(3))
  expect use_cell(memory, live, live, how) succeeds
  expect tasks.isolated(() => use_cell(memory, live, other, how)) fails tasks.StopReport(_)
}

test "a collected cell can't be measured or copied, even when nothing is left in use" {
  sim.allow_panics(1)
  var memory = Memory(8, 1)
  five = cell_of(list_of(edit memory, [5]))
  memory.collect()

  how = each(Use.size, Use.copy_cell)
  expect tasks.isolated(() => use_cell(memory, five, five, how)) fails tasks.StopReport(_)
}

test "a deleted cell can't be read" {
  sim.allow_panics(1)
  var memory = Memory(10, 2)
  memory.set_root(0, list_of(edit memory, [1, 2, 3]))
  _ = memory.delete(0)

  freed = cell_at(each(0..3))
  expect tasks.isolated(() => memory.head(freed)) fails tasks.StopReport(_)
}

test "a root that's out of range can't be read or written" {
  sim.allow_panics(2)
  memory = Memory(1, 2)
  expect tasks.isolated(() => memory.root(2)) fails tasks.StopReport(_)
  expect tasks.isolated(() => {
    var changed = copy memory
    changed.set_root(2, :nil)
  }) fails tasks.StopReport(_)
}

test "a root that's out of range can't be deleted" {
  sim.allow_panics(1)
  memory = Memory(0, 2)
  expect tasks.isolated(() => {
    var changed = copy memory
    changed.delete(2)
  }) fails tasks.StopReport(_)
}
