// Compares copy and delete with the model, on every small heap and on large random ones.
import random
import /stackless { Cell, Memory, Value, cell_at }
import ./helpers { next_places }
import ./model { Model, cons_in_both, copy_in_both, delete_in_both, expect_agreement }

// The cell at a position of a heap. They're spread out, so that no two free cells are neighbors.
fn spread_cell(position: Int) -> Cell { cell_at(2 * position + 1) }

// Copies from the first of some cells, given their heads and tails. The rest of the memory is
// garbage.
fn check_copying(heap: [(Value, Value)]) {
  size = 2 * heap.size
  var memory = Memory(size, 1), model = Model { size, cells: Map(), roots: [:nil] }
  for _ in 0..size { cons_in_both(edit memory, edit model, :nil, :nil) }
  for position, (head, tail) in heap {
    memory.set_head(spread_cell(position), head)
    memory.set_tail(spread_cell(position), tail)
    model.cells[spread_cell(position)] = (head, tail)
  }

  copy_in_both(edit memory, edit model, :cell(spread_cell(0)))
  expect_agreement(memory, model)
}

// Each word links to the position that `target` picks for it, or past the last, holds its own
// number.
fn heap_of(size: Int, target: fn(Int) -> Int) -> List<(Value, Value)> {
  words = List.filled_by(2 * size, place => {
    position = target(place)
    if position < size { Value.cell(spread_cell(position)) } else { Value.number(place) }
  })

  List.filled_by(size, i => (words[2 * i], words[2 * i + 1]))
}

test "every heap of up to four cells is copied rightly" {
  set_time_limit(120s)
  for size in 1..=4 {
    for code in 0..(size + 1).pow(2 * size) {
      check_copying(heap_of(size, place => code / (size + 1).pow(place) % (size + 1)))
    }
  }
}

test "a random heap is copied rightly" (seed: u64, size: u8) {
  var rng = random.new(seed)
  cell_count = 4 * Int(size) + 1
  choices = cell_count + rng.below(cell_count)
  check_copying(heap_of(cell_count, _ => rng.below(choices)))
}

// Deletes a root that holds the first of some cells, while another root holds `other`. The rest of
// the memory is free, and the cells that come off the free list afterward are checked too.
fn check_deleting(heap: [(Value, Value)], other: Value) {
  size = 2 * heap.size
  var memory = Memory(size, 2)
  var model = Model { size, cells: Map(), roots: [:cell(spread_cell(0)), other] }

  // A list of the cells in between is deleted first, which leaves those free.
  for _ in heap {
    memory.set_root(0, :cell(memory.cons(:nil, memory.root(0))))
    _ = memory.cons(:nil, :nil)
  }

  expect memory.delete(0) == heap.size
  for slot, value in model.roots { memory.set_root(slot, value) }
  for position, (head, tail) in heap {
    memory.set_head(spread_cell(position), head)
    memory.set_tail(spread_cell(position), tail)
    model.cells[spread_cell(position)] = (head, tail)
  }

  delete_in_both(edit memory, edit model, 0)
  expect_agreement(memory, model)
  free = List.filled_by(size, i => i).filter(i => not model.cells.has(cell_at(i)))
  expect next_places(edit memory, free.size) == free
}

test "every heap of up to three cells is deleted from rightly, whatever another root holds" {
  for size in 1..=3 {
    for code in 0..(size + 1).pow(2 * size) {
      heap = heap_of(size, place => code / (size + 1).pow(place) % (size + 1))
      check_deleting(heap, :nil)
      for position in 0..size { check_deleting(heap, :cell(spread_cell(position))) }
    }
  }
}

test "every heap of four cells is deleted from rightly" {
  set_time_limit(120s)
  for code in 0..5.pow(8) {
    check_deleting(heap_of(4, place => code / 5.pow(place) % 5), :nil)
  }
}

// Links mostly lead a short way up, since in a tangle the cells outside would keep nearly all.
test "a random heap is deleted from rightly" (seed: u64, size: u8) {
  var rng = random.new(seed)
  cell_count = 4 * Int(size) + 1
  stray_chance = rng.float().powi(3)
  heap = heap_of(cell_count, place => {
    if rng.chance(stray_chance) { rng.below(2 * cell_count) } else { place / 2 + 1 + rng.below(2) }
  })

  check_deleting(heap, each(Value.nil, :cell(spread_cell(rng.below(cell_count)))))
}
