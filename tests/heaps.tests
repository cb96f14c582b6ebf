// Compares copy and delete with the model, on every small heap and on large random ones.
import random
import /stackless { Cell, Memory, Value, cell_at }
import ./helpers { next_places }
import ./model { Model, cons_in_both, copy_in_both, delete_in_both, expect_agreement }
import ./small_heaps

// The cell at a position of a heap. They're spread out, so that no two free cells are neighbors.
fn spread_cell(position: Int) -> Cell { cell_at(2 * position + 1) }

// Makes each cell's head and tail from the positions that they link to. A word whose target is past
// the last position holds its own number instead.
fn heap_of(targets: [Int]) -> List<(Value, Value)> {
  size = targets.size / 2
  words = List.filled_by(targets.size, place => {
    position = targets[place]
    if position < size { Value.cell(spread_cell(position)) } else { Value.number(place) }
  })

  List.filled_by(size, i => (words[2 * i], words[2 * i + 1]))
}

// The heap's cells have to be in use already.
fn load_in_both(edit memory: Memory, edit model: Model, heap: [(Value, Value)]) {
  for position, (head, tail) in heap {
    memory.set_head(spread_cell(position), head)
    memory.set_tail(spread_cell(position), tail)
    model.cells[spread_cell(position)] = (head, tail)
  }
}

// Copies from the first of some cells, given their heads and tails. The rest of the memory is
// garbage.
fn check_copying(heap: [(Value, Value)]) {
  size = 2 * heap.size
  var memory = Memory(size, 1), model = Model { size, cells: Map(), roots: [:nil] }
  for _ in 0..size { cons_in_both(edit memory, edit model, :nil, :nil) }
  load_in_both(edit memory, edit model, heap)
  copy_in_both(edit memory, edit model, :cell(spread_cell(0)))
  expect_agreement(memory, model)
}

test "every heap of up to four cells is copied rightly" {
  set_time_limit(120s)
  for size in 1..=4 {
    for code in 0..small_heaps.count(size) {
      check_copying(heap_of(small_heaps.targets(size, code)))
    }
  }
}

test "a random heap is copied rightly" (seed: u64, size: u8) {
  var rng = random.new(seed)
  cell_count = 4 * Int(size) + 1
  choices = cell_count + rng.below(cell_count)
  check_copying(heap_of(List.filled_by(2 * cell_count, _ => rng.below(choices))))
}

// Deletes a root that holds the first of some cells, while another root holds `other`. The rest of
// the memory is free, and the cells that come off the free list afterward are checked too.
fn check_deleting(heap: [(Value, Value)], other: Value) {
  size = 2 * heap.size
  var memory = Memory(size, 2)
  var model = Model { size, cells: Map(), roots: [:cell(spread_cell(0)), other] }

  // A list of the cells in between is deleted first, which leaves those free.
  for _ in heap {
    memory.set_root(0, :cell(memory.cons(:nil, memory.root(0))))
    _ = memory.cons(:nil, :nil)
  }

  expect memory.delete(0) == heap.size
  for slot, value in model.roots { memory.set_root(slot, value) }
  load_in_both(edit memory, edit model, heap)
  delete_in_both(edit memory, edit model, 0)
  expect_agreement(memory, model)
  free = List.filled_by(size, i => i).filter(i => not model.cells.has(cell_at(i)))
  expect next_places(edit memory, free.size) == free
}

test "every heap of up to three cells is deleted from rightly, whatever another root holds" {
  for size in 1..=3 {
    for code in 0..small_heaps.count(size) {
      heap = heap_of(small_heaps.targets(size, code))
      check_deleting(heap, :nil)
      for position in 0..size { check_deleting(heap, :cell(spread_cell(position))) }
    }
  }
}

test "every heap of four cells is deleted from rightly" {
  set_time_limit(120s)
  for code in 0..small_heaps.count(4) {
    check_deleting(heap_of(small_heaps.targets(4, code)), :nil)
  }
}

// Links mostly lead a short way up, since in a tangle the cells outside would keep nearly all.
test "a random heap is deleted from rightly" (seed: u64, size: u8) {
  var rng = random.new(seed)
  cell_count = 4 * Int(size) + 1
  stray_chance = rng.float().powi(3)
  targets = List.filled_by(2 * cell_count, place => {
    if rng.chance(stray_chance) { rng.below(2 * cell_count) } else { place / 2 + 1 + rng.below(2) }
  })

  check_deleting(heap_of(targets), each(Value.nil, :cell(spread_cell(rng.below(cell_count)))))
}
