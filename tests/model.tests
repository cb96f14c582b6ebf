// A slow, plain model of a Memory, and random runs of calls that are made on both. The model uses
// none of the package's code, and none of its claims' terms.
import random
import /stackless { Cell, Memory, OutOfCells, Value, cell_at, max_number, min_number }
import ./helpers { cell_of, contents }
import ./plain

// The model has the head and tail of each cell that's in use, by its index.
pub data Model { size: Int, cells: Map<Cell, (Value, Value)>, roots: List<Value> }

fn indexes(values: [Value]) -> List<Int> {
  values.filter_map(value => if value is :cell(cell) { some(Int(cell.index)) } else { none })
}

fn Model.reachable(self, values: [Value]) -> List<Bool> {
  var links = List.filled(@size, List<Int>())
  for cell, (head, tail) in @cells { links[cell.index] = indexes([head, tail]) }
  plain.reachable(links, indexes(values))
}

fn Model.collect(edit self, also_kept: [Value]) {
  is_live = @reachable(@roots + also_kept)
  @cells.retain((cell, _) => is_live[cell.index])
}

fn Model.size_of(self, value: Value) -> Int { @reachable([value]).count(is_reached => is_reached) }

fn Model.any_cell(self, edit rng: random.Rng) -> Cell? { rng.choice(@cells.keys()) }

fn Model.any_value(self, edit rng: random.Rng) -> Value {
  if rng.chance(0.7) and @any_cell(edit rng) is some(cell) { return :cell(cell) }
  if rng.chance(0.5) { :nil } else { :number(rng.between(min_number, max_number)) }
}

pub fn cons_in_both(edit memory: Memory, edit model: Model, head: Value, tail: Value) {
  if model.cells.size == model.size { model.collect([head, tail]) }
  if model.cells.size == model.size {
    expect memory.cons(head, tail) fails OutOfCells {}
    return
  }

  cell = memory.cons(head, tail)
  expect not model.cells.has(cell)
  model.cells[cell] = (head, tail)
}

fn reserve_in_both(edit memory: Memory, edit model: Model, count: Size) {
  if model.cells.size + count > model.size { model.collect([]) }
  if model.cells.size + count > model.size {
    expect memory.reserve(count) fails OutOfCells {}
  } else {
    expect memory.reserve(count) succeeds
  }
}

// Reads the original in the model and the copy in the memory side by side, with a stack, and
// returns each original cell's twin. They have to agree at every link, however a cell is reached.
fn matched_twins(memory: Memory, model: Model, original: Value, twin: Value) -> Map<Cell, Cell> {
  var twins = Map<Cell, Cell>(), stack: List<(Value, Value)> = [(original, twin)]
  while stack.pop() is some((from, to)) {
    if from is not :cell(_) {
      expect to == from
    } else if twins.get(cell_of(from)) is some(known) {
      expect to == :cell(known)
    } else {
      twins[cell_of(from)] = cell_of(to)
      (head, tail) = model.cells[cell_of(from)]
      stack.push((head, memory.head(cell_of(to))))
      stack.push((tail, memory.tail(cell_of(to))))
    }
  }

  twins
}

pub fn copy_in_both(edit memory: Memory, edit model: Model, value: Value) {
  size = model.size_of(value)
  if model.cells.size + size > model.size { model.collect([value]) }
  if model.cells.size + size > model.size {
    expect memory.copy(value) fails OutOfCells {}
    return
  }

  twin = memory.copy(value)
  new_cells = matched_twins(memory, model, value, twin).values().sorted_by(cell => cell.index)
  all_cells = List.filled_by(model.size, index => cell_at(index))
  expect new_cells == all_cells.filter(cell => not model.cells.has(cell)).first_items(size)
  for cell in new_cells { model.cells[cell] = contents(memory, cell) }
}

// All the list's cells are to go, and then any that something which stays links to is spared, until
// there are no more of those.
fn Model.delete(edit self, slot: Size) -> Int {
  var is_going = @reachable([@roots[slot]])
  @roots[slot] = :nil
  loop {
    var held = copy @roots
    for cell, (head, tail) in @cells {
      if not is_going[cell.index] { held.extend([head, tail]) }
    }

    spared = indexes(held).filter(index => is_going[index])
    if spared.is_empty() { break }
    for index in spared { is_going[index] = false }
  }

  @cells.retain((cell, _) => not is_going[cell.index])
  is_going.count(goes => goes)
}

pub fn delete_in_both(edit memory: Memory, edit model: Model, slot: Size) {
  expect memory.delete(slot) == model.delete(slot)
}

pub fn expect_agreement(memory: Memory, model: Model) {
  expect memory.free_count() == model.size - model.cells.size
  for slot, value in model.roots { expect memory.root(slot) == value }
  for index in 0..model.size {
    cell = cell_at(index)
    expect memory.is_in_use(cell) == model.cells.has(cell)
  }

  for cell, held in model.cells { expect contents(memory, cell) == held }
}

fn step_in_both(edit memory: Memory, edit model: Model, edit rng: random.Rng) {
  value = model.any_value(edit rng)
  match rng.below(20) {
    0 => {
      memory.collect()
      model.collect([])
    }
    1..=2 => {
      slot = rng.below(model.roots.size)
      memory.set_root(slot, value)
      model.roots[slot] = value
    }
    3..=4 => if model.any_cell(edit rng) is some(cell) {
      memory.set_head(cell, value)
      model.cells[cell].0 = value
    }
    5..=6 => if model.any_cell(edit rng) is some(cell) {
      memory.set_tail(cell, value)
      model.cells[cell].1 = value
    }
    7 => reserve_in_both(edit memory, edit model, rng.below(6))
    8 => expect memory.size(value) == model.size_of(value)
    9..=10 => copy_in_both(edit memory, edit model, value)
    11 => delete_in_both(edit memory, edit model, rng.below(model.roots.size))
    else => cons_in_both(edit memory, edit model, value, model.any_value(edit rng))
  }
}

type SmallCount = Int where 0 <= it <= 24

test "a memory agrees with a plain model after every step" (seed: u64, size: SmallCount) {
  var rng = random.new(seed), memory = Memory(size, 3)
  var model = Model { size, cells: Map(), roots: [:nil, :nil, :nil] }
  for _ in 0..200 {
    step_in_both(edit memory, edit model, edit rng)
    expect_agreement(memory, model)
  }
}
