// Times a collection, allocation, a size, a copy and a delete with each awkward shape of list, and
// checks every link afterward. A list has half a million cells and then five million, unless an
// argument gives another number.
import random
import stackless { Cell, Memory, Value }

const default_sizes: List<Int> = [500_000, 5_000_000]

// With this many, a collector that went over the list or the heap for each root would be too slow.
const root_count = 100_000

// It's ten seconds for five million cells. A busy machine could miss a limit of less than a second.
fn time_limit(size: Int) -> Duration { max(1s, 2us * size) }

// The limit for a size, a copy or a delete. Each walks a list up to four times, where a collection
// walks it once. Only a scattered list needs more time for that, as every step misses the cache.
fn longer_limit(shape: Shape, size: Int) -> Duration {
  time_limit(size) * if shape is :scattered { 3 } else { 1 }
}

type Shape = nested | flat | zigzag | shared | ring | tree | scattered

// Which of the list's cells, counted from the root's, a head or a tail links to.
type Plan { head: Int?, tail: Int? }

fn plan(shape: Shape, position: Int, size: Int) -> Plan {
  next = within_list(position + 1, size)
  match shape {
    :nested | :scattered => Plan { head: next, tail: none }
    :flat => Plan { head: none, tail: next }
    :zigzag => if position % 2 == 0 {
      Plan { head: next, tail: none }
    } else {
      Plan { head: none, tail: next }
    }
    :shared => Plan { head: next, tail: next }
    :ring => Plan { head: (position + 1) % size, tail: (position + size - 1) % size }
    :tree => Plan {
      head: within_list(2 * position + 1, size),
      tail: within_list(2 * position + 2, size),
    }
  }
}

fn within_list(position: Int, size: Int) -> Int? {
  if position < size { position } else { none }
}

// Whatever isn't a link holds the position of its cell.
fn planned_value(link: Int?, position: Int, cells: [Cell]) -> Value {
  if link is some(target) { :cell(cells[target]) } else { :number(position) }
}

// Either every root holds the whole list, or they hold a piece of it, nil and a number in turn.
type Rooting = whole | mixed

// The pieces start further and further from the list's end, so each has cells that are new to the
// marker, and the last is the whole list.
fn root_value(rooting: Rooting, slot: Int, cells: [Cell]) -> Value {
  if rooting is :whole { return :cell(cells[0]) }
  slots_left = root_count - 1 - slot
  match slots_left % 3 {
    0 => :cell(cells[slots_left * cells.size / root_count])
    1 => :nil
    else => :number(slot)
  }
}

type Harm =
  | changed_link(Shape)
  | wrong_cells_freed(Shape)
  | slow_collection(Shape)
  | slow_allocation(Shape)
  | wrong_size(Shape)
  | wrong_copy(Shape)
  | slow_size(Shape)
  | slow_copy(Shape)
  | wrong_delete(Shape)
  | slow_delete(Shape)

// Fills a memory with a list of `size` cells, mixed with garbage. Returns the list's cells too.
fn build(shape: Shape, size: Int, garbage_size: Int) -> (Memory, List<Cell>) {
  var memory = Memory(size + garbage_size, root_count), cells = List<Cell>(), rng = random.new(1)
  var is_kept = List.filled_by(size + garbage_size, index => index < size)
  rng.shuffle(edit is_kept)
  for keep in is_kept {
    cell = memory.cons(:nil, :nil)
    if keep { cells.push(cell) }
  }

  // This makes nearly every step of the walk a cache miss.
  if shape is :scattered { rng.shuffle(edit cells) }

  for position, cell in cells {
    links = plan(shape, position, size)
    memory.set_head(cell, planned_value(links.head, position, cells))
    memory.set_tail(cell, planned_value(links.tail, position, cells))
  }

  (memory, cells)
}

fn has_shape(memory: Memory, shape: Shape, cells: [Cell]) -> Bool {
  for position, cell in cells {
    links = plan(shape, position, cells.size)
    is_intact = memory.head(cell) == planned_value(links.head, position, cells)
      and memory.tail(cell) == planned_value(links.tail, position, cells)
    if not is_intact { return false }
  }

  true
}

// Times a collection that keeps the list, and frees all the garbage.
fn time_collection(edit memory: Memory, shape: Shape, rooting: Rooting, cells: [Cell]) {
  size = cells.size
  for slot in 0..root_count { memory.set_root(slot, root_value(rooting, slot, cells)) }
  start = Clock.monotonic()
  memory.collect()
  time = Clock.monotonic() - start

  Console.print("{size} {shape.name}, {rooting.name} roots: {time.ms()} ms")
  if time > time_limit(size) { fail Harm.slow_collection(shape) }
  if memory.free_count() != memory.cell_count() - size { fail Harm.wrong_cells_freed(shape) }
}

// Times reserving and handing out every free cell, one at a time, which fills the memory with
// garbage again.
fn time_allocation(edit memory: Memory, shape: Shape, cells: [Cell]) {
  free_count = memory.free_count()
  start = Clock.monotonic()
  for _ in 0..free_count {
    memory.reserve(1)
    _ = memory.cons(:nil, :nil)
    if Clock.monotonic() - start > time_limit(cells.size) { fail Harm.slow_allocation(shape) }
  }

  // If any of those had been a live cell, its links would have changed.
  if not has_shape(memory, shape, cells) { fail Harm.changed_link(shape) }
}

// Times a size of the list in root 0.
fn time_size(edit memory: Memory, shape: Shape, size: Int) {
  start = Clock.monotonic()
  counted = memory.size(memory.root(0))
  time = Clock.monotonic() - start

  Console.print("{size} {shape.name}, size: {time.ms()} ms")
  if time > longer_limit(shape, size) { fail Harm.slow_size(shape) }
  if counted != size { fail Harm.wrong_size(shape) }
}

// Times a copy of the list in root 0, which has to take every free cell. Returns the copy's cells.
fn time_copy(edit memory: Memory, shape: Shape, cells: [Cell]) -> List<Cell> {
  size = cells.size
  start = Clock.monotonic()
  twin = memory.copy(memory.root(0))
  time = Clock.monotonic() - start

  Console.print("{size} {shape.name}, copy: {time.ms()} ms")
  if time > longer_limit(shape, size) { fail Harm.slow_copy(shape) }
  if not has_shape(memory, shape, cells) { fail Harm.changed_link(shape) }

  twins = cells_by_position(memory, shape, size, twin) else fail Harm.wrong_copy(shape)
  if not has_shape(memory, shape, twins) or memory.free_count() != 0 { fail Harm.wrong_copy(shape) }

  // If the two had a cell in common, the original would keep it through a collection. That's tried
  // in a spare memory, since the caller still needs the copy.
  var spare = copy memory
  spare.collect()
  if twins.any(cell => spare.is_in_use(cell)) { fail Harm.wrong_copy(shape) }
  twins
}

// Finds a list's cells from its first. In every shape, each is linked to from an earlier position.
fn cells_by_position(memory: Memory, shape: Shape, size: Int, list: Value) -> List<Cell>? {
  var values = List.filled(size, list), cells = List<Cell>()
  for position in 0..size {
    :cell(cell) = values[position] else return none
    cells.push(cell)
    links = plan(shape, position, size)
    if links.head is some(target) { values[target] = memory.head(cell) }
    if links.tail is some(target) { values[target] = memory.tail(cell) }
  }

  cells
}

// The memory is full, with a list in root 0 and its copy. Times two deletes of the list while
// something else holds it, and then one of each when nothing does.
fn time_deletes(edit memory: Memory, shape: Shape, cells: [Cell], twins: [Cell]) {
  size = cells.size
  original = Value.cell(cells[0])
  for slot in 1..root_count { memory.set_root(slot, root_value(:mixed, slot, cells)) }
  rooted_time = time_delete(edit memory, shape, size, slot: 0, expected: 0)
  for slot in 1..root_count { memory.set_root(slot, :nil) }

  // Now it's held by a link from the copy, which no root leads to.
  last = twins[size - 1]
  last_tail = memory.tail(last)
  memory.set_tail(last, original)
  memory.set_root(0, original)
  linked_time = time_delete(edit memory, shape, size, slot: 0, expected: 0)
  memory.set_tail(last, last_tail)
  if not has_shape(memory, shape, cells) { fail Harm.changed_link(shape) }

  memory.set_root(0, original)
  memory.set_root(1, :cell(twins[0]))
  list_time = time_delete(edit memory, shape, size, slot: 0, expected: size)
  if not has_shape(memory, shape, twins) { fail Harm.changed_link(shape) }
  twin_time = time_delete(edit memory, shape, size, slot: 1, expected: size)

  times = [rooted_time, linked_time, list_time, twin_time].map(time => "{time.ms()} ms")
  Console.print("{size} {shape.name}, deletes: {times.join(", ")}")
}

// Times one delete of a list of `size` cells, which has to free `expected` of them.
fn time_delete(
  edit memory: Memory,
  shape: Shape,
  size: Int,
  slot: Size,
  expected: Size,
) -> Duration {
  free_before = memory.free_count()
  start = Clock.monotonic()
  freed = memory.delete(slot)
  time = Clock.monotonic() - start

  if freed != expected or memory.free_count() != free_before + freed {
    fail Harm.wrong_delete(shape)
  }

  if time > longer_limit(shape, size) { fail Harm.slow_delete(shape) }
  time
}

fn run_collections(shape: Shape, size: Int) {
  var (memory, cells) = build(shape, size, garbage_size: size / 2)
  for rooting in Rooting.all {
    time_collection(edit memory, shape, rooting, cells)
    time_allocation(edit memory, shape, cells)
  }
}

// The size and the deletes start with memory full, and the copy has only the cells that it needs.
fn run_size_copy_and_deletes(shape: Shape, size: Int) {
  var (memory, cells) = build(shape, size, garbage_size: size)
  memory.set_root(0, :cell(cells[0]))
  time_size(edit memory, shape, size)
  memory.collect()
  twins = time_copy(edit memory, shape, cells)
  time_deletes(edit memory, shape, cells, twins)
}

fn main() -> u8 {
  sizes: List<Int> = match Env.args() {
    [] => default_sizes
    [argument] => [argument.to_int() else return usage()]
    else => return usage()
  }

  for size in sizes {
    if not 1 <= size <= stackless.max_number { return usage() }
    for shape in Shape.all { run_collections(shape, size) }
    for shape in Shape.all { run_size_copy_and_deletes(shape, size) }
  }

  0
}

fn usage() -> u8 {
  Log.line("usage: deep_lists [CELLS], from 1 to {stackless.max_number}")
  2
}
