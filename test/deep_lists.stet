// Times a collection of each awkward shape of list, and checks every link afterward. A list has
// half a million cells and then five million, unless an argument gives another number.
import random
import stackless { Cell, Memory, Value }

const default_sizes: List<Int> = [500_000, 5_000_000]

// With this many, a collector that went over the list or the heap for each root would be too slow.
const root_count = 100_000

// It's ten seconds for five million cells. A busy machine could miss a limit of less than a second.
fn time_limit(size: Int) -> Duration { max(1s, 2us * size) }

type Shape = nested | flat | zigzag | shared | ring | tree | scattered

// Which of the list's cells, counted from the root's, a head or a tail links to.
type Plan { head: Int?, tail: Int? }

fn plan(shape: Shape, position: Int, size: Int) -> Plan {
  next = within_list(position + 1, size)
  match shape {
    :nested | :scattered => Plan { head: next, tail: none }
    :flat => Plan { head: none, tail: next }
    :zigzag => if position % 2 == 0 {
      Plan { head: next, tail: none }
    } else {
      Plan { head: none, tail: next }
    }
    :shared => Plan { head: next, tail: next }
    :ring => Plan { head: (position + 1) % size, tail: (position + size - 1) % size }
    :tree => Plan {
      head: within_list(2 * position + 1, size),
      tail: within_list(2 * position + 2, size),
    }
  }
}

fn within_list(position: Int, size: Int) -> Int? {
  if position < size { position } else { none }
}

// Whatever isn't a link holds the position of its cell.
fn planned_value(link: Int?, position: Int, cells: [Cell]) -> Value {
  if link is some(target) { :cell(cells[target]) } else { :number(position) }
}

// Either every root holds the whole list, or they hold a piece of it, nil and a number in turn.
type Rooting = whole | mixed

// The pieces start further and further from the list's end, so each has cells that are new to the
// marker, and the last is the whole list.
fn root_value(rooting: Rooting, slot: Int, cells: [Cell]) -> Value {
  if rooting is :whole { return :cell(cells[0]) }
  slots_left = root_count - 1 - slot
  match slots_left % 3 {
    0 => :cell(cells[slots_left * cells.size / root_count])
    1 => :nil
    else => :number(slot)
  }
}

type Harm =
  | changed_link(Shape)
  | wrong_cells_freed(Shape)
  | slow_collection(Shape)
  | slow_allocation(Shape)

// Fills a memory with a list of `size` cells and half as much garbage. Returns those cells too.
fn build(shape: Shape, size: Int) -> (Memory, List<Cell>) {
  garbage_size = size / 2
  var memory = Memory(size + garbage_size, root_count), cells = List<Cell>(), rng = random.new(1)
  var is_kept = List.filled_by(size + garbage_size, index => index < size)
  rng.shuffle(edit is_kept)
  for keep in is_kept {
    cell = memory.cons(:nil, :nil)
    if keep { cells.push(cell) }
  }

  // This makes nearly every step of the walk a cache miss.
  if shape is :scattered { rng.shuffle(edit cells) }

  for position, cell in cells {
    links = plan(shape, position, size)
    memory.set_head(cell, planned_value(links.head, position, cells))
    memory.set_tail(cell, planned_value(links.tail, position, cells))
  }

  (memory, cells)
}

// Times a collection, and then fills the memory with garbage again.
fn measure(edit memory: Memory, shape: Shape, rooting: Rooting, cells: [Cell]) {
  size = cells.size
  for slot in 0..root_count { memory.set_root(slot, root_value(rooting, slot, cells)) }
  start = Clock.monotonic()
  memory.collect()
  collected = Clock.monotonic()

  Console.print("{size} {shape.name}, {rooting.name} roots: {(collected - start).ms()} ms")
  if collected - start > time_limit(size) { fail Harm.slow_collection(shape) }
  if memory.free_count() != size / 2 { fail Harm.wrong_cells_freed(shape) }

  // If any of these were a live cell, its links would change.
  for _ in 0..size / 2 {
    memory.reserve(1)
    _ = memory.cons(:nil, :nil)
    if Clock.monotonic() - collected > time_limit(size) { fail Harm.slow_allocation(shape) }
  }

  for position, cell in cells {
    links = plan(shape, position, size)
    is_intact = memory.head(cell) == planned_value(links.head, position, cells)
      and memory.tail(cell) == planned_value(links.tail, position, cells)
    if not is_intact { fail Harm.changed_link(shape) }
  }
}

fn main() -> u8 {
  sizes: List<Int> = match Env.args() {
    [] => default_sizes
    [argument] => [argument.to_int() else return usage()]
    else => return usage()
  }

  for size in sizes {
    if not 1 <= size <= stackless.max_number { return usage() }
    for shape in Shape.all {
      var (memory, cells) = build(shape, size)
      for rooting in Rooting.all { measure(edit memory, shape, rooting, cells) }
    }
  }

  0
}

fn usage() -> u8 {
  Log.line("usage: deep_lists [CELLS], from 1 to {stackless.max_number}")
  2
}
