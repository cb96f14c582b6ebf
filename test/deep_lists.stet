// Times a collection of each awkward shape of list, and checks every link afterward. A list has
// five million cells, unless an argument gives another number.
import random
import stackless { Cell, Memory, Value }

const default_size = 5_000_000
const time_limit = 10s

// They all hold the same list, so a marker that walked it again for each would never finish.
const root_count = 100_000

type Shape = nested | flat | zigzag | shared | ring | tree | scattered

// Which of the list's cells, counted from the root's, a head or a tail links to.
type Plan { head: Int?, tail: Int? }

fn plan(shape: Shape, position: Int, size: Int) -> Plan {
  next = within_list(position + 1, size)
  match shape {
    :nested | :scattered => Plan { head: next, tail: none }
    :flat => Plan { head: none, tail: next }
    :zigzag => if position % 2 == 0 {
      Plan { head: next, tail: none }
    } else {
      Plan { head: none, tail: next }
    }
    :shared => Plan { head: next, tail: next }
    :ring => Plan { head: (position + 1) % size, tail: (position + size - 1) % size }
    :tree => Plan {
      head: within_list(2 * position + 1, size),
      tail: within_list(2 * position + 2, size),
    }
  }
}

fn within_list(position: Int, size: Int) -> Int? {
  if position < size { position } else { none }
}

// Whatever isn't a link holds the position of its cell.
fn planned_value(link: Int?, position: Int, cells: [Cell]) -> Value {
  if link is some(target) { :cell(cells[target]) } else { :number(position) }
}

type Harm = changed_link(Shape) | wrong_cells_freed(Shape) | too_slow(Shape)

// Fills a memory with a list of `size` cells and half as much garbage, and times the collection.
fn measure(shape: Shape, size: Int) -> Duration {
  garbage_size = size / 2
  var memory = Memory(size + garbage_size, root_count), cells = List<Cell>(), rng = random.new(1)
  var is_kept = List.filled_by(size + garbage_size, index => index < size)
  rng.shuffle(edit is_kept)
  for keep in is_kept {
    cell = memory.cons(:nil, :nil)
    if keep { cells.push(cell) }
  }

  // This makes nearly every step of the walk a cache miss.
  if shape is :scattered { rng.shuffle(edit cells) }

  for position, cell in cells {
    links = plan(shape, position, size)
    memory.set_head(cell, planned_value(links.head, position, cells))
    memory.set_tail(cell, planned_value(links.tail, position, cells))
  }

  for slot in 0..root_count { memory.set_root(slot, :cell(cells[0])) }
  start = Clock.monotonic()
  memory.collect()
  elapsed = Clock.monotonic() - start

  if memory.free_count() != garbage_size { fail Harm.wrong_cells_freed(shape) }

  // If any of these were a live cell, its links would change.
  for _ in 0..garbage_size { _ = memory.cons(:nil, :nil) }
  for position, cell in cells {
    links = plan(shape, position, size)
    is_intact = memory.head(cell) == planned_value(links.head, position, cells)
      and memory.tail(cell) == planned_value(links.tail, position, cells)
    if not is_intact { fail Harm.changed_link(shape) }
  }

  elapsed
}

fn main() -> u8 {
  size = match Env.args() {
    [] => default_size
    [argument] => argument.to_int() else return usage()
    else => return usage()
  }

  if not 1 <= size <= stackless.max_number { return usage() }
  for shape in Shape.all {
    elapsed = measure(shape, size)
    Console.print("{shape.name} {elapsed.ms()} ms")
    if size <= default_size and elapsed > time_limit { fail Harm.too_slow(shape) }
  }

  0
}

fn usage() -> u8 {
  Log.line("usage: deep_lists [CELLS], from 1 to {stackless.max_number}")
  2
}
