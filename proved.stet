// Rules about what a caller can do, proved by making the calls. Users can't import this file.
import ./stackless { Cell, Memory, OutOfCells, Value }

pub type Call =
  | cons(Value, Value)
  | reserve(Size)
  | collect
  | size(Value)
  | copy_value(Value)
  | delete(Size)
  | head(Cell)
  | tail(Cell)
  | root(Size)
  | set_head(Cell, Value)
  | set_tail(Cell, Value)
  | set_root(Size, Value)

// The call is given only cells that are in use and roots that exist.
pub spec fn is_valid(memory: Memory, call: Call) -> Bool {
  match call {
    :cons(head, tail) => is_usable(memory, head) and is_usable(memory, tail)
    :reserve(_) | :collect => true
    :size(value) | :copy_value(value) => is_usable(memory, value)
    :head(cell) | :tail(cell) => memory.is_in_use(cell)
    :root(slot) | :delete(slot) => slot < memory.root_count()
    :set_head(cell, value) | :set_tail(cell, value) => {
      memory.is_in_use(cell) and is_usable(memory, value)
    }
    :set_root(slot, value) => slot < memory.root_count() and is_usable(memory, value)
  }
}

spec fn is_usable(memory: Memory, value: Value) -> Bool {
  if value is :cell(cell) { memory.is_in_use(cell) } else { true }
}

// A method's own `never panics` only covers the calls that meet its `require`, so it would still
// hold if that asked too much. This wouldn't.
pub fn make_valid_call(edit memory: Memory, call: Call) fails OutOfCells {
  proved require is_valid(memory, call)
  claim never panics

  match call {
    :cons(head, tail) => _ = memory.cons(head, tail)
    :reserve(count) => memory.reserve(count)
    :collect => memory.collect()
    :size(value) => _ = memory.size(value)
    :copy_value(value) => _ = memory.copy(value)
    :delete(slot) => _ = memory.delete(slot)
    :head(cell) => _ = memory.head(cell)
    :tail(cell) => _ = memory.tail(cell)
    :root(slot) => _ = memory.root(slot)
    :set_head(cell, value) => memory.set_head(cell, value)
    :set_tail(cell, value) => memory.set_tail(cell, value)
    :set_root(slot, value) => memory.set_root(slot, value)
  }
}

// The limit is written out, so that it doesn't shrink along with the package's.
pub fn make_any_memory(cell_count: Size, root_count: Size) -> Memory {
  proved require cell_count <= 1_073_741_822
  claim never panics

  Memory(cell_count, root_count)
}
