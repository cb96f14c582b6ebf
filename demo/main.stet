// A program that uses the package. A calculator with 16 cells works out Pascal's triangle, keeping
// each row as a list and leaving the old ones to the collector, until two rows no longer fit.
import stackless { Memory, Value }

// The calculator's two registers are the roots.
const row = 0
const next_row = 1

fn push(edit memory: Memory, register: Size, number: stackless.Number) {
  cell = memory.cons(:number(number), memory.root(register))
  memory.set_root(register, :cell(cell))
}

// Returns a list's first number and the rest of it, or none if it's empty.
fn split(memory: Memory, list: Value) -> (Int, Value)? {
  :cell(cell) = list else return none
  :number(number) = memory.head(cell) else panic("a row holds only numbers")
  (number, memory.tail(cell))
}

fn advance(edit memory: Memory) {
  // Any push may collect. `rest` outlasts that, because the root `row` leads to it.
  var rest = memory.root(row), previous = 0
  while split(memory, rest) is some((number, tail)) {
    push(edit memory, next_row, previous + number)
    (previous, rest) = (number, tail)
  }

  push(edit memory, next_row, 1)
  memory.set_root(row, memory.root(next_row))
  memory.set_root(next_row, :nil)
}

fn list_text(memory: Memory, list: Value) -> Text {
  var numbers = List<Text>(), rest = list
  while split(memory, rest) is some((number, tail)) {
    numbers.push("{number}")
    rest = tail
  }

  "({numbers.join(" ")})"
}

fn main() {
  var memory = Memory(cell_count: 16, root_count: 2)
  loop {
    advance(edit memory) catch e {
      Console.print("{e}")
      return
    }

    Console.print("{list_text(memory, memory.root(row)).pad_end(24)}{memory.free_count()} free")
  }
}
