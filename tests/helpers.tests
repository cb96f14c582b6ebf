// Builds and reads lists for the tests, using only the package's calls.
import /stackless { Cell, Memory, Number, Value }

// Makes the list from its end, so its first cell is the highest.
pub fn list_of(edit memory: Memory, numbers: [Number]) -> Value {
  var list = Value.nil
  for _, number in reverse numbers { list = :cell(memory.cons(:number(number), list)) }
  list
}

pub fn numbers(memory: Memory, list: Value) -> List<Int> {
  spine(memory, list).map(cell => {
    :number(number) = memory.head(cell) else panic("the list holds only numbers")
    Int(number)
  })
}

// The cells along a list's tails.
pub fn spine(memory: Memory, list: Value) -> List<Cell> {
  var cells = List<Cell>(), rest = list
  while rest is :cell(cell) {
    cells.push(cell)
    rest = memory.tail(cell)
  }

  expect rest == :nil
  cells
}

// The indexes of those cells, in rising order.
pub fn places(memory: Memory, list: Value) -> List<Int> {
  spine(memory, list).map(cell => Int(cell.index)).sorted()
}

pub fn contents(memory: Memory, cell: Cell) -> (Value, Value) {
  (memory.head(cell), memory.tail(cell))
}

pub fn cell_of(value: Value) -> Cell {
  :cell(cell) = value else panic("the value is a cell")
  cell
}

// Each of its 30 cells has the one before as both its head and its tail.
pub fn doubled_list(edit memory: Memory) -> Value {
  var value = Value.nil
  for _ in 0..30 { value = :cell(memory.cons(value, value)) }
  value
}

// The indexes of the next few cells to be handed out.
pub fn next_places(edit memory: Memory, count: Size) -> List<Int> {
  List.filled_by(count, _ => Int(memory.cons(:nil, :nil).index))
}

// Makes A = (1 . B), B = (A . C) and C = (C . A), and returns them in that order.
pub fn three_looped_cells(edit memory: Memory) -> (Cell, Cell, Cell) {
  a = memory.cons(:number(1), :nil)
  c = memory.cons(:nil, :cell(a))
  b = memory.cons(:cell(a), :cell(c))
  memory.set_tail(a, :cell(b))
  memory.set_head(c, :cell(c))
  (a, b, c)
}
