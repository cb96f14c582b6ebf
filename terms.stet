// The words that the claims on a Memory and its calls use. None of them runs.
part of stackless

// The word is nil, a number or a link to a cell that's in use.
spec fn is_storable(cells: [Links], word: u32) -> Bool {
  word == nil or layout.is_number(word) or (word < cells.size and not is_free(cells[word]))
}

// No cell that's in use links to a free one, or holds anything else that can't be stored.
spec fn has_no_dangling_links(cells: [Links]) -> Bool {
  every cell in cells {
    is_free(cell) or (is_storable(cells, cell.head) and is_storable(cells, cell.tail))
  }
}

// Whether a plain search with a stack reaches the cell, from the roots or from one of these values.
pub spec fn Memory.is_live(self, cell: Cell, also: [Value]) -> Bool {
  cell.index < @cells.size and is_marked(@searched_cells(also)[cell.index])
}

// How many cells that search doesn't reach, so that they're either free or garbage.
pub spec fn Memory.dead_count(self, also: [Value]) -> Int {
  search.unmarked_count(@searched_cells(also))
}

// Whether the same search reaches the cell from this one value, and how many cells it reaches.
pub spec fn Memory.leads_to(self, value: Value, cell: Cell) -> Bool {
  search.reaches(@cells, to_word(value), cell.index)
}

pub spec fn Memory.reached_count(self, value: Value) -> Int {
  search.reached_count(@cells, to_word(value))
}

spec fn Memory.searched_cells(self, also: [Value]) -> [Links] {
  searched(@cells, also.map(value => to_word(value)) + @roots)
}

// Each cell that was live is still in use, and holds what it did.
pub spec fn Memory.keeps_live_cells(self, before: Memory, also: [Value]) -> Bool {
  @cells.size == before.cells.size and every cell: Cell {
    if before.is_live(cell, also) {
      @is_in_use(cell) and @cells[cell.index] == before.cells[cell.index]
    }
  }
}

// This is what a collection leaves: the same roots and live cells, and every other cell free.
pub spec fn Memory.is_collected_from(self, before: Memory, also: [Value]) -> Bool {
  @roots == before.roots
    and @keeps_live_cells(before, also)
    and @free_count() == before.dead_count(also)
    and every cell: Cell { @is_in_use(cell) == before.is_live(cell, also) }
}

// Each cell that was in use, whether or not it was live, is still in use and holds what it did.
pub spec fn Memory.keeps_cells_in_use(self, before: Memory) -> Bool {
  @cells.size == before.cells.size and every cell: Cell {
    if before.is_in_use(cell) { @cells[cell.index] == before.cells[cell.index] }
  }
}

// Each cell that's in use now was in use before, and holds what it did. Others may have been freed.
pub spec fn Memory.has_only_freed_cells(self, before: Memory) -> Bool {
  @cells.size == before.cells.size and every cell: Cell {
    if @is_in_use(cell) { @cells[cell.index] == before.cells[cell.index] }
  }
}

// Every other cell is bit for bit as it was.
pub spec fn Memory.same_cells_but(self, before: Memory, cell: Cell) -> Bool {
  @cells.size == before.cells.size
    and every index, links in before.cells { index == cell.index or @cells[index] == links }
}
