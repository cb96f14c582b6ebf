// What the claims on `delete` mean, in terms of the calls that read a Memory.
part of stackless

// Whether a plain search with a stack reaches the cell, from the other roots or from the cells in
// use that are outside this root's list.
pub spec fn Memory.is_held_without(self, slot: Size, cell: Cell) -> Bool {
  require slot < @root_count()

  cell.index < @cells.size and is_marked(searched(@cells, @holders_without(slot))[cell.index])
}

spec fn Memory.holders_without(self, slot: Size) -> [u32] {
  require slot < @root_count()

  collector.links_outside(@cells, @roots[slot]) + @roots.with_item_at(slot, nil)
}

// No other root links into this root's list, and nor does any cell in use that's outside it.
pub spec fn Memory.is_unshared(self, slot: Size) -> Bool {
  require slot < @root_count()

  list = @root(slot)
  (every other in 0..@root_count() { other == slot or not @links_into(@root(other), list) })
    and every cell: Cell {
      if @is_in_use(cell) and not @leads_to(list, cell) {
        not @links_into(@head(cell), list) and not @links_into(@tail(cell), list)
      }
    }
}

spec fn Memory.links_into(self, value: Value, list: Value) -> Bool {
  value is :cell(cell) and @leads_to(list, cell)
}

// A cell is held only if a caller can get to it from another root, or from a cell in use outside
// the list: the held cells are in every group that has those, and that no link leads out of.
pub proof fn nothing_out_of_reach_is_held(memory: Memory, slot: Size, group: [Cell]) {
  require slot < memory.root_count()
  require every other in 0..memory.root_count() {
    other == slot or is_among(group, memory.root(other))
  }

  require every cell: Cell {
    if memory.is_in_use(cell) and not memory.leads_to(memory.root(slot), cell) { group.has(cell) }
  }

  require memory.is_closed(group)

  claim every cell: Cell {
    if memory.is_held_without(slot, cell) { group.has(cell) }
  }

  inside = range_list(0, memory.cells.size).map(i => group.any(cell => cell.index == i))
  search.stays_inside(memory.cells, memory.holders_without(slot), inside)
}
