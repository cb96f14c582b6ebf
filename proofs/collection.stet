// Why a collection leaves a Memory as its claims say.
part of stackless

// Where nothing links to a free cell, a search marks no free cell, and all that a root or a marked
// cell links to is marked too. So the sweep leaves no link dangling.
proof fn marks_are_sound(cells: [Links], roots: [u32]) {
  require cells.size <= max_cells, every root in roots { is_storable(cells, root) }
  require has_no_dangling_links(cells)

  spec marked = searched(cells, roots)
  claim search.only_marks_added(cells, marked)
  claim every root in roots { not search.is_new(marked, root) }
  claim every i in 0..cells.size {
    if is_marked(marked[i]) {
      not is_free(cells[i])
        and not search.is_new(marked, cells[i].head)
        and not search.is_new(marked, cells[i].tail)
    }
  }

  search.changes_no_link(cells, roots)
  search.misses_nothing(cells, roots)
  search.stays_inside(cells, roots, cells.map(cell => not is_free(cell)))
}

proof fn nil_keeps_nothing(memory: Memory) {
  claim memory.searched_cells([:nil, :nil]) == memory.searched_cells([])
}

proof fn free_cells_are_dead(memory: Memory, also: [Value]) {
  require every value in also { memory.can_store(value) }
  claim every cell: Cell {
    if memory.is_live(cell, also) { memory.is_in_use(cell) }
  }

  claim memory.free_count() <= memory.dead_count(also)

  marks_are_sound(memory.cells, also.map(value => to_word(value)) + memory.roots)
}

proof fn nothing_freed_changes_nothing(before: Memory, after: Memory, also: [Value]) {
  require after.is_collected_from(before, also), before.free_count() == 0
  claim if after.free_count() == 0 { identical(after, before) }

  if after.free_count() == 0 {
    prove every i in 0..after.cells.size { after.cells[i] == before.cells[i] } by {
      prove after.is_in_use(Cell { index: u32(i) })
    }
  }
}
