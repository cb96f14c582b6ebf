// Why a collection leaves a Memory as its claims say.
part of stackless

// A search from the roots marks no free cell, and all that a root or a marked cell links to is
// marked too. So a sweep leaves no link dangling.
spec fn is_sound_marking(cells: [Links], roots: [u32]) -> Bool {
  marked = searched(cells, roots)
  search.only_marks_added(cells, marked)
    and (every root in roots { not search.is_new(marked, root) })
    and every i in 0..cells.size {
      if is_marked(marked[i]) {
        not is_free(cells[i])
          and not search.is_new(marked, cells[i].head)
          and not search.is_new(marked, cells[i].tail)
      }
    }
}

// That's so wherever nothing links to a free cell beforehand.
proof fn marks_are_sound(cells: [Links], roots: [u32]) {
  require cells.size <= max_cells, every root in roots { is_storable(cells, root) }
  require has_no_dangling_links(cells)
  claim is_sound_marking(cells, roots)

  search.changes_no_link(cells, roots)
  search.misses_nothing(cells, roots)
  search.stays_inside(cells, roots, cells.map(cell => not is_free(cell)))
}

// Marking from some words and then from the roots is one search from them all, and so is sound too.
proof fn marking_in_turn_is_sound(cells: [Links], kept: [u32], roots: [u32]) {
  require cells.size <= max_cells, has_no_dangling_links(cells)
  require every word in kept { is_storable(cells, word) }
  require every root in roots { is_storable(cells, root) }
  claim searched(searched(cells, kept), roots) == searched(cells, kept + roots)
  claim is_sound_marking(cells, kept + roots)

  search.one_after_another(cells, kept, roots)
  marks_are_sound(cells, kept + roots)
}

proof fn free_cells_are_dead(memory: Memory, also: [Value]) {
  require every value in also { memory.can_store(value) }
  claim every cell: Cell {
    if memory.is_live(cell, also) { memory.is_in_use(cell) }
  }

  claim memory.free_count() <= memory.dead_count(also)

  marks_are_sound(memory.cells, also.map(value => to_word(value)) + memory.roots)
}

proof fn nothing_freed_changes_nothing(before: Memory, after: Memory, also: [Value]) {
  require after.is_collected_from(before, also), before.free_count() == 0
  claim if after.free_count() == 0 { identical(after, before) }

  if after.free_count() == 0 {
    prove every i in 0..after.cells.size { after.cells[i] == before.cells[i] } by {
      prove after.is_in_use(Cell { index: u32(i) })
    }
  }
}
