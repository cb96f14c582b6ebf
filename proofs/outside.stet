// Why marking a group of cells first, and then walking from each one's links, comes to the same as
// a plain search from them all.
part of collector

// The cells have the marks of those on the stack, and no mark that a search from there wouldn't
// make.
spec fn is_partway(start: [Links], stack: [u32], cells: [Links]) -> Bool {
  search.only_marks_added(start, cells)
    and (every word in stack { not is_new(cells, word) })
    and every i in 0..cells.size {
      if is_marked(cells[i]) { is_marked(searched(start, stack)[i]) }
    }
}

// Neither of the links leads to a cell that's unmarked.
spec fn is_finished(cells: [Links], links: Links) -> Bool {
  not is_new(cells, links.head) and not is_new(cells, links.tail)
}

// A walk from a word that the whole search covers goes no further than that search, and finishes
// each cell that it marks.
proof fn marking_stays_partway(start: [Links], stack: [u32], cells: [Links], word: u32) {
  spec goal = searched(start, stack)

  require search.has_no_flags(start), is_partway(start, stack, cells), not is_new(goal, word)

  spec after = searched(cells, [word])
  claim is_partway(start, stack, after) and search.only_marks_added(cells, after)
  claim not is_new(after, word)
  claim every i in 0..cells.size {
    if is_marked(after[i]) and not is_marked(cells[i]) { is_finished(after, start[i]) }
  }

  search.changes_no_link(cells, [word])
  search.misses_nothing(cells, [word])
  search.misses_nothing(start, stack)
  search.stays_inside(cells, [word], goal.map(cell => is_marked(cell)))
}

// Once every marked cell is finished, the search has nothing more to find.
proof fn finished_search_is_whole(start: [Links], stack: [u32], cells: [Links]) {
  require search.has_no_flags(start), is_partway(start, stack, cells)
  require every i in 0..cells.size {
    if is_marked(cells[i]) { is_finished(cells, start[i]) }
  }

  claim cells == searched(start, stack)

  search.changes_no_link(start, stack)
  search.stays_inside(start, stack, cells.map(cell => is_marked(cell)))
}
