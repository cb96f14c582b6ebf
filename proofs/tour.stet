// The record that the proof keeps of the first walk, which shows that the second can retrace it.
part of copier

// How a cell was found, and the time at which the walk was at each of its stages. A time is a
// number of steps, or -1 for a stage that's still to come.
spec data Visit { way_back: u32, before_head: Int, before_tail: Int, after_tail: Int }

// `path` has the cell that the walk was at after each step. `partners` pairs each cell that it has
// found with its twin, and each twin with its original.
spec data Tour { visits: List<Visit>, path: List<u32>, partners: List<u32> }

spec fn empty_tour(cells: [Links]) -> Tour {
  unvisited = Visit { way_back: nil, before_head: -1, before_tail: -1, after_tail: -1 }
  Tour { visits: cells.map(_ => unvisited), path: [], partners: cells.map(_ => nil) }
}

spec fn Tour.is_found(self, word: Int) -> Bool {
  0 <= word < @visits.size and @visits[word].before_head >= 0
}

spec fn Tour.found_count(self) -> Int { @visits.count(visit => visit.before_head >= 0) }

spec fn Tour.time_of(self, cell: u32, stage: Stage) -> Int {
  require cell < @visits.size

  match stage {
    :before_head => @visits[cell].before_head
    :before_tail => @visits[cell].before_tail
    :after_tail => @visits[cell].after_tail
  }
}

spec fn Tour.ends_at(self, cell: u32, stage: Stage) -> Bool {
  @is_found(cell) and @time_of(cell, stage) == @path.size - 1 and @path.size > 0
}

// The tour after a step that finds a new cell.
spec fn Tour.finding(self, cell: u32, twin: u32, way_back: u32) -> Tour {
  require cell < @visits.size, @partners.size == @visits.size, twin < @partners.size

  visit = Visit { way_back, before_head: @path.size, before_tail: -1, after_tail: -1 }
  Tour {
    visits: @visits.with_item_at(cell, visit),
    path: @path + [cell],
    partners: @partners.with_item_at(cell, twin).with_item_at(twin, cell),
  }
}

// The tour after a step to one of a cell's later stages.
spec fn Tour.reaching(self, cell: u32, stage: Stage) -> Tour {
  require cell < @visits.size

  visit = if stage is :before_tail {
    Visit { ..@visits[cell], before_tail: @path.size }
  } else {
    Visit { ..@visits[cell], after_tail: @path.size }
  }

  Tour { ..self, visits: @visits.with_item_at(cell, visit), path: @path + [cell] }
}

// Each step so far is the one that a walk of these cells from the root takes.
spec fn Tour.follows(self, cells: [Links], root: u32) -> Bool {
  cells.size <= layout.max_cells
    and @visits.size == cells.size
    and @partners.size == cells.size
    and root < cells.size
    and @visits[root].before_head == 0
    and @visits[root].way_back == nil
    and (every cell in 0..cells.size { @is_in_order(cell) })
    and (every cell in 0..cells.size { cell == root or @was_found_rightly(cells, cell) })
    and every cell in 0..cells.size { @has_passed_links(cells, cell) }
}

// A cell's stages come in order, and no other cell's are at the same times.
spec fn Tour.is_in_order(self, cell: Int) -> Bool {
  require 0 <= cell < @visits.size

  visit = @visits[cell]
  @is_time_at(visit.before_head, cell)
    and @is_time_at(visit.before_tail, cell)
    and @is_time_at(visit.after_tail, cell)
    and (visit.before_tail == -1 or 0 <= visit.before_head < visit.before_tail)
    and (visit.after_tail == -1 or 0 <= visit.before_tail < visit.after_tail)
}

spec fn Tour.is_time_at(self, time: Int, cell: Int) -> Bool {
  time == -1 or (0 <= time < @path.size and @path[time] == cell)
}

// The way back names a link to the cell, and the walk was just before that link a step earlier.
spec fn Tour.was_found_rightly(self, cells: [Links], cell: Int) -> Bool {
  require @visits.size == cells.size, 0 <= cell < cells.size

  visit = @visits[cell]
  if visit.before_head < 0 { return visit.way_back == nil }
  from = way_back_cell(visit.way_back)
  visit.before_head > 0
    and from < cells.size
    and if visit.way_back < flag {
      cells[from].head == cell and @visits[from].before_head == visit.before_head - 1
    } else {
      cells[from].tail == cell and @visits[from].before_tail == visit.before_head - 1
    }
}

spec fn way_back_cell(way_back: u32) -> u32 {
  if way_back < flag { way_back } else { way_back - flag }
}

spec fn Tour.has_passed_links(self, cells: [Links], cell: Int) -> Bool {
  require @visits.size == cells.size, 0 <= cell < cells.size

  visit = @visits[cell]
  (visit.before_tail < 0 or @passes(cells[cell].head, cell, visit.before_head, visit.before_tail))
    and (visit.after_tail < 0
      or @passes(cells[cell].tail, cell + flag, visit.before_tail, visit.after_tail))
}

// Between these two times the walk got past a word. Either it found a cell there and finished with
// it, or it took one step, since the word was no link or its cell had been found already.
spec fn Tour.passes(self, word: u32, way_back: Int, start: Int, end: Int) -> Bool {
  if word >= @visits.size { return end == start + 1 }
  target = @visits[word]
  if target.way_back == way_back {
    target.after_tail >= 0 and end == target.after_tail + 1
  } else {
    0 <= target.before_head <= start and end == start + 1
  }
}

// The cells that were found are paired with all the free cells below `first_free`.
spec fn Tour.pairs(self, cells: [Links], first_free: u32) -> Bool {
  @partners.size == cells.size and every i in 0..cells.size {
    partner = @partners[i]
    if @is_found(i) {
      not is_free(cells[i])
        and partner < cells.size
        and partner < first_free
        and is_free(cells[partner])
        and @partners[partner] == i
    } else if is_free(cells[i]) and i < first_free {
      @is_found(partner) and partner < cells.size and @partners[partner] == i
    } else {
      partner == nil
    }
  }
}

// Each cell that was found has moved out into its twin, and no other has changed.
spec fn Tour.is_moved_out(self, before: [Links], cells: [Links]) -> Bool {
  require @visits.size == before.size, @partners.size == before.size

  cells.size == before.size and every i in 0..before.size {
    partner = @partners[i]
    if @is_found(i) {
      cells[i].head == partner + flag and cells[i].tail == @visits[i].way_back
    } else if partner < before.size {
      cells[i] == before[partner]
    } else {
      cells[i] == before[i]
    }
  }
}

proof fn finding_follows(
  tour: Tour,
  cells: [Links],
  root: u32,
  cell: u32,
  twin: u32,
  way_back: u32,
) {
  require tour.follows(cells, root), cell < cells.size, twin < cells.size, not tour.is_found(cell)

  spec from = way_back_cell(way_back)

  require if way_back < flag {
    tour.ends_at(from, :before_head) and cells[from].head == cell
  } else {
    tour.ends_at(from, :before_tail) and cells[from].tail == cell
  }

  claim tour.finding(cell, twin, way_back).follows(cells, root)
}

proof fn passing_follows(tour: Tour, cells: [Links], root: u32, cell: u32, next: Stage) {
  require tour.follows(cells, root), cell < cells.size, next is not :before_head
  require tour.ends_at(cell, if next is :before_tail { :before_head } else { :before_tail })

  spec word = if next is :before_tail { cells[cell].head } else { cells[cell].tail }

  require word >= cells.size or tour.is_found(word)

  claim tour.reaching(cell, next).follows(cells, root)
}

proof fn returning_follows(tour: Tour, cells: [Links], root: u32, cell: u32) {
  require tour.follows(cells, root), tour.ends_at(cell, :after_tail), cell != root

  spec way_back = tour.visits[cell].way_back
  spec from = way_back_cell(way_back)
  claim tour.is_found(from) and tour.visits[from].before_head < tour.visits[cell].before_head
  claim tour.reaching(from, if way_back < flag { :before_tail } else { :after_tail })
    .follows(cells, root)
}

spec fn Tour.is_within_reach(self, cells: [Links], root: u32) -> Bool {
  @visits.size == cells.size and every i in 0..cells.size {
    if @is_found(i) { reaches(cells, root, i) }
  }
}

// While a cell within reach is still to be found, the walk has had fewer twins than it needs in
// all.
proof fn room_is_left(tour: Tour, cells: [Links], root: u32, cell: u32) {
  require tour.is_within_reach(cells, root), reaches(cells, root, cell), not tour.is_found(cell)
  claim tour.found_count() < search.reached_count(cells, root)
}
