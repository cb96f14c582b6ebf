// Why the second walk can retrace the first.
part of copier

spec fn Tour.pairing(self) -> Pairing { Pairing { partners: @partners } }

// The walk has been through all three stages of each cell that it found.
spec fn Tour.is_finished(self) -> Bool {
  every visit in @visits { visit.before_head < 0 or visit.after_tail >= 0 }
}

// The cells once the second walk has gone back to this time. A cell is still moved out until the
// step that found it is undone.
spec fn Tour.is_retraced_to(self, time: Int, before: [Links], cells: [Links]) -> Bool {
  require @visits.size == before.size, @partners.size == before.size

  cells.size == before.size and every i in 0..before.size {
    partner = @partners[i]
    if @is_found(i) and @visits[i].before_head <= time {
      cells[i].head == partner + flag and cells[i].tail == @visits[i].way_back
    } else if not @is_found(i) and partner < before.size {
      cells[i] == @twin_at(time, @visits[partner], before[partner])
    } else {
      cells[i] == before[i]
    }
  }
}

// What a twin holds at a time, given its original's visit and contents.
spec fn Tour.twin_at(self, time: Int, visit: Visit, cell: Links) -> Links {
  if time < visit.before_head { return @pairing().twin_links(cell) }
  if time < visit.before_tail {
    Links { head: cell.tail, tail: @pairing().twin_word(cell.tail) }
  } else {
    cell
  }
}

// The walk finishes with a cell before it does with the one that it was found from.
proof fn found_is_finished(tour: Tour, cells: [Links], root: u32, cell: Int) {
  require tour.follows(cells, root), tour.ends_at(root, :after_tail), tour.is_found(cell)
  decreases tour.visits[cell].before_head
  claim tour.visits[cell].after_tail >= 0

  if cell != root {
    found_is_finished(tour, cells, root, way_back_cell(tour.visits[cell].way_back))
  }
}

// No link leads out of the cells that a whole walk has found, so it has missed none.
proof fn finds_all_within_reach(tour: Tour, cells: [Links], root: u32) {
  require tour.follows(cells, root), tour.ends_at(root, :after_tail)
  require tour.is_within_reach(cells, root), search.has_no_flags(cells)
  claim tour.is_finished()
  claim every i in 0..cells.size { tour.is_found(i) == reaches(cells, root, i) }
  claim tour.found_count() == search.reached_count(cells, root)

  prove every i in 0..cells.size {
    if tour.is_found(i) { tour.visits[i].after_tail >= 0 }
  } by {
    found_is_finished(tour, cells, root, i)
  }

  search.stays_inside(cells, [root], tour.visits.map(visit => visit.before_head >= 0))
}
