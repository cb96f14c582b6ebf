// The route that `walk` keeps in the cells, and how that stands for the plain search's stack.
part of collector

// Following the route home from `back`, and putting each link right on the way, leaves `plain`.
// `tails` has an item for each cell on the route, nearest first. It's the tail that's still to do
// there, or nil if the walk has taken that tail already.
spec fn unwinds_to(plain: [Links], tails: [u32], cells: [Links], back: u32, current: u32) -> Bool {
  decreases tails.size

  tail = tails.first() else return back == nil and cells == plain
  back < cells.size
    and current < flag
    and is_marked(cells[back])
    and tail == (if cells[back].tail >= flag { nil } else { cells[back].tail })
    and unwinds_to(
      plain,
      tails[1..],
      cells.with_item_at(back, put_right(cells[back], current)),
      way_back(cells[back]),
      back,
    )
}

// The cell before this one on the route.
spec fn way_back(cell: Links) -> u32 {
  (if cell.tail >= flag { cell.tail } else { cell.head }) % flag
}

// A cell of the route, with the link that was turned around leading to `next` again.
spec fn put_right(cell: Links, next: u32) -> Links {
  require next < flag

  if cell.tail >= flag { Links { ..cell, tail: next } } else { Links { ..cell, head: next + flag } }
}

// Only marked cells are on the route, so an unmarked one is the same in the walk and in the search.
proof fn new_cells_agree(
  plain: [Links],
  tails: [u32],
  cells: [Links],
  back: u32,
  current: u32,
  word: u32,
) {
  require unwinds_to(plain, tails, cells, back, current)
  decreases tails.size
  claim plain.size == cells.size and is_new(plain, word) == is_new(cells, word)
  claim if is_new(cells, word) { plain[word] == cells[word] }

  if not tails.is_empty() {
    restored = cells.with_item_at(back, put_right(cells[back], current))
    new_cells_agree(plain, tails[1..], restored, way_back(cells[back]), back, word)
  }
}

// Marking a new cell doesn't disturb the route.
proof fn marking_keeps_route(
  plain: [Links],
  tails: [u32],
  cells: [Links],
  back: u32,
  current: u32,
  word: u32,
) {
  require unwinds_to(plain, tails, cells, back, current)
  require plain.size == cells.size, is_new(cells, word)
  decreases tails.size

  spec marked = with_mark(cells[word])
  claim unwinds_to(
    plain.with_item_at(word, marked),
    tails,
    cells.with_item_at(word, marked),
    back,
    current,
  )

  if not tails.is_empty() {
    cell = put_right(cells[back], current)
    restored = cells.with_item_at(back, cell)
    marking_keeps_route(plain, tails[1..], restored, way_back(cells[back]), back, word)
  }
}
