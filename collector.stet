// The collector, which needs no memory but the flag in each of a cell's two words.
//
// The flag in the head is the cell's mark, and a sweep keeps the marked cells. Usually a mark means
// that a walk has reached the cell. But `count_reached` ends with a walk that takes the mark off
// each cell that it reaches, and `mark_from_outside` flips the marks to pick out the cells that a
// walk didn't reach.
//
// The flag in the tail says that the tail, and not the head, is the link that's turned around at
// the moment.
part proofs/route, proofs/unmarking, proofs/outside

import ./layout { Links, flag, nil, vacant }
import ./search { is_marked, is_new, reaches, searched, unmarked_count, with_mark }

// The free cells, each of which has `vacant` in its head and the next one, or nil, in its tail.
pub data FreeList { first: u32, size: Size }

// The list has each free cell once, and no other, and its size is how many there are.
pub spec fn FreeList.matches(self, cells: [Links]) -> Bool {
  is_chained(cells, 0, @first) and @size == cells.count(cell => is_free(cell))
}

// Of the free cells at `from` and above, `first` is the lowest, and each leads to the next one up.
spec fn is_chained(cells: [Links], from: Int, first: u32) -> Bool {
  is_next_free(cells, from, first) and every i in 0..cells.size {
    if from <= i and is_free(cells[i]) { is_next_free(cells, i + 1, cells[i].tail) }
  }
}

pub spec fn is_free(cell: Links) -> Bool { cell.head == vacant }

// The word links to the first free cell at `from` or above, or is nil if there's none.
spec fn is_next_free(cells: [Links], from: Int, word: u32) -> Bool {
  (word == nil or (from <= word < cells.size and is_free(cells[word])))
    and every i in 0..cells.size {
      if from <= i < word { not is_free(cells[i]) }
    }
}

// Takes the lowest free cell off the list, stores the links in it, and returns its index. It's
// inline because a call would cost `cons` an extra guard.
pub inline fn FreeList.hand_out(edit self, edit cells: [Links], links: Links) -> u32 {
  proved require cells.size <= layout.max_cells, @matches(cells), @size > 0, not is_free(links)
  claim never panics
  claim result == old @first and cells == (old cells).with_item_at(result, links)
  claim @matches(cells) and @size == old @size - 1 and @first > old @first

  index = @first
  self = FreeList { first: cells[index].tail, size: @size - 1 }
  cells[index] = links
  index
}

// Marks every unmarked cell that the root leads to. The root may be any word.
pub inline fn mark(edit cells: [Links], root: u32) {
  proved require cells.size <= layout.max_cells, is_at_rest(cells)
  claim never allocates
  claim never panics
  claim terminates

  // It marks just the cells that a plain search does, and every link is exactly as it was.
  claim cells == searched(old cells, [root])
  claim is_at_rest(cells) and same_links(cells, old cells)

  proof search.changes_no_link(cells, [root])
  _ = walk(edit cells, root, marking: true)
}

// Marks every unmarked cell that any of the roots leads to. This, `mark` and `mark_and_sweep` are
// inline because in a small memory the calls would be much of a collection's time.
pub inline fn mark_all(edit cells: [Links], roots: [u32]) {
  proved require cells.size <= layout.max_cells, is_at_rest(cells)
  claim never panics
  claim terminates
  claim cells == searched(old cells, roots) and is_at_rest(cells)

  for done, root in roots {
    // The walks so far have done just what one search from their roots would.
    invariant is_at_rest(cells) and cells == searched(old cells, roots[..done])

    proof search.one_after_another(old cells, roots[..done], [root])
    mark(edit cells, root)
  }
}

// Marks what the roots lead to, and then sweeps. A cell that was marked beforehand is kept too.
pub inline fn mark_and_sweep(edit cells: [Links], roots: [u32]) -> FreeList {
  proved require cells.size <= layout.max_cells, is_at_rest(cells)
  claim never panics
  claim terminates

  mark_all(edit cells, roots)
  sweep(edit cells)
}

// Counts the cells that the root leads to. A second walk takes the marks off again, since a sweep
// would take time in proportion to the whole memory.
pub fn count_reached(edit cells: [Links], root: u32) -> Size {
  proved require cells.size <= layout.max_cells, search.has_no_flags(cells)
  claim never panics
  claim terminates
  claim result == search.reached_count(old cells, root)
  claim cells == old cells

  proof unmarking_undoes_marking(cells, root)
  count = walk(edit cells, root, marking: true)
  _ = walk(edit cells, root, marking: false)
  count
}

// Marks every cell in use that the root doesn't lead to, and all that those cells lead to.
pub fn mark_from_outside(edit cells: [Links], root: u32) {
  proved require cells.size <= layout.max_cells, search.has_no_flags(cells)
  proved require every i in 0..cells.size { not (reaches(cells, root, i) and is_free(cells[i])) }
  claim never panics
  claim terminates

  spec outside = links_outside(old cells, root)
  claim cells == searched(old cells, outside)
  claim is_at_rest(cells)

  // Mark the root's list, and then flip the mark of every cell in use. That leaves the list
  // unmarked again, and the cells outside it marked.
  mark(edit cells, root)
  spec list_marked = cells
  for index in 0..cells.size {
    invariant every i in 0..index {
      cells[i]
        == if is_free(list_marked[i]) { list_marked[i] } else { with_opposite_mark(list_marked[i]) }
    }

    if cells[index].head != vacant { cells[index].head ^= flag }
  }

  proof search.misses_nothing(old cells, outside)

  // A walk stops at a marked cell, so each of those has to start its own.
  for index in 0..cells.size {
    // No mark is wrong, and the only cells left unfinished are outside ones that are still to come.
    invariant is_at_rest(cells) and is_partway(old cells, outside, cells)
    invariant every i in 0..cells.size {
      if is_marked(cells[i]) and (i < index or outside[i] == nil) {
        is_finished(cells, (old cells)[i])
      }
    }

    Links { head, tail } = cells[index]
    if head >= flag {
      proof marking_stays_partway(old cells, outside, cells, head - flag)
      mark(edit cells, head - flag)
      proof marking_stays_partway(old cells, outside, cells, tail)
      mark(edit cells, tail)
    }
  }

  proof finished_search_is_whole(old cells, outside, cells)
}

// For each cell, a link to it if it's in use and the root doesn't lead to it, or else nil.
pub spec fn links_outside(cells: [Links], root: u32) -> [u32] {
  require cells.size <= layout.max_cells

  range_list(0, cells.size).map(i => {
    if is_free(cells[i]) or reaches(cells, root, i) { nil } else { u32(i) }
  })
}

// Visits the cells that the root leads to, by the Deutsch-Schorr-Waite method, and counts them. It
// either marks those that are unmarked or unmarks those that are marked, and stops at any other.
//
// The route home is kept in the cells that are on it. `back` is the cell that the walk came from,
// and the link that it took out of there now points to the cell before, and so on up to nil.
inline fn walk(edit cells: [Links], root: u32, marking: Bool) -> Size {
  // The walk would lose its way at a tail that was flagged beforehand, or if nil could be a link.
  proved require cells.size <= layout.max_cells, is_at_rest(cells)
  claim never panics
  claim terminates

  spec start = as_seen(old cells, marking)
  spec goal = searched(start, [root])
  claim as_seen(cells, marking) == goal
  claim result == unmarked_count(start) - unmarked_count(goal)

  if not is_unvisited(cells, root, marking) { return 0 }
  var current = root, back = nil, count: Size = 0

  // The proof runs the plain search beside the walk. These are its cells and the rest of its stack.
  spec var plain: [Links] = start, tails: [u32] = []
  loop {
    invariant is_at_rest(plain) and is_new(as_seen(cells, marking), current)
    invariant searched(plain, [current] + tails) == goal
    invariant count == unmarked_count(start) - unmarked_count(plain)

    // The walk's cells differ from the search's only in the links that are turned around.
    invariant unwinds_to(plain, tails, as_seen(cells, marking), back, current)
    decreases unmarked_count(plain)

    proof new_cells_agree(plain, tails, as_seen(cells, marking), back, current, current)
    proof marking_keeps_route(plain, tails, as_seen(cells, marking), back, current, current)
    spec cell = plain[current]
    spec plain = plain.with_item_at(current, with_mark(cell))
    prove searched(plain, [cell.head, cell.tail] + tails) == goal

    // This cell is new. It's visited before its head is looked at, which may lead straight back.
    count += 1
    head = cells[current].head & ~flag
    cells[current].head = visited(head, marking)
    if is_unvisited(cells, head, marking) {
      cells[current].head = visited(back, marking)
      (back, current) = (current, head)
      spec tails = [cell.tail] + tails
      continue
    }

    proof new_cells_agree(plain, tails, as_seen(cells, marking), back, current, head)

    // The head is done, so try the tail, and go back up until there's a tail that's new.
    var tail = cells[current].tail
    while not is_unvisited(cells, tail, marking) {
      invariant current < cells.size and tail == cells[current].tail
      invariant is_marked(as_seen(cells, marking)[current])

      // This holds in all three loops.
      invariant unwinds_to(plain, tails, as_seen(cells, marking), back, current)
      invariant searched(plain, [tail] + tails) == goal
      decreases tails.size

      proof new_cells_agree(plain, tails, as_seen(cells, marking), back, current, tail)

      // A cell that was left by its tail is finished once that's put right.
      while back != nil and cells[back].tail >= flag {
        invariant unwinds_to(plain, tails, as_seen(cells, marking), back, current)
        invariant searched(plain, tails) == goal
        decreases tails.size

        further_back = cells[back].tail & ~flag
        cells[back].tail = current
        (back, current) = (further_back, back)
        spec tails = tails[1..]
      }

      if back == nil { return count }

      // This one was left by its head, so its tail is still to do.
      further_back = cells[back].head & ~flag
      cells[back].head = visited(current, marking)
      (back, current) = (further_back, back)
      tail = cells[current].tail
      spec tails = tails[1..]
    }

    proof search.nil_adds_nothing(plain, tail, tails)
    cells[current].tail = back | flag
    (back, current) = (current, tail)
    spec tails = [nil] + tails
  }
}

// A walk that unmarks is just one that marks, if each mark is read as its opposite.
spec fn as_seen(cells: [Links], marking: Bool) -> [Links] {
  cells.map(cell => if marking { cell } else { with_opposite_mark(cell) })
}

spec fn with_opposite_mark(cell: Links) -> Links {
  if is_marked(cell) { Links { ..cell, head: cell.head - flag } } else { with_mark(cell) }
}

// Gathers the unmarked cells into a free list, and takes the marks off the others.
pub fn sweep(edit cells: [Links]) -> FreeList {
  require cells.size <= layout.max_cells
  claim never allocates
  claim never panics
  claim terminates
  claim if is_at_rest(old cells) { is_at_rest(cells) }
  claim every i in 0..cells.size { is_swept((old cells)[i], cells[i]) }
  claim result.size == unmarked_count(old cells)

  // A free cell that was marked would stay free, and be left off the list.
  spec no_free_cell_is_marked = every cell in old cells { cell.head != vacant + flag }
  claim if no_free_cell_is_marked { result.matches(cells) }

  // Going backward leaves the list in rising order, so that new cells are neighbors in memory.
  var first = nil, size = 0
  for index in reverse 0..cells.size {
    invariant every i in index..cells.size { is_swept((old cells)[i], cells[i]) }  // The part done.
    invariant size == unmarked_count((old cells)[index..])
    invariant if no_free_cell_is_marked {
      is_chained(cells, index, first) and size == cells[index..].count(cell => is_free(cell))
    }

    // Live and dead cells are mixed at random, so a mask does better here than a branch.
    Links { head, tail } = cells[index]
    dead = (head >> 31) -% 1
    cells[index] = Links { head: pick(dead, vacant, head & ~flag), tail: pick(dead, first, tail) }
    first = pick(dead, u32(index), first)
    size += dead & 1
  }

  FreeList { first, size }
}

// A marked cell has lost its mark and nothing else, and any other is free.
pub spec fn is_swept(before: Links, after: Links) -> Bool {
  if is_marked(before) {
    after.head == before.head - flag and after.tail == before.tail
  } else {
    is_free(after) and after.tail < flag
  }
}

fn pick(mask: u32, if_ones: u32, if_zeros: u32) -> u32 {
  proved require mask == 0 or mask == u32.max_value()
  claim result == if mask == 0 { if_zeros } else { if_ones }

  (if_ones & mask) | (if_zeros & ~mask)
}

// Whether a word is a link to a cell that hasn't been reached yet.
fn is_unvisited(cells: [Links], word: u32, marking: Bool) -> Bool {
  word < cells.size and (cells[word].head < flag) == marking
}

// What the head of a visited cell holds, given the word without its flag.
fn visited(word: u32, marking: Bool) -> u32 {
  if marking { word | flag } else { word }
}

// No tail is turned around.
pub spec fn is_at_rest(cells: [Links]) -> Bool {
  every cell in cells { cell.tail < flag }
}

spec fn same_links(after: [Links], before: [Links]) -> Bool {
  every i, cell in before {
    after[i].head % flag == cell.head % flag and after[i].tail == cell.tail
  }
}
