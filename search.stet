// The plain search with a stack that says which cells a collection has to keep. It's only for
// claims, and uses none of the collector's code.
import ./layout { Links, flag, nil }

// The cells after a search from the words on the stack, whose top is its first item. The search
// notes that it has seen a cell by flagging its head, and passes over a word that isn't a link.
pub spec fn searched(cells: [Links], stack: [u32]) -> [Links] {
  decreases (unmarked_count(cells), stack.size)
  claim result.size == cells.size

  word = stack.first() else return cells
  if not is_new(cells, word) { return searched(cells, stack[1..]) }
  cell = cells[word]
  searched(cells.with_item_at(word, with_mark(cell)), [cell.head, cell.tail] + stack[1..])
}

pub spec fn is_marked(cell: Links) -> Bool { cell.head >= flag }

pub spec fn with_mark(cell: Links) -> Links {
  if is_marked(cell) { cell } else { Links { head: cell.head + flag, tail: cell.tail } }
}

// Whether a word is a link to a cell that hasn't been seen.
pub spec fn is_new(cells: [Links], word: u32) -> Bool {
  word < cells.size and not is_marked(cells[word])
}

pub spec fn unmarked_count(cells: [Links]) -> Int { cells.count(cell => not is_marked(cell)) }

// Whether a search from this one root reaches a cell, and how many cells it reaches.
pub spec fn reaches(cells: [Links], root: u32, cell: Int) -> Bool {
  0 <= cell < cells.size and is_marked(searched(cells, [root])[cell])
}

pub spec fn reached_count(cells: [Links], root: u32) -> Int {
  searched(cells, [root]).count(cell => is_marked(cell))
}

pub spec fn has_no_flags(cells: [Links]) -> Bool {
  every cell in cells { cell.head < flag and cell.tail < flag }
}

// Each cell is bit for bit as it was, except that it may have gained a mark.
pub spec fn only_marks_added(before: [Links], after: [Links]) -> Bool {
  after.size == before.size
    and every i in 0..before.size { after[i] == before[i] or after[i] == with_mark(before[i]) }
}

pub proof fn changes_no_link(cells: [Links], stack: [u32]) {
  decreases (unmarked_count(cells), stack.size)
  claim only_marks_added(cells, searched(cells, stack))

  if stack.first() is some(word) {
    if is_new(cells, word) {
      cell = cells[word]
      changes_no_link(
        cells.with_item_at(word, with_mark(cell)),
        [cell.head, cell.tail] + stack[1..],
      )
    } else {
      changes_no_link(cells, stack[1..])
    }
  }
}

// A search from two lists of roots is a search from one and then from the other.
pub proof fn one_after_another(cells: [Links], first: [u32], second: [u32]) {
  decreases (unmarked_count(cells), first.size)
  claim searched(searched(cells, first), second) == searched(cells, first + second)

  if first.first() is some(word) {
    if is_new(cells, word) {
      cell = cells[word]
      stack = [cell.head, cell.tail] + first[1..]
      one_after_another(cells.with_item_at(word, with_mark(cell)), stack, second)
    } else {
      one_after_another(cells, first[1..], second)
    }
  }
}

pub proof fn nil_adds_nothing(cells: [Links], top: u32, rest: [u32]) {
  require cells.size <= layout.max_cells
  claim searched(cells, [top] + ([nil] + rest)) == searched(cells, [top] + rest)

  one_after_another(cells, [top], [nil] + rest)
}

// The next two lemmas say that the search is right, without looking at how it works. It misses
// nothing: no root, and no link out of a cell that it marked, leads to a cell that's unmarked.
pub proof fn misses_nothing(cells: [Links], stack: [u32]) {
  decreases (unmarked_count(cells), stack.size)

  spec after = searched(cells, stack)
  claim every word in stack { not is_new(after, word) }
  claim every i in 0..cells.size {
    if not is_marked(cells[i]) and is_marked(after[i]) {
      not is_new(after, cells[i].head) and not is_new(after, cells[i].tail)
    }
  }

  changes_no_link(cells, stack)
  if stack.first() is some(word) {
    if is_new(cells, word) {
      cell = cells[word]
      marked = cells.with_item_at(word, with_mark(cell))
      next = [cell.head, cell.tail] + stack[1..]
      misses_nothing(marked, next)
    } else {
      misses_nothing(cells, stack[1..])
    }
  }
}

// And it finds nothing extra: it stays inside any group of cells that has the roots, and that no
// link leads out of. So each cell that it marks is at the end of a chain of links from a root.
pub proof fn stays_inside(cells: [Links], stack: [u32], group: [Bool]) {
  require group.size == cells.size, every word in stack { is_inside(group, word) }
  require every i in 0..cells.size {
    if group[i] and not is_marked(cells[i]) {
      is_inside(group, cells[i].head) and is_inside(group, cells[i].tail)
    }
  }

  decreases (unmarked_count(cells), stack.size)
  claim every i in 0..cells.size { group[i] or searched(cells, stack)[i] == cells[i] }

  if stack.first() is some(word) {
    if is_new(cells, word) {
      cell = cells[word]
      stays_inside(
        cells.with_item_at(word, with_mark(cell)),
        [cell.head, cell.tail] + stack[1..],
        group,
      )
    } else {
      stays_inside(cells, stack[1..], group)
    }
  }
}

// A search goes the same way whatever is in the cells that it doesn't reach.
pub proof fn ignores_the_rest(cells: [Links], other: [Links], stack: [u32]) {
  spec after = searched(cells, stack)

  require other.size == cells.size
  require every i in 0..cells.size {
    if is_marked(after[i]) { other[i] == cells[i] }
  }

  decreases (unmarked_count(cells), stack.size)

  claim every i in 0..cells.size {
    searched(other, stack)[i] == if is_marked(after[i]) { after[i] } else { other[i] }
  }

  changes_no_link(cells, stack)
  if stack.first() is some(word) {
    if is_new(cells, word) {
      cell = cells[word]
      marked = cells.with_item_at(word, with_mark(cell))
      next = [cell.head, cell.tail] + stack[1..]
      changes_no_link(marked, next)
      ignores_the_rest(marked, other.with_item_at(word, with_mark(cell)), next)
    } else {
      ignores_the_rest(cells, other, stack[1..])
    }
  }
}

spec fn is_inside(group: [Bool], word: u32) -> Bool { word >= group.size or group[word] }
