// Allocation and garbage collection for a pocket calculator's fixed array of two-link cells.
//
// This file has the calls, and terms.stet defines the words that their claims use. What makes a
// value a copy is in twins.stet, and what keeps a cell from a delete is in sharing.stet.

pub module

part terms, live, twins, sharing, proofs/collection, proofs/copying, proofs/deleting

import ./collector { FreeList, is_free }
import ./copier
import ./layout { Links, flag, nil, vacant }
import ./search { is_marked, searched }

pub const min_number = layout.min_number
pub const max_number = layout.max_number
pub const max_cells = layout.max_cells

// An integer from -536,870,912 to 536,870,911. It's stored in the link, and needs no cell.
pub type Number = layout.Number
pub type CellCount = Int where 0 <= it <= max_cells

// Names a cell of the Memory that it came from. Holding one doesn't keep the cell alive: that takes
// a chain of links from a root.
pub type Cell { pub readonly index: u32 } where index < max_cells

Cell is Equal

// What a root, a head or a tail holds.
pub type Value = nil | number(Number) | cell(Cell)

// Even after a collection, there aren't enough free cells.
pub data OutOfCells {}

OutOfCells is Shown {
  fn text(self) -> Text { "the calculator has run out of cells" }
}

pub type Memory { cells: List<Links>, roots: List<u32>, free: FreeList }
  where cells.size <= max_cells
  // Between calls, none of the collector's flags is set.
  claim search.has_no_flags(@cells)
  // No root, and no cell that's in use, links to a free cell.
  claim every root in @roots { is_storable(@cells, root) }
  claim has_no_dangling_links(@cells)
  // The free list has each free cell once and no other, and `free_count()` is how many there are.
  claim @free.matches(@cells)

// Makes a memory whose cells are all free, and whose roots, numbered from 0, all hold nil.
pub fn Memory.new(cell_count: CellCount, root_count: Size) -> Memory {
  claim result.cell_count() == cell_count and result.root_count() == root_count
  claim every slot in 0..root_count { result.root(slot) == :nil }
  claim result.free_count() == cell_count and every cell: Cell { not result.is_in_use(cell) }

  var cells = List.filled(cell_count, Links { head: nil, tail: nil })
  free = collector.sweep(edit cells)
  Memory { cells, roots: List.filled(root_count, nil), free }
}

pub fn Memory.cell_count(self) -> Size { @cells.size }
pub fn Memory.root_count(self) -> Size { @roots.size }

// How many cells can be handed out before the next collection.
pub fn Memory.free_count(self) -> Size { @free.size }

// Whether a cell has been handed out, and not freed since.
pub fn Memory.is_in_use(self, cell: Cell) -> Bool {
  cell.index < @cells.size and @cells[cell.index].head != vacant
}

// Any value can be stored but a link to a free cell, which would be handed out while it was live.
pub fn Memory.can_store(self, value: Value) -> Bool {
  if value is :cell(cell) { @is_in_use(cell) } else { true }
}

// Hands out a cell that holds these two values. If no cell is free it collects first, and that
// collection keeps the two values as well as the roots.
pub fn Memory.cons(edit self, head: Value, tail: Value) -> Cell fails OutOfCells {
  require @can_store(head), @can_store(tail)
  claim never allocates
  claim never panics
  claim terminates
  claim if succeeds {
    @is_in_use(result) and @head(result) == head and @tail(result) == tail
  }

  claim @roots == old @roots

  // While a cell is free there's no collection, and no cell that's in use is touched.
  claim if (old self).free_count() > 0 {
    succeeds
      and not (old self).is_in_use(result)
      and @free_count() == (old self).free_count() - 1
      and @same_cells_but(old self, result)
  }

  // A live cell is never handed out again, freed or changed.
  spec values = [head, tail]
  claim if succeeds { not (old self).is_live(result, values) }
  claim @keeps_live_cells(old self, values)

  // It fails just when every cell is live, and then it changes nothing.
  claim fails == ((old self).dead_count(values) == 0)
  claim if fails { identical(self, old self) }

  // If it collects, it frees all the garbage.
  claim if succeeds and (old self).free_count() == 0 {
    @free_count() == (old self).dead_count(values) - 1 and every cell: Cell {
      @is_in_use(cell) == (cell == result or (old self).is_live(cell, values))
    }
  }

  // It hands out the lowest free cell.
  claim if succeeds {
    every cell: Cell {
      if cell.index < result.index { @is_in_use(cell) }
    }
  }

  proof free_cells_are_dead(self, values)
  if @free.size == 0 {
    @collect_keeping([to_word(head), to_word(tail)])
    proof nothing_freed_changes_nothing(old self, self, values)
    if @free.size == 0 { fail OutOfCells {} }
  }

  index = @free.hand_out(edit @cells, Links { head: to_word(head), tail: to_word(tail) })
  Cell { index }
}

// Makes sure that `cons` and `copy` can take the next `count` cells without collecting, so that a
// structure can be built from parts that no root leads to yet. It collects if too few cells are
// free, so call it before making the first part.
pub fn Memory.reserve(edit self, count: Size) fails OutOfCells {
  claim never allocates
  claim never panics
  claim terminates
  claim succeeds == (@free_count() >= count)
  claim if (old self).free_count() >= count { identical(self, old self) }

  // It fails just when there's too little garbage to make room. If it fails, it has still
  // collected.
  claim fails == ((old self).dead_count([]) < count)
  claim if (old self).free_count() < count { @is_collected_from(old self, []) }

  proof free_cells_are_dead(self, [])
  if @free.size < count { @collect() }
  if @free.size < count { fail OutOfCells {} }
}

// Frees every cell that the roots don't lead to. The others keep their places and their contents.
pub fn Memory.collect(edit self) {
  claim never allocates
  claim never panics
  claim terminates
  claim @is_collected_from(old self, [])

  @collect_keeping([])
}

// Collects as if some values, given here as their words, were roots too.
fn Memory.collect_keeping(edit self, kept: [u32]) {
  proved require every word in kept { is_storable(@cells, word) }
  claim never panics
  claim terminates
  claim every word in kept { is_storable(@cells, word) }
  claim every also: [Value] {
    if also.map(value => to_word(value)) == kept { @is_collected_from(old self, also) }
  }

  collector.mark_all(edit @cells, kept)
  proof marking_in_turn_is_sound(old @cells, kept, @roots)
  @free = collector.mark_and_sweep(edit @cells, @roots)
}

// Counts the different cells that the value leads to, its own included. It never collects. It edits
// the memory only to borrow the collector's bits, and leaves everything as it was.
pub fn Memory.size(edit self, value: Value) -> Size {
  require @can_store(value)
  claim never allocates
  claim never panics
  claim terminates
  claim result == (old self).reached_count(value)
  claim identical(self, old self)

  collector.count_reached(edit @cells, to_word(value))
}

// Makes a value of the same shape, with one new cell for each that `size` counts. They're the
// lowest free cells. If too few are free it collects first, and that collection keeps the value as
// well as the roots.
pub fn Memory.copy(edit self, value: Value) -> Value fails OutOfCells {
  require @can_store(value)
  claim never allocates
  claim never panics
  claim terminates

  // The copy has exactly the original's shape and numbers, and is made of new cells alone.
  claim if succeeds {
    any pairing: Pairing { @has_copy(old self, value, result, pairing) }
  }

  // The original, the roots and every live cell are as they were, even if it fails.
  claim @roots == old @roots and @keeps_live_cells(old self, [value])

  // While enough cells are free there's no collection, and no cell that's in use is touched.
  spec needed = (old self).reached_count(value)
  claim if (old self).free_count() >= needed {
    succeeds and @free_count() == (old self).free_count() - needed and @keeps_cells_in_use(old self)
  }

  claim if value is not :cell(_) { succeeds and result == value and identical(self, old self) }

  // It fails just when there's too little garbage to make room, and then it has only collected.
  claim fails == ((old self).dead_count([value]) < needed)
  claim if fails { @is_collected_from(old self, [value]) }

  // If it collects, it frees all the garbage.
  claim if succeeds and (old self).free_count() < needed {
    @free_count() == (old self).dead_count([value]) - needed
  }

  // It takes the lowest free cells.
  claim @took_lowest_cells(old self, value)

  proof free_cells_are_dead(self, [value])
  proof value_is_live(self, value)
  size = @size(value)
  if @free.size < size {
    @collect_keeping([to_word(value)])
    proof collection_keeps_shape(old self, self, value)
    if @free.size < size { fail OutOfCells {} }
  }

  :cell(cell) = value else return value
  spec ready = self
  twin = @copy_into_free_cells(cell)
  prove every pairing: Pairing {
    if @has_copy(ready, value, :cell(twin), pairing) {
      @has_copy(old self, value, :cell(twin), pairing)
    }
  }

  :cell(twin)
}

fn Memory.copy_into_free_cells(edit self, original: Cell) -> Cell {
  proved require @is_in_use(original), @reached_count(:cell(original)) <= @free_count()
  claim never panics
  claim terminates

  spec value = Value.cell(original)
  claim any pairing: Pairing { @has_copy(old self, value, :cell(result), pairing) }
  claim @roots == old @roots
    and @keeps_cells_in_use(old self)
    and @took_lowest_cells(old self, value)
  claim @free_count() == (old self).free_count() - (old self).reached_count(value)

  proof marks_are_sound(@cells, [original.index])
  index = copier.duplicate(edit @cells, edit @free, original.index)
  prove every pairing: Pairing {
    if pairing.duplicates(old @cells, @cells, original.index, @free.first) { are_sound(@cells) }
  } by {
    duplicate_is_sound(old self, @cells, original.index, @free.first, pairing)
  }

  prove every pairing: Pairing {
    if pairing.duplicates(old @cells, @cells, original.index, @free.first)
        and index == pairing.twin_word(original.index) {
      @has_copy(old self, value, :cell(Cell { index }), pairing)
    }
  } by {
    duplicate_is_copy(old self, self, original, Cell { index }, pairing)
  }

  Cell { index }
}

// Stores nil in a root, frees the cells of the list that it held, and returns how many it freed. It
// isn't a collection, and frees no other cell. Any part of the list that another root or a cell in
// use outside the list leads to is kept, and isn't counted.
pub fn Memory.delete(edit self, slot: Size) -> Size {
  require slot < @root_count()
  claim never allocates
  claim never panics
  claim terminates
  claim @root(slot) == :nil and @roots == (old @roots).with_item_at(slot, nil)
  claim @free_count() == (old self).free_count() + result

  // It frees just those of the list's cells that nothing else holds.
  spec value = (old self).root(slot)
  claim every cell: Cell {
    @is_in_use(cell)
      == if (old self).leads_to(value, cell) {
        (old self).is_held_without(slot, cell)
      } else {
        (old self).is_in_use(cell)
      }
  }

  // Each cell that's left holds what it did. Memory's own claims say that none links to a free one.
  claim @has_only_freed_cells(old self)

  // A list that nothing else links into is freed whole.
  claim if (old self).is_unshared(slot) { result == (old self).reached_count(value) }
  claim if value is not :cell(_) { result == 0 and @cells == old @cells }

  proof holding_is_sound(self, slot)
  proof unshared_is_not_held(self, slot)
  list = replace(edit @roots[slot], nil)

  // Nil and numbers have no cells to free, and their words are above every link's.
  if list >= @cells.size { return 0 }

  free_before = @free.size
  collector.mark_from_outside(edit @cells, list)
  proof marking_in_turn_is_sound(old @cells, collector.links_outside(old @cells, list), @roots)
  @free = collector.mark_and_sweep(edit @cells, @roots)
  @free.size - free_before
}

pub fn Memory.head(self, cell: Cell) -> Value {
  require @is_in_use(cell)
  claim never panics
  claim @can_store(result)

  to_value(@cells[cell.index].head)
}

pub fn Memory.tail(self, cell: Cell) -> Value {
  require @is_in_use(cell)
  claim never panics
  claim @can_store(result)

  to_value(@cells[cell.index].tail)
}

pub fn Memory.root(self, slot: Size) -> Value {
  require slot < @root_count()
  claim never panics
  claim @can_store(result)

  to_value(@roots[slot])
}

pub fn Memory.set_head(edit self, cell: Cell, value: Value) {
  require @is_in_use(cell), @can_store(value)
  claim never panics
  claim @is_in_use(cell) and @head(cell) == value
  claim @cells[cell.index].tail == (old @cells)[cell.index].tail
  claim @same_cells_but(old self, cell) and @roots == old @roots and @free == old @free

  @cells[cell.index].head = to_word(value)
}

pub fn Memory.set_tail(edit self, cell: Cell, value: Value) {
  require @is_in_use(cell), @can_store(value)
  claim never panics
  claim @is_in_use(cell) and @tail(cell) == value
  claim @cells[cell.index].head == (old @cells)[cell.index].head
  claim @same_cells_but(old self, cell) and @roots == old @roots and @free == old @free

  @cells[cell.index].tail = to_word(value)
}

// Keeps the value, and all that it leads to, until this root is given another.
pub fn Memory.set_root(edit self, slot: Size, value: Value) {
  require slot < @root_count(), @can_store(value)
  claim never panics
  claim @root(slot) == value
  claim @roots == (old @roots).with_item_at(slot, @roots[slot])
  claim @cells == old @cells and @free == old @free

  @roots[slot] = to_word(value)
}

fn to_word(value: Value) -> u32 {
  claim to_value(result) == value
  claim result != vacant and result < flag

  match value {
    :nil => nil
    :number(number) => layout.number_word(number)
    :cell(cell) => cell.index
  }
}

fn to_value(word: u32) -> Value {
  if word < max_cells { return :cell(Cell { index: word }) }
  if word == nil { :nil } else { :number(layout.word_number(word)) }
}
