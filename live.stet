// What `is_live` means in terms of the calls that read a Memory. The search behind it works on the
// stored words, so these would catch one that looked in the wrong place, or took a number for a
// link.
part of stackless

// Whatever a caller can get to, by `root` and then any number of `head` and `tail`, is live.
pub proof fn all_within_reach_is_live(memory: Memory, also: [Value]) {
  require every value in also { memory.can_store(value) }
  claim every value in also { memory.is_safe(value, also) }
  claim every slot in 0..memory.root_count() { memory.is_safe(memory.root(slot), also) }
  claim every cell: Cell {
    if memory.is_live(cell, also) {
      memory.is_in_use(cell)
        and memory.is_safe(memory.head(cell), also)
        and memory.is_safe(memory.tail(cell), also)
    }
  }

  words = also.map(value => to_word(value)) + memory.roots
  marks_are_sound(memory.cells, words)
}

// Nothing else is: the live cells are in every group that those calls can't lead out of.
pub proof fn nothing_out_of_reach_is_live(memory: Memory, also: [Value], group: [Cell]) {
  require every value in also { is_among(group, value) }
  require every slot in 0..memory.root_count() { is_among(group, memory.root(slot)) }
  require every cell in group {
    memory.is_in_use(cell)
      and is_among(group, memory.head(cell))
      and is_among(group, memory.tail(cell))
  }

  claim every cell: Cell {
    if memory.is_live(cell, also) { group.has(cell) }
  }

  words = also.map(value => to_word(value)) + memory.roots
  inside = range_list(0, memory.cells.size).map(i => group.any(cell => cell.index == i))
  search.stays_inside(memory.cells, words, inside)
}

// The value is anything but a link to a cell that's dead.
pub spec fn Memory.is_safe(self, value: Value, also: [Value]) -> Bool {
  if value is :cell(cell) { @is_live(cell, also) } else { true }
}

// The value is anything but a link to a cell outside the group.
pub spec fn is_among(group: [Cell], value: Value) -> Bool {
  if value is :cell(cell) { group.has(cell) } else { true }
}
