// What `is_live` and `leads_to` mean in terms of the calls that read a Memory. The search behind
// them works on the stored words, so these would catch one that looked in the wrong place, or took
// a number for a link.
part of stackless

// Whatever a caller can get to, by `root` and then any number of `head` and `tail`, is live.
pub proof fn all_within_reach_is_live(memory: Memory, also: [Value]) {
  require every value in also { memory.can_store(value) }
  claim every value in also { memory.is_safe(value, also) }
  claim every slot in 0..memory.root_count() { memory.is_safe(memory.root(slot), also) }
  claim every cell: Cell {
    if memory.is_live(cell, also) {
      memory.is_in_use(cell)
        and memory.is_safe(memory.head(cell), also)
        and memory.is_safe(memory.tail(cell), also)
    }
  }

  words = also.map(value => to_word(value)) + memory.roots
  marks_are_sound(memory.cells, words)
}

// Nothing else is: the live cells are in every group that those calls can't lead out of.
pub proof fn nothing_out_of_reach_is_live(memory: Memory, also: [Value], group: [Cell]) {
  require every value in also { is_among(group, value) }
  require every slot in 0..memory.root_count() { is_among(group, memory.root(slot)) }
  require memory.is_closed(group)
  claim every cell: Cell {
    if memory.is_live(cell, also) { group.has(cell) }
  }

  words = also.map(value => to_word(value)) + memory.roots
  inside = range_list(0, memory.cells.size).map(i => group.any(cell => cell.index == i))
  search.stays_inside(memory.cells, words, inside)
}

// A value leads to whatever a caller can get to from it, by any number of `head` and `tail`. All of
// that is live while the value is kept.
pub proof fn leads_to_all_within_reach(memory: Memory, value: Value) {
  require memory.can_store(value)
  claim memory.is_part_of(value, value)
  claim every cell: Cell {
    if memory.leads_to(value, cell) {
      memory.is_live(cell, [value])
        and memory.is_in_use(cell)
        and memory.is_part_of(memory.head(cell), value)
        and memory.is_part_of(memory.tail(cell), value)
    }
  }

  value_is_live(memory, value)
  marks_are_sound(memory.cells, [to_word(value)])
}

// It leads to nothing else: its cells are in every group that has it, and that those calls can't
// lead out of.
pub proof fn leads_to_nothing_out_of_reach(memory: Memory, value: Value, group: [Cell]) {
  require is_among(group, value)
  require memory.is_closed(group)
  claim every cell: Cell {
    if memory.leads_to(value, cell) { group.has(cell) }
  }

  inside = range_list(0, memory.cells.size).map(i => group.any(cell => cell.index == i))
  search.stays_inside(memory.cells, [to_word(value)], inside)
}

// The part is anything but a link to a cell that the whole doesn't lead to.
pub spec fn Memory.is_part_of(self, part: Value, whole: Value) -> Bool {
  if part is :cell(cell) { @leads_to(whole, cell) } else { true }
}

// The value is anything but a link to a cell that's dead.
pub spec fn Memory.is_safe(self, value: Value, also: [Value]) -> Bool {
  if value is :cell(cell) { @is_live(cell, also) } else { true }
}

// The group's cells are in use, and no link leads out of it.
pub spec fn Memory.is_closed(self, group: [Cell]) -> Bool {
  every cell in group {
    @is_in_use(cell) and is_among(group, @head(cell)) and is_among(group, @tail(cell))
  }
}

// The value is anything but a link to a cell outside the group.
pub spec fn is_among(group: [Cell], value: Value) -> Bool {
  if value is :cell(cell) { group.has(cell) } else { true }
}
