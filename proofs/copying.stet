// Why a copy leaves a Memory as its claims say.
part of stackless

proof fn value_is_live(memory: Memory, value: Value) {
  claim every cell: Cell {
    if memory.leads_to(value, cell) { memory.is_live(cell, [value]) }
  }

  search.one_after_another(memory.cells, [to_word(value)], memory.roots)
  search.changes_no_link(searched(memory.cells, [to_word(value)]), memory.roots)
}

// A collection that keeps a value leaves it leading to the same cells.
proof fn collection_keeps_shape(before: Memory, after: Memory, value: Value) {
  require after.is_collected_from(before, [value])
  claim every cell: Cell { after.leads_to(value, cell) == before.leads_to(value, cell) }
  claim after.reached_count(value) == before.reached_count(value)

  value_is_live(before, value)
  prove every i in 0..before.cells.size {
    if search.reaches(before.cells, to_word(value), i) { after.cells[i] == before.cells[i] }
  }

  search.ignores_the_rest(before.cells, after.cells, [to_word(value)])
}

// What a Memory claims of its cells.
spec fn are_sound(cells: [Links]) -> Bool {
  search.has_no_flags(cells) and has_no_dangling_links(cells)
}

proof fn duplicate_is_sound(
  before: Memory,
  cells: [Links],
  root: u32,
  first_free: u32,
  pairing: Pairing,
) {
  require is_storable(before.cells, root), pairing.duplicates(before.cells, cells, root, first_free)
  claim are_sound(cells)

  marks_are_sound(before.cells, [root])
}

proof fn duplicate_is_copy(
  before: Memory,
  after: Memory,
  original: Cell,
  twin: Cell,
  pairing: Pairing,
) {
  spec value = Value.cell(original)

  require before.is_in_use(original), before.reached_count(value) <= before.free_count()
  require pairing.duplicates(before.cells, after.cells, original.index, after.free.first)
  require twin.index == pairing.twin_word(original.index)

  claim after.has_copy(before, value, :cell(twin), pairing)

  marks_are_sound(before.cells, [original.index])
  free_cells_are_dead(before, [value])
}
