// Why a delete leaves a Memory as its claims say.
part of stackless

// Neither search reaches a free cell, and between them they reach every cell that's in use.
proof fn holding_is_sound(memory: Memory, slot: Size) {
  require slot < memory.root_count()

  spec list = memory.roots[slot]
  spec held = searched(memory.cells, memory.holders_without(slot))
  claim every word in memory.holders_without(slot) { is_storable(memory.cells, word) }
  claim every i in 0..memory.cells.size {
    is_free(memory.cells[i]) == not (search.reaches(memory.cells, list, i) or is_marked(held[i]))
  }

  claim memory.free_count() <= search.unmarked_count(held)

  marks_are_sound(memory.cells, [list])
  marks_are_sound(memory.cells, memory.holders_without(slot))
}

// If nothing links into the list, the search from outside stays outside.
proof fn unshared_is_not_held(memory: Memory, slot: Size) {
  require slot < memory.root_count()

  spec list = memory.roots[slot]
  spec held = searched(memory.cells, memory.holders_without(slot))
  claim if memory.is_unshared(slot) {
    search.unmarked_count(held) == memory.free_count() + search.reached_count(memory.cells, list)
  }

  if memory.is_unshared(slot) {
    holding_is_sound(memory, slot)
    outside = range_list(0, memory.cells.size).map(i => {
      not is_free(memory.cells[i]) and not search.reaches(memory.cells, list, i)
    })

    prove every i in 0..memory.cells.size {
      if outside[i] {
        not search.reaches(memory.cells, list, memory.cells[i].head)
          and not search.reaches(memory.cells, list, memory.cells[i].tail)
      }
    } by {
      prove memory.is_in_use(Cell { index: u32(i) })
    }

    search.stays_inside(memory.cells, memory.holders_without(slot), outside)
    prove every i in 0..memory.cells.size { is_marked(held[i]) == outside[i] }
  }
}
