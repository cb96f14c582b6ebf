// What the claims on `copy` mean, in terms of the calls that read a Memory.
part of stackless

// Says which cell of a copy goes with which cell of its original. It's only for claims.
pub type Pairing = copier.Pairing

// Each cell that `original` led to has a twin of its own, which is a new cell. The twin holds the
// same nils and numbers, and links to the twin of each cell that the original linked to.
pub spec fn Memory.has_copy(
  self,
  before: Memory,
  original: Value,
  twin: Value,
  pairing: Pairing,
) -> Bool {
  stands_for(twin, original, pairing) and every cell: Cell {
    if before.leads_to(original, cell) {
      before.is_in_use(cell)
        and twin_of(cell, pairing) is some(new)
        and @is_taken_by_copy(new, before, original)
        and not before.is_live(new, [original])
        and stands_for(@head(new), before.head(cell), pairing)
        and stands_for(@tail(new), before.tail(cell), pairing)
    }
  }
}

spec fn stands_for(twin: Value, original: Value, pairing: Pairing) -> Bool {
  :cell(cell) = original else return twin == original
  twin is :cell(new) and twin_of(cell, pairing) == new
}

// The pairing has to lead back again, so no two cells have the same twin.
spec fn twin_of(cell: Cell, pairing: Pairing) -> Cell? {
  index = try pairing.partners.get(cell.index)
  if index < max_cells and pairing.partners.get(index) == cell.index {
    Cell { index }
  } else {
    none
  }
}

// The cell is in use, though it was free before the copy or was freed by its collection.
pub spec fn Memory.is_taken_by_copy(self, cell: Cell, before: Memory, original: Value) -> Bool {
  collects = before.free_count() < before.reached_count(original)
  @is_in_use(cell)
    and not (if collects { before.is_live(cell, [original]) } else { before.is_in_use(cell) })
}

// No cell that's still free is below one that the copy took.
pub spec fn Memory.took_lowest_cells(self, before: Memory, original: Value) -> Bool {
  every taken: Cell {
    if @is_taken_by_copy(taken, before, original) {
      every cell: Cell {
        if cell.index < taken.index { @is_in_use(cell) }
      }
    }
  }
}
