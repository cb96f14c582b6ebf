// The copier, which follows Robson's method. It needs no memory but the new cells themselves.
//
// A first walk moves each cell's head and tail out into a new cell, its twin. That frees the two
// words of the original:
//
//   head  the flag and a link to the twin, so that a cell that's met again isn't copied again
//   tail  the way back, which is the cell that it was found from, with the flag if that was by a
//         tail. It's nil in the first cell.
//
// A second walk retraces the first one's steps, last to first. It pairs each link with the link to
// its twin, and moves a cell back in at the step that had found it. No earlier step met that cell,
// so nothing will ask for its twin again.
part proofs/tour, proofs/retracing

import ./collector { FreeList, is_free }
import ./layout { Links, flag, nil }
import ./search { reaches }

// A walk is at each cell three times: before its head, between the two, and after its tail.
type Stage = before_head | before_tail | after_tail

// Pairs each original cell with its twin, and each twin with its original, by their indexes.
pub spec data Pairing { partners: List<u32> }

// Copies a cell and all that it leads to into the first cells of the free list, and returns its
// twin.
pub fn duplicate(edit cells: [Links], edit free: FreeList, root: u32) -> u32 {
  proved require root < cells.size, has_room(cells, free, root)
  claim never panics
  claim terminates
  claim any pairing: Pairing {
    pairing.duplicates(old cells, cells, root, free.first) and result == pairing.twin_word(root)
  }

  claim free.matches(cells) and free.size == old free.size - search.reached_count(old cells, root)

  tour = move_out(edit cells, edit free, root)
  proof finds_all_within_reach(tour, old cells, root)
  spec moved = cells
  twin = move_back(edit cells, root, tour, proof_only(old cells))
  prove every i in 0..cells.size { is_free(cells[i]) == is_free(moved[i]) }
  prove tour.pairing().duplicates(old cells, cells, root, free.first)
  twin
}

// The cells that the root leads to are paired with the free cells below `first_free`. Each of those
// now holds a copy of its partner, and every other cell is bit for bit as it was.
internal spec fn Pairing.duplicates(
  self,
  before: [Links],
  after: [Links],
  root: u32,
  first_free: u32,
) -> Bool {
  after.size == before.size and @partners.size == before.size and every i in 0..before.size {
    partner = @partners[i]
    if reaches(before, root, i) {
      after[i] == before[i]
        and partner < before.size
        and partner < first_free
        and is_free(before[partner])
        and @partners[partner] == i
    } else if is_free(before[i]) and i < first_free {
      reaches(before, root, partner)
        and @partners[partner] == i
        and after[i] == @twin_links(before[partner])
    } else {
      after[i] == before[i]
    }
  }
}

// What the twin of a cell has to hold.
internal spec fn Pairing.twin_links(self, cell: Links) -> Links {
  Links { head: @twin_word(cell.head), tail: @twin_word(cell.tail) }
}

internal spec fn Pairing.twin_word(self, word: u32) -> u32 {
  if word < @partners.size { @partners[word] } else { word }
}

// The value's cells are in use, and as many again are free.
pub spec fn has_room(cells: [Links], free: FreeList, root: u32) -> Bool {
  cells.size <= layout.max_cells
    and search.has_no_flags(cells)
    and free.matches(cells)
    and search.reached_count(cells, root) <= free.size
    and every i in 0..cells.size { not (reaches(cells, root, i) and is_free(cells[i])) }
}

// The first walk, which goes by heads before tails.
fn move_out(edit cells: [Links], edit free: FreeList, root: u32) -> ProofOnly<Tour> {
  proved require root < cells.size, has_room(cells, free, root)
  claim never panics
  claim terminates
  claim result.follows(old cells, root) and result.ends_at(root, :after_tail)
  claim result.pairs(old cells, free.first) and result.is_moved_out(old cells, cells)
  claim result.is_within_reach(old cells, root)
  claim free.matches(cells) and free.size == old free.size - result.found_count()

  spec before = cells
  proof search.misses_nothing(before, [root])
  spec var tour = empty_tour(before).finding(root, free.first, nil)
  var current = root, stage = Stage.before_head
  move_to_twin(edit cells, edit free, root, way_back: nil)
  loop {
    invariant tour.follows(before, root) and tour.ends_at(current, stage)
    invariant tour.pairs(before, free.first) and tour.is_moved_out(before, cells)
    invariant tour.is_within_reach(before, root)
    invariant free.matches(cells) and free.size == old free.size - tour.found_count()
    decreases (free.size, tour.visits[current].before_head, 2 - Int(stage))

    Links { head, tail } = cells[twin_of(cells, current)]
    prove head == before[current].head and tail == before[current].tail
    match stage {
      :before_head => if is_unmoved(cells, head) {
        proof room_is_left(tour, before, root, head)
        proof finding_follows(tour, before, root, head, free.first, current)
        spec tour = tour.finding(head, free.first, current)
        move_to_twin(edit cells, edit free, head, way_back: current)
        current = head
      } else {
        stage = :before_tail
        proof passing_follows(tour, before, root, current, stage)
        spec tour = tour.reaching(current, stage)
      }
      :before_tail => if is_unmoved(cells, tail) {
        proof room_is_left(tour, before, root, tail)
        proof finding_follows(tour, before, root, tail, free.first, current + flag)
        spec tour = tour.finding(tail, free.first, current + flag)
        move_to_twin(edit cells, edit free, tail, way_back: current + flag)
        (current, stage) = (tail, :before_head)
      } else {
        stage = :after_tail
        proof passing_follows(tour, before, root, current, stage)
        spec tour = tour.reaching(current, stage)
      }
      :after_tail => {
        way_back = cells[current].tail
        if way_back == nil { return proof_only(tour) }
        proof returning_follows(tour, before, root, current)
        current = way_back % flag
        stage = if way_back < flag { :before_tail } else { :after_tail }
        spec tour = tour.reaching(current, stage)
      }
    }
  }
}

fn move_to_twin(edit cells: [Links], edit free: FreeList, cell: u32, way_back: u32) {
  proved require cells.size <= layout.max_cells, free.matches(cells), free.size > 0
  proved require cell < cells.size, not is_free(cells[cell])
  claim never panics
  claim free.matches(cells) and free.size == old free.size - 1 and free.first > old free.first
  claim cells
    == (old cells)
      .with_item_at(old free.first, (old cells)[cell])
      .with_item_at(cell, Links { head: old free.first + flag, tail: way_back })

  twin = free.hand_out(edit cells, cells[cell])
  cells[cell] = Links { head: twin + flag, tail: way_back }
}

// The second walk, which goes through the stages backward. It returns the root's twin.
fn move_back(
  edit cells: [Links],
  root: u32,
  tour: ProofOnly<Tour>,
  before: ProofOnly<List<Links>>,
) -> u32 {
  proved require tour.follows(before, root), tour.ends_at(root, :after_tail), tour.is_finished()
  proved require search.has_no_flags(before),
    any first_free: u32 { tour.pairs(before, first_free) },
    tour.is_moved_out(before, cells)
  claim never panics
  claim terminates
  claim tour.is_retraced_to(-1, before, cells) and result == tour.partners[root]

  var current = root, stage = Stage.after_tail

  // The word that the walk has just finished with, and what stands for it in the copy.
  var word = nil, twin_word = nil
  loop {
    invariant tour.is_found(current)
      and tour.is_retraced_to(tour.time_of(current, stage), before, cells)
    invariant if stage is :before_tail { word == before[current].tail }
    invariant if stage is :before_head { word == before[current].head }
    invariant stage is :after_tail or twin_word == tour.pairing().twin_word(word)
    decreases tour.time_of(current, stage)

    spec time = tour.time_of(current, stage)
    twin = twin_of(cells, current)
    prove twin == tour.partners[current]
    match stage {
      :after_tail => {
        tail = cells[twin].tail
        if was_found_from(cells, tail, way_back: current + flag) {
          current = tail
        } else {
          (word, twin_word, stage) = (tail, twin_of(cells, tail), :before_tail)
        }

        prove tour.is_found(current) and tour.time_of(current, stage) == time - 1
        prove tour.is_retraced_to(time - 1, before, cells)
      }
      :before_tail => {
        // The twin keeps both tails while the head is done. The walk will bring the head back.
        head = cells[twin].head
        cells[twin] = Links { head: word, tail: twin_word }
        prove tour.is_retraced_to(time - 1, before, cells)
        if was_found_from(cells, head, way_back: current) {
          (current, stage) = (head, :after_tail)
        } else {
          (word, twin_word, stage) = (head, twin_of(cells, head), :before_head)
        }

        prove tour.is_found(current) and tour.time_of(current, stage) == time - 1
      }
      :before_head => {
        way_back = cells[current].tail
        cells[current] = Links { head: word, tail: cells[twin].head }
        cells[twin].head = twin_word
        prove tour.is_retraced_to(time - 1, before, cells)
        if way_back == nil { return twin }
        (word, twin_word) = (current, twin)
        (current, stage) =
          (way_back % flag, if way_back < flag { :before_head } else { :before_tail })
      }
    }
  }
}

// Whether a word is a link to a cell that has no twin yet.
fn is_unmoved(cells: [Links], word: u32) -> Bool { word < cells.size and cells[word].head < flag }

// Whether a word is the very link by which the first walk found its cell.
fn was_found_from(cells: [Links], word: u32, way_back: u32) -> Bool {
  word < cells.size and cells[word].tail == way_back
}

// Nil and the numbers are their own twins.
fn twin_of(cells: [Links], word: u32) -> u32 {
  if word < cells.size { cells[word].head - flag } else { word }
}
