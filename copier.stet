// The copier, which follows Robson's method. It needs no memory but the new cells themselves.
//
// A first walk moves each cell's head and tail out into a new cell, its twin. That frees the two
// words of the original:
//
//   head  the flag and a link to the twin, so that a cell that's met again isn't copied again
//   tail  the way back, which is the cell that it was found from, with the flag if that was by a
//         tail. It's nil in the first cell.
//
// A second walk retraces the first one's steps, last to first. It pairs each link with the link to
// its twin, and moves a cell back in at the step that had found it. No earlier step met that cell,
// so nothing will ask for its twin again.
import ./collector { FreeList }
import ./layout { Links, flag, nil }

// A walk is at each cell three times: before its head, between the two, and after its tail.
type Stage = before_head | before_tail | after_tail

// Copies all that the root leads to into the first cells of the free list, and returns the root's
// twin. There have to be enough of them.
pub fn duplicate(edit cells: [Links], edit free: FreeList, root: u32) -> u32 {
  if root >= cells.size { return root }
  move_out(edit cells, edit free, root)
  move_back(edit cells, root)
}

// The first walk, which goes by heads before tails.
fn move_out(edit cells: [Links], edit free: FreeList, root: u32) {
  var current = root, stage = Stage.before_head
  move_to_twin(edit cells, edit free, root, way_back: nil)
  loop {
    Links { head, tail } = cells[twin_of(cells, current)]
    match stage {
      :before_head => if is_unmoved(cells, head) {
        move_to_twin(edit cells, edit free, head, way_back: current)
        current = head
      } else {
        stage = :before_tail
      }
      :before_tail => if is_unmoved(cells, tail) {
        move_to_twin(edit cells, edit free, tail, way_back: current + flag)
        (current, stage) = (tail, :before_head)
      } else {
        stage = :after_tail
      }
      :after_tail => {
        way_back = cells[current].tail
        if way_back == nil { return }
        (current, stage) =
          (way_back % flag, if way_back < flag { :before_tail } else { :after_tail })
      }
    }
  }
}

fn move_to_twin(edit cells: [Links], edit free: FreeList, cell: u32, way_back: u32) {
  twin = free.first
  free = FreeList { first: cells[twin].tail, size: free.size - 1 }
  cells[twin] = cells[cell]
  cells[cell] = Links { head: twin + flag, tail: way_back }
}

// The second walk, which goes through the stages backward. It returns the root's twin.
fn move_back(edit cells: [Links], root: u32) -> u32 {
  var current = root, stage = Stage.after_tail

  // The word that the walk has just finished with, and what stands for it in the copy.
  var word = nil, twin_word = nil
  loop {
    twin = twin_of(cells, current)
    match stage {
      :after_tail => {
        tail = cells[twin].tail
        if was_found_from(cells, tail, way_back: current + flag) {
          current = tail
        } else {
          (word, twin_word, stage) = (tail, twin_of(cells, tail), :before_tail)
        }
      }
      :before_tail => {
        // The twin keeps both tails while the head is done. The walk will bring the head back.
        head = cells[twin].head
        cells[twin] = Links { head: word, tail: twin_word }
        if was_found_from(cells, head, way_back: current) {
          (current, stage) = (head, :after_tail)
        } else {
          (word, twin_word, stage) = (head, twin_of(cells, head), :before_head)
        }
      }
      :before_head => {
        way_back = cells[current].tail
        cells[current] = Links { head: word, tail: cells[twin].head }
        cells[twin].head = twin_word
        if way_back == nil { return twin }
        (word, twin_word) = (current, twin)
        (current, stage) =
          (way_back % flag, if way_back < flag { :before_head } else { :before_tail })
      }
    }
  }
}

// Whether a word is a link to a cell that has no twin yet.
fn is_unmoved(cells: [Links], word: u32) -> Bool { word < cells.size and cells[word].head < flag }

// Whether a word is the very link by which the first walk found its cell.
fn was_found_from(cells: [Links], word: u32, way_back: u32) -> Bool {
  word < cells.size and cells[word].tail == way_back
}

// Nil and the numbers are their own twins.
fn twin_of(cells: [Links], word: u32) -> u32 {
  if word < cells.size { cells[word].head - flag } else { word }
}
