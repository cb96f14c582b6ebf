import random
import ./layout { number_word }
import ./tests/plain
import ./tests/small_heaps

fn cell(head: u32, tail: u32) -> Links { Links { head, tail } }

fn links_among(words: [u32], size: Int) -> List<Int> {
  words.filter(word => word < size).map(word => Int(word))
}

fn reachable(cells: [Links], roots: [u32]) -> List<Bool> {
  links = cells.map(each_cell => links_among([each_cell.head, each_cell.tail], cells.size))
  plain.reachable(links, links_among(roots, cells.size))
}

// Marking has to set the flag in the head of each reachable cell, and change no other bit.
fn check_marking(before: [Links], roots: [u32]) {
  var cells = copy before
  for root in roots { mark(edit cells, root) }

  var expected = copy before
  for index, is_live in reachable(before, roots) {
    if is_live { expected[index].head += flag }
  }

  expect cells == expected
}

// Counting has to change no bit at all.
fn check_counting(before: [Links], root: u32) {
  var cells = copy before
  expect count_reached(edit cells, root)
    == reachable(before, [root]).count(is_reached => is_reached)
  expect cells == before
}

test "marking, worked by hand" {
  // Cells 0 and 2 share cell 3, which loops back to 0. Nothing links to cell 1.
  seven = number_word(7)
  var cells = [cell(3, 2), cell(0, nil), cell(3, nil), cell(seven, 0)]
  mark(edit cells, 0)
  expect cells == [cell(flag + 3, 2), cell(0, nil), cell(flag + 3, nil), cell(flag + seven, 0)]
}

test "a root that isn't a link marks nothing" {
  var cells = [cell(0, 0)]
  mark(edit cells, each(nil, number_word(0), number_word(layout.min_number)))
  expect cells == [cell(0, 0)]
}

// A word that isn't a link is nil.
fn numbered_heap(size: Int, code: Int) -> List<Links> {
  words =
    small_heaps.targets(size, code).map(target => if target < size { u32(target) } else { nil })
  List.filled_by(size, i => cell(words[2 * i], words[2 * i + 1]))
}

test "every heap of up to three cells is marked rightly, from every two roots" {
  for size in 1..=3 {
    for code in 0..small_heaps.count(size) {
      cells = numbered_heap(size, code)
      for first in 0..size {
        for second in 0..size { check_marking(cells, [u32(first), u32(second)]) }
      }
    }
  }
}

// Any other root is the same as this one with the cells renumbered.
test "every heap of four cells is marked rightly" {
  set_time_limit(120s)
  for code in 0..small_heaps.count(4) { check_marking(numbered_heap(4, code), [0]) }
}

fn random_word(edit rng: random.Rng, size: Int, link_chance: F64) -> u32 {
  if size > 0 and rng.chance(link_chance) { return u32(rng.below(size)) }
  if rng.chance(0.5) {
    nil
  } else {
    number_word(rng.between(layout.min_number, layout.max_number))
  }
}

// Some of these are mostly garbage, and others are one tangle.
fn random_heap(seed: u64, size: Int) -> (List<Links>, List<u32>) {
  var rng = random.new(seed)
  link_chance = 0.3 + 0.7 * rng.float()
  cells = List.filled_by(size, _ => {
    cell(random_word(edit rng, size, link_chance), random_word(edit rng, size, link_chance))
  })

  (cells, List.filled_by(rng.below(5), _ => random_word(edit rng, size, 0.9)))
}

test "a random heap is marked rightly" (seed: u64, size: u8) {
  (cells, roots) = random_heap(seed, 4 * Int(size))
  check_marking(cells, roots)
}

test "every heap of up to four cells is counted rightly" {
  set_time_limit(120s)
  for size in 1..=4 {
    for code in 0..small_heaps.count(size) { check_counting(numbered_heap(size, code), 0) }
  }
}

test "a random heap is counted rightly" (seed: u64, size: u8) {
  (cells, roots) = random_heap(seed, 4 * Int(size))
  for root in roots { check_counting(cells, root) }
}

test "sweeping, worked by hand" {
  var cells = [cell(1, 1), cell(flag + 3, nil), cell(0, 3), cell(flag + nil, 1)]
  expect sweep(edit cells) == FreeList { first: 0, size: 2 }
  expect cells == [cell(vacant, 2), cell(3, nil), cell(vacant, nil), cell(nil, 1)]
}

test "a sweep frees exactly the unreachable cells, and leaves the rest as they were" (
  seed: u64,
  size: u8,
) {
  (before, roots) = random_heap(seed, 4 * Int(size))
  var cells = copy before
  for root in roots { mark(edit cells, root) }
  free = sweep(edit cells)

  var next_free = free.first
  is_live = reachable(before, roots)
  for index, after in cells {
    if is_live[index] {
      expect after == before[index]
    } else {
      expect index == next_free and after.head == vacant
      next_free = after.tail
    }
  }

  expect next_free == nil and free.size == is_live.count(live => not live)
}
