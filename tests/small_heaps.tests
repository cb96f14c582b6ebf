// Numbers every way to link a few cells, so that a test can try them all.

pub fn count(size: Int) -> Int { (size + 1).pow(2 * size) }

// Says which cell each word of a heap links to, going through the cells' heads and tails in turn.
// These are the digits of `code` in base `size + 1`, and the highest digit stands for no link.
pub fn targets(size: Int, code: Int) -> List<Int> {
  List.filled_by(2 * size, place => code / (size + 1).pow(place) % (size + 1))
}

expect count(4) == 390_625
expect List.filled_by(count(1), code => targets(1, code)) == [[0, 0], [1, 0], [0, 1], [1, 1]]
expect targets(2, count(2) - 1) == [2, 2, 2, 2]
