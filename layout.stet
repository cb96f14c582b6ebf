// How a cell is stored. It takes eight bytes, which are two words of 32 bits:
//
//   bit 31        the collector's flag, which is clear between calls
//   bits 0 to 30  0 up to 2^30 - 3    a link to the cell at that index
//                 2^30 - 2            vacant, which only the head of a free cell holds
//                 2^30 - 1            nil
//                 2^30 up to 2^31 - 1 a number, counting from the smallest
//
// Links come first, so the one test `word < cells.size` says both that a word is a link and that
// it's in range.

pub const max_cells = (1 << 30) - 2
pub const min_number = -(1 << 29)
pub const max_number = (1 << 29) - 1

pub const vacant: u32 = (1 << 30) - 2
pub const nil: u32 = (1 << 30) - 1
pub const flag: u32 = 1 << 31
const first_number: u32 = 1 << 30

pub data Links { head: u32, tail: u32 }

// Every number of up to eight digits fits, and needs no cell of its own.
pub type Number = Int where min_number <= it <= max_number

pub fn number_word(number: Number) -> u32 {
  // A number can't be mistaken for a link, for nil, for a free cell or for a flagged word.
  claim is_number(result) and result > nil and result < flag
  claim word_number(result) == number

  u32(number - min_number) + first_number
}

pub fn is_number(word: u32) -> Bool { first_number <= word < flag }

pub fn word_number(word: u32) -> Number {
  require is_number(word)

  Int(word - first_number) + min_number
}
