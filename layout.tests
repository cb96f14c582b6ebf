test number_word {
  -536_870_912 => 0x4000_0000
  -1           => 0x5fff_ffff
  0            => 0x6000_0000
  536_870_911  => 0x7fff_ffff
}

test "a number reads back as it was stored" (number: Number) {
  expect word_number(number_word(number)) == number
}

test "no link, and neither special word, is a number" {
  expect not is_number(each(0, u32(max_cells - 1), vacant, nil))
  expect max_cells <= vacant < nil
}
