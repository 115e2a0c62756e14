test "the marked indexes are those that passed" (words: [u64; 3], start: u8, end: u8) {
  flags = List.filled_by(256, i => ((words[i / 64 % 3] >> (i % 64)) & 1) == 1)
  expected = List.filled_by(256, i => i).filter(i => start <= i < end and flags[i])
  expect map_marked(mark(flags, start, end, flag => flag), index => index) == expected
}

test "all 64 bits of a group are used" {
  flags = List.filled(130, true)
  expect map_marked(mark(flags, 1, 130, flag => flag), i => i) == List.filled_by(129, i => i + 1)
}
