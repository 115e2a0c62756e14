expect map(3, i => "#{[3, 1, 4][i]}") == ["#3", "#1", "#4"]

test "a filter_map keeps what a plain one does, wherever its first result is" {
  pattern = each(0..32)
  xs = List.filled_by(each(0..=5), k => if ((pattern >> k) & 1) == 1 { some(k) } else { none })
  expect filter_map(xs.size, i => xs[i].map(k => "#{k}")) == xs.filter_map(x => x.map(k => "#{k}"))
}

test "the selected items are those that passed" (words: [u64; 10], start: u8, end: u16) {
  flags = List.filled_by(640, i => ((words[i / 64] >> (i % 64)) & 1) == 1)
  some_flags = flags[start..Int(start) + end % 385]
  expect select(some_flags.size, k => some_flags[k], k => k)
    == List.filled_by(some_flags.size, k => k).filter(k => some_flags[k])
}

test "every pattern of eight flags is listed, and so is a whole group" {
  flags = List.filled_by(8 * 256, i => (((i / 8) >> (i % 8)) & 1) == 1) + List.filled(600, true)
  expect select(flags.size, k => flags[k], k => k)
    == List.filled_by(flags.size, k => k).filter(k => flags[k])
}
