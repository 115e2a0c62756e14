// The library that test/library.sh calls. Each function counts remainders, and returns one bin.

import loops

fn add_bins<n>(edit bins: [Int; n], later: [Int; n]) {
  for bin in 0..n { bins[bin] += later[bin] }
}

export fn in_array(numbers: [u32], bin: u16) -> Int {
  counted = loops.fold(
    numbers,
    [0; 65_536],
    (edit bins, n) => bins[n % 65_536] += 1,
    (edit bins, take later) => add_bins(edit bins, later),
    block_size: 250_000,
  )
  counted[bin]
}
