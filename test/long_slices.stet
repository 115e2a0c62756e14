// Filters long slices whose results are all near the front. At that rate, a whole slice's results
// would take 32 GB or more.

import cores
import loops
import /helpers/checks { check }

fn check_wide_results(numbers: [u32], count: Size, block_size: loops.BlockSize?) {
  rows =
    loops.filter_map(numbers, x => if x < count { some([Int(x); 64]) } else { none }, block_size)
  check(rows.size == count, "the number of wide results")
  for n, row in rows { check(row == [n; 64], "a wide result") }
}

fn main() {
  numbers = List.filled_by(100_000_000, i => u32(i))
  var bytes = List.filled(4_000_000_000, u8(0))
  for edit byte in bytes[..10_000_000] { byte = 1 }

  for threads in [4, 2, 1] {
    cores.at_most(threads)
    check_wide_results(numbers, 1_000_000, none)
    check_wide_results(numbers, 10_000, 1000)
    check(loops.find_all(bytes, x => x == 1) == List.filled_by(10_000_000, i => i), "the indexes")
  }
}
