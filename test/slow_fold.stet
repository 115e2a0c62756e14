// Measures the memory of a fold with a large total, while one early number takes seconds.

import loops
import /helpers/checks { check, peak_memory }
import /helpers/work { churn }

fn main() {
  bins = loops.fold_in(
    loops.Range(0, 5_000_000_000),
    List.filled(65_536, 0),
    (edit counts, n) => if n != 5 or churn(n, 3_000_000_000) != 1 << 23 { counts[n % 65_536] += 1 },
    (edit counts, take later) => for bin, count in later { counts[bin] += count },
    block_size: 250_000,
  )

  check(bins[7] == 76_294 and bins[65_535] == 76_293, "the counts")

  bytes = peak_memory()
  check(bytes < 300_000_000, "the fold took {bytes.with_commas()} bytes")
}
