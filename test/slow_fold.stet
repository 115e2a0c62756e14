// Measures the memory of a fold with a large total, while one early number takes seconds.

import loops
import unix { Process }

data Wrong { what: Text }

// Takes about a nanosecond a step, and is never negative.
fn churn(seed: Int, steps: Int) -> Int {
  var state = u64(seed) | 1
  for _ in 0..steps { state = (state *% 6364136223846793005) ^ (state >> 13) }
  Int(state >> 40)
}

fn main() {
  bins = loops.fold_in(
    loops.Range(0, 5_000_000_000),
    List.filled(65_536, 0),
    (edit counts, n) => if n != 5 or churn(n, 3_000_000_000) != 1 << 23 { counts[n % 65_536] += 1 },
    (edit counts, take later) => for bin, count in later { counts[bin] += count },
    block_size: 250_000,
  )

  if bins[7] != 76_294 or bins[65_535] != 76_293 { fail Wrong { what: "the counts" } }

  :ok(_, _, bytes) = Process.resource_usage() else panic("can't read the memory in use")
  if bytes >= 300_000_000 {
    fail Wrong { what: "the fold took {bytes.with_commas()} bytes" }
  }
}
