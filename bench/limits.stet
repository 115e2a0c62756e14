// Times the filters that take a limit, beside a plain loop that breaks.

import loops { Range }
import /helpers/work { churn, is_prime, steps_per_ms }
import ./timing { compare, print_row }

fn plain_first(range: Range, limit: Int, keep: fn(Int) -> Bool) -> List<Int> {
  var kept = List<Int>()
  for n in range.start..range.end {
    if keep(n) {
      kept.push(n)
      if kept.size == limit { break }
    }
  }

  kept
}

// `keep` is also given the call's number.
fn time_range(name: Str, range: Range, limit: Int, keep: pure fn(Int, Int) -> Bool) {
  compare(
    name,
    k => plain_first(range, limit, n => keep(n, k)).size,
    k => loops.filter_first_in(range, limit, n => keep(n, k)).size,
  )
}

fn time_lines(size: Size) {
  text = List
    .filled_by(size, i => "request {i} was {if i % 1000 == 999 { "refused" } else { "served" }}")
    .join("\n")
  lines = text.lines()
  compare(
    "20 of {size.with_commas()} lines",
    _ => plain_first(Range(0, size), 20, i => lines[i].contains("refused")).size,
    _ => loops.filter_borrowed_first(lines, 20, line => line.contains("refused")).size,
  )
}

fn time_slow_items(size: Size) {
  steps = List.filled_by(size, i => Int(i >= 100) * steps_per_ms / 10 + i % 50)
  compare(
    "20 of {size.with_commas()}, 0.1 ms each from 100",
    k => plain_first(Range(0, size), 20, i => is_wanted(k, steps[i])).size,
    k => loops.filter_first(steps, 20, x => is_wanted(k, x)).size,
  )
}

fn is_wanted(seed: Int, steps: Int) -> Bool { churn(seed, steps) == 1 << 23 or steps % 50 == 0 }

fn time_unreached_limit(size: Size, gap: Int) {
  xs = List.filled_by(size, i => churn(2 * i, 3))
  compare(
    "1 in {gap} of {size.with_commas()}",
    k => loops.filter(xs, x => ((x ^ k) & (gap - 1)) == 0).size,
    k => loops.filter_first(xs, Int.max_value(), x => ((x ^ k) & (gap - 1)) == 0).size,
  )
}

fn main() {
  print_row("Microseconds", ["plain loop", "limit"])
  for size in [40_000, 5_000_000] { time_lines(size) }
  for size in [2000, 250_000, 20_000_000] { time_slow_items(size) }
  time_range("2,000 primes", Range(10_000_000_000, Int.max_value()), 2000, (n, _) => is_prime(n))

  endless = Range(0, Int.max_value())
  for limit in [1, 20, 1000, 100_000, 10_000_000] {
    time_range(
      "{limit.with_commas()} cheap, 1 in 8",
      endless,
      limit,
      (n, k) => churn(2 * n + k, 3) % 8 == 0,
    )
  }

  for at in [300, 5000, 500_000] {
    time_range("20 up to {at.with_commas()}, 1 ms each after them", endless, 20, (n, k) => {
      churn(k, Int(n > at) * steps_per_ms) == 1 << 23 or (n + 1) % (at / 20) == 0
    })
  }

  print_row("", ["no limit", "unreached"])
  for size in [1000, 20_000_000] {
    for gap in [2, 1024] { time_unreached_limit(size, gap) }
  }
}
