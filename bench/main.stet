// Times each call beside a sequential loop and std's parallel one, on cheap and on uneven work.

import loops
import parallel
import /helpers/failures { BadItem, unless_negative }
import /helpers/work { churn, steps_per_ms }
import ./timing { compare, compare_three, print_row }

fn time_cheap_items(size: Int) {
  xs = List.filled_by(size, i => churn(2 * i, 3))
  count = size.with_commas()
  compare_three(
    "map, {count} cheap",
    n => xs.map(x => x ^ n)[n % size],
    n => parallel.map(xs, x => x ^ n)[n % size],
    n => loops.map(xs, x => x ^ n)[n % size],
  )
  compare_three(
    "map, {count} of 20 steps",
    n => xs.map(x => churn(x ^ n, 20))[n % size],
    n => parallel.map(xs, x => churn(x ^ n, 20))[n % size],
    n => loops.map(xs, x => churn(x ^ n, 20))[n % size],
  )
  compare_three(
    "fallible map, {count} cheap",
    n => xs.map(x => unless_negative(x ^ n))[n % size] catch _ { 0 },
    n => parallel.map(xs, x => unless_negative(x ^ n))[n % size] catch _ { 0 },
    n => loops.map(xs, x => unless_negative(x ^ n))[n % size] catch _ { 0 },
  )
  compare_three(
    "filter half, {count} cheap",
    n => xs.filter(x => (x ^ n) % 2 == 0).size,
    n => parallel.filter(xs, x => (x ^ n) % 2 == 0).size,
    n => loops.filter(xs, x => (x ^ n) % 2 == 0).size,
  )
  compare_three(
    "sum of floats, {count} cheap",
    n => xs.sum(x => F64(x ^ n)).to_int_clamped(0, 1 << 60),
    n => parallel
      .reduce(xs, 0.0, (sum, x) => sum + F64(x ^ n), (a, b) => a + b)
      .to_int_clamped(0, 1 << 60),
    n => loops
      .fold(xs, 0.0, (edit sum, x) => sum += F64(x ^ n), (edit sum, take later) => sum += later)
      .to_int_clamped(0, 1 << 60),
  )
  compare_three(
    "search in vain, {count} cheap",
    n => xs.find_where(x => x == -1 - n) else 0,
    n => parallel.find_where(xs, x => x == -1 - n) else 0,
    n => loops.find_where(xs, x => x == -1 - n) else 0,
  )
}

// Eight items take about 3 ms each, and the rest take almost nothing.
fn time_slow_items(
  name: Str,
  size: Int,
  first: Int,
  gap: Int,
  block_size: loops.BlockSize? = none,
) {
  steps = List.filled_by(size, i => {
    if first <= i < first + 8 * gap and (i - first) % gap == 0 { 2_400_000 + i } else { 0 }
  })

  compare_three(
    "map, 8 slow {name}",
    n => steps.map(x => churn(n, x))[first],
    n => parallel.map(steps, x => churn(n, x))[first],
    n => loops.map(steps, x => churn(n, x), block_size)[first],
  )
  compare_three(
    "fold, 8 slow {name}",
    n => steps.sum(x => churn(n, x)),
    n => parallel.reduce(steps, 0, (sum, x) => sum + churn(n, x), (a, b) => a + b),
    n => loops.fold(
      steps,
      0,
      (edit sum, x) => sum += churn(n, x),
      (edit sum, take m) => sum += m,
      block_size,
    ),
  )
  compare_three(
    "search, 8 slow {name}",
    n => steps.find_where(x => churn(n, x) == 1) else 0,
    n => parallel.find_where(steps, x => churn(n, x) == 1) else 0,
    n => loops.find_where(steps, x => churn(n, x) == 1, block_size) else 0,
  )
}

fn time_early_stops() {
  xs = List.filled_by(1_000_000, i => i)
  compare_three(
    "search that matches 1% in",
    n => xs.find_where(x => churn(x + n, 200) == 1 or x == 10_000) else 0,
    n => parallel.find_where(xs, x => churn(x + n, 200) == 1 or x == 10_000) else 0,
    n => loops.find_where(xs, x => churn(x + n, 200) == 1 or x == 10_000) else 0,
  )
  compare_three(
    "map that fails 1% in",
    n => xs.map(x => churn_or_fail(x, n))[n] catch _ { 0 },
    n => parallel.map(xs, x => churn_or_fail(x, n))[n] catch _ { 0 },
    n => loops.map(xs, x => churn_or_fail(x, n))[n] catch _ { 0 },
  )
}

fn churn_or_fail(item: Int, seed: Int) -> Int {
  if item == 10_000 { fail BadItem { item } }
  churn(item + seed, 200)
}

// The match is halfway through a million items, and one in every `gap` after it takes about 1 ms.
fn time_slow_items_after_a_match(gap: Int) {
  steps = List.filled_by(1_000_000, i => if i > 500_000 and i % gap == 0 {
    steps_per_ms
  } else {
    Int(i == 500_000)
  })

  compare(
    "match halfway, then 1 in {gap} slow",
    n => steps.find_where(x => churn(n, x) == 1 << 23 or x == 1) else 0,
    n => loops.find_where(steps, x => churn(n, x) == 1 << 23 or x == 1) else 0,
  )
}

fn main() {
  print_row("Microseconds", ["sequential", "std", "loops"])
  for size in [10, 1000, 30_000, 1_000_000, 50_000_000] { time_cheap_items(size) }
  time_slow_items("in a row, of 50", 50, 20, 1)
  time_slow_items("in a row, of 10,000", 10_000, 4000, 1)
  time_slow_items("in a row, block_size 1", 10_000, 4000, 1, block_size: 1)
  time_slow_items("200 apart, of 1,000,000", 1_000_000, 400_000, 200)
  time_slow_items("all over 1,000,000", 1_000_000, 1000, 125_000)
  time_early_stops()

  print_row("", ["sequential", "loops"])
  for gap in [1, 100] { time_slow_items_after_a_match(gap) }
}
