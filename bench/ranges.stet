// Times each call on a range beside the same call on a list that's already made, and searches with
// a far end beside those with an end at twice the match.

import loops { Range }
import /helpers/failures { unless_negative }
import /helpers/work { churn, half, steps_per_ms }
import ./timing { compare, print_row }

fn add(edit sum: F64, take later: F64) { sum += later }

fn time_cheap_numbers(size: Size) {
  (xs, range) = (List.filled_by(size, i => i), Range(0, size))
  count = size.with_commas()
  compare("map {count}", k => loops.map(xs, n => n ^ k)[k], k => loops.map_in(range, n => n ^ k)[k])
  compare(
    "fallible map {count}",
    k => loops.map(xs, n => unless_negative(n ^ k))[k] catch _ { 0 },
    k => loops.map_in(range, n => unless_negative(n ^ k))[k] catch _ { 0 },
  )
  compare(
    "filter {count}",
    k => loops.filter(xs, n => (n ^ k) % 2 == 0).size,
    k => loops.filter_in(range, n => (n ^ k) % 2 == 0).size,
  )
  compare(
    "filter_map {count}",
    k => loops.filter_map(xs, n => half(n ^ k)).size,
    k => loops.filter_map_in(range, n => half(n ^ k)).size,
  )
  compare(
    "sum {count}",
    k => loops.fold(xs, 0.0, (edit sum, n) => sum += F64(n ^ k), add).to_int_clamped(0, 1 << 60),
    k => loops
      .fold_in(range, 0.0, (edit sum, n) => sum += F64(n ^ k), add)
      .to_int_clamped(0, 1 << 60),
  )
  compare(
    "search {count}",
    k => loops.find_where(xs, n => n == ~k) else 0,
    k => loops.find_where_in(range, n => n == ~k) else 0,
  )
}

fn search(end: Int, at: Int, steps: pure fn(Int) -> Int) -> Int {
  loops.find_where_in(Range(0, end), n => churn(n, steps(n)) == 1 << 23 or n == at) else -1
}

fn time_ends(at: Int, what: Str, steps: pure fn(Int) -> Int) {
  compare(
    "match at {at.with_commas()}, {what}",
    _ => search(2 * at, at, steps),
    _ => search(Int.max_value(), at, steps),
  )
}

fn main() {
  print_row("Microseconds", ["list", "range"])
  for size in [1000, 200_000, 300_000, 1_000_000, 20_000_000] { time_cheap_numbers(size) }

  print_row("", ["near end", "far end"])
  for at in [5, 100, 700, 10_000, 100_000, 1_000_000, 20_000_000] { time_ends(at, "cheap", _ => 0) }
  for (at, first_slow) in [
    (100, 0),
    (20_000, 0),
    (15, 1),
    (100, 20),
    (500, 100),
    (3000, 300),
    (12_000, 9000),
  ] {
    time_ends(at, "0.1 ms each from {first_slow}", n => Int(n >= first_slow) * steps_per_ms / 10)
  }

  for at in [5, 300, 5000, 500_000] {
    time_ends(at, "1 ms each after it", n => Int(n > at) * steps_per_ms)
  }

  time_ends(20_000_000, "slow at first", n => Int(n < 200) * steps_per_ms / 4)
  for (at, gap) in [(100_000, 1), (100_000, 300), (1_000_000, 300)] {
    first = at * 3 / 5
    time_ends(at, "after 8 slow, {gap} apart", n => {
      Int(first <= n < first + 8 * gap and n % gap == 0) * 5 * steps_per_ms
    })
  }
}
