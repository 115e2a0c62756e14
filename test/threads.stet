// Runs each call on real threads, which the other tests never get, at every thread count that this
// machine has.

import cores
import loops { Range }
import parallel
import random
import /helpers/checks { check, peak_memory }
import /helpers/failures { BadItem, unless_in }
import /helpers/limit_calls { LimitCall, first_by }
import /helpers/work { churn, if_so, is_prime }

fn main() {
  // This comes first, since the other checks take more memory.
  check_memory_of_a_far_range()

  // The limit on cores only goes down, so these come while the program has them all.
  check_slow_items()
  check_a_long_input()

  sums = float_sums()
  var rng = random.new(1)
  for threads in reverse 1..=min(cores.count(), 8) {
    cores.at_most(threads)
    for _ in 0..60 { check_a_random_input(edit rng) }
    check_stops_among_slow_items()
    check_rising_costs()
    check_long_ranges()
    check_a_far_range_fails()
    check_limits_of_long_inputs()
    check_optional_results()
    check(float_sums() == sums, "the sums of floats")
    check_sums_of_a_range()
    check_identities()
    check_folds_into_bins()
    check_a_long_fold_fails()
  }

  cores.at_most(1)
  for stop in [0, 700, 131_071, 200_001] { check_one_core_ends_at(stop) }
}

fn check_a_random_input(edit rng: random.Rng) {
  xs = List.filled_by(1 + rng.below(1 << rng.below(20)), i => i)
  block_size = if rng.below(4) == 0 { some(1 + rng.below(100)) } else { none }
  check_stops(xs, rng.below(xs.size), block_size)
  check_order(xs, rng.below(xs.size), block_size)
  check_range(xs.size, rng.below(xs.size), block_size)
  limit = rng.below(xs.size / 3 + 3)
  check_limit(xs, limit, rng.below(3 * limit + 1), block_size)
}

// ---- Helpers for several sections ----

fn stall(slow: Int, item: Int) -> Int {
  churn(2 * item, if item == slow { 200_000 } else { 2 })
}

// The item at `first` is slow, so that other threads reach a later stop before it's reported.
fn fail_from(first: Int, item: Int) -> Int {
  steps = if item == first { 200_000 } else { 0 }
  if churn(item, steps) >= 0 and item >= first and (item - first) % 97 == 0 {
    fail BadItem { item }
  }

  item
}

fn churn_or_fail(steps: Int) -> Int {
  if steps < 0 { fail BadItem { item: steps } }
  churn(1, steps)
}

fn failing_item(f: fn() fails BadItem) -> Int? {
  f() catch bad { return bad.item }
  none
}

// ---- The order of results ----

// The item at `slow` holds its batch back, so that later batches finish first.
fn check_order(xs: [Int], slow: Int, block_size: loops.BlockSize?) {
  what = "with item {slow} of {xs.size} slow"
  texts = loops.map(xs, x => "{x} {stall(slow, x)}", block_size)
  check(texts == xs.map(x => "{x} {stall(slow, x)}"), "a map's order {what}")

  kept = xs.filter(x => stall(slow, x) % 3 == 0)
  some_items =
    loops.filter_map(xs, x => if stall(slow, x) % 3 == 0 { some(x) } else { none }, block_size)
  check(some_items == kept, "a filter_map's order {what}")

  // A loop that may fail is scheduled differently, even if it doesn't.
  checked = loops.map(xs, x => fail_from(xs.size, stall(slow, x) % xs.size), block_size)
  check(checked == xs.map(x => stall(slow, x) % xs.size), "a fallible map's order {what}")
  check(
    loops.filter(xs, x => stall(slow, x) % 3 == 0, block_size) == kept,
    "a filter's order {what}",
  )
  check(
    loops.filter_borrowed(xs, x => stall(slow, x) % 3 == 0, block_size) == kept,
    "a borrowing filter's order {what}",
  )
  check(loops.find_all(xs, x => stall(slow, x) % 3 == 0, block_size) == kept, "the indexes {what}")

  listed = loops.fold(
    xs,
    List<Int>(),
    (edit list, x) => if stall(slow, x) % 3 == 0 { list.push(x) },
    (edit list, take later) => list.append(later),
    block_size,
  )

  check(listed == kept, "a fold's order {what}")
}

fn check_a_long_input() {
  size = 20_000_000
  xs = List.filled_by(size, i => u32(i))
  check(loops.map(xs, x => x + 1) == xs.map(x => x + 1), "a long map")
  check(loops.filter(xs, x => x % 5 == 0) == xs.filter(x => x % 5 == 0), "a long filter")
  check(loops.find_where(xs, x => x >= size - 1) == size - 1, "a long search")
  total = loops.fold(xs, 0, (edit sum, x) => sum += x, (edit sum, take later) => sum += later)
  check(total == size * (size - 1) / 2, "a long fold")
}

// ---- Matches and errors ----

fn check_stops(xs: [Int], first: Int, block_size: loops.BlockSize?) {
  what = "at {first} of {xs.size}"
  found =
    loops.find_where(xs, x => failing_item(() => _ = fail_from(first, x)) is not none, block_size)
  check(found == first, "the earliest match {what}")

  errors = [
    failing_item(() => loops.check_each(xs, x => _ = fail_from(first, x), block_size)),
    failing_item(() => _ = loops.map(xs, x => "{fail_from(first, x)}", block_size)),
    failing_item(() => _ = loops.filter(xs, x => fail_from(first, x) % 2 == 0, block_size)),
    failing_item(() => _ = loops.find_where(xs, x => fail_from(first, x) > first, block_size)),
    failing_item(
      () => _ = loops.fold(
        xs,
        0,
        (edit sum, x) => sum += fail_from(first, x),
        (edit sum, take later) => sum += later,
        block_size,
      )
    ),
  ]

  check(errors.all(item => item == first), "the earliest error {what}")
}

// No scout meets the slow items after the first stop, and two threads can't time one at the second.
// plan.tests checks how many of those are handed out.
fn check_stops_among_slow_items() {
  var sparse =
    List.filled_by(1_000_000, i => if i > 300_000 and i % 100 == 0 { 100_000 } else { 0 })
  sparse[300_000] = -1
  check_stops_at_negative(sparse, 300_000)

  var dense = List.filled_by(1_000_000, i => if i >= 500_000 { 10_000 } else { 0 })
  dense[500_100] = -1
  check_stops_at_negative(dense, 500_100)
}

fn check_stops_at_negative(steps: [Int], at: Size) {
  found = loops.find_where(steps, x => x < 0 or churn(1, x) == 1 << 23)
  check(found == at, "the match at {at}")
  check(failing_item(() => _ = loops.map(steps, churn_or_fail)) == steps[at], "the error at {at}")
}

// Fails at `stop`, and ends the program on any later item.
fn never_past(stop: Int, item: Int) -> Bool {
  if item > stop { panic("one core ran an item after the stop") }
  if item == stop { fail BadItem { item } }
  false
}

fn check_one_core_ends_at(stop: Int) {
  xs = List.filled_by(300_000, i => i)
  errors = [
    failing_item(() => _ = loops.map(xs, x => never_past(stop, x))),
    failing_item(() => _ = loops.filter(xs, x => never_past(stop, x))),
    failing_item(() => _ = loops.filter_borrowed(xs, x => never_past(stop, x))),
    failing_item(() => _ =
      loops.filter_map(xs, x => if never_past(stop, x) { some(x) } else { none })),
    failing_item(() => _ = loops.find_where(xs, x => never_past(stop, x))),
    failing_item(() => _ = loops.find_where_in(Range(0, 1 << 60), n => never_past(stop, n))),
    failing_item(() => _ = loops.map_in(Range(0, 1 << 56), n => never_past(stop, n))),
    failing_item(
      () => _ =
        loops.fold(xs, 0, (edit n, x) => n += Int(never_past(stop, x)), (edit n, take m) => n += m)
    ),
  ]

  check(errors.all(item => item == stop), "the error at {stop}")

  kept = loops.filter_first(xs, stop + 1, x => {
    if x > stop { panic("one core ran an item after the last result") }
    x >= 0
  })

  check(kept == xs[..stop + 1], "the items up to {stop}")
}

// ---- Items that cost more and more ----

fn fib(n: Int) -> Int {
  if n >= 64 { panic("a call reached a number that would take hours") }

  // allow(may-not-terminate): each call has a smaller number, which is below 64.
  if n < 2 { n } else { fib(n - 1) + fib(n - 2) }
}

// How many Pythagorean triples have no side over `n`.
fn triples(n: Int) -> Int {
  var count = 0
  for c in 1..=n {
    for b in 1..c {
      for a in 1..b { count += Int(a * a + b * b == c * c) }
    }
  }

  count
}

// Other programs may be using the cores, so the call gets its best of several rounds.
fn check_within(limit: Duration, what: Str, is_right: fn() -> Bool) {
  var best = 1h
  for _ in 0..20 {
    start = Clock.monotonic()
    check(is_right(), what)
    best = min(best, Clock.monotonic() - start)
  }

  check(best < limit, "the time of {what}")
}

fn check_rising_costs() {
  endless = Range(0, Int.max_value())
  even: List<Int> = [0, 3, 6, 9, 12, 15, 18]
  check_within(2s, "a large fib", () => loops.find_where_in(endless, n => fib(n) > 5000) == 20)
  check_within(
    2s,
    "even fibs",
    () => loops.filter_first_in(endless, 7, n => fib(n) % 2 == 0) == even,
  )
  for size in [100, 1000, 1_000_000] {
    xs = List.filled_by(size, i => i)
    check_within(2s, "a large fib of {size}", () => loops.find_where(xs, n => fib(n) > 5000) == 20)
    check_within(
      2s,
      "even fibs of {size}",
      () => loops.filter_first(xs, 7, n => fib(n) % 2 == 0) == even,
    )
  }

  numbers = List.filled_by(1_000_000, i => i)
  check_within(2s, "a map of fibs that fails", () => {
    failing_item(() => _ = loops.map(numbers, n => fib(unless_in([25], n)))) == 25
  })

  check_within(20ms, "20 triples", () => loops.find_where_in(endless, n => triples(n) >= 20) == 50)
}

// ---- Ranges ----

fn count_in<E>(range: Range, f: pure fn(Int) -> Int fails E, block_size: loops.BlockSize?) -> Int
    fails E {
  loops.fold_in(
    range,
    0,
    (edit count, n) => count += Int(f(n) >= 0),
    (edit count, take later) => count += later,
    block_size,
  )
}

// Checks that each call fails with `item`.
fn check_range_fails(
  range: Range,
  item: Int,
  f: pure fn(Int) -> Int fails BadItem,
  block_size: loops.BlockSize?,
) {
  errors = [
    failing_item(() => loops.check_each_in(range, n => _ = f(n), block_size)),
    failing_item(() => _ = loops.map_in(range, f, block_size)),
    failing_item(() => _ = loops.filter_in(range, n => f(n) >= 0, block_size)),
    failing_item(() => _ = count_in(range, f, block_size)),
  ]

  check(errors.all(error => error == item), "the error at {item} in {range}")
}

// The range counts down by 3 to the smallest Int, and the number at the index `slow` is slow.
fn check_range(size: Size, slow: Int, block_size: loops.BlockSize?) {
  start = Int.min_value() + 3 * size - 1
  (range, xs) = (Range(start, Int.min_value(), -3), List.filled_by(size, i => start - 3 * i))
  check(loops.map_in(range, n => n, block_size) == xs, "a map of {range}")
  check(
    loops.filter_in(range, n => stall(slow, (start - n) / 3) % 3 == 0, block_size)
      == xs.filter(n => stall(slow, (start - n) / 3) % 3 == 0),
    "a filter of {range}",
  )

  listed = loops.fold_in(
    range,
    List<Int>(),
    (edit list, n) => list.push(n),
    (edit list, take later) => list.append(later),
    block_size,
  )

  check(listed == xs, "a fold of {range}")
  check(
    loops.all_in(range, n => xs.get((start - n) / 3) == n, block_size),
    "the numbers of {range}",
  )
  check_range_fails(range, slow, n => fail_from(slow, (start - n) / 3), block_size)

  found = loops.find_where_in(
    Range(0, Int.max_value()),
    n => failing_item(() => _ = fail_from(slow, n)) is not none,
    block_size,
  )

  check(found == slow, "the earliest match at {slow}, with no end")
}

fn check_long_ranges() {
  (lowest, highest) = (Int.min_value(), Int.max_value())
  up = loops.find_where_in(Range(lowest, highest), n => n % 1_000_000 == 0)
  down = loops.find_where_in(Range(highest, lowest, -1), n => n % 1_000_000 == 0)
  check(
    up == -9_223_372_036_854_000_000 and down == 9_223_372_036_854_000_000,
    "the longest ranges",
  )

  check_range(3_000_000, 1_234_567, none)
}

fn check_a_far_range_fails() {
  check_range_fails(
    Range(0, 1_000_000_000_000_000),
    3_000_000,
    n => if n < 3_000_000 { n } else { fail BadItem { item: n } },
    none,
  )
}

// ---- Filters with a limit ----

fn is_third(slow: Int, bad: Int, item: Int) -> Bool {
  if item == bad { fail BadItem { item } }
  (item == slow and stall(slow, item) == 1 << 23) or item % 3 == 0
}

// Every third item is kept. The one at `slow` holds its batch back, so that later batches reach the
// limit or the error first. The error is just before or just after the last result, or past the
// end.
fn check_limit(xs: [Int], limit: Size, slow: Int, block_size: loops.BlockSize?) {
  last = 3 * (limit - 1)
  expected = List.filled_by(min(limit, xs.size.ceil_div(3)), i => 3 * i)
  for bad in [last - 1, last + 1, xs.size] {
    must_fail = 0 <= bad < min(last, xs.size)
    for call in LimitCall.all {
      is_right = (first_by(call, xs, limit, x => is_third(slow, bad, x), block_size) == expected
          and not must_fail) catch error {
        must_fail and error.item == bad
      }

      check(is_right, "{call.name}'s first {limit} of {xs.size}, with an error at {bad}")
    }
  }
}

fn check_limits_of_long_inputs() {
  down = Range(Int.max_value(), Int.min_value(), -1)
  check(
    loops.filter_first_in(down, 2, n => n % 1_000_000 == 0)
      == [9_223_372_036_854_000_000, 9_223_372_036_853_000_000],
    "the first results of the longest range",
  )

  (xs, sevens) = (List.filled_by(1_000_000, i => i), List.filled_by(100_000, i => 7 * i))
  block_sizes: List<loops.BlockSize?> = [none, 1, 1000, 2_000_000]
  for size in block_sizes {
    check(loops.filter_first(xs, 100_000, x => x % 7 == 0, size) == sevens, "the first sevens")
  }

  check(
    loops.find_first(xs, Int.max_value(), x => x % 7 == 0) == xs.filter(x => x % 7 == 0),
    "a limit that isn't reached",
  )

  // bench/limits.stet times this.
  primes = loops.filter_first_in(Range(10_000_000_000, Int.max_value()), 2000, is_prime)
  check(
    primes.size == 2000
      and primes[..3] == [10_000_000_019, 10_000_000_033, 10_000_000_061]
      and primes.last() == 10_000_046_393,
    "the first primes",
  )
}

fn check_optional_results() {
  results = loops.filter_map_first([1, 2, 3, 4], 2, n => some(if_so(n % 2 == 0, n)))
  check(results == [none, some(2)], "the first optional results")
}

// ---- Folds ----

fn float_sums() -> List<List<u64>> {
  block_sizes: List<loops.BlockSize?> = [none, 100, 250_000]
  block_sizes.map(size => float_sums_in_blocks(size))
}

// The terms differ so much in size that nearly any regrouping changes the sum's last bits.
fn float_sums_in_blocks(block_size: loops.BlockSize?) -> List<u64> {
  [7, 1000, 4097, 65_537, 1_000_003].map(size => {
    terms = List.filled_by(size, i => F64(churn(2 * i, 2) - (1 << 23)) * 1.1.powi(i % 200))
    loops
      .fold(
        terms,
        0.0,
        (edit sum, x) => sum += x,
        (edit sum, take later) => sum += later,
        block_size,
      )
      .bits()
  })
}

fn check_sums_of_a_range() {
  block_sizes: List<loops.BlockSize?> = [none, 1_000_000]
  sums = block_sizes.map(size => {
    loops.fold_in(
      Range(1, 1_000_001),
      0.0,
      (edit sum, n) => sum += 1.0 / F64(n),
      (edit sum, take later) => sum += later,
      size,
    )
  })

  check(sums == [14.392726722865726, 14.392726722864989], "a range's sums of floats")
}

// Each block starts from the identity.
fn check_identities() {
  block_sizes: List<loops.BlockSize?> = [3, none]
  sums = block_sizes.map(size => {
    loops.fold_in(
      Range(0, 10),
      100,
      (edit sum, n) => sum += n,
      (edit sum, take n) => sum += n,
      size,
    )
  })

  check(sums == [445, 1045], "the sums from 100")
}

// Counts the items by their remainders, in a total that's large enough to be boxed.
fn count_into_bins(xs: [Int], identity: [Int; 256], bad: [Int] = []) -> [Int; 256] {
  loops.fold(
    xs,
    identity,
    (edit bins, x) => bins[unless_in(bad, x) % 256] += 1,
    (edit bins, take later) => for bin, count in later { bins[bin] += count },
  )
}

fn check_folds_into_bins() {
  xs = List.filled_by(1_000_000, i => i)
  bins = count_into_bins(xs, [0; 256])
  check(bins[63] == 3907 and bins[64] == 3906, "the counts in bins")

  failed = failing_item(() => _ = count_into_bins(xs, [0; 256], bad: [777_777, 900_000]))
  check(failed == 777_777, "the earliest error of a fold into bins")
  check(count_into_bins([], [7; 256]) == [7; 256], "the bins of an empty slice")
}

fn check_a_long_fold_fails() {
  xs = List.filled_by(20_000_000, i => u32(i))
  failed = failing_item(
    () => _ = loops.fold(
      xs,
      0,
      (edit sum, x) => if x is 6_000_000 | 6_000_001 { fail BadItem { item: x } } else { sum += x },
      (edit sum, take later) => sum += later,
    )
  )

  check(failed == 6_000_000, "a long fold's earliest error")
}

// ---- Memory ----

fn check_memory_of_a_far_range() {
  check_a_far_range_fails()
  check(peak_memory() < 200_000_000, "the memory for a far range")
}

// ---- The time that slow items take ----

fn check_slow_items() {
  for end in [40_000, Int.max_value()] { check_slow_numbers(end) }

  if check_slow_items_overlap(77, 12_500) { check_slow_items_are_canceled() }
  _ = check_slow_items_overlap(41_234, 300)
  _ = check_slow_items_overlap(61_234, 1)
  check_slow_scouts_overlap(131_072)
  check_slow_scouts_overlap(1_048_576)
  check_single_blocks_overlap()
}

fn time_of(f: fn() -> Int) -> Duration {
  start = Clock.monotonic()
  if f() < 0 { panic("an answer was negative") }
  Clock.monotonic() - start
}

fn slow_steps(size: Size, first: Int, gap: Int, cost: Int = 2_000_000) -> List<Int> {
  var steps = List.filled(size, 0)
  for i in first..first + 8 * gap by gap { steps[i] = cost + i }
  steps
}

fn sum_or_fail(steps: [Int], block_size: loops.BlockSize? = none) -> Int {
  loops.fold(
    steps,
    0,
    (edit sum, x) => sum += churn_or_fail(x),
    (edit sum, take n) => sum += n,
    block_size,
  )
}

fn search_in_vain(steps: [Int], block_size: loops.BlockSize? = none) -> Int {
  loops.find_where(steps, x => churn(1, x) == 1 << 30, block_size) else 0
}

// Checks that `call` runs the eight slow items in `steps` side by side.
//
// Other programs may be using the cores. So the call gets its best of many rounds, and std's map,
// which is timed in the same rounds, shows whether the cores were free. It returns whether they
// were.
fn check_overlap(what: Str, steps: [Int], call: fn() -> Int) -> Bool {
  spread = slow_steps(steps.size, 77, steps.size / 8, steps.max() else 0)
  var alone = 1h, std_map = 1h, ours = 1h
  for round in 0..30 {
    alone = min(alone, time_of(() => steps.sum(x => churn(round, x))))
    std_map = min(std_map, time_of(() => parallel.map(spread, x => churn(round, x)).sum()))
    ours = min(ours, time_of(call))
    if round >= 5 and max(ours, std_map) < alone / 2 { break }
  }

  if std_map > alone / 2 {
    Log.line("too few cores are free to tell whether slow items overlap")
    return false
  }

  check(ours < alone * 3 / 4, what)
  true
}

fn check_slow_items_overlap(first: Int, gap: Int) -> Bool {
  steps = slow_steps(100_000, first, gap)
  what = "slow items, {gap} apart"
  _ = check_overlap("a map's {what}", steps, () => loops.map(steps, x => churn(1, x)).sum())
  check_overlap("a search's {what}", steps, () => search_in_vain(steps))
}

// The last item of each eighth is slow, so it's the scouts that meet them.
fn check_slow_scouts_overlap(size: Size) {
  steps = slow_steps(size, size / 8 - 1, size / 8)
  what = "slow scouts, in {size} items"
  _ = check_overlap("a search's {what}", steps, () => search_in_vain(steps))
  _ = check_overlap("a fold's {what}", steps, () => sum_or_fail(steps) catch _ { -1 })
  _ = check_overlap("a map's {what}", steps, () => loops.map(steps, churn_or_fail)[0] catch _ {
    -1
  })
}

// With a `block_size` of 1, slow neighbors overlap where they would share a block, and get no
// lanes.
fn check_single_blocks_overlap() {
  steps = slow_steps(32_768, 0, 1, cost: 12_000_000)
  _ = check_overlap("single blocks", steps, () => loops.map(steps, x => churn(1, x), 1).sum())

  early = slow_steps(2000, 1, 1)
  _ = check_overlap("a search's single blocks", early, () => search_in_vain(early, 1))
  _ = check_overlap("a fallible fold's single blocks", early, () => sum_or_fail(early, 1) catch _ {
    -1
  })

  very_slow = slow_steps(2000, 1, 1, cost: 8_500_000)
  _ = check_overlap("a fold's single blocks", very_slow, () => {
    loops.fold(very_slow, 0, (edit sum, x) => sum += churn(1, x), (edit sum, take n) => sum += n, 1)
  })
}

// The items after the match take about 10 us each, and a batch has tens of thousands.
fn check_slow_items_are_canceled() {
  steps = List.filled_by(1_000_000, i => if i > 500_000 { 10_000 } else { Int(i == 500_000) })
  var thousand_slow = 1h, searching = 1h
  for round in 0..30 {
    // With the same seed in each round, an optimized build would do this just once.
    thousand_slow =
      min(thousand_slow, time_of(() => steps.last_items(1000).sum(x => churn(round, x))))
    searching = min(
      searching,
      time_of(() => loops.find_where(steps, x => churn(1, x) == 1 << 23 or x == 1) else -1),
    )
  }

  check(searching < thousand_slow, "the slow items after a match")
}

// Each number takes about 0.1 ms. plan.tests times this search on simulated threads.
fn check_slow_numbers(end: Int) {
  found = loops.find_where_in(Range(0, end), n => churn(n, 85_000) == 1 << 23 or n == 20_000)
  check(found == 20_000, "a slow search up to {end}")
}
