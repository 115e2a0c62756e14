// Times a data job in four parts: bulk passes, short calls, uneven work and early stops. Name the
// parts to run, as in `load bulk stops`, or none for all of them.

import loops
import /helpers/failures { BadItem }
import /helpers/work { churn, half, steps_per_ms }
import ./timing { mean_micros, print_row, print_times }

data BadLine { line: Text }

const time_per_call = 400ms

// Prints and returns the mean time of a call.
fn time(name: Str, f: fn(Int) -> Int) -> F64 {
  micros = mean_micros(time_per_call, f)
  print_times("  {name}", [micros])
  micros
}

fn numbers(size: Size) -> List<Int> { List.filled_by(size, i => churn(2 * i, 3)) }

fn parse(line: Str) -> Int { line.to_int() else fail BadLine { line } }

fn add(edit sum: F64, take later: F64) { sum += later }

fn time_numbers(size: Size) -> F64 {
  xs = numbers(size)
  absent = xs[0] + (1 << 24)
  count = size.with_commas()
  time("map {count}", n => loops.map(xs, x => churn(x + n, 2))[n % size])
    + time("filter {count}", n => loops.filter(xs, x => churn(x + n, 2) % 2 == 0).size)
    + time("filter_map {count}", n => loops.filter_map(xs, x => half(churn(x + n, 2))).size)
    + time("find_all {count}", n => loops.find_all(xs, x => churn(x + n, 2) % 2 == 0).size)
    + time("sum {count}", n => {
      loops.fold(xs, 0.0, (edit sum, x) => sum += F64(x + n).sqrt(), add).to_int_clamped(0, 1 << 60)
    })
    + time("search {count}", n => loops.find_where(xs, x => churn(x + n, 2) == absent) else 0)
    + time("map {count} at 10 ns", n => loops.map(xs, x => churn(x + n, 20))[n % size])
}

fn time_parsing(size: Size) -> F64 {
  text = numbers(size).map(x => "{x}").join("\n")
  lines = text.lines()
  time("parse {size.with_commas()}", n => loops.map(lines, parse)[n % size] catch _ { 0 })
}

fn time_formatting(size: Size) -> F64 {
  xs = numbers(size)
  time("format {size.with_commas()}", n => loops.map(xs, x => "{x + n}")[n % size].size)
}

fn time_counting(size: Size) -> F64 {
  xs = numbers(size)
  empty = List.filled(65_536, 0)
  time("count {size.with_commas()} into bins", n => {
    counts = loops.fold(
      xs,
      empty,
      (edit bins, x) => bins[x % 65_536] += 1,
      (edit bins, take later) => for bin, count in later { bins[bin] += count },
      block_size: 250_000,
    )

    counts[n]
  })
}

fn bulk() -> F64 {
  time_numbers(20_000_000)
    + time_parsing(5_000_000)
    + time_formatting(2_000_000)
    + time_counting(1_000_000)
}

fn short() -> F64 {
  [10, 1000, 30_000].sum(size => time_numbers(size) + time_parsing(size) + time_formatting(size))
}

fn time_slow_items(slow_count: Int, first: Int, gap: Int) -> F64 {
  var steps = List.filled(100_000, 1)
  for k in 0..slow_count { steps[first + k * gap] = 10 * steps_per_ms + k }
  what = "{slow_count} slow, {gap.with_commas()} apart"
  time("map, {what}", n => loops.map(steps, x => churn(n, x))[first])
    + time("fold, {what}", n => {
      loops
        .fold(steps, 0.0, (edit sum, x) => sum += F64(churn(n, x)), add)
        .to_int_clamped(0, 1 << 60)
    })
    + time("search, {what}", n => loops.find_where(steps, x => churn(n, x) == 1 << 23) else 0)
}

fn churn_or_fail(seed: Int, steps: Int) -> Int {
  if steps < 0 { fail BadItem { item: steps } }
  churn(seed, steps)
}

fn fallible_sum(steps: [Int], seed: Int) -> Int {
  total = loops.fold(steps, 0.0, (edit sum, x) => sum += F64(churn_or_fail(seed, x)), add)
  total.to_int_clamped(0, 1 << 60)
}

// The last item of each eighth is slow, so the scouts of a loop that may stop meet all of them.
fn time_slow_ends(size: Size) -> F64 {
  var steps = List.filled(size, 1)
  for k in 1..=8 { steps[k * size / 8 - 1] = 10 * steps_per_ms + k }
  what = "8 slow ends in {size.with_commas()}"
  time("fallible map, {what}", n => loops.map(steps, x => churn_or_fail(n, x))[n] catch _ { 0 })
    + time("fallible fold, {what}", n => fallible_sum(steps, n) catch _ { 0 })
    + time("search, {what}", n => loops.find_where(steps, x => churn(n, x) == 1 << 23) else 0)
}

fn uneven() -> F64 {
  [131_072, 1_048_576].sum(time_slow_ends) + [8, 32].sum(count => {
    time_slow_items(count, 777, 100_000 / count)
      + time_slow_items(count, 41_234, 300)
      + time_slow_items(count, 61_234, 1)
  })
}

data Item { id: Int, steps: Int }

fn Item.is_wanted(self, seed: Int, id: Int) -> Bool { churn(seed, @steps) == 1 << 23 or @id == id }

fn Item.checked(self, seed: Int, bad_id: Int) -> Int {
  if @id == bad_id { fail BadItem { item: @id } }
  churn(seed, @steps)
}

// One in every `gap` items after the stop takes `steps_after`.
fn time_stop(at: Int, steps_after: Int, gap: Int = 1) -> F64 {
  items = List.filled_by(1_000_000, id => Item {
    id,
    steps: if id > at and id % gap == 0 { steps_after } else { 1 },
  })

  what = "at {at.with_commas()}, then 1 in {gap} {if steps_after > 1 { "slow" } else { "cheap" }}"
  time("match {what}", n => loops.find_where(items, item => item.is_wanted(n, at)) else 0)
    + time("error {what}", n => loops.map(items, item => item.checked(n, at))[n] catch bad {
      bad.item
    })
}

fn stops() -> F64 {
  [700, 10_000, 500_000].sum(at => time_stop(at, 1) + time_stop(at, steps_per_ms))
    + time_stop(300_000, steps_per_ms, gap: 100)
}

fn main() {
  wanted = Env.args()
  print_row("Microseconds", ["loops"])
  for part in ["bulk", "short", "uneven", "stops"] {
    if not wanted.is_empty() and not wanted.any(arg => "{arg}" == part) { continue }
    total = match part {
      "bulk" => bulk()
      "short" => short()
      "uneven" => uneven()
      else => stops()
    }

    print_times("{part}, one of each call", [total])
  }
}
