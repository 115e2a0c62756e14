// Parallel loops that report just what a sequential loop would.
//
// Each call cuts its slice into blocks, which idle threads claim from the front. A match or a
// failure cancels the later blocks, while the earlier ones finish. The calls whose names end in
// `_in` take a range of numbers in place of a slice, and never list them. Those with `first` in
// their names are filters that stop as a search does, once they have `limit` results.
//
// Careful: a loop that may stop hands out up to 4,096 items at a time, and those that were already
// handed out still run. So a function may be called on many items after the one that stops the
// loop, up to about half as far again as the work that's finished. What it returns or fails with
// there is dropped, but a panic isn't.

pub module

import parallel
import ./blocks
import ./checking
import ./folding
import ./limit_loop
import ./limit_results
import ./listing
import ./mapping
import ./marks { map_marked, mark }
import ./plan { Plan }
import ./ranges
import ./stretch

// By default, the blocks grow with the slice, and are claimed in batches. If a call is given a
// `block_size`, its threads claim just that many items at a time, for up to a microsecond a claim.
// Pass 1 if very slow items may be next to each other. It changes no result but a fold's.
pub type BlockSize = blocks.BlockSize

// The numbers `start`, `start + step` and so on, stopping short of `end`, as in `Range(0, n)` or
// `Range(10, 0, -3)`. It's empty if `start` is at or past `end`, in the step's direction.
//
// Careful: a function may get the range's numbers past the stop, where its own arithmetic could
// overflow and panic.
pub type Range = ranges.Range

// A map, a fold or a filter with no limit takes up to 2^56 numbers, as many as a slice can have.
pub type ListableRange = Range where it.count() <= ranges.max_size

// Any Int but 0.
pub type Step = ranges.Step

// The most results that a filter gives, which is any Int from 0 up.
pub type Limit = limit_results.Limit

// A match ends a search just as a failure does, so whichever comes first is reported.
type Found<U> { value: U }

// Returns `f(x)` for each item, in order, or fails with `f`'s earliest failure.
pub fn map<T: Any, U: Owned, E>(
  xs: [T],
  f: pure fn(T) -> U fails E,
  block_size: BlockSize? = none,
) -> List<U> fails E uses parallel.AgendaSlots, tasks {
  plan = Plan.new(xs.size, block_size)
  if not (E is nothing) or plan.one_by_one {
    return listing.concat(plan, (start, end) => xs[start..end].map(f))
  }

  mapping.map(plan, i => f(xs[i]))
}

// Returns the results of `f` that aren't none, in order, or fails with its earliest failure.
pub fn filter_map<T: Any, U: Owned, E>(
  xs: [T],
  f: pure fn(T) -> U? fails E,
  block_size: BlockSize? = none,
) -> List<U> fails E uses parallel.AgendaSlots, tasks {
  listing.concat(Plan.new(xs.size, block_size), (start, end) => {
    items = xs[start..end]
    stretch.filter_map(items.size, k => f(items[k]))
  })
}

// Returns copies of the items that pass `keep`, in order, or fails with its earliest failure.
pub fn filter<T: Owned + Copy, E>(
  xs: [T],
  keep: pure fn(T) -> Bool fails E,
  block_size: BlockSize? = none,
) -> List<T> fails E uses parallel.AgendaSlots, tasks {
  listing.concat(Plan.new(xs.size, block_size), (start, end) => {
    items = xs[start..end]
    stretch.select(items.size, k => keep(items[k]), k => copy items[k])
  })
}

// Like `filter`, for items that borrow, such as Strs. Threads can't hand those over, so they only
// run the tests, and the caller's thread makes the copies.
pub fn filter_borrowed<T: Copy, E>(
  xs: [T],
  keep: pure fn(T) -> Bool fails E,
  block_size: BlockSize? = none,
) -> List<T> fails E uses parallel.AgendaSlots, tasks {
  marks = listing.concat(Plan.new(xs.size, block_size), (start, end) => mark(xs, start, end, keep))
  map_marked(marks, index => copy xs[index])
}

// Returns the indexes of all the items that pass `test`, in order, or fails with its earliest
// failure.
pub fn find_all<T: Any, E>(
  xs: [T],
  test: pure fn(T) -> Bool fails E,
  block_size: BlockSize? = none,
) -> List<Int> fails E uses parallel.AgendaSlots, tasks {
  plan = Plan.new(xs.size, block_size)
  listing.concat(
    plan,
    (start, end) => stretch.select(end - start, k => test(xs[start + k]), k => start + k),
  )
}

// Returns the first `limit` results of `f` that aren't none, or all if there are fewer. It fails
// only if `f` fails before it has that many.
pub fn filter_map_first<T: Any, U: Owned, E>(
  xs: [T],
  limit: Limit,
  f: pure fn(T) -> U? fails E,
  block_size: BlockSize? = none,
) -> List<U> fails E uses parallel.AgendaSlots, tasks {
  // As a range, the slice is cut up by the part that's been reached, and not by its length.
  filter_map_first_in(Range(0, xs.size), limit, i => f(xs[i]), block_size)
}

// Returns copies of the first `limit` items that pass `keep`. It fails only if `keep` fails before
// it has that many.
pub fn filter_first<T: Owned + Copy, E>(
  xs: [T],
  limit: Limit,
  keep: pure fn(T) -> Bool fails E,
  block_size: BlockSize? = none,
) -> List<T> fails E uses parallel.AgendaSlots, tasks {
  filter_map_first(xs, limit, x => if keep(x) { some(copy x) } else { none }, block_size)
}

// Like `filter_first`, for items that borrow, such as Strs. The caller's thread makes the copies.
pub fn filter_borrowed_first<T: Copy, E>(
  xs: [T],
  limit: Limit,
  keep: pure fn(T) -> Bool fails E,
  block_size: BlockSize? = none,
) -> List<T> fails E uses parallel.AgendaSlots, tasks {
  find_first(xs, limit, keep, block_size).map(index => copy xs[index])
}

// Returns the indexes of the first `limit` items that pass `test`. It fails only if `test` fails
// before it has that many.
pub fn find_first<T: Any, E>(
  xs: [T],
  limit: Limit,
  test: pure fn(T) -> Bool fails E,
  block_size: BlockSize? = none,
) -> List<Int> fails E uses parallel.AgendaSlots, tasks {
  filter_first_in(Range(0, xs.size), limit, i => test(xs[i]), block_size)
}

// Folds the items into one value. Each block starts from a copy of `identity` and calls `add` on
// its items in order, and `join(edit left, take right)` merges neighbors in a binary tree. It fails
// with `add`'s earliest failure.
//
// The grouping depends only on `xs.size` and `block_size`, so the result is the same on any number
// of threads, even for floats. It's also a sequential loop's result if the grouping doesn't matter
// and joining `identity` changes nothing. `join` needn't be commutative.
//
// With a `block_size`, each block has that many items, apart from a shorter last one. Pass a large
// one if the total is large. If it's at least `xs.size`, this is a plain loop with no `join`.
//
// Careful: here, unlike in the other calls, `block_size` can change the result. That includes a
// failure, since `add` sees only its own block's total.
pub fn fold<T: Any, A: Owned + Copy, E>(
  xs: [T],
  identity: A,
  add: pure fn(edit A, T) fails E,
  join: pure fn(edit A, take A),
  block_size: BlockSize? = none,
) -> A fails E uses parallel.AgendaSlots, tasks {
  folding.fold(xs.size, identity, (edit total, i) => add(edit total, xs[i]), join, block_size)
}

// Calls `check` on each item, or fails with its earliest failure.
pub fn check_each<T: Any, E>(xs: [T], check: pure fn(T) fails E, block_size: BlockSize? = none)
    fails E uses parallel.AgendaSlots, tasks {
  checking.check_each(Plan.without_results(xs.size, block_size), i => check(xs[i]))
}

// Returns the index of the earliest item that passes `test`. It fails only if `test` fails on an
// item before that.
pub fn find_where<T: Any, E>(
  xs: [T],
  test: pure fn(T) -> Bool fails E,
  block_size: BlockSize? = none,
) -> Int? fails E uses parallel.AgendaSlots, tasks {
  checking.check_each(Plan.without_results(xs.size, block_size), i => if test(xs[i]) {
    fail Found { value: i }
  }) catch Found(found) {
    return found.value
  }

  none
}

// Returns what `f` returns for the earliest item for which that isn't none. It fails only if `f`
// fails on an item before that.
pub fn find_map<T: Any, U: Owned, E>(
  xs: [T],
  f: pure fn(T) -> U? fails E,
  block_size: BlockSize? = none,
) -> U? fails E uses parallel.AgendaSlots, tasks {
  check_each(
    xs,
    x => if f(x) is some(value) { fail Found { value } },
    block_size,
  ) catch Found(found) {
    return found.value
  }

  none
}

// Whether some item passes `test`. It stops at the earliest that does.
pub fn any<T: Any, E>(
  xs: [T],
  test: pure fn(T) -> Bool fails E,
  block_size: BlockSize? = none,
) -> Bool fails E uses parallel.AgendaSlots, tasks {
  find_where(xs, test, block_size) is not none
}

// Whether every item passes `test`. It stops at the earliest that doesn't.
pub fn all<T: Any, E>(
  xs: [T],
  test: pure fn(T) -> Bool fails E,
  block_size: BlockSize? = none,
) -> Bool fails E uses parallel.AgendaSlots, tasks {
  not any(xs, x => not test(x), block_size)
}

// Returns `f(n)` for each of the range's numbers, in order, or fails with `f`'s earliest failure.
pub fn map_in<U: Owned, E>(
  range: ListableRange,
  f: pure fn(Int) -> U fails E,
  block_size: BlockSize? = none,
) -> List<U> fails E uses parallel.AgendaSlots, tasks {
  // This list grows as the results are made, since a failure may come long before the end.
  if not (E is nothing) or block_size is not none {
    return filter_map_in(range, n => some(f(n)), block_size)
  }

  mapping.map(Plan.new(Int(range.count())), i => f(range.at(i)))
}

// Returns the results of `f` that aren't none, in the range's order, or fails with its earliest
// failure.
pub fn filter_map_in<U: Owned, E>(
  range: ListableRange,
  f: pure fn(Int) -> U? fails E,
  block_size: BlockSize? = none,
) -> List<U> fails E uses parallel.AgendaSlots, tasks {
  plan = Plan.new(Int(range.count()), block_size, may_have_far_end: true)
  listing.concat(plan, (start, end) => stretch.filter_map(end - start, k => f(range.at(start + k))))
}

// Returns the numbers that pass `keep`, in the range's order, or fails with its earliest failure.
pub fn filter_in<E>(
  range: ListableRange,
  keep: pure fn(Int) -> Bool fails E,
  block_size: BlockSize? = none,
) -> List<Int> fails E uses parallel.AgendaSlots, tasks {
  listing.concat(Plan.new(Int(range.count()), block_size, may_have_far_end: true), (start, end) => {
    stretch.select(end - start, k => keep(range.at(start + k)), k => range.at(start + k))
  })
}

// Returns the first `limit` results of `filter_map_in`, for a range of any length. It fails only if
// `f` fails before it has that many.
pub fn filter_map_first_in<U: Owned, E>(
  range: Range,
  limit: Limit,
  f: pure fn(Int) -> U? fails E,
  block_size: BlockSize? = none,
) -> List<U> fails E uses parallel.AgendaSlots, tasks {
  limit_loop.filter_map_range(range, limit, f, block_size)
}

// Returns the first `limit` numbers that pass `keep`, for a range of any length. It fails only if
// `keep` fails before it has that many.
pub fn filter_first_in<E>(
  range: Range,
  limit: Limit,
  keep: pure fn(Int) -> Bool fails E,
  block_size: BlockSize? = none,
) -> List<Int> fails E uses parallel.AgendaSlots, tasks {
  filter_map_first_in(range, limit, n => if keep(n) { some(n) } else { none }, block_size)
}

// Folds the range's numbers into one value, grouped just as `fold` would group a list of them.
pub fn fold_in<A: Owned + Copy, E>(
  range: ListableRange,
  identity: A,
  add: pure fn(edit A, Int) fails E,
  join: pure fn(edit A, take A),
  block_size: BlockSize? = none,
) -> A fails E uses parallel.AgendaSlots, tasks {
  size = Int(range.count())
  folding.fold(size, identity, (edit total, i) => add(edit total, range.at(i)), join, block_size)
}

// Calls `check` on each of the range's numbers, or fails with its earliest failure.
pub fn check_each_in<E>(range: Range, check: pure fn(Int) fails E, block_size: BlockSize? = none)
    fails E uses parallel.AgendaSlots, tasks {
  checking.check_range(range, check, block_size)
}

// Returns the earliest number that passes `test`, which is the highest if the range counts down. It
// fails only if `test` fails on a number before that.
pub fn find_where_in<E>(
  range: Range,
  test: pure fn(Int) -> Bool fails E,
  block_size: BlockSize? = none,
) -> Int? fails E uses parallel.AgendaSlots, tasks {
  find_map_in(range, n => if test(n) { some(n) } else { none }, block_size)
}

// Returns what `f` returns for the earliest number for which that isn't none. It fails only if `f`
// fails on a number before that.
pub fn find_map_in<U: Owned, E>(
  range: Range,
  f: pure fn(Int) -> U? fails E,
  block_size: BlockSize? = none,
) -> U? fails E uses parallel.AgendaSlots, tasks {
  check_each_in(
    range,
    n => if f(n) is some(value) { fail Found { value } },
    block_size,
  ) catch Found(found) {
    return found.value
  }

  none
}

// Whether some number passes `test`. It stops at the earliest that does.
pub fn any_in<E>(
  range: Range,
  test: pure fn(Int) -> Bool fails E,
  block_size: BlockSize? = none,
) -> Bool fails E uses parallel.AgendaSlots, tasks {
  find_where_in(range, test, block_size) is not none
}

// Whether every number passes `test`. It stops at the earliest that doesn't.
pub fn all_in<E>(
  range: Range,
  test: pure fn(Int) -> Bool fails E,
  block_size: BlockSize? = none,
) -> Bool fails E uses parallel.AgendaSlots, tasks {
  not any_in(range, n => not test(n), block_size)
}
