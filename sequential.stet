// What a sequential loop does, for the claims that say that the parallel ones do the same.

// Whether `check` succeeds on each index from `start` up to `end`.
pub spec fn all_pass<E>(start: Int, end: Int, check: pure fn(Int) fails E) -> Bool {
  every i in start..end { passes(i, check) }
}

// A check that can't fail is named apart, since the prover can't tell that such a call succeeds.
pub spec fn passes<E>(i: Int, check: pure fn(Int) fails E) -> Bool {
  is_index(i) and (E is nothing or check(i) succeeds)
}

pub spec fn fails_at<E>(i: Int, check: pure fn(Int) fails E, reason: E) -> Bool {
  is_index(i) and check(i) fails failure and identical(failure, reason)
}

// Whether `reason` is the failure of the earliest of those indexes on which `check` fails.
pub spec fn is_first_failure<E>(
  start: Int,
  end: Int,
  check: pure fn(Int) fails E,
  reason: E,
) -> Bool {
  any i in start..end { fails_at(i, check, reason) and all_pass(start, i, check) }
}

// A claim's numbers have no limit, but those that it passes to code must.
pub spec fn is_index(i: Int) -> Bool { 0 <= i < 1 << 56 }

// The indexes from `start` up to `end` that pass `test`, in order.
pub spec fn passing<E>(start: Int, end: Int, test: pure fn(Int) -> Bool fails E) -> [Int] {
  range_list(start, end).filter(i => is_index(i) and test(i) returns true)
}

// Whether the results are `f` of each of the indexes, in order.
pub spec fn is_map_of<U>(results: [U], indexes: [Int], f: pure fn(Int) -> U) -> Bool {
  results.size == indexes.size
    and every k, index in indexes { 0 <= index <= 1 << 57 and identical(results[k], f(index)) }
}

pub proof fn passing_joins<E>(
  start: Int,
  middle: Int,
  end: Int,
  test: pure fn(Int) -> Bool fails E,
) {
  require start <= middle <= end
  claim passing(start, end, test) == passing(start, middle, test) + passing(middle, end, test)
}

// The results of `f` that aren't none, for the indexes from `start` up to `end`, in order.
pub spec fn kept<U, E>(start: Size, end: Size, f: pure fn(Int) -> U? fails E) -> [U] fails E {
  decreases end

  if end <= start { return [] }
  before = kept(start, end - 1, f)
  if applied(end - 1, f) is some(value) { before + [value] } else { before }
}

// A spec function can only call a function that may panic by way of ordinary code.
pub fn applied<U, E>(i: Int, f: pure fn(Int) -> U fails E) -> U fails E { f(i) }
