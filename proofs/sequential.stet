// What a sequential loop does, for the claims that say that the parallel ones do the same.

// Whether `check` succeeds on each index from `start` up to `end`.
pub spec fn all_pass<E>(start: Int, end: Int, check: pure fn(Int) fails E) -> Bool {
  every i in start..end { passes(i, check) }
}

// A check that can't fail is named apart, since the prover can't tell that such a call succeeds.
pub spec fn passes<E>(i: Int, check: pure fn(Int) fails E) -> Bool {
  is_index(i) and (E is nothing or check(i) succeeds)
}

pub spec fn fails_at<E>(i: Int, check: pure fn(Int) fails E, reason: E) -> Bool {
  is_index(i) and check(i) fails failure and identical(failure, reason)
}

// Whether `reason` is the failure of the earliest of those indexes on which `check` fails.
pub spec fn is_first_failure<E>(
  start: Int,
  end: Int,
  check: pure fn(Int) fails E,
  reason: E,
) -> Bool {
  any i in start..end { fails_at(i, check, reason) and all_pass(start, i, check) }
}

// A claim's numbers have no limit, but those that it passes to code must.
pub spec fn is_index(i: Int) -> Bool { 0 <= i < 1 << 56 }

// The indexes from `start` up to `end` that pass `test`, in order.
pub spec fn passing<E>(start: Int, end: Int, test: pure fn(Int) -> Bool fails E) -> [Int] {
  range_list(start, end).filter(i => is_index(i) and test(i) returns true)
}

// Whether the results are `f` of each of the indexes, in order.
pub spec fn is_map_of<U>(results: [U], indexes: [Int], f: pure fn(Int) -> U) -> Bool {
  results.size == indexes.size
    and every k, index in indexes { 0 <= index <= 1 << 57 and identical(results[k], f(index)) }
}

pub proof fn passing_joins<E>(
  start: Int,
  middle: Int,
  end: Int,
  test: pure fn(Int) -> Bool fails E,
) {
  require start <= middle <= end
  claim passing(start, end, test) == passing(start, middle, test) + passing(middle, end, test)
}

// The indexes from `start` up to `end` for which `f` isn't none, in order.
pub spec fn kept<U, E>(start: Int, end: Int, f: pure fn(Int) -> U? fails E) -> [Int] {
  range_list(start, end).filter(i => is_index(i) and f(i) returns some(_))
}

pub proof fn kept_joins<U, E>(start: Int, middle: Int, end: Int, f: pure fn(Int) -> U? fails E) {
  require start <= middle <= end
  claim kept(start, end, f) == kept(start, middle, f) + kept(middle, end, f)
}

// Whether `f` succeeds on all of those indexes, and these are its results that aren't none.
pub spec fn are_kept<U, E>(
  results: [U],
  start: Int,
  end: Int,
  f: pure fn(Int) -> U? fails E,
) -> Bool {
  results.size == kept(start, end, f).size
    and (every i in start..end { is_index(i) and (E is nothing or f(i) succeeds) })
    and every k, i in kept(start, end, f) {
      is_index(i) and f(i) returns some(value) and identical(results[k], value)
    }
}
