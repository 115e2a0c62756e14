// What a sequential loop does, for the claims that say that the parallel ones do the same.

// Whether `check` succeeds on each item from `start` up to `end`.
pub spec fn all_pass<T: Any, E>(
  xs: [T],
  start: Int,
  end: Int,
  check: pure fn(Int, T) fails E,
) -> Bool {
  every i in start..end { passes(xs, i, check) }
}

// A check that can't fail is named apart, since the prover can't tell that such a call succeeds.
pub spec fn passes<T: Any, E>(xs: [T], i: Int, check: pure fn(Int, T) fails E) -> Bool {
  0 <= i < xs.size and (E is nothing or check(i, xs[i]) succeeds)
}

pub spec fn fails_at<T: Any, E>(
  xs: [T],
  i: Int,
  check: pure fn(Int, T) fails E,
  reason: E,
) -> Bool {
  0 <= i < xs.size and check(i, xs[i]) fails failure and identical(failure, reason)
}

// Whether `reason` is the failure of the earliest of those items on which `check` fails.
pub spec fn is_first_failure<T: Any, E>(
  xs: [T],
  start: Int,
  end: Int,
  check: pure fn(Int, T) fails E,
  reason: E,
) -> Bool {
  any i in start..end {
    fails_at(xs, i, check, reason) and all_pass(xs, start, i, check)
  }
}
