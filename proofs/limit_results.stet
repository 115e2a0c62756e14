// Why the parts of a filter with a limit are joined into what one loop would find.

part of limit_results

// How many hits it has, counting an error.
pub spec fn LimitResults.size(self) -> Int { @results.size + Int(@error is not none) }

// Whether it has `f`'s results from the item `start` up to an error, the `limit` or the `end`.
//
// This is proved again for each function in test/ and bench/, which fails if it's worded in hits.
pub spec fn LimitResults.has_run(
  self,
  f: pure fn(Int) -> U? fails E,
  start: Int,
  end: Int,
  limit: Int,
) -> Bool {
  any stop in start..end + 1 {
    are_kept(@results, start, stop, f)
      and if @error is some(error) {
        stop < end and fails_with(f, stop, error)
      } else {
        stop == end or @results.size == limit
      }
  }
}

spec fn fails_with<U, E>(f: pure fn(Int) -> U? fails E, i: Int, error: E) -> Bool {
  is_index(i) and f(i) fails failure and identical(failure, error)
}

// Whether the results are those of the hits from `first` on.
spec fn are_given<U, E>(results: [U], all: [Hit<U, E>], first: Int) -> Bool {
  0 <= first <= all.size - results.size and every n in first..first + results.size {
    all[n].outcome is :gave(value) and identical(value, results[n - first])
  }
}

// Whether it has the hits from `first` up to `after`, in order. It may stop short only at an error,
// or with at least the `wanted` number of results.
pub spec fn LimitResults.is_loop_over(
  self,
  all: [Hit<U, E>],
  first: Int,
  after: Int,
  wanted: Int,
) -> Bool {
  next = first + @results.size
  are_given(@results, all, first)
    and first + @size() <= after <= all.size
    and if @error is some(error) {
      all[next].outcome is :failed(failure) and identical(failure, error)
    } else {
      next == after or @results.size >= wanted
    }
}

// The same, for whichever hits `f` has from the item `start` up to `end`.
pub spec fn LimitResults.is_loop_of(
  self,
  f: pure fn(Int) -> U? fails E,
  start: Int,
  end: Int,
  wanted: Int,
) -> Bool {
  every all: List<Hit<U, E>> {
    if start <= end and are_hits(all, start, end, f) {
      @is_loop_over(all, rank(all, start), rank(all, end), wanted)
    }
  }
}

pub spec fn LimitResults.is_join_of(
  self,
  earlier: LimitResults<U, E>,
  later: LimitResults<U, E>,
  limit: Int,
) -> Bool {
  known = earlier.results.size
  @results.size == min(known + later.results.size, limit)
    and (if @results.size < limit { identical(@error, later.error) } else { @error is none })
    and every k, value in @results {
      if k < known {
        identical(value, earlier.results[k])
      } else {
        identical(value, later.results[k - known])
      }
    }
}

pub spec fn are_apart<P>(parts: [Part<P>]) -> Bool {
  every j in 0..parts.size {
    every i in 0..j { parts[i].batch.end <= parts[j].batch.start }
  }
}

// Whether a part has its batch's hits, as far as any before the hit `last` are concerned.
pub spec fn is_right<U: Owned, E>(
  part: Part<LimitResults<U, E>>,
  all: [Hit<U, E>],
  last: Int,
) -> Bool {
  first = rank(all, part.batch.start)
  part.value.is_loop_over(all, first, rank(all, part.batch.end), last - first)
}

// Whether the parts are right, and have each hit from `first` up to `after` that a loop reaches.
pub spec fn cover<U: Owned, E>(
  parts: [Part<LimitResults<U, E>>],
  all: [Hit<U, E>],
  first: Int,
  after: Int,
  limit: Int,
) -> Bool {
  are_sorted(all)
    and are_apart(parts)
    and 0 <= first <= after <= all.size
    and (every part in parts {
      first <= rank(all, part.batch.start)
        and rank(all, part.batch.end) <= after
        and part.batch.start <= part.batch.end
        and is_right(part, all, first + limit)
    })
    and every n in first..after {
      if is_reached(all, first, n, limit) {
        any part in parts { part.batch.has(all[n].item) }
      }
    }
}

// The first hit of the part `k`, or `after` if there are no more parts.
spec fn rank_of<U: Owned, E>(
  parts: [Part<LimitResults<U, E>>],
  k: Int,
  all: [Hit<U, E>],
  after: Int,
) -> Int {
  if parts.get(k) is some(part) { rank(all, part.batch.start) } else { after }
}

// Whether it's what one loop finds up to the part `k`, for any hits that the parts cover.
pub spec fn LimitResults.has_joined(
  self,
  parts: [Part<LimitResults<U, E>>],
  k: Int,
  limit: Int,
) -> Bool {
  every all: List<Hit<U, E>> {
    every first: Size {
      every after: Size {
        if cover(parts, all, first, after, limit) {
          @is_loop_over(all, first, rank_of(parts, k, all, after), limit)
        }
      }
    }
  }
}

// Whether these are the results of all the hits from the item `start` up to `end`.
spec fn are_results<U, E>(
  results: [U],
  f: pure fn(Int) -> U? fails E,
  start: Int,
  end: Int,
) -> Bool {
  every all: List<Hit<U, E>> {
    if are_hits(all, start, end, f) {
      rank(all, start) + results.size == rank(all, end)
        and are_given(results, all, rank(all, start))
    }
  }
}

proof fn ranks_grow<U, E>(start: Int, end: Int) {
  claim every all: List<Hit<U, E>> {
    if start <= end { rank(all, start) <= rank(all, end) }
  }
}

// An item is either the next hit, or no hit at all.
proof fn one_more_item<U, E>(f: pure fn(Int) -> U? fails E, start: Int, i: Int, end: Int) {
  require start <= i < end
  claim every all: List<Hit<U, E>> {
    if are_hits(all, start, i + 1, f) or are_hits(all, start, end, f) {
      are_hits(all, start, i, f) and rank(all, i + 1) <= rank(all, end) and is_next(all, f, i)
    }
  } by {
    rank_steps(all, i)
  }
}

spec fn is_next<U, E>(all: [Hit<U, E>], f: pure fn(Int) -> U? fails E, i: Int) -> Bool {
  n = rank(all, i)
  if rank(all, i + 1) == n + 1 {
    does(f, i, all[n].outcome)
  } else {
    rank(all, i + 1) == n and does(f, i, none)
  }
}

proof fn kept_items_are_hits<U, E>(
  results: [U],
  f: pure fn(Int) -> U? fails E,
  start: Int,
  end: Int,
) {
  require start <= end, are_kept(results, start, end, f)
  claim are_results(results, f, start, end)
  decreases end - start

  if start < end {
    sequential.kept_joins(start, end - 1, end, f)
    kept_items_are_hits(results[..kept(start, end - 1, f).size], f, start, end - 1)
    one_more_item(f, start, end - 1, end)
  }
}

proof fn run_is_a_loop<U: Owned, E>(
  found: LimitResults<U, E>,
  f: pure fn(Int) -> U? fails E,
  start: Int,
  end: Int,
  limit: Int,
) {
  require found.has_run(f, start, end, limit)
  claim found.is_loop_of(f, start, end, limit)

  prove every stop in start..end + 1 {
    if are_kept(found.results, start, stop, f)
        and (if found.error is some(error) {
          stop < end and fails_with(f, stop, error)
        } else {
          stop == end or found.results.size == limit
        }) {
      found.is_loop_of(f, start, end, limit)
    }
  } by {
    kept_items_are_hits(found.results, f, start, stop)
    ranks_grow<U, E>(stop, end)
  }
}

// No hit that's reached lies between two parts.
proof fn gaps_are_empty<U: Owned, E>(
  total: LimitResults<U, E>,
  parts: [Part<LimitResults<U, E>>],
  k: Int,
  all: [Hit<U, E>],
  first: Int,
  after: Int,
  limit: Int,
) {
  require 0 <= k <= parts.size, cover(parts, all, first, after, limit)

  spec gap = if k == 0 { first } else { rank(all, parts[k - 1].batch.end) }

  require total.is_loop_over(all, first, gap, limit)

  claim total.is_loop_over(all, first, rank_of(parts, k, all, after), limit)

  prove if gap < rank_of(parts, k, all, after) {
    every part in parts { not part.batch.has(all[gap].item) }
  }
}

proof fn next_part_follows<U: Owned, E>(
  total: LimitResults<U, E>,
  earlier: LimitResults<U, E>,
  parts: [Part<LimitResults<U, E>>],
  k: Int,
  all: [Hit<U, E>],
  first: Int,
  after: Int,
  limit: Int,
) {
  require 0 <= k < parts.size, cover(parts, all, first, after, limit)
  require earlier.is_loop_over(all, first, rank_of(parts, k, all, after), limit)
  require earlier.results.size < limit,
    earlier.error is none,
    total.is_join_of(earlier, parts[k].value, limit)
  claim total.is_loop_over(all, first, rank_of(parts, k + 1, all, after), limit)

  gaps_are_empty(total, parts, k + 1, all, first, after, limit)
}

proof fn joining_begins<U: Owned, E>(
  total: LimitResults<U, E>,
  parts: [Part<LimitResults<U, E>>],
  limit: Int,
) {
  require total.size() == 0
  claim total.has_joined(parts, 0, limit)
}

proof fn joining_goes_on<U: Owned, E>(
  total: LimitResults<U, E>,
  earlier: LimitResults<U, E>,
  parts: [Part<LimitResults<U, E>>],
  k: Int,
  limit: Int,
) {
  require 0 <= k < parts.size, earlier.has_joined(parts, k, limit)
  require earlier.results.size < limit,
    earlier.error is none,
    total.is_join_of(earlier, parts[k].value, limit)
  claim total.has_joined(parts, k + 1, limit)

  prove every all: List<Hit<U, E>> {
    every first: Size {
      every after: Size {
        if cover(parts, all, first, after, limit) {
          total.is_loop_over(all, first, rank_of(parts, k + 1, all, after), limit)
        }
      }
    }
  } by {
    next_part_follows(total, earlier, parts, k, all, first, after, limit)
  }
}

// Whether the parts have no gaps, and each is a loop over its own items.
pub spec fn are_blocks<U: Owned, E>(
  parts: [Part<LimitResults<U, E>>],
  f: pure fn(Int) -> U? fails E,
  start: Int,
  end: Int,
  limit: Int,
) -> Bool {
  are_in_order(parts, start, end) and every part in parts {
    part.batch.start <= part.batch.end and was_run(part, f, limit)
  }
}

spec fn was_run<U: Owned, E>(
  part: Part<LimitResults<U, E>>,
  f: pure fn(Int) -> U? fails E,
  limit: Int,
) -> Bool {
  opaque

  part.value.has_run(f, part.batch.start, part.batch.end, limit)
}

proof fn parts_have_each_item<P>(parts: [Part<P>], start: Int, end: Int) {
  require are_in_order(parts, start, end),
    every part in parts { part.batch.start <= part.batch.end }
  claim start <= end and every part in parts { start <= part.batch.start and part.batch.end <= end }
  claim are_apart(parts)
  claim every item in start..end {
    any part in parts { part.batch.has(item) }
  }

  decreases parts.size

  if parts.last() is some(last) {
    parts_have_each_item(parts[..parts.size - 1], start, last.batch.start)
  }
}

proof fn blocks_cover<U: Owned, E>(
  parts: [Part<LimitResults<U, E>>],
  f: pure fn(Int) -> U? fails E,
  start: Int,
  end: Int,
  limit: Int,
) {
  require are_blocks(parts, f, start, end, limit)
  claim every all: List<Hit<U, E>> {
    if are_hits(all, start, end, f) { cover(parts, all, rank(all, start), rank(all, end), limit) }
  } by {
    parts_have_each_item(parts, start, end)

    prove every part in parts {
      part.value.is_loop_of(f, part.batch.start, part.batch.end, limit)
    } by {
      run_is_a_loop(part.value, f, part.batch.start, part.batch.end, limit)
    }
  }
}

pub proof fn blocks_make_one_loop<U: Owned, E>(
  total: LimitResults<U, E>,
  parts: [Part<LimitResults<U, E>>],
  f: pure fn(Int) -> U? fails E,
  start: Int,
  end: Int,
  limit: Int,
) {
  require are_blocks(parts, f, start, end, limit), total.has_joined(parts, parts.size, limit)
  claim total.is_loop_of(f, start, end, limit)

  blocks_cover(parts, f, start, end, limit)
}
