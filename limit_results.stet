// What a filter finds in some items in a row, if it breaks once it has enough results.

part proofs/limit_results

import ./parts { Part, are_in_order }
import ./proofs/limit_hits { Hit, are_hits, are_sorted, does, is_reached, rank, rank_steps }
import ./proofs/sequential { are_kept, is_index, kept }

pub type Limit = Int where it >= 0

// An error keeps the results that came before it. Together with those of earlier items they may
// reach the limit, and then a sequential loop would never have met the error.
pub data LimitResults<U: Owned, E> { results: List<U> = [], error: E? = none }

// Calls `f` with each index from `start` up to `end`, until it fails or has given `limit` results.
pub simd fn LimitResults.of(
  start: Size,
  end: Size,
  limit: Limit,
  f: pure fn(Int) -> U? fails E,
) -> LimitResults<U, E> {
  claim result.size() <= limit
  claim if start <= end { result.has_run(f, start, end, limit) }

  var results = List<U>()
  prove are_kept(results, start, start, f)
  if limit == 0 { return LimitResults { results } }
  for i in start..end {
    invariant results.size < limit and are_kept(results, start, i, f)

    found = f(i) catch error { return LimitResults { results, error: some(error) } }
    if take found is some(value) {
      results.push(value)
      prove are_kept(results, start, i + 1, f)
      if results.size == limit { break }
    }
  }

  LimitResults { results }
}

pub fn LimitResults.is_empty(self) -> Bool { @results.is_empty() and @error is none }

// Whether a sequential loop would go no further.
pub fn LimitResults.is_final(self, limit: Limit) -> Bool {
  @results.size >= limit or @error is not none
}

// What one loop would find in all the parts' items, in order.
pub fn LimitResults.joined(
  take parts: List<Part<LimitResults<U, E>>>,
  limit: Limit,
) -> LimitResults<U, E> {
  claim result.size() <= limit and result.has_joined(parts, parts.size, limit)

  room = min(count_results(parts), limit)
  var total = LimitResults<U, E> {}
  proof joining_begins(total, parts, limit)
  for k, part in take parts {
    // No hit that a sequential loop reaches lies between two parts.
    invariant total.size() <= limit and total.has_joined(old parts, k, limit)

    if total.is_final(limit) { break }
    spec earlier = total
    total.append(take part.value, limit)
    total.results.reserve_exact(room - total.results.size)
    proof joining_goes_on(total, earlier, old parts, k, limit)
  }

  total
}

pub fn count_results<U: Owned, E>(parts: [Part<LimitResults<U, E>>]) -> Int {
  parts.sum(part => part.value.results.size)
}

// Adds what was found in the next items.
pub fn LimitResults.append(edit self, take later: LimitResults<U, E>, limit: Limit) {
  require not @is_final(limit)
  claim @is_join_of(old self, later, limit)

  later.results.truncate(limit - @results.size)
  LimitResults { results, error } = take later
  if @results.is_empty() { @results = results } else { @results.append(results) }
  if @results.size < limit { @error = error }
}

pub fn LimitResults.into_list(take self) -> List<U> fails E {
  if take @error is some(error) { fail error }
  take @results
}
