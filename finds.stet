// What a filter finds in some items in a row, if it breaks once it has enough results.

pub type Limit = Int where it >= 0

// An error keeps the results that came before it. Together with those of earlier items they may
// reach the limit, and then a sequential loop would never have met the error.
pub data Finds<U: Owned, E> { results: List<U> = [], error: E? = none }

// Calls `f` with each index from `start` up to `end`, until it fails or has given `limit` results.
pub simd fn Finds.of(
  start: Size,
  end: Size,
  limit: Limit,
  f: pure fn(Int) -> U? fails E,
) -> Finds<U, E> {
  var results = List<U>()
  if limit == 0 { return Finds { results } }
  for i in start..end {
    found = f(i) catch error { return Finds { results, error: some(error) } }
    if take found is some(value) {
      results.push(value)
      if results.size == limit { break }
    }
  }

  Finds { results }
}

pub fn Finds.is_empty(self) -> Bool { @results.is_empty() and @error is none }

// Whether a sequential loop would go no further.
pub fn Finds.is_final(self, limit: Limit) -> Bool { @results.size >= limit or @error is not none }

// What one loop would find in all the pieces' items, in order.
pub fn Finds.joined(take pieces: List<Finds<U, E>>, limit: Limit) -> Finds<U, E> {
  room = min(pieces.sum(piece => piece.results.size), limit)
  var all = Finds<U, E> {}
  for piece in take pieces {
    if all.is_final(limit) { break }
    all.append(piece, limit)
    all.results.reserve_exact(room - all.results.size)
  }

  all
}

// Adds what was found in the next items.
pub fn Finds.append(edit self, take later: Finds<U, E>, limit: Limit) {
  require not @is_final(limit)

  later.results.truncate(limit - @results.size)
  Finds { results, error } = take later
  if @results.is_empty() { @results = results } else { @results.append(results) }
  if @results.size < limit { @error = error }
}

pub fn Finds.into_list(take self) -> List<U> fails E {
  if take @error is some(error) { fail error }
  take @results
}
