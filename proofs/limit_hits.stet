// The words for the claims about a filter with a limit. A *hit* is an item on which the filter's
// function gives a result or fails. A loop that breaks goes through the hits in order, until one
// fails or it has enough.

import ./sequential { is_index }

pub type Outcome<U, E> = gave(U) | failed(E)
pub data Hit<U, E> { item: Size, outcome: Outcome<U, E> }

// Whether the hits are in order, and say just what `f` does with each item from `start` up to
// `end`.
pub spec fn are_hits<U, E>(
  hits: [Hit<U, E>],
  start: Int,
  end: Int,
  f: pure fn(Int) -> U? fails E,
) -> Bool {
  are_sorted(hits)
    and every i in start..end { does(f, i, hits.first_where(hit => hit.item == i)?.outcome) }
}

pub spec fn does<U, E>(f: pure fn(Int) -> U? fails E, i: Int, outcome: Outcome<U, E>?) -> Bool {
  match outcome {
    none => is_index(i) and f(i) returns none
    some(:gave(value)) => is_index(i) and f(i) returns some(given) and identical(given, value)
    some(:failed(error)) => is_index(i) and f(i) fails failure and identical(failure, error)
  }
}

pub spec fn are_sorted<U, E>(hits: [Hit<U, E>]) -> Bool {
  every n in 0..hits.size {
    every m in 0..n { hits[m].item < hits[n].item }
  }
}

// How many hits come before an item.
pub spec fn rank<U, E>(hits: [Hit<U, E>], item: Int) -> Int {
  opaque

  claim 0 <= result <= hits.size
  claim if are_sorted(hits) {
    every n, hit in hits { (hit.item < item) == (n < result) }
  }

  last = hits.last() else return 0
  if last.item < item { hits.size } else { rank(hits[..hits.size - 1], item) }
}

// Whether a loop that begins at the hit `first` gets to the hit `n`.
pub spec fn is_reached<U, E>(hits: [Hit<U, E>], first: Int, n: Int, limit: Int) -> Bool {
  n - first < limit and every m in first..n { hits.get(m)?.outcome is some(:gave(_)) }
}

pub proof fn rank_grows<U, E>(hits: [Hit<U, E>], earlier: Int, later: Int) {
  claim if earlier <= later { rank(hits, earlier) <= rank(hits, later) }
}

pub proof fn rank_steps<U, E>(hits: [Hit<U, E>], item: Int) {
  require are_sorted(hits)
  claim rank(hits, item + 1)
    == rank(hits, item) + Int(hits.get(rank(hits, item)) is some(hit) and hit.item == item)
}
