// The items that passed a test, as one bit each. Marking items before copying them takes no branch
// on the test's answer, and gives the exact size of the result.

part proofs/marks

import ./proofs/sequential { is_map_of }

// A list of groups begins with room for no more than this many, however many items there are.
const max_first_room = 256

// Bit `k` is set if the item at `start + k` passed.
pub type Marks { start: Size, bits: u64 }

spec fn set_in(bits: u64, start: Int) -> [Int] {
  range_list(start, start + 64).filter(i => start <= i < start + 64 and has_bit(bits, i - start))
}

// The indexes that are marked, in the order of their groups.
pub spec fn marked(groups: [Marks]) -> [Int] {
  groups.flat_map(group => set_in(group.bits, group.start))
}

// Tests `xs[start..end]` in order. Groups of 64 in which nothing passed are left out.
pub simd fn mark<T: Any, E>(
  xs: [T],
  start: Size,
  end: Size,
  test: pure fn(T) -> Bool fails E,
) -> List<Marks> fails E {
  claim if succeeds and start <= end { marked(result) == passing(xs, start, end, test) }

  var groups = List<Marks>()
  groups.reserve_exact(min((end - start).ceil_div(64), max_first_room))
  for first in start..end by 64 {
    invariant marked(groups) == passing(xs, start, min(first, end), test)

    var bits: u64 = 0
    if end - first >= 64 {
      // Only a loop of a fixed length is vectorized.
      group = xs[first..][..64]
      for k in 0..64 {
        invariant has_marks(bits, xs, first, k, test)

        bits |= if test(group[k]) { u64(1) << k } else { 0 }
      }
    } else {
      for k, x in xs[first..end] { bits |= u64(test(x)) << k }
    }

    proof marks_are_passing(bits, xs, first, min(64, end - first), test)
    proof passing_joins(xs, start, first, min(first + 64, end), test)
    prove if bits == 0 { set_in(bits, first).is_empty() }
    if bits != 0 { groups.push(Marks { start: first, bits }) }
    prove marked(groups) == passing(xs, start, min(first + 64, end), test)
  }

  groups
}

// Returns `f` of each marked index, in order.
pub simd fn map_marked<U>(groups: [Marks], f: pure fn(Int) -> U) -> List<U> {
  claim is_map_of(result, marked(groups), f)

  var results = List<U>()
  results.reserve_exact(groups.sum(group => group.bits.count_ones()))
  spec var done: [Int] = []
  for k, group in groups {
    invariant done == marked(groups[..k]) and is_map_of(results, done, f)

    var bits = group.bits
    while bits != 0 {
      invariant done + set_in(bits, group.start) == marked(groups[..k + 1])
      invariant is_map_of(results, done, f)
      decreases bits

      proof lowest_bit_comes_first(bits, group.start)
      spec done = done + [group.start + bits.trailing_zeros()]
      results.push(f(group.start + bits.trailing_zeros()))
      bits &= bits - 1
    }
  }

  results
}
