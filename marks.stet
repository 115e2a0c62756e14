// The items that passed a test, as one bit each. Marking items before copying them takes no branch
// on the test's answer, and gives the exact size of the result.

// Bit `k` is set if the item at `start + k` passed.
pub type Marks { start: Size, bits: u64 }

// Tests `xs[start..end]` in order. Groups of 64 in which nothing passed are left out.
pub simd fn mark<T: Any, E>(
  xs: [T],
  start: Size,
  end: Size,
  test: pure fn(T) -> Bool fails E,
) -> List<Marks> fails E {
  var groups = List<Marks>()
  groups.reserve_exact((end - start).ceil_div(64))
  for first in start..end by 64 {
    var bits: u64 = 0
    if end - first >= 64 {
      // Only a loop of a fixed length is vectorized.
      group = xs[first..][..64]
      for k in 0..64 {
        bits |= if test(group[k]) { u64(1) << k } else { 0 }
      }
    } else {
      for k, x in xs[first..end] { bits |= u64(test(x)) << k }
    }

    if bits != 0 { groups.push(Marks { start: first, bits }) }
  }

  groups
}

// Returns `f` of each marked index, in order.
pub simd fn map_marked<U>(groups: [Marks], f: fn(Int) -> U) -> List<U> {
  var results = List<U>()
  results.reserve_exact(groups.sum(group => group.bits.count_ones()))
  for group in groups {
    var bits = group.bits
    while bits != 0 {
      decreases bits

      results.push(f(group.start + bits.trailing_zeros()))
      bits &= bits - 1
    }
  }

  results
}
