// The items that passed a test, as one bit each. Marking items before copying them takes no branch
// on the test's answer, and gives the exact size of the result.

// Bit `k` is set if the item at `start + k` passed.
pub type Marks { start: Size, bits: u64 }

// Tests `xs[start..end]` in order. Groups of 64 in which nothing passed are left out.
pub fn mark<T: Any, E>(
  xs: [T],
  start: Size,
  end: Size,
  test: pure fn(T) -> Bool fails E,
) -> List<Marks> fails E {
  var groups = List<Marks>()
  for first in start..end by 64 {
    var bits: u64 = 0
    for k, x in xs[first..min(first + 64, end)] { bits |= u64(test(x)) << k }
    if bits != 0 { groups.push(Marks { start: first, bits }) }
  }

  groups
}

// Returns `f` of each marked index, in order.
pub fn map_marked<U>(groups: [Marks], f: fn(Int) -> U) -> List<U> {
  var results = List<U>()
  results.reserve_exact(groups.sum(group => group.bits.count_ones()))
  for group in groups {
    var bits = group.bits
    while bits != 0 {
      decreases bits

      results.push(f(group.start + bits.trailing_zeros()))
      bits &= bits - 1
    }
  }

  results
}
