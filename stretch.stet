// The loops that one thread runs over items in a row. The caller's function is inlined into them,
// so being `simd` lets the compiler run it on several items at once.

import ./sequential { all_pass, is_first_failure }

// A list of results begins with room for no more than this many.
const max_first_room = 4096

pub simd fn map<T: Any, U, E>(xs: [T], f: pure fn(T) -> U fails E) -> List<U> fails E { xs.map(f) }

// Nothing is allocated until there's a result.
pub simd fn filter_map<T: Any, U, E>(xs: [T], f: pure fn(T) -> U? fails E) -> List<U> fails E {
  for k, x in xs {
    if take f(x) is some(first) { return filter_map_after(first, xs[k + 1..], f) }
  }

  []
}

// Only in a function of its own does this loop push without a branch, where `f` allows that.
simd fn filter_map_after<T: Any, U, E>(
  take first: U,
  rest: [T],
  f: pure fn(T) -> U? fails E,
) -> List<U> fails E {
  var results = List<U>()
  results.reserve_exact(min(1 + rest.size, max_first_room))
  results.push(first)
  for x in rest {
    if take f(x) is some(value) { results.push(value) }
  }

  results
}

// Returns `f(k)` for each `xs[k]` that passes `test`. Testing a group of items first, and then
// listing those that passed, takes no branch on the test's answer.
pub simd fn select<T: Any, U, E>(
  xs: [T],
  test: pure fn(T) -> Bool fails E,
  f: fn(Int) -> U,
) -> List<U> fails E {
  var results = List<U>()
  var passed = [u8(0); 256]
  for first in 0..xs.size by 256 {
    group = xs[first..min(first + 256, xs.size)]
    var flags = [u8(0); 256], count = 0
    for k, x in group { flags[k] = u8(test(x)) }

    // This lists eight items at a time. The product gathers their flags into its top byte.
    for at in 0..group.size by 8 {
      bits = Int((flags.load_le64(at) *% 0x0102_0408_1020_4080) >> 56)
      passed.store_le64(count, set_bits[bits] + u64(at) * 0x0101_0101_0101_0101)
      count += bits.count_ones()
    }

    // The first results suggest how many there will be.
    if results.is_empty() {
      expected = count * (xs.size - first).ceil_div(256)
      results.reserve_exact(min(expected + expected / 4, max_first_room))
    }

    for k in passed[..count] { results.push(f(first + k)) }
  }

  results
}

// For each byte, the positions of its set bits in order, as the low bytes of a word.
const set_bits = List.filled_by(256, positions_in)

fn positions_in(bits: Int) -> u64 {
  var positions: u64 = 0
  for k in reverse 0..8 {
    if ((bits >> k) & 1) == 1 { positions = (positions << 8) | u64(k) }
  }

  positions
}

// Calls `check` with the index and the value of each item from `start` up to `end`.
pub simd fn check_each<T: Any, E>(xs: [T], start: Size, end: Size, check: pure fn(Int, T) fails E)
    fails E {
  require end <= xs.size
  claim if succeeds { all_pass(xs, start, end, check) }
  claim if fails reason { is_first_failure(xs, start, end, check, reason) }

  for i in start..end { check(i, xs[i]) }
}
