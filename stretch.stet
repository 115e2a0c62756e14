// The loops that one thread runs over items in a row. The caller's function is inlined into them,
// so being `simd` lets the compiler run it on several items at once.

pub simd fn filter_map<T: Any, U, E>(xs: [T], f: pure fn(T) -> U? fails E) -> List<U> fails E {
  // With room for every result, the compiler can often push without a branch.
  var results = List<U>()
  results.reserve_exact(xs.size)
  for x in xs {
    if take f(x) is some(value) { results.push(value) }
  }

  results
}

pub simd fn find_where<T: Any, E>(xs: [T], test: pure fn(T) -> Bool fails E) -> Int? fails E {
  xs.find_where(test)
}

pub simd fn check_each<T: Any, E>(xs: [T], check: pure fn(T) fails E) fails E {
  for x in xs { check(x) }
}
