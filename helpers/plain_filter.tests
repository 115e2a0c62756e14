// The plain loop that says what a filter with a limit gives, and inputs to compare them on.

import ./failures { BadItem }

pub fn first_results<U, E>(count: Size, limit: Int, f: fn(Int) -> U? fails E) -> List<U> fails E {
  var results = List<U>()
  for i in 0..count {
    if results.size == limit { break }
    if take f(i) is some(value) { results.push(value) }
  }

  results
}

// What a filter's function does with one item.
pub type Outcome = skipped | kept | broken

pub fn result_at(outcomes: [Outcome], item: Int) -> Int? {
  match outcomes[item] {
    :skipped => none
    :kept => item
    :broken => fail BadItem { item }
  }
}
