// The failure that tests and benchmarks stop a loop with.

pub data BadItem { item: Int }

pub fn unless_in(bad: [Int], item: Int) -> Int {
  if bad.has(item) { fail BadItem { item } }
  item
}

pub fn unless_negative(item: Int) -> Int {
  if item < 0 { fail BadItem { item } }
  item
}

// How a call ended, as a value that can be compared with another call's.
pub type Ending<T> = returned(T) | failed_at(Int)

pub fn ending<T>(f: fn() -> T fails BadItem) -> Ending<T> {
  Ending<T>.returned(f()) catch bad { :failed_at(bad.item) }
}
