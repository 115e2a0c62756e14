// The fold as it's documented, from the top down and with nothing shared out. This file is only
// here for the proofs that tree.stet and folding.stet agree with it.

// How much of `size` the left side of a join covers. That's the largest power of two times `unit`
// that's less than it.
pub spec fn left_size(size: Int, unit: Int) -> Int {
  require unit >= 1
  claim result >= unit, if unit < size { result < size <= 2 * result }
  decreases size - unit

  if 2 * unit < size { left_size(size, 2 * unit) } else { unit }
}

// The values, joined in their tree.
pub spec fn grouped<A: Owned + Copy>(values: [A], join: pure fn(edit A, take A)) -> A {
  require values.size > 0
  decreases values.size

  if values.size == 1 { return values[0] }
  middle = left_size(values.size, 1)
  after_joining(grouped(values[..middle], join), grouped(values[middle..], join), join)
}

// A claim can't call a function that edits its argument, so it calls these.
pub fn after_joining<A: Owned + Copy>(
  take left: A,
  take right: A,
  join: pure fn(edit A, take A),
) -> A {
  join(edit left, right)
  left
}

pub proof fn left_size_is(size: Int, unit: Size, left: Size) {
  require unit.is_power_of_two(), left.is_power_of_two(), unit <= left < size <= 2 * left
  claim left_size(size, unit) == left
  decreases left - unit

  if unit < left {
    prove 2 * unit <= left and (2 * unit).is_power_of_two()
    left_size_is(size, 2 * unit, left)
  }
}
