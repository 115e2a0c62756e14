// The fold as it's documented, from the top down and with nothing shared out. This file is only
// here for the proofs that tree.stet and folding.stet agree with it.

// How much of `size` the left side of a join covers. That's the largest power of two times `unit`
// that's less than it.
pub spec fn left_size(size: Int, unit: Int) -> Int {
  require unit >= 1
  claim result >= unit, if unit < size { result < size <= 2 * result }
  decreases size - unit

  if 2 * unit < size { left_size(size, 2 * unit) } else { unit }
}

// The values, joined in their tree.
pub spec fn grouped<A: Owned + Copy>(values: [A], join: pure fn(edit A, take A)) -> A {
  require values.size > 0
  decreases values.size

  if values.size == 1 { return values[0] }
  middle = left_size(values.size, 1)
  after_joining(grouped(values[..middle], join), grouped(values[middle..], join), join)
}

// The whole fold, in blocks of `block_size` items.
pub spec fn plain_fold<T: Any, A: Owned + Copy, E>(
  xs: [T],
  block_size: Int,
  identity: A,
  add: pure fn(edit A, T) fails E,
  join: pure fn(edit A, take A),
) -> A fails E {
  require block_size >= 1
  decreases xs.size

  if xs.size <= block_size { return block_total(xs, identity, add) }
  middle = left_size(xs.size, block_size)
  left = plain_fold(xs[..middle], block_size, identity, add, join)
  after_joining(left, plain_fold(xs[middle..], block_size, identity, add, join), join)
}

pub spec fn block_total<T: Any, A: Owned + Copy, E>(
  xs: [T],
  identity: A,
  add: pure fn(edit A, T) fails E,
) -> A fails E {
  decreases xs.size

  if xs.size == 0 { return identity }
  after_adding(block_total(xs[..xs.size - 1], identity, add), xs[xs.size - 1], add)
}

// A claim can't call a function that edits its argument, so it calls these.
pub fn after_joining<A: Owned + Copy>(
  take left: A,
  take right: A,
  join: pure fn(edit A, take A),
) -> A {
  join(edit left, right)
  left
}

pub fn after_adding<T: Any, A: Owned + Copy, E>(
  take total: A,
  x: T,
  add: pure fn(edit A, T) fails E,
) -> A fails E {
  add(edit total, x)
  total
}

pub proof fn left_size_is(size: Int, left: Size) {
  require left.is_power_of_two(), left < size <= 2 * left
  claim left_size(size, 1) == left

  left_size_ignores_unit(size, 1, left)
}

// Whether the values are the folds of each `size` items in turn.
pub spec fn are_folds_of<T: Any, A: Owned + Copy, E>(
  values: [A],
  xs: [T],
  size: Int,
  block_size: Int,
  identity: A,
  add: pure fn(edit A, T) fails E,
  join: pure fn(edit A, take A),
) -> Bool {
  block_size >= 1
    and size >= 1
    and 0 <= (values.size - 1) * size < xs.size <= values.size * size
    and every k, value in values {
      plain_fold(
        xs[k * size..min(k * size + size, xs.size)],
        block_size,
        identity,
        add,
        join,
      ) returns plain and identical(value, plain)
    }
}

// Folding subtrees of any one size, and then grouping those, gives the plain fold.
pub proof fn subtrees_change_nothing<T: Any, A: Owned + Copy, E>(
  values: [A],
  xs: [T],
  size: Int,
  block_size: Int,
  identity: A,
  add: pure fn(edit A, T) fails E,
  join: pure fn(edit A, take A),
) {
  require 1 <= block_size <= size
  require size == block_size or (block_size.is_power_of_two() and size.is_power_of_two())
  require are_folds_of(values, xs, size, block_size, identity, add, join)
  claim plain_fold(xs, block_size, identity, add, join) returns plain
    and identical(grouped(values, join), plain)
  decreases values.size

  if values.size > 1 {
    middle = left_size(values.size, 1)
    if block_size < size { left_size_ignores_unit(xs.size, block_size, size) }
    left_size_scales(xs.size, values.size, size, 1)
    prove left_size(xs.size, block_size) == middle * size

    subtrees_change_nothing(
      values[..middle],
      xs[..middle * size],
      size,
      block_size,
      identity,
      add,
      join,
    )
    prove every k in 0..values.size - middle {
      identical(
        xs[middle * size..][k * size..min(k * size + size, xs.size - middle * size)],
        xs[(middle + k) * size..min((middle + k) * size + size, xs.size)],
      )
    }

    subtrees_change_nothing(
      values[middle..],
      xs[middle * size..],
      size,
      block_size,
      identity,
      add,
      join,
    )
  }
}

proof fn left_size_ignores_unit(size: Int, unit: Size, larger: Size) {
  require unit.is_power_of_two(), larger.is_power_of_two(), unit <= larger < size
  claim left_size(size, unit) == left_size(size, larger)
  decreases larger - unit

  if unit < larger { left_size_ignores_unit(size, 2 * unit, larger) }
}

proof fn left_size_scales(size: Int, count: Int, scale: Int, unit: Int) {
  require scale >= 1, unit >= 1, (count - 1) * scale < size <= count * scale
  claim left_size(size, unit * scale) == left_size(count, unit) * scale
  decreases count - unit

  if 2 * unit < count { left_size_scales(size, count, scale, 2 * unit) }
}
