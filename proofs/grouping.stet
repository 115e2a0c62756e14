// The fold as it's documented, from the top down and with nothing shared out. This file is only
// here for the proofs that tree.stet and folding.stet agree with it.

// How much of `size` the left side of a join covers. That's the largest power of two times `unit`
// that's less than it.
pub spec fn left_size(size: Int, unit: Int) -> Int {
  require unit >= 1
  claim result >= unit, if unit < size { result < size <= 2 * result }
  decreases size - unit

  if 2 * unit < size { left_size(size, 2 * unit) } else { unit }
}

// The values, joined in their tree.
pub spec fn grouped<A: Owned + Copy>(values: [A], join: pure fn(edit A, take A)) -> A {
  require values.size > 0
  decreases values.size

  if values.size == 1 { return values[0] }
  middle = left_size(values.size, 1)
  after_joining(grouped(values[..middle], join), grouped(values[middle..], join), join)
}

// The whole fold of the items from `start` up to `end`, in blocks of `block_size`. `add` is given
// each one's index.
pub spec fn plain_fold<A: Owned + Copy, E>(
  start: Size,
  end: Size,
  block_size: Int,
  identity: A,
  add: pure fn(edit A, Int) fails E,
  join: pure fn(edit A, take A),
) -> A fails E {
  require block_size >= 1
  decreases end - start

  if end - start <= block_size { return block_total(start, end, identity, add) }
  middle = start + left_size(end - start, block_size)
  left = plain_fold(start, middle, block_size, identity, add, join)
  after_joining(left, plain_fold(middle, end, block_size, identity, add, join), join)
}

pub spec fn block_total<A: Owned + Copy, E>(
  start: Size,
  end: Size,
  identity: A,
  add: pure fn(edit A, Int) fails E,
) -> A fails E {
  decreases end

  if end <= start { return identity }
  after_adding(block_total(start, end - 1, identity, add), end - 1, add)
}

// A claim can't call a function that edits its argument, so it calls these.
pub fn after_joining<A: Owned + Copy>(
  take left: A,
  take right: A,
  join: pure fn(edit A, take A),
) -> A {
  join(edit left, right)
  left
}

pub fn after_adding<A: Owned + Copy, E>(
  take total: A,
  index: Int,
  add: pure fn(edit A, Int) fails E,
) -> A fails E {
  add(edit total, index)
  total
}

pub proof fn left_size_is(size: Int, left: Size) {
  require left.is_power_of_two(), left < size <= 2 * left
  claim left_size(size, 1) == left

  left_size_ignores_unit(size, 1, left)
}

// Whether the values are the folds of each `size` items in turn.
pub spec fn are_folds_of<A: Owned + Copy, E>(
  values: [A],
  start: Size,
  end: Size,
  size: Int,
  block_size: Int,
  identity: A,
  add: pure fn(edit A, Int) fails E,
  join: pure fn(edit A, take A),
) -> Bool {
  block_size >= 1
    and size >= 1
    and 0 <= (values.size - 1) * size < end - start <= values.size * size
    and every k, value in values {
      plain_fold(
        start + k * size,
        min(start + k * size + size, end),
        block_size,
        identity,
        add,
        join,
      ) returns plain and identical(value, plain)
    }
}

// Folding subtrees of any one size, and then grouping those, gives the plain fold.
pub proof fn subtrees_change_nothing<A: Owned + Copy, E>(
  values: [A],
  start: Size,
  end: Size,
  size: Int,
  block_size: Int,
  identity: A,
  add: pure fn(edit A, Int) fails E,
  join: pure fn(edit A, take A),
) {
  require 1 <= block_size <= size
  require size == block_size or (block_size.is_power_of_two() and size.is_power_of_two())
  require are_folds_of(values, start, end, size, block_size, identity, add, join)
  claim plain_fold(start, end, block_size, identity, add, join) returns plain
    and identical(grouped(values, join), plain)
  decreases values.size

  if values.size > 1 {
    middle = left_size(values.size, 1)
    if block_size < size { left_size_ignores_unit(end - start, block_size, size) }
    left_size_scales(end - start, values.size, size, 1)

    subtrees_change_nothing(
      values[..middle],
      start,
      start + middle * size,
      size,
      block_size,
      identity,
      add,
      join,
    )

    subtrees_change_nothing(
      values[middle..],
      start + middle * size,
      end,
      size,
      block_size,
      identity,
      add,
      join,
    )
  }
}

proof fn left_size_ignores_unit(size: Int, unit: Size, larger: Size) {
  require unit.is_power_of_two(), larger.is_power_of_two(), unit <= larger < size
  claim left_size(size, unit) == left_size(size, larger)
  decreases larger - unit

  if unit < larger { left_size_ignores_unit(size, 2 * unit, larger) }
}

proof fn left_size_scales(size: Int, count: Int, scale: Int, unit: Int) {
  require scale >= 1, unit >= 1, (count - 1) * scale < size <= count * scale
  claim left_size(size, unit * scale) == left_size(count, unit) * scale
  decreases count - unit

  if 2 * unit < count { left_size_scales(size, count, scale, 2 * unit) }
}
