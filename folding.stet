// The fold. Each thread takes a small subtree of the blocks at a time, and groups it as tree.stet
// does the rest, so the size of those subtrees changes no result.

import bytes
import cores
import ./blocks { BlockSize, Blocks }
import ./grouping { block_total, left_size, plain_fold }
import ./plan { Plan }
import ./schedule { ThreadCount }
import ./workers { reduce }

// A thread takes eight blocks at a time if they're shorter than this, since handing one out would
// cost more than folding it. Taking more than one has a price, which is that slow neighbors share a
// thread more often.
const short_block_size = 64

// It also takes eight if they're at least this long, and folds them side by side. Otherwise each
// step of a sum waits for the last.
const long_block_size = 256

// A fold has some twenty totals on its stack, and a library's host may have little of that. So a
// total whose own bytes are more than this, such as a long array, is kept in a Box. That would make
// a sum of numbers several times as slow.
const max_unboxed_bytes = 1024

// `add` is given each item's index.
pub fn fold<A: Owned + Copy, E>(
  item_count: Size,
  identity: A,
  add: pure fn(edit A, Int) fails E,
  join: pure fn(edit A, take A),
  wanted: BlockSize?,
) -> A fails E {
  if not is_large<A>() {
    return fold_on_threads(item_count, identity, add, join, wanted)
  }

  boxed = fold_on_threads(
    item_count,
    Box.of(copy identity),
    (edit total, i) => add(edit total.value, i),
    (edit left, take right) => join(edit left.value, take right.value),
    wanted,
  )

  take boxed.value
}

// An empty optional has a type's own bytes and nothing on the heap. So the compiler can work this
// out, and leave out the other branch's stack.
inline fn is_large<A: Owned>() -> Bool {
  size = bytes.memory_size<A?>(none) else return true
  size > max_unboxed_bytes
}

fn fold_on_threads<A: Owned + Copy, E>(
  item_count: Size,
  identity: A,
  add: pure fn(edit A, Int) fails E,
  join: pure fn(edit A, take A),
  wanted: BlockSize?,
) -> A fails E {
  threads = cores.count()
  subtrees = subtrees_for(item_count, wanted, threads, can_fail: not (E is nothing))
  plan = plan_for(subtrees, wanted, threads)
  reduce(plan, k => fold_at(subtrees, wanted, k, identity, add, join), join) else copy identity
}

// Cuts the items into the subtrees that threads take. If a block size is `wanted`, each is one
// block.
pub fn subtrees_for(item_count: Size, wanted: BlockSize?, threads: Size, can_fail: Bool) -> Blocks {
  claim result.item_count == item_count
  claim if wanted is some(size) {
    result.block_size == size
  } else {
    result.block_size.is_power_of_two() and result.block_size >= blocks.default_size(item_count)
  }

  if wanted is not none { return Blocks.new(item_count, wanted) }
  block_size = blocks.default_size(item_count)
  Blocks.new(item_count, subtree_size(item_count, block_size, threads, can_fail))
}

// Threads claim a caller's blocks one at a time.
pub fn plan_for(subtrees: Blocks, wanted: BlockSize?, threads: ThreadCount) -> Plan {
  plan = Plan.over_blocks(subtrees, threads)
  if wanted is none { plan } else { Plan { ..plan, max_batch_size: 1, one_by_one: true } }
}

pub inline fn fold_at<A: Owned + Copy, E>(
  subtrees: Blocks,
  wanted: BlockSize?,
  k: Size,
  identity: A,
  add: pure fn(edit A, Int) fails E,
  join: pure fn(edit A, take A),
) -> A fails E {
  (start, end) = subtrees.bounds(k)
  block_size = wanted else blocks.default_size(subtrees.item_count)
  fold_subtree(start, end, block_size, identity, add, join)
}

// How many items each thread folds at a time. It's a block's size times a power of two.
fn subtree_size(
  item_count: Size,
  block_size: BlockSize,
  threads: Size,
  can_fail: Bool,
) -> BlockSize {
  takes_eight = block_size < short_block_size or (block_size >= long_block_size and not can_fail)
  wanted = if takes_eight { 8 * block_size } else { block_size }
  var size = block_size
  while 2 * size <= min(wanted, item_count.ceil_div(8 * threads)) {
    decreases wanted - size

    size *= 2
  }

  size
}

simd fn fold_subtree<A: Owned + Copy, E>(
  start: Size,
  end: Size,
  block_size: BlockSize,
  identity: A,
  add: pure fn(edit A, Int) fails E,
  join: pure fn(edit A, take A),
) -> A fails E {
  claim terminates
  claim if succeeds {
    plain_fold(start, end, block_size, identity, add, join) returns plain
      and identical(result, plain)
  }

  decreases end - start

  size = end - start
  if size <= block_size {
    var total = copy identity
    for i in start..end {
      invariant block_total(start, i, identity, add) returns plain and identical(total, plain)

      add(edit total, i)
    }

    return total
  }

  // Side by side, the first failure that's met needn't be the earliest.
  if E is nothing and size == 8 * block_size {
    return fold_eight_blocks(start, end, block_size, identity, add, join)
  }

  var middle = block_size
  while 2 * middle < size {
    invariant left_size(size, middle) == left_size(size, block_size)
    decreases size - middle

    middle *= 2
  }

  // allow(deep-input): a subtree has at most eight blocks, so this is at most four calls deep.
  var left = fold_subtree(start, start + middle, block_size, identity, add, join)
  join(edit left, fold_subtree(start + middle, end, block_size, identity, add, join))
  left
}

simd fn fold_eight_blocks<A: Owned + Copy, E>(
  start: Size,
  end: Size,
  block_size: BlockSize,
  identity: A,
  add: pure fn(edit A, Int) fails E,
  join: pure fn(edit A, take A),
) -> A fails E {
  require end - start == 8 * block_size
  claim if succeeds {
    plain_fold(start, end, block_size, identity, add, join) returns plain
      and identical(result, plain)
  }

  var totals = [copy identity; 8]
  for i in 0..block_size {
    invariant every j in 0..8 {
      is_total(totals[j], start + j * block_size, i, identity, add)
    }

    for k in 0..8 { add(edit totals[k], start + k * block_size + i) }
  }

  [a, b, c, d, e, f, g, h] = take totals
  left = joined(joined(a, b, join), joined(c, d, join), join)
  right = joined(joined(e, f, join), joined(g, h, join), join)
  joined(left, right, join)
}

fn joined<A>(take left: A, take right: A, join: pure fn(edit A, take A)) -> A {
  join(edit left, right)
  left
}

spec fn is_total<A: Owned + Copy, E>(
  total: A,
  start: Size,
  count: Size,
  identity: A,
  add: pure fn(edit A, Int) fails E,
) -> Bool {
  start + count <= 1 << 56
    and block_total(start, start + count, identity, add) returns plain
    and identical(total, plain)
}
