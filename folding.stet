// The fold. Each thread takes a small subtree of the blocks at a time, and groups it as tree.stet
// does the rest, so the size of those subtrees changes no result.

import bytes
import cores
import parallel
import ./blocks { BlockSize, Blocks }
import ./parts { Part }
import ./plan { Plan }
import ./proofs/grouping { block_total, left_size, plain_fold }
import ./rows { Row, Rows }
import ./schedule { Batch, ThreadCount }
import ./tree { Tree }
import ./workers { run_jobs }

// A thread takes eight blocks at a time if they're shorter than this, since handing one out would
// cost more than folding it. Taking more than one has a price, which is that slow neighbors share a
// thread more often.
const short_block_size = 64

// It also takes eight if they're at least this long, and folds them side by side. Otherwise each
// step of a sum waits for the last.
const long_block_size = 256

// A fold has some twenty totals on its stack, and a library's host may have little of that. So a
// total whose own bytes are more than this, such as a long array, is kept in a Box. That would make
// a sum of numbers several times as slow.
const max_unboxed_bytes = 1024

// `add` is given each item's index.
pub fn fold<A: Owned + Copy, E>(
  item_count: Size,
  identity: A,
  add: pure fn(edit A, Int) fails E,
  join: pure fn(edit A, take A),
  wanted: BlockSize?,
) -> A fails E {
  if not is_large<A>() {
    return fold_on_threads(item_count, identity, add, join, wanted)
  }

  boxed = fold_on_threads(
    item_count,
    Box.of(copy identity),
    (edit total, i) => add(edit total.value, i),
    (edit left, take right) => join(edit left.value, take right.value),
    wanted,
  )

  take boxed.value
}

// An empty optional has a type's own bytes and nothing on the heap. So the compiler can work this
// out, and leave out the other branch's stack.
inline fn is_large<A: Owned>() -> Bool {
  size = bytes.memory_size<A?>(none) else return true
  size > max_unboxed_bytes
}

fn fold_on_threads<A: Owned + Copy, E>(
  item_count: Size,
  identity: A,
  add: pure fn(edit A, Int) fails E,
  join: pure fn(edit A, take A),
  wanted: BlockSize?,
) -> A fails E {
  threads = cores.count()
  subtrees = subtrees_for(item_count, wanted, threads, can_fail: not (E is nothing))
  plan = plan_for(subtrees, wanted, threads)
  reduce(plan, k => fold_at(subtrees, wanted, k, identity, add, join), join) else copy identity
}

// Cuts the items into the subtrees that threads take. If a block size is `wanted`, each is one
// block.
pub fn subtrees_for(item_count: Size, wanted: BlockSize?, threads: Size, can_fail: Bool) -> Blocks {
  claim result.item_count == item_count
  claim if wanted is some(size) {
    result.block_size == size
  } else {
    result.block_size.is_power_of_two() and result.block_size >= blocks.default_size(item_count)
  }

  if wanted is not none { return Blocks.new(item_count, wanted) }
  block_size = blocks.default_size(item_count)
  Blocks.new(item_count, subtree_size(item_count, block_size, threads, can_fail))
}

// Threads claim a caller's blocks one at a time.
pub fn plan_for(subtrees: Blocks, wanted: BlockSize?, threads: ThreadCount) -> Plan {
  plan = Plan.over_blocks(subtrees, threads)
  if wanted is none { plan } else { Plan { ..plan, max_batch_size: 1, one_by_one: true } }
}

// Joins the value that `visit` makes for each item, in the items' tree. It returns none if there
// are no items.
fn reduce<A: Owned + Copy, E>(
  plan: Plan,
  visit: pure fn(Size) -> A fails E,
  join: pure fn(edit A, take A),
) -> A? fails E {
  can_fail = not (E is nothing)
  if plan.only_batch(can_fail) is some(batch) {
    return reduce_batch(batch, visit, join).into_root(join)
  }

  source = Rows<Tree<A>, E>.new(plan.schedule<E>(can_fail))
  finished = run_jobs(source, plan.threads, (take job) => do_fold_job(job, visit, join))
  join_row(finished.close(), join).into_root(join)
}

pub inline fn do_fold_job<A: Owned + Copy, E>(
  take job: rows.Job<Tree<A>>,
  visit: pure fn(Size) -> A fails E,
  join: pure fn(edit A, take A),
) -> rows.Report<Tree<A>, E> {
  match take job {
    :run(batch) => {
      value = reduce_batch(batch, visit, join) catch reason { return :stopped(batch, reason) }
      :ran(Part { batch, value })
    }
    :join(row) => {
      batch = Batch { start: row.start, end: row.end, role: :alone }
      :joined(Part { batch, value: join_row(row, join) })
    }
  }
}

pub fn join_row<A: Owned + Copy>(take row: Row<Tree<A>>, join: pure fn(edit A, take A)) -> Tree<A> {
  claim every all: List<A> {
    if is_row_of(row, all, join) {
      result.covers(row.start, row.end) and result.is_made_of(all, join)
    }
  }

  var tree = Tree<A>.new()
  spec whole = row
  for k, part in take row.parts {
    invariant every all: List<A> {
      if is_row_of(whole, all, join) {
        tree.covers(whole.start, if k == 0 { whole.start } else { whole.parts[k - 1].batch.end })
          and tree.is_made_of(all, join)
      }
    }

    tree.append(take part.value, join)
  }

  tree
}

// Whether the part has the tree of its own batch, if the items have these values.
pub spec fn is_part_of<A: Owned + Copy>(
  part: Part<Tree<A>>,
  all: [A],
  join: pure fn(edit A, take A),
) -> Bool {
  part.value.covers(part.batch.start, part.batch.end) and part.value.is_made_of(all, join)
}

pub spec fn is_row_of<A: Owned + Copy>(
  row: Row<Tree<A>>,
  all: [A],
  join: pure fn(edit A, take A),
) -> Bool {
  row.is_valid() and every part in row.parts { is_part_of(part, all, join) }
}

pub fn reduce_batch<A: Owned + Copy, E>(
  batch: Batch,
  visit: pure fn(Size) -> A fails E,
  join: pure fn(edit A, take A),
) -> Tree<A> fails E {
  claim if succeeds and batch.start <= batch.end { result.covers(batch.start, batch.end) }
  claim every all: List<A> {
    if succeeds and makes(visit, all, batch) { result.is_made_of(all, join) }
  }

  var tree = Tree<A>.new()
  if batch.role is not :shared {
    for item in batch.start..batch.end {
      invariant every all: List<A> {
        if makes(visit, all, batch) { tree.is_made_of(all, join) }
      }

      tree.push(item, visit(item), join)
    }

    return tree
  }

  var values = List<A?>.filled_by(batch.end - batch.start, _ => none)
  parallel.each_index(values.size, k => values[k] = some(visit(batch.start + k)))
  spec made = values
  prove every k in 0..made.size {
    visit(batch.start + k) returns value and identical(made[k], some(value))
  }

  for k, value in take values {
    invariant tree.covers(batch.start, batch.start + k)

    tree.push(batch.start + k, take value else panic("a parallel loop skipped an item"), join)
  }

  tree
}

// Whether `visit` makes these values for the batch's items.
pub spec fn makes<A: Owned + Copy, E>(
  visit: pure fn(Size) -> A fails E,
  all: [A],
  batch: Batch,
) -> Bool {
  every item in batch.start..batch.end {
    visit(item) returns value and identical(all.get(item), some(value))
  }
}

pub inline fn fold_at<A: Owned + Copy, E>(
  subtrees: Blocks,
  wanted: BlockSize?,
  k: Size,
  identity: A,
  add: pure fn(edit A, Int) fails E,
  join: pure fn(edit A, take A),
) -> A fails E {
  (start, end) = subtrees.bounds(k)
  block_size = wanted else blocks.default_size(subtrees.item_count)
  fold_subtree(start, end, block_size, identity, add, join)
}

// How many items each thread folds at a time. It's a block's size times a power of two.
fn subtree_size(
  item_count: Size,
  block_size: BlockSize,
  threads: Size,
  can_fail: Bool,
) -> BlockSize {
  takes_eight = block_size < short_block_size or (block_size >= long_block_size and not can_fail)
  wanted = if takes_eight { 8 * block_size } else { block_size }
  var size = block_size
  while 2 * size <= min(wanted, item_count.ceil_div(8 * threads)) {
    decreases wanted - size

    size *= 2
  }

  size
}

simd fn fold_subtree<A: Owned + Copy, E>(
  start: Size,
  end: Size,
  block_size: BlockSize,
  identity: A,
  add: pure fn(edit A, Int) fails E,
  join: pure fn(edit A, take A),
) -> A fails E {
  claim terminates
  claim if succeeds {
    plain_fold(start, end, block_size, identity, add, join) returns plain
      and identical(result, plain)
  }

  decreases end - start

  size = end - start
  if size <= block_size {
    var total = copy identity
    for i in start..end {
      invariant block_total(start, i, identity, add) returns plain and identical(total, plain)

      add(edit total, i)
    }

    return total
  }

  // Side by side, the first failure that's met needn't be the earliest.
  if E is nothing and size == 8 * block_size {
    return fold_eight_blocks(start, end, block_size, identity, add, join)
  }

  var middle = block_size
  while 2 * middle < size {
    invariant left_size(size, middle) == left_size(size, block_size)
    decreases size - middle

    middle *= 2
  }

  // allow(deep-input): a subtree has at most eight blocks, so this is at most four calls deep.
  var left = fold_subtree(start, start + middle, block_size, identity, add, join)
  join(edit left, fold_subtree(start + middle, end, block_size, identity, add, join))
  left
}

simd fn fold_eight_blocks<A: Owned + Copy, E>(
  start: Size,
  end: Size,
  block_size: BlockSize,
  identity: A,
  add: pure fn(edit A, Int) fails E,
  join: pure fn(edit A, take A),
) -> A fails E {
  require end - start == 8 * block_size
  claim if succeeds {
    plain_fold(start, end, block_size, identity, add, join) returns plain
      and identical(result, plain)
  }

  var totals = [copy identity; 8]
  for i in 0..block_size {
    invariant every j in 0..8 {
      is_total(totals[j], start + j * block_size, i, identity, add)
    }

    for k in 0..8 { add(edit totals[k], start + k * block_size + i) }
  }

  [a, b, c, d, e, f, g, h] = take totals
  left = joined(joined(a, b, join), joined(c, d, join), join)
  right = joined(joined(e, f, join), joined(g, h, join), join)
  joined(left, right, join)
}

fn joined<A>(take left: A, take right: A, join: pure fn(edit A, take A)) -> A {
  join(edit left, right)
  left
}

spec fn is_total<A: Owned + Copy, E>(
  total: A,
  start: Size,
  count: Size,
  identity: A,
  add: pure fn(edit A, Int) fails E,
) -> Bool {
  start + count <= 1 << 56
    and block_total(start, start + count, identity, add) returns plain
    and identical(total, plain)
}
