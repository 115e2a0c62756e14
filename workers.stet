// Runs a schedule's batches on threads.

part proofs/workers

import cores
import parallel
import ./agenda { Agenda, Job, Report }
import ./blocks { BlockSize, Blocks }
import ./horizon { horizon_at }
import ./lanes
import ./parts { Part }
import ./results { Pieces, Results, flat, flat_joins }
import ./rows { Row, Rows }
import ./schedule { Batch, BatchSize, Pace, Schedule, ThreadCount, max_items_per_job }
import ./tree { Tree }

// Handing out a batch costs about a microsecond, which this many cheap items hide.
const min_long_batch_size = 32 * 1024

// The results of longer batches would fall out of the cache before they were gathered.
const blocks_per_batch = 64

// With many more blocks than this, std's loop would hand out several at a time.
const max_blocks_per_batch = 512

// A longer range gets no longer batches. Their size also sets how many parts wait to be added, and
// how far a slow scout keeps the steps short.
const max_range_batch_size = 64 * 1024

// How one loop is cut up, and how many threads share it.
pub data Plan {
  item_count: Size,
  threads: ThreadCount,
  block_size: BlockSize,
  max_batch_size: BatchSize,
  // The most that a loop which may stop hands out at a time, unless it goes one by one.
  max_job_size: BatchSize = max_items_per_job,
  one_by_one: Bool = false,
  is_range: Bool = false,
}

type Ending<E> { batch: Batch, reason: E? }

pub fn Plan.new(item_count: Size, block_size: BlockSize? = none, is_range: Bool = false) -> Plan {
  claim result.item_count == item_count and result.one_by_one == (block_size is not none)
  claim if block_size is some(wanted) and item_count > 0 {
    result.max_batch_size == min(wanted, item_count)
  }

  threads = cores.count()
  if block_size is some(wanted) {
    size = min(wanted, max(item_count, 1))
    return Plan {
      item_count,
      threads,
      block_size: size,
      max_batch_size: size,
      one_by_one: true,
      is_range,
    }
  }

  batch_size = max(blocks_per_batch * blocks.default_size(item_count), min_long_batch_size)
  Plan {
    item_count,
    threads,
    block_size: blocks.shared_size(item_count, threads),
    max_batch_size: if is_range { min(batch_size, max_range_batch_size) } else { batch_size },
    is_range,
  }
}

// The plan for a search or a check. It has no lists to keep in the cache, so its batches are
// longer. That takes fewer scouts, and leaves more of the items to lanes.
pub fn Plan.without_results(
  item_count: Size,
  block_size: BlockSize? = none,
  is_range: Bool = false,
) -> Plan {
  var plan = Plan.new(item_count, block_size, is_range)
  if not plan.one_by_one {
    plan.max_batch_size = max(plan.max_batch_size, lanes.max_size)
  }

  plan
}

// The plan for a loop whose items are the given blocks of another's.
pub fn Plan.over_blocks(blocks: Blocks, threads: ThreadCount) -> Plan {
  // A fold has no lists to keep in the cache, so its batches are longer.
  wanted = 4 * min_long_batch_size / blocks.block_size
  Plan {
    item_count: blocks.count(),
    threads,
    block_size: 1,
    max_batch_size: wanted.clamp(blocks_per_batch, max_blocks_per_batch),
    max_job_size: max(max_items_per_job / blocks.block_size, 1),
  }
}

// A shorter range is cut up as a slice is, which takes fewer jobs. Its steps are short anyway.
fn Plan.is_open_ended(self) -> Bool { @is_range and @item_count > lanes.max_size }

fn Plan.pace(self, can_fail: Bool) -> Pace {
  if @one_by_one { :one_by_one } else if can_fail { :may_stop } else { :to_the_end }
}

pub fn Plan.schedule<E>(self, can_fail: Bool) -> Schedule<E> {
  claim result.item_count == @item_count and result.max_batch_size == @max_batch_size
  claim (result.pace is :one_by_one) == @one_by_one

  Schedule.new(
    @item_count,
    @threads,
    @pace(can_fail),
    @max_batch_size,
    @max_job_size,
    @is_open_ended(),
  )
}

// The whole loop as one batch, if it has no use for a schedule.
pub fn Plan.only_batch(self, can_fail: Bool) -> Batch? {
  claim if result is some(batch) {
    batch.start == 0 and batch.end == @item_count and (@threads == 1 or not @one_by_one)
  }

  // Nothing in a shared batch can be canceled, so a loop that may stop is never just one of those.
  claim if can_fail and result is some(batch) { batch.role is :alone and @threads == 1 }

  is_one_batch = @pace(can_fail) is :to_the_end and not @is_long()
  if not is_one_batch and @threads > 1 { return none }
  Batch { start: 0, end: @item_count, role: if @threads > 1 { :shared } else { :alone } }
}

// Whether it's worth dealing the items from `start` into lanes, in case slow ones are side by side.
pub fn Plan.suits_lanes(self, start: Size = 0) -> Bool {
  length = if @is_open_ended() { horizon_at(start) } else { @item_count }
  not @one_by_one and @threads > 1 and @block_size > 1 and length <= lanes.max_size
}

// Whether it takes more than one batch.
pub fn Plan.is_long(self) -> Bool { @item_count > @max_batch_size }

// Calls `run` with batches that cover the items, or fails as the earliest call that fails does.
pub fn Plan.each<E>(self, run: pure fn(Batch) fails E) fails E {
  can_fail = not (E is nothing)
  if @only_batch(can_fail) is some(batch) { return run(batch) }

  // With no more batches under way than threads, one is only claimed when a thread is idle.
  finished = parallel.work_through(
    @schedule<E>(can_fail),
    at_once: @threads,
    next: (edit state) => state.next_batch(),
    run: (take batch) => {
      batch.mark_time()
      run(batch) catch reason { return Ending { batch, reason: some(reason) } }
      Ending<E> { batch, reason: none }
    },
    finish: (edit state, take report) => state.finish(report.batch, take report.reason),
  )

  finished.fail_if_stopped()
}

// A short batch gets short blocks, since it may be short because its items are slow. One that was
// only cut to `max_job_size` doesn't.
pub fn Plan.blocks_of(self, batch: Batch) -> Blocks {
  size = batch.end - batch.start
  most = if size == @max_job_size { size } else { size / (4 * @threads) }
  usual = if @is_open_ended() {
    blocks.shared_size(horizon_at(batch.start), @threads)
  } else {
    @block_size
  }

  block_size = if batch.role is :shared { min(usual, most) } else { size }
  Blocks.new(size, max(block_size, 1))
}

// Builds a total from the part that `run` makes of each batch. `add` is given a few parts at a
// time, in the order of the input. It fails as the earliest batch that fails does.
fn Plan.gather<P: Owned, A: Owned, E>(
  self,
  take empty: A,
  run: pure fn(Batch) -> P fails E,
  add: pure fn(edit A, take List<Part<P>>),
) -> A fails E {
  can_fail = not (E is nothing)
  if @only_batch(can_fail) is some(batch) {
    return added(empty, [Part { batch, value: run(batch) }], add)
  }

  finished = parallel.work_through(
    Agenda<P, A, E>.new(@schedule<E>(can_fail), empty),
    at_once: @threads,
    next: (edit state) => state.next_job(),
    run: (take job) => {
      if job is :run(batch) { batch.mark_time() }
      do_job(job, run, add)
    },
    finish: (edit state, take report) => state.finish_job(report),
  )

  (total, rest) = finished.close()
  added(total, rest, add)
}

pub inline fn do_job<P: Owned, A: Owned, E>(
  take job: Job<P, A>,
  run: pure fn(Batch) -> P fails E,
  add: pure fn(edit A, take List<Part<P>>),
) -> Report<P, A, E> {
  match take job {
    :run(batch) => Report<P, A, E>.ran(Part { batch, value: run(batch) }) catch reason {
      :stopped(batch, reason)
    }
    :add(total, parts) => :added(added(total, parts, add))
  }
}

fn added<P, A>(
  take total: A,
  take parts: List<Part<P>>,
  add: pure fn(edit A, take List<Part<P>>),
) -> A {
  add(edit total, parts)
  total
}

// Joins the lists that `visit` makes for bounds that cover the items, in order. It may make up to
// one result for each item.
pub fn Plan.concat<U: Owned, E>(self, visit: pure fn(Size, Size) -> List<U> fails E) -> List<U>
    fails E {
  @gather(
    Results<U> {},
    batch => @list_batch(batch, visit),
    (edit results, take parts) => results.add(parts, @item_count),
  ).into_list()
}

// Returns the batch's results in pieces, in order.
pub fn Plan.list_batch<U: Owned, E>(
  self,
  batch: Batch,
  visit: pure fn(Size, Size) -> List<U> fails E,
) -> Pieces<U> fails E {
  claim every all: Pieces<U> {
    if succeeds and batch.start <= batch.end <= all.size and lists(visit, all) {
      identical(flat(result), flat(all[batch.start..batch.end]))
    }
  }

  blocks = @blocks_of(batch)
  var pieces = Pieces<U>.filled_by(blocks.count(), _ => [])
  parallel.each_index(pieces.size, block => {
    (start, end) = blocks.bounds(block)
    pieces[block] = visit(batch.start + start, batch.start + end)
  })

  prove every block in 0..pieces.size {
    if visit(start_of(batch, blocks, block), start_of(batch, blocks, block + 1)) returns piece {
      identical(pieces[block], piece)
    }
  }

  prove every all: Pieces<U> {
    if batch.start <= batch.end <= all.size and lists(visit, all) {
      identical(flat(pieces), flat(all[batch.start..batch.end]))
    }
  } by {
    blocks_make_the_batch(pieces, all, batch, blocks, pieces.size)
  }

  if pieces.size <= 1 or not @is_long() { return pieces }

  // In a long loop, the job that adds is the bottleneck when items are cheap. Joining the pieces on
  // this thread leaves it one long copy, and one list to free.
  var joined = List<U>()
  joined.reserve_exact(pieces.sum(piece => piece.size))
  spec made = pieces
  for k, piece in take pieces {
    invariant identical(joined, flat(made[..k]))

    joined.append(piece)
  }

  [joined]
}

// Whether `visit` lists these results of each item, for any items in a row.
pub spec fn lists<U, E>(visit: pure fn(Size, Size) -> List<U> fails E, all: [List<U>]) -> Bool {
  all.size <= 1 << 56 and every end in 0..all.size + 1 {
    every start in 0..end {
      visit(start, end) returns piece and identical(piece, flat(all[start..end]))
    }
  }
}

// Where one of a batch's blocks begins, or the batch's end if there's no such block.
pub spec fn start_of(batch: Batch, blocks: Blocks, block: Int) -> Int {
  claim batch.start <= result <= batch.start + blocks.item_count

  batch.start + min(max(block, 0) * blocks.block_size, blocks.item_count)
}

// Joins the value that `visit` makes for each item, in the items' tree. It returns none if there
// are no items.
pub fn Plan.reduce<A: Owned + Copy, E>(
  self,
  visit: pure fn(Size) -> A fails E,
  join: pure fn(edit A, take A),
) -> A? fails E {
  can_fail = not (E is nothing)
  if @only_batch(can_fail) is some(batch) {
    return reduce_batch(batch, visit, join).into_root(join)
  }

  finished = parallel.work_through(
    Rows<Tree<A>, E>.new(@schedule<E>(can_fail)),
    at_once: @threads,
    next: (edit state) => state.next_job(),
    run: (take job) => {
      if job is :run(batch) { batch.mark_time() }
      do_fold_job(job, visit, join)
    },
    finish: (edit state, take report) => state.finish_job(report),
  )

  join_row(finished.close(), join).into_root(join)
}

pub inline fn do_fold_job<A: Owned + Copy, E>(
  take job: rows.Job<Tree<A>>,
  visit: pure fn(Size) -> A fails E,
  join: pure fn(edit A, take A),
) -> rows.Report<Tree<A>, E> {
  match take job {
    :run(batch) => {
      value = reduce_batch(batch, visit, join) catch reason { return :stopped(batch, reason) }
      :ran(Part { batch, value })
    }
    :join(row) => {
      batch = Batch { start: row.start, end: row.end, role: :alone }
      :joined(Part { batch, value: join_row(row, join) })
    }
  }
}

pub fn join_row<A: Owned + Copy>(take row: Row<Tree<A>>, join: pure fn(edit A, take A)) -> Tree<A> {
  claim every all: List<A> {
    if is_row_of(row, all, join) {
      result.covers(row.start, row.end) and result.is_made_of(all, join)
    }
  }

  var tree = Tree<A>.new()
  spec whole = row
  for k, part in take row.parts {
    invariant every all: List<A> {
      if is_row_of(whole, all, join) {
        tree.covers(whole.start, if k == 0 { whole.start } else { whole.parts[k - 1].batch.end })
          and tree.is_made_of(all, join)
      }
    }

    tree.append(take part.value, join)
  }

  tree
}

// Whether the part has the tree of its own batch, if the items have these values.
pub spec fn is_part_of<A: Owned + Copy>(
  part: Part<Tree<A>>,
  all: [A],
  join: pure fn(edit A, take A),
) -> Bool {
  part.value.covers(part.batch.start, part.batch.end) and part.value.is_made_of(all, join)
}

pub spec fn is_row_of<A: Owned + Copy>(
  row: Row<Tree<A>>,
  all: [A],
  join: pure fn(edit A, take A),
) -> Bool {
  row.is_valid() and every part in row.parts { is_part_of(part, all, join) }
}

pub fn reduce_batch<A: Owned + Copy, E>(
  batch: Batch,
  visit: pure fn(Size) -> A fails E,
  join: pure fn(edit A, take A),
) -> Tree<A> fails E {
  claim if succeeds and batch.start <= batch.end { result.covers(batch.start, batch.end) }
  claim every all: List<A> {
    if succeeds and makes(visit, all, batch) { result.is_made_of(all, join) }
  }

  var tree = Tree<A>.new()
  if batch.role is not :shared {
    for item in batch.start..batch.end {
      invariant every all: List<A> {
        if makes(visit, all, batch) { tree.is_made_of(all, join) }
      }

      tree.push(item, visit(item), join)
    }

    return tree
  }

  var values = List<A?>.filled_by(batch.end - batch.start, _ => none)
  parallel.each_index(values.size, k => values[k] = some(visit(batch.start + k)))
  spec made = values
  prove every k in 0..made.size {
    visit(batch.start + k) returns value and identical(made[k], some(value))
  }

  for k, value in take values {
    invariant tree.covers(batch.start, batch.start + k)

    tree.push(batch.start + k, take value else panic("a parallel loop skipped an item"), join)
  }

  tree
}

// Whether `visit` makes these values for the batch's items.
pub spec fn makes<A: Owned + Copy, E>(
  visit: pure fn(Size) -> A fails E,
  all: [A],
  batch: Batch,
) -> Bool {
  every item in batch.start..batch.end {
    visit(item) returns value and identical(all.get(item), some(value))
  }
}
