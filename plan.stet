// Decides how a loop is cut up, before it begins. Its schedule (schedule.stet) then hands out the
// batches, and the plan cuts each of those into blocks.

import cores
import ./blocks { BlockSize, Blocks }
import ./horizon { horizon_at }
import ./lanes
import ./schedule { Batch, BatchSize, Pace, Schedule, ThreadCount, max_items_per_job }

// Handing out a batch costs about a microsecond, which this many cheap items hide.
const min_long_batch_size = 32 * 1024

// The results of longer batches would fall out of the cache before they were gathered.
const blocks_per_batch = 64

// With many more blocks than this, std's loop would hand out several at a time.
const max_blocks_per_batch = 512

// A farther end gives a loop no longer batches. Their size also sets how many parts wait to be
// added, and how far a slow scout keeps the steps short.
const max_far_batch_size = 64 * 1024

// How one loop is cut up, and how many threads share it.
pub data Plan {
  item_count: Size,
  threads: ThreadCount,
  block_size: BlockSize,
  max_batch_size: BatchSize,
  // The most that a loop which may stop hands out at a time, unless it goes one by one.
  max_job_size: BatchSize = max_items_per_job,
  one_by_one: Bool = false,
  // Whether `item_count` may say little about how far the loop will get (horizon.stet). That's so
  // for a range, and for a slice with a limit.
  may_have_far_end: Bool = false,
}

pub fn Plan.new(
  item_count: Size,
  block_size: BlockSize? = none,
  may_have_far_end: Bool = false,
) -> Plan {
  claim result.item_count == item_count and result.one_by_one == (block_size is not none)
  claim if block_size is some(wanted) and item_count > 0 {
    result.max_batch_size == min(wanted, item_count)
  }

  threads = cores.count()
  if block_size is some(wanted) {
    size = min(wanted, max(item_count, 1))
    return Plan {
      item_count,
      threads,
      block_size: size,
      max_batch_size: size,
      one_by_one: true,
      may_have_far_end,
    }
  }

  batch_size = max(blocks_per_batch * blocks.default_size(item_count), min_long_batch_size)
  Plan {
    item_count,
    threads,
    block_size: blocks.shared_size(item_count, threads),
    max_batch_size: if may_have_far_end { min(batch_size, max_far_batch_size) } else { batch_size },
    may_have_far_end,
  }
}

// The plan for a search or a check. It has no lists to keep in the cache, so its batches are
// longer. That takes fewer scouts, and leaves more of the items to lanes.
pub fn Plan.without_results(
  item_count: Size,
  block_size: BlockSize? = none,
  may_have_far_end: Bool = false,
) -> Plan {
  var plan = Plan.new(item_count, block_size, may_have_far_end)
  if not plan.one_by_one {
    plan.max_batch_size = max(plan.max_batch_size, lanes.max_size)
  }

  plan
}

// The plan for a loop whose items are the given blocks of another's.
pub fn Plan.over_blocks(blocks: Blocks, threads: ThreadCount) -> Plan {
  // A fold has no lists to keep in the cache, so its batches are longer.
  wanted = 4 * min_long_batch_size / blocks.block_size
  Plan {
    item_count: blocks.count(),
    threads,
    block_size: 1,
    max_batch_size: wanted.clamp(blocks_per_batch, max_blocks_per_batch),
    max_job_size: max(max_items_per_job / blocks.block_size, 1),
  }
}

// A shorter loop is cut up by its length, which takes fewer jobs. Its steps are short anyway.
fn Plan.is_open_ended(self) -> Bool { @may_have_far_end and @item_count > lanes.max_size }

fn Plan.pace(self, can_fail: Bool) -> Pace {
  if @one_by_one { :one_by_one } else if can_fail { :may_stop } else { :to_the_end }
}

pub fn Plan.schedule<E>(self, can_fail: Bool) -> Schedule<E> {
  claim result.item_count == @item_count and result.max_batch_size == @max_batch_size
  claim (result.pace is :one_by_one) == @one_by_one

  Schedule.new(
    @item_count,
    @threads,
    @pace(can_fail),
    @max_batch_size,
    @max_job_size,
    @is_open_ended(),
  )
}

// The whole loop as one batch, if it has no use for a schedule.
pub fn Plan.only_batch(self, can_fail: Bool) -> Batch? {
  claim if result is some(batch) {
    batch.start == 0 and batch.end == @item_count and (@threads == 1 or not @one_by_one)
  }

  // Nothing in a shared batch can be canceled, so a loop that may stop is never just one of those.
  claim if can_fail and result is some(batch) { batch.role is :alone and @threads == 1 }

  is_one_batch = @pace(can_fail) is :to_the_end and not @is_long()
  if not is_one_batch and @threads > 1 { return none }
  Batch { start: 0, end: @item_count, role: if @threads > 1 { :shared } else { :alone } }
}

// Whether it's worth dealing the items from `start` into lanes, in case slow ones are side by side.
pub fn Plan.suits_lanes(self, start: Size = 0) -> Bool {
  length = if @is_open_ended() { horizon_at(start) } else { @item_count }
  not @one_by_one and @threads > 1 and @block_size > 1 and length <= lanes.max_size
}

// Whether it takes more than one batch.
pub fn Plan.is_long(self) -> Bool { @item_count > @max_batch_size }

// A short batch gets short blocks, since it may be short because its items are slow. One that was
// only cut to `max_job_size` doesn't.
pub fn Plan.blocks_of(self, batch: Batch) -> Blocks {
  size = batch.end - batch.start
  most = if size == @max_job_size { size } else { size / (4 * @threads) }
  usual = if @is_open_ended() {
    blocks.shared_size(horizon_at(batch.start), @threads)
  } else {
    @block_size
  }

  block_size = if batch.role is :shared { min(usual, most) } else { size }
  Blocks.new(size, max(block_size, 1))
}

// Where one of a batch's blocks begins, or the batch's end if there's no such block.
pub spec fn start_of(batch: Batch, blocks: Blocks, block: Int) -> Int {
  claim batch.start <= result <= batch.start + blocks.item_count

  batch.start + min(max(block, 0) * blocks.block_size, blocks.item_count)
}
