// Decides which blocks an idle thread runs next, and which failure ends the loop.
//
// Blocks are handed out from the front. So when one fails, every earlier block is already finished
// or under way, and canceling the later ones only takes handing out nothing more.

// Longer batches wouldn't hide any more of the cost of a claim. They'd notice a failure later, and
// their results would fall out of the cache before they were gathered.
const max_batch_size = 128

// A short loop that can't stop is one batch, which all the threads share a block at a time. That
// costs it a few microseconds, where claims would cost it some tens.
const max_single_batch_size = 512

// The runtime never uses more cores than this.
pub type ThreadCount = Int where 1 <= it <= 256

// How a loop's blocks are batched.
// - `to_the_end`: nothing can stop the loop.
// - `may_stop`: a match or a failure may cancel the later blocks.
// - `one_by_one`: any block may be very slow, so none waits behind another.
pub type Pace = to_the_end | may_stop | one_by_one

// A subtree of the binary tree over the blocks. Unless it's the whole tree, its size is a power of
// two that divides `first`.
pub data Batch { first: Size, size: Size }

// The failure that ended the batch which begins at the block `first`.
pub data Stop<E> { first: Size, reason: E }

pub type Schedule<E> {
  pub readonly block_count: Size,
  threads: ThreadCount,
  pace: Pace,
  // The blocks before this one have been handed out.
  pub readonly claimed: Size = 0,
  // The earliest failure that has been reported so far.
  pub readonly stop: Stop<E>? = none,
}
  claim @claimed <= @block_count

pub fn Schedule.new(block_count: Size, threads: ThreadCount, pace: Pace) -> Schedule<E> {
  claim result.block_count == block_count and result.claimed == 0 and result.stop is none

  Schedule { block_count, threads, pace }
}

pub fn Schedule.next_batch(edit self) -> Batch? {
  claim (result is none) == (@stop is not none or old @claimed == @block_count)
  claim if result is some(batch) {
    batch.size > 0 and batch.first == old @claimed and @claimed == batch.first + batch.size
  } else {
    @claimed == old @claimed
  }

  claim if result is some(batch) and batch.size != @block_count {
    batch.size.is_power_of_two() and batch.first % batch.size == 0
  }

  claim if result is some(batch) and @pace is :one_by_one { batch.size == 1 }
  claim @block_count == old @block_count and identical(@stop, old @stop)

  if @stop is not none or @claimed == @block_count { return none }
  batch = if @pace is :to_the_end and @claimed == 0 and @block_count <= max_single_batch_size {
    Batch { first: 0, size: @block_count }
  } else {
    largest_subtree(@claimed, @batch_limit())
  }

  @claimed += batch.size
  batch
}

// Batches shrink toward the end, so that the threads finish together. A loop that may stop also
// keeps them small next to the work that's behind it, which bounds what's wasted past the stop.
fn Schedule.batch_limit(self) -> Size {
  share = min((@block_count - @claimed) / @threads, max_batch_size)
  match @pace {
    :to_the_end => share
    :may_stop => min(share, @claimed / (2 * @threads))
    :one_by_one => 1
  }
}

// The largest subtree that begins at `first` and has at most `limit` blocks, or else one block.
fn largest_subtree(first: Size, limit: Size) -> Batch {
  claim result.first == first and 1 <= result.size <= max(limit, 1)
  claim result.size.is_power_of_two() and first % result.size == 0

  var size = 1
  while 2 * size <= limit and first % (2 * size) == 0 {
    decreases limit - size

    size *= 2
  }

  Batch { first, size }
}

// Failures are reported in any order, and the one from the earliest batch is kept.
pub fn Schedule.report(edit self, take stop: Stop<E>) {
  claim if old @stop is some(known) and known.first <= (old stop).first {
    identical(@stop, old @stop)
  } else {
    identical(@stop, some(old stop))
  }

  claim @claimed == old @claimed and @block_count == old @block_count

  if @stop is some(known) and known.first <= stop.first { return }
  @stop = stop
}

// Call this once every batch has ended.
pub fn Schedule.fail_if_stopped(take self) fails E {
  if take @stop is some(stop) { fail take stop.reason }
}
