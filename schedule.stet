// Decides which items an idle thread runs next, and which failure ends the loop.
//
// Items are handed out from the front. So when one fails, every earlier item is already finished
// or under way, and canceling the later ones only takes handing out nothing more.

// The runtime never uses more cores than this.
pub type ThreadCount = Int where 1 <= it <= 256

pub type BatchSize = Size where it >= 1

// How a loop's items are batched.
// - `to_the_end`: nothing can stop the loop.
// - `may_stop`: a match or a failure may cancel the later items.
// - `one_by_one`: any block may be very slow, so none waits behind another.
pub type Pace = to_the_end | may_stop | one_by_one

// The items from `start` up to `end`. Idle threads may help with a batch that's shared. Any other
// is run by one thread, in order.
pub data Batch { start: Size, end: Size, is_shared: Bool }

// The failure that ended the batch which begins at the item `start`.
pub data Stop<E> { start: Size, reason: E }

pub type Schedule<E> {
  pub readonly item_count: Size,
  threads: ThreadCount,
  pace: Pace,
  pub readonly max_batch_size: BatchSize,
  // The items before this one have been handed out.
  pub readonly claimed: Size = 0,
  // The earliest failure that has been reported so far.
  pub readonly stop: Stop<E>? = none,
}
  claim @claimed <= @item_count

pub fn Schedule.new(
  item_count: Size,
  threads: ThreadCount,
  pace: Pace,
  max_batch_size: BatchSize,
) -> Schedule<E> {
  claim result.item_count == item_count and result.claimed == 0 and result.stop is none

  Schedule { item_count, threads, pace, max_batch_size }
}

pub fn Schedule.next_batch(edit self) -> Batch? {
  tested claim (result is none) == (@stop is not none or old @claimed == @item_count)
  tested claim if result is some(batch) {
    batch.start == old @claimed and batch.start < batch.end and @claimed == batch.end
  } else {
    @claimed == old @claimed
  }

  tested claim @item_count == old @item_count and identical(@stop, old @stop)

  if @stop is not none or @claimed == @item_count { return none }
  start = @claimed
  @claimed = @batch_end()
  Batch { start, end: @claimed, is_shared: @pace is not :one_by_one }
}

// Batches shrink toward the end, so that the threads finish together. Idle threads help with the
// last ones, so those needn't be tiny. A loop that may stop also keeps its batches small next to
// the work that's behind it, which bounds what's wasted past the stop.
fn Schedule.batch_end(self) -> Size {
  left = @item_count - @claimed
  share = (left / @threads).clamp(@max_batch_size / 4, @max_batch_size)
  match @pace {
    :to_the_end => min(subtree_end(@claimed, share), @item_count)
    :may_stop => min(subtree_end(@claimed, min(share, @claimed / (2 * @threads))), @item_count)
    :one_by_one => @claimed + min(@max_batch_size, left)
  }
}

// The items are the leaves of a binary tree. This is the end of the largest subtree that holds the
// item `start` and has at most `limit` items, or else of that one item.
fn subtree_end(start: Size, limit: Size) -> Int {
  size = 1 << max(limit.bit_width() - 1, 0)
  start + size - start % size
}

// Failures are reported in any order, and the one from the earliest batch is kept.
pub fn Schedule.report(edit self, take stop: Stop<E>) {
  claim if old @stop is some(known) and known.start <= (old stop).start {
    identical(@stop, old @stop)
  } else {
    identical(@stop, some(old stop))
  }

  claim @claimed == old @claimed and @item_count == old @item_count

  if @stop is some(known) and known.start <= stop.start { return }
  @stop = stop
}

// Call this once every batch has ended.
pub fn Schedule.fail_if_stopped(take self) fails E {
  if take @stop is some(stop) { fail take stop.reason }
}
