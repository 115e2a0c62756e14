// Decides which items an idle thread runs next, and which failure ends the loop.
//
// Batches are claimed from the front. So when one fails, every earlier item has been claimed, and
// canceling the later ones only takes handing out no more of them.
//
// But nothing can interrupt a batch, and the items past a stop may be far slower than those before
// it. So a loop that may stop begins on one thread (opening.stet), and then tries the end of each
// batch before it hands out the rest (scouting.stet). It only claims items within its reach
// (reach.stet). A thread that has to wait for any of those is given ticks (ticks.stet).

part proofs/promises, scouting

import ./horizon { horizon_at }
import ./opening { Opening }
import ./reach { Reach }
import ./ticks { Ticks, max_ticks, ticks_for_reach }

// A loop that may stop commits to no more than this many items in one job, however cheap the ones
// before them were.
pub const max_items_per_job = 4096

// While it waits for a scout, a thread walks into the batch in steps of this fraction of it. Nobody
// can help with a step or a scout, so neither a scout nor a step of the opening is any longer.
const steps_per_batch = 32

// Timing a loop's last scouts costs a few microseconds. With no more items than this, it would save
// a thread about one of those steps at most.
const max_untimed_count = 1024

// The runtime never uses more cores than this.
pub type ThreadCount = Int where 1 <= it <= 256

pub type BatchSize = Size where it >= 1

// How a loop's items are batched.
// - `to_the_end`: nothing can stop the loop.
// - `may_stop`: a match or a failure may cancel the later items.
// - `one_by_one`: any block may be very slow, so none waits behind another.
pub type Pace = to_the_end | may_stop | one_by_one

// Idle threads may help with a batch that's shared. Any other is run by one thread, in order.
// A tick has no items, and only marks time.
pub type Role = shared | alone | scout | tick

// The items from `start` up to `end`.
pub data Batch { start: Size, end: Size, role: Role }

// The failure that ended the batch which begins at the item `start`.
pub data Stop<E> { start: Size, reason: E }

pub type Schedule<E> {
  pub readonly item_count: Size,
  pub readonly threads: ThreadCount,
  pub readonly pace: Pace,
  pub readonly max_batch_size: BatchSize,
  // At the pace `may_stop`, no more than this much of a batch is handed out at a time.
  pub readonly max_job_size: BatchSize,
  // Whether `item_count` may be far past where the loop will stop (horizon.stet).
  is_open_ended: Bool,
  // The items before this one have been handed out, or are held.
  pub readonly claimed: Size = 0,
  // How many items were in the jobs that have ended, wherever those were.
  pub readonly finished: Size = 0,
  // Only a loop that may stop has an opening, or holds batches. Those are in order.
  opening: Opening,
  held: List<Held> = [],
  // How many batches are under way, apart from scouts and ticks.
  under_way: Size = 0,
  // A wait ends whenever items are claimed.
  pub readonly ticks: Ticks = Ticks.new(),
  // Later batches no longer wait for the scouts of those before this item.
  overdue: Size = 0,
  // The earliest failure that has been reported so far.
  pub readonly stop: Stop<E>? = none,
}
  claim @claimed <= @item_count
  // A scout has been given an item after each held batch, so no two of them touch.
  claim every held in @held { held.end < @claimed }
  claim every j in 0..@held.size {
    every i in 0..j { @held[i].end < @held[j].start }
  }
  claim @held.is_empty() or (@pace is :may_stop and @opening.is_over())
  claim if @pace is :may_stop and not @opening.is_over() { @ticks.waited <= @opening.duration }
  claim if @stop is some(stop) {
    every held in @held { held.end <= stop.start }
  }

pub fn Schedule.new(
  item_count: Size,
  threads: ThreadCount,
  pace: Pace,
  max_batch_size: BatchSize,
  max_job_size: BatchSize = max_items_per_job,
  is_open_ended: Bool = false,
) -> Schedule<E> {
  claim result.item_count == item_count and result.claimed == 0 and result.stop is none
  claim result.pace == pace and result.max_batch_size == max_batch_size
  claim result.max_job_size == max_job_size and result.finished == 0
  claim every item: Int { result.is_left(item) == (0 <= item < item_count) }
  claim not result.ticks.is_under_way and every start: Int { not result.awaits_scout(start) }

  Schedule {
    item_count,
    threads,
    pace,
    max_batch_size,
    max_job_size,
    is_open_ended,
    opening: Opening.new(if is_open_ended { horizon_at(0) } else { item_count }),
  }
}

fn Schedule.is_opening(self) -> Bool { @pace is :may_stop and not @opening.is_over() }

fn Schedule.can_claim(self) -> Bool { @stop is none and @claimed < @item_count }

fn Schedule.reach(self) -> Reach { Reach { finished: @finished, claimed: @claimed } }

fn Schedule.is_reach_short(self, wanted: BatchSize) -> Bool {
  @reach().is_short(min(wanted, @item_count - @claimed))
}

pub fn Schedule.next_batch(edit self) -> Batch? {
  claim @has_given(result, old self)
  claim if result is none { @may_refuse() }

  // Without scouts or an opening, each batch begins where the last one ended.
  claim if @pace is not :may_stop {
    if result is some(batch) {
      old @claimed == batch.start < batch.end == @claimed
    } else {
      @stop is not none or @claimed == @item_count
    }
  }

  // A caller's blocks are handed out one at a time, and a loop that can't stop takes subtrees.
  claim if result is some(batch) and @pace is :one_by_one {
    batch.role is :alone and batch.end == min(batch.start + @max_batch_size, @item_count)
  }

  // A slow item holds up the rest of a batch that isn't shared, so those are short in any slice.
  claim if result is some(batch) and @pace is :may_stop {
    batch.is_short_or_shared(@max_batch_size)
  }

  // A stop can't cancel a job that has been handed out, whatever its role.
  claim if result is some(batch) and @pace is :may_stop { batch.end - batch.start <= @max_job_size }

  claim if @pace is :may_stop { @claimed <= max(old @claimed, @finished + @finished / 2) + 1 }

  spec width = (old self).width()
  claim if result is some(batch) and @pace is :to_the_end and batch.start % width == 0 {
    batch.end == min(batch.start + width, @item_count)
  }

  batch = try match @pace {
    :to_the_end => @claim_subtree(@fair_share(), :shared)
    :may_stop => if @is_opening() { @next_opening_batch() } else { @next_wary_batch() }
    :one_by_one => @claim_up_to(@claimed + @max_batch_size, :alone)
  }

  if batch.role is :shared | :alone { @under_way += 1 }
  batch
}

fn Schedule.next_opening_batch(edit self) -> Batch? {
  proved require @is_opening()
  claim @has_given(result, old self)
  claim if result is none { @may_refuse() }

  if @under_way > 0 { return @tick() }
  step = min(@opening.step_size(), @step_within(min(@max_batch_size, @item_count)))
  @claim_up_to(@claimed + min(step, @reach().left()), :alone)
}

fn Schedule.step_within(self, batch_size: Size) -> BatchSize {
  (batch_size / steps_per_batch).clamp(1, @max_job_size)
}

fn Schedule.tick(edit self) -> Batch? {
  proved require @ticks.waited < max_ticks
  claim @has_given(result, old self)

  is_of_use = @can_claim() or (not @held.is_empty() and @item_count > max_untimed_count)
  if @ticks.is_under_way or not is_of_use { return none }
  @ticks.begin()
  Batch { start: 0, end: 0, role: :tick }
}

// Claims all the reach that's left, if that's less than is `wanted`. A subtree within it would
// often be far shorter.
fn Schedule.claim_within_reach(edit self, wanted: BatchSize, role: Role) -> Batch? {
  proved require role is :shared | :alone

  left = @reach().left()
  if left < wanted { @claim_up_to(@claimed + left, role) } else { @claim_subtree(wanted, role) }
}

// Claims the rest of the largest subtree that holds the next item and has at most `limit` items.
// The tree is a binary one, and the items are its leaves.
fn Schedule.claim_subtree(edit self, limit: BatchSize, role: Role) -> Batch? {
  proved require role is :shared | :alone

  size = subtree_size(limit)
  @claim_up_to(@claimed + size - @claimed % size, role)
}

fn subtree_size(limit: BatchSize) -> BatchSize {
  claim result.is_power_of_two() and result <= limit < 2 * result

  1 << (limit.bit_width() - 1)
}

// The size of the next batch's subtree, in a loop that can't stop.
pub fn Schedule.width(self) -> BatchSize {
  claim never panics

  subtree_size(@fair_share())
}

fn Schedule.claim_up_to(edit self, end: Int, role: Role) -> Batch? {
  require end > @claimed
  proved require role is :shared | :alone
  claim @has_given(result, old self)

  if not @can_claim() { return none }
  start = @claimed
  @claimed = min(end, @item_count)
  @ticks.end_wait()
  Batch { start, end: @claimed, role }
}

// Batches shrink toward the end, so that the threads finish together. Idle threads help with the
// last ones, so those needn't be tiny.
fn Schedule.fair_share(self) -> BatchSize {
  least = if @item_count <= @max_batch_size { @max_batch_size } else { @max_batch_size.ceil_div(4) }
  ((@item_count - @claimed) / @threads).clamp(least, @max_batch_size)
}

// Call this when a batch ends, with its failure if it had one.
pub fn Schedule.finish(edit self, batch: Batch, take reason: E?) {
  claim @has_finished(batch, reason, old self)
  claim @finished == old @finished + batch.end - batch.start

  @finished += batch.end - batch.start
  @note_end(batch)
  if take reason is some(failure) { @report(Stop { start: batch.start, reason: failure }) }
}

fn Schedule.note_end(edit self, batch: Batch) {
  claim @has_finished(batch, none, old self)
  claim every item: Int { @is_left(item) == (old self).is_left(item) }

  match batch.role {
    :shared | :alone => {
      @under_way -= 1
      @opening.finish_step(batch.end)
    }
    :scout => @finish_scout(batch)
    :tick => {
      @ticks.finish()
      @opening.finish_tick()
    }
  }
}

// Failures are reported in any order, and the one from the earliest batch is kept.
pub fn Schedule.report(edit self, take stop: Stop<E>) {
  claim if old @stop is some(known) and known.start <= (old stop).start {
    identical(@stop, old @stop)
  } else {
    identical(@stop, some(old stop))
  }

  claim @claimed == old @claimed and @item_count == old @item_count
  claim @drops_only_items_after(stop.start, old self)
  claim every start: Int {
    if @awaits_scout(start) { (old self).awaits_scout(start) }
  }

  if @stop is some(known) and known.start <= stop.start { return }
  @held.retain(held => held.end <= stop.start)
  @stop = stop
}

// Call this once every batch has ended.
pub fn Schedule.fail_if_stopped(take self) fails E {
  claim succeeds == (@stop is none)
  claim if fails failure { identical(some(failure), @stop?.reason) }

  if take @stop is some(stop) { fail take stop.reason }
}
