// How a loop that may stop hands out its items, once its opening is over.
//
// It holds each long batch back while a *scout* runs the batch's last item. If that's slow, the
// threads that are behind reach the stop first, and the batch is dropped. But they may be slow too,
// so a batch that had a slow scout is only ever handed out in short steps.
//
// Scouts miss slow items elsewhere in a batch. So even one that they've cleared is handed out in
// several jobs, and a stop drops the rest of it.

part of schedule

// A thread that's behind may have lost its core for as long as the slow item took. So a second
// scout runs up to this many more, which gives it that many times as long.
const second_scout_size = 32

// Jobs wait in a queue, and the runtime may have fewer threads awake than it counts. If slow scouts
// could take them all at once, none would be left to reach the stop. But a slow item needn't be
// past a stop, so this limit leaves out the scouts that have already been waited for.
const threads_per_scout = 4

// Scouting a batch this short would save next to nothing.
const max_unscouted_size = 16

// The steps through a batch that had a slow scout are no longer than this. Its other items may be
// cheap, and then shorter steps would cost far more than they do.
const max_slow_step_size = 256

// What's left of a batch that has been claimed, but isn't shared out until its last items have been
// run. If nothing is left, it's only kept while a scout is out.
type Held { start: Size, end: Size, stage: Stage, first_was_slow: Bool = false }
  where start < end or (start == end and stage is :first_scout | :second_scout)

// - `first_scout`: a thread is running the batch's last item.
// - `between_scouts`: that has ended.
// - `second_scout`: a thread is running the few items before it.
// - `cleared`: that has ended too.
// - `slow`: it has, but a scout of this batch or of one shortly before it outlasted a wait.
type Stage = first_scout | between_scouts | second_scout | cleared | slow

// Whether it has outlasted the wait for one scout, and is on its second.
fn Held.is_suspect(self) -> Bool { @stage is :second_scout and @first_was_slow }

// How many items to claim in a new batch, to walk in one step, and to give a second scout.
data Sizes { batch: BatchSize, step: BatchSize, scout: BatchSize }

// Gives an idle thread the first of these four kinds of job that it can. Items that scouts have
// tried come first, since they're the safest to run. Walking comes before more scouting, since it
// may find the stop. A new batch comes last, so that no thread waits while a held one needs it.
fn Schedule.next_wary_batch(edit self) -> Batch? {
  proved require @pace is :may_stop and @opening.is_over()
  claim @has_given(result, old self)
  claim if result is none { @may_refuse() }

  sizes = @wary_sizes()

  // 1. A batch whose scouts have both ended.
  if @held.find_where(held => held.stage is :cleared | :slow) is some(k) {
    return @release(k, sizes)
  }

  // 2. The earliest items that are left, if those can't wait for the scouts.
  if @urgent_step(sizes) is some(step) { return @walk(step) }

  // 3. The second scout of a batch that's held.
  if @held.find_where(held => held.stage is :between_scouts) is some(k) {
    return @scout_again(k, sizes.scout)
  }

  // 4. A new batch, or a tick if it's too soon for one.
  @claim_or_wait(sizes.batch)
}

fn Schedule.wary_sizes(self) -> Sizes {
  batch = @wary_share()
  step = @step_within(min(batch, @item_count))

  // A held batch's own size is no guide, since it may be just the last few items of a subtree.
  Sizes { batch, step, scout: min(step, second_scout_size) }
}

// A loop that may stop also bounds what's wasted past the stop, by keeping its batches brief, or
// else small next to the work that's behind it.
fn Schedule.wary_share(self) -> BatchSize {
  share = max(@opening.grain(), @claimed / (2 * @threads)).clamp(1, @fair_share())
  if not @is_open_ended { return share }

  // Scouts run ahead, so what's claimed may be far past the stop.
  min(share, horizon_at(@held.first()?.start else @claimed))
}

// Hands out some of a batch whose scouts have ended, unless the next batch needs a scout first.
fn Schedule.release(edit self, k: Size, sizes: Sizes) -> Batch? {
  require k < @held.size and @held[k].stage is :cleared | :slow
  proved require @pace is :may_stop and @opening.is_over()
  claim @has_given(result, old self)
  claim if result is none { @may_refuse() }

  if @held[k].stage is :slow { return @walk(min(sizes.step, max_slow_step_size)) }

  // The next batch is scouted while this one is shared out, or the threads would all wait for it.
  if @under_way > 0 {
    if k + 1 == @held.size and @can_scout_next(sizes.batch) {
      return @scout_next(sizes.batch, has_waited: false)
    }

    if @held.get(k + 1)?.stage == :between_scouts { return @scout_again(k + 1, sizes.scout) }
  }

  @share(k)
}

// How far to walk into the earliest items that are left, or none if they can wait for the scouts.
fn Schedule.urgent_step(self, sizes: Sizes) -> BatchSize? {
  // When only scouts are under way, a sequential loop would walk on, unless it had reached one.
  is_at_scout = @held.first() is some(held) and held.start == held.end
  if @under_way == 0 and not is_at_scout { return sizes.step }

  // Two slow scouts suggest a stop, whose thread may have lost its core. So the others look for it
  // before the batch is cleared, in steps that risk no more than the scout does.
  if @held.count(Held.is_suspect) >= @max_scouts(sizes.batch) { sizes.scout } else { none }
}

// Begins a new batch, unless the thread should first wait for more reach or for the scouts that are
// out.
fn Schedule.claim_or_wait(edit self, size: BatchSize) -> Batch? {
  proved require @pace is :may_stop and @opening.is_over()
  claim @has_given(result, old self)

  has_enough_scouts = @held.count(held => held.end >= @overdue) >= @max_scouts(size)
  waits_for_scouts = has_enough_scouts and @ticks.waited < max_ticks
  waits_for_reach = @is_reach_short(size) and @ticks.waited < ticks_for_reach
  if waits_for_scouts or waits_for_reach { return @tick() }
  @scout_next(size, has_waited: has_enough_scouts)
}

fn Schedule.can_scout_next(self, size: BatchSize) -> Bool {
  @can_claim() and not @is_reach_short(size)
}

// If no more scouts can follow, those that are out are timed, however few they are.
fn Schedule.max_scouts(self, size: BatchSize) -> Int {
  if @can_scout_next(size) { @threads.ceil_div(threads_per_scout) } else { 1 }
}

// Claims a batch, and hands out its last item, or all of it if it's short.
fn Schedule.scout_next(edit self, size: BatchSize, has_waited: Bool) -> Batch? {
  proved require @pace is :may_stop and @opening.is_over()
  claim @has_given(result, old self)

  if has_waited { @overdue = @claimed }
  batch = try @claim_within_reach(size, :shared)
  if batch.end - batch.start <= min(max_unscouted_size, @max_job_size) { return batch }
  @held.push(Held { start: batch.start, end: batch.end - 1, stage: :first_scout })
  Batch { start: batch.end - 1, end: batch.end, role: :scout }
}

// Hands out the last items of a held batch.
fn Schedule.scout_again(edit self, k: Size, size: BatchSize) -> Batch {
  require k < @held.size and @held[k].stage is :between_scouts
  claim @has_given(result, old self)

  end = @held[k].end
  start = max(end - size, @held[k].start)
  @held[k] = Held { ..@held[k], end: start, stage: :second_scout }
  Batch { start, end, role: :scout }
}

// Hands out the first items of a batch that its scouts have cleared.
fn Schedule.share(edit self, k: Size) -> Batch {
  require k < @held.size and @held[k].stage is :cleared
  claim @has_given(result, old self)

  edit held = @held[k]
  start = held.start
  end = min(start + @max_job_size, held.end)
  if end == held.end { @held.remove(k) } else { held.start = end }
  Batch { start, end, role: :shared }
}

// Hands out the earliest items that are left, for one thread to run in order.
fn Schedule.walk(edit self, size: BatchSize) -> Batch? {
  claim @has_given(result, old self)
  claim if result is none { @may_refuse() }

  k = @held.find_where(held => held.start < held.end) else return @claim_within_reach(size, :alone)
  edit held = @held[k]
  start = held.start
  end = min(start + size, held.end)
  if end == held.end and held.stage is not :first_scout | :second_scout {
    @held.remove(k)
  } else {
    held.start = end
  }

  Batch { start, end, role: :alone }
}

fn Schedule.finish_scout(edit self, scout: Batch) {
  // A stop may have dropped the scout's batch.
  k = @held.find_where(held => held.end == scout.start) else return
  edit held = @held[k]
  if held.start == held.end {
    @held.remove(k)
  } else if held.stage is :first_scout {
    held.stage = :between_scouts
    held.first_was_slow = held.end < @overdue
  } else {
    // Just after a slow scout, every thread may be too busy to tick.
    is_slow = @overdue > 0 and held.start < @overdue + @max_batch_size
    held.stage = if is_slow { :slow } else { :cleared }
  }
}
