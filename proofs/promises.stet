// The words in which a schedule's claims are written. laws.stet draws its laws from them.

part of schedule

// What a schedule promises when it's asked for a job, if it was `before` and has `given` that.
pub spec fn Schedule.has_given(self, given: Batch?, before: Schedule<E>) -> Bool {
  @loses_no_item(given, before)
    and @stays_in_bounds(given, before)
    and @awaits_only_real_jobs(given, before)
    and @makes_progress(given, before)
}

// The batch's items were left before, and now aren't. No other item is lost or comes back.
spec fn Schedule.loses_no_item(self, given: Batch?, before: Schedule<E>) -> Bool {
  every item: Int {
    if given is some(batch) and batch.has(item) {
      before.is_left(item) and not @is_left(item)
    } else {
      @is_left(item) == before.is_left(item)
    }
  }
}

// The batch has been claimed, and comes before any stop. Only a tick is empty.
spec fn Schedule.stays_in_bounds(self, given: Batch?, before: Schedule<E>) -> Bool {
  (@item_count, @threads, @pace, @max_batch_size)
      == (before.item_count, before.threads, before.pace, before.max_batch_size)
    and identical(@stop, before.stop)
    and @claimed >= before.claimed
    and (@stop is none or @claimed == before.claimed)
    and if given is some(batch) {
      batch.start <= batch.end <= @claimed
        and (batch.start == batch.end) == (batch.role is :tick)
        and not @is_canceled(batch.end - 1)
    }
}

// It only begins to wait for a scout or a tick by handing that out.
spec fn Schedule.awaits_only_real_jobs(self, given: Batch?, before: Schedule<E>) -> Bool {
  @ticks.is_under_way == (before.ticks.is_under_way or given?.role == :tick) and every start: Int {
    if @awaits_scout(start) {
      before.awaits_scout(start)
        or (given is some(batch) and batch.role is :scout and batch.start == start)
    }
  }
}

// Every job but a tick uses up some items, and only so many ticks come in a row.
spec fn Schedule.makes_progress(self, given: Batch?, before: Schedule<E>) -> Bool {
  if given is some(batch) and batch.role is not :tick {
    @left_count() < before.left_count() and @ticks.waited <= before.ticks.waited
  } else {
    @left_count() == before.left_count()
      and (@ticks.waited, @claimed) == (before.ticks.waited, before.claimed)
      and (given is none or (not before.ticks.is_under_way and @ticks.waited < max_ticks))
  }
}

// While there are items to claim, a thread is only refused if another has a tick. An item that's
// held is only refused while its batch has a scout out.
pub spec fn Schedule.may_refuse(self) -> Bool {
  (@stop is not none or @claimed == @item_count or @ticks.is_under_way)
    and every item in 0..@claimed {
      if @is_left(item) { @awaits_scout(@scout_after(item)) }
    }
}

// What a schedule promises when it's told that a batch has ended, with any `reason` for failing.
pub spec fn Schedule.has_finished(self, batch: Batch, reason: E?, before: Schedule<E>) -> Bool {
  (@item_count, @claimed) == (before.item_count, before.claimed)
    and @keeps_earliest_stop(batch, reason, before)
    and @drops_only_items_after(if reason is none { @item_count } else { batch.start }, before)
    and @stops_waiting(batch, before)
}

spec fn Schedule.keeps_earliest_stop(self, batch: Batch, reason: E?, before: Schedule<E>) -> Bool {
  if reason is none or before.is_canceled(batch.start) { return identical(@stop, before.stop) }
  @stop is some(stop) and stop.start == batch.start and identical(some(stop.reason), reason)
}

// No item comes back, and a failure only drops items that come after its batch's `start`.
spec fn Schedule.drops_only_items_after(self, start: Int, before: Schedule<E>) -> Bool {
  @left_count() <= before.left_count() and every item: Int {
    if @is_left(item) {
      before.is_left(item)
    } else if before.is_left(item) and not before.is_left(start) {
      start < item
    }
  }
}

// Nothing waits for a scout or a tick that has ended.
pub spec fn Schedule.stops_waiting(self, batch: Batch, before: Schedule<E>) -> Bool {
  @ticks.is_under_way == (before.ticks.is_under_way and batch.role is not :tick)
    and @ticks.waited == before.ticks.waited + Int(batch.role is :tick)
    and every start: Int {
      if @awaits_scout(start) {
        before.awaits_scout(start) and not (batch.role is :scout and batch.start == start)
      }
    }
}

pub spec fn Batch.has(self, item: Int) -> Bool { @start <= item < @end }

spec fn Batch.is_short_or_shared(self, max_batch_size: BatchSize) -> Bool {
  @role is :shared or @end - @start <= max(max_batch_size / 32, 1)
}

// Whether an item is still to be handed out, unless a stop cancels it.
pub spec fn Schedule.is_left(self, item: Int) -> Bool {
  @claimed <= item < @item_count or any held in @held { held.start <= item < held.end }
}

pub spec fn Schedule.left_count(self) -> Int {
  claim result >= 0

  @item_count - @claimed + @held.sum(held => held.end - held.start)
}

pub spec fn Schedule.is_canceled(self, item: Int) -> Bool {
  @stop is some(stop) and stop.start <= item
}

// Whether a batch is being held for the scout that begins at `start`.
pub spec fn Schedule.awaits_scout(self, start: Int) -> Bool {
  any held in @held {
    held.stage is :first_scout | :second_scout and held.end == start
  }
}

// Where the latest scout of the batch that holds an item begins.
pub spec fn Schedule.scout_after(self, item: Int) -> Size {
  @held.first_where(held => held.start <= item < held.end)?.end else 0
}
