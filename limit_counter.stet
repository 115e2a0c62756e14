// The state that threads share in a filter with a limit. No batch can tell by itself that it has
// the last result that's wanted, so their results are counted here as they end.
//
// A batch's results count at once, even if an earlier batch is still running, since that one can
// only bring the stop closer. So threads don't run on behind a slow item once they have enough.

part proofs/limit_counter

import ./limit_results { Limit, LimitResults, are_apart, count_results, is_right }
import ./parts { Part }
import ./proofs/limit_hits { Hit, are_sorted, is_reached, rank, rank_grows }
import ./schedule { Batch, Schedule, Stop }
import ./workers { JobSource }

// A batch, and the most results that could still be wanted from it.
pub data Job { batch: Batch, limit: Limit }

// The schedule only cancels the later items. The parts say whether the loop fails.
pub data Done {}

pub type LimitCounter<U: Owned, E> {
  pub readonly schedule: Schedule<Done>,
  pub readonly limit: Limit,
  // The batches that found anything, in order. Only the last may reach the limit.
  parts: List<Part<LimitResults<U, E>>> = [],
  result_count: Size = 0,
}

pub fn LimitCounter.new(take schedule: Schedule<Done>, limit: Limit) -> LimitCounter<U, E> {
  LimitCounter { schedule, limit }
}

pub LimitCounter<U: Owned, E: Owned> is JobSource {
  fn next_job(edit self) -> Job? {
    claim @schedule.has_given(result?.batch, old @schedule)
    claim if result is none { @schedule.may_refuse() }

    // A job is never asked for fewer results than a sequential loop would take from its batch.
    claim every all: List<Hit<U, E>> {
      if (old self).agrees_with(all) {
        @agrees_with(all)
          and if result is some(job) and job.batch.role is not :tick {
            job.limit >= @limit - rank(all, job.batch.start)
          }
      }
    }

    batch = try @schedule.next_batch()
    if batch.role is :tick { return Job { batch, limit: 0 } }

    // There are usually far fewer parts after the batch than before it.
    place = @place_of(batch)
    later = count_results(@parts[place..])
    proof earlier_parts_count(old self, place, batch.start)
    Job { batch, limit: @limit - (@result_count - later) }
  }

  fn finish_job(edit self, take part: Part<LimitResults<U, E>>) {
    claim @schedule.stops_waiting(part.batch, old @schedule) and @gains_only(part.batch, old self)
    claim every all: List<Hit<U, E>> {
      if (old self).can_take(part, all) {
        @loses_no_hit(all, old self) and every n, hit in all {
          if is_reached(all, 0, n, @limit) and part.batch.has(hit.item) { @holds(hit.item) }
        }
      }
    }

    @schedule.finish(part.batch, if part.value.error is none { none } else { Done {} })
    if part.value.is_empty() { return }
    @put_in_order(part)
    if @result_count >= @limit { @stop_at_limit() }
  }

  fn batch_of(job: Job) -> Batch? { job.batch }
}

fn LimitCounter.place_of(self, batch: Batch) -> Size {
  claim result <= @parts.size and (result == 0 or @parts[result - 1].batch.start < batch.start)
  claim every k in result..@parts.size { @parts[k].batch.start >= batch.start }

  (@parts.find_last_where(part => part.batch.start < batch.start) else -1) + 1
}

fn LimitCounter.put_in_order(edit self, take part: Part<LimitResults<U, E>>) {
  claim every item: Int {
    @holds(item) == ((old self).holds(item) or part.batch.has(item))
  }

  claim every all: List<Hit<U, E>> {
    if (old self).can_take(part, all) and part.value.size() > 0 { @agrees_with(all) }
  }

  proof parts_leave_room(self, part)
  @result_count += part.value.results.size
  @parts.insert(@place_of(part.batch), part)
}

// Drops the parts after the one that reaches the limit, and cancels the items after it.
fn LimitCounter.stop_at_limit(edit self) {
  proved require @result_count >= @limit
  claim @gains_only(none, old self)
  claim every start: Int {
    if @schedule.awaits_scout(start) { (old @schedule).awaits_scout(start) }
  }

  claim every all: List<Hit<U, E>> {
    if (old self).agrees_with(all) { @loses_no_hit(all, old self) }
  }

  while @parts.last() is some(last) {
    // The parts that are left still have enough, so a sequential loop reaches no dropped one.
    invariant @result_count >= @limit and @gains_only(none, old self)
    invariant every all: List<Hit<U, E>> {
      if (old self).agrees_with(all) { @loses_no_hit(all, old self) }
    }

    decreases @parts.size

    proof limit_is_reached(self)
    earlier = @result_count - last.value.results.size
    if earlier < @limit {
      return @schedule.report(Stop { start: last.batch.start, reason: Done {} })
    }

    spec before = self
    @result_count = earlier
    _ = @parts.pop()
    proof last_part_is_spare(self, before)
  }
}

// Call this once there are no more jobs, and all have finished.
pub fn LimitCounter.close(take self) -> LimitResults<U, E> {
  claim result.size() <= @limit
  claim every all: List<Hit<U, E>> {
    if @is_complete(all) { result.is_loop_over(all, 0, all.size, @limit) }
  }

  prove every all: List<Hit<U, E>> {
    if @is_complete(all) { limit_results.cover(@parts, all, 0, all.size, @limit) }
  }

  LimitResults.joined(take @parts, @limit)
}
