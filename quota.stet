// The state that threads share in a filter with a limit. No batch can tell by itself that it has
// the last result that's wanted, so their results are counted here as they end.
//
// A batch's results count at once, even if an earlier batch is still running, since that one can
// only bring the stop closer. So threads don't run on behind a slow item once they have enough.

import ./agenda { Part }
import ./finds { Finds, Limit }
import ./schedule { Batch, Schedule, Stop }

// A batch, and the most results that could still be wanted from it.
pub data Job { batch: Batch, limit: Limit }

// The schedule only cancels the later items. The parts say whether the loop fails.
pub data Done {}

pub type Quota<U: Owned, E> {
  pub readonly schedule: Schedule<Done>,
  pub readonly limit: Limit,
  // The batches that found anything, in order. Only the last may reach the limit.
  parts: List<Part<Finds<U, E>>> = [],
  result_count: Size = 0,
}

pub fn Quota.new(take schedule: Schedule<Done>, limit: Limit) -> Quota<U, E> {
  Quota { schedule, limit }
}

pub fn Quota.next_job(edit self) -> Job? {
  batch = try @schedule.next_batch()
  if batch.role is :tick { return Job { batch, limit: 0 } }

  // There are usually far fewer parts after the batch than before it.
  later = count_results(@parts[@place_of(batch)..])
  Job { batch, limit: @limit - (@result_count - later) }
}

fn count_results<U: Owned, E>(parts: [Part<Finds<U, E>>]) -> Int {
  parts.sum(part => part.value.results.size)
}

fn Quota.place_of(self, batch: Batch) -> Size {
  (@parts.find_last_where(part => part.batch.start < batch.start) else -1) + 1
}

pub fn Quota.finish_job(edit self, take part: Part<Finds<U, E>>) {
  @schedule.finish(part.batch, if part.value.error is none { none } else { Done {} })
  if part.value.is_empty() { return }

  @result_count += part.value.results.size
  @parts.insert(@place_of(part.batch), part)
  if @result_count >= @limit { @stop_at_limit() }
}

// Drops the parts after the one that reaches the limit, and cancels the items after it.
fn Quota.stop_at_limit(edit self) {
  while @parts.last() is some(last) {
    decreases @parts.size

    earlier = @result_count - last.value.results.size
    if earlier < @limit {
      return @schedule.report(Stop { start: last.batch.start, reason: Done {} })
    }

    @result_count = earlier
    _ = @parts.pop()
  }
}

// Call this once there are no more jobs, and all have finished.
pub fn Quota.close(take self) -> Finds<U, E> {
  var pieces = List<Finds<U, E>>()
  for part in take @parts { pieces.push(take part.value) }
  Finds.joined(pieces, @limit)
}
