// The filter that stops at a limit, which every call that takes one is built on. Each block makes
// its own results (limit_results.stet), which the threads count together (limit_counter.stet).

import parallel
import ./blocks { BlockSize }
import ./limit_counter { Done, Job, LimitCounter }
import ./limit_results { Limit, LimitResults }
import ./parts { Part }
import ./plan { Plan }
import ./ranges { Range }
import ./schedule { Batch, BatchSize }
import ./workers { run_jobs }

// Returns the first `limit` results of `f` that aren't none, or fails with any earlier failure. A
// range that's too long for one schedule is run in legs, one after another.
pub fn filter_map_range<U: Owned, E>(
  range: Range,
  limit: Limit,
  f: pure fn(Int) -> U? fails E,
  block_size: BlockSize?,
  max_leg_size: BatchSize = ranges.max_size,
) -> List<U> fails E {
  var all = LimitResults<U, E> {}, rest = range
  while not all.is_final(limit) {
    decreases rest.count()

    size = Int(min(rest.count(), u64(max_leg_size)))
    plan = Plan.new(size, block_size, may_have_far_end: true)
    all.append(find(plan, limit - all.results.size, i => f(rest.at(i))), limit)
    rest = rest.after(size) else break
  }

  all.into_list()
}

// `f` is given each item's index.
fn find<U: Owned, E>(
  plan: Plan,
  limit: Limit,
  f: pure fn(Int) -> U? fails E,
) -> LimitResults<U, E> {
  if plan.threads == 1 { return LimitResults.of(0, plan.item_count, limit, f) }

  source = LimitCounter<U, E>.new(plan.schedule<Done>(can_fail: true), limit)
  finished = run_jobs(source, plan.threads, (take job) => {
    Part { batch: job.batch, value: find_in_batch(plan, job, f) }
  })

  finished.close()
}

fn find_in_batch<U: Owned, E>(
  plan: Plan,
  job: Job,
  f: pure fn(Int) -> U? fails E,
) -> LimitResults<U, E> {
  LimitResults.joined(run_blocks(plan, job, f), job.limit)
}

// Returns a part for each of the batch's blocks. Idle threads help with a shared one's.
pub inline fn run_blocks<U: Owned, E>(
  plan: Plan,
  job: Job,
  f: pure fn(Int) -> U? fails E,
) -> List<Part<LimitResults<U, E>>> {
  blocks = plan.blocks_of(job.batch)
  var parts = List.filled_by(blocks.count(), block => {
    (start, end) = blocks.bounds(block)
    batch = Batch { start: job.batch.start + start, end: job.batch.start + end, role: :alone }
    Part { batch, value: LimitResults<U, E> {} }
  })

  parallel.each_index(parts.size, block => {
    edit part = parts[block]
    part.value = LimitResults.of(part.batch.start, part.batch.end, job.limit, f)
  })

  parts
}
