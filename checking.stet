// The loop that only fails or succeeds, which every search is built on.

import parallel
import ./blocks { BlockSize, Blocks }
import ./lanes
import ./plan { Plan, start_of }
import ./proofs/sequential { all_pass, is_first_failure }
import ./ranges { Range }
import ./schedule { Batch, BatchSize }
import ./stretch
import ./workers { BatchEnd, run_jobs }

// Calls `check` with each of the range's numbers, or fails with its earliest failure. A range
// that's too long for one schedule is run in legs, one after another.
pub fn check_range<E>(
  range: Range,
  check: pure fn(Int) fails E,
  block_size: BlockSize?,
  max_leg_size: BatchSize = ranges.max_size,
) fails E {
  var rest = range
  loop {
    decreases rest.count()

    size = Int(min(rest.count(), u64(max_leg_size)))
    check_each(
      Plan.without_results(size, block_size, may_have_far_end: true),
      i => check(rest.at(i)),
    )
    rest = rest.after(size) else return
  }
}

// Calls `check` with each item's index, or fails with its earliest failure.
pub fn check_each<E>(plan: Plan, check: pure fn(Int) fails E) fails E {
  each_batch(plan, batch => check_batch(plan, batch, plan.suits_lanes(batch.start), check))
}

// Calls `run` with batches that cover the items, or fails as the earliest call that fails does.
fn each_batch<E>(plan: Plan, run: pure fn(Batch) fails E) fails E {
  can_fail = not (E is nothing)
  if plan.only_batch(can_fail) is some(batch) { return run(batch) }

  run_jobs(plan.schedule<E>(can_fail), plan.threads, (take batch) => {
    run(batch) catch reason { return BatchEnd { batch, reason: some(reason) } }
    BatchEnd<E> { batch }
  }).fail_if_stopped()
}

pub inline fn check_batch<E>(plan: Plan, batch: Batch, in_lanes: Bool, check: pure fn(Int) fails E)
    fails E {
  blocks = plan.blocks_of(batch)
  if in_lanes and batch.role is :shared {
    lanes.check_each(batch, blocks.block_size, check)
  } else {
    each_block(blocks.count(), block => check_block(batch, blocks, block, check))
  }
}

// A thread that finds nothing left to claim joins the parallel loop over a shared batch's blocks.
// So a slow item doesn't hold up its whole batch, but only its block.
fn each_block<E>(count: Size, visit: pure fn(Size) fails E) fails E {
  claim if succeeds {
    every block in 0..count { E is nothing or visit(block) succeeds }
  }

  claim if fails reason {
    any block in 0..count {
      visit(block) fails failure
        and identical(failure, reason)
        and every earlier in 0..block { visit(earlier) succeeds }
    }
  }

  parallel.each_index(count, block => visit(block))
}

fn check_block<E>(batch: Batch, blocks: Blocks, block: Size, check: pure fn(Int) fails E) fails E {
  spec start = start_of(batch, blocks, block)
  spec end = start_of(batch, blocks, block + 1)
  claim if succeeds { all_pass(start, end, check) }
  claim if fails reason { is_first_failure(start, end, check, reason) }

  (first, after) = blocks.bounds(block)
  stretch.check_each(batch.start + first, batch.start + after, check)
}
