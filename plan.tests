// These play a plan's schedule on simulated threads.

import random
import ./folding
import ./helpers/failures { BadItem }
import ./helpers/simulated_threads { play }

// Plays a loop that fails at `stop`, and returns the size of the longest job that was handed out.
fn longest_job(plan: Plan, stop: Int, nanoseconds: fn(Batch) -> Int) -> Int {
  var played = plan.schedule<BadItem>(can_fail: true), longest = 0
  _ = play(edit played, stop, batch => {
    longest = max(longest, batch.end - batch.start)
    200 + nanoseconds(batch)
  })

  expect played.fail_if_stopped() fails BadItem { item: stop }
  longest
}

// Has the test try both a map's plan and a search's, with and without a far end.
fn each_plan(item_count: Size, threads: ThreadCount, block_size: BlockSize? = none) -> Plan {
  may_have_far_end = each(false, true)
  plan = each(
    Plan.new(item_count, block_size, may_have_far_end),
    Plan.without_results(item_count, block_size, may_have_far_end),
  )
  Plan { ..plan, threads }
}

test "no job has more than 41 slow items, if one in 100 is slow after the stop" {
  plan = each_plan(1_000_000, threads: each(2, 3, 4, 64))
  longest = longest_job(plan, 300_000, batch => {
    slow = max(batch.end, 300_000) / 100 - max(batch.start, 300_000) / 100
    expect slow <= 41
    batch.end - batch.start + 1_200_000 * slow
  })

  expect longest <= 4096
}

test "no job in a slow tail is over 4,096 items, though two threads can't time a scout" {
  plan = each_plan(1_000_000, threads: 2)
  longest = longest_job(plan, 500_100, batch => {
    slow = max(batch.end, 500_000) - max(batch.start, 500_000)
    batch.end - batch.start + 100_000 * slow
  })

  expect longest <= 4096
}

// How many items are in the longest job of a fold that fails at the item `stop`.
fn longest_fold_job(item_count: Size, threads: ThreadCount, stop: Int, nanoseconds: Int) -> Int {
  subtrees = folding.subtrees_for(item_count, none, threads, can_fail: true)
  size = subtrees.block_size
  plan = folding.plan_for(subtrees, none, threads)
  size * longest_job(plan, stop / size, batch => (batch.end - batch.start) * size * nanoseconds)
}

test "a fold's jobs are measured in items, and not in blocks" {
  expect longest_fold_job(20_000_000, each(2, 4), stop: 6_000_000, nanoseconds: 1) <= 4096
}

type Several = Int where 2 <= it <= 64

// A length is only a number here, so these go up to where one block is far over 4,096 items.
test "at any length, a loop that may stop keeps every job within 4,096 items" (
  threads: Several,
  seed: u64,
) {
  var rng = random.new(seed)
  size = 1 + rng.below(1 << rng.below(40))
  stop = rng.below(min(size, 2_000_000))
  cost = 1 << rng.below(10)
  plan = each_plan(size, threads)
  expect longest_job(plan, stop, batch => (batch.end - batch.start) * cost) <= 4096
  expect longest_fold_job(size, threads, stop, cost) <= max(4096, blocks.default_size(size))
}

test "at any length, no job reaches far past the finished work" (threads: Several, seed: u64) {
  var rng = random.new(seed)
  size = 1 + rng.below(1 << rng.below(56))
  var played = each_plan(size, threads).schedule<BadItem>(can_fail: true)
  var running = List<Batch>(), finished = 0
  for _ in 0..2000 {
    while running.size < threads and played.next_batch() is some(batch) {
      expect batch.end <= finished + finished / 2 + threads
      expect finished >= 32 or batch.end - batch.start <= 1
      running.push(batch)
    }

    if running.is_empty() { break }
    batch = running.remove(rng.below(running.size))
    played.finish(batch, none)
    finished += batch.end - batch.start
  }
}

test "a caller's block_size takes the place of 4,096 items" {
  block_size = each(100, 4096, 50_000)
  plan = each_plan(1_000_000, 4, block_size)
  expect longest_job(plan, 300_000, batch => batch.end - batch.start) == block_size
}

fn range_search(item_count: Size, threads: ThreadCount = 4) -> Plan {
  Plan { ..Plan.without_results(item_count, may_have_far_end: true), threads }
}

// Plays a search whose numbers take 0.1 ms each from `first_slow` on. Nobody helps with a job.
fn time_to_match(plan: Plan, first_slow: Int, at: Int) -> Duration {
  var played = plan.schedule<BadItem>(can_fail: true)
  time = play(edit played, at, batch => {
    is_cut_short = batch.start <= at < batch.end and batch.role is not :shared
    end = if is_cut_short { at + 1 } else { batch.end }
    200 + end - batch.start + 100_000 * max(end - max(batch.start, first_slow), 0)
  })

  expect played.fail_if_stopped() fails BadItem { item: at }
  time
}

test "four threads halve the time of a slow search, wherever its range ends" {
  expect time_to_match(range_search(each(40_000, 1 << 56)), 0, 20_000) < 1s
}

test "a far end costs little, wherever the slow numbers begin" {
  (first_slow, at) = each((0, 100), (20, 100), (100, 500), (300, 3000), (9000, 12_000), (0, 20_000))
  threads = each(4, 8)
  near = time_to_match(range_search(2 * at, threads), first_slow, at)
  far = time_to_match(range_search(each(1_000_000, 1 << 56), threads), first_slow, at)
  expect far < near * 3 / 2
}

fn jobs_after_a_slow_start(plan: Plan, at: Int) -> Int {
  var played = plan.schedule<BadItem>(can_fail: true), jobs = 0
  _ = play(edit played, at, batch => {
    if batch.role is not :tick { jobs += 1 }
    200 + batch.end - batch.start + 1_000_000 * (min(batch.end, 1000) - min(batch.start, 1000))
  })

  jobs
}

test "a far end doesn't keep the steps short for longer after a slow scout" {
  near = jobs_after_a_slow_start(range_search(20_000_000), 10_000_000)
  expect jobs_after_a_slow_start(range_search(1 << 56), 10_000_000) < near * 9 / 8
}

test "a far end leaves the first numbers their lanes, and blocks that idle threads can claim" {
  plan = range_search(1 << 56)
  expect plan.suits_lanes(100_000) and not plan.suits_lanes(1_000_000)

  batch = Batch { start: 1_000_000, end: 1_004_096, role: :shared }
  expect plan.blocks_of(batch).block_size == 256
}
