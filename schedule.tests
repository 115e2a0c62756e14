import random
import ./helpers/failures { BadItem }
import ./helpers/simulated_threads { play }

// The sizes of the batches that are handed out while only the scouts and ticks end.
fn batch_sizes(item_count: Size, threads: Int, pace: Pace) -> List<Int> {
  var schedule = Schedule<BadItem>.new(item_count, threads, pace, 128), sizes = List<Int>()
  while schedule.next_batch() is some(batch) {
    if batch.role is not :tick { sizes.push(batch.end - batch.start) }
    if batch.role is :scout | :tick { schedule.finish(batch, none) }
  }

  sizes
}

test "batches shrink toward the end" {
  expect batch_sizes(640, 2, :to_the_end) == [128, 128, 128, 128, 64, 32, 32]
}

test "a loop that may stop begins with single items, if the first is slow" {
  expect batch_sizes(32, 2, :may_stop) == List.filled(32, 1)
}

test "batches cover the items, and none is too long" (
  item_count: u16,
  threads: ThreadCount,
  pace: Pace,
) {
  sizes = batch_sizes(item_count, threads, pace)
  expect sizes.sum() == item_count
  expect sizes.all(size => size <= 128)
}

test "in any order of finishing, a loop that may stop hands out each item once" (
  item_count: u16,
  threads: ThreadCount,
  seed: u64,
) {
  var schedule = Schedule<BadItem>.new(item_count, threads, :may_stop, 4096), rng = random.new(seed)
  var under_way = List<Batch>(), finished = List<Batch>()
  loop {
    while under_way.size < threads and schedule.next_batch() is some(batch) {
      under_way.push(batch)
    }

    if under_way.is_empty() { break }

    // With an odd seed, the oldest batch is slow.
    slow = if under_way.size > 1 and seed % 2 == 1 and rng.below(2000) > 0 { 1 } else { 0 }
    batch = under_way.remove(slow + rng.below(under_way.size - slow))
    schedule.finish(batch, none)
    if batch.role is not :tick { finished.push(batch) }
  }

  var covered = 0
  for batch in finished.sorted_by(batch => batch.start) {
    expect batch.start == covered
    covered = batch.end
  }

  expect covered == item_count
}

test "a failure ends the handing out, and an earlier one replaces it" {
  var schedule = Schedule<BadItem>.new(100, 4, :may_stop, 128)
  while schedule.claimed < 4 and schedule.next_batch() is some(batch) {
    if batch.role is :tick { schedule.finish(batch, none) }
  }

  for item in [2, 1, 3] {
    schedule.report(Stop { start: item, reason: BadItem { item } })
    expect schedule.next_batch() is none
  }

  expect schedule.fail_if_stopped() fails BadItem { item: 1 }
}

// Plays a search of a million items that take a nanosecond each up to the match, and a millisecond
// each after it. The thread that meets the match loses its core for `stall`. Returns the total
// time.
fn time_to_stop(threads: ThreadCount, at: Size, stall: Duration) -> Duration {
  var schedule = Schedule<BadItem>.new(1_000_000, threads, :may_stop, 32_768)
  time = play(edit schedule, at, batch => {
    cheap = (min(batch.end, at + 1) - batch.start).clamp(0, batch.end - batch.start)
    has_match = batch.start <= at < batch.end
    slow = if has_match and batch.role is not :shared { 0 } else { batch.end - batch.start - cheap }
    delay = if has_match { 1000 * stall.micros() } else { 200 }
    delay + cheap + 1_000_000 * slow
  })

  expect schedule.fail_if_stopped() fails BadItem { item: at }
  time
}

type Threads = Int where 2 <= it <= 16
type Position = Int where 5000 <= it < 900_000

test "slow items after the stop cost no more than a few of them" (threads: Threads, at: Position) {
  expect time_to_stop(threads, at, 0ms) < 35ms
  expect time_to_stop(threads, at, 20ms) < 55ms
}

expect time_to_stop(4, 500_000, 0ms) < 1.5ms

test "slow items after the stop cost little if the opening ends just short of a subtree's end" {
  expect time_to_stop(2, 6148, 20ms) < 55ms
}

test "a stop in the opening costs none of the slow items" {
  expect time_to_stop(each(2, 4, 64), each(0, 700, 15_000), 0ms) < 50us
}

test "slow items after the stop cost little if a thread that's behind loses its core for long" {
  var schedule = Schedule<BadItem>.new(1_000_000, each(3, 4, 8), :may_stop, 32_768)
  stalled = each(0, 16_383, 16_400, 400_000)
  time = play(edit schedule, 500_000, batch => {
    is_cut_short = batch.start <= 500_000 < batch.end and batch.role is not :shared
    slow = if is_cut_short { 0 } else { max(batch.end - max(batch.start, 500_001), 0) }
    stall = if batch.start <= stalled < batch.end { 100_000_000 } else { 200 }
    stall + batch.end - batch.start + 1_000_000 * slow
  })

  expect time < 101ms
}

// Plays a search whose items take a nanosecond each before `first_slow`, and `cost` from there on.
fn time_with_slow_tail(
  take schedule: Schedule<BadItem>,
  first_slow: Size,
  at: Size,
  cost: Duration,
) -> Duration {
  time = play(edit schedule, at, batch => {
    is_cut_short = batch.start <= at < batch.end and batch.role is not :shared
    end = if is_cut_short { at + 1 } else { batch.end }
    200 + end - batch.start + 1000 * cost.micros() * max(end - max(batch.start, first_slow), 0)
  })

  expect schedule.fail_if_stopped() fails BadItem { item: at }
  time
}

test "slow items after the stop are canceled even if some before it are slow too" {
  schedule = Schedule<BadItem>.new(1_000_000, 4, :may_stop, 32_768)
  expect time_with_slow_tail(schedule, 500_000, 500_100, 1ms) < 400ms
}

// With two threads, none is left to time a scout.
type ThreeOrMore = Int where 3 <= it <= 16
type Millis = Int where 1 <= it <= 20

test "wherever the slow items begin, a search is only about a step behind a sequential one" (
  threads: ThreeOrMore,
  size: Position,
  seed: u64,
  millis: Millis,
) {
  var rng = random.new(seed)
  at = rng.below(size)
  first_slow = max(at - rng.below(1 << rng.below(15)), 0)
  schedule = Schedule<BadItem>.new(size, threads, :may_stop, each(32_768, 262_144))
  cost = 1ms * millis
  expect time_with_slow_tail(schedule, first_slow, at, cost) < cost * (at - first_slow + 400)
}

// Plays a loop that may stop, but doesn't. Its `slow` items take 13 ms each.
fn time_with_slow_items(item_count: Size, threads: ThreadCount, slow: [Int]) -> Duration {
  var schedule = Schedule<BadItem>.new(item_count, threads, :may_stop, item_count / 8)
  play(edit schedule, item_count, batch => {
    200 + batch.end - batch.start + 13_000_000 * slow.count(item => batch.start <= item < batch.end)
  })
}

// The items that are `from_end` before the last of each eighth.
fn in_each_eighth(item_count: Size, from_end: Size) -> List<Int> {
  List.filled_by(8, k => (k + 1) * item_count / 8 - 1 - from_end)
}

test "slow items overlap, whether a first scout, a second one or a batch meets them" {
  (size, threads) = (each(131_072, 1_048_576), each(2, 4, 8))
  slow = in_each_eighth(size, each(0, 1, 32, 33, 9000))
  expect time_with_slow_items(size, threads, slow) < 13ms * (8 / threads) + 4ms
}

test "slow items overlap if a batch has another besides its last" {
  size = each(131_072, 1_048_576)
  slow = in_each_eighth(size, 0) + in_each_eighth(size, each(1, 33, 9000))
  expect time_with_slow_items(size, 4, slow) < 13ms * (16 / 4 + 1) + 4ms
}

test "slow items overlap near the start of a long slice, where the opening meets them" {
  var schedule = Schedule<BadItem>.new(20_000_000, 4, :may_stop, 65_536)
  slow = List.filled_by(8, k => 5000 + 4000 * k)
  time = play(edit schedule, 20_000_000, batch => {
    200
      + batch.end
      - batch.start
      + 100_000_000 * slow.count(item => batch.start <= item < batch.end)
  })

  expect time < 210ms
}

// A job costs about as much as a thousand cheap items. Ticks only use threads that would be idle.
test "cheap items take few jobs, and few ticks" {
  var schedule =
    Schedule<BadItem>.new(1_000_000, each(2, 4, 16), each(Pace.to_the_end, :may_stop), 32_768)
  var jobs = 0, ticks = 0
  _ = play(edit schedule, 1_000_000, batch => {
    if batch.role is :tick { ticks += 1 } else { jobs += 1 }
    200 + batch.end - batch.start
  })

  for_job_size = if schedule.pace is :may_stop { 1_000_000 / 4096 } else { 0 }
  expect jobs < 250 + for_job_size and ticks < 32
}

// On the cheapest items, handing out a job takes as long as running it.
test "threads don't wait for the scouts of each batch" {
  var schedule = Schedule<BadItem>.new(20_000_000, each(3, 4, 8), :may_stop, 65_536), ticks = 0
  _ = play(edit schedule, 20_000_000, batch => {
    if batch.role is :tick { ticks += 1 }
    if batch.role is :tick { 200 } else { 1000 + (batch.end - batch.start) / 4 }
  })

  expect ticks < max_ticks + 32  // The opening takes `max_ticks` of them.
}
