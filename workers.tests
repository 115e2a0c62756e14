import random
import ./helpers/failures { BadItem, unless_in }

test "one thread runs nothing past a failure" (bad: u8) {
  plan = Plan { item_count: 256, threads: 1, block_size: 1, max_batch_size: 128 }
  expect each_batch(
    plan,
    batch => for start in batch.start..batch.end {
      expect start <= bad
      if start == bad { fail BadItem { item: start } }
    },
  ) fails BadItem { item: Int(bad) }
}

type Several = Int where 2 <= it <= 64
type BlockCount = Int where 1 <= it <= 1100

// The tree as it's documented, from the top down.
fn plain_grouping(first: Int, count: Int) -> Text {
  if count == 1 { return "{first}" }
  var left = 1
  while 2 * left < count { left *= 2 }
  "({plain_grouping(first, left)} {plain_grouping(first + left, count - left)})"
}

fn bracket(edit left: Text, take right: Text) { left = "({left} {right})" }

test "the grouping is the same for any number of threads" (
  count: BlockCount,
  threads: schedule.ThreadCount,
) {
  plan = Plan { item_count: count, threads, block_size: 1, max_batch_size: 128 }
  expected = plain_grouping(0, count)
  expect reduce(plan, start => "{start}", bracket) == expected

  // A loop that may fail is batched differently.
  fallible = reduce(
    plan,
    start => if start < count { "{start}" } else { fail BadItem { item: start } },
    bracket,
  )
  expect fallible == expected
}

test "and for any order of finishing, which also gives the earliest error" (
  count: BlockCount,
  threads: Several,
  bad: List<u8>,
  seed: u64,
) {
  pace = each(schedule.Pace.all)
  var state = Rows<Tree<Text>, BadItem>.new(schedule.Schedule.new(count, threads, pace, 32))
  var running = List<rows.Job<Tree<Text>>>(), rng = random.new(seed)
  loop {
    while running.size < threads and state.next_job() is some(job) { running.push(job) }
    if running.is_empty() { break }

    // With an odd seed, the oldest job is slow.
    slow = Int(running.size > 1 and seed % 2 == 1)
    job = running.remove(slow + rng.below(running.size - slow))
    state.finish_job(do_fold_job(job, item => "{unless_in(bad.map(Int), item)}", bracket))
  }

  if bad.min() is some(start) and start < count {
    expect state.close() fails BadItem { item: Int(start) }
  } else {
    expect join_row(state.close(), bracket).into_root(bracket) == plain_grouping(0, count)
  }
}

// In a test, jobs never overlap, so a loop that may fail doesn't come to share a long batch.
test "a shared batch's fold fails with its earliest error" (first: u8, later: List<u8>) {
  plan = Plan { item_count: 256, threads: 4, block_size: each(1, 3), max_batch_size: 256 }
  batch = Batch { start: first / 2, end: 256, role: :shared }
  bad = (later.filter(item => item > first) + [first, 255]).map(Int)
  expect reduce_batch(
    batch,
    item => unless_in(bad, item),
    (edit sum, take n) => sum += n,
  ) fails BadItem { item: Int(first) }
}
