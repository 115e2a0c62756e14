import random
import ./helpers/failures { BadItem, unless_in }
import ./helpers/simulated_threads { play }
import ./rows { Job }
import ./schedule { Pace, Schedule }

test subtree_size {
  10, 1, 4, false            => 1
  1000, 4, 4, false          => 32
  100_000, 64, 4, false      => 64
  20_000_000, 1024, 4, false => 8192
  20_000_000, 1024, 4, true  => 1024
}

expect is_large<[Int; 200]>() and not is_large<F64>() and not is_large<List<Int>>()

fn grouping(letters: Str) -> Text {
  chars = letters.char_list()
  fold_subtree(
    0,
    chars.size,
    2,
    "",
    (edit text, i) => text.push_char(chars[i]),
    (edit left, take right) => left = "({left} {right})",
  )
}

test grouping {
  "abcde"             => "((ab cd) e)"
  "abcdefghijklmnop"  => "(((ab cd) (ef gh)) ((ij kl) (mn op)))"
  "abcdefghijklmnopq" => "((((ab cd) (ef gh)) ((ij kl) (mn op))) q)"
}

type UpTo64 = Int where 2 <= it <= 64
type BlockCount = Int where 1 <= it <= 1100

// The tree as it's documented, from the top down.
fn plain_grouping(first: Int, count: Int) -> Text {
  if count == 1 { return "{first}" }
  var left = 1
  while 2 * left < count { left *= 2 }
  "({plain_grouping(first, left)} {plain_grouping(first + left, count - left)})"
}

fn bracket(edit left: Text, take right: Text) { left = "({left} {right})" }

test "the grouping is the same for any number of threads" (
  count: BlockCount,
  threads: ThreadCount,
) {
  plan = Plan { item_count: count, threads, block_size: 1, max_batch_size: 128 }
  expected = plain_grouping(0, count)
  expect reduce(plan, start => "{start}", bracket) == expected

  // A loop that may fail is batched differently.
  fallible = reduce(
    plan,
    start => if start < count { "{start}" } else { fail BadItem { item: start } },
    bracket,
  )
  expect fallible == expected
}

test "any order of finishing gives the same grouping, or the earliest error" (
  count: BlockCount,
  threads: UpTo64,
  bad: List<u8>,
  seed: u64,
) {
  pace = each(Pace.all)
  var state = Rows<Tree<Text>, BadItem>.new(Schedule.new(count, threads, pace, 32))
  var running = List<Job<Tree<Text>>>(), rng = random.new(seed)
  loop {
    while running.size < threads and state.next_job() is some(job) { running.push(job) }
    if running.is_empty() { break }

    // With an odd seed, the oldest job is slow.
    slow = Int(running.size > 1 and seed % 2 == 1)
    job = running.remove(slow + rng.below(running.size - slow))
    state.finish_job(do_fold_job(job, item => "{unless_in(bad.map(Int), item)}", bracket))
  }

  if bad.min() is some(start) and start < count {
    expect state.close() fails BadItem { item: Int(start) }
  } else {
    expect join_row(state.close(), bracket).into_root(bracket) == plain_grouping(0, count)
  }
}

// In a test, jobs never overlap, so a loop that may fail doesn't come to share a long batch.
test "a shared batch's fold fails with its earliest error" (first: u8, later: List<u8>) {
  plan = Plan { item_count: 256, threads: 4, block_size: each(1, 3), max_batch_size: 256 }
  batch = Batch { start: first / 2, end: 256, role: :shared }
  bad = (later.filter(item => item > first) + [first, 255]).map(Int)
  expect reduce_batch(
    batch,
    item => unless_in(bad, item),
    (edit sum, take n) => sum += n,
  ) fails BadItem { item: Int(first) }
}

test "with blocks of one item, slow neighbors run side by side" {
  can_fail = each(false, true)
  subtrees = subtrees_for(2000, 1, 4, can_fail)
  var played = plan_for(subtrees, 1, 4).schedule<BadItem>(can_fail)
  time = play(edit played, 2000, batch => {
    expect (batch.end - batch.start) * subtrees.block_size == 1
    if 1 <= batch.start <= 8 { 10_000_000 } else { 200 }
  })

  expect time < 21ms
}

type UpTo8 = Int where 2 <= it <= 8
type Turn = Int where 0 <= it <= 300

// Each of the `slow` turns leaves the job that's next to end stuck for good, unless it's a tick.
test "totals don't pile up behind slow jobs, and the other threads go on" (
  threads: UpTo8,
  slow: List<Turn>,
  seed: u64,
) {
  (wanted, can_fail) = (each(none, some(250_000)), each(false, true))
  plan = plan_for(subtrees_for(1 << 50, wanted, threads, can_fail), wanted, threads)
  var state = Rows<(), BadItem>.new(plan.schedule<BadItem>(can_fail))
  var running = List<Job<()>>(), rng = random.new(seed), free = Int(threads), held = 0
  for turn in 0..1500 {
    while running.size < free and state.next_job() is some(job) { running.push(job) }
    expect not running.is_empty() and held <= threads * if wanted is none { 32 } else { 8 }

    job = running.remove(rng.below(running.size))
    is_tick = job is :run(batch) and batch.role is :tick
    if free > 1 and not is_tick and slow.any(at => at == turn) {
      free -= 1
      continue
    }

    match job {
      :run(batch) => {
        held += Int(not is_tick)
        state.finish_job(:ran(Part { batch, value: () }))
      }
      :join(row) => {
        held -= row.parts.size - 1
        batch = Batch { start: row.start, end: row.end, role: :alone }
        state.finish_job(:joined(Part { batch, value: () }))
      }
    }
  }
}
