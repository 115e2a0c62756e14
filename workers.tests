data BadBlock { start: Int }

test "one thread runs nothing past a failure" (bad: u8) {
  plan = Plan { item_count: 256, threads: 1, block_size: 1, max_batch_size: 128 }
  expect plan.each(
    batch => for start in batch.start..batch.end {
      expect start <= bad
      if start == bad { fail BadBlock { start } }
    }
  ) fails BadBlock { start: Int(bad) }
}

type BlockCount = Int where 1 <= it <= 1100

// The tree as it's documented, from the top down.
fn plain_grouping(first: Int, count: Int) -> Text {
  if count == 1 { return "{first}" }
  var left = 1
  while 2 * left < count { left *= 2 }
  "({plain_grouping(first, left)} {plain_grouping(first + left, count - left)})"
}

fn bracket(edit left: Text, take right: Text) { left = "({left} {right})" }

test "the grouping is the same for any number of threads" (
  count: BlockCount,
  threads: ThreadCount,
) {
  plan = Plan { item_count: count, threads, block_size: 1, max_batch_size: 128 }
  expected = plain_grouping(0, count)
  expect plan.reduce(start => "{start}", bracket) == expected

  // A loop that may fail is batched differently.
  fallible =
    plan.reduce(start => if start < count { "{start}" } else { fail BadBlock { start } }, bracket)
  expect fallible == expected
}

test "a long list is put together in order" (count: BlockCount, threads: ThreadCount, kept: u8) {
  plan = Plan { item_count: count, threads, block_size: 3, max_batch_size: 16 }
  xs = List.filled_by(count, i => i)
  expect plan.concat((start, end) => xs[start..end].filter(x => x * x % 256 <= kept))
    == xs.filter(x => x * x % 256 <= kept)
}

fn unless_bad(bad: [u8], item: Int) -> Int {
  if bad.any(start => start == item) { fail BadBlock { start: item } }
  item
}

// In a test, jobs never overlap, so a loop that may fail doesn't come to share a long batch.
test "a shared batch fails with its earliest error" (first: u8, later: List<u8>) {
  plan = Plan { item_count: 256, threads: 4, block_size: each(1, 3), max_batch_size: 256 }
  batch = Batch { start: first / 2, end: 256, role: :shared }
  bad = later.filter(item => item > first) + [first, 255]
  expect plan.list_batch(
    batch,
    (start, end) => List.filled_by(end - start, k => unless_bad(bad, start + k)),
  ) fails BadBlock { start: Int(first) }
  expect reduce_batch(
    batch,
    item => unless_bad(bad, item),
    (edit sum, take n) => sum += n,
  ) fails BadBlock { start: Int(first) }
}
