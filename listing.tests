import ./helpers/failures { BadItem, unless_in }
import ./schedule { ThreadCount }

type ItemCount = Int where 1 <= it <= 1100

test "a long list is put together in order" (count: ItemCount, threads: ThreadCount, kept: u8) {
  plan = Plan { item_count: count, threads, block_size: 3, max_batch_size: 16 }
  xs = List.filled_by(count, i => i)
  expect concat(plan, (start, end) => xs[start..end].filter(x => x * x % 256 <= kept))
    == xs.filter(x => x * x % 256 <= kept)
}

// In a test, jobs never overlap, so a loop that may fail doesn't come to share a long batch.
test "a shared batch's list fails with its earliest error" (first: u8, later: List<u8>) {
  plan = Plan { item_count: 256, threads: 4, block_size: each(1, 3), max_batch_size: 256 }
  batch = Batch { start: first / 2, end: 256, role: :shared }
  bad = (later.filter(item => item > first) + [first, 255]).map(Int)
  expect list_batch(
    plan,
    batch,
    (start, end) => List.filled_by(end - start, k => unless_in(bad, start + k)),
  ) fails BadItem { item: Int(first) }
}
