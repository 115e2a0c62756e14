data Broken { item: Int }

fn batch_sizes(item_count: Size, threads: Int, pace: Pace) -> List<Int> {
  var schedule = Schedule<Broken>.new(item_count, threads, pace, 128), sizes = List<Int>()
  while schedule.next_batch() is some(batch) { sizes.push(batch.end - batch.start) }
  sizes
}

test "batches shrink toward the end" {
  expect batch_sizes(640, 2, :to_the_end) == [128, 128, 128, 128, 64, 32, 32]
}

test "a loop that may stop begins with single items" {
  expect batch_sizes(32, 2, :may_stop) == [1, 1, 1, 1, 1, 1, 1, 1, 2, 2, 2, 2, 4, 4, 4, 4]
}

test "batches cover the items, and none is too long" (
  item_count: u16,
  threads: ThreadCount,
  pace: Pace,
) {
  sizes = batch_sizes(item_count, threads, pace)
  expect sizes.sum() == item_count
  expect sizes.all(size => size <= 128)
}

test "a failure ends the handing out, and an earlier one replaces it" {
  var schedule = Schedule<Broken>.new(100, 4, :may_stop, 128)
  for _ in 0..4 { _ = schedule.next_batch() }
  for item in [2, 1, 3] {
    schedule.report(Stop { start: item, reason: Broken { item } })
    expect schedule.next_batch() is none
  }

  expect schedule.fail_if_stopped() fails Broken { item: 1 }
}
