data Broken { block: Int }

fn batch_sizes(block_count: Size, threads: Int, pace: Pace) -> List<Int> {
  var schedule = Schedule<Broken>.new(block_count, threads, pace), sizes = List<Int>()
  while schedule.next_batch() is some(batch) { sizes.push(batch.size) }
  sizes
}

test "batches shrink toward the end" {
  expect batch_sizes(640, 2, :to_the_end) == [128, 128, 128, 128, 64, 32, 16, 8, 4, 2, 1, 1]
}

test "a short loop that can't stop is one batch" {
  expect batch_sizes(300, 4, :to_the_end) == [300]
}

test "a loop that may stop begins with single blocks" {
  expect batch_sizes(32, 2, :may_stop) == [1, 1, 1, 1, 1, 1, 1, 1, 2, 2, 2, 2, 4, 4, 4, 2, 1, 1]
}

test "batches cover the blocks, and leave some for each thread" (
  block_count: u16,
  threads: ThreadCount,
  pace: Pace,
) {
  sizes = batch_sizes(block_count, threads, pace)
  expect sizes.sum() == block_count
  if pace is :to_the_end and block_count <= 512 {
    expect sizes.size <= 1
    return
  }

  expect sizes.size >= min(Int(block_count), threads)
  expect sizes.all(size => size <= 128)
}

test "a failure ends the handing out, and an earlier one replaces it" {
  var schedule = Schedule<Broken>.new(100, 4, :may_stop)
  for _ in 0..4 { _ = schedule.next_batch() }
  for block in [2, 1, 3] {
    schedule.report(Stop { first: block, reason: Broken { block } })
    expect schedule.next_batch() is none
  }

  expect schedule.fail_if_stopped() fails Broken { block: 1 }
}
