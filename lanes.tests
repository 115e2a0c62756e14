import ./helpers/failures { BadItem }

type Length = Int where 0 <= it <= 5000
type LaneSize = Int where 1 <= it <= 40

test "a map's results come back in order" (size: Length) {
  xs = List.filled_by(size, i => i)
  expect map(xs.size, x => "{x}") == xs.map(x => "{x}")
}

test "a map's results are in order where the last rows are short or missing" {
  xs = List.filled_by(each(2048, 2049, 2560, 2563, 3073, 3584, 3587, 4095), i => i)
  expect map(xs.size, x => -x) == xs.map(x => -x)
}

test "four neighbors are made in four different rows" (first: u16) {
  rows = List.filled_by(4, k => twin(Int(first) * 4 + k) / row_size)
  expect Set.of(rows).size == 4
}

test "a thread that takes eight lanes in a row gets few of eight slow items" {
  batch = Batch { start: 0, end: 4096, role: :shared }
  blocks = Blocks.new(4096, lane_count * max_lane_size)
  (first_slow, gap) = (each(0, 77, 1234), each(1, 256, 300))
  slow = List.filled_by(8, k => first_slow + k * gap)
  counts = List.filled_by(lane_count * blocks.count(), lane => {
    (first, end) = lane_bounds(batch, blocks, lane)
    slow.count(item => first <= item < end and (item - first) % lane_count == 0)
  })

  expect counts.sum() == 8
  for lane in 0..counts.size { expect counts[lane..].first_items(8).sum() <= 3 }
}

test "the earliest failure in the batch wins, whichever lane it's in" (
  start: u8,
  size: u8,
  lane_size: LaneSize,
  bad: List<u8>,
) {
  batch = Batch { start, end: Int(start) + size, role: :shared }
  check_each(batch, lane_size, x => {
    expect batch.start <= x < batch.end
    if bad.any(item => item == x) { fail BadItem { item: x } }
  }) catch failure {
    expect bad.map(Int).filter(item => batch.start <= item < batch.end).min() == failure.item
    return
  }

  expect not bad.any(item => batch.start <= item < batch.end)
}
