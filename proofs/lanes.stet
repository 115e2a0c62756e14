// Why the lanes cover a batch, and why swapping twins puts a map's results back.

part of lanes

// Whether `stop` is the lane's earliest failure, or none if it has none.
spec fn is_lane_stop<E>(first: Int, end: Int, check: pure fn(Int) fails E, stop: Stop<E>?) -> Bool {
  found = stop else return lane_passes(first, end, check)
  first <= found.start < end
    and fails_at(found.start, check, found.reason)
    and lane_passes(first, found.start, check)
}

spec fn lane_passes<E>(first: Int, end: Int, check: pure fn(Int) fails E) -> Bool {
  every i in first..end { (i - first) % lane_count != 0 or passes(i, check) }
}

// Whether each of the first `count` lanes has left its earliest failure in `stops`.
spec fn have_stopped<E>(
  batch: Batch,
  blocks: Blocks,
  stops: [Stop<E>?],
  count: Int,
  check: pure fn(Int) fails E,
) -> Bool {
  count <= stops.size <= lane_count * blocks.count() and every lane in 0..count {
    (first, end) = lane_bounds(batch, blocks, lane)
    is_lane_stop(first, end, check, stops[lane])
  }
}

spec fn lane_of(batch: Batch, blocks: Blocks, item: Int) -> Int {
  block = (item - batch.start) / blocks.block_size
  (item - batch.start - block) % lane_count * blocks.count() + block
}

proof fn is_in_its_lane(batch: Batch, blocks: Blocks, item: Int) {
  require batch.has(item), blocks.item_count == batch.end - batch.start
  require blocks.block_size % lane_count == 0

  spec lane = lane_of(batch, blocks, item)
  claim 0 <= lane < lane_count * blocks.count()
  claim lane_bounds(batch, blocks, lane).0 <= item < lane_bounds(batch, blocks, lane).1
  claim (item - lane_bounds(batch, blocks, lane).0) % lane_count == 0
}

proof fn twins_repeat(start: Size, offset: Size) {
  require start % (lane_count * row_size) == 0,
    offset < lane_count * row_size,
    start + offset <= 1 << 56
  claim twin(start + offset) == start + twin(offset) by bits
}

// Whether twins have been swapped in the lanes before `lane`, and in that one up to `end`.
spec fn are_swapped<U>(rows: [U], before: [U], lane: Int, end: Int) -> Bool {
  rows.size == before.size <= lane_count * row_size and every i in 0..rows.size {
    is_swapped = i % lane_count < lane or (i % lane_count == lane and min(i, twin(i)) < end)
    identical(rows[i], before[if is_swapped { twin_within(i, rows.size) } else { i }])
  }
}
