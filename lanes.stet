// Keeps slow items that are side by side from sharing a thread, by dealing every fourth item into
// the same *lane*. Nothing can interrupt a thread once it has met one, so this is done in advance.

import parallel
import ./blocks { BlockSize, Blocks }
import ./schedule { Batch, Stop }

// The step has to be a constant for a lane's loop to be vectorized.
const lane_count = 4

// With longer lanes, slow items that are a few hundred apart could meet in one.
const max_lane_size = 64

// Lanes cost up to about a nanosecond an item. Past this many items, that's too long to spend in
// case some are slow.
pub const max_size = 256 * 1024

// Calls `check` with the index and the value of each item in the batch, or fails with its earliest
// failure. Idle threads claim one lane at a time, of up to `lane_size` items.
pub fn check_each<T: Any, E>(
  xs: [T],
  batch: Batch,
  lane_size: BlockSize,
  check: pure fn(Int, T) fails E,
) fails E {
  blocks = Blocks.new(batch.end - batch.start, lane_count * min(lane_size, max_lane_size))
  var stops = List<Stop<E>?>.filled_by(lane_count * blocks.count(), _ => none)

  // With this many passes, `parallel_each` would hand out several at a time.
  stops.threaded_each((lane, edit stop) => {
    (start, end) = blocks.bounds(lane / lane_count)
    first = batch.start + start + lane % lane_count
    if take check_lane(xs[..batch.start + end], first, check) is some(found) { stop = found }
  })

  earliest = stops.find_min_by(stop => stop?.start else batch.end) else return
  if take stops[earliest].take() is some(stop) { fail take stop.reason }
}

simd fn check_lane<T: Any, E>(xs: [T], first: Int, check: pure fn(Int, T) fails E) -> Stop<E>? {
  for i in first..xs.size by lane_count {
    check(i, xs[i]) catch reason { return Stop { start: i, reason } }
  }

  none
}

// std's loop cuts a list of up to `max_size` items into parts of no more than this.
const row_size = 512

// Returns `f` of each item, in order. It's for an `f` that can't fail.
//
// std's loop writes each of its parts from first to last. So the results are made in places that
// put neighbors in different parts, and are then swapped back.
pub fn map<T: Any, U: Owned, E>(xs: [T], f: pure fn(T) -> U fails E) -> List<U> fails E {
  var results = parallel.filled_by(xs.size, i => f(xs[if twin(i) < xs.size { twin(i) } else { i }]))
  results.parallel_chunks(lane_count * row_size, (_, edit rows) => swap_twins(edit rows))
  results
}

// The place in the same column of another of four rows, which depends on the item's lane. Each
// place is its twin's twin.
inline fn twin(i: Size) -> Int { i ^ ((i % lane_count) * row_size) }

fn swap_twins<U>(edit rows: [U]) {
  for lane in 1..lane_count {
    for row in 0..lane_count {
      gap = ((row ^ lane) - row) * row_size
      if gap < 0 { continue }
      end = min((row + 1) * row_size, rows.size - gap)
      for i in row * row_size + lane..end by lane_count { rows.swap(i, i + gap) }
    }
  }
}
