// Keeps slow items that are side by side from sharing a thread, by dealing every fourth item into
// the same *lane*. Nothing can interrupt a thread once it has met one, so this is done in advance.

part proofs/lanes

import parallel
import ./blocks { BlockSize, Blocks }
import ./proofs/sequential { all_pass, fails_at, is_first_failure, passes }
import ./schedule { Batch, Stop }

// The step has to be a constant for a lane's loop to be vectorized.
const lane_count = 4

// With longer lanes, slow items that are a few hundred apart could meet in one.
const max_lane_size = 64

// Lanes cost up to about a nanosecond an item. Past this many items, that's too long to spend in
// case some are slow.
pub const max_size = 256 * 1024

// Calls `check` with each index in the batch, or fails with its earliest failure. Idle threads
// claim its lanes, which have up to `lane_size` items.
pub fn check_each<E>(batch: Batch, lane_size: BlockSize, check: pure fn(Int) fails E) fails E {
  require batch.start <= batch.end
  claim if succeeds { all_pass(batch.start, batch.end, check) }
  claim if fails reason { is_first_failure(batch.start, batch.end, check, reason) }

  blocks = Blocks.new(batch.end - batch.start, lane_count * min(lane_size, max_lane_size))
  var stops = List<Stop<E>?>.filled_by(lane_count * blocks.count(), _ => none)

  // With this many passes, `parallel_each` would hand out several at a time.
  stops.threaded_each((lane, edit stop) => {
    invariant have_stopped(batch, blocks, stops, lane, check)
    invariant every k in lane..stops.size { stops[k] is none }

    (first, end) = lane_bounds(batch, blocks, lane)
    if take check_lane(first, end, check) is some(found) { stop = found }
  })

  // Each item is in some lane, so it has passed unless that lane stopped no later.
  prove every i in batch.start..batch.end {
    passes(i, check)
      or (stops.get(lane_of(batch, blocks, i)) is some(some(stop)) and stop.start <= i)
  } by {
    is_in_its_lane(batch, blocks, i)
  }

  earliest = stops.find_min_by(stop => stop?.start else batch.end) else return
  if take stops[earliest].take() is some(stop) { fail take stop.reason }
}

// A lane's first item, and the end of its block.
//
// While other jobs are under way, the runtime gives a thread several lanes in a row. So the lanes
// are numbered across the blocks, one from each in turn. The offset changes from block to block
// too, or a few lanes in a row would hold all the items that are a round number apart.
inline fn lane_bounds(batch: Batch, blocks: Blocks, lane: Size) -> (Size, Size) {
  block = lane % blocks.count()
  offset = (lane / blocks.count() + block) % lane_count
  (start, end) = blocks.bounds(block)
  (batch.start + start + offset, batch.start + end)
}

simd fn check_lane<E>(first: Size, end: Size, check: pure fn(Int) fails E) -> Stop<E>? {
  claim is_lane_stop(first, end, check, result)

  for i in first..end by lane_count {
    invariant (i - first) % lane_count == 0

    check(i) catch reason { return Stop { start: i, reason } }
  }

  none
}

// std's loop cuts a list of up to `max_size` items into parts of no more than this.
const row_size = 512

// Returns `f` of each index below `size`, in order. It's for an `f` that can't fail.
//
// std's loop writes each of its parts from first to last. So the results are made in places that
// put neighbors in different parts, and are then swapped back.
pub fn map<U: Owned, E>(size: Size, f: pure fn(Int) -> U fails E) -> List<U> fails E {
  claim if E is nothing and succeeds {
    result.size == size and every i in 0..size { identical(result[i], f(i)) }
  }

  var results = parallel.filled_by(size, i => f(twin_within(i, size)))
  spec made = results
  results.parallel_chunks(lane_count * row_size, (start, edit rows) => {
    invariant results.size == made.size
    invariant every i in 0..made.size {
      identical(results[i], made[if i < start { twin_within(i, made.size) } else { i }])
    }

    prove every i in start..start + rows.size {
      twin_within(i, made.size) == start + twin_within(i - start, rows.size)
    } by {
      twins_repeat(start, i - start)
    }

    swap_twins(edit rows)
  })

  results
}

// The place in the same column of another of four rows, which depends on the item's lane. Each
// place is its twin's twin.
inline fn twin(i: Size) -> Int {
  claim result >= 0
    and result % lane_count == i % lane_count
    and result / (lane_count * row_size) == i / (lane_count * row_size)
  claim result ^ ((result % lane_count) * row_size) == i

  i ^ ((i % lane_count) * row_size)
}

// A place whose twin would be past the end keeps its own item.
inline fn twin_within(i: Size, size: Size) -> Size {
  if twin(i) < size { twin(i) } else { i }
}

fn swap_twins<U>(edit rows: [U]) {
  require rows.size <= lane_count * row_size
  claim rows.size == old rows.size
  claim every i in 0..rows.size { identical(rows[i], (old rows)[twin_within(i, rows.size)]) }

  for lane in 1..lane_count {
    for row in 0..lane_count {
      invariant are_swapped(rows, old rows, lane, row * row_size)

      gap = ((row ^ lane) - row) * row_size
      prove every i in row * row_size..(row + 1) * row_size {
        if i % lane_count == lane { twin(i) == i + gap }
      }

      if gap < 0 { continue }
      end = min((row + 1) * row_size, rows.size - gap)
      for i in row * row_size + lane..end by lane_count {
        invariant i % lane_count == lane and are_swapped(rows, old rows, lane, min(i, end))

        rows.swap(i, i + gap)
      }
    }
  }
}
