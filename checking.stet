// The loop that only fails or succeeds, which every search is built on.

import ./blocks { BlockSize }
import ./lanes
import ./stretch
import ./workers { Plan }

// Calls `check` with each item's index and value, or fails with its earliest failure.
pub fn check_each<T: Any, E>(xs: [T], check: pure fn(Int, T) fails E, block_size: BlockSize?)
    fails E {
  var plan = Plan.new(xs.size, block_size)
  in_lanes = plan.suits_lanes()

  // The runtime only hands out lanes one at a time while no other batch is under way.
  if in_lanes { plan.max_batch_size = lanes.max_size }
  plan.each(batch => {
    if in_lanes and batch.role is :shared {
      lanes.check_each(xs, batch, plan.blocks_of(batch).block_size, check)
    } else {
      plan.visit_blocks(batch, (start, end) => stretch.check_each(xs[..end], start, check))
    }
  })
}
