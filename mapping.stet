// The map that can't fail, which takes room for all its results at once.

import parallel
import ./lanes
import ./plan { Plan }
import ./stretch

// Returns `f` of each item's index, in order.
pub fn map<U: Owned, E>(plan: Plan, f: pure fn(Int) -> U fails E) -> List<U> fails E {
  size = plan.item_count

  // std's loop cuts a short list into tiny parts, even if there's nobody to share them with.
  if plan.threads == 1 and not plan.is_long() { return stretch.map(size, f) }

  // Lanes cost a map several times what they cost a search, which is too much for a short one.
  if plan.is_long() and plan.suits_lanes() { lanes.map(size, f) } else { map_in_place(size, f) }
}

// Only std's loop can write results straight into a list that has no items yet. It can't cancel
// anything, so a map that can't fail runs on it as one batch, whose blocks idle threads claim.
simd fn map_in_place<U: Owned, E>(size: Size, f: pure fn(Int) -> U fails E) -> List<U> fails E {
  parallel.filled_by(size, f)
}
