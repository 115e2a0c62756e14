// A long range's end says little about how far a loop will get, since it may only stand for "no
// end". Nor does a slice's, in a filter with a limit. Steps and blocks that suit such a length
// would leave one thread with all the work before an early stop.
//
// So that loop is *open-ended*, and is cut up as if it ended at twice the part that it has reached.

const min_size = 1024

// The length that an open-ended loop is cut up for, once it has reached this item.
pub fn horizon_at(reached: Size) -> Size {
  claim result >= 1

  (2 * reached).clamp(min_size, 1 << 56)
}
