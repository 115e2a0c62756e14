// Lets one test try each of the calls that take a limit.

import /loops { BlockSize, Range }
import ./work { if_so }

pub type LimitCall =
  | filter_first
  | filter_borrowed_first
  | find_first
  | filter_map_first
  | filter_first_in
  | filter_map_first_in

// Returns the first `limit` items that pass `keep`. Each item has to be its own index.
pub fn first_by<E>(
  call: LimitCall,
  xs: [Int],
  limit: Int,
  keep: pure fn(Int) -> Bool fails E,
  block_size: BlockSize? = none,
) -> List<Int> fails E {
  range = Range(0, xs.size)
  match call {
    :filter_first => loops.filter_first(xs, limit, keep, block_size)
    :filter_borrowed_first => loops.filter_borrowed_first(xs, limit, keep, block_size)
    :find_first => loops.find_first(xs, limit, keep, block_size)
    :filter_map_first => loops.filter_map_first(xs, limit, x => if_so(keep(x), x), block_size)
    :filter_first_in => loops.filter_first_in(range, limit, keep, block_size)
    :filter_map_first_in =>
      loops.filter_map_first_in(range, limit, n => if_so(keep(n), n), block_size)
  }
}
