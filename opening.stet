// The start of a loop that may stop, which one thread runs by itself.
//
// Many searches end within microseconds. Until then, other threads could only run items past the
// stop, and just one of those may take far longer than the whole search. How fast the opening goes
// also shows how many items a batch needs to be worth handing out.
//
// An idle thread's ticks measure the time (ticks.stet). If the opening meets a slow item, it ends
// after `max_ticks`, without waiting for it.

import ./ticks { max_ticks, min_opening_ticks }

// The opening covers this fraction of the items.
const fraction = 64

// But it goes on until it has this many items, or has lasted `min_opening_ticks`. Before then, a
// loop may not reach far enough ahead for its batches to be worth sharing (reach.stet).
const min_size = 4096

// Nobody can help with a step, so it's no longer than a block, or a quarter of all before it.
const block_size = 256

// `done` is how many items it has run, and `duration` is how many ticks that took.
pub type Opening { end: Size, done: Size = 0, pub readonly duration: Size = 0 }

pub fn Opening.new(item_count: Size) -> Opening { Opening { end: item_count.ceil_div(fraction) } }

pub fn Opening.is_over(self) -> Bool {
  can_share = @done >= min_size or @duration >= min_opening_ticks
  (@done >= @end and can_share) or @duration >= max_ticks
}

// How many items to run next.
pub fn Opening.step_size(self) -> Size {
  claim 1 <= result <= 256

  (@done / 4).clamp(1, block_size)
}

pub fn Opening.finish_step(edit self, end: Size) {
  if not @is_over() { @done = end }
}

pub fn Opening.finish_tick(edit self) {
  if not @is_over() { @duration += 1 }
}

// How many items would take as long as the longest opening, at the speed of this one.
pub fn Opening.grain(self) -> Int { @done * max_ticks / (@duration + 1) }
