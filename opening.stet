// The start of a loop that may stop, which one thread runs by itself.
//
// Many searches end within microseconds. Until then, other threads could only run items past the
// stop, and just one of those may take far longer than the whole search. How fast the opening goes
// also shows how many items a batch needs to be worth handing out.
//
// An idle thread's ticks measure the time (schedule.stet). If the opening meets a slow item, it
// ends without waiting for it.

// The opening covers at most this fraction of the items.
const fraction = 64

// It also ends after this many ticks, which is about a tenth of a millisecond.
pub const max_ticks = 1024

// Each step is this many times as long as all before it. But nobody can help with a step, so it's
// no longer than a block or an eighth of the opening, whichever is more.
const growth = 16
const block_size = 256

pub type Opening { end: Size, done: Size = 0, pub readonly ticks: Size = 0 }

pub fn Opening.new(item_count: Size) -> Opening { Opening { end: item_count.ceil_div(fraction) } }

pub fn Opening.is_over(self) -> Bool { @done >= @end or @ticks >= max_ticks }

// How many items to run next.
pub fn Opening.step_size(self) -> Size {
  claim 1 <= result <= max(@end - @done, 1)

  max(min(min(growth * @done, max(block_size, @end / 8)), @end - @done), 1)
}

pub fn Opening.finish_step(edit self, end: Size) {
  if not @is_over() { @done = end }
}

pub fn Opening.finish_tick(edit self) {
  if not @is_over() { @ticks += 1 }
}

// How many items would take as long as the longest opening, at the speed of this one.
pub fn Opening.grain(self) -> Int { @done * max_ticks / (@ticks + 1) }
