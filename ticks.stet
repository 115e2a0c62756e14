// Threads can't read a clock. So one that has to wait for another is given *ticks*, which are jobs
// with no items in them, and each wait ends after so many of those.

// This makes a tick last about three microseconds. Each time that one ends, it makes the thread
// that's being waited for pay some fifty times as much for its next job.
const spins_per_tick = 1500

// No wait is longer than this, which is about a tenth of a millisecond. A thread waits this long
// for the opening, or for a scout.
pub const max_ticks = 32

// A short opening goes on for this long, unless it has run enough items before then (opening.stet).
pub const min_opening_ticks = 8

// A thread waits this long for more work to finish, before it claims a much shorter batch than it
// wants. Cheap items would otherwise be cut into very many jobs.
pub const ticks_for_reach = 4

pub type Ticks {
  // Only one tick is under way at a time, so that counting them measures time.
  pub readonly is_under_way: Bool = false,
  // How many have ended in this wait.
  pub readonly waited: Size = 0,
}

pub fn Ticks.new() -> Ticks { Ticks {} }

pub fn Ticks.begin(edit self) { @is_under_way = true }

pub fn Ticks.finish(edit self) {
  @is_under_way = false
  @waited += 1
}

pub fn Ticks.end_wait(edit self) { @waited = 0 }

// Keeps the thread busy for one tick. Any `seed` will do that the compiler can't foresee.
pub fn mark_time(seed: Size) {
  // The compiler would drop the loop if nothing looked at its result.
  var state = u64(seed) | 1
  for _ in 0..spins_per_tick {
    state ^= state <<% 13
    state ^= state >> 7
    state ^= state <<% 17
  }

  if state == 0 { panic("xorshift never gives 0") }
}
