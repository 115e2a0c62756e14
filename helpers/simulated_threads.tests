// Simulated threads, for the tests of schedules and plans. Their time is only a number.

import /schedule { Batch, Schedule }
import ./failures { BadItem }

// A batch that a simulated thread is running, and the time in nanoseconds at which it ends.
data Running { batch: Batch, ends_at: Int }

// How long `mark_time` takes, in nanoseconds.
pub fn time_marked(batch: Batch) -> Int {
  if batch.role is :tick { 3000 } else { 0 }
}

// Plays a loop on simulated threads, and returns the total time. A batch takes `nanoseconds`, and
// the one that holds the item `stop` fails.
pub fn play(
  edit schedule: Schedule<BadItem>,
  stop: Int,
  nanoseconds: fn(Batch) -> Int,
) -> Duration {
  var running = List<Running>(), now = 0
  loop {
    while running.size < schedule.threads and schedule.next_batch() is some(batch) {
      running.push(Running { batch, ends_at: now + time_marked(batch) + nanoseconds(batch) })
    }

    done = running.remove(running.find_min_by(job => job.ends_at) else break)
    now = done.ends_at
    has_stop = done.batch.start <= stop < done.batch.end
    schedule.finish(done.batch, if has_stop { BadItem { item: stop } } else { none })
  }

  1us * (now / 1000)
}
