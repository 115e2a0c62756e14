// Simulated threads, for the tests of schedules and plans. Their time is only a number.

import /schedule { Batch, Schedule, ThreadCount }
import /workers { BatchEnd, JobSource }
import ./failures { BadItem }

// How long `mark_time` takes.
const nanoseconds_per_tick = 3000

// What a job that's running will report, and the time in nanoseconds at which it ends.
data Running<R> { report: R, ends_at: Int }

// Stands in for `workers.run_jobs`, and returns the total time. `run` gives a job's report, and how
// many nanoseconds the job takes.
pub fn play_jobs<S: JobSource>(
  edit source: S,
  threads: ThreadCount,
  run: fn(S.Job) -> (S.Report, Int),
) -> Duration {
  var running = List<Running<S.Report>>(), now = 0
  loop {
    while running.size < threads and source.next_job() is some(job) {
      marked = if S.batch_of(job)?.role == :tick { nanoseconds_per_tick } else { 0 }
      (report, nanoseconds) = run(job)
      running.push(Running { report, ends_at: now + marked + nanoseconds })
    }

    done = running.remove(running.find_min_by(job => job.ends_at) else break)
    now = done.ends_at
    source.finish_job(take done.report)
  }

  1us * (now / 1000)
}

// Plays a loop that has only a schedule. A batch takes `nanoseconds`, and the one that holds the
// item `stop` fails.
pub fn play(
  edit schedule: Schedule<BadItem>,
  stop: Int,
  nanoseconds: fn(Batch) -> Int,
) -> Duration {
  play_jobs(edit schedule, schedule.threads, batch => {
    reason = if batch.start <= stop < batch.end { some(BadItem { item: stop }) } else { none }
    (BatchEnd { batch, reason }, nanoseconds(batch))
  })
}
