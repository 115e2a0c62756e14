// Runs a loop's jobs on threads. Every loop that has a schedule goes through here.

import parallel
import ./schedule { Batch, Schedule, ThreadCount }
import ./ticks { mark_time }

// The state that a loop's threads share. It hands out their jobs, and is told how each one ended.
// Only one thread uses it at a time.
pub trait JobSource: Owned {
  type Job: Owned
  type Report: Owned

  // The job for an idle thread. The loop ends once there's none, and none is under way.
  next_job(edit self) -> Self.Job?
  finish_job(edit self, take report: Self.Report)

  // The schedule's batch that a job runs. It's none if the job only puts results together.
  batch_of(job: Self.Job) -> Batch?
}

// Runs all of the source's jobs, and returns the source as they've left it.
pub fn run_jobs<S: JobSource>(
  take source: S,
  threads: ThreadCount,
  run: pure fn(take S.Job) -> S.Report,
) -> S {
  // With no more jobs under way than threads, one is only claimed when a thread is idle.
  parallel.work_through(
    source,
    at_once: threads,
    next: (edit state) => state.next_job(),
    run: (take job) => {
      if S.batch_of(job) is some(batch) and batch.role is :tick { mark_time(batch.start) }
      run(job)
    },
    finish: (edit state, take report) => state.finish_job(report),
  )
}

// A batch that has ended, with its failure if it had one.
pub data BatchEnd<E> { batch: Batch, reason: E? = none }

// A loop with no results to put together needs nothing but its schedule.
pub Schedule<E: Owned> is JobSource {
  fn next_job(edit self) -> Batch? { @next_batch() }
  fn finish_job(edit self, take report: BatchEnd<E>) { @finish(report.batch, take report.reason) }
  fn batch_of(job: Batch) -> Batch? { job }
}
