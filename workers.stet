// Runs a schedule's batches on threads.

import parallel
import ./plan { Plan }
import ./schedule { Batch }

type Ending<E> { batch: Batch, reason: E? }

// Calls `run` with batches that cover the items, or fails as the earliest call that fails does.
pub fn each_batch<E>(plan: Plan, run: pure fn(Batch) fails E) fails E {
  can_fail = not (E is nothing)
  if plan.only_batch(can_fail) is some(batch) { return run(batch) }

  // With no more batches under way than threads, one is only claimed when a thread is idle.
  finished = parallel.work_through(
    plan.schedule<E>(can_fail),
    at_once: plan.threads,
    next: (edit state) => state.next_batch(),
    run: (take batch) => {
      batch.mark_time()
      run(batch) catch reason { return Ending { batch, reason: some(reason) } }
      Ending<E> { batch, reason: none }
    },
    finish: (edit state, take report) => state.finish(report.batch, take report.reason),
  )

  finished.fail_if_stopped()
}
