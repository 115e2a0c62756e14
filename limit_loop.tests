import ./helpers/failures { BadItem, ending }
import ./helpers/plain_filter { Outcome, first_results, result_at }
import ./helpers/simulated_threads { play_jobs }
import ./helpers/work { if_so }

// In a test, jobs never overlap, so a loop that may stop doesn't come to share a batch.
test "a shared batch ends as a loop that breaks does" (outcomes: List<Outcome>, start: u8) {
  end = start + outcomes.size
  plan = Plan { item_count: end, threads: 2, block_size: each(1, 3), max_batch_size: 256 }
  for limit in 1..=outcomes.size + 1 {
    job = Job { batch: Batch { start, end, role: :shared }, limit }
    expect ending(() => find_in_batch(plan, job, i => result_at(outcomes, i - start)).into_list())
      == ending(() => first_results(outcomes.size, limit, i => result_at(outcomes, i)))
  }
}

// Plays a filter on four simulated threads. As with primes near 10^10, one number in 23 passes, and
// those take nearly all the time, at 0.2 ms each. Nobody helps with a job.
fn time_to_limit(item_count: Size, limit: Limit) -> Duration {
  plan = Plan { ..Plan.new(item_count, may_have_far_end: true), threads: 4 }
  var state = LimitCounter<Int, BadItem>.new(plan.schedule<Done>(can_fail: true), limit)
  time = play_jobs(edit state, plan.threads, job => {
    batch = job.batch
    value =
      LimitResults<Int, BadItem>.of(batch.start, batch.end, job.limit, i => if_so(i % 23 == 19, i))
    (Part { batch, value }, 200 + 200_000 * value.results.size)
  })

  expect state.close().into_list() == List.filled_by(limit, k => 23 * k + 19)
  time
}

test "four threads halve the time of a slow filter, however long its input goes on" {
  expect time_to_limit(each(50_000, 5_000_000, 1 << 56), 2000) < 200us * 2000 / 2
}
