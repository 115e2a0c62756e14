import ./breaking { Outcome, ending, first_results, result_at }
import ./schedule { Batch }

// In a test, jobs never overlap, so a loop that may stop doesn't come to share a batch.
test "a shared batch ends as a loop that breaks does" (outcomes: List<Outcome>, start: u8) {
  end = start + outcomes.size
  plan = Plan { item_count: end, threads: 2, block_size: each(1, 3), max_batch_size: 256 }
  for limit in 1..=outcomes.size + 1 {
    job = Job { batch: Batch { start, end, role: :shared }, limit }
    expect ending(() => find_in_batch(plan, job, i => result_at(outcomes, i - start)).into_list())
      == ending(() => first_results(outcomes.size, limit, i => result_at(outcomes, i)))
  }
}
