// These play the threads, so that jobs can finish in orders that real ones would seldom reach.

import random
import ./helpers/failures { BadItem, ending }
import ./helpers/plain_filter { first_results }
import ./schedule { Pace }

type Threads = Int where 1 <= it <= 12
type Item = Int where 0 <= it <= 1200

// `pick` is given the number of jobs that are under way, oldest first, and says which ends next.
fn play(
  take schedule: Schedule<Done>,
  limit: Limit,
  f: pure fn(Int) -> Int? fails BadItem,
  pick: fn(Int) -> Int,
) -> LimitCounter<Int, BadItem> {
  var counter = LimitCounter<Int, BadItem>.new(schedule, limit)
  var under_way = List<Job>()
  var found = List<Int>()
  loop {
    while under_way.size < counter.schedule.threads and counter.next_job() is some(job) {
      // Nothing is handed out past the limit, and a job is asked for just what may be missing.
      expect job.batch.role is :tick
        or 0 < job.limit == limit - found.count(item => item < job.batch.start)
      under_way.push(job)
    }

    if under_way.is_empty() { return counter }
    job = under_way.remove(pick(under_way.size))
    value = LimitResults<Int, BadItem>.of(job.batch.start, job.batch.end, job.limit, f)
    found.extend(value.results)
    counter.finish_job(Part { batch: job.batch, value })
  }
}

fn if_multiple(item: Int, gap: Int, broken: [Item] = []) -> Int? {
  if broken.any(bad => bad == item) { fail BadItem { item } }
  if item % gap == 0 { item } else { none }
}

test "any order of finishing ends as a loop that breaks does" (
  item_count: Item,
  threads: Threads,
  one_by_one: Bool,
  seed: u64,
) {
  var rng = random.new(seed)
  gap = 1 + rng.below(1 << rng.below(8))
  limit = 1 + rng.below(item_count / gap + 2)

  // The errors are on both sides of the last result, and often in its batch.
  broken: List<Item> =
    List.filled_by(rng.below(3), _ => { ((limit - 1) * gap + rng.below(20) - 5).clamp(0, 1200) })

  pace: Pace = if one_by_one { :one_by_one } else { :may_stop }
  counter = play(
    Schedule.new(item_count, threads, pace, 1 + rng.below(128)),
    limit,
    item => if_multiple(item, gap, broken),
    n => rng.below(n),
  )

  expect ending(() => counter.close().into_list())
    == ending(() => first_results(item_count, limit, item => if_multiple(item, gap, broken)))
}

fn endless() -> Schedule<Done> { Schedule.new(1 << 56, 2, :one_by_one, 10) }

test "threads stop once they have enough, though the first batch is stuck" {
  counter = play(endless(), 3, item => if_multiple(item, 100), n => n - 1)
  expect counter.schedule.claimed == 310
  expect counter.close().into_list() == [0, 100, 200]
}

test "a stuck batch's result puts an error that was reported first past the limit" {
  counter = play(endless(), 3, item => if_multiple(item, 100, [201]), n => n - 1)
  expect counter.schedule.claimed == 210
  expect counter.close().into_list() == [0, 100, 200]
}

test "a stuck batch's error beats the results that were reported first" {
  counter = play(endless(), 3, item => if_multiple(item, 100, [5]), n => n - 1)
  expect counter.close().into_list() fails BadItem { item: 5 }
}

test "nothing is kept of a batch that finds nothing" {
  expect play(endless(), 3, item => if_multiple(item, 1000), _ => 0).parts.size == 3
}
