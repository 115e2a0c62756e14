// These play the threads, so that jobs can finish in orders that real ones would seldom reach.

import random
import ./helpers/failures { BadItem }

type Threads = Int where 1 <= it <= 12
type Item = Int where 0 <= it <= 1200

// Each batch makes the list of its items' numbers, and the total joins those lists.
type Numbers = List<Int>
type TestJob = Job<Numbers, Numbers>

fn work(take job: TestJob, broken: [Item]) -> Report<Numbers, Numbers, BadItem> {
  match take job {
    :run(batch) => {
      numbers = List.filled_by(batch.end - batch.start, k => batch.start + k)
      if numbers.first_where(item => broken.any(bad => bad == item)) is some(item) {
        return :stopped(batch, BadItem { item })
      }

      :ran(Part { batch, value: numbers })
    }
    :add(total, parts) => :added(total + parts.flat_map(part => part.value))
  }
}

// `pick` is given the number of jobs that are under way, oldest first, and says which ends next.
fn play(item_count: Size, threads: Threads, broken: [Item], pick: fn(Int) -> Int) -> Numbers {
  schedule = Schedule<BadItem>.new(
    item_count,
    threads,
    if broken.is_empty() { :to_the_end } else { :may_stop },
    max_batch_size: 64,
  )
  var agenda = Agenda<Numbers, Numbers, BadItem>.new(schedule, [])
  var under_way = List<TestJob>(), stop = item_count
  loop {
    while under_way.size < threads and agenda.next_job() is some(job) {
      expect stop == item_count or (job is :run(batch) and batch.end <= stop)
      under_way.push(job)
    }

    if under_way.is_empty() { break }

    // No thread is idle while there are items to claim, unless adding has fallen behind, or a tick
    // is timing a wait.
    is_behind = under_way.any(job => job is :add(_, _)) and agenda.ready_batches() >= 8
    is_ticking = under_way.any(job => job is :run(batch) and batch.role is :tick)
    is_over = stop < item_count or agenda.schedule.claimed == item_count
    expect under_way.size == threads or is_over or is_behind or is_ticking
    report = work(under_way.remove(pick(under_way.size)), broken)
    if report is :stopped(batch, _) { stop = min(stop, batch.start) }
    agenda.finish_job(report)
  }

  (total, rest) = agenda.close()
  total + rest.flat_map(part => part.value)
}

test "any order of finishing gives a sequential loop's result" (
  item_count: Item,
  threads: Threads,
  broken: List<Item>,
  seed: u64,
) {
  var rng = random.new(seed)
  every_item = List.filled_by(item_count, i => i)
  expect play(item_count, threads, [], n => rng.below(n)) == every_item
  if broken.min() is some(item) and item < item_count {
    expect play(item_count, threads, broken, n => rng.below(n)) fails BadItem { item: Int(item) }
  } else {
    expect play(item_count, threads, broken, n => rng.below(n)) == every_item
  }
}

test "the other threads do all the rest while the first batch is stuck" {
  expect play(600, 2, [], n => n - 1) == List.filled_by(600, i => i)
}

test "a stuck batch's failure beats a later one that was reported first" {
  expect play(600, 2, [0, 500], n => n - 1) fails BadItem { item: 0 }
}

test "parts don't pile up behind a slow job that adds" {
  var agenda = Agenda<Numbers, Numbers, BadItem>.new(Schedule.new(1000, 2, :one_by_one, 1), [])
  var adding = List<TestJob>()
  while agenda.next_job() is some(job) {
    if job is :add(_, _) { adding.push(job) } else { agenda.finish_job(work(job, [])) }
  }

  expect adding.size == 1 and agenda.schedule.claimed == 2 + 8
  agenda.finish_job(work(adding.remove(0), []))
  expect agenda.next_job() is some(:add(_, _))
  expect agenda.next_job() is some(:run(_))
}
