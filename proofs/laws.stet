// Laws about several calls. Each makes the real ones, with a plain loop in place of
// `workers.run_jobs`, whose threads a proof can't follow.

part of proved

// However threads race to report failures, the loop ends with one that really happened, and none
// that was reported came before it.
pub fn report_in_any_order(edit schedule: Schedule<Int>, stops: [Stop<Int>]) {
  require schedule.stop is none
  claim (schedule.stop is none) == stops.is_empty()
  claim if schedule.stop is some(kept) {
    stops.has(kept) and every stop in stops { kept.start <= stop.start }
  }

  for stop in stops { schedule.report(stop) }
}

// In a loop that can't stop, each batch is a whole subtree, which only the last item cuts short.
// None is wider than the one before it. This returns the batches with their subtrees' sizes.
pub fn claim_subtrees(
  item_count: Size,
  threads: ThreadCount,
  max_batch_size: BatchSize,
) -> List<Claim> {
  claim every claimed in result {
    claimed.is_subtree(item_count) and claimed.width <= max_batch_size
  }

  claim every k in 1..result.size { result[k].width <= result[k - 1].width }

  var schedule = Schedule<Int>.new(item_count, threads, :to_the_end, max_batch_size)
  var claims = List<Claim>()
  loop {
    invariant schedule.pace is :to_the_end
      and schedule.item_count == item_count
      and schedule.max_batch_size == max_batch_size
    invariant schedule.claimed == item_count or schedule.claimed % schedule.width() == 0
    invariant every claimed in claims {
      claimed.is_subtree(item_count) and schedule.width() <= claimed.width <= max_batch_size
    }

    invariant every k in 1..claims.size { claims[k].width <= claims[k - 1].width }

    width = schedule.width()
    batch = schedule.next_batch() else return claims
    claims.push(Claim { batch, width })
    proof narrower_subtree_fits(batch.start, width, schedule.width())
  }
}

pub data Claim { batch: Batch, width: BatchSize }

spec fn Claim.is_subtree(self, item_count: Size) -> Bool {
  @width.is_power_of_two()
    and @batch.start % @width == 0
    and @batch.end == min(@batch.start + @width, item_count)
}

proof fn narrower_subtree_fits(start: Size, width: BatchSize, next_width: BatchSize) {
  require width.is_power_of_two(),
    next_width.is_power_of_two(),
    next_width <= width,
    start % width == 0
  claim (start + width) % next_width == 0
}

// While there are items to claim, an idle thread gets some after at most 32 ticks. None of
// the other jobs has to end, so no slow item can keep it idle, whether in the opening or a scout.
pub fn wait_for_items(edit schedule: Schedule<Int>) -> Batch? {
  require schedule.stop is none,
    schedule.claimed < schedule.item_count,
    not schedule.ticks.is_under_way
  claim result is some(batch) and batch.start < batch.end

  for ticks in 0..33 {
    invariant not schedule.ticks.is_under_way and ticks <= min(schedule.ticks.waited, 32)

    batch = try schedule.next_batch()
    if batch.role is not :tick { return batch }
    schedule.finish(batch, none)
  }

  none
}

// What happened in a loop: the jobs that were run, and the failure that it ended with.
pub data Run { batches: List<Batch>, stop: Stop<Int>? }

// Plays the threads, as `checking.each_batch` uses them. A batch fails at its first item that
// `is_bad`. Each of the `turns` names a job that ends, or else has a thread ask for one, so they
// can spell out any order on any number of threads.
pub fn run_in_any_order(
  is_bad: [Bool],
  threads: ThreadCount,
  pace: Pace,
  max_batch_size: BatchSize,
  max_job_size: BatchSize,
  is_open_ended: Bool,
  turns: [Int],
  item: Size,
) -> Run {
  require item < is_bad.size

  // No opening, scout or run of ticks goes on for ever.
  claim terminates

  // It fails if and only if an item does, and then with the earliest.
  claim if is_bad[item] { result.stop is some(stop) and stop.reason <= item }
  claim if result.stop is some(stop) { is_bad.get(stop.reason) == true }

  // No item is run twice, and each is run unless it comes after that one.
  claim times_run(result.batches, item) <= 1
  claim times_run(result.batches, item) == 1 or (result.stop is some(stop) and stop.reason < item)

  var schedule =
    Schedule<Int>.new(is_bad.size, threads, pace, max_batch_size, max_job_size, is_open_ended)
  var running = List<Batch>(), ended = List<Batch>(), turn = 0
  loop {
    invariant every batch in running { batch.start <= batch.end <= schedule.claimed }
    invariant every batch in running {
      batch.start == batch.end or not schedule.is_left(batch.start)
    }

    invariant every start: Int {
      if schedule.awaits_scout(start) {
        any batch in running { batch.role is :scout and batch.start == start }
      }
    }

    invariant running.count(batch => batch.role is :tick) == Int(schedule.ticks.is_under_way)
    invariant if schedule.ticks.is_under_way { schedule.ticks.waited < max_ticks }

    invariant times_run(running, item) + times_run(ended, item) + Int(schedule.is_left(item)) <= 1
    invariant times_run(running, item) + times_run(ended, item) + Int(schedule.is_left(item)) == 1
      or (schedule.stop is some(stop) and stop.reason < item)
    invariant if is_bad[item] and times_run(ended, item) > 0 {
      schedule.stop is some(stop) and stop.start <= item
    }

    invariant if schedule.stop is some(stop) {
      stop.reason < schedule.claimed and is_first_bad(is_bad, stop.start, stop.reason)
    }

    decreases (
      schedule.left_count(),
      2 * max(max_ticks - schedule.ticks.waited, 0) - Int(schedule.ticks.is_under_way),
      running.size,
      turns.size - turn,
    )

    k = turns.get(turn) else 0
    if turn < turns.size { turn += 1 }
    if 0 <= k < running.size {
      batch = running.remove(k)
      schedule.finish(batch, first_bad(is_bad, batch))
      ended.push(batch)
    } else if schedule.next_batch() is some(batch) {
      running.push(batch)
    } else if running.is_empty() {
      return Run { batches: ended, stop: schedule.stop }
    }
  }
}

spec fn times_run(batches: [Batch], item: Int) -> Int { batches.count(batch => batch.has(item)) }

spec fn is_first_bad(is_bad: [Bool], start: Int, item: Int) -> Bool {
  0 <= start <= item < is_bad.size and is_bad[item] and every i in start..item { not is_bad[i] }
}

fn first_bad(is_bad: [Bool], batch: Batch) -> Int? {
  require batch.start <= batch.end <= is_bad.size
  claim if result is some(item) {
    item < batch.end and is_first_bad(is_bad, batch.start, item)
  } else {
    every i in batch.start..batch.end { not is_bad[i] }
  }

  for item in batch.start..batch.end {
    if is_bad[item] { return item }
  }

  none
}

// A loop that may stop never commits to more than 4,096 items in one job, or else to more than its
// caller's `block_size`.
pub fn jobs_of_a_loop(
  item_count: Size,
  block_size: BlockSize?,
  may_have_far_end: Bool,
  events: [Event],
) -> List<Batch> {
  claim every job in result { job.end - job.start <= (block_size else 4096) }

  jobs_of(Plan.new(item_count, block_size, may_have_far_end), events)
    + jobs_of(Plan.without_results(item_count, block_size, may_have_far_end), events)
}

// Nor does a fold that may fail, unless one block is longer. Its jobs count subtrees.
pub fn jobs_of_a_fold(
  item_count: Size,
  wanted: BlockSize?,
  threads: ThreadCount,
  events: [Event],
) -> List<Batch> {
  spec size = folding.subtrees_for(item_count, wanted, threads, true).block_size
  claim every job in result {
    (job.end - job.start) * size <= (wanted else max(4096, blocks.default_size(item_count)))
  }

  subtrees = folding.subtrees_for(item_count, wanted, threads, can_fail: true)
  jobs_of(folding.plan_for(subtrees, wanted, threads), events)
}

// A thread asks for a job, or ends one with any failure.
pub type Event = ask | end(Batch, Int?)

// The jobs that a loop which may stop hands out, whatever its threads do.
fn jobs_of(plan: Plan, events: [Event]) -> List<Batch> {
  spec limit = if plan.one_by_one { plan.max_batch_size } else { plan.max_job_size }
  claim every job in result { job.end - job.start <= limit }

  var schedule = plan.schedule<Int>(can_fail: true), jobs = List<Batch>()
  for event in events {
    match event {
      :ask => if schedule.next_batch() is some(job) { jobs.push(job) }
      :end(job, reason) => schedule.finish(job, reason)
    }
  }

  jobs
}

// The jobs that are under way, and how many items were in those that have ended.
pub data Progress { running: List<Batch>, finished: Size }

// However long its input is, a loop that may stop only reaches half as far again as the work that
// it has finished, and one more item for each thread. The `turns` are as in `run_in_any_order`,
// each with any failure for its job, and may break off at any point.
pub fn reach_in_any_order(plan: Plan, turns: [(Int, Int?)]) -> Progress {
  require not plan.one_by_one
  claim every job in result.running {
    job.end <= result.finished + result.finished / 2 + plan.threads
  }

  var schedule = plan.schedule<Int>(can_fail: true), running = List<Batch>(), finished: Size = 0
  for (k, reason) in turns {
    invariant schedule.finished == finished
    invariant every job in running {
      job.start <= job.end <= schedule.claimed and (job.start == job.end) == (job.role is :tick)
    }

    invariant schedule.claimed
      <= finished + finished / 2 + running.count(job => job.role is not :tick)

    if 0 <= k < running.size {
      job = running.remove(k)
      schedule.finish(job, reason)
      finished += job.end - job.start
    } else if running.size < plan.threads and schedule.next_batch() is some(job) {
      running.push(job)
    }
  }

  Progress { running, finished }
}

// A search's batch ends as a sequential loop over its items would, in blocks or in lanes. That's
// what `run_in_any_order` takes it to do.
pub fn check_a_batch<E>(plan: Plan, batch: Batch, in_lanes: Bool, check: pure fn(Int) fails E)
    fails E {
  require batch.start <= batch.end
  claim if succeeds { all_pass(batch.start, batch.end, check) }
  claim if fails reason { is_first_failure(batch.start, batch.end, check, reason) }

  spec cut = plan.blocks_of(batch)
  prove every n in 0..cut.count() + 1 {
    if every block in 0..n {
      all_pass(start_of(batch, cut, block), start_of(batch, cut, block + 1), check)
    } {
      all_pass(batch.start, start_of(batch, cut, n), check)
    }
  }

  checking.check_batch(plan, batch, in_lanes, check)
}

type Parts = List<Part<Int>>

// Plays the threads as `run_in_any_order` does, but as `listing.gather` uses them, with a total
// that lists the parts as they're added. Whatever order the jobs end in, that's the order of the
// input, and each part has what was made of its own batch.
pub fn gather_in_any_order<E: Owned>(
  take schedule: Schedule<E>,
  run: pure fn(Batch) -> Int fails E,
  turns: [Int],
) -> Parts fails E {
  claim if succeeds { are_in_order(result, 0, schedule.item_count) }
  claim if succeeds {
    every part in result { is_made_by(run, part) }
  }

  var state = Agenda<Int, Parts, E>.new(schedule, []), running = List<Job<Int, Parts>>()
  for k in turns {
    invariant state.is_valid()
    invariant every part: Part<Int> {
      if state.holds(part) { is_made_by(run, part) }
    }

    invariant running.count(job => job is :add(_, _)) == Int(state.total is none)
    invariant every job in running {
      if job is :run(batch) { batch.role is :tick or batch.start < batch.end }
    }

    invariant if state.total is some(total) { is_total(run, total, state.first_unadded()) }
    invariant every job in running {
      if job is :add(total, parts) { is_total(run, total + parts, state.first_unadded()) }
    }

    if 0 <= k < running.size {
      state.finish_job(
        do_job(running.remove(k), run, (edit total, take parts) => total.append(parts))
      )
    } else if state.next_job() is some(job) {
      running.push(job)
    }
  }

  (total, rest) = state.close()
  total + rest
}

spec fn is_made_by<E>(run: pure fn(Batch) -> Int fails E, part: Part<Int>) -> Bool {
  part.batch.start < part.batch.end and run(part.batch) returns value and part.value == value
}

spec fn is_total<E>(run: pure fn(Batch) -> Int fails E, parts: [Part<Int>], end: Int) -> Bool {
  are_in_order(parts, 0, end) and every part in parts { is_made_by(run, part) }
}

// Whether the batches follow each other from the first item up to `end`.
spec fn are_consecutive(batches: [Batch], end: Int) -> Bool {
  (batches.last()?.end else 0) == end and every k, batch in batches {
    batch.start < batch.end <= end and batch.start == if k == 0 { 0 } else { batches[k - 1].end }
  }
}

// However a map or a filter is cut into batches and blocks, its list has the results of each item,
// in order. Each of `all` is one item's results, so for a filter it has one or none.
pub fn concat_in_batches(
  all: Pieces<Int>,
  visit: pure fn(Size, Size) -> List<Int>,
  plan: Plan,
  batches: [Batch],
) -> List<Int> {
  proved require lists(visit, all), are_consecutive(batches, all.size)
  claim result == flat(all)

  var total = Results<Int> {}
  for k, batch in batches {
    invariant total.items == flat(all[..if k == 0 { 0 } else { batches[k - 1].end }])

    pieces = list_batch(plan, batch, visit)
    total.add([Part { batch, value: pieces }], all.size)
    proof flat_joins(all, 0, batch.start, batch.end)
  }

  total.into_list()
}

// Plays the threads as `run_in_any_order` does, but as `folding.reduce` uses them. However the
// values are cut into batches, and whatever order the jobs end in, they're joined in the documented
// tree.
pub fn reduce_in_any_order<A: Owned + Copy, E>(
  values: List<A>,
  visit: pure fn(Size) -> A fails E,
  plan: Plan,
  can_fail: Bool,
  turns: [Int],
  join: pure fn(edit A, take A),
) -> A? fails E {
  proved require plan.item_count == values.size
  proved require makes(visit, values, Batch { start: 0, end: values.size, role: :alone })
  claim if succeeds {
    if values.is_empty() { result is none } else { identical(result, some(grouped(values, join))) }
  }

  if plan.only_batch(can_fail) is some(batch) {
    return reduce_batch(batch, visit, join).into_root(join)
  }

  var state = Rows<Tree<A>, E>.new(plan.schedule<E>(can_fail))
  var running = List<rows.Job<Tree<A>>>()
  for k in turns {
    invariant every part: Part<Tree<A>> {
      if state.holds(part) { is_part_of(part, values, join) }
    }

    invariant every job in running {
      match job {
        :run(batch) => batch.start <= batch.end <= values.size
        :join(row) => is_row_of(row, values, join)
      }
    }

    if 0 <= k < running.size {
      state.finish_job(do_fold_job(running.remove(k), visit, join))
    } else if state.next_job() is some(job) {
      running.push(job)
    }
  }

  join_row(state.close(), join).into_root(join)
}

// A fold has the plain fold's result, on any number of threads and whatever order its jobs end
// in. That one's grouping depends on nothing but the length and any block size that's
// `wanted`.
pub fn fold_in_any_order<A: Owned + Copy, E>(
  item_count: Size,
  identity: A,
  add: pure fn(edit A, Int) fails E,
  join: pure fn(edit A, take A),
  wanted: BlockSize?,
  threads: ThreadCount,
  can_fail: Bool,
  turns: [Int],
) -> A fails E {
  spec block_size = wanted else blocks.default_size(item_count)
  claim if succeeds {
    plain_fold(0, item_count, block_size, identity, add, join) returns plain
      and identical(result, plain)
  }

  subtrees = folding.subtrees_for(item_count, wanted, threads, can_fail)
  spec size = subtrees.block_size
  var values = List<A>()
  for k in 0..subtrees.count() {
    invariant values.size == k
    invariant every j, value in values {
      plain_fold(
        j * size,
        min(j * size + size, item_count),
        block_size,
        identity,
        add,
        join,
      ) returns plain and identical(value, plain)
    }

    values.push(folding.fold_at(subtrees, wanted, k, identity, add, join))
  }

  proof if item_count > 0 {
    subtrees_change_nothing(values, 0, item_count, size, block_size, identity, add, join)
  }

  plan = folding.plan_for(subtrees, wanted, threads)
  reduce_in_any_order(values, k => copy values[k], plan, can_fail, turns, join) else copy identity
}

// A batch's blocks are joined into what one loop that breaks would find in the batch.
fn find_in_a_batch<E: Owned>(
  plan: Plan,
  job: limit_counter.Job,
  f: pure fn(Int) -> Int? fails E,
) -> LimitResults<Int, E> {
  proved require job.batch.start <= job.batch.end
  claim result.is_loop_of(f, job.batch.start, job.batch.end, job.limit)

  parts = limit_loop.run_blocks(plan, job, f)
  spec made = parts
  total = LimitResults<Int, E>.joined(parts, job.limit)
  proof limit_results.blocks_make_one_loop(
    total, made, f, job.batch.start, job.batch.end, job.limit,
  )
  total
}

// Plays the threads as `run_in_any_order` does, but as a filter with a limit uses them. `all` lists
// the items on which `f` gives a result or fails.
pub fn filter_in_any_order<E: Owned>(
  plan: Plan,
  limit: Limit,
  f: pure fn(Int) -> Int? fails E,
  all: List<Hit<Int, E>>,
  turns: [Int],
) -> List<Int> fails E {
  proved require are_hits(all, 0, plan.item_count, f)
  proved require every hit in all { hit.item < plan.item_count }

  // It gives just the first results, and fails only with an error that comes before it has them.
  claim if succeeds {
    result.size == min(limit, all.size)
      and every n, value in result { all[n].outcome is :gave(given) and given == value }
  }

  claim if fails error {
    any n, hit in all {
      is_reached(all, 0, n, limit) and hit.outcome is :failed(failure) and identical(failure, error)
    }
  }

  var state = LimitCounter<Int, E>.new(plan.schedule<Done>(can_fail: true), limit)
  var running = List<limit_counter.Job>(), turn = 0
  loop {
    invariant state.agrees_with(all)
      and state.limit == limit
      and state.schedule.item_count == plan.item_count
    invariant every start: Int {
      if state.schedule.awaits_scout(start) {
        any job in running { job.batch.role is :scout and job.batch.start == start }
      }
    }

    invariant running.count(job => job.batch.role is :tick)
      == Int(state.schedule.ticks.is_under_way)
    invariant every job in running {
      job.batch.start <= job.batch.end <= state.schedule.claimed
        and (job.batch.start == job.batch.end or job.limit >= limit - rank(all, job.batch.start))
    }

    invariant every item: Int { places_of(item, state, running) <= 1 }
    invariant every n, hit in all {
      if is_reached(all, 0, n, limit) { places_of(hit.item, state, running) >= 1 }
    }

    k = turns.get(turn) else 0
    if turn < turns.size { turn += 1 }
    if 0 <= k < running.size {
      job = running.remove(k)
      part = Part { batch: job.batch, value: find_in_a_batch(plan, job, f) }

      prove state.can_take(part, all)
      state.finish_job(part)
    } else if state.next_job() is some(job) {
      running.push(job)
    } else if running.is_empty() {
      prove state.is_complete(all)
      return state.close().into_list()
    }
  }
}

// In how many places an item is: still to be handed out, in a job that's running or in a part.
spec fn places_of<E>(item: Int, state: LimitCounter<Int, E>, running: [limit_counter.Job]) -> Int {
  Int(state.schedule.is_left(item))
    + running.count(job => job.batch.has(item))
    + Int(state.holds(item))
}
