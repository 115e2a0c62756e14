// Runs a schedule's batches on threads.

import cores
import parallel
import ./agenda { Agenda, Part, Report }
import ./blocks { BlockSize, Blocks }
import ./schedule { Batch, Pace, Schedule, Stop, ThreadCount }
import ./tree { Tree, join_blocks }

// One loop's blocks, and how many threads share them.
pub data Plan { blocks: Blocks, threads: ThreadCount, one_by_one: Bool = false }

type Outcome<B, E> = pending | done(B) | failed(E)

pub fn Plan.new(item_count: Size, block_size: BlockSize? = none) -> Plan {
  Plan {
    blocks: Blocks.new(item_count, block_size),
    threads: cores.count(),
    one_by_one: block_size is not none,
  }
}

fn Plan.pace(self, can_fail: Bool) -> Pace {
  if @one_by_one { :one_by_one } else if can_fail { :may_stop } else { :to_the_end }
}

// Calls `visit` with each block's bounds, or fails as the earliest block that fails does.
pub fn Plan.each<E>(self, visit: pure fn(Size, Size) fails E) fails E {
  // With no more batches under way than threads, one is only claimed when a thread is idle.
  finished = parallel.work_through(
    Schedule<E>.new(@blocks.count(), @threads, @pace(can_fail: not (E is nothing))),
    at_once: @threads,
    next: (edit state) => state.next_batch(),
    run: (take batch) => {
      _ = @run_batch(batch, visit) catch reason { return some(Stop { first: batch.first, reason }) }
      none
    },
    finish: (edit state, take report) => if take report is some(stop) { state.report(stop) },
  )

  finished.fail_if_stopped()
}

// Like `each`, but builds a total from the blocks' results. `pack` makes one part of a batch's
// results, and `add` is given the parts one at a time, in the order of the input.
pub fn Plan.gather<B: Owned, P: Owned, A: Owned, E>(
  self,
  take empty: A,
  visit: pure fn(Size, Size) -> B fails E,
  pack: pure fn(take List<B>) -> P,
  add: pure fn(edit A, take Part<P>),
) -> A fails E {
  finished = parallel.work_through(
    Agenda<P, A, E>.new(
      Schedule<E>.new(@blocks.count(), @threads, @pace(can_fail: not (E is nothing))),
      empty,
    ),
    at_once: @threads,
    next: (edit state) => state.next_job(),
    run: (take job) => match take job {
      :run(batch) => {
        results = @run_batch(batch, visit) catch reason {
          return Report<P, A, E>.stopped(Stop { first: batch.first, reason })
        }

        :ran(Part { batch, value: pack(results) })
      }
      :add(total, parts) => :added(add_parts(total, parts, add))
    },
    finish: (edit state, take report) => state.finish_job(report),
  )

  (total, rest) = finished.close()
  add_parts(total, rest, add)
}

fn add_parts<P, A>(
  take total: A,
  take parts: List<Part<P>>,
  add: pure fn(edit A, take Part<P>),
) -> A {
  for part in take parts { add(edit total, part) }
  total
}

// Appends the list that `visit` makes for each block to `start`, in order.
pub fn Plan.concat<U: Owned, E>(
  self,
  take start: List<U>,
  visit: pure fn(Size, Size) -> List<U> fails E,
) -> List<U> fails E {
  @gather(start, visit, flatten, (edit total, take part) => total.append(take part.value))
}

// Joining a batch's lists on its own thread leaves one long copy, and one list to free, for the
// job that adds. That job is the bottleneck when items are cheap.
fn flatten<U>(take lists: List<List<U>>) -> List<U> {
  var joined = List<U>()
  joined.reserve_exact(lists.sum(list => list.size))
  for list in take lists { joined.append(list) }
  joined
}

// Joins the values that `visit` makes in the blocks' tree. It returns none if there are no blocks.
pub fn Plan.reduce<A: Owned, E>(
  self,
  visit: pure fn(Size, Size) -> A fails E,
  join: pure fn(edit A, take A),
) -> A? fails E {
  subtrees = @gather(
    Tree<A>.new(),
    visit,
    (take values) => join_blocks(values, join),
    (edit total, take part) => total.push(part.batch.size, take part.value, join),
  )

  subtrees.into_root(join)
}

// Returns the results of a batch's blocks, in order, or fails as the earliest of them does.
fn Plan.run_batch<B: Owned, E>(
  self,
  batch: Batch,
  visit: pure fn(Size, Size) -> B fails E,
) -> List<B> fails E {
  if batch.size == 1 or @threads == 1 {
    return List.filled_by(batch.size, k => @run_block(batch.first + k, visit))
  }

  // A thread that finds nothing left to claim joins this loop. So a slow item doesn't hold up its
  // whole batch, but only the blocks that the runtime gave out with it, which are about ten
  // microseconds' worth at the speed of those before.
  var outcomes = List<Outcome<B, E>>.filled_by(batch.size, _ => :pending)
  outcomes.threaded_each((k, edit outcome) => {
    outcome = Outcome<B, E>.done(@run_block(batch.first + k, visit)) catch reason {
      :failed(reason)
    }
  })

  var results = List<B>()
  results.reserve_exact(batch.size)
  for outcome in take outcomes {
    match take outcome {
      :done(value) => results.push(value)
      :failed(reason) => fail reason
      :pending => panic("a parallel loop skipped a block")
    }
  }

  results
}

fn Plan.run_block<B, E>(self, block: Size, visit: pure fn(Size, Size) -> B fails E) -> B fails E {
  (start, end) = @blocks.bounds(block)
  visit(start, end)
}
