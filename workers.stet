// Runs a schedule's batches on threads.

import parallel
import ./blocks
import ./lanes
import ./parts { Part }
import ./plan { Plan }
import ./results
import ./rows { Row, Rows }
import ./schedule { Batch }
import ./tree { Tree }

type Ending<E> { batch: Batch, reason: E? }

// Calls `run` with batches that cover the items, or fails as the earliest call that fails does.
pub fn each_batch<E>(plan: Plan, run: pure fn(Batch) fails E) fails E {
  can_fail = not (E is nothing)
  if plan.only_batch(can_fail) is some(batch) { return run(batch) }

  // With no more batches under way than threads, one is only claimed when a thread is idle.
  finished = parallel.work_through(
    plan.schedule<E>(can_fail),
    at_once: plan.threads,
    next: (edit state) => state.next_batch(),
    run: (take batch) => {
      batch.mark_time()
      run(batch) catch reason { return Ending { batch, reason: some(reason) } }
      Ending<E> { batch, reason: none }
    },
    finish: (edit state, take report) => state.finish(report.batch, take report.reason),
  )

  finished.fail_if_stopped()
}

// Joins the value that `visit` makes for each item, in the items' tree. It returns none if there
// are no items.
pub fn reduce<A: Owned + Copy, E>(
  plan: Plan,
  visit: pure fn(Size) -> A fails E,
  join: pure fn(edit A, take A),
) -> A? fails E {
  can_fail = not (E is nothing)
  if plan.only_batch(can_fail) is some(batch) {
    return reduce_batch(batch, visit, join).into_root(join)
  }

  finished = parallel.work_through(
    Rows<Tree<A>, E>.new(plan.schedule<E>(can_fail)),
    at_once: plan.threads,
    next: (edit state) => state.next_job(),
    run: (take job) => {
      if job is :run(batch) { batch.mark_time() }
      do_fold_job(job, visit, join)
    },
    finish: (edit state, take report) => state.finish_job(report),
  )

  join_row(finished.close(), join).into_root(join)
}

pub inline fn do_fold_job<A: Owned + Copy, E>(
  take job: rows.Job<Tree<A>>,
  visit: pure fn(Size) -> A fails E,
  join: pure fn(edit A, take A),
) -> rows.Report<Tree<A>, E> {
  match take job {
    :run(batch) => {
      value = reduce_batch(batch, visit, join) catch reason { return :stopped(batch, reason) }
      :ran(Part { batch, value })
    }
    :join(row) => {
      batch = Batch { start: row.start, end: row.end, role: :alone }
      :joined(Part { batch, value: join_row(row, join) })
    }
  }
}

pub fn join_row<A: Owned + Copy>(take row: Row<Tree<A>>, join: pure fn(edit A, take A)) -> Tree<A> {
  claim every all: List<A> {
    if is_row_of(row, all, join) {
      result.covers(row.start, row.end) and result.is_made_of(all, join)
    }
  }

  var tree = Tree<A>.new()
  spec whole = row
  for k, part in take row.parts {
    invariant every all: List<A> {
      if is_row_of(whole, all, join) {
        tree.covers(whole.start, if k == 0 { whole.start } else { whole.parts[k - 1].batch.end })
          and tree.is_made_of(all, join)
      }
    }

    tree.append(take part.value, join)
  }

  tree
}

// Whether the part has the tree of its own batch, if the items have these values.
pub spec fn is_part_of<A: Owned + Copy>(
  part: Part<Tree<A>>,
  all: [A],
  join: pure fn(edit A, take A),
) -> Bool {
  part.value.covers(part.batch.start, part.batch.end) and part.value.is_made_of(all, join)
}

pub spec fn is_row_of<A: Owned + Copy>(
  row: Row<Tree<A>>,
  all: [A],
  join: pure fn(edit A, take A),
) -> Bool {
  row.is_valid() and every part in row.parts { is_part_of(part, all, join) }
}

pub fn reduce_batch<A: Owned + Copy, E>(
  batch: Batch,
  visit: pure fn(Size) -> A fails E,
  join: pure fn(edit A, take A),
) -> Tree<A> fails E {
  claim if succeeds and batch.start <= batch.end { result.covers(batch.start, batch.end) }
  claim every all: List<A> {
    if succeeds and makes(visit, all, batch) { result.is_made_of(all, join) }
  }

  var tree = Tree<A>.new()
  if batch.role is not :shared {
    for item in batch.start..batch.end {
      invariant every all: List<A> {
        if makes(visit, all, batch) { tree.is_made_of(all, join) }
      }

      tree.push(item, visit(item), join)
    }

    return tree
  }

  var values = List<A?>.filled_by(batch.end - batch.start, _ => none)
  parallel.each_index(values.size, k => values[k] = some(visit(batch.start + k)))
  spec made = values
  prove every k in 0..made.size {
    visit(batch.start + k) returns value and identical(made[k], some(value))
  }

  for k, value in take values {
    invariant tree.covers(batch.start, batch.start + k)

    tree.push(batch.start + k, take value else panic("a parallel loop skipped an item"), join)
  }

  tree
}

// Whether `visit` makes these values for the batch's items.
pub spec fn makes<A: Owned + Copy, E>(
  visit: pure fn(Size) -> A fails E,
  all: [A],
  batch: Batch,
) -> Bool {
  every item in batch.start..batch.end {
    visit(item) returns value and identical(all.get(item), some(value))
  }
}
