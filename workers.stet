// Runs a schedule's batches on threads.

part proofs/workers

import parallel
import ./agenda { Agenda, Job, Report }
import ./blocks { BlockSize, Blocks }
import ./lanes
import ./parts { Part }
import ./plan { Plan, start_of }
import ./results { Pieces, Results, flat, flat_joins }
import ./rows { Row, Rows }
import ./schedule { Batch, BatchSize, Pace, Schedule, ThreadCount, max_items_per_job }
import ./tree { Tree }

type Ending<E> { batch: Batch, reason: E? }

// Calls `run` with batches that cover the items, or fails as the earliest call that fails does.
pub fn each_batch<E>(plan: Plan, run: pure fn(Batch) fails E) fails E {
  can_fail = not (E is nothing)
  if plan.only_batch(can_fail) is some(batch) { return run(batch) }

  // With no more batches under way than threads, one is only claimed when a thread is idle.
  finished = parallel.work_through(
    plan.schedule<E>(can_fail),
    at_once: plan.threads,
    next: (edit state) => state.next_batch(),
    run: (take batch) => {
      batch.mark_time()
      run(batch) catch reason { return Ending { batch, reason: some(reason) } }
      Ending<E> { batch, reason: none }
    },
    finish: (edit state, take report) => state.finish(report.batch, take report.reason),
  )

  finished.fail_if_stopped()
}

// Builds a total from the part that `run` makes of each batch. `add` is given a few parts at a
// time, in the order of the input. It fails as the earliest batch that fails does.
fn gather<P: Owned, A: Owned, E>(
  plan: Plan,
  take empty: A,
  run: pure fn(Batch) -> P fails E,
  add: pure fn(edit A, take List<Part<P>>),
) -> A fails E {
  can_fail = not (E is nothing)
  if plan.only_batch(can_fail) is some(batch) {
    return added(empty, [Part { batch, value: run(batch) }], add)
  }

  finished = parallel.work_through(
    Agenda<P, A, E>.new(plan.schedule<E>(can_fail), empty),
    at_once: plan.threads,
    next: (edit state) => state.next_job(),
    run: (take job) => {
      if job is :run(batch) { batch.mark_time() }
      do_job(job, run, add)
    },
    finish: (edit state, take report) => state.finish_job(report),
  )

  (total, rest) = finished.close()
  added(total, rest, add)
}

pub inline fn do_job<P: Owned, A: Owned, E>(
  take job: Job<P, A>,
  run: pure fn(Batch) -> P fails E,
  add: pure fn(edit A, take List<Part<P>>),
) -> Report<P, A, E> {
  match take job {
    :run(batch) => Report<P, A, E>.ran(Part { batch, value: run(batch) }) catch reason {
      :stopped(batch, reason)
    }
    :add(total, parts) => :added(added(total, parts, add))
  }
}

fn added<P, A>(
  take total: A,
  take parts: List<Part<P>>,
  add: pure fn(edit A, take List<Part<P>>),
) -> A {
  add(edit total, parts)
  total
}

// Joins the lists that `visit` makes for bounds that cover the items, in order. It may make up to
// one result for each item.
pub fn concat<U: Owned, E>(plan: Plan, visit: pure fn(Size, Size) -> List<U> fails E) -> List<U>
    fails E {
  gather(
    plan,
    Results<U> {},
    batch => list_batch(plan, batch, visit),
    (edit results, take parts) => results.add(parts, plan.item_count),
  ).into_list()
}

// Returns the batch's results in pieces, in order.
pub fn list_batch<U: Owned, E>(
  plan: Plan,
  batch: Batch,
  visit: pure fn(Size, Size) -> List<U> fails E,
) -> Pieces<U> fails E {
  claim every all: Pieces<U> {
    if succeeds and batch.start <= batch.end <= all.size and lists(visit, all) {
      identical(flat(result), flat(all[batch.start..batch.end]))
    }
  }

  blocks = plan.blocks_of(batch)
  var pieces = Pieces<U>.filled_by(blocks.count(), _ => [])
  parallel.each_index(pieces.size, block => {
    (start, end) = blocks.bounds(block)
    pieces[block] = visit(batch.start + start, batch.start + end)
  })

  prove every block in 0..pieces.size {
    if visit(start_of(batch, blocks, block), start_of(batch, blocks, block + 1)) returns piece {
      identical(pieces[block], piece)
    }
  }

  prove every all: Pieces<U> {
    if batch.start <= batch.end <= all.size and lists(visit, all) {
      identical(flat(pieces), flat(all[batch.start..batch.end]))
    }
  } by {
    blocks_make_the_batch(pieces, all, batch, blocks, pieces.size)
  }

  if pieces.size <= 1 or not plan.is_long() { return pieces }

  // In a long loop, the job that adds is the bottleneck when items are cheap. Joining the pieces on
  // this thread leaves it one long copy, and one list to free.
  var joined = List<U>()
  joined.reserve_exact(pieces.sum(piece => piece.size))
  spec made = pieces
  for k, piece in take pieces {
    invariant identical(joined, flat(made[..k]))

    joined.append(piece)
  }

  [joined]
}

// Whether `visit` lists these results of each item, for any items in a row.
pub spec fn lists<U, E>(visit: pure fn(Size, Size) -> List<U> fails E, all: [List<U>]) -> Bool {
  all.size <= 1 << 56 and every end in 0..all.size + 1 {
    every start in 0..end {
      visit(start, end) returns piece and identical(piece, flat(all[start..end]))
    }
  }
}

// Joins the value that `visit` makes for each item, in the items' tree. It returns none if there
// are no items.
pub fn reduce<A: Owned + Copy, E>(
  plan: Plan,
  visit: pure fn(Size) -> A fails E,
  join: pure fn(edit A, take A),
) -> A? fails E {
  can_fail = not (E is nothing)
  if plan.only_batch(can_fail) is some(batch) {
    return reduce_batch(batch, visit, join).into_root(join)
  }

  finished = parallel.work_through(
    Rows<Tree<A>, E>.new(plan.schedule<E>(can_fail)),
    at_once: plan.threads,
    next: (edit state) => state.next_job(),
    run: (take job) => {
      if job is :run(batch) { batch.mark_time() }
      do_fold_job(job, visit, join)
    },
    finish: (edit state, take report) => state.finish_job(report),
  )

  join_row(finished.close(), join).into_root(join)
}

pub inline fn do_fold_job<A: Owned + Copy, E>(
  take job: rows.Job<Tree<A>>,
  visit: pure fn(Size) -> A fails E,
  join: pure fn(edit A, take A),
) -> rows.Report<Tree<A>, E> {
  match take job {
    :run(batch) => {
      value = reduce_batch(batch, visit, join) catch reason { return :stopped(batch, reason) }
      :ran(Part { batch, value })
    }
    :join(row) => {
      batch = Batch { start: row.start, end: row.end, role: :alone }
      :joined(Part { batch, value: join_row(row, join) })
    }
  }
}

pub fn join_row<A: Owned + Copy>(take row: Row<Tree<A>>, join: pure fn(edit A, take A)) -> Tree<A> {
  claim every all: List<A> {
    if is_row_of(row, all, join) {
      result.covers(row.start, row.end) and result.is_made_of(all, join)
    }
  }

  var tree = Tree<A>.new()
  spec whole = row
  for k, part in take row.parts {
    invariant every all: List<A> {
      if is_row_of(whole, all, join) {
        tree.covers(whole.start, if k == 0 { whole.start } else { whole.parts[k - 1].batch.end })
          and tree.is_made_of(all, join)
      }
    }

    tree.append(take part.value, join)
  }

  tree
}

// Whether the part has the tree of its own batch, if the items have these values.
pub spec fn is_part_of<A: Owned + Copy>(
  part: Part<Tree<A>>,
  all: [A],
  join: pure fn(edit A, take A),
) -> Bool {
  part.value.covers(part.batch.start, part.batch.end) and part.value.is_made_of(all, join)
}

pub spec fn is_row_of<A: Owned + Copy>(
  row: Row<Tree<A>>,
  all: [A],
  join: pure fn(edit A, take A),
) -> Bool {
  row.is_valid() and every part in row.parts { is_part_of(part, all, join) }
}

pub fn reduce_batch<A: Owned + Copy, E>(
  batch: Batch,
  visit: pure fn(Size) -> A fails E,
  join: pure fn(edit A, take A),
) -> Tree<A> fails E {
  claim if succeeds and batch.start <= batch.end { result.covers(batch.start, batch.end) }
  claim every all: List<A> {
    if succeeds and makes(visit, all, batch) { result.is_made_of(all, join) }
  }

  var tree = Tree<A>.new()
  if batch.role is not :shared {
    for item in batch.start..batch.end {
      invariant every all: List<A> {
        if makes(visit, all, batch) { tree.is_made_of(all, join) }
      }

      tree.push(item, visit(item), join)
    }

    return tree
  }

  var values = List<A?>.filled_by(batch.end - batch.start, _ => none)
  parallel.each_index(values.size, k => values[k] = some(visit(batch.start + k)))
  spec made = values
  prove every k in 0..made.size {
    visit(batch.start + k) returns value and identical(made[k], some(value))
  }

  for k, value in take values {
    invariant tree.covers(batch.start, batch.start + k)

    tree.push(batch.start + k, take value else panic("a parallel loop skipped an item"), join)
  }

  tree
}

// Whether `visit` makes these values for the batch's items.
pub spec fn makes<A: Owned + Copy, E>(
  visit: pure fn(Size) -> A fails E,
  all: [A],
  batch: Batch,
) -> Bool {
  every item in batch.start..batch.end {
    visit(item) returns value and identical(all.get(item), some(value))
  }
}
