// The loop that joins its blocks' lists in order. Every filter with no limit is built on it, and so
// is a map that may fail or has a `block_size`.

part proofs/listing

import parallel
import ./agenda { Agenda, Job, Report }
import ./blocks { Blocks }
import ./parts { Part }
import ./plan { Plan, start_of }
import ./results { Pieces, Results, flat }
import ./schedule { Batch }
import ./workers { run_jobs }

// Joins the lists that `visit` makes for bounds that cover the items, in order. It may make up to
// one result for each item.
pub fn concat<U: Owned, E>(plan: Plan, visit: pure fn(Size, Size) -> List<U> fails E) -> List<U>
    fails E {
  gather(
    plan,
    Results<U> {},
    batch => list_batch(plan, batch, visit),
    (edit results, take parts) => results.add(parts, plan.item_count),
  ).into_list()
}

// Builds a total from the part that `run` makes of each batch. `add` is given a few parts at a
// time, in the order of the input. It fails as the earliest batch that fails does.
fn gather<P: Owned, A: Owned, E>(
  plan: Plan,
  take empty: A,
  run: pure fn(Batch) -> P fails E,
  add: pure fn(edit A, take List<Part<P>>),
) -> A fails E {
  can_fail = not (E is nothing)
  if plan.only_batch(can_fail) is some(batch) {
    return added(empty, [Part { batch, value: run(batch) }], add)
  }

  source = Agenda<P, A, E>.new(plan.schedule<E>(can_fail), empty)
  finished = run_jobs(source, plan.threads, (take job) => do_job(job, run, add))
  (total, rest) = finished.close()
  added(total, rest, add)
}

pub inline fn do_job<P: Owned, A: Owned, E>(
  take job: Job<P, A>,
  run: pure fn(Batch) -> P fails E,
  add: pure fn(edit A, take List<Part<P>>),
) -> Report<P, A, E> {
  match take job {
    :run(batch) => Report<P, A, E>.ran(Part { batch, value: run(batch) }) catch reason {
      :stopped(batch, reason)
    }
    :add(total, parts) => :added(added(total, parts, add))
  }
}

fn added<P, A>(
  take total: A,
  take parts: List<Part<P>>,
  add: pure fn(edit A, take List<Part<P>>),
) -> A {
  add(edit total, parts)
  total
}

// Returns the batch's results in pieces, in order.
pub fn list_batch<U: Owned, E>(
  plan: Plan,
  batch: Batch,
  visit: pure fn(Size, Size) -> List<U> fails E,
) -> Pieces<U> fails E {
  claim every all: Pieces<U> {
    if succeeds and batch.start <= batch.end <= all.size and lists(visit, all) {
      identical(flat(result), flat(all[batch.start..batch.end]))
    }
  }

  blocks = plan.blocks_of(batch)
  var pieces = Pieces<U>.filled_by(blocks.count(), _ => [])
  parallel.each_index(pieces.size, block => {
    (start, end) = blocks.bounds(block)
    pieces[block] = visit(batch.start + start, batch.start + end)
  })

  prove every block in 0..pieces.size {
    if visit(start_of(batch, blocks, block), start_of(batch, blocks, block + 1)) returns piece {
      identical(pieces[block], piece)
    }
  }

  prove every all: Pieces<U> {
    if batch.start <= batch.end <= all.size and lists(visit, all) {
      identical(flat(pieces), flat(all[batch.start..batch.end]))
    }
  } by {
    blocks_make_the_batch(pieces, all, batch, blocks, pieces.size)
  }

  if pieces.size <= 1 or not plan.is_long() { return pieces }

  // In a long loop, the job that adds is the bottleneck when items are cheap. Joining the pieces on
  // this thread leaves it one long copy, and one list to free.
  var joined = List<U>()
  joined.reserve_exact(pieces.sum(piece => piece.size))
  spec made = pieces
  for k, piece in take pieces {
    invariant identical(joined, flat(made[..k]))

    joined.append(piece)
  }

  [joined]
}

// Whether `visit` lists these results of each item, for any items in a row.
pub spec fn lists<U, E>(visit: pure fn(Size, Size) -> List<U> fails E, all: [List<U>]) -> Bool {
  all.size <= 1 << 56 and every end in 0..all.size + 1 {
    every start in 0..end {
      visit(start, end) returns piece and identical(piece, flat(all[start..end]))
    }
  }
}
