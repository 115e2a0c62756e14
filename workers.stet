// Runs a schedule's batches on threads.

import cores
import parallel
import ./blocks { BlockSize, Blocks }
import ./schedule { Batch, Schedule, Stop }

// One loop's blocks, and how many threads share them.
pub data Plan { blocks: Blocks, threads: Int where 1 <= it <= 256 }

type Outcome<B, E> = pending | done(B) | failed(E)

pub fn Plan.new(item_count: Size, block_size: BlockSize? = none) -> Plan {
  Plan { blocks: Blocks.new(item_count, block_size), threads: cores.count() }
}

// Calls `visit` with each block's bounds, or fails as the earliest block that fails does.
pub fn Plan.each<E>(self, visit: pure fn(Size, Size) fails E) fails E {
  // With no more batches under way than threads, one is only claimed when a thread is idle.
  finished = parallel.work_through(
    Schedule<E>.new(@blocks.count(), @threads, not (E is nothing)),
    at_once: @threads,
    next: (edit agenda) => agenda.next_batch(),
    run: (take batch) => {
      _ = @run_batch(batch, visit) catch reason { return some(Stop { first: batch.first, reason }) }
      none
    },
    finish: (edit agenda, take report) => if take report is some(stop) { agenda.report(stop) },
  )

  finished.fail_if_stopped()
}

// Returns the results of a batch's blocks, in order, or fails as the earliest of them does.
fn Plan.run_batch<B: Owned, E>(
  self,
  batch: Batch,
  visit: pure fn(Size, Size) -> B fails E,
) -> List<B> fails E {
  if batch.size == 1 or @threads == 1 {
    return List.filled_by(batch.size, k => @run_block(batch.first + k, visit))
  }

  // A thread that finds nothing left to claim joins this loop, and takes a block at a time. So a
  // slow item holds up only its own block, and not the rest of its batch.
  var outcomes = List<Outcome<B, E>>.filled_by(batch.size, _ => :pending)
  outcomes.threaded_each((k, edit outcome) => {
    outcome = Outcome<B, E>.done(@run_block(batch.first + k, visit)) catch reason {
      :failed(reason)
    }
  })

  var results = List<B>()
  results.reserve_exact(batch.size)
  for outcome in take outcomes {
    match take outcome {
      :done(value) => results.push(value)
      :failed(reason) => fail reason
      :pending => panic("a parallel loop skipped a block")
    }
  }

  results
}

fn Plan.run_block<B, E>(self, block: Size, visit: pure fn(Size, Size) -> B fails E) -> B fails E {
  (start, end) = @blocks.bounds(block)
  visit(start, end)
}
