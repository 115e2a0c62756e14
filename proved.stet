// Laws about several calls of a schedule. This file is only here for its proofs.

import ./schedule { Batch, Schedule, Stop }

// However threads race to report failures, the loop ends with one that really happened, and none
// that was reported came before it.
pub fn report_in_any_order(edit schedule: Schedule<Int>, stops: [Stop<Int>]) {
  require schedule.stop is none
  claim (schedule.stop is none) == stops.is_empty()
  claim if schedule.stop is some(kept) {
    stops.has(kept) and every stop in stops { kept.first <= stop.first }
  }

  for stop in stops { schedule.report(stop) }
}

// A loop that nothing stops skips no block and runs none twice.
pub fn claim_everything(edit schedule: Schedule<Int>, block: Size) -> List<Batch> {
  require schedule.stop is none, schedule.claimed == 0, block < schedule.block_count
  claim result.count(batch => batch.first <= block < batch.first + batch.size) == 1

  var batches = List<Batch>()
  loop {
    invariant batches.count(batch => batch.first <= block < batch.first + batch.size)
      == if block < schedule.claimed { 1 } else { 0 }
    decreases schedule.block_count - schedule.claimed

    batches.push(schedule.next_batch() else return batches)
  }
}
