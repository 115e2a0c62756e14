// Laws about several calls of a schedule. This file is only here for its proofs.

import ./schedule { Batch, Schedule, Stop }

// However threads race to report failures, the loop ends with one that really happened, and none
// that was reported came before it.
pub fn report_in_any_order(edit schedule: Schedule<Int>, stops: [Stop<Int>]) {
  require schedule.stop is none
  claim (schedule.stop is none) == stops.is_empty()
  claim if schedule.stop is some(kept) {
    stops.has(kept) and every stop in stops { kept.start <= stop.start }
  }

  for stop in stops { schedule.report(stop) }
}

// A loop that can't stop, or whose blocks the caller sized, skips no item and runs none twice.
pub fn claim_everything(edit schedule: Schedule<Int>, item: Size) -> List<Batch> {
  require schedule.pace is not :may_stop
  require schedule.stop is none, schedule.claimed == 0, item < schedule.item_count
  claim result.count(batch => batch.start <= item < batch.end) == 1

  var batches = List<Batch>()
  loop {
    invariant batches.count(batch => batch.start <= item < batch.end)
      == if item < schedule.claimed { 1 } else { 0 }
    decreases schedule.item_count - schedule.claimed

    batches.push(schedule.next_batch() else return batches)
  }
}
