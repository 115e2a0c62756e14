// Laws about several calls of a schedule. This file is only here for its proofs.

import ./schedule { Batch, Schedule, Stop }

// However threads race to report failures, the loop ends with one that really happened, and none
// that was reported came before it.
pub fn report_in_any_order(edit schedule: Schedule<Int>, stops: [Stop<Int>]) {
  require schedule.stop is none
  claim (schedule.stop is none) == stops.is_empty()
  claim if schedule.stop is some(kept) {
    stops.has(kept) and every stop in stops { kept.start <= stop.start }
  }

  for stop in stops { schedule.report(stop) }
}

// A loop that nothing stops skips no item and runs none twice.
pub fn claim_everything(edit schedule: Schedule<Int>, item: Size) -> List<Batch> {
  require schedule.stop is none, schedule.claimed == 0, item < schedule.item_count
  require not schedule.is_scouting()
  tested claim result.count(batch => batch.start <= item < batch.end) == 1

  var batches = List<Batch>()
  loop {
    batch = schedule.next_batch() else return batches
    if batch.role is :scout | :tick { schedule.finish(batch, none) }
    batches.push(batch)
  }
}
