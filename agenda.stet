// The state that threads share in a loop that has a result. Batches finish in any order, and their
// parts are added to the total in the order of the input.
//
// Adding is a job like any other, which borrows the total by taking it away. So it overlaps with
// the batches, and no thread waits for it in order to claim one.

import ./schedule { Batch, Schedule }

// Handing out a job costs about a microsecond, so a job that adds waits for this many of the
// longest batches, or for as many items in shorter ones.
const batches_per_job = 2

// If this many are waiting for a job that's still adding, then adding is the bottleneck. More
// batches would end the loop no sooner, and their parts would only fill memory.
const max_ready_batches = 8

// What a batch made.
pub data Part<P> { batch: Batch, value: P }

pub type Job<P, A> = run(Batch) | add(A, List<Part<P>>)
pub type Report<P, A, E> = ran(Part<P>) | stopped(Batch, E) | added(A)

pub type Agenda<P: Owned, A: Owned, E> {
  schedule: Schedule<E>,
  // This is none while a job has it.
  total: A?,
  // The parts that come next in the total, in order.
  ready: List<Part<P>> = [],
  // The first item that has neither been added nor made ready.
  next_item: Size = 0,
  // The parts that wait for an earlier batch, by their first item.
  early: Map<Int, Part<P>> = Map(),
}

pub fn Agenda.new(take schedule: Schedule<E>, take total: A) -> Agenda<P, A, E> {
  Agenda { schedule, total }
}

pub fn Agenda.next_job(edit self) -> Job<P, A>? {
  claim if @schedule.stop is some(stop) {
    result is none or (result is some(:run(batch)) and batch.end <= stop.start)
  }

  // Only a stop, the end of the items, a job that's adding or a tick leaves a thread idle. A slow
  // batch never does.
  claim if result is none {
    @schedule.stop is not none
      or @schedule.claimed == @schedule.item_count
      or old @total is none
      or @schedule.is_ticking
  }

  // After a stop the total is of no use, but an earlier item may still fail.
  if @schedule.stop is none {
    ready = @ready_batches()
    if ready >= batches_per_job and @total.take() is some(total) {
      return :add(total, @ready.take())
    }

    if ready >= max_ready_batches { return none }
  }

  :run(try @schedule.next_batch())
}

fn Agenda.ready_batches(self) -> Int {
  first = @ready.first() else return 0
  (@next_item - first.batch.start) / @schedule.max_batch_size
}

pub fn Agenda.finish_job(edit self, take report: Report<P, A, E>) {
  match take report {
    :ran(part) => {
      @schedule.finish(part.batch, none)
      if part.batch.role is not :tick { @put_in_order(part) }
    }
    :stopped(batch, reason) => @schedule.finish(batch, some(reason))
    :added(total) => @total = total
  }
}

fn Agenda.put_in_order(edit self, take part: Part<P>) {
  @early[part.batch.start] = part
  while @early.swap_remove(@next_item) is some(next) {
    decreases @early.size

    @next_item = next.batch.end
    @ready.push(next)
  }
}

// Returns the total and the parts that it still lacks, or fails with the earliest failure. Call it
// once there are no more jobs, and all have finished.
pub fn Agenda.close(take self) -> (A, List<Part<P>>) fails E {
  Agenda { schedule, total, ready, next_item, .. } = take self
  is_complete = next_item == schedule.item_count
  schedule.fail_if_stopped()
  if not is_complete { panic("a batch never finished") }
  (total else panic("a job kept the total"), ready)
}
