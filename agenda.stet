// The state that threads share in a map or a filter. Batches finish in any order, and their
// parts are added to the total in the order of the input.
//
// Adding is a job like any other, which borrows the total by taking it away. So it overlaps with
// the batches, and no thread waits for it in order to claim one.

import ./parts { Part, are_in_order }
import ./schedule { Batch, Schedule }
import ./workers { JobSource }

// Handing out a job costs about a microsecond, so a job that adds waits for this many of the
// longest batches, or for as many items in shorter ones.
const batches_per_job = 2

// If this many are waiting for a job that's still adding, then adding is the bottleneck. More
// batches would end the loop no sooner, and their parts would only fill memory.
const max_ready_batches = 8

pub type Job<P, A> = run(Batch) | add(A, List<Part<P>>)
pub type Report<P, A, E> = ran(Part<P>) | stopped(Batch, E) | added(A)

pub type Agenda<P: Owned, A: Owned, E> {
  pub readonly schedule: Schedule<E>,
  // This is none while a job has it.
  pub readonly total: A?,
  // The parts that come next in the total, in order.
  ready: List<Part<P>> = [],
  // The first item that has neither been added nor made ready.
  next_item: Size = 0,
  // The parts that wait for an earlier batch, by their first item.
  early: Map<Int, Part<P>> = Map(),
}

// This isn't a claim on the type, for the reason that's given at `Tree.is_valid`.
pub spec fn Agenda.is_valid(self) -> Bool {
  are_in_order(@ready, @first_unadded(), @next_item)
    and every start, part in @early { part.batch.start == start }
}

// The first item whose part hasn't been given to a job that adds.
pub spec fn Agenda.first_unadded(self) -> Size { @ready.first()?.batch.start else @next_item }

pub spec fn Agenda.holds(self, part: Part<P>) -> Bool {
  identical(@early.get(part.batch.start), some(part))
    or any next in @ready { identical(next, part) }
}

pub fn Agenda.new(take schedule: Schedule<E>, take total: A) -> Agenda<P, A, E> {
  claim identical((result.schedule, result.total), (schedule, some(total)))
  claim result.is_valid()
    and result.first_unadded() == 0
    and every part: Part<P> { not result.holds(part) }

  Agenda { schedule, total }
}

pub Agenda<P: Owned, A: Owned, E: Owned> is JobSource {
  fn next_job(edit self) -> Job<P, A>? {
    claim if @schedule.stop is some(stop) {
      result is none or (result is some(:run(batch)) and batch.end <= stop.start)
    }

    // Only a stop, the end of the items, a job that's adding or a tick leaves a thread idle. A slow
    // batch never does.
    claim if result is none { @schedule.may_refuse() or @total is none }
    claim @schedule.has_given(if result is some(:run(batch)) { batch } else { none }, old @schedule)

    // A job that adds gets the only total, and the parts that come next in it.
    claim if (old self).is_valid() { @is_valid() }
    claim every part: Part<P> {
      if @holds(part) { (old self).holds(part) }
    }

    claim if result is some(:add(total, parts)) {
      identical(old @total, some(total))
        and @total is none
        and (are_in_order(parts, (old self).first_unadded(), @first_unadded())
          or not (old self).is_valid())
        and every part in parts { (old self).holds(part) }
    } else {
      identical(@total, old @total) and @first_unadded() == (old self).first_unadded()
    }

    // After a stop the total is of no use, but an earlier item may still fail.
    if @schedule.stop is none {
      ready = @ready_batches()
      if ready >= batches_per_job and @total.take() is some(total) {
        return :add(total, @ready.take())
      }

      if ready >= max_ready_batches { return none }
    }

    :run(try @schedule.next_batch())
  }

  fn finish_job(edit self, take report: Report<P, A, E>) {
    claim match report {
      :ran(part) => @schedule.has_finished(part.batch, none, old @schedule)
      :stopped(batch, reason) => @schedule.has_finished(batch, some(reason), old @schedule)
      :added(_) => identical(@schedule, old @schedule)
    }

    claim identical(@total, if report is :added(total) { some(total) } else { old @total })
    claim if (old self).is_valid() {
      @is_valid() and @first_unadded() == (old self).first_unadded()
    }

    claim every part: Part<P> {
      if (old self).is_valid() and @holds(part) {
        (old self).holds(part)
          or (report is :ran(made) and identical(made, part) and part.batch.role is not :tick)
      }
    }

    match take report {
      :ran(part) => {
        @schedule.finish(part.batch, none)
        if part.batch.role is not :tick { @put_in_order(part) }
      }
      :stopped(batch, reason) => @schedule.finish(batch, some(reason))
      :added(total) => @total = total
    }
  }

  fn batch_of(job: Job<P, A>) -> Batch? {
    if job is :run(batch) { batch } else { none }
  }
}

fn Agenda.ready_batches(self) -> Int {
  first = @ready.first() else return 0
  (@next_item - first.batch.start) / @schedule.max_batch_size
}

fn Agenda.put_in_order(edit self, take part: Part<P>) {
  claim if (old self).is_valid() {
    @is_valid() and @first_unadded() == (old self).first_unadded()
  }

  claim every other: Part<P> {
    if (old self).is_valid() and @holds(other) { (old self).holds(other) or identical(other, part) }
  }

  @early[part.batch.start] = part
  while @early.swap_remove(@next_item) is some(next) {
    decreases @early.size

    @next_item = next.batch.end
    @ready.push(next)
  }
}

// Returns the total and the parts that it still lacks, or fails with the earliest failure. Call it
// once there are no more jobs, and all have finished.
pub fn Agenda.close(take self) -> (A, List<Part<P>>) fails E {
  claim if succeeds { @schedule.stop is none }
  claim if succeeds and @is_valid() {
    identical(@total, some(result.0))
      and are_in_order(result.1, @first_unadded(), @schedule.item_count)
      and every part in result.1 { @holds(part) }
  }

  claim if fails failure { identical(some(failure), @schedule.stop?.reason) }

  Agenda { schedule, total, ready, next_item, .. } = take self
  is_complete = next_item == schedule.item_count
  schedule.fail_if_stopped()
  if not is_complete { panic("a batch never finished") }
  (total else panic("a job kept the total"), ready)
}
