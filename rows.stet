// The state that threads share in a fold. Batches end in any order, and the parts of those that are
// next to each other make a *row*. Once a row is long enough, a job joins it into one part.
//
// That doesn't wait for earlier batches, as adding to a list has to (agenda.stet). So a slow job
// only divides one row from the next, and no totals pile up behind it.

import ./parts { Part, are_in_order }
import ./schedule { Batch, Schedule }
import ./workers { JobSource }

// The parts for the items from `start` up to `end`, in order.
pub data Row<P> { start: Size, end: Size, parts: List<Part<P>> }

pub type Job<P> = run(Batch) | join(Row<P>)
pub type Report<P, E> = ran(Part<P>) | stopped(Batch, E) | joined(Part<P>)

pub type Rows<P: Owned, E> {
  pub readonly schedule: Schedule<E>,
  // These are in no order, and no two of them touch.
  pub readonly rows: List<Row<P>> = [],
}

pub spec fn Row.is_valid(self) -> Bool { are_in_order(@parts, @start, @end) }

// This isn't a claim on the type, for the reason that's given at `Tree.is_valid`.
pub spec fn Rows.is_valid(self) -> Bool {
  every row in @rows { row.is_valid() }
}

pub spec fn Rows.holds(self, part: Part<P>) -> Bool {
  any row in @rows {
    any held in row.parts { identical(held, part) }
  }
}

pub fn Rows.new(take schedule: Schedule<E>) -> Rows<P, E> { Rows { schedule } }

// A fold that may stop has far shorter batches, so it takes more of them to pay for a job.
fn Rows.parts_per_join(self) -> Int {
  if @schedule.pace is :may_stop { 16 } else { 3 }
}

pub Rows<P: Owned, E: Owned> is JobSource {
  fn next_job(edit self) -> Job<P>? {
    // More totals are only made while every row is short, and a slow job leaves no thread idle.
    claim if result is some(:run(_)) {
      every row in @rows { row.parts.size < 16 }
    }

    claim if result is none { @schedule.may_refuse() }
    claim @schedule.has_given(if result is some(:run(batch)) { batch } else { none }, old @schedule)

    claim if (old self).is_valid() {
      @is_valid() and if result is some(:join(row)) { row.is_valid() }
    }

    claim every part: Part<P> {
      if @holds(part) { (old self).holds(part) }
    }

    claim if result is some(:join(row)) {
      every part in row.parts { (old self).holds(part) }
    }

    if @rows.find_where(row => row.parts.size >= @parts_per_join()) is some(k) {
      return :join(@rows.swap_remove(k))
    }

    :run(try @schedule.next_batch())
  }

  fn finish_job(edit self, take report: Report<P, E>) {
    claim match report {
      :ran(part) => @schedule.has_finished(part.batch, none, old @schedule)
      :stopped(batch, reason) => @schedule.has_finished(batch, some(reason), old @schedule)
      :joined(_) => identical(@schedule, old @schedule)
    }

    claim if (old self).is_valid() { @is_valid() }
    claim every part: Part<P> {
      if @holds(part) {
        (old self).holds(part) or (report is :ran(made) | :joined(made) and identical(made, part))
      }
    }

    match take report {
      :ran(part) => {
        @schedule.finish(part.batch, none)
        if part.batch.role is not :tick { @put_in_row(part) }
      }
      :stopped(batch, reason) => @schedule.finish(batch, some(reason))
      :joined(part) => @put_in_row(part)
    }
  }

  fn batch_of(job: Job<P>) -> Batch? {
    if job is :run(batch) { batch } else { none }
  }
}

fn Rows.put_in_row(edit self, take part: Part<P>) {
  claim if (old self).is_valid() { @is_valid() }
  claim every other: Part<P> {
    if @holds(other) { (old self).holds(other) or identical(other, part) }
  }

  (start, end) = (part.batch.start, part.batch.end)
  var row = match @rows.find_where(earlier => earlier.end == start) {
    some(k) => @rows.swap_remove(k)
    none => Row<P> { start, end: start, parts: [] }
  }

  row.parts.push(part)
  row.end = end
  if @rows.find_where(later => later.start == end) is some(k) {
    later = @rows.swap_remove(k)
    row.end = later.end
    row.parts.append(take later.parts)
  }

  @rows.push(row)
}

// Returns the row of all the items, or fails with the earliest failure. Call it once there are no
// more jobs, and all have finished.
pub fn Rows.close(take self) -> Row<P> fails E {
  claim if succeeds {
    @schedule.stop is none and result.start == 0 and result.end == @schedule.item_count
  }

  claim if succeeds and @is_valid() {
    result.is_valid() and every part in result.parts { @holds(part) }
  }

  claim if fails failure { identical(some(failure), @schedule.stop?.reason) }

  item_count = @schedule.item_count
  row = @rows.pop() else Row<P> { start: 0, end: 0, parts: [] }
  (take @schedule).fail_if_stopped()
  if row.start != 0 or row.end != item_count { panic("a job never finished") }
  row
}
