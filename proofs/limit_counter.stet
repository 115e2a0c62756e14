// Why a counter never drops or cancels a hit that a sequential loop reaches.

part of limit_counter

pub spec fn LimitCounter.holds(self, item: Int) -> Bool {
  any part in @parts { part.batch.has(item) }
}

spec fn results_in<U: Owned, E>(parts: [Part<LimitResults<U, E>>]) -> Int {
  parts.sum(part => part.value.results.size)
}

// Whether a sequential loop reaches no hit from this item on.
spec fn ends_before<U, E>(all: [Hit<U, E>], item: Int, limit: Int) -> Bool {
  every n, hit in all {
    if is_reached(all, 0, n, limit) { hit.item < item }
  }
}

pub spec fn LimitCounter.has_handed_out(self, batch: Batch) -> Bool {
  batch.start <= batch.end <= @schedule.claimed
    and every item in batch.start..batch.end { not @schedule.is_left(item) }
}

// Whether its parts, its count and any stop are right for a function with these hits.
pub spec fn LimitCounter.agrees_with(self, all: [Hit<U, E>]) -> Bool {
  are_sorted(all)
    and are_apart(@parts)
    and @result_count == results_in(@parts)
    and (@schedule.stop is none or ends_before(all, @schedule.claimed, @limit))
    and every part in @parts {
      part.batch.start < part.batch.end
        and @has_handed_out(part.batch)
        and is_right(part, all, @limit)
    }
}

pub spec fn LimitCounter.is_complete(self, all: [Hit<U, E>]) -> Bool {
  @agrees_with(all) and every n, hit in all {
    if is_reached(all, 0, n, @limit) { @holds(hit.item) }
  }
}

// Whether the part is a right one, of a job that hasn't been finished yet.
pub spec fn LimitCounter.can_take(self, part: Part<LimitResults<U, E>>, all: [Hit<U, E>]) -> Bool {
  @agrees_with(all)
    and is_right(part, all, @limit)
    and @has_handed_out(part.batch)
    and every item in part.batch.start..part.batch.end { not @holds(item) }
}

// No item comes back to the schedule, and only the batch's are newly held.
pub spec fn LimitCounter.gains_only(self, added: Batch?, before: LimitCounter<U, E>) -> Bool {
  (@schedule.item_count, @schedule.claimed) == (before.schedule.item_count, before.schedule.claimed)
    and (every item: Int {
      if @schedule.is_left(item) { before.schedule.is_left(item) }
    })
    and every item: Int {
      if @holds(item) {
        before.holds(item) or (added is some(batch) and batch.has(item))
      }
    }
}

pub spec fn LimitCounter.loses_no_hit(self, all: [Hit<U, E>], before: LimitCounter<U, E>) -> Bool {
  @agrees_with(all) and every n, hit in all {
    if is_reached(all, 0, n, @limit) {
      (@holds(hit.item) or not before.holds(hit.item))
        and (@schedule.is_left(hit.item) or not before.schedule.is_left(hit.item))
    }
  }
}

// The parts before an item have no more results than there are hits before it.
proof fn results_are_hits<U: Owned, E>(
  parts: [Part<LimitResults<U, E>>],
  count: Int,
  all: [Hit<U, E>],
  limit: Int,
  item: Int,
) {
  require 0 <= count <= parts.size, count == 0 or parts[count - 1].batch.end <= item
  require are_apart(parts), every part in parts { is_right(part, all, limit) }
  claim results_in(parts[..count]) <= rank(all, item)
  decreases count

  if count > 0 {
    results_are_hits(parts, count - 1, all, limit, parts[count - 1].batch.start)
    rank_grows(all, parts[count - 1].batch.end, item)
  }
}

proof fn earlier_parts_count<U: Owned, E>(counter: LimitCounter<U, E>, place: Size, item: Int) {
  require place <= counter.parts.size, place == 0 or counter.parts[place - 1].batch.start < item
  require counter.schedule.is_left(item)
  claim results_in(counter.parts)
    == results_in(counter.parts[..place]) + results_in(counter.parts[place..])
  claim every all: List<Hit<U, E>> {
    if counter.agrees_with(all) { results_in(counter.parts[..place]) <= rank(all, item) }
  } by {
    results_are_hits(counter.parts, place, all, counter.limit, item)
  }
}

proof fn limit_is_reached<U: Owned, E>(counter: LimitCounter<U, E>) {
  require counter.result_count >= counter.limit

  spec end = counter.parts.last()?.batch.end else 0
  claim every all: List<Hit<U, E>> {
    if counter.agrees_with(all) { ends_before(all, end, counter.limit) }
  } by {
    results_are_hits(counter.parts, counter.parts.size, all, counter.limit, end)
  }
}

proof fn last_part_is_spare<U: Owned, E>(counter: LimitCounter<U, E>, before: LimitCounter<U, E>) {
  require before.parts.size > 0, identical(counter.parts, before.parts[..before.parts.size - 1])
  require identical(counter.schedule, before.schedule), counter.limit == before.limit

  spec last = before.parts[before.parts.size - 1]

  require counter.result_count == before.result_count - last.value.results.size >= counter.limit

  claim every all: List<Hit<U, E>> {
    if before.agrees_with(all) { counter.loses_no_hit(all, before) }
  }

  limit_is_reached(counter)
}

proof fn part_has_items<U: Owned, E>(part: Part<LimitResults<U, E>>, all: [Hit<U, E>], limit: Int) {
  require is_right(part, all, limit)
  claim if part.value.size() > 0 { part.batch.start < part.batch.end }
}

spec fn LimitCounter.has_room_for(self, batch: Batch) -> Bool {
  batch.start < batch.end and every part in @parts {
    part.batch.end <= batch.start or batch.end <= part.batch.start
  }
}

proof fn parts_leave_room<U: Owned, E>(
  counter: LimitCounter<U, E>,
  part: Part<LimitResults<U, E>>,
) {
  claim every all: List<Hit<U, E>> {
    if counter.can_take(part, all) and part.value.size() > 0 { counter.has_room_for(part.batch) }
  } by {
    part_has_items(part, all, counter.limit)
    prove every other in counter.parts {
      not (part.batch.has(max(part.batch.start, other.batch.start))
        and counter.holds(max(part.batch.start, other.batch.start)))
    }
  }
}
