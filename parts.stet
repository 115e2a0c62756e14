// What batches have made, while it waits to be put together. Batches end in any order, so each
// value is kept with its batch.

import ./schedule { Batch }

pub data Part<P> { batch: Batch, value: P }

// Whether the parts' batches follow each other from `start` up to `end`.
pub spec fn are_in_order<P>(parts: [Part<P>], start: Int, end: Int) -> Bool {
  (parts.last()?.batch.end else start) == end and every k, part in parts {
    part.batch.start == if k == 0 { start } else { parts[k - 1].batch.end }
  }
}
