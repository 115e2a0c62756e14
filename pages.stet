// What a web page needs in order to make the calls in loops.stet.

pub module

import net { Metric, ProcessCounters }

// Each call counts the cores through `ProcessCounters`, which is a port that a page doesn't have.
// So a page makes its calls inside `with ProcessCounters = pages.OneCore {} { … }`.
//
// The calls can't do that themselves, since code can't tell that it's being built for a page.
pub data OneCore {}

pub OneCore is ProcessCounters {
  forward take, give, keep, count, watch

  // With nothing to go by, `cores.count` is 1.
  fn measure(self, _what: Metric) -> Int? { none }
}
