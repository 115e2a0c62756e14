// Ranges for tests, and the plain loop that says what their numbers are.

import /ranges { Range, Step }

pub const lowest = Int.min_value()
pub const highest = Int.max_value()

pub fn listed(range: Range) -> List<Int> {
  var numbers = List<Int>(), next = i128(range.start)
  while (range.step > 0 and next < range.end) or (range.step < 0 and next > range.end) {
    numbers.push(Int(next))
    next += range.step
  }

  numbers
}

// A range with any start and step, which is short enough to list. It may be empty, and may end at
// the largest or the smallest Int.
pub data AnyRange { start: Int, step: Step, steps: StepCount, nudge: i8 }
pub type StepCount = Int where -2 <= it <= 1500

pub fn AnyRange.range(self) -> Range {
  end = i128(@start) + i128(@step) * @steps + @nudge
  Range(@start, Int(max(min(end, highest), lowest)), @step)
}
