// The numbers that a loop counts through. Each is worked out from its index, so none is stored.

pub type Step = Int where it != 0

// The numbers `start`, `start + step` and so on, stopping short of `end`. A negative step counts
// down. It's empty if `start` is at or past `end`, in the step's direction.
pub data Range { start: Int, end: Int, step: Step = 1 }

// The most items that a slice or a schedule can have. A range may have 256 times as many.
pub const max_size = 1 << 56

pub fn Range.new(start: Int, end: Int, step: Step = 1) -> Range { Range { start, end, step } }

// The number that's `index` steps from the start, in exact arithmetic.
pub spec fn Range.nth(self, index: Int) -> Int { @start + index * @step }

pub spec fn Range.is_before_end(self, number: Int) -> Bool {
  if @step > 0 { number < @end } else { number > @end }
}

// How many numbers it has.
pub fn Range.count(self) -> u64 {
  claim never panics
  claim result == 0 or @is_before_end(@nth(result - 1))
  claim not @is_before_end(@nth(result))

  distance = if @step > 0 { i128(@end) - @start } else { i128(@start) - @end }
  stride = if @step > 0 { i128(@step) } else { -i128(@step) }
  if distance > 0 { u64(distance - 1) / u64(stride) + 1 } else { 0 }
}

// The number at an index that's below the count. The product needn't fit in an Int, but the number
// does, so wrapping gives it exactly.
pub inline fn Range.at(self, index: Int) -> Int {
  claim never panics

  // The compiler only vectorizes a search if it knows the step.
  if @step == 1 { @start +% index } else { @start +% index *% @step }
}

// The numbers after the first `count`, or none if there are no more.
pub fn Range.after(self, count: Size) -> Range? {
  claim never panics
  claim if result is some(rest) {
    rest.count() == @count() - count > 0 and every i: Int { rest.nth(i) == @nth(count + i) }
  } else {
    @count() <= count
  }

  proof if count < @count() { at_is_exact(self, count) }
  if u64(count) < @count() { Range { ..self, start: @at(count) } } else { none }
}

pub proof fn at_is_exact(range: Range, index: Size) {
  require index < range.count()
  claim range.at(index) == range.nth(index)
}

// No index gives a number outside the range, or the same number as another.
pub proof fn numbers_stay_in_order(range: Range, earlier: Size, later: Size) {
  require earlier <= later < range.count()
  claim if range.step > 0 {
    range.start <= range.at(earlier) <= range.at(later) < range.end
  } else {
    range.start >= range.at(earlier) >= range.at(later) > range.end
  }

  claim (range.at(earlier) == range.at(later)) == (earlier == later)
}
