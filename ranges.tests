import ./helpers/plain_range { AnyRange, highest, listed, lowest }

fn numbers(start: Int, end: Int, step: Step) -> List<Int> {
  range = Range(start, end, step)
  List.filled_by(Int(range.count()), i => range.at(i))
}

test numbers {
  -3, 4, 1  => [-3, -2, -1, 0, 1, 2, 3]
  10, 0, -3 => [10, 7, 4, 1]
  5, 5, 1   => []
  5, 2, 1   => []
  2, 5, -1  => []
}

test "nothing overflows near the largest or the smallest Int" {
  expect numbers(highest - 5, highest, 3) == [highest - 5, highest - 2]
  expect numbers(lowest, highest, highest) == [lowest, -1, highest - 1]
  expect numbers(highest, lowest, lowest) == [highest, -1]
  expect Range(lowest, highest).count() == u64.max_value()
  expect Range(highest, lowest, -1).count() == u64.max_value()
}

test "a range has the numbers that a plain loop counts" (drawn: AnyRange) {
  range = drawn.range()
  expect numbers(range.start, range.end, range.step) == listed(range)
}

test "the longest range is 256 schedules long" {
  var rest = Range(lowest, highest)
  for _ in 0..255 { rest = try rest.after(max_size) }
  expect rest.after(max_size) is none and rest.at(max_size - 2) == highest - 1
}
