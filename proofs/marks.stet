// Why a group's bits stand for the indexes that passed, lowest first.

part of marks

// The indexes from `start` up to `end` whose items pass `test`, in order.
pub spec fn passing<T: Any, E>(
  xs: [T],
  start: Int,
  end: Int,
  test: pure fn(T) -> Bool fails E,
) -> [Int] {
  range_list(start, end).filter(i => 0 <= i < xs.size and test(xs[i]) returns true)
}

proof fn passing_joins<T: Any, E>(
  xs: [T],
  start: Int,
  middle: Int,
  end: Int,
  test: pure fn(T) -> Bool fails E,
) {
  require start <= middle <= end
  claim passing(xs, start, end, test)
    == passing(xs, start, middle, test) + passing(xs, middle, end, test)
}

// Whether `bits` marks just those of the `count` items from `first` on that pass.
spec fn has_marks<T: Any, E>(
  bits: u64,
  xs: [T],
  first: Size,
  count: Int,
  test: pure fn(T) -> Bool fails E,
) -> Bool {
  first + count <= xs.size and every k in 0..64 {
    has_bit(bits, k) == (k < count and test(xs[first + k]) returns true)
  }
}

proof fn lowest_bit_comes_first(bits: u64, start: Int) {
  require bits != 0

  spec lowest = bits.trailing_zeros()
  claim set_in(bits, start) == [start + lowest] + set_in(bits & (bits - 1), start)

  prove has_bit(bits, lowest) and every k in 0..lowest { not has_bit(bits, k) }
  prove every k in 0..64 {
    has_bit(bits & (bits - 1), k) == (k > lowest and has_bit(bits, k))
  }

  prove every n in 0..65 {
    range_list(start, start + n).filter(i => start <= i < start + 64 and has_bit(bits, i - start))
      == (if n > lowest { [start + lowest] } else { [] }) + range_list(start, start + n)
        .filter(i => start <= i < start + 64 and has_bit(bits & (bits - 1), i - start))
  }
}

proof fn marks_are_passing<T: Any, E>(
  bits: u64,
  xs: [T],
  first: Size,
  count: Int,
  test: pure fn(T) -> Bool fails E,
) {
  require 0 <= count <= 64, has_marks(bits, xs, first, count, test)
  claim set_in(bits, first) == passing(xs, first, first + count, test)

  prove every n in 0..65 {
    range_list(first, first + n).filter(i => first <= i < first + 64 and has_bit(bits, i - first))
      == passing(xs, first, first + min(n, count), test)
  }
}
