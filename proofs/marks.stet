// Why a group's bits stand for the indexes that passed, lowest first.

part of marks

// Whether `bits` marks just those of the `count` items from `first` on that pass.
spec fn has_marks<E>(
  bits: u64,
  first: Size,
  count: Int,
  test: pure fn(Int) -> Bool fails E,
) -> Bool {
  first + count <= 1 << 56 and every k in 0..64 {
    has_bit(bits, k) == (k < count and test(first + k) returns true)
  }
}

proof fn lowest_bit_comes_first(bits: u64, start: Int) {
  require bits != 0

  spec lowest = bits.trailing_zeros()
  claim set_in(bits, start) == [start + lowest] + set_in(bits & (bits - 1), start)

  prove has_bit(bits, lowest) and every k in 0..lowest { not has_bit(bits, k) }
  prove every k in 0..64 {
    has_bit(bits & (bits - 1), k) == (k > lowest and has_bit(bits, k))
  }

  prove every n in 0..65 {
    range_list(start, start + n).filter(i => start <= i < start + 64 and has_bit(bits, i - start))
      == (if n > lowest { [start + lowest] } else { [] }) + range_list(start, start + n)
        .filter(i => start <= i < start + 64 and has_bit(bits & (bits - 1), i - start))
  }
}

proof fn marks_are_passing<E>(
  bits: u64,
  first: Size,
  count: Int,
  test: pure fn(Int) -> Bool fails E,
) {
  require 0 <= count <= 64, has_marks(bits, first, count, test)
  claim set_in(bits, first) == passing(first, first + count, test)

  prove every n in 0..65 {
    range_list(first, first + n).filter(i => first <= i < first + 64 and has_bit(bits, i - first))
      == passing(first, first + min(n, count), test)
  }
}
