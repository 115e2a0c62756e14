// The loops that one thread runs over items in a row. The caller's function is inlined into them,
// so being `simd` lets the compiler run it on several items at once.

part proofs/stretch

import ./proofs/sequential {
  all_pass, are_kept, is_first_failure, is_map_of, kept, passing, passing_joins,
}

// A list of results begins with room for no more than this many.
const max_first_room = 4096

pub simd fn map<U, E>(item_count: Size, f: pure fn(Int) -> U fails E) -> List<U> fails E {
  List.filled_by(item_count, f)
}

// Calls `f` with each index below `item_count`. Nothing is allocated until there's a result.
pub simd fn filter_map<U, E>(item_count: Size, f: pure fn(Int) -> U? fails E) -> List<U> fails E {
  claim if succeeds { are_kept(result, 0, item_count, f) }

  for k in 0..item_count {
    invariant are_kept([], 0, k, f)

    if take f(k) is some(first) {
      results = filter_map_after(first, k + 1, item_count, f)
      prove kept(0, k + 1, f) == [k]
      proof sequential.kept_joins(0, k + 1, item_count, f)
      return results
    }
  }

  []
}

// Only in a function of its own does this loop push without a branch, where `f` allows that.
simd fn filter_map_after<U, E>(
  take first: U,
  start: Size,
  end: Size,
  f: pure fn(Int) -> U? fails E,
) -> List<U> fails E {
  require start <= end
  claim if succeeds {
    identical(result.get(0), some(first)) and are_kept(result[1..], start, end, f)
  }

  var results = List<U>()
  results.reserve_exact(min(1 + end - start, max_first_room))
  results.push(first)
  for k in start..end {
    invariant identical(results.get(0), some(old first)) and are_kept(results[1..], start, k, f)

    if take f(k) is some(value) { results.push(value) }
  }

  results
}

// Returns `f(k)` for each `k` below `item_count` that passes `test`. Testing a group of items
// first, and then listing those that passed, takes no branch on the test's answer.
pub simd fn select<U, E>(
  item_count: Size,
  test: pure fn(Int) -> Bool fails E,
  f: pure fn(Int) -> U,
) -> List<U> fails E {
  claim if succeeds { is_map_of(result, passing(0, item_count, test), f) }

  var results = List<U>()
  var passed = [u8(0); 256]
  for first in 0..item_count by 256 {
    invariant is_map_of(results, passing(0, min(first, item_count), test), f)

    size = min(256, item_count - first)
    var flags = [u8(0); 256]
    for k in 0..size {
      // The flags past `size` stay clear, since they are listed eight at a time.
      invariant every i in 0..256 { flags[i] <= u8(i < k) }
      invariant are_offsets(flagged(flags, 0, k), first, passing(first, first + k, test))

      spec before = flags
      flags[k] = u8(test(first + k))
      proof flagged_grows(before, flags, k)
    }

    count = list_flagged(flags, size, edit passed)

    // The first results suggest how many there will be.
    if results.is_empty() {
      expected = count * (item_count - first).ceil_div(256)
      results.reserve_exact(min(expected + expected / 4, max_first_room))
    }

    for done, k in passed[..count] {
      invariant is_map_of(
        results,
        passing(0, first, test) + passing(first, first + size, test)[..done],
        f,
      )

      results.push(f(first + k))
    }

    proof passing_joins(0, first, first + size, test)
    prove is_map_of(results, passing(0, first + size, test), f)
  }

  results
}

// Writes the positions of the flags that are set at the front of `passed`, and returns their count.
inline fn list_flagged(flags: [u8; 256], size: Size, edit passed: [u8; 256]) -> Int {
  proved require size <= 256, every i in 0..256 { flags[i] <= u8(i < size) }
  claim is_listed(passed, result, flagged(flags, 0, size))

  // This lists eight items at a time. The product gathers their flags into its top byte.
  var count = 0
  for at in 0..size by 8 {
    invariant at % 8 == 0 and count <= at and is_listed(passed, count, flagged(flags, 0, at))

    bits = Int((flags.load_le64(at) *% 0x0102_0408_1020_4080) >> 56)
    positions = set_bits[bits] + u64(at) * 0x0101_0101_0101_0101
    proof product_gathers_flags(flags, at)
    proof table_lists_flags(flags, at, bits)
    spec before = passed
    passed.store_le64(count, positions)
    prove every j in 0..8 { passed[count + j] == byte_of(positions, j) }
    prove every j in 0..count { passed[j] == before[j] }
    proof flagged_joins(flags, at, at + 8)
    count += bits.count_ones()
    prove is_listed(passed, count, flagged(flags, 0, at + 8))
    prove every n in size..257 { flagged(flags, 0, n) == flagged(flags, 0, size) }
  }

  count
}

// For each byte, the positions of its set bits in order, as the low bytes of a word.
const set_bits = List.filled_by(256, positions_in)

fn positions_in(bits: Int) -> u64 {
  var positions: u64 = 0
  for k in reverse 0..8 {
    if ((bits >> k) & 1) == 1 { positions = (positions << 8) | u64(k) }
  }

  positions
}

// Calls `check` with each index from `start` up to `end`.
pub simd fn check_each<E>(start: Size, end: Size, check: pure fn(Int) fails E) fails E {
  claim if succeeds { all_pass(start, end, check) }
  claim if fails reason { is_first_failure(start, end, check, reason) }

  for i in start..end {
    invariant all_pass(start, i, check)

    check(i)
  }
}
