// Why `select`'s product and table list just the flags that are set.

part of stretch

// The positions from `start` up to `end` whose flags are set.
spec fn flagged(flags: [u8], start: Int, end: Int) -> [Int] {
  range_list(start, end).filter(k => flags.get(k) == 1)
}

proof fn flagged_joins(flags: [u8], middle: Int, end: Int) {
  require 0 <= middle <= end
  claim flagged(flags, 0, end) == flagged(flags, 0, middle) + flagged(flags, middle, end)
}

proof fn flagged_grows(before: [u8; 256], flags: [u8; 256], k: Size) {
  require k < 256, every i in 0..k { flags[i] == before[i] }
  claim flagged(flags, 0, k + 1) == flagged(before, 0, k) + if flags[k] == 1 { [k] } else { [] }
}

spec fn is_listed(passed: [u8], count: Int, positions: [Int]) -> Bool {
  count == positions.size <= passed.size
    and every j, position in positions { passed[j] == position }
}

spec fn are_offsets(offsets: [Int], first: Int, indexes: [Int]) -> Bool {
  offsets.size == indexes.size and every j, offset in offsets { first + offset == indexes[j] }
}

spec fn byte_of(word: u64, j: Int) -> Int {
  if 0 <= j < 8 { Int((word >> (8 * j)) & 0xff) } else { 0 }
}

// How many of the bits below `k` are set.
spec fn rank(bits: u8, k: Int) -> Int {
  require 0 <= k <= 8

  (Int(bits) & ((1 << k) - 1)).count_ones()
}

proof fn product_gathers_flags(flags: [u8; 256], at: Size) {
  require at <= 248, every i in 0..256 { flags[i] <= 1 }

  spec bits = Int((flags.load_le64(at) *% 0x0102_0408_1020_4080) >> 56)
  claim every k in 0..8 { ((bits >> k) & 1) == flags[at + k] } by bits
}

proof fn table_has_positions(bits: u8, at: Size) {
  require at <= 248

  spec positions = positions_in(bits) + u64(at) * 0x0101_0101_0101_0101
  claim positions <= u64.max_value() and every k in 0..8 {
    ((bits >> k) & 1) == 0 or byte_of(u64(positions), rank(bits, k)) == at + k
  } by bits
}

proof fn table_lists_flags(flags: [u8; 256], at: Size, bits: Int) {
  require at <= 248, 0 <= bits < 256, every k in 0..8 { ((bits >> k) & 1) == flags[at + k] }

  spec positions = set_bits[bits] + u64(at) * 0x0101_0101_0101_0101
  spec listed = flagged(flags, at, at + 8)
  claim positions <= u64.max_value() and listed.size == bits.count_ones()
  claim every j, position in listed { byte_of(u64(positions), j) == position }

  prove set_bits[bits] == positions_in(bits)
  table_has_positions(u8(bits), at)
  prove every k in 0..8 {
    rank(u8(bits), k + 1) == rank(u8(bits), k) + ((bits >> k) & 1)
  } by bits

  prove every k in 0..9 {
    flagged(flags, at, at + k).size == rank(u8(bits), k)
      and every j, position in flagged(flags, at, at + k) { byte_of(u64(positions), j) == position }
  }
}
