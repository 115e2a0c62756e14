// Tests run one batch at a time. test/threads.stet makes the same calls on real threads.

import sim
import tasks
import ./helpers/failures { BadItem, ending, unless_in }
import ./helpers/limit_calls { LimitCall, first_by }
import ./helpers/plain_filter { first_results }
import ./helpers/plain_range { AnyRange, highest, listed, lowest }
import ./helpers/work { if_so, is_prime }

// ---- Inputs, and helpers for several sections ----

// The items are 0 to `size`, so that each one is its own index.
data Input { size: Length, matches: List<Length>, errors: List<Length>, block_size: SmallBlock? }
type Length = Int where 0 <= it <= 1500
type SmallBlock = Int where 1 <= it <= 40

fn Input.items(self) -> List<Int> { List.filled_by(@size, i => i) }

fn Input.is_match(self, item: Int) -> Bool {
  if @errors.any(error => error == item) { fail BadItem { item } }
  @matches.any(wanted => wanted == item)
}

// A range, with the positions in it that match and that fail.
data Counted {
  drawn: AnyRange,
  matches: List<Length>,
  errors: List<Length>,
  block_size: SmallBlock?,
}

// It fails the test on a number that isn't in the range.
fn Counted.is_match(self, number: Int) -> Bool {
  range = @drawn.range()
  distance = i128(number) - range.start
  expect range.start <= number < range.end or range.end < number <= range.start
  expect distance % range.step == 0

  position = distance / range.step
  if @errors.any(error => error == position) { fail BadItem { item: number } }
  @matches.any(wanted => wanted == position)
}

// Fails at `stop`, and fails the test on any later item.
fn never_past(stop: Int, item: Int) -> Bool {
  expect item <= stop
  if item == stop { fail BadItem { item } }
  false
}

fn never_called(_number: Int) -> Bool { panic("the function was called") }

fn each_empty_range() -> Range { each(Range(5, 5), Range(5, 2), Range(2, 5, -1)) }

fn count_in<E>(range: Range, test: pure fn(Int) -> Bool fails E, identity: Int = 0) -> Int fails E {
  fold_in(
    range,
    identity,
    (edit count, n) => count += Int(test(n)),
    (edit count, take m) => count += m,
  )
}

unique type Ticket { number: Int }

// ---- Searches and checks ----

test "searches end as sequential ones do" (input: Input) {
  xs = input.items()
  size = input.block_size
  expect ending(() => find_where(xs, x => input.is_match(x), size))
    == ending(() => xs.find_where(x => input.is_match(x)).map(Int))
  expect ending(() => find_map(xs, x => if input.is_match(x) { some("#{x}") } else { none }, size))
    == ending(() => xs.find_where(x => input.is_match(x)).map(x => "#{x}"))
  expect ending(() => any(xs, x => input.is_match(x), size))
    == ending(() => xs.any(x => input.is_match(x)))
  expect ending(() => all(xs, x => not input.is_match(x), size))
    == ending(() => xs.all(x => not input.is_match(x)))
}

test "searches of a range end as sequential ones over its numbers do" (input: Counted) {
  (range, size) = (input.drawn.range(), input.block_size)
  xs = listed(range)
  expect ending(() => find_where_in(range, n => input.is_match(n), size))
    == ending(() => xs.find_where(n => input.is_match(n)).map(i => xs[i]))
  expect ending(
    () => find_map_in(range, n => if input.is_match(n) { some("#{n}") } else { none }, size)
  ) == ending(() => xs.find_where(n => input.is_match(n)).map(i => "#{xs[i]}"))
  expect ending(() => any_in(range, n => input.is_match(n), size))
    == ending(() => xs.any(n => input.is_match(n)))
  expect ending(() => all_in(range, n => not input.is_match(n), size))
    == ending(() => xs.all(n => not input.is_match(n)))
  expect ending(() => check_each_in(range, n => _ = input.is_match(n), size))
    == ending(() => for n in xs { _ = input.is_match(n) })
}

test "check_each fails as a sequential loop does" (input: Input) {
  xs = input.items()
  expect ending(() => check_each(xs, x => _ = input.is_match(x), input.block_size))
    == ending(() => for x in xs { _ = input.is_match(x) })
}

test "the earlier of a match and an error wins, wherever they are" {
  xs = List.filled_by(150, i => i)
  for at in 0..xs.size {
    for later in [at + 1, at + 2, at + 9] {
      match_first = Input { size: 150, matches: [at, later], errors: [later], block_size: none }
      expect find_where(xs, x => match_first.is_match(x)) == at

      error_first = Input { size: 150, matches: [later], errors: [later, at], block_size: none }
      expect find_where(xs, x => error_first.is_match(x)) fails BadItem { item: at }
    }
  }
}

test "a search of a range gives the first number in the range's order" {
  expect find_where_in(Range(-3, 4), n => n * n == 1) == -1

  down = Range(10, 0, -3)
  expect find_where_in(down, n => n < 8) == 7
  expect find_where_in(down, n => unless_in([1], n) == 4) == 4
  expect find_where_in(down, n => unless_in([7], n) == 4) fails BadItem { item: 7 }
}

test "an empty slice has no match" {
  nobody = List<Text>()
  expect find_where(nobody, _ => true) is none
  expect not any(nobody, _ => true) and all(nobody, _ => false)
}

test "an empty range has no match" {
  range = each_empty_range()
  check_each_in(range, n => _ = never_called(n))
  expect find_where_in(range, never_called) is none
  expect find_map_in(range, n => some(never_called(n))) is none
  expect not any_in(range, never_called) and all_in(range, never_called)
}

test "a search takes the longest ranges" {
  block_size = each(none, some(highest))
  expect find_where_in(Range(lowest, highest), n => n % 1_000_000 == 0, block_size)
    == -9_223_372_036_854_000_000
  expect find_where_in(Range(highest, lowest, -1), n => n % 1_000_000 == 0, block_size)
    == 9_223_372_036_854_000_000
}

test "a range that takes several legs has just its own numbers checked" {
  (range, leg_size) = (Range(20, -15, -3), each(1, 4, 5, 12))
  for bad in -30..30 {
    expect ending(() => checking.check_range(range, n => _ = unless_in([bad], n), none, leg_size))
      == ending(() => for n in listed(range) { _ = unless_in([bad], n) })
  }
}

// ---- Maps and filters ----

test "maps and filters end as sequential ones do" (input: Input) {
  xs = input.items()
  size = input.block_size
  expect ending(() => map(xs, x => "{x} {input.is_match(x)}", size))
    == ending(() => xs.map(x => "{x} {input.is_match(x)}"))
  expect ending(() => filter(xs, x => not input.is_match(x), size))
    == ending(() => xs.filter(x => not input.is_match(x)))
  expect ending(() => filter_borrowed(xs, x => not input.is_match(x), size))
    == ending(() => xs.filter(x => not input.is_match(x)))
  expect ending(() => find_all(xs, x => input.is_match(x), size))
    == ending(() => xs.filter(x => input.is_match(x)))
  expect ending(() => filter_map(xs, x => if input.is_match(x) { none } else { some(-x) }, size))
    == ending(() => xs.filter_map(x => if input.is_match(x) { none } else { some(-x) }))
}

test "maps and filters of a range end as sequential ones over its numbers do" (input: Counted) {
  (range, size) = (input.drawn.range(), input.block_size)
  xs = listed(range)
  expect map_in(range, n => n, size) == xs
  expect ending(() => map_in(range, n => if input.is_match(n) { none } else { some(n) }, size))
    == ending(() => xs.map(n => if input.is_match(n) { none } else { some(n) }))
  expect ending(() => filter_in(range, n => not input.is_match(n), size))
    == ending(() => xs.filter(n => not input.is_match(n)))
  expect ending(
    () => filter_map_in(range, n => if input.is_match(n) { none } else { some(~n) }, size)
  ) == ending(() => xs.filter_map(n => if input.is_match(n) { none } else { some(~n) }))
}

test "maps and filters that can't fail keep the order at every small length" {
  for size in 0..200 {
    xs = List.filled_by(size, i => i)
    expect map(xs, x => 2 * x) == List.filled_by(size, i => 2 * i)
    expect filter(xs, x => x % 3 == 0) == List.filled_by(size.ceil_div(3), i => 3 * i)
  }
}

test "calls that take several batches keep the order" {
  xs = List.filled_by(70_001, i => i)
  kept = xs.filter(x => x * x % 7 < 2)
  expect filter(xs, x => x * x % 7 < 2) == kept
  expect filter_borrowed(xs, x => x * x % 7 < 2) == kept
  expect find_all(xs, x => x * x % 7 < 2) == kept
  expect filter_map(xs, x => if x * x % 7 < 2 { some(x) } else { none }) == kept
}

test "maps and searches that are long enough for lanes end as sequential ones do" {
  xs = List.filled_by(each(32_769, 70_001), i => i)
  expect map(xs, x => 3 * x) == xs.map(x => 3 * x)
  expect find_where(xs, x => x >= 32_001) == 32_001
}

test "a map and a filter keep a range's order" {
  expect map_in(Range(-3, 4), n => n * n) == [9, 4, 1, 0, 1, 4, 9]
  expect filter_in(Range(-3, 4), n => n % 2 != 0) == [-3, -1, 1, 3]
  expect map_in(Range(10, 0, -3), n => n) == [10, 7, 4, 1]
  expect map_in(Range(10, 0, -3), n => unless_in([1, 7], n)) fails BadItem { item: 7 }
}

test "a filter can keep borrowed items" {
  expect filter_borrowed("ant\n\nbee\n".lines(), line => not line.is_empty()) == ["ant", "bee"]
}

test "a map's results needn't be copyable" {
  expect map([4, 5, 6], number => Ticket { number }).map(ticket => ticket.number) == [4, 5, 6]
}

test "an empty range has no results, and folds to the identity" {
  range = each_empty_range()
  expect map_in(range, never_called).is_empty() and filter_in(range, never_called).is_empty()
  expect filter_map_in(range, n => some(never_called(n))).is_empty()
  expect count_in(range, never_called, identity: 7) == 7
}

// ---- Filters with a limit ----

test "each call with a limit ends as a loop that breaks does" (input: Input, limit: Length) {
  (xs, size) = (input.items(), input.block_size)
  dense = ending(() => first_results(xs.size, limit, i => if_so(not input.is_match(i), i)))
  sparse = ending(() => first_results(xs.size, limit % 4, i => if_so(input.is_match(i), i)))
  for call in LimitCall.all {
    expect ending(() => first_by(call, xs, limit, x => not input.is_match(x), size)) == dense
    expect ending(() => first_by(call, xs, limit % 4, x => input.is_match(x), size)) == sparse
  }
}

// Few numbers match, so this tries a limit on a dense filter and on a sparse one.
test "filters of a range with a limit end as a loop that breaks does" (
  input: Counted,
  limit: Length,
) {
  (range, size) = (input.drawn.range(), input.block_size)
  xs = listed(range)
  expect ending(() => filter_first_in(range, limit, n => not input.is_match(n), size))
    == ending(() => first_results(xs.size, limit, i => if_so(not input.is_match(xs[i]), xs[i])))
  expect ending(
    () => filter_map_first_in(range, limit % 4, n => if_so(input.is_match(n), ~n), size)
  ) == ending(() => first_results(xs.size, limit % 4, i => if_so(input.is_match(xs[i]), ~xs[i])))
}

test "a limit keeps a slice's first results, or all if there are fewer" {
  xs = [3, 1, 4, 1, 5, 9, 2, 6]
  expect filter_first(xs, 3, x => x % 2 == 1) == [3, 1, 1]
  expect find_first(xs, 3, x => x % 2 == 1) == [0, 1, 3]
  expect filter_first(xs, each(5, 6, highest), x => x % 2 == 1) == [3, 1, 1, 5, 9]
}

test "a limit keeps the first results in a range's order" {
  expect filter_first_in(Range(20, 0, -3), 3, n => n % 2 == 0) == [20, 14, 8]
  expect filter_map_first_in(Range(-3, 4), 3, n => if_so(n % 2 != 0, n * n)) == [9, 1, 1]
}

test "a block_size doesn't change the first results" {
  xs = List.filled_by(1_000_000, i => i)
  block_size = each(none, some(1), some(1000), some(2_000_000))
  expect filter_first(xs, 100_000, x => x % 7 == 0, block_size)
    == List.filled_by(100_000, i => 7 * i)
}

test "a limit works on borrowed items" {
  words = "a 12 bc 7 de 30".words().list()
  expect filter_borrowed_first(words, 2, word => word.size == 2) == ["12", "bc"]
  expect filter_map_first(words, 2, word => word.to_int()) == [12, 7]
}

test "the first results needn't be copyable" {
  tickets = filter_map_first([4, 5, 6], 2, number => some(Ticket { number }))
  expect tickets.map(ticket => ticket.number) == [4, 5]
}

test "with a limit of 0, the function is never called" {
  expect first_by(each(LimitCall.all), [0, 1, 2], 0, never_called, each(none, some(1))).is_empty()
}

test "with a limit, a filter takes the longest ranges" {
  block_size = each(none, some(highest))
  expect filter_first_in(Range(highest, lowest, -1), 2, n => n % 1_000_000 == 0, block_size)
    == [9_223_372_036_854_000_000, 9_223_372_036_853_000_000]
  expect filter_map_first_in(Range(lowest, highest), 2, n => some(~n), block_size)
    == [highest, highest - 1]
}

fn if_even(bad: [Int], number: Int) -> Int? { if_so(unless_in(bad, number) % 2 == 0, number) }

test "a limit counts the results of all a range's legs" {
  (range, leg_size, limit) = (Range(20, -15, -3), each(1, 4, 5, 12), each(0..8))
  xs = listed(range)
  for bad in xs + [99] {
    expect ending(
      () => limit_loop.filter_map_range(range, limit, n => if_even([bad], n), none, leg_size)
    ) == ending(() => first_results(xs.size, limit, i => if_even([bad], xs[i])))
  }
}

test "the first 2,000 primes from ten billion" {
  set_time_limit(120s)
  primes = filter_first_in(Range(10_000_000_000, highest), 2000, is_prime)
  expect primes.size == 2000 and primes.last() == 10_000_046_393
  expect primes[..3] == [10_000_000_019, 10_000_000_033, 10_000_000_061]
}

// ---- Folds ----

test "a fold that keeps order ends as a sequential loop does" (input: Input) {
  xs = input.items()
  folded = ending(
    () => fold(
      xs,
      List<Int>(),
      (edit kept, x) => if not input.is_match(x) { kept.push(x) },
      (edit kept, take later) => kept.append(later),
      input.block_size,
    )
  )

  expect folded == ending(() => xs.filter(x => not input.is_match(x)))
}

fn grouping(letters: Str, block_size: BlockSize?) -> Text {
  fold(
    letters.char_list(),
    "",
    (edit text, letter) => text.push_char(letter),
    (edit left, take right) => left = "({left} {right})",
    block_size,
  )
}

test grouping {
  "", none                      => ""
  "a", none                     => "a"
  "abcde", none                 => "(((a b) (c d)) e)"
  "abcdefg", none               => "(((a b) (c d)) ((e f) g))"
  "abcdefghij", 3               => "((abc def) (ghi j))"
  "abcdefghij", 2               => "(((ab cd) (ef gh)) ij)"
  "abcdefghij", 10              => "abcdefghij"
  "abcdefghij", Int.max_value() => "abcdefghij"
}

test "an empty slice folds to the identity at any block_size" (block_size: BlockSize) {
  expect grouping("", block_size) == ""
}

fn digit_grouping(range: Range, block_size: BlockSize?) -> Text {
  fold_in(
    range,
    "",
    (edit text, digit) => text.add_int(digit),
    (edit left, take right) => left = "({left} {right})",
    block_size,
  )
}

expect digit_grouping(Range(9, -1, -1), 3) == "((987 654) (321 0))"

test "a range is folded in the same groups as a list of its numbers" (
  drawn: AnyRange,
  block_size: SmallBlock?,
) {
  expect digit_grouping(drawn.range(), block_size) == fold(
    listed(drawn.range()),
    "",
    (edit text, n) => text.add_int(n),
    (edit left, take right) => left = "({left} {right})",
    block_size,
  )
}

test "a fold starts from its identity once for each of the caller's blocks" (
  size: Length,
  block_size: SmallBlock,
) {
  xs = List.filled_by(size + 1, i => i)
  identity: List<List<Int>> = [[]]
  totals = fold(
    xs,
    identity,
    (edit lists, x) => lists[0].push(x),
    (edit lists, take later) => lists.append(later),
    block_size,
  )
  expect totals == xs.chunks(block_size).map(block => copy block)
}

// Adds up four sixes, and fails with the index at which a total passes 10.
fn sum_of_sixes(block_size: BlockSize) -> Int {
  fold(
    [0, 1, 2, 3],
    0,
    (edit total, item) => {
      total += 6
      if total > 10 { fail BadItem { item } }
    },
    (edit total, take later) => total += later,
    block_size,
  )
}

test "a fold's step sees only its block's total" {
  expect sum_of_sixes(1) == 24
  expect sum_of_sixes(2) fails BadItem { item: 1 }
}

data Histogram { counts: List<Int>, blocks: Int = 1, joins: Int = 0 }

fn Histogram.join(edit self, take later: Histogram) {
  for bin, count in later.counts { @counts[bin] += count }
  @blocks += later.blocks
  @joins += later.joins + 1
}

test "a large total is only made once for each of the caller's blocks" {
  xs = List.filled_by(1_000_000, i => i * 7919 % 65_536)
  empty = Histogram { counts: List.filled(65_536, 0) }
  var expected = List.filled(65_536, 0)
  for x in xs { expected[x] += 1 }

  counted =
    fold(xs, empty, (edit total, x) => total.counts[x] += 1, Histogram.join, block_size: 250_000)
  expect counted.counts == expected
  expect (counted.blocks, counted.joins) == (4, 3)
}

// ---- Sums of floats ----

fn sum(terms: [F64], block_size: BlockSize?) -> F64 {
  fold(
    terms,
    0.0,
    (edit total, x) => total += x,
    (edit total, take later) => total += later,
    block_size,
  )
}

// The fold as it's documented, from the top down and with nothing shared out.
fn plain_sum(terms: [F64], block_size: BlockSize) -> F64 {
  if terms.size <= block_size { return terms.sum() }
  var left = block_size
  while 2 * left < terms.size { left *= 2 }
  plain_sum(terms[..left], block_size) + plain_sum(terms[left..], block_size)
}

// The terms differ so much in size that nearly any regrouping changes the sum's last bits.
fn expect_plain_sums(size: Size, block_size: BlockSize? = none) {
  terms = List.filled_by(size, i => F64(i * 7919 % 2003 - 1001) * 1.1.powi(i % 200))
  expected = plain_sum(terms, block_size else blocks.default_size(size)).bits()
  expect sum(terms, block_size).bits() == expected

  fallible = fold(
    terms,
    0.0,
    (edit total, x) => if x.is_nan() { fail BadItem { item: 0 } } else { total += x },
    (edit total, take later) => total += later,
    block_size,
  )

  expect fallible.bits() == expected
}

test "a sum of floats has the plain fold's bits" (size: Length) { expect_plain_sums(size) }

test "a long sum of floats has the plain fold's bits" {
  expect_plain_sums(each(4097, 30_000, 140_000))
}

test "a sum of floats in the caller's blocks has the plain fold's bits" (
  size: Length,
  small: SmallBlock,
  any_size: BlockSize,
) {
  expect_plain_sums(size, small)
  expect_plain_sums(size, any_size)
}

test "a sum of floats in a large array has the plain fold's bits" (
  size: Length,
  small: SmallBlock?,
) {
  terms = List.filled_by(size, i => 1.0 / F64(i + 1))
  sums = fold(
    terms,
    [0.0; 200],
    (edit total, x) => total[7] += x,
    (edit total, take later) => total[7] += later[7],
    small,
  )

  expect sums[7].bits() == plain_sum(terms, small else blocks.default_size(size)).bits()
}

test "a block_size can change a sum of floats" {
  terms = [1e16, 1.0, 1.0, 1.0]
  expect sum(terms, 4) == 10_000_000_000_000_000.0
  expect sum(terms, 2) == 10_000_000_000_000_002.0
  expect sum(terms, none) == 10_000_000_000_000_002.0
}

fn harmonic_sum(block_size: BlockSize?) -> F64 {
  fold_in(
    Range(1, 1_000_001),
    0.0,
    (edit total, n) => total += 1.0 / F64(n),
    (edit total, take later) => total += later,
    block_size,
  )
}

expect harmonic_sum(none) == 14.392726722865726
expect harmonic_sum(1_000_000) == 14.392726722864989

// ---- Work past a stop ----

test "if jobs don't overlap, no call runs an item after its stop" (at: Length, after: Length) {
  xs = List.filled_by(at + 1 + after, i => i)
  expect find_where(xs, x => never_past(at, x)) fails BadItem { item: Int(at) }
  expect map(xs, x => never_past(at, x)) fails BadItem { item: Int(at) }
  expect filter(xs, x => never_past(at, x)) fails BadItem { item: Int(at) }
  expect filter_borrowed(xs, x => never_past(at, x)) fails BadItem { item: Int(at) }
  expect filter_map(xs, x => some(never_past(at, x))) fails BadItem { item: Int(at) }
  expect find_all(xs, x => never_past(at, x)) fails BadItem { item: Int(at) }
  expect fold(
    xs,
    0,
    (edit n, x) => n += Int(never_past(at, x)),
    (edit n, take m) => n += m,
  ) fails BadItem { item: Int(at) }
}

test "if jobs don't overlap, no call runs an item after its last result" (
  at: Length,
  after: Length,
  block_size: SmallBlock?,
) {
  (xs, limit) = (List.filled_by(at + 1 + after, i => i), at / 3 + 1)
  for call in LimitCall.all {
    found = first_by(call, xs, limit, x => {
      expect x <= at
      (at - x) % 3 == 0
    }, block_size)

    expect found.size == limit
  }
}

test "a search doesn't go far past its match" {
  xs = List.filled_by(20_000, i => i)
  at = each(0, 700, 9000)
  found = find_where(xs, x => {
    expect x < at + at / 8 + 32
    x == at
  })

  expect found == at
}

test "a map doesn't go far past its failure" {
  xs = List.filled_by(20_000, i => i)
  at = each(0, 700, 9000)
  expect map(xs, x => {
    expect x < at + at / 8 + 32
    if x == at { fail BadItem { item: x } }
    x
  }) fails BadItem { item: at }
}

// ---- Memory ----

test "a loop that stops early takes no memory for the numbers that it never reached" {
  (range, block_size) =
    (Range(0, each(200_000, 1_000_000_000_000_000)), each(none, some(100), some(highest)))
  stop = each(300, 150_000)
  bytes = sim.bytes_allocated(() => {
    expect map_in(range, n => unless_in([stop], n), block_size) fails BadItem { item: stop }
    expect filter_in(range, n => not never_past(stop, n), block_size) fails BadItem { item: stop }
    expect find_where_in(range, n => never_past(stop, n), block_size) fails BadItem { item: stop }
    expect count_in(range, n => never_past(stop, n)) fails BadItem { item: stop }
  })

  // This counts what was freed too.
  expect bytes < 200_000 + 200 * stop
}

type SliceFilter = filter | filter_borrowed | filter_map | find_all | filter_first

fn count_kept(
  call: SliceFilter,
  xs: [u8],
  keep: pure fn(u8) -> Bool fails BadItem,
  block_size: BlockSize?,
) -> Int {
  match call {
    :filter => filter(xs, keep, block_size).size
    :filter_borrowed => filter_borrowed(xs, keep, block_size).size
    :filter_map => filter_map(xs, x => if keep(x) { some(Int(x)) } else { none }, block_size).size
    :find_all => find_all(xs, keep, block_size).size
    :filter_first => filter_first(xs, highest, keep, block_size).size
  }
}

type Reached = Int where 0 <= it <= 150_000

// The error shows how much room had been taken by then, without running all the items.
test "a slice's filter takes no memory for items that it never reached, wherever its results are" (
  first: Reached,
  count: Reached,
  stop: Reached,
) {
  var xs = List.filled(8_000_000, u8(0))
  for edit x in xs[first..first + count] { x = 1 }
  xs[stop] = 2

  (call, block_size) = (each(SliceFilter.all), each(none, some(100), some(highest)))
  bytes = sim.bytes_allocated(() => {
    expect count_kept(call, xs, x => never_past(2, x) or x == 1, block_size) fails BadItem { .. }
  })

  // This counts what was freed too, which includes a small record of each job.
  expect bytes < 200_000 + 10 * stop + 150 * (stop - first).clamp(0, count)
}

test "a filter takes no memory for a limit or for numbers that it never reached" {
  (range, block_size) = (Range(0, highest), each(none, some(1000), some(highest)))
  bytes = sim.bytes_allocated(() => {
    expect filter_first_in(range, 20, _ => true, block_size).size == 20
    expect filter_first_in(range, highest, n => not never_past(300, n), block_size) fails BadItem {
      item: 300,
    }
  })

  expect bytes < 100_000
}

// ---- A caller's mistakes ----

// The calls that take a ListableRange.
type ListableCall = map_in | filter_in | filter_map_in | fold_in

fn fail_at_start(call: ListableCall, range: Range) {
  match call {
    :map_in => _ = map_in(range, n => never_past(range.start, n))
    :filter_in => _ = filter_in(range, n => never_past(range.start, n))
    :filter_map_in => _ = filter_map_in(range, n => some(never_past(range.start, n)))
    :fold_in => _ = count_in(range, n => never_past(range.start, n))
  }
}

// The function fails on the first number, so a call that isn't refused ends with that failure.
test "a map, a filter or a fold takes 2^56 numbers, and refuses more" {
  sim.allow_panics(3)
  call = each(ListableCall.all)
  expect fail_at_start(call, Range(0, 2 << 56, 2)) fails BadItem { item: 0 }
  for range in [Range(0, (2 << 56) + 1, 2), Range(lowest, highest), Range(highest, lowest, -1)] {
    expect tasks.isolated(() => fail_at_start(call, range)) fails tasks.StopReport { .. }
  }
}

fn has_numbers(start: Int, end: Int, step: Int) -> Bool {
  any_in(Range(start, end, step), _ => true)
}

test "a step of 0 is refused, even in an empty range" {
  sim.allow_panics(1)
  end = each(5, 9)
  expect tasks.isolated(() => has_numbers(5, end, 0)) fails tasks.StopReport { .. }
}

test "a negative limit is refused, even with no items" {
  sim.allow_panics(1)
  (call, xs) = (each(LimitCall.all), List.filled_by(each(0, 3), i => i))
  expect first_by(call, xs, 5, _ => true) == xs
  expect tasks.isolated(() => first_by(call, xs, -1, _ => true)) fails tasks.StopReport { .. }
}
