# Reviews

The four bugs below have been fixed, and so have a fold's totals piling up. For pages, see
README.md. The owner has settled the other questions: that behavior stays.

## 2027-01-08, at 8041403
One bug. All of this was run from a program that adds the package as README.md says, built with
`stet build`, on four cores with 24 GiB and no swap.

### Bug: a filter of a long slice runs out of memory if its results are near the front
That's how a sorted slice's results lie, when it's filtered for "before this date" or "below this
value". The input and the answer both fit in memory with plenty to spare.

```stet
fn wide(x: Int, cut: Int) -> [Int; 64]? { if x < cut { [x; 64] } else { none } }

xs = List.filled_by(100_000_000, i => u32(i))           // 400 MB
a = loops.filter_map(xs, x => wide(x, 1_000_000))       // 512 MB of results
b = loops.filter_map(xs, x => wide(x, 10_000), 1000)    // 5 MB of results

bytes = List.filled_by(4_000_000_000, i => u8(i < 10_000_000))  // 4 GB
c = loops.find_all(bytes, x => x == 1)                  // 80 MB of results
```

- **The right answers** have 1,000,000, 10,000 and 10,000,000 results. SPEC.md wants calls that are
  safe to swap in, and rule 2 in NOTES.md says that a filter returns what a sequential loop would.
  A plain loop gives each of them, and so does the same call with `STET_CORES=1`. `a` and `b` then
  take under half a second and 900 MB. README.md has no warning about this.
- **What happened:** each call, run by itself, ended the program with "stopped: Memory. The program
  ran out of memory" and exit code 102, in at least six runs of six. `b` had used only 385 MB.
- `a` also fails on two cores, and with 50 million items, but not with 40 million. The same numbers
  pass through `filter_map_in`, and through `filter_map_first` with the largest limit. A machine
  with less memory would probably fail on shorter slices, which I couldn't try.

### For the owner to decide
README.md warns of each of these, so none is counted as a bug. But each could hurt a user.

1. **A fold with a far end can take thousands of times as long to fail as a plain loop.** `fold_in`
   over `Range(0, 10^15)`, with steps of about 10 microseconds and an error at 1,000, took 41 s. On
   one core it took 9 ms. Should a fold that has failed cut its later blocks short?
2. **So can a search or a limit, with slow items just past the stop.** Of a million items, the only
   match is at 500,000 and the next 3,000 take about 10 ms each. `find_first` with a limit of 1 took
   13 s and `find_where` 7.6 s. `find_first` took 4 ms on one core, and 96 ms with `block_size: 1`.
3. **A panic past the stop ends the program, but only on several cores.** Of a million numbers that
   count down from 500,001, `filter_first(xs, 500_001, x => 100 / x >= 0)` divided by zero on four
   cores and succeeded on one. A caller's tests can't catch it, since they never run past a stop.
4. **A fold's step can miss an error that a plain loop finds.** Summing a million 1s, with a step
   that fails once the total is over 1,000, returned 1,000,000.
5. **A fold with a large total takes much memory by default.** Counting a million items into 65,536
   bins took 1 GB and 1.1 s. With `block_size: 250_000` it took 13 MB and 8 ms.
6. **Slow neighbors can lose all the gain.** If the first 100 of 10,000 items are slow, `filter` and
   `fold` take about 250 ms on four cores, where `map` and the searches take 65 to 76.

Running ahead of a slow number is already decided, in TICKET.md. For scale, a cheap `map_in` made
7 GB behind one number that took 2 s.

### What I tried and found right
- About 13,000 generated inputs of up to a million items, each through 19 comparisons of maps,
  filters, limits, searches and folds, with `STET_CORES` from 1 to 256, and with three copies
  running at once. They had slow items, errors on either side of the last result, lengths next to
  powers of two, block sizes, and ranges that end at the largest or smallest Int.
- Optional and empty results, an optional total, a function with three types of error, the largest
  `block_size` and limit, the smallest step, ranges of 2^56 and 2^56 + 1 numbers, and the refusals.
- Times with eight slow items spread through 100 to 10 million, and with a limit and ends from near
  to the largest Int.
- Calls from several tasks, in `tasks.isolated` and from a Python library, and `stet prove` of a
  caller with its own functions. I didn't run a page, a JavaScript build or a server.

## 2027-01-08, a second review, at 4c6fa4c
Three more bugs, found in the same way and on the same kind of machine. The code hasn't changed, so
the bug above is still open.

### Bug: a far end can make a search hang, if later numbers cost more

```stet
fn fib(n: Int) -> Int { if n < 2 { n } else { fib(n - 1) +% fib(n - 2) } }

// How many Pythagorean triples have no side over `n`.
fn triples(n: Int) -> Int {
  var count = 0
  for c in 1..=n {
    for b in 1..c {
      for a in 1..b { if a * a + b * b == c * c { count += 1 } }
    }
  }
  count
}

a = loops.find_where_in(loops.Range(0, end), n => fib(n) > 5000)           // 20
b = loops.find_where_in(loops.Range(0, end), n => triples(n) >= 20)        // 50
c = loops.filter_first(List.filled_by(end, i => i), 7, n => fib(n) % 2 == 0)  // 0, 3, ... 18
```

| Call | `end` at twice the stop | A far `end` | The far `end`, on one core |
|-|-|-|-|
| `a` | 160 ms | The largest Int: killed after 150 s | 0.06 ms |
| `b` | 0.5 ms | The largest Int: 540 to 1,860 ms | 0.2 ms |
| `c` | 23 ms | 1,000: killed after 150 s | 0.03 ms |

- **The right answer** comes about as soon with either end. Rules 14 and 16 in NOTES.md say so, and
  README.md says that a far end costs "up to about 15 microseconds more", or at worst twice as long.
  It does warn of slow items after a stop, but not that a far end makes that worse. Its own example
  of "a search with no known end" uses the largest Int.
- **What happened** is in the table. `a` and `c` never returned in any run on two or four cores,
  though I gave just one run of each the 150 s. Nor did `filter_first_in` with `c`'s function and
  the largest Int. With `block_size: 1`, all three take under half a millisecond.

### Bug: a page that calls the package doesn't build
In a project from `stet new . web`, add the package as `trusted`, and have a button's handler call
`loops.map([1, 2, 3], n => 2 * n)`.

- **The right answer** is 2, 4, 6. README.md says that the calls give the same results in a page.
  With std's `parallel.map` in its place, the page's test passes.
- **What happened:** `stet check` and `stet build` fail with "no-provider: This page uses
  `ProcessCounters.measure` ... A page doesn't have that port." `filter`, `fold`, `any` and
  `filter_first_in`, which are all the others that I tried, don't build either.

### Bug: in a Python library, a histogram in an array runs out of stack

```stet
export fn count(xs: [u16]) -> Int {
  h = loops.fold(xs, [0; 65536], (edit h, x) => h[Int(x)] += 1,
    (edit h, take o) => for i in 0..65536 { h[i] += o[i] }, 250_000)
  h[Int(xs[7])]
}
```

Build it with `--lib python`, and call `count([i % 65536 for i in range(1000000)])` on Python's main
thread, which has the usual 8 MiB of stack.

- **The right answer** is 16. Those are README.md's own bins and `block_size`, and it says that a
  library for another language gets the same results. A plain loop and std's `parallel.fold` give 16
  with the same array, and so does this call with a List for its total.
- **What happened:** it raised `TooDeepStop("Depth: too little of this thread's stack is left")`.
  The build passes, and says that a call may need 10,804 KiB, against 532 for the plain loop.

### For the owner to decide
1. **README.md's advice for a large total can take gigabytes behind one slow item.** `fold_in` over
   5 billion numbers, into a List of 65,536 bins with `block_size: 250_000`, took 26 MB. When the
   number 5 took about 5 s, it took 10 GB, which is 20,000 totals. With no `block_size` that took
   300 MB, and on one core 13 MB. A slice of 2 billion took 4 GB more behind an item of 2 s.
   TICKET.md allows running ahead, but speaks of "a small record" of each job, and README.md of
   "hundreds of totals for each thread". Does that decision cover a fold's totals?
2. **A short list from `filter_map` can hold kilobytes.** A million calls over 10,000 Ints, each
   with one result that's kept, took 4 GB or more on one core and 1.1 GB on four. The slice's own
   `filter_map` took 57 MB. README.md doesn't mention it, but no rule forbids it.
3. **A fold's step can panic where a plain loop's wouldn't,** even on one core. A `u64` balance over
   a deposit of 1,000 and then 999 withdrawals of 1 stopped with "Convert". It follows from rule 9,
   but README.md speaks there only of results and errors.

### What I tried and found right
- About 1,650 generated inputs of up to 262,144 records that hold a Text, a Box and a shared Frozen,
  with errors that hold a Text. Each went through eight maps, filters, limits, searches and folds
  beside a plain loop, with `STET_CORES` of 1, 2, 3, 4 and 16.
- 150 of those in a canceled task, past a deadline, inside `cores.each`, after `cores.at_most`, in
  JavaScript and Wasm libraries, from four Python threads at once and after a fork. They also ran in
  a server, eight requests at a time, among requests that panicked inside a filter.
- Sums with `sin`, `exp`, `pow`, F32s, NaNs, infinities and subnormals had the same bits in all of
  those. Nothing past a stop was called in a request or in the three kinds of library.
- A function that recurses three million deep, and the times of 2 to 300,000 items whose cost is
  even, rising, all at the end or on every 1,024th. Only slow neighbors lost the gain, as is known.
