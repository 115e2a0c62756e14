# Reviews

## 2027-01-08, at 8041403
One bug. All of this was run from a program that adds the package as README.md says, built with
`stet build`, on four cores with 24 GiB and no swap.

### Bug: a filter of a long slice runs out of memory if its results are near the front
That's how a sorted slice's results lie, when it's filtered for "before this date" or "below this
value". The input and the answer both fit in memory with plenty to spare.

```stet
fn wide(x: Int, cut: Int) -> [Int; 64]? { if x < cut { [x; 64] } else { none } }

xs = List.filled_by(100_000_000, i => u32(i))           // 400 MB
a = loops.filter_map(xs, x => wide(x, 1_000_000))       // 512 MB of results
b = loops.filter_map(xs, x => wide(x, 10_000), 1000)    // 5 MB of results

bytes = List.filled_by(4_000_000_000, i => u8(i < 10_000_000))  // 4 GB
c = loops.find_all(bytes, x => x == 1)                  // 80 MB of results
```

- **The right answers** have 1,000,000, 10,000 and 10,000,000 results. SPEC.md wants calls that are
  safe to swap in, and rule 2 in NOTES.md says that a filter returns what a sequential loop would.
  A plain loop gives each of them, and so does the same call with `STET_CORES=1`. `a` and `b` then
  take under half a second and 900 MB. README.md has no warning about this.
- **What happened:** each call, run by itself, ended the program with "stopped: Memory. The program
  ran out of memory" and exit code 102, in at least six runs of six. `b` had used only 385 MB.
- `a` also fails on two cores, and with 50 million items, but not with 40 million. The same numbers
  pass through `filter_map_in`, and through `filter_map_first` with the largest limit. A machine
  with less memory would probably fail on shorter slices, which I couldn't try.

### For the owner to decide
README.md warns of each of these, so none is counted as a bug. But each could hurt a user.

1. **A fold with a far end can take thousands of times as long to fail as a plain loop.** `fold_in`
   over `Range(0, 10^15)`, with steps of about 10 microseconds and an error at 1,000, took 41 s. On
   one core it took 9 ms. Should a fold that has failed cut its later blocks short?
2. **So can a search or a limit, with slow items just past the stop.** Of a million items, the only
   match is at 500,000 and the next 3,000 take about 10 ms each. `find_first` with a limit of 1 took
   13 s and `find_where` 7.6 s. `find_first` took 4 ms on one core, and 96 ms with `block_size: 1`.
3. **A panic past the stop ends the program, but only on several cores.** Of a million numbers that
   count down from 500,001, `filter_first(xs, 500_001, x => 100 / x >= 0)` divided by zero on four
   cores and succeeded on one. A caller's tests can't catch it, since they never run past a stop.
4. **A fold's step can miss an error that a plain loop finds.** Summing a million 1s, with a step
   that fails once the total is over 1,000, returned 1,000,000.
5. **A fold with a large total takes much memory by default.** Counting a million items into 65,536
   bins took 1 GB and 1.1 s. With `block_size: 250_000` it took 13 MB and 8 ms.
6. **Slow neighbors can lose all the gain.** If the first 100 of 10,000 items are slow, `filter` and
   `fold` take about 250 ms on four cores, where `map` and the searches take 65 to 76.

Running ahead of a slow number is already decided, in TICKET.md. For scale, a cheap `map_in` made
7 GB behind one number that took 2 s.

### What I tried and found right
- About 13,000 generated inputs of up to a million items, each through 19 comparisons of maps,
  filters, limits, searches and folds, with `STET_CORES` from 1 to 256, and with three copies
  running at once. They had slow items, errors on either side of the last result, lengths next to
  powers of two, block sizes, and ranges that end at the largest or smallest Int.
- Optional and empty results, an optional total, a function with three types of error, the largest
  `block_size` and limit, the smallest step, ranges of 2^56 and 2^56 + 1 numbers, and the refusals.
- Times with eight slow items spread through 100 to 10 million, and with a limit and ends from near
  to the largest Int.
- Calls from several tasks, in `tasks.isolated` and from a Python library, and `stet prove` of a
  caller with its own functions. I didn't run a page, a JavaScript build or a server.
