# loops

This package gives Stet programs parallel map, fold, filter and search calls that you can swap in
for ordinary loops. They spread the work over the machine's cores, and still report just what a
sequential loop would. A search returns the earliest match, a failing loop fails with the earliest
error, a filter keeps the order, and a sum of floats has the same bits on any number of cores.

## Your first call

Make a program, and add the package to it:

    stet new hello tool empty
    cd hello
    stet add PATH/TO/THIS/FOLDER team/loops

That ends by saying that the package isn't trusted yet. Write `trusted` at the end of its line in
your package.stet. It needs that to count the cores and to share a queue of work between threads,
and it reaches nothing else. Then put this in src/main.stet:

```stet
import team/loops

data NotANumber { word: Text }

fn main() {
  words = "3 1 4 1 5 9 2 6".words().list()
  numbers = loops.map(words, word => word.to_int() else fail NotANumber { word })
  odd = loops.filter(numbers, n => n % 2 == 1)
  total = loops.fold(numbers, 0, (edit sum, n) => sum += n, (edit sum, take later) => sum += later)
  first_large = loops.find_where(numbers, n => n > 4) else -1
  Console.print("{odd} {total} {first_large}")
}
```

`stet run` prints `[3, 1, 1, 5, 9] 31 4`. For a longer example, run
`stet build demo/main.stet -o tmp/demo` in this folder, and compare `tmp/demo` with
`STET_CORES=1 tmp/demo`.

## The calls

| Call | What it returns |
|-|-|
| `map(xs, f)` | `f(x)` for each item |
| `filter_map(xs, f)` | The results of `f` that aren't none |
| `filter(xs, keep)` | Copies of the items that pass. For items such as Strs, use `filter_borrowed` |
| `find_all(xs, test)` | The indexes of the items that pass |
| `fold(xs, identity, add, join)` | One value, which is `identity` if there are no items |
| `find_where(xs, test)` | The index of the earliest match, if there is one |
| `find_map(xs, f)` | The earliest result of `f` that isn't none |
| `any(xs, test)`, `all(xs, test)` | A Bool, as soon as it's known |
| `check_each(xs, check)` | Nothing, since it only fails or succeeds |

Each function that you pass is pure, and any but `join` may fail. Results must own their memory,
apart from those of `filter_borrowed` and `filter_borrowed_first`.

A call cuts its input into *blocks*, which are items in a row that one thread runs in order. A fold
starts each block's total from `identity`, calls `add` on its items, and merges neighboring totals
with `join`. Every call takes an optional last argument, `block_size`, of at least 1. Threads then
claim just that many items at a time.

### Ranges

A loop that counts needs no list. `map_in`, `filter_map_in`, `filter_in`, `fold_in`,
`check_each_in`, `find_where_in`, `find_map_in`, `any_in` and `all_in` take a range in place of a
slice, and give your function each of its numbers.

```stet
// A search with no known end.
pub fn first_cube_ending_in(digits: Int) -> Int? {
  loops.find_where_in(loops.Range(1, Int.max_value()), n => {
    low = n % 1_000_000  // `n * n * n` could overflow, far past the match.
    low * low * low % 1_000_000 == digits
  })
}

// Two slices, compared by index as far as both go.
pub fn first_difference(a: [u8], b: [u8]) -> Int? {
  loops.find_where_in(loops.Range(0, min(a.size, b.size)), i => a[i] != b[i])
}
```

`Range(start, end, step)` has the numbers `start`, `start + step` and so on, stopping short of
`end`. The step is 1 by default, and a negative one counts down, so `Range(10, 0, -3)` is 10, 7, 4
and 1. It's empty if `start` is at or past `end`, in the step's direction.

Each call reports what it would for a list of those numbers, except that `find_where_in` gives the
number and not its index. So a search that counts down finds the highest match. A `block_size`
counts numbers, whatever the step.

### The first few results

Each filter has a form that takes a *limit*, and ends like a loop that breaks once it has that many
results. If there are fewer, it gives them all. It fails only with an error that comes before it has
enough, and its time hardly depends on how long the input goes on. With a limit of 0, your function
is never called.

```stet
pub fn first_warnings(lines: [Str]) -> List<Str> {
  loops.filter_borrowed_first(lines, 20, line => line.contains("warning"))
}
```

| Call | It returns the first `limit` results of |
|-|-|
| `filter_first(xs, limit, keep)` | `filter` |
| `filter_borrowed_first(xs, limit, keep)` | `filter_borrowed` |
| `filter_map_first(xs, limit, f)` | `filter_map` |
| `find_first(xs, limit, test)` | `find_all` |
| `filter_first_in(range, limit, keep)` | `filter_in` |
| `filter_map_first_in(range, limit, f)` | `filter_map_in` |

## Before you swap one in

These warnings use three more words. A loop's *stop* is where a sequential one would end early: its
earliest match or error, or the result that fills its limit. A *job* is the work that a thread is
handed at one time, and nothing can interrupt it. A *batch* is the items in a row that are claimed
together, which make one job or several.

### Items after the stop

- **Your function may be called on items after the stop.** What it returns or fails with there is
  dropped. But if it panics or never ends there, so does the call. No such item is run on one core,
  or where jobs run one at a time as in a test or a server's request, so your tests won't show it.
- **On a range, your arithmetic could overflow there,** though you never get a number outside the
  range. Choose an end up to which it's safe, or use calls such as `checked_mul` and fail.
- **A loop that may stop reaches up to half as far again as the work that it has finished.** With F
  items finished, your function only gets those among the first F + F/2, and one more for each
  thread, however long the input is. Until 32 are finished, each thread takes one at a time. F
  counts items after the stop too, so it grows while an earlier item is slow. With a `block_size`,
  the reach is instead F, and one block for each thread. A fold counts in blocks, or in groups of up
  to eight short ones.
- **Slow items after the stop can hold up the call.** On several threads, a loop that may stop puts
  up to 4,096 items in a job, or else your `block_size`, and a fold never splits a block. Once a
  stop is reported, no later job is handed out, but the call waits for those that are out, at most
  one for each thread. If there may be many slow items just past the stop, pass a small
  `block_size`.

### Folds

- **A fold matches a sequential loop only if grouping doesn't matter,** and joining `identity`
  changes nothing. A sum of floats can differ from a left-to-right sum, though never between runs.
- **A step sees only its block's total.** So it can miss an error that a plain loop finds, and the
  error that it reports is the earliest under that grouping. It can also **panic where a plain loop
  wouldn't,** even on one core. An unsigned balance panics in a block that starts with a withdrawal,
  though the deposit before it was large enough.
- **In a fold, unlike in the other calls, `block_size` can change the result.** Each block has
  exactly that many items, apart from a shorter last one. With at least the input's length, it's a
  plain left-to-right loop, and `join` is never called. Don't work it out from the number of cores,
  or a sum of floats will differ between machines.
- **By default, a fold's blocks grow with the whole input,** to 4 million numbers in a range of
  10^15. So a failing fold reaches further past its error in a longer input. If one with a far end
  should fail early, pass a `block_size`.
- **A fold copies `identity` for each block,** which is 7,813 times for a million items, and may
  keep hundreds of totals for each thread. For a large one, such as a histogram, pass a large
  `block_size`, such as 250,000.
- **`join` may be called on totals past an error.** Totals after a slow item are joined while it
  runs, so that they don't pile up.
- **A total of more than 1 KiB, such as an array of bins, is kept on the heap.** An optimized build
  still needs stack for two to four of them, which matters in a library.

### Memory

- **Memory grows with the results that have been made,** and not with the rest of the input. Only a
  map takes room for all its results at once, and on a range only if it can't fail.
- **While one item is very slow, the other threads run ahead.** Their results wait for it, and so
  does a small record of each job. Behind an item that takes seconds, a cheap map can make
  gigabytes.
- **A short list from `filter_map` can hold about 4 KB of spare room,** and may reserve more that it
  never touches. If you keep very many of them, call `shrink_to_fit` on each.

### Very slow items

- **Slow items that are close together may share a thread,** which takes a few hundred items at a
  time, or more in a long slice. Maps of 32,769 to 262,144 items that can't fail spread neighbors
  over four threads. Searches of up to 262,144 do so only in some batches, and not in their first
  few thousand items if those are cheap. To be sure, pass `block_size: 1`.
- **A slow item near the end of a batch may hold back the rest of that batch,** in a loop that may
  stop. Later batches go ahead after a brief wait, so cores are only idle once none is left.

### Calls that are refused or run on one thread

- **A caller's mistake panics,** before your function is called, and even with no items. That's a
  step or a `block_size` of 0, a negative limit, or a range of more than 2^56 numbers in a map, a
  fold or a filter with no limit. The other calls take a range of any length.
- **These calls don't nest,** and pure code can't make them. Use std's `parallel` inside one.
- **In a test, a server's request or a library for another language,** the calls give the same
  results, but run their jobs one at a time.

### Web pages

**A page can't use the package as other programs do.** Each call counts the cores, through a port
that pages don't have, so the page fails to build with `no-provider`. A page has only one thread
anyway. So it can use plain loops, a slice's own `map`, `filter` and `find_where`, or std's
`parallel`.

To share code with a native program, or to get a fold's exact bits, a page can provide that port
itself. Inside this `with`, every call works and gives the same results, even through your helpers:

```stet page
import net { ProcessCounters }
import team/loops
import team/loops/pages

fn doubled(xs: [Int]) -> List<Int> {
  with ProcessCounters = pages.OneCore {} { loops.map(xs, n => 2 * n) }
}
```

## Speed

These are the times of one call, in microseconds, on a virtual machine with four Intel Xeon cores.
They vary by a fifth or more between runs. A *cheap* item takes about a nanosecond or less.

| Work | Plain loop | This package |
|-|-:|-:|
| Map 1,000 cheap items | 0.08 | 3.6 |
| Map a million cheap items | 440 | 260 |
| Map a million cheap items, with a function that may fail | 440 | 730 |
| Map a million items of 10 ns | 9,300 | 1,200 |
| Keep half of a million cheap items | 730 | 380 |
| Sum a million floats | 590 | 170 |
| Search 10 cheap items in vain | under 0.01 | 9.5 |
| Search 30,000 cheap items in vain | 8.8 | 46 |
| Search 50 million cheap items in vain | 26,000 | 12,000 |
| Map a million items, with 8 of 3 ms spread out | 27,000 | 7,700 |
| Map 10,000 items, with 8 of 3 ms in a row | 21,000 | 21,000 |
| Map those with `block_size: 1` | 20,000 | 8,500 |
| Search a million cheap items to a match halfway, with items of 1 ms after it | 210 | 1,200 |
| Search those, with only one in 100 of 1 ms after the match | 220 | 39,000 |
| Keep the first 20 cheap numbers, if one in 8 passes | 0.38 | 18 |
| Keep the first 2,000 primes from 10^10, by trial division | 350,000 | 97,000 |

- **A plain loop is faster for a little work.** A loop that may stop costs the most, since it starts
  with short jobs, and takes at least half a microsecond for each 4,096 items after that. So a
  search of the cheapest items, such as bytes, may gain little or nothing.
- **If you expect to want nearly all the results, use the filter with no limit.** On millions of
  cheap items, a limit that's never reached takes up to about three times as long, and the results
  are held twice while they're joined.
- **A function with a loop that the compiler can't unroll may run up to four times slower.** Most
  calls let the compiler run your function on several items at once, which can make plain arithmetic
  four times as fast.
- **A range is about as fast as a list that's already made,** and a far end costs a search about as
  much as an end at twice the match. A step of 1 is the fastest. On one core, the very cheapest
  searches and fallible maps can take two to four times as long as on a short list.

bench/main.stet and bench/limits.stet print these times and more. bench/ranges.stet compares ranges
with lists, and bench/load.stet times a mixed load. Build them as you do the demo.

## How it works

The items are the leaves of a binary tree. An idle thread claims the next subtree as its batch, and
batches shrink toward the end. Threads with nothing left to claim help with the batches that are
under way, a block at a time. A short loop that can't stop is a single batch, and so is a map that
can't fail.

A loop that may stop is careful about what it begins, in four ways.
- Its *opening* runs the first items on one thread, since many searches end there.
- It then holds each long batch back until a *scout*, which is a short job, has run the batch's last
  few items. If that's quick, the batch is shared out in jobs of up to 4,096 items. Otherwise it's
  handed out in short steps, which a stop cancels.
- It claims nothing beyond its *reach*, which is the F + F/2 above. An idle thread can always claim
  one item, so the others work their way past a slow job.
- A thread that waits for any of those is given *ticks*, which are empty jobs that mark time. It
  goes ahead after 32 of them, which is about a tenth of a millisecond.

AGENTS.md says which file does what.

## What's proved and what's tested

The proofs cover the pieces that each call is made of, and no public call as a whole. They're about
calls that return or fail, so they don't rule out a panic or running out of memory. proofs/laws.stet
puts the pieces together, with a model of the threads that ends jobs in any order.

**These are proved of handing out work,** for any length, number of threads and order of jobs:
- No item is handed out twice, and none up to the stop is left out.
- The loop ends with the earliest match or error, as long as each job ends with its own earliest.
  Once a job has reported one, only items before it are handed out.
- On several threads, a loop that may stop has at most 4,096 items in a job, or at most your
  `block_size`. A fold's job may instead be one longer block.
- In such a loop, a job that other threads can't help with is kept short. But outside a fold, the
  proved bound is 1,024 items or more, so it's only tested that a short loop is shared out.
- With no `block_size`, such a loop's jobs stay within its reach. That the first 32 items go one at
  a time is only tested.
- While a loop has neither stopped nor run out of items to claim, an idle thread gets some after at
  most 32 ticks, however slow the other jobs are. But it may also wait while another thread has a
  tick or is adding results, and a batch may wait for its own scout.
- If every job ends, the handing out ends.
- If a loop can't stop, each batch is a whole subtree, and none is wider than the one before it.
  With a `block_size`, several threads are handed just that many items at a time.

**These are proved of the results:**
- A job of a search or a `check_each` ends as a sequential loop over its items would.
- A block of a filter, a `find_all` or a `filter_map` that succeeds has just the right results, in
  order. A map that spreads neighbors over threads puts their results back in order.
- Blocks' and jobs' results are joined in the order of the input, each once. That no job's results
  are missing at the end is checked on every call.
- The room that's worked out for the joined list is at most six times the results so far. That the
  calls take no more than that, apart from a little for each job, is only tested.
- A fold that succeeds has the result of the plain fold in proofs/grouping.stet, on any number of
  threads. That fold's grouping depends only on the length and any `block_size`.
- A fold hands out more items only while each row of neighboring jobs' results that it holds has
  fewer than 16. That there are few rows, and few totals in each job's result, is only tested.
- A filter with a limit gives just the first results in order, or all if there are fewer. It fails
  just when an error comes before there are enough, and then with the earliest. That's proved for up
  to 2^56 items, and for a function that would panic on none of them, even far past the stop.
- A range's count is exact, and so is each of its numbers, with no overflow. The numbers are inside
  the range and in its order, and no two are the same. What's left of a range after some of its
  numbers is exactly the later ones.

**These are only tested:**
- A map, a fold or a filter with no limit fails when your function does, and with the earliest
  error. What's proved is that the earliest is chosen from those that its jobs report.
- Real threads behave as the model does, and std's parallel loops match sequential ones.
- The code that joins the pieces into each call is right. It looks up each index's item or number,
  takes a shortcut on one core, boxes a large total, and runs a range of more than 2^56 numbers in
  parts. It's in loops.stet, workers.stet, mapping.stet, checking.stet and limit_loop.stet, in
  `concat` and `gather` of listing.stet, and in `fold`, `fold_on_threads` and `reduce` of
  folding.stet.
- A step of 0, a negative limit or too long a range is refused.
- A filter hands out no later items once it has reached its limit, and calls nothing with a limit
  of 0.
- A call takes no more memory and stack than this page says, and the jobs which join results end.
- Slow items overlap, those after a stop are canceled, and a far end costs little. The claims bound
  each job's size and reach, but not how many jobs are run before a stop is reported.

The tests compare the calls with sequential loops on generated inputs, and play the schedule on
simulated threads. The scripts in test/ make the calls on real threads, in a page and from Python,
measure their memory, and run this page's examples in a program of their own. The overhead on cheap
items is only measured. To run everything, use `stet prove --thorough` and then
`stet test --thorough --scripts`.
