# loops

Parallel map, fold, filter and search calls for Stet, which report just what a sequential loop
would. A search returns the earliest match, a failing loop fails with the earliest error, a filter
keeps the order, and a sum of floats has the same bits on any number of cores.

## Using it

Add the package to your program:

    stet add PATH/TO/THIS/FOLDER team/loops

Then write `trusted` at the end of its line in your package.stet. It needs that to count the cores
and to share a queue of jobs between threads, and it reaches nothing else.

```stet
import team/loops

data NotANumber { word: Text }

fn main() {
  words = "3 1 4 1 5 9 2 6".words().list()
  numbers = loops.map(words, word => word.to_int() else fail NotANumber { word })
  odd = loops.filter(numbers, n => n % 2 == 1)
  total = loops.fold(numbers, 0, (edit sum, n) => sum += n, (edit sum, take later) => sum += later)
  first_large = loops.find_where(numbers, n => n > 4) else -1
  Console.print("{odd} {total} {first_large}")  // [3, 1, 1, 5, 9] 31 4
}
```

For a longer example, build the demo with `stet build demo/main.stet -o tmp/demo`, and compare
`tmp/demo` with `STET_CORES=1 tmp/demo`.

| Call | Returns |
|-|-|
| `map(xs, f)` | `f(x)` for each item |
| `filter_map(xs, f)` | The results of `f` that aren't none |
| `filter(xs, keep)` | Copies of the items that pass. For items such as Strs, use `filter_borrowed` |
| `find_all(xs, test)` | The indexes of the items that pass |
| `fold(xs, identity, add, join)` | One value. Each block starts from `identity`, and `join` merges neighbors |
| `find_where(xs, test)` | The index of the earliest match, if there is one |
| `find_map(xs, f)` | The earliest result of `f` that isn't none |
| `any(xs, test)`, `all(xs, test)` | A Bool, as soon as it's known |
| `check_each(xs, check)` | Nothing. It's a loop that only fails or succeeds |

Each function that you pass is pure, and any but `join` may fail. Results must own their memory,
apart from those of `filter_borrowed` and `filter_borrowed_first`. Every call also takes an optional
`block_size`, of at least 1, which is how many items a thread claims at a time.

## Ranges

A loop that counts needs no list. `map_in`, `filter_map_in`, `filter_in`, `fold_in`,
`check_each_in`, `find_where_in`, `find_map_in`, `any_in` and `all_in` take a range in place of a
slice, and give your function each of its numbers.

```stet
// A search with no known end.
pub fn first_cube_ending_in(digits: Int) -> Int? {
  loops.find_where_in(loops.Range(1, Int.max_value()), n => {
    low = n % 1_000_000  // `n * n * n` could overflow, far past the match.
    low * low * low % 1_000_000 == digits
  })
}

// Two slices, compared by index as far as both go.
pub fn first_difference(a: [u8], b: [u8]) -> Int? {
  loops.find_where_in(loops.Range(0, min(a.size, b.size)), i => a[i] != b[i])
}
```

`Range(start, end, step)` has the numbers `start`, `start + step` and so on, stopping short of
`end`. The step is 1 by default, and a negative one counts down, so `Range(10, 0, -3)` is 10, 7, 4
and 1. It's empty if `start` is at or past `end`, in the step's direction.

Each call reports what it would for a list of those numbers, except that `find_where_in` gives the
number and not its index. So a search that counts down finds the highest match. A `block_size`
counts numbers, whatever the step.

- **Your function may get numbers past the stop,** though never one outside the range. Its own
  arithmetic could overflow there, and that panic ends the program. Choose an end up to which the
  arithmetic is safe, or use calls such as `checked_mul` and fail.
- **A step of 0 panics,** before your function is called. So does a range of more than 2^56 numbers
  in a map, a fold or a filter with no limit. The other calls take any range.
- **A fold's blocks grow with the whole range,** as they do with a slice, to 4 million numbers in a
  range of 10^15. If a fold with a far end should fail early, pass a `block_size`.

## The first few results

Each call that filters has a form that takes a `limit`, and ends like a loop that breaks once it has
that many results. If there are fewer, it gives them all.

```stet
pub fn first_warnings(lines: [Str]) -> List<Str> {
  loops.filter_borrowed_first(lines, 20, line => line.contains("warning"))
}
```

| Call | Returns the first `limit` results of |
|-|-|
| `filter_first(xs, limit, keep)` | `filter` |
| `filter_borrowed_first(xs, limit, keep)` | `filter_borrowed` |
| `filter_map_first(xs, limit, f)` | `filter_map` |
| `find_first(xs, limit, test)` | `find_all` |
| `filter_first_in(range, limit, keep)` | `filter_in`, for a range of any length |
| `filter_map_first_in(range, limit, f)` | `filter_map_in`, for a range of any length |

The last result stops the call as a match stops a search, so its time hardly depends on how long the
input goes on. It fails only with an error that comes before that result. What's said below about
items after a stop holds here too, and a `block_size` may follow the function. With a limit of 0,
your function is never called. A negative one panics.

## Before you swap one in

- **Your function may be called on items after the match or the error.** What it returns or fails
  with there is dropped. But if it panics or never ends there, so does the call.
- **A loop that may stop reaches at most half as far again as the work it has finished.** With F
  items finished, your function only gets those among the first F + F/2, and one more for each
  thread, however long the input is. Until 32 are finished, each thread takes just one at a time. F
  counts items after the stop too, so it grows while an earlier item is slow. With a `block_size`,
  the limit is instead F, and one block for each thread. A fold counts in blocks, or in groups of
  up to eight short ones, and by default those grow with the input.
- **Slow items after the stop can hold up the call.** On several threads, a loop that may stop hands
  out at most 4,096 items in one job. Once a stop is reported, no later job is handed out, but those
  that are out, at most one for each thread, run to their ends. Your `block_size` takes the place of
  4,096, and a fold never splits a block. A dense run of slow items just past the stop still calls
  for a small `block_size`.
- **Memory grows with the results that have been made,** and not with the rest of the input. Only a
  map takes room for all its results at once, and on a range only if it can't fail. But while one
  item is very slow, the other threads run ahead. Their results wait for it, and so does a small
  record of each job. Behind an item that takes seconds, a cheap map can make gigabytes.
- **A fold matches a sequential loop only if grouping doesn't matter,** and joining `identity`
  changes nothing. A sum of floats can differ from a left-to-right sum, though never between runs.
  A step sees only its block's total, and the error is the earliest under that grouping.
- **A fold copies `identity` for each block,** which is 7,813 times for a million items, and may
  keep hundreds of totals for each thread. For a large one, such as a histogram, pass a large
  `block_size`, such as 250,000. Totals don't pile up behind a slow item, since those after it are
  joined meanwhile. So `join` may also be called on totals past an error.
- **A fold keeps a total of more than 1 KiB on the heap,** such as a fixed array of bins. An
  optimized build then needs stack for two to four of them, which matters in a library.
- **In a fold, unlike in the other calls, `block_size` can change the result.** Each block has
  exactly that many items, apart from a shorter last one, and threads claim one at a time. With at
  least the slice's length, it's a plain left-to-right loop, and `join` is never called. Don't work
  it out from the number of cores, or a sum of floats will differ between machines.
- **Very slow items that are close together may share a thread,** which takes a few hundred items
  at a time, or more in a long slice. Maps of 32,769 to 262,144 items that can't fail spread
  neighbors over four threads. Searches of up to 262,144 do so only in the batches that they share
  out, which leaves out some, and their first few thousand items if those are cheap. To be sure,
  pass `block_size: 1`.
- **A very slow item near the end of a batch may hold back the rest of that batch,** in a loop that
  may stop. Later batches go ahead after a brief wait, so cores are only idle once none is left.
- **These calls don't nest,** and pure code can't make them. Use std's `parallel` inside one.
- In a test, a server's request or a library for another language, they give the same results
  without sharing out batches.

## In a web page

**A page can't use the package as other programs do.** Each call counts the cores, through a port
that pages don't have, so the page fails to build with `no-provider`. A page has only one thread
anyway. So it can use plain loops, a slice's own `map`, `filter` and `find_where`, or std's
`parallel`.

To share code with a native program, or to get a fold's exact bits, a page can provide that port
itself. Inside this `with`, every call works and gives the same results, even through your helpers:

```stet page
import net { ProcessCounters }
import team/loops
import team/loops/pages

fn doubled(xs: [Int]) -> List<Int> {
  with ProcessCounters = pages.OneCore {} { loops.map(xs, n => 2 * n) }
}
```

## How it works

The items are the leaves of a binary tree. An idle thread claims the next subtree, and these batches
shrink toward the end (schedule.stet). Threads with nothing left to claim help with the batches that
are under way, a block at a time (workers.stet, stretch.stet). Results are added in order by one
more job, which overlaps with the batches (agenda.stet, results.stet). By default, a fold's blocks
have about a quarter of the square root of the length (blocks.stet). They're joined along their tree
(folding.stet, tree.stet), wherever a few neighbors have ended (rows.stet).

Nothing can interrupt a batch, so a loop that may stop is careful about what it begins. It opens on
one thread (opening.stet), and then holds each long batch back until a *scout* has run its last few
items. Later batches wait for the opening or a scout for only about a tenth of a millisecond. If a
scout takes longer, its batch and the next are handed out in short steps, which a stop cancels.
Otherwise the batch is shared out in jobs of up to 4,096 items, while the next one is scouted.
Each claim is cut short at the limit on the loop's reach, but an idle thread can always claim one
item, so the others work their way past a slow job.

A short loop that can't stop is a single batch. So is any map that can't fail, since std's loop can
write its results straight into place. lanes.stet deals neighbors out to different threads.

All of that works on indexes, and a range works out the number for each (ranges.stet). A search, a
filter or a fallible map of a long range is cut up as if it ended at twice the part that has been
reached (horizon.stet). A search of more than 2^56 numbers runs that many at a time (checking.stet).

A filter with a limit runs as such a range, even on a slice (limiting.stet). Its jobs' results are
counted as they end, and once there are enough, the later items are canceled (quota.stet). A job
that fails keeps its earlier results, which may turn out to reach the limit. The caller's thread
joins the lists at the end (finds.stet).

## Speed

These times are for one call on four cores, in milliseconds, and vary by a fifth or more between
runs. They're from bench/load.stet, and bench/main.stet compares the calls with sequential loops and
with std's `parallel`. Build those as you do the demo.

| Work | Before tuning | Now |
|-|-:|-:|
| Map 20 million numbers, at about 1 ns each | 27 | 5.4 |
| The same, at about 10 ns each | 78 | 11 |
| Keep half of them with `filter` | 16 | 9.4 |
| Keep half of them with `filter_map` | 41 | 40 |
| Sum them as floats | 12 | 3.2 |
| Search them in vain | 4.9 | 2.9 |
| Parse 5 million lines | 8.6 | 8.5 |
| Format 2 million numbers | 17 | 19 |
| Search 10 numbers | 0.0096 | 0.002 |
| Search 1,000 numbers | 0.051 | 0.009 |
| Map 30,000 numbers | 0.067 | 0.011 |
| Map 100,000 items, with 8 of 10 ms spread out | 23 | 22 |
| The same, with the 8 in a row | 84 | 22 |
| Fold them, with the 8 in a row | 84 | 86 |
| Search a million items, to a match at 700 | 0.018 | 0.005 |
| The same, with the match halfway | 0.13 | 0.30 |
| The same, with items of 1 ms after the match | 1,881 | 1.5 |

The limit of 4,096 items came after that table, and these are from a slower machine.
There it changed none of the rows above by more than the noise.

| Work | Time |
|-|-:|
| Search a million items, with one of 1 ms in each 100 after the match | 47 |
| Count a million items into 65,536 bins, with `block_size: 250_000` | 1.2 |

A loop that may stop takes at least half a microsecond for each 4,096 items, since threads claim
them in turn. On four cores, that only shows on the cheapest items. Searching tens or hundreds of
millions of bytes for one value takes two to four times as long as it would with no limit.

If the last item of each eighth takes 10 ms, which is where scouts meet them, a search or a loop
that may fail takes about 23 ms.

A call that can't stop costs from half a microsecond for 10 items to about 20 for 30,000. So a
sequential loop is faster for less work than that.

A loop that may stop costs more, since the limit on its reach makes it start with short jobs. That
can double the time of a short one. These are in microseconds, on the slower machine.

| Cheap items | 10 | 1,000 | 30,000 | 1 million | 10 million |
|-|-:|-:|-:|-:|-:|
| A search | 12 | 31 | 110 | 520 | 4,800 |
| The same, with no limit on its reach | 6 | 23 | 66 | 480 | 4,900 |
| A map that may fail | 18 | 63 | 240 | 2,900 | 30,000 |
| The same, with no limit on its reach or its room | 9 | 27 | 100 | 2,300 | 27,000 |

Most calls let the compiler run your function on several items at once, which can make arithmetic
four times as fast. But a function with a loop that the compiler can't unroll may run up to four
times slower for it, as the search to halfway shows in part.

bench/ranges.stet compares ranges with lists that are already made, and far ends with near ones. On
four cores and cheap numbers, most calls take up to a fifth longer on a range, or are faster. A
search of about 300,000 takes up to half as long again. A step of 1 is the fastest, and on one core
the very cheapest searches and fallible maps can take two to four times as long as on a short list.
A far end costs a search about as much as an end at twice the match.

bench/limits.stet times the filters with a limit. These are in milliseconds, on four cores.

| Work | Plain loop | With a limit |
|-|-:|-:|
| The first 20 of 5 million lines, if one in 1,000 is wanted | 0.3 | 0.3 |
| The first 2,000 primes from 10^10, by trial division | 360 | 95 |
| The first 100,000 cheap numbers, if one in 8 is wanted | 2.8 | 1.2 |
| The first 20 of those | 0.0006 | 0.025 |

If you expect to want nearly all the results, use the call with no limit. On millions of cheap
items, a limit that's never reached takes up to about three times as long, and the results are held
twice while they're joined.

## What's proved and what's tested

The proofs cover the pieces that each call is made of, and no public call as a whole. They're about
calls that return or fail, so they don't rule out a panic or running out of memory. proved.stet puts
the pieces together, with a model of the threads that ends jobs in any order.

A *job* is what a thread is handed at one time. The *stop* is the earliest match or error.

**Handing out work,** for any length, number of threads and order of jobs:
- No item is handed out twice, and none up to the stop is left out.
- The loop ends with the earliest match or error, as long as each job ends with its own earliest.
  Once a job has reported one, only items before it are handed out.
- On several threads, a loop that may stop has at most 4,096 items in a job, or at most your
  `block_size`. A fold's job may instead be one longer block.
- In such a loop, a job that other threads can't help with is kept short. But outside a fold, the
  proved bound is 1,024 items or more, so it's only tested that a short loop is shared out.
- With no `block_size`, such a loop's jobs stay within the limit on its reach that's given above.
  That the first 32 items go one at a time is only tested.
- While a loop has neither stopped nor run out of items to claim, a slow item can't keep an idle
  thread from them. The thread waits for at most 32 empty jobs, which only mark time. But it may
  also wait while another thread has one of those or is adding results, and a batch may wait for
  its own scout.
- If every job ends, the handing out ends.
- If a loop can't stop, each batch is a whole subtree, and none is wider than the one before it.
  With a `block_size`, several threads are handed just that many items at a time.

**Results:**
- A job of a search or a `check_each` ends as a sequential loop over its items would.
- A block of a filter, a `find_all` or a `filter_map` that succeeds has just the right results, in
  order. A map that spreads neighbors over threads puts their results back in order.
- Blocks' and jobs' results are joined in the order of the input, each once. That no job's results
  are missing at the end is checked on every call.
- The room that's worked out for the joined list is at most six times the results so far. That the
  calls take no more than that, apart from a little for each job, is only tested.
- A fold that succeeds has the result of the plain fold in grouping.stet, on any number of threads.
  That fold's grouping depends only on the length and any `block_size`.
- A fold hands out more items only while each row of neighboring jobs' results that it holds has
  fewer than 16. That there are few rows, and few totals in each job's result, is only tested.

**Ranges,** for any start, end and step. What's above holds for them too.
- A range's count is exact, and so is each of its numbers. Working them out never overflows. The
  numbers are inside the range and in its order, and no two are the same.
- What's left of a range after some of its numbers is exactly the later ones.

**Filters with a limit,** for any limit, number of threads, block size and order of jobs:
- If the jobs succeed, they give just the first results in order, or all if there are fewer.
- They fail just when an error comes before there are enough results, and then with the earliest.

Those two are proved for up to 2^56 items, and for a function that would panic on none of them, even
far past the stop. Other cases are only tested.

**Only tested:**
- That a map, a fold or a filter with no limit fails when your function does, and with the earliest
  error. What's proved is that the earliest is chosen from those that its jobs report.
- That real threads behave as the model does, and that std's parallel loops match sequential ones.
- The code that joins the pieces into each call. It looks up each index's item or number, takes a
  shortcut on one core, boxes a large total, and runs a range of more than 2^56 numbers in parts.
  It's in loops.stet, mapping.stet, limiting.stet, checking.stet, `folding.fold` and
  `fold_on_threads`, and `Plan.each`, `gather`, `concat` and `reduce`.
- That a step of 0, a negative limit or too long a range is refused.
- That a filter hands out no later items once it has reached its limit, and calls nothing with a
  limit of 0.
- How much memory and stack a call takes, and that the jobs which add or join results end.
- Anything about time: that slow items overlap, that those after a stop are canceled, and that a far
  end costs little. The claims limit each job's size and reach, but not how many jobs are run before
  a stop is reported.

For those, the calls are compared with sequential loops, and sums of floats with a plain fold, on
generated inputs. The schedule is played on simulated threads, with slow items where each kind of
batch meets them, and with threads that lose their cores. The size of each job is checked there too,
with no clock. test/threads.stet makes the calls on real threads, at each count up to the machine's
cores or eight, and times slow items if cores are free. Tests limit the number of jobs that cheap
items take, and the memory of loops that stop early in a range, but the overhead itself is only
measured. test/importer.sh checks that the examples above still prove and run in a program of their
own. test/page.sh makes every call in a page, and test/library.sh folds large arrays from Python.
test/long_slices.stet filters up to 4 billion items, and test/slow_fold.stet measures a fold's
memory behind a slow one.
