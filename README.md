# loops

Parallel map, fold, filter and search calls for Stet, which report just what a sequential loop
would. A search returns the earliest match, a failing loop fails with the earliest error, a filter
keeps the order, and a sum of floats has the same bits on any number of cores.

## Using it

Add the package to your program:

    stet add PATH/TO/THIS/FOLDER team/loops

Then write `trusted` at the end of its line in your package.stet. It needs that to count the cores
and to share a queue of jobs between threads, and it reaches nothing else.

```stet
import team/loops

data NotANumber { word: Text }

fn main() {
  words = "3 1 4 1 5 9 2 6".words().list()
  numbers = loops.map(words, word => word.to_int() else fail NotANumber { word })
  odd = loops.filter(numbers, n => n % 2 == 1)
  total = loops.fold(numbers, 0, (edit sum, n) => sum += n, (edit sum, take later) => sum += later)
  first_large = loops.find_where(numbers, n => n > 4) else -1
  Console.print("{odd} {total} {first_large}")  // [3, 1, 1, 5, 9] 31 4
}
```

For a longer example, build the demo with `stet build demo/main.stet -o tmp/demo`, and compare
`tmp/demo` with `STET_CORES=1 tmp/demo`.

| Call | Returns |
|-|-|
| `map(xs, f)` | `f(x)` for each item |
| `filter_map(xs, f)` | The results of `f` that aren't none |
| `filter(xs, keep)` | Copies of the items that pass. For items such as Strs, use `filter_borrowed` |
| `find_all(xs, test)` | The indexes of the items that pass |
| `fold(xs, identity, add, join)` | One value. Each block starts from `identity`, and `join` merges neighbors |
| `find_where(xs, test)` | The index of the earliest match, if there is one |
| `find_map(xs, f)` | The earliest result of `f` that isn't none |
| `any(xs, test)`, `all(xs, test)` | A Bool, as soon as it's known |
| `check_each(xs, check)` | Nothing. It's a loop that only fails or succeeds |

Each function that you pass is pure, and any but `join` may fail. Results must own their memory,
apart from `filter_borrowed`'s.

## Before you swap one in

- **Your function may be called on items after the match or the error.** What it returns or fails
  with there is dropped. But if it panics or never ends there, so does the call.
- **A fold matches a sequential loop only if grouping doesn't matter,** and joining `identity`
  changes nothing. A sum of floats can differ from a left-to-right sum, though never between runs.
- **Very slow items that are close together may share a thread,** which takes a few hundred items
  at a time, or more in a long slice. Searches of up to 262,144 items spread neighbors over four
  threads, and so do maps of 32,769 to 262,144 that can't fail. Otherwise, pass `block_size: 1`.
  Every call but `fold` takes it, so map such items first, and fold the results.
- **These calls don't nest,** and pure code can't make them. Use std's `parallel` inside one.
- In a test, a server's request, a page or a library for another language, they give the same
  results without sharing out batches.

## How it works

The items are the leaves of a binary tree. An idle thread claims the next subtree, and these batches
shrink toward the end (schedule.stet). Threads with nothing left to claim help with the batches that
are under way, a block at a time (workers.stet, stretch.stet). Results are added in order by one
more job, which overlaps with the batches (agenda.stet, results.stet). A fold's blocks have about a
quarter of the square root of the length (blocks.stet), and are joined along their tree
(folding.stet, tree.stet).

Nothing can interrupt a batch, so a loop that may stop is careful about what it begins. It opens on
one thread (opening.stet), and then holds each long batch back until a *scout* has run its last few
items. If the items past a stop are slow, the loop usually waits for just one of them.

A short loop that can't stop is a single batch. So is any map that can't fail, since std's loop can
write its results straight into place. lanes.stet deals neighbors out to different threads.

## Speed

These times are for one call on four cores, in milliseconds, and vary by a fifth or more between
runs. They're from bench/load.stet, and bench/main.stet compares the calls with sequential loops and
with std's `parallel`. Build those as you do the demo.

| Work | Before tuning | Now |
|-|-:|-:|
| Map 20 million numbers, at about 1 ns each | 27 | 5.4 |
| The same, at about 10 ns each | 78 | 11 |
| Keep half of them with `filter` | 16 | 9.4 |
| Keep half of them with `filter_map` | 41 | 40 |
| Sum them as floats | 12 | 3.2 |
| Search them in vain | 4.9 | 2.9 |
| Parse 5 million lines | 8.6 | 8.5 |
| Format 2 million numbers | 17 | 19 |
| Search 10 numbers | 0.0096 | 0.0004 |
| Search 1,000 numbers | 0.051 | 0.009 |
| Map 30,000 numbers | 0.067 | 0.011 |
| Map 100,000 items, with 8 of 10 ms spread out | 23 | 22 |
| The same, with the 8 in a row | 84 | 22 |
| Fold them, with the 8 in a row | 84 | 86 |
| Search a million items, to a match at 700 | 0.018 | 0.005 |
| The same, with the match halfway | 0.13 | 0.30 |
| The same, with items of 1 ms after the match | 1,881 | 1.5 |

A call costs from half a microsecond for 10 items to about 20 for 30,000, so a sequential loop is
faster for less work than that.

Most calls let the compiler run your function on several items at once, which can make arithmetic
four times as fast. But a function with a loop that the compiler can't unroll may run up to four
times slower for it, as the search to halfway shows in part.

## What's proved and what's tested

The proofs are about the bookkeeping that threads share:
- Blocks cover their items in order, with no gap and no overlap.
- If a loop can't stop, or is given a `block_size` and doesn't stop, its schedule hands out every
  item exactly once, from the front. For other searches and loops that may fail, handing out each
  item once is only tested.
- In whatever order failures and matches are reported, the one from the earliest batch is kept.
  After a report, only items before that batch are handed out.
- A thread is refused work only if the loop has stopped, every item is claimed, the total has been
  lent out for adding results, a batch is being held for its scouts, or the loop is opening. That
  the last two come to an end is only tested.

The code that carries batches and reports between that bookkeeping and the threads is only tested.
So are the lanes, the loops that are a single batch, putting results in order and the fold's
grouping, and therefore what each call returns. The calls are compared with sequential loops, and
sums of floats with a plain fold, on generated inputs. They're also tested with jobs finishing in
random orders, and on real threads at each thread count up to eight (test/threads.stet). That script
also checks that slow items overlap, and that those after a match are canceled, if the machine has
cores free. Overhead is only measured. A call that puts a list or a fold together from several
batches checks at run time that none is missing.
