# loops

Parallel map, fold, filter and search calls for Stet, which report just what a sequential loop
would. A search returns the earliest match, a failing loop fails with the earliest error, a filter
keeps the order, and a sum of floats has the same bits on any number of cores.

## Using it

Add the package to your program:

    stet add PATH/TO/THIS/FOLDER team/loops

Then write `trusted` at the end of its line in your package.stet. It needs that to count the cores
and to share a queue of jobs between threads, and it reaches nothing else.

```stet
import team/loops

data NotANumber { word: Text }

fn main() {
  words = "3 1 4 1 5 9 2 6".words().list()
  numbers = loops.map(words, word => word.to_int() else fail NotANumber { word })
  odd = loops.filter(numbers, n => n % 2 == 1)
  total = loops.fold(numbers, 0, (edit sum, n) => sum += n, (edit sum, take later) => sum += later)
  first_large = loops.find_where(numbers, n => n > 4) else -1
  Console.print("{odd} {total} {first_large}")  // [3, 1, 1, 5, 9] 31 4
}
```

For a longer example, build the demo with `stet build demo/main.stet -o tmp/demo`, and compare
`tmp/demo` with `STET_CORES=1 tmp/demo`.

| Call | Returns |
|-|-|
| `map(xs, f)` | `f(x)` for each item |
| `filter_map(xs, f)` | The results of `f` that aren't none |
| `filter(xs, keep)` | Copies of the items that pass. For items such as Strs, use `filter_borrowed` |
| `find_all(xs, test)` | The indexes of the items that pass |
| `fold(xs, identity, add, join)` | One value. Each block starts from `identity`, and `join` merges neighbors |
| `find_where(xs, test)` | The index of the earliest match, if there is one |
| `find_map(xs, f)` | The earliest result of `f` that isn't none |
| `any(xs, test)`, `all(xs, test)` | A Bool, as soon as it's known |
| `check_each(xs, check)` | Nothing. It's a loop that only fails or succeeds |

Each function that you pass is pure, and any but `join` may fail. Results must own their memory,
apart from `filter_borrowed`'s.

## Before you swap one in

- **Your function may be called on items after the match or the error.** What it returns or fails
  with there is dropped. But if it panics or never ends there, so does the call.
- **A fold matches a sequential loop only if grouping doesn't matter,** and joining `identity`
  changes nothing. A sum of floats can differ from a left-to-right sum, though never between runs.
- **Very slow items that are close together may share a thread,** since a block is never split,
  and a thread takes about ten microseconds' worth of cheap blocks at once. To rule that out, pass
  `block_size: 1`. Every call but `fold` takes it, so map such items first, and fold the results.
- **These calls don't nest,** and pure code can't make them. Use std's `parallel` inside one.
- In a test, a server's request, a page or a library for another language, they give the same
  results without sharing out batches.

## How it works

The slice is cut into blocks of about a quarter of the square root of its length (blocks.stet),
which are the leaves of a binary tree. An idle thread claims the next subtree of blocks, and these
batches shrink toward the end (schedule.stet). A loop that may stop also starts with single blocks,
so it wastes little if it stops early. Threads with nothing left to claim help with the batches
that are under way (workers.stet). Results are added in order by one more job, which overlaps with
the batches (agenda.stet), and a fold's are joined along the tree (tree.stet).

## Speed

These times are from bench/main.stet on four cores, in milliseconds. Build it as you do the demo.

| Work | Sequential | std's `parallel` | `loops` |
|-|-:|-:|-:|
| Search 50 million numbers in vain | 35 | 15 | 10 |
| Sum 50 million floats | 103 | 25 | 26 |
| Keep half of 50 million numbers | 151 | 61 | 50 |
| Map 50 million numbers, at about 10 ns each | 552 | 137 | 167 |
| Map 50 million numbers, with one XOR each | 94 | 39 | 96 |
| Map a million items, failing 1% of the way in | 0.53 | 18 | 0.25 |
| Search a million items, with 8 slow ones spread out | 25 | 25 | 7.4 |
| Search 10,000 items, with 8 slow ones in a row | 20 | 20 | 20 |
| The same, with `block_size: 1` | 20 | 20 | 5.8 |

A call costs 5 to 50 microseconds, so a sequential loop is faster for less work than that. A map's
results are copied into place by one thread at a time, so a map that does next to nothing for each
item gains nothing.

## What's proved and what's tested

The proofs are about the bookkeeping that threads share:
- The blocks cover the slice in order, with no gap and no overlap.
- Batches are handed out from the front, and each is a subtree. If nothing stops the loop, every
  block is handed out exactly once.
- In whatever order failures and matches are reported, the one from the earliest batch is kept,
  and nothing is handed out after the first report.
- A thread is refused work only if the loop has stopped, every block is claimed, or the total has
  been lent out for adding results. A slow batch alone never causes that.

The code that carries batches and reports between that bookkeeping and the threads is only tested.
So are putting results in order and the fold's grouping, and therefore what each call returns. The
calls are compared with sequential loops on generated inputs, with jobs finishing in random orders,
and on real threads at each thread count up to eight (test/threads.stet). That script also checks
that slow items overlap, if the machine has cores free. Overhead is only measured. Every call that
returns a list or a fold checks at run time that no batch is missing.
