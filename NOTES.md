# Notes

## Open questions
- **May a function be called on items after the one that stops the loop?** SPEC.md has earlier
  blocks finish while later ones are canceled, so later ones may have begun. Their results and
  failures are dropped. But pure code can't catch a panic, so a panic on such an item still ends
  the program, where a sequential loop would never have reached it.
- **What is the earliest error of a fold whose step fails because of its running total?** Each
  block starts from the identity, so the step sees only its block's total. We report the earliest
  failure under that grouping, which is the same at any thread count.
- **What if the very slow items are neighbors?** Cheap items have to be taken many at a time, and
  nothing shows in advance which are slow. We spread neighbors out only where that's cheap, as
  README.md lists, and callers can pass `block_size: 1`. A fold can't split a block without changing
  its grouping.
- **Which matters more, an idle core or work past the stop?** A scout can't tell whether its slow
  item is past a stop. Later batches go ahead after a brief wait, but the rest of its own batch is
  not shared out until it ends. So cores can be idle for that long, once nothing else is left.
- **SPEC.md speaks of a standard library.** The package has to be added as `trusted`, because an
  ordinary package may neither count the cores nor share a queue of jobs between threads.

## Rules that must always hold
1. A search returns the earliest match, and a failing loop returns the earliest error, whichever
   thread gets there first.
2. A map or a filter returns what a sequential loop would, in the same order. No item is skipped,
   and none is visited twice.
3. A fold's grouping depends only on the input's length and on any `block_size` that the caller
   gives, so even a sum of floats has the same bits at any thread count.
4. Once a match or an error has been reported, no later item is handed out. Earlier ones still are,
   since one of them may stop the loop first.
5. A few very slow items don't leave the other cores idle. While there are items to claim, no thread
   waits for a slow item in the opening or a scout. (For neighbors and the last batches, see the
   open questions.)
6. Overhead stays small on cheap items.
7. On several threads, a loop that may stop never commits to more than 4,096 items in one job, which
   is a piece of work that a reported stop can't cancel. That holds for any length and any number of
   threads, and for a fold that may fail. A caller's `block_size` takes the place of 4,096, and a
   fold never splits a block.

## Other rules
- If a match and an error are both in the slice, the earlier one decides whether a search returns
  or fails.
- A fold of an empty slice returns `identity`. Otherwise `identity` is used once for each block.
- The left side of each join in a fold covers the largest power of two that's less than the join's
  number of blocks. Changing that, or a fold's default block size, changes users' sums of floats.
- When the program has one core, or jobs run one at a time as in a test or a server's request, a
  function is never called on an item after the stop.
- A call returns only once the jobs that were already handed out have ended, even those after the
  stop.
