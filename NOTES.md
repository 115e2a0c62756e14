# Notes

## Open questions
- Should the limit on a loop's reach (rule 14) cut a failing fold's blocks short? By default they
  grow with the input, so a fold still reaches further in a longer one. That was left as it is,
  since it was among the reviews' settled questions.

## Rules that must always hold
1. A search returns the earliest match, and a failing loop returns the earliest error, whichever
   thread gets there first.
2. A map or a filter returns what a sequential loop would, in the same order. No item is skipped,
   and none is visited twice.
3. A fold's grouping depends only on the input's length and on any `block_size` that the caller
   gives, so even a sum of floats has the same bits at any thread count.
4. Once a match or an error has been reported, no later item is handed out. Earlier ones still are,
   since one of them may stop the loop first.
5. A few very slow items don't leave the other cores idle. While there are items to claim, no thread
   waits for a slow item in the opening or a scout. But slow neighbors may share a thread, unless
   the caller passes a small `block_size`. And a slow scout may hold back its own batch, while later
   batches go ahead after a brief wait.
6. Overhead stays small on cheap items.
7. On several threads, a loop that may stop never commits to more than 4,096 items in one job, which
   is a piece of work that a reported stop can't cancel. That holds for any length and any number of
   threads, and for a fold that may fail. A caller's `block_size` takes the place of 4,096, and a
   fold never splits a block.
8. A function may be called past the stop, and a panic there ends the program.
9. A fold's step sees only its block's total. The error is the earliest under that grouping.
10. The package is added as `trusted`, and uses no foreign code.
11. A loop over a range reports just what it would over a list of the same numbers, to a fold's last
    bit, except that a search gives the number in place of its index. Every rule for a slice's items
    holds for a range's numbers, in the range's order, whatever the step.
12. The function gets only the range's numbers, even past a stop. It gets each at most once, and
    none before the stop is skipped. Nothing overflows near the largest or smallest Int.
13. A range's numbers are never listed. On a slice or a range, memory, used or reserved, grows with
    the results made so far, and never with the items that haven't been reached. Only a map may take
    room for all its results at once, and on a range only if it can't fail. Threads may run ahead of
    a very slow item, and then their results wait for it, as may a small record of each finished
    job.
14. A search of a slice or a range that stops early takes about as long, and shares its work as
    well, with a far end as with an end at twice the match. How far a loop that may stop reaches
    doesn't grow with its input: with F items finished, it stays within the first F + F/2, and one
    more for each thread. A fold counts its blocks, and a caller's `block_size` sets its own limit.
15. With a `limit` of N, a filter gives just its first N results, or all if there are fewer, on any
    number of threads and with any `block_size`. Like a loop that breaks once it has N, it fails
    only if an error comes before the Nth result. With 0, the function is never called.
16. The Nth result is a stop, as a search's match is, so the rules for a loop that may stop hold for
    it. The call's time depends on where that result is, and hardly on how long the input goes on.
17. A fold's totals never pile up behind a slow item, and the other threads go on working.

## Other rules
- If a match and an error are both in the slice, the earlier one decides whether a search returns
  or fails.
- A fold of an empty slice returns `identity`. Otherwise `identity` is used once for each block.
- The left side of each join in a fold covers the largest power of two that's less than the join's
  number of blocks. Changing that, or a fold's default block size, changes users' sums of floats.
- When the program has one core, or jobs run one at a time as in a test or a server's request, a
  function is never called on an item after the stop.
- A job reports its stop when it ends, and a shared one may first run all its other blocks. Until
  then, other threads can claim later jobs.
- A filter with a `limit` of N reports a stop as soon as the jobs that have ended hold N results,
  even if an earlier job is still running.
- A call returns only once the jobs that were already handed out have ended, even those after the
  stop.
- A step of 0 is refused, even in an empty range, and so is a negative `limit`, even with no items.
  So is a range of more than 2^56 numbers, in a map, a fold or a filter with no `limit`. Each is the
  caller's mistake, as a `block_size` of 0 is, so it's a panic and not a failure, and it comes
  before the function is called.
