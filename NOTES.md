# Notes

An *item* is one of a slice's elements or a range's numbers. A loop's *stop* is its earliest match
or error, or the Nth result of a filter with a `limit` of N. A *job* is what a thread is handed at
one time, and nothing can cancel it.

## Rules that must always hold
1. **A call reports what a sequential loop would,** on any number of threads and with any
   `block_size`, apart from a fold's grouping. Results are in the input's order, and the stop alone
   decides whether the call returns or fails. So a filter with a `limit` of N gives its first N
   results, or all if there are fewer, and fails only if an error comes before the Nth. A range
   reports what a list of its numbers would, to a fold's last bit and whatever the step, except that
   a search gives the number in place of its index.
2. **A fold's grouping depends only on the input's length and on any `block_size`,** so even a sum
   of floats has the same bits at any thread count. A step sees only its block's total, and the
   error is the earliest under that grouping.
3. **The caller's function gets each item at most once, and none up to the stop is skipped.** It may
   get items past the stop, and a panic there ends the program. It never gets a number outside the
   range, and nothing overflows near the largest or smallest Int. With a `limit` of 0, it gets none.
4. **The work past a stop doesn't grow with the input.** So a search or a filter with a `limit`
   takes about as long, and shares its work as well, with a far end as with an end at twice the
   stop. For any loop that may stop, at any length and on any number of threads:
   - Once a stop has been reported, no later item is handed out. Earlier ones still are, since one
     of them may stop the loop first.
   - On several threads, a job has at most 4,096 items, or else the caller's `block_size`. A fold
     never splits a block, and by default its blocks do grow with the input.
   - With F items finished, the loop stays within the first F + F/2, and one more for each thread.
     A fold counts its blocks, and a caller's `block_size` sets its own bound.
5. **A few very slow items don't leave the other cores idle.** While there are items to claim, no
   thread waits for a slow item in the opening or a scout. But slow neighbors may share a thread,
   unless the caller passes a small `block_size`. And a slow scout may hold back its own batch,
   while later batches go ahead after a brief wait.
6. **Overhead stays small on cheap items.**
7. **Memory, used or reserved, grows with the results made so far,** and never with the items that
   haven't been reached. So a range's numbers are never listed. Only a map may take room for all its
   results at once, and on a range only if it can't fail. Threads go on working behind a very slow
   item. Their results then wait for it, as may a small record of each finished job, but a fold's
   totals never pile up.
8. **The package is added as `trusted`, and uses no foreign code.**

## Other rules
- The left side of each join in a fold covers the largest power of two that's less than the join's
  number of blocks. Changing that, or a fold's default block size, changes users' sums of floats.
- A job reports its stop when it ends, and a shared one may first run all its other blocks. Until
  then, other threads can claim later jobs.
- A filter with a `limit` of N reports a stop as soon as the jobs that have ended hold N results,
  even if an earlier job is still running.
