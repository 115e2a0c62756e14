// An item far past the stop may take for ever, even for a scout. So a loop that may stop has a
// *reach*: it only claims items up to half as far again as the work that it has finished, and
// beyond that just one for each idle thread.

// Where cost rises steeply from the start, it's among about this many items that a few more can
// turn microseconds into minutes. So those are claimed one at a time.
const single_items = 32

// How many of a loop's items were in the jobs that have ended, and how many have been claimed.
pub data Reach { finished: Size, claimed: Size }

// How many items may be claimed but not finished.
fn Reach.full(self) -> Size { max(@finished - single_items, 0) / 2 }

// The most items that may be claimed now. It's never 0, so that threads get past a slow job.
pub fn Reach.left(self) -> Int { max(@finished + @full() - @claimed, 0) + 1 }

// Whether less is left than is `wanted`, and far less than there will be once the jobs have ended.
pub fn Reach.is_short(self, wanted: Size) -> Bool { @left() < min(wanted, @full() / 2) }
