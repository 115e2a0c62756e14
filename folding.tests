import random
import ./helpers/failures { BadItem }
import ./helpers/simulated_threads { play }
import ./parts { Part }
import ./rows { Job, Rows }
import ./schedule { Batch }

test subtree_size {
  10, 1, 4, false            => 1
  1000, 4, 4, false          => 32
  100_000, 64, 4, false      => 64
  20_000_000, 1024, 4, false => 8192
  20_000_000, 1024, 4, true  => 1024
}

expect is_large<[Int; 200]>() and not is_large<F64>() and not is_large<List<Int>>()

fn grouping(letters: Str) -> Text {
  chars = letters.char_list()
  fold_subtree(
    0,
    chars.size,
    2,
    "",
    (edit text, i) => text.push_char(chars[i]),
    (edit left, take right) => left = "({left} {right})",
  )
}

test grouping {
  "abcde"             => "((ab cd) e)"
  "abcdefghijklmnop"  => "(((ab cd) (ef gh)) ((ij kl) (mn op)))"
  "abcdefghijklmnopq" => "((((ab cd) (ef gh)) ((ij kl) (mn op))) q)"
}

test "with blocks of one item, slow neighbors run side by side" {
  can_fail = each(false, true)
  subtrees = subtrees_for(2000, 1, 4, can_fail)
  var played = plan_for(subtrees, 1, 4).schedule<BadItem>(can_fail)
  time = play(edit played, 2000, batch => {
    expect (batch.end - batch.start) * subtrees.block_size == 1
    if 1 <= batch.start <= 8 { 10_000_000 } else { 200 }
  })

  expect time < 21ms
}

type Several = Int where 2 <= it <= 8
type Turn = Int where 0 <= it <= 300

// Each of the `slow` turns leaves the job that's next to end stuck for good, unless it's a tick.
test "totals don't pile up behind slow jobs, and the other threads go on" (
  threads: Several,
  slow: List<Turn>,
  seed: u64,
) {
  (wanted, can_fail) = (each(none, some(250_000)), each(false, true))
  plan = plan_for(subtrees_for(1 << 50, wanted, threads, can_fail), wanted, threads)
  var state = Rows<(), BadItem>.new(plan.schedule<BadItem>(can_fail))
  var running = List<Job<()>>(), rng = random.new(seed), free = Int(threads), held = 0
  for turn in 0..1500 {
    while running.size < free and state.next_job() is some(job) { running.push(job) }
    expect not running.is_empty() and held <= threads * if wanted is none { 32 } else { 8 }

    job = running.remove(rng.below(running.size))
    is_tick = job is :run(batch) and batch.role is :tick
    if free > 1 and not is_tick and slow.any(at => at == turn) {
      free -= 1
      continue
    }

    match job {
      :run(batch) => {
        held += Int(not is_tick)
        state.finish_job(:ran(Part { batch, value: () }))
      }
      :join(row) => {
        held -= row.parts.size - 1
        batch = Batch { start: row.start, end: row.end, role: :alone }
        state.finish_job(:joined(Part { batch, value: () }))
      }
    }
  }
}
