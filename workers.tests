import ./helpers/failures { BadItem }

test "one thread runs nothing past a failure" (bad: u8) {
  plan = Plan { item_count: 256, threads: 1, block_size: 1, max_batch_size: 128 }
  expect each_batch(
    plan,
    batch => for start in batch.start..batch.end {
      expect start <= bad
      if start == bad { fail BadItem { item: start } }
    },
  ) fails BadItem { item: Int(bad) }
}
