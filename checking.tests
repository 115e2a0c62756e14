import ./helpers/failures { BadItem }

test "one thread runs nothing past a failure" (bad: u8) {
  plan = Plan { item_count: 256, threads: 1, block_size: 1, max_batch_size: 128 }
  expect each_batch(
    plan,
    batch => for start in batch.start..batch.end {
      expect start <= bad
      if start == bad { fail BadItem { item: start } }
    },
  ) fails BadItem { item: Int(bad) }
}

test "a short search cancels its later items" {
  plan = Plan { item_count: 16, threads: 4, block_size: 1, max_batch_size: 32_768 }
  expect each_batch(plan, batch => check_batch(plan, batch, false, x => {
    expect x < plan.threads
    fail BadItem { item: x }
  })) fails BadItem { item: 0 }
}
