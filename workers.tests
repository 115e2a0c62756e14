data BadBlock { start: Int }

test "one thread runs nothing past a failure" (bad: u8) {
  plan = Plan { blocks: Blocks.new(256, 1), threads: 1 }
  expect plan.each((start, _) => {
    expect start <= bad
    if start == bad { fail BadBlock { start } }
  }) fails BadBlock { start: Int(bad) }
}
