data BadBlock { start: Int }

test "one thread runs nothing past a failure" (bad: u8) {
  plan = Plan { blocks: Blocks.new(256, 1), threads: 1 }
  expect plan.each((start, _) => {
    expect start <= bad
    if start == bad { fail BadBlock { start } }
  }) fails BadBlock { start: Int(bad) }
}

type BlockCount = Int where 1 <= it <= 1100

// The tree as it's documented, from the top down.
fn plain_grouping(first: Int, count: Int) -> Text {
  if count == 1 { return "{first}" }
  var left = 1
  while 2 * left < count { left *= 2 }
  "({plain_grouping(first, left)} {plain_grouping(first + left, count - left)})"
}

fn bracket(edit left: Text, take right: Text) { left = "({left} {right})" }

test "the grouping is the same for any number of threads" (
  count: BlockCount,
  threads: ThreadCount,
) {
  plan = Plan { blocks: Blocks.new(count, 1), threads }
  expected = plain_grouping(0, count)
  expect plan.reduce((start, _) => "{start}", bracket) == expected

  // A loop that may fail is batched differently.
  fallible = plan.reduce(
    (start, _) => if start < count { "{start}" } else { fail BadBlock { start } },
    bracket,
  )
  expect fallible == expected
}
