import ./playing { Broken, play }

test subtree_size {
  10, 1, 4, false            => 1
  1000, 4, 4, false          => 32
  100_000, 64, 4, false      => 64
  20_000_000, 1024, 4, false => 8192
  20_000_000, 1024, 4, true  => 1024
}

fn grouping(letters: Str) -> Text {
  chars = letters.char_list()
  fold_subtree(
    0,
    chars.size,
    2,
    "",
    (edit text, i) => text.push_char(chars[i]),
    (edit left, take right) => left = "({left} {right})",
  )
}

test grouping {
  "abcde"             => "((ab cd) e)"
  "abcdefghijklmnop"  => "(((ab cd) (ef gh)) ((ij kl) (mn op)))"
  "abcdefghijklmnopq" => "((((ab cd) (ef gh)) ((ij kl) (mn op))) q)"
}

test "with blocks of one item, slow neighbors run side by side" {
  can_fail = each(false, true)
  subtrees = subtrees_for(2000, 1, 4, can_fail)
  var played = plan_for(subtrees, 1, 4).schedule<Broken>(can_fail)
  time = play(edit played, 2000, batch => {
    expect (batch.end - batch.start) * subtrees.block_size == 1
    if 1 <= batch.start <= 8 { 10_000_000 } else { 200 }
  })

  expect time < 21ms
}
