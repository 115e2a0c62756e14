test subtree_size {
  10, 1, 4, false            => 1
  1000, 4, 4, false          => 32
  100_000, 64, 4, false      => 64
  20_000_000, 1024, 4, false => 8192
  20_000_000, 1024, 4, true  => 1024
}

fn grouping(letters: Str) -> Text {
  fold_subtree(
    letters.char_list(),
    2,
    "",
    (edit text, letter) => text.push_char(letter),
    (edit left, take right) => left = "({left} {right})",
  )
}

test grouping {
  "abcde"             => "((ab cd) e)"
  "abcdefghijklmnop"  => "(((ab cd) (ef gh)) ((ij kl) (mn op)))"
  "abcdefghijklmnopq" => "((((ab cd) (ef gh)) ((ij kl) (mn op))) q)"
}
