fn left(finished: Size, claimed: Size) -> Int { Reach { finished, claimed }.left() }

test left {
  0, 0       => 1
  32, 32     => 1
  1032, 1032 => 501
  1032, 1500 => 33
  1032, 1600 => 1
}

test "the reach is only short if waiting for the jobs would give much more" {
  expect Reach { finished: 1032, claimed: 1500 }.is_short(100)
  expect not Reach { finished: 1032, claimed: 1500 }.is_short(33)
  expect not Reach { finished: 1032, claimed: 1100 }.is_short(5000)
}
