test forecast {
  0, 100, 1000   => 0
  40, 100, 1000  => 450
  100, 100, 1000 => 1000
  100, 900, 1000 => 150
  40, 995, 1000  => 45
}

test room_toward {
  0, 0           => 0
  600, 100       => 600
  601, 100       => 150
  1_000_000, 100 => 244
}
