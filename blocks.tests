// Users' sums of floats depend on these.
test default_size {
  0           => 1
  63          => 1
  64          => 2
  1000        => 4
  1024        => 8
  1_000_000   => 128
  100_000_000 => 2048
}

test "the last block may be short" {
  blocks = Blocks.new(10, 4)
  expect List.filled_by(blocks.count(), block => blocks.bounds(block)) == [(0, 4), (4, 8), (8, 10)]
}

test "a block may be far longer than the input" {
  blocks = Blocks.new(3, Int.max_value())
  expect blocks.count() == 1 and blocks.bounds(0) == (0, 3)
}

expect Blocks.new(0).count() == 0

test shared_size {
  0, 4          => 1
  10, 4         => 1
  1000, 4       => 32
  30_000, 4     => 256
  30_000, 64    => 59
  20_000_000, 4 => 1024
}
