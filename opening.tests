test "the steps grow until they have covered a small part of the items" {
  var opening = Opening.new(100_000), sizes = List<Int>()
  while not opening.is_over() {
    sizes.push(opening.step_size())
    opening.finish_step(sizes.sum())
  }

  expect sizes[..16] == [1, 1, 1, 1, 1, 1, 1, 1, 2, 2, 3, 3, 4, 5, 6, 8]
  expect sizes.is_sorted() and sizes.last() == 256
  expect 4096 <= sizes.sum() < 4096 + 256
}

test "the opening ends sooner if the items take a little time" {
  var opening = Opening.new(6400)
  for _ in 0..8 { opening.finish_tick() }
  opening.finish_step(99)
  expect not opening.is_over()

  opening.finish_step(100)
  expect opening.is_over()
}

test "a slow step ends the opening, and leaves a small grain" {
  var opening = Opening.new(100_000)
  opening.finish_step(17)
  while not opening.is_over() { opening.finish_tick() }

  opening.finish_step(273)
  expect opening.grain() == 16
}
