test "the steps grow until they have covered a small part of the items" {
  var opening = Opening.new(100_000), sizes = List<Int>()
  while not opening.is_over() {
    sizes.push(opening.step_size())
    opening.finish_step(sizes.sum())
  }

  expect sizes == [1, 16, 256, 256, 256, 256, 256, 256, 10]
}

test "a slow step ends the opening, and leaves a small grain" {
  var opening = Opening.new(100_000)
  opening.finish_step(17)
  while not opening.is_over() { opening.finish_tick() }

  opening.finish_step(273)
  expect opening.grain() == 16
}
