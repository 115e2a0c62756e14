type BlockCount = Int where 1 <= it <= 2000

test "a tree over any blocks keeps at most two totals of each size" (
  first: u32,
  count: BlockCount,
) {
  var tree = Tree<Int>.new()
  for k in 0..count {
    tree.push(first + k, 1, (edit sum, take later) => sum += later)
  }

  expect tree.subtrees.size <= 2 * count.bit_width()
  expect tree.subtrees.sum(subtree => subtree.value) == count
}
