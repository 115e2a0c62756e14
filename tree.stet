// Joins a fold's blocks in a fixed binary tree.
//
// The left side of each join covers the largest power of two that's less than the join's number of
// blocks. So five blocks are joined as ((a b) (c d)) e, however they were batched.

// The joined value of `size` blocks in a row.
type Subtree<A> { size: Size, value: A }

// The complete subtrees so far, from left to right. Like the bits of a counter, their sizes are
// different powers of two, and the largest comes first.
pub type Tree<A: Owned> { subtrees: List<Subtree<A>> = [] }

pub fn Tree.new() -> Tree<A> { Tree {} }

// Adds the value of the next `size` blocks, which have to be a subtree, as a batch is.
pub fn Tree.push(edit self, size: Size, take value: A, join: pure fn(edit A, take A)) {
  require if @subtrees.last() is some(last) { size.is_power_of_two() and size <= last.size }

  var right = Subtree { size, value }
  while @subtrees.last()?.size == right.size {
    decreases @subtrees.size

    var left = @subtrees.remove(@subtrees.size - 1)
    left.size += right.size
    join(edit left.value, take right.value)
    right = left
  }

  @subtrees.push(right)
}

// Joins what's left, and returns none if there were no blocks.
pub fn Tree.into_root(take self, join: pure fn(edit A, take A)) -> A? {
  var right = try @subtrees.pop()
  while @subtrees.size > 0 {
    decreases @subtrees.size

    var left = @subtrees.remove(@subtrees.size - 1)
    join(edit left.value, take right.value)
    right = left
  }

  take right.value
}

// The value of a batch, from those of its blocks.
pub fn join_blocks<A: Owned>(take values: List<A>, join: pure fn(edit A, take A)) -> A {
  var tree = Tree<A>.new()
  for value in take values { tree.push(1, value, join) }
  tree.into_root(join) else panic("a batch had no blocks")
}
