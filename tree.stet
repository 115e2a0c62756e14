// Joins a fold's blocks in a fixed binary tree.
//
// The left side of each join covers the largest power of two that's less than the join's number of
// blocks. So five blocks are joined as ((a b) (c d)) e, however they were batched.

// The joined value of `size` blocks in a row. Its size is a power of two that divides `first`.
type Subtree<A> { first: Size, size: Size, value: A }

// The part of the tree over some blocks in a row, as its largest complete subtrees, from left to
// right.
pub type Tree<A: Owned> { subtrees: List<Subtree<A>> = [] }

pub fn Tree.new() -> Tree<A> { Tree {} }

// Adds the value of the block that comes next.
pub fn Tree.push(edit self, block: Size, take value: A, join: pure fn(edit A, take A)) {
  @push_subtree(Subtree { first: block, size: 1, value }, join)
}

// Adds the blocks that come next.
pub fn Tree.append(edit self, take later: Tree<A>, join: pure fn(edit A, take A)) {
  for subtree in take later.subtrees { @push_subtree(subtree, join) }
}

inline fn Tree.push_subtree(edit self, take subtree: Subtree<A>, join: pure fn(edit A, take A)) {
  require if @subtrees.last() is some(last) { last.first + last.size == subtree.first }

  // A right child is joined to its sibling, if that's here too.
  var right = subtree
  while (right.first & right.size) != 0 and @subtrees.last()?.size == right.size {
    decreases @subtrees.size

    var left = @subtrees.pop() else panic("the last subtree vanished")
    left.size += right.size
    join(edit left.value, take right.value)
    right = left
  }

  @subtrees.push(right)
}

// Joins what's left of the whole tree, and returns none if there were no blocks.
pub fn Tree.into_root(take self, join: pure fn(edit A, take A)) -> A? {
  var right = try @subtrees.pop()
  while @subtrees.size > 0 {
    decreases @subtrees.size

    var left = @subtrees.remove(@subtrees.size - 1)
    join(edit left.value, take right.value)
    right = left
  }

  take right.value
}
