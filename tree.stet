// Joins a fold's blocks in a fixed binary tree.
//
// The left side of each join covers the largest power of two that's less than the join's number of
// blocks. So five blocks are joined as ((a b) (c d)) e, however they were batched.

part proofs/tree

import ./proofs/grouping { grouped, left_size_is }

// The joined value of `size` blocks in a row. Its size is a power of two that divides `first`.
type Subtree<A: Owned + Copy> { first: Size, size: Size, value: A }

// The part of the tree over some blocks in a row, as its largest complete subtrees, from left to
// right.
pub type Tree<A: Owned + Copy> { subtrees: List<Subtree<A>> = [] }

// Its subtrees are nodes in a row. If they begin at the first block, every right child has been
// joined to its sibling.
//
// As a claim on the type, this would have to be proved again by each program that calls `fold`, for
// its own closures. That fails if one of those can overflow.
spec fn Tree.is_valid(self) -> Bool {
  (every subtree in @subtrees { is_node(subtree.first, subtree.size) })
    and (every k in 1..@subtrees.size { @subtrees[k - 1].end() == @subtrees[k].first })
    and if @subtrees.first()?.first == 0 {
      every subtree in @subtrees { (subtree.first & subtree.size) == 0 }
    }
}

spec fn Subtree.end(self) -> Int { @first + @size }

spec fn Subtree.is_made_of(self, values: [A], join: pure fn(edit A, take A)) -> Bool {
  is_node(@first, @size)
    and @end() <= values.size
    and identical(@value, grouped(values[@first..@end()], join))
}

// Whether each of its subtrees is grouped as documented, if the blocks have these values.
pub spec fn Tree.is_made_of(self, values: [A], join: pure fn(edit A, take A)) -> Bool {
  @is_valid() and every subtree in @subtrees { subtree.is_made_of(values, join) }
}

pub spec fn Tree.covers(self, start: Int, end: Int) -> Bool {
  if not @is_valid() { return false }
  if @subtrees.is_empty() { return start == end }
  @subtrees[0].first == start and @subtrees[@subtrees.size - 1].end() == end
}

pub fn Tree.new() -> Tree<A> { Tree {} }

// Adds the value of the block that comes next.
pub fn Tree.push(edit self, block: Size, take value: A, join: pure fn(edit A, take A)) {
  claim every start: Int {
    if (old self).covers(start, block) { @covers(start, block + 1) }
  }

  claim every values: List<A> {
    if (old self).is_made_of(values, join) and identical(values.get(block), some(value)) {
      @is_made_of(values, join)
    }
  }

  @push_subtree(Subtree { first: block, size: 1, value }, join)
}

// Adds the blocks that come next.
pub fn Tree.append(edit self, take later: Tree<A>, join: pure fn(edit A, take A)) {
  claim every start: Int {
    every middle: Int {
      every end: Int {
        if (old self).covers(start, middle) and later.covers(middle, end) { @covers(start, end) }
      }
    }
  }

  claim every values: List<A> {
    if (old self).is_made_of(values, join) and later.is_made_of(values, join) {
      @is_made_of(values, join)
    }
  }

  spec added = later.subtrees
  for k, subtree in take later.subtrees {
    invariant if k == 0 {
      identical(self, old self)
    } else if (old self).is_valid() and (old later).is_valid() {
      @covers((old @subtrees).first()?.first else added[0].first, added[k - 1].end())
    }

    invariant every values: List<A> {
      if (old self).is_made_of(values, join) and (old later).is_made_of(values, join) {
        @is_made_of(values, join)
      }
    }

    @push_subtree(subtree, join)
  }
}

inline fn Tree.push_subtree(edit self, take subtree: Subtree<A>, join: pure fn(edit A, take A)) {
  require if @subtrees.last() is some(last) { last.first + last.size == subtree.first }
  claim if (old self).is_valid() and is_node(subtree.first, subtree.size) {
    @covers((old @subtrees).first()?.first else subtree.first, subtree.end())
  }

  claim every values: List<A> {
    if (old self).is_made_of(values, join) and subtree.is_made_of(values, join) {
      @is_made_of(values, join)
    }
  }

  // A right child is joined to its sibling, if that's here too.
  spec is_sound = (old self).is_valid() and is_node(subtree.first, subtree.size)
  var right = subtree
  while (right.first & right.size) != 0 and @subtrees.last()?.size == right.size {
    invariant @subtrees.size <= old @subtrees.size
      and identical(@subtrees, (old @subtrees)[..@subtrees.size])
    invariant if is_sound {
      is_node(right.first, right.size) and right.end() == (old subtree).end()
    }

    invariant right.first == ((old @subtrees).get(@subtrees.size)?.first else (old subtree).first)
    invariant if is_sound and @subtrees.last() is some(last) { last.end() == right.first }
    invariant every values: List<A> {
      if (old self).is_made_of(values, join) and (old subtree).is_made_of(values, join) {
        right.is_made_of(values, join)
      }
    }

    decreases @subtrees.size

    var left = @subtrees.pop() else panic("the last subtree vanished")
    proof if is_sound {
      siblings_make_a_node(left.first, left.size)
      left_size_is(2 * right.size, right.size)
    }

    left.size += right.size
    join(edit left.value, take right.value)
    right = left
  }

  proof if is_sound and @subtrees.last() is some(last) and @subtrees[0].first == 0 {
    left_children_shrink(last.first, last.size, right.size)
    prove (right.first & right.size) == 0
  }

  @subtrees.push(right)
}

// Joins what's left of the whole tree, and returns none if there were no blocks.
pub fn Tree.into_root(take self, join: pure fn(edit A, take A)) -> A? {
  claim if @is_valid() { (result is none) == @covers(0, 0) }
  claim every values: List<A> {
    if result is some(root) and @covers(0, values.size) and @is_made_of(values, join) {
      values.size > 0 and identical(root, grouped(values, join))
    }
  }

  var right = try @subtrees.pop()
  spec end = right.end()
  spec is_whole = (old self).covers(0, end)
  while @subtrees.size > 0 {
    invariant right.first == (old @subtrees)[@subtrees.size].first
    invariant right.size == (old @subtrees)[@subtrees.size].size
    invariant if is_whole { right.first < end < right.first + 2 * right.size }
    invariant every values: List<A> {
      if is_whole and values.size == end and (old self).is_made_of(values, join) {
        identical(right.value, grouped(values[right.first..], join))
      }
    }

    decreases @subtrees.size

    var left = @subtrees.remove(@subtrees.size - 1)
    proof if is_whole {
      left_children_shrink(left.first, left.size, right.size)
      left_size_is(end - left.first, left.size)
    }

    join(edit left.value, take right.value)
    right = left
  }

  take right.value
}

spec fn is_node(first: Size, size: Size) -> Bool {
  size.is_power_of_two() and (first & (size - 1)) == 0
}
