// How the nodes of the tree fit together.

part of tree

proof fn siblings_make_a_node(first: Size, size: Size) {
  require is_node(first, size), ((first + size) & size) != 0
  claim (2 * size).is_power_of_two() and (first & (2 * size - 1)) == 0
}

// The node that follows a left child is its sibling, or else a smaller left child.
proof fn left_children_shrink(first: Size, size: Size, next_size: Size) {
  require is_node(first, size),
    (first & size) == 0,
    first + size <= 1 << 56,
    is_node(first + size, next_size)
  claim if ((first + size) & next_size) == 0 { 2 * next_size <= size } else { next_size == size }
}
