// Cuts a slice into blocks. A block is the least work that a thread takes on, and is run from its
// first item to its last by one ordinary loop.

pub type BlockSize = Int where it >= 1

pub type Blocks { pub readonly item_count: Size, pub readonly block_size: BlockSize }

// A fold's grouping comes from this, so it must never depend on anything but the length, and
// changing it changes the last bits of users' sums.
//
// It's a power of two near a quarter of the length's square root. So a longer input gets both
// longer blocks, which hide the cost of handing one out, and more of them, which spread slow items.
pub fn default_size(item_count: Size) -> BlockSize {
  claim result.is_power_of_two()

  1 << (max(item_count.bit_width() - 5, 0) / 2)
}

// The size of the blocks that threads share, where it changes no result. Each costs some tens of
// nanoseconds, so they have a few hundred items, unless that would leave a thread too few.
pub fn shared_size(item_count: Size, threads: Size) -> BlockSize {
  require threads >= 1

  max(min(max(default_size(item_count), 256), item_count.ceil_div(8 * threads)), 1)
}

pub fn Blocks.new(item_count: Size, block_size: BlockSize? = none) -> Blocks {
  Blocks { item_count, block_size: block_size else default_size(item_count) }
}

pub fn Blocks.count(self) -> Size { @item_count.ceil_div(@block_size) }

// The index of a block's first item, and the index after its last.
pub fn Blocks.bounds(self, block: Size) -> (Size, Size) {
  require block < @count()
  claim result.0 < result.1 <= @item_count

  start = block * @block_size
  (start, start + min(@block_size, @item_count - start))
}

// The blocks cover the items in order, with no gap and no overlap.
pub proof fn blocks_cover_the_items(blocks: Blocks, block: Size) {
  claim (blocks.count() == 0) == (blocks.item_count == 0)
  claim if blocks.count() > 0 { blocks.bounds(0).0 == 0 }
  claim if block + 1 < blocks.count() { blocks.bounds(block).1 == blocks.bounds(block + 1).0 }
  claim if block + 1 == blocks.count() { blocks.bounds(block).1 == blocks.item_count }
}
