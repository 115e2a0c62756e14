// Why the lists of a batch's blocks make up the batch's list.

part of listing

proof fn blocks_make_the_batch<U: Exact>(
  pieces: [List<U>],
  all: [List<U>],
  batch: Batch,
  blocks: Blocks,
  count: Size,
) {
  require count <= pieces.size, batch.start + blocks.item_count <= all.size
  require every block in 0..count {
    start_of(batch, blocks, block) <= start_of(batch, blocks, block + 1)
      and identical(
        pieces[block],
        flat(all[start_of(batch, blocks, block)..start_of(batch, blocks, block + 1)]),
      )
  }

  claim identical(flat(pieces[..count]), flat(all[batch.start..start_of(batch, blocks, count)]))
  decreases count

  if count > 0 { blocks_make_the_batch(pieces, all, batch, blocks, count - 1) }
}
