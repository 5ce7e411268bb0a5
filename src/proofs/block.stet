// How hardware reads a block, and the arithmetic of aligned pieces and eighths.

part of block

// Two pieces never overlap in part.
pub proof fn pieces_nest(inner: Piece, outer: Piece) {
  claim if inner.order <= outer.order and inner.start < outer.end() and outer.start < inner.end() {
    outer.start <= inner.start and inner.end() <= outer.end()
  }

  piece_is_aligned(inner)
  piece_is_aligned(outer)
}

// Every other claim is in terms of `allows`, so this ties it to how hardware reads a block.
pub proof fn allows_just_its_eighths(block: Block, address: Int) {
  spec size = 1 << block.order()
  claim block.base() % size == 0 and block.base() + size <= 1 << 32 by { cases block.order() }
  claim block.allows(address)
    == (block.base() <= address < block.base() + size
      and (block.eighths() >> ((address - block.base()) / (size / 8))) & 1 == 1)
}

pub proof fn blocks_split_no_granule(blocks: [Block], address: u32, other: Int) {
  claim if other >= 0 and other / 32 == address / 32 and in_blocks(blocks, address) {
    in_blocks(blocks, other)
  }

  if blocks.first_where(block => block.allows(address)) is some(block) {
    pieces_nest(Piece { start: (address >> 5) << 5, order: 5 }, block.eighth_at(address))
  }
}

proof fn is_one_eighth(block: Block, n: Size) {
  require n < 8

  claim block.eighth_start(n) < block.eighth_start(n + 1) <= memory_size
  claim block.eighth_start(n + 1) == block.eighth_start(n) + (1 << block.eighth_order())
  claim u32(block.eighth_start(n)).trailing_zeros() >= block.eighth_order()
  claim every address in block.eighth_start(n)..block.eighth_start(n + 1) {
    block.allows(address) == is_on(block.eighths(), n)
  }
}

proof fn piece_is_aligned(piece: Piece) {
  claim piece.start % (1 << piece.order) == 0 and piece.end() <= memory_size
}

proof fn piece_is_whole_eighths(base: Int, order: Order, start: Int, piece_order: Order) {
  spec eighth_order = order - order_of_eight

  require order >= min_block_order, eighth_order <= piece_order <= order
  require 0 <= base <= start < base + (1 << order)
  require base % (1 << order) == 0, start % (1 << piece_order) == 0

  spec first = (start - base) >> eighth_order
  spec count = 1 << (piece_order - eighth_order)
  claim first + count <= 8
    and start == base + (first << eighth_order)
    and start + (1 << piece_order) == base + ((first + count) << eighth_order)
}

proof fn same_eighth(base: Int, order: Order, address: Int, other: Int) {
  spec eighth_order = order - order_of_eight

  require order >= min_block_order, 0 <= base <= address, base % (1 << order) == 0
  require 0 <= other - ((address >> eighth_order) << eighth_order) < 1 << eighth_order

  claim base <= other and (other - base) >> eighth_order == (address - base) >> eighth_order
}
