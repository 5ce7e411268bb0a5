// Why no cover has fewer blocks. Each block is made around a seed, which has a wanted byte, and no
// block at all can allow bytes of two seeds without allowing a byte outside the spans, or one with
// the wrong rights.

part of cover

proof fn first_piece_is_largest(spans: [Span], at: Size, piece: Piece) {
  require are_in_order(spans), at < spans.size
  require spans[at].start <= piece.start, piece.end() <= spans[at].end
  require piece.rights == spans[at].rights
  require splits_no_piece(spans[at], piece.start)
  require every other: Piece {
    if other.start == piece.start and other.end() <= spans[at].end { other.order <= piece.order }
  }

  claim is_largest(piece, spans)
  claim splits_no_piece(spans[at], piece.end())

  span = spans[at]
  prove not in_spans(spans, span.start - 1, span.rights)
    and not in_spans(spans, span.end, span.rights)

  prove every other: Piece {
    not span.start <= other.start < piece.end() < other.end() <= span.end
  } by {
    pieces_nest(other, piece)
    pieces_nest(piece, other)
  }
}

// A block that allows the seed has an eighth inside it, so it lies within the block that was made.
proof fn no_block_does_better(made: Block, seed: Piece, left_out: Piece, spans: [Span]) {
  require is_largest(seed, spans), made.allows(seed.start), made.order() == order_around(seed)
  require seed.order <= left_out.order, not left_out.has(seed.start), not made.can_include(left_out)
  require are_in_order(spans), lies_within(seed, spans), lies_within(left_out, spans)
  require made.rights() == seed.rights

  claim share_no_block(seed, left_out, spans)

  if seed.rights != left_out.rights { return }

  extent = made.extent()
  prove left_out.end() <= extent.start or extent.end() <= left_out.start by {
    pieces_nest(extent, left_out)
    pieces_nest(left_out, extent)
  }

  pieces_nest(seed, extent)
  prove every block: Block {
    every address: u32 {
      if stays_within(block, spans) and seed.has(address) and block.allows(address) {
        not allows_some_of(block, left_out)
      }
    }
  } by {
    prove lies_within(block.eighth_at(address), spans)
    pieces_nest(seed, block.eighth_at(address))
    pieces_nest(block.extent(), extent)
  }
}

proof fn each_seed_takes_a_block(seeds: [Piece], spans: [Span], wanted: Range, blocks: [Block]) {
  require need_a_block_each(seeds, spans, wanted), covers(blocks, spans, wanted)

  claim seeds.size <= blocks.size

  prove every block in blocks { stays_within(block, spans) }
  prove every seed in seeds { in_blocks(blocks, first_wanted(seed, wanted)) }

  pigeonhole_in_range(
    seeds,
    seed => index_allowing(blocks, first_wanted(seed, wanted)),
    0,
    blocks.size,
  )
}
