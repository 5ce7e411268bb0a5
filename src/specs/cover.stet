// What it is for blocks to cover some spans, and to be made of their pieces.

part of cover

// Whether the blocks allow each wanted byte of the spans, no byte outside the spans, and no byte
// with other rights than its span's.
pub spec fn covers(blocks: [Block], spans: [Span], wanted: Range) -> Bool {
  every address: Int {
    every rights: Rights {
      if in_blocks_as(blocks, address, rights) {
        in_spans(spans, address, rights)
      } else {
        not (in_spans(spans, address, rights) and wanted.start <= address < wanted.end)
      }
    }
  }
}

spec fn in_pieces(pieces: [Piece], address: Int, rights: Rights) -> Bool {
  any piece in pieces { piece.has(address) and piece.rights == rights }
}

spec fn are_sorted(pieces: [Piece]) -> Bool {
  every i, piece in pieces {
    every j in 0..i { pieces[j].end() <= piece.start }
  }
}

spec fn holds(block: Block, piece: Piece) -> Bool {
  block.rights() == piece.rights and every address: Int {
    if piece.has(address) { block.allows(address) }
  }
}

spec fn leaves_out(block: Block, piece: Piece) -> Bool {
  every address: Int {
    if piece.has(address) { not block.allows(address) }
  }
}

// Whether no byte is in two of the blocks.
spec fn are_disjoint(blocks: [Block]) -> Bool {
  every i, block in blocks {
    every j in 0..i {
      every address: Int { not (block.allows(address) and blocks[j].allows(address)) }
    }
  }
}

spec fn is_made_of(block: Block, pieces: [Piece]) -> Bool {
  every address: Int {
    if block.allows(address) { in_pieces(pieces, address, block.rights()) }
  }
}

spec fn are_owned_by(blocks: [Block], pieces: [Piece], owners: [Size?]) -> Bool {
  owners.size == pieces.size and every i, piece in pieces {
    if owners[i] is some(owner) { owner < blocks.size and holds(blocks[owner], piece) }
  }
}

// The rest are terms for the proof that no cover has fewer blocks.

spec fn lies_within(piece: Piece, spans: [Span]) -> Bool {
  every address: Int {
    if piece.has(address) { in_spans(spans, address, piece.rights) }
  }
}

spec fn stays_within(block: Block, spans: [Span]) -> Bool {
  every address: Int {
    if block.allows(address) { in_spans(spans, address, block.rights()) }
  }
}

// Whether the spans hold no larger piece around this one.
spec fn is_largest(piece: Piece, spans: [Span]) -> Bool {
  opaque

  every other: Piece {
    if other.has(piece.start) and lies_within(other, spans) { other.order <= piece.order }
  }
}

spec fn splits_no_piece(span: Span, cut: Int) -> Bool {
  every piece: Piece {
    not span.start <= piece.start < cut < piece.end() <= span.end
  }
}

spec fn share_no_block(a: Piece, b: Piece, spans: [Span]) -> Bool {
  opaque

  every block: Block {
    not (stays_within(block, spans) and allows_some_of(block, a) and allows_some_of(block, b))
  }
}

spec fn allows_some_of(block: Block, piece: Piece) -> Bool {
  any address: u32 { piece.has(address) and block.allows(address) }
}

spec fn first_wanted(piece: Piece, wanted: Range) -> Int { max(Int(piece.start), wanted.start) }

spec fn need_a_block_each(seeds: [Piece], spans: [Span], wanted: Range) -> Bool {
  every i, seed in seeds {
    lies_within(seed, spans)
      and seed.overlaps(wanted)
      and every j in 0..i { share_no_block(seeds[j], seed, spans) }
  }
}

spec fn index_allowing(blocks: [Block], address: Int) -> Int {
  claim if in_blocks(blocks, address) {
    0 <= result < blocks.size and blocks[result].allows(address)
  }

  blocks.find_where(block => block.allows(address)) else 0
}
