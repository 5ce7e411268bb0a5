// Works out the fewest blocks that allow the bytes of some spans with their rights, and no others.
//
// The spans are first cut into the largest aligned pieces that they hold. One block can allow a
// piece only if it's 1, 2, 4 or 8 times as large and lies around it. So the smallest piece that's
// still uncovered needs one of those four, and the largest is never a worse choice, since it can
// include every uncovered piece that the other three can. Pieces whose rights differ never share a
// block.

import ./block { Block, Order, Piece, in_blocks, in_blocks_as, order_around, pieces_nest }
import ./range { Range, all_memory, granule }
import ./rights { Rights }
import ./span { Span, are_in_order, in_spans }

part specs/cover, proofs/cover

// The pieces are in order of address, and owners says which block each of them went into.
pub type Cover { pub readonly blocks: List<Block>, pieces: List<Piece>, owners: List<Size?> }
  claim are_sorted(@pieces) and are_owned_by(@blocks, @pieces, @owners)
  claim every owner in @owners { owner is not none }
  claim every block in @blocks { is_made_of(block, @pieces) }
  claim are_disjoint(@blocks)

// If only some of the spans' bytes are wanted, the blocks may allow more of them, but needn't.
pub fn Cover.new(spans: [Span], wanted: Range = all_memory) -> Cover {
  proved require are_in_order(spans)

  claim covers(result.blocks, spans, wanted)
  claim every others: List<Block> {
    if covers(others, spans, wanted) { result.blocks.size <= others.size }
  }

  pieces = cut_into_pieces(spans, wanted)
  var smallest_first = List.filled_by(pieces.size, i => Size(i))
  smallest_first.sort_by_int(i => pieces[i].order)

  var blocks = List<Block>(), owners: List<Size?> = List.filled(pieces.size, none)
  spec var seeds = List<Piece>()
  for at, seed in smallest_first {
    invariant are_owned_by(blocks, pieces, owners)
    invariant are_disjoint(blocks)
    invariant every earlier in blocks {
      every i, piece in pieces {
        if owners[i] is none { leaves_out(earlier, piece) }
      }
    }

    invariant every i in 0..at { owners[smallest_first[i]] is not none }
    invariant seeds.size == blocks.size and need_a_block_each(seeds, spans, wanted)
    invariant every earlier in seeds {
      every i, piece in pieces {
        if owners[i] is none { share_no_block(earlier, piece, spans) }
      }
    }

    if owners[seed] is not none { continue }

    prove every i, piece in pieces {
      if owners[i] is none { pieces[seed].order <= piece.order }
    }

    block = gather(pieces, seed, blocks.size, edit owners)
    prove every i, piece in pieces {
      if owners[i] is none { share_no_block(pieces[seed], piece, spans) }
    } by {
      no_block_does_better(block, pieces[seed], piece, spans)
    }

    spec seeds += [pieces[seed]]
    blocks.push(block)
  }

  prove every others: List<Block> {
    if covers(others, spans, wanted) { seeds.size <= others.size }
  } by {
    each_seed_takes_a_block(seeds, spans, wanted, others)
  }

  prove every block in blocks { stays_within(block, spans) }
  prove every piece in pieces {
    any block in blocks { holds(block, piece) }
  }

  Cover { blocks, pieces, owners }
}

// Returns the block that allows this address, if one does.
pub fn Cover.block_at(self, address: u32) -> Block? {
  claim (result is not none) == in_blocks(@blocks, address)
  claim every block: Block {
    (result == block) == (@blocks.has(block) and block.allows(address))
  }

  after = @pieces.partition_point(piece => piece.start <= address)
  if after == 0 or not @pieces[after - 1].has(address) { return none }
  @blocks[@owners[after - 1] else panic("every piece goes into a block")]
}

// Leaves out the pieces that have no wanted byte.
fn cut_into_pieces(spans: [Span], wanted: Range) -> List<Piece> {
  proved require are_in_order(spans)

  claim are_sorted(result)
  claim every piece in result {
    is_largest(piece, spans) and lies_within(piece, spans) and piece.overlaps(wanted)
  }

  claim every address in wanted.start..wanted.end {
    every rights: Rights {
      if in_spans(spans, address, rights) { in_pieces(result, address, rights) }
    }
  }

  var pieces = List<Piece>()
  for at, span in spans {
    if span.end <= wanted.start or wanted.end <= span.start { continue }

    var start = span.start
    while start < span.end {
      decreases span.end - start
      invariant every done in pieces { done.end() <= start }

      // Each wanted byte before start is in a piece.
      invariant every address in wanted.start..wanted.end {
        every rights: Rights {
          if in_spans(spans[..at], address, rights)
              or span.start <= address < start and rights == span.rights {
            in_pieces(pieces, address, rights)
          }
        }
      }

      // No larger piece starts further back, so the largest that starts here can't be bettered.
      invariant splits_no_piece(span, start)

      piece = first_piece(Span { ..span, start })
      proof first_piece_is_largest(spans, at, piece)
      if piece.overlaps(wanted) { pieces.push(piece) }
      start = piece.end()
    }
  }

  pieces
}

// The largest piece that the span begins with.
fn first_piece(span: Span) -> Piece {
  claim result.start == span.start and span.start < result.end() <= span.end
  claim result.end() % granule == 0 and result.rights == span.rights
  claim every other: Piece {
    if other.start == span.start and other.end() <= span.end { other.order <= result.order }
  }

  start = u32(span.start)
  order: Order = min(start.trailing_zeros(), (span.end - span.start).bit_width() - 1)
  Piece { start, order, rights: span.rights }
}

// Makes the block around pieces[seed], and gives it every piece without an owner that it can
// include. Those are all near the seed.
fn gather(pieces: [Piece], seed: Size, owner: Size, edit owners: [Size?]) -> Block {
  require owners.size == pieces.size, seed < pieces.size
  proved require are_sorted(pieces), owners[seed] is none

  claim is_made_of(result, pieces) and owners[seed] == owner
  claim every i, piece in pieces {
    leaves_out(result, piece) or (old owners)[i] is none and owners[i] == owner
  }

  claim every i, piece in pieces {
    owners[i] == (old owners)[i] or owners[i] == owner and holds(result, piece)
  }

  claim result.order() == order_around(pieces[seed]) and result.allows(pieces[seed].start)
  claim result.rights() == pieces[seed].rights
  claim every i, piece in pieces {
    if result.can_include(piece) { owners[i] is not none }
  }

  var block = Block.around(pieces[seed]), first = seed
  spec extent = block.extent()
  prove extent.has(pieces[seed].start)
  owners[seed] = owner
  while first > 0 and block.reaches(pieces[first - 1].start) { first -= 1 }
  for i in first..pieces.size {
    // The block only grows by whole pieces, which is why it never allows an undeclared byte.
    invariant is_made_of(block, pieces)
    invariant block.base() == extent.start and block.order() == extent.order

    // It leaves out nothing that it could include, which is why no cover has fewer blocks.
    invariant every j in 0..i {
      if block.can_include(pieces[j]) { owners[j] is not none }
    }

    if not block.reaches(pieces[i].start) { break }
    if owners[i] is none and block.can_include(pieces[i]) {
      block = block.including(pieces[i])
      owners[i] = owner
    }
  }

  block
}
