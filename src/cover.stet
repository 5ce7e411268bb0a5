// Works out the fewest blocks that allow exactly the bytes of some spans.
//
// The spans are first cut into the largest aligned pieces that they hold. One block can allow a
// piece only if it's 1, 2, 4 or 8 times as large and lies around it. So the smallest piece that's
// still uncovered needs one of those four, and the largest is never a worse choice, since it can
// include every uncovered piece that the other three can.

import ./block { Block, Order, Piece }
import ./range { Span }

// The pieces are in order of address, and owners says which block each of them went into.
pub type Cover { pub readonly blocks: List<Block>, pieces: List<Piece>, owners: List<Size?> }

pub fn Cover.new(spans: [Span]) -> Cover {
  pieces = cut_into_pieces(spans)
  var smallest_first = List.filled_by(pieces.size, i => Size(i))
  smallest_first.sort_by_int(i => pieces[i].order)

  var blocks = List<Block>(), owners: List<Size?> = List.filled(pieces.size, none)
  for seed in smallest_first {
    if owners[seed] is none { blocks.push(gather(pieces, seed, blocks.size, edit owners)) }
  }

  Cover { blocks, pieces, owners }
}

// Returns the block that allows this address, if one does.
pub fn Cover.block_at(self, address: u32) -> Block? {
  after = @pieces.partition_point(piece => piece.start <= address)
  if after == 0 or not @pieces[after - 1].has(address) { return none }
  @blocks[@owners[after - 1] else panic("every piece goes into a block")]
}

fn cut_into_pieces(spans: [Span]) -> List<Piece> {
  var pieces = List<Piece>()
  for span in spans {
    var start = span.start
    while start < span.end {
      piece = first_piece(Span { start, end: span.end })
      pieces.push(piece)
      start = piece.end()
    }
  }

  pieces
}

// The largest piece that the span begins with.
fn first_piece(span: Span) -> Piece {
  start = u32(span.start)
  order: Order = min(start.trailing_zeros(), (span.end - span.start).bit_width() - 1)
  Piece { start, order }
}

// Makes the block around pieces[seed], and gives it every piece without an owner that it can
// include. Those are all next to the seed.
fn gather(pieces: [Piece], seed: Size, owner: Size, edit owners: [Size?]) -> Block {
  var block = Block.around(pieces[seed]), first = seed
  owners[seed] = owner
  while first > 0 and block.reaches(pieces[first - 1].start) { first -= 1 }
  for i in first..pieces.size {
    if not block.reaches(pieces[i].start) { break }
    if owners[i] is none and block.can_include(pieces[i]) {
      block = block.including(pieces[i])
      owners[i] = owner
    }
  }

  block
}
