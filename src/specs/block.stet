// What blocks and pieces say about each byte.

part of block

// All of the block's eighths, be they on or off.
internal spec fn Block.extent(self) -> Piece {
  claim result.start == @base() and result.order == @order() and result.rights == @rights()
  claim every address: Int {
    if @allows(address) { result.has(address) }
  }

  Piece { start: @base(), order: @order(), rights: @rights() }
}

pub spec fn in_blocks(blocks: [Block], address: Int) -> Bool {
  any block in blocks { block.allows(address) }
}

// Whether one of the blocks allows the byte, with just these rights.
pub spec fn in_blocks_as(blocks: [Block], address: Int, rights: Rights) -> Bool {
  any block in blocks { block.allows(address) and block.rights() == rights }
}

internal spec fn in_any_piece(pieces: [Piece], address: Int) -> Bool {
  any piece in pieces { piece.has(address) }
}
