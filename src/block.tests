test "a piece is one eighth of the block around it" {
  block = Block.around(Piece { start: 0x2000_0c00, order: 10 })
  expect (block.base(), block.order(), block.eighths()) == (0x2000_0000, 13, 0b1000)
  expect "{block}" == "8192 bytes at 0x20000000, eighths 00001000"
}

test "a block allows a piece of any size, and not the bytes beside it" (
  address: u32,
  order: Order,
) {
  size = Int(2).pow(order)
  start = Int(address).round_down(size)
  block = Block.around(Piece { start: u32(start), order })
  expect block.allows(start) and block.allows(address) and block.allows(start + size - 1)
  expect not block.allows(start - 1) and not block.allows(start + size)
}

test "a larger piece switches on several eighths" {
  block = Block.around(Piece { start: 0x120, order: 5 })
  expect block.including(Piece { start: 0x180, order: 7 }).eighths() == 0b1111_0010
}

test "the eighths that are on are the ones through which a block allows its bytes" {
  block = Block.around(Piece { start: 0x120, order: 5, rights: :code })
    .including(Piece { start: 0x1c0, order: 6, rights: :code })
  expect block.eighths_on() == [0x13f, 0x1c0, 0x1e1].map(address => block.eighth_at(u32(address)))
  expect Block.off().eighths_on().is_empty()
}

test "a block can't include a piece that's outside it, or smaller than its eighths" {
  block = Block.around(Piece { start: 0x200, order: 6 })
  expect not block.can_include(Piece { start: each(0x1c0, 0x400), order: 6 })
  expect not block.can_include(Piece { start: 0x280, order: 5 })
}

test "an unused slot allows nothing" (address: Int) { expect not Block.off().allows(address) }

test "a block carries its piece's rights, and differs from one that has others" (
  rights: Rights,
  other: Rights,
) {
  piece = Piece { start: 0xffff_ffe0, order: 5, rights }
  block = Block.around(piece)
  expect (block.base(), block.order(), block.eighths()) == (0xffff_ff00, 8, 0x80)
  expect block.rights() == rights
  expect (block == Block.around(Piece { ..piece, rights: other })) == (rights == other)
  expect block.can_include(Piece { start: 0xffff_ff00, order: 5, rights: other })
    == (rights == other)
}

test "a block's text gives its rights, unless it's open" {
  block = Block.around(Piece { start: 0x100, order: 5, rights: :read_only })
  expect "{block}" == "256 bytes at 0x00000100, eighths 00000001, read-only"
}
