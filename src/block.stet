// What one protection slot holds.

import ./range { memory_size }

// A power of two that's given by its exponent, from one granule to the whole address space.
pub type Order = Int where 5 <= it <= 32

// A run of bytes whose size is a power of two, and whose start is a multiple of that size.
pub data Piece { start: u32, order: Order } where start.trailing_zeros() >= order

pub fn Piece.end(self) -> Int { Int(@start) + (1 << @order) }

pub fn Piece.has(self, address: Int) -> Bool { @start <= address < @end() }

// An aligned block of 256 bytes to 4 GiB, whose eighths are each switched on or off. There's no
// need for smaller blocks, since one of 256 bytes can allow any of its granules.
//
// A task switch mostly compares blocks, so each is packed into one word. From the lowest bit, that
// has 8 bits for the eighths, the base's top 24 bits, and then the order.
pub type Block { word: u64 } where 8 <= word >> 32 <= 32

// What an unused slot holds. It allows nothing.
pub fn Block.off() -> Block { Block { word: 8 << 32 } }

// The block's first address, which is a multiple of its size.
pub fn Block.base(self) -> u32 { u32(@word & 0xffff_ff00) }

// The block's size is 2 to this power.
pub fn Block.order(self) -> Order { Int(@word >> 32) }

// Bit n is set if eighth n is switched on. Eighth 0 starts at the base.
pub fn Block.eighths(self) -> u8 { u8(@word & 0xff) }

pub fn Block.allows(self, address: Int) -> Bool {
  if address < @base() or address >= memory_size { return false }
  eighth = (address - Int(@base())) >> (@order() - 3)
  eighth < 8 and (@eighths() >> eighth) & 1 == 1
}

pub Block is Equal

pub Block is Shown {
  fn text(self) -> Text {
    if @eighths() == 0 { return "off" }
    "{1 << @order()} bytes at 0x{@base().hex(8)}, eighths {@eighths().to_radix(2, 8)}"
  }
}

// The largest block that can allow just this piece.
internal fn Block.around(piece: Piece) -> Block {
  order = min(piece.order + 3, 32)
  base = (u64(piece.start) >> order) << order
  Block { word: (u64(order) << 32) | base }.including(piece)
}

// Whether the address is in one of the block's eighths, be it on or off.
internal fn Block.reaches(self, address: u32) -> Bool {
  @base() <= address and u64(address ^ @base()) >> @order() == 0
}

// Whether the piece is made of whole eighths of this block.
internal fn Block.can_include(self, piece: Piece) -> Bool {
  @reaches(piece.start) and @order() - 3 <= piece.order <= @order()
}

// Switches on the piece's eighths.
internal fn Block.including(self, piece: Piece) -> Block {
  require @can_include(piece)

  eighth_order = @order() - 3
  first = Int(piece.start - @base()) >> eighth_order
  count = 1 << (piece.order - eighth_order)
  Block { word: @word | (((u64(1) << count) - 1) << first) }
}
