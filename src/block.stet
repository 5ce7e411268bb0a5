// What one protection slot holds.

import ./range { Range, memory_size }
import ./rights { Rights }

part specs/block, proofs/block

// A power of two that's given by its exponent, from one granule to the whole address space.
pub type Order = Int where 5 <= it <= 32

// A run of bytes whose size is a power of two, and whose start is a multiple of that size. They
// all have the same rights.
pub data Piece { start: u32, order: Order, rights: Rights = :open }
  where start.trailing_zeros() >= order

pub fn Piece.end(self) -> Int { Int(@start) + (1 << @order) }

pub fn Piece.has(self, address: Int) -> Bool { @start <= address < @end() }

pub fn Piece.overlaps(self, range: Range) -> Bool {
  max(Int(@start), range.start) < min(@end(), range.end)
}

// Eight is 2 to this power, so a block's order is this much more than that of its eighths.
const order_of_eight = 3

// A block is at least eight granules, and at most the whole address space.
const min_block_order = 8
const max_block_order = 32

// A task switch mostly compares blocks, so each is packed into one word. From the lowest bit, that
// has 8 bits for the eighths, the base's top 24 bits, 2 bits for the rights, and then the order.
const eighths_mask = 0xff
const base_mask = 0xffff_ff00
const rights_shift = 32
const rights_mask = 0b11
const order_shift = 34

// An aligned block of 256 bytes to 4 GiB, whose eighths are each switched on or off. There's no
// need for smaller blocks, since one of 256 bytes can allow any of its granules. Its rights
// apply to every byte that it allows.
pub type Block { word: u64 } where min_block_order <= word >> order_shift <= max_block_order
  claim (@word & base_mask) % (1 << (@word >> order_shift)) == 0

// What an unused slot holds. It allows nothing.
pub fn Block.off() -> Block {
  claim every address: Int { not result.allows(address) }

  Block { word: min_block_order << order_shift }
}

// The block's first address, which is a multiple of its size.
pub fn Block.base(self) -> u32 { u32(@word & base_mask) }

// The block's size is 2 to this power.
pub fn Block.order(self) -> Order { Int(@word >> order_shift) }

internal fn Block.eighth_order(self) -> Order { @order() - order_of_eight }

pub fn Block.rights(self) -> Rights { Rights.all[Int((@word >> rights_shift) & rights_mask)] }

// Bit n is set if eighth n is switched on. Eighth 0 starts at the base.
pub fn Block.eighths(self) -> u8 { u8(@word & eighths_mask) }

pub fn Block.allows(self, address: Int) -> Bool {
  if address < 0 or address >= memory_size { return false }
  eighth = (address - Int(@base())) >> @eighth_order()
  0 <= eighth < 8 and is_on(@eighths(), eighth)
}

// The eighth through which the block allows this address.
internal fn Block.eighth_at(self, address: u32) -> Piece {
  require @allows(address)

  claim result.has(address) and result.order == @eighth_order() and result.rights == @rights()
  claim every other: Int {
    if result.has(other) { @allows(other) }
  }

  order = @eighth_order()
  eighth = Piece { start: (address >> order) << order, order, rights: @rights() }
  prove every other: Int {
    if eighth.has(other) {
      @base() <= other and (other - @base()) >> order == (address - @base()) >> order
    }
  } by {
    same_eighth(@base(), @order(), address, other)
  }

  eighth
}

// The eighths that are switched on, from the lowest.
internal fn Block.eighths_on(self) -> List<Piece> {
  claim every address: Int { in_any_piece(result, address) == @allows(address) }

  var eighths = List<Piece>()
  for n in 0..8 {
    invariant every address: Int {
      in_any_piece(eighths, address) == (@allows(address) and address < @eighth_start(n))
    }

    proof is_one_eighth(self, n)
    if is_on(@eighths(), n) {
      eighths.push(Piece {
        start: u32(@eighth_start(n)),
        order: @eighth_order(),
        rights: @rights(),
      })
    }
  }

  eighths
}

fn Block.eighth_start(self, n: Size) -> Int {
  require n <= 8

  Int(@base()) + (n << @eighth_order())
}

pub Block is Equal

pub Block is Shown {
  fn text(self) -> Text {
    if @eighths() == 0 { return "off" }
    rights = if @rights() == :open { "" } else { ", {@rights().label}" }
    "{1 << @order()} bytes at 0x{@base().hex(8)}, eighths {@eighths().to_radix(2, 8)}{rights}"
  }
}

// The order of the largest block whose eighths are no larger than this piece.
internal fn order_around(piece: Piece) -> Order {
  min(piece.order + order_of_eight, max_block_order)
}

// The largest block that can allow just this piece.
internal fn Block.around(piece: Piece) -> Block {
  claim every address: Int { result.allows(address) == piece.has(address) }
  claim result.order() == order_around(piece) and result.rights() == piece.rights

  order = order_around(piece)
  base = (u64(piece.start) >> order) << order
  word = (u64(order) << order_shift) | (u64(Int(piece.rights)) << rights_shift) | base
  Block { word }.including(piece)
}

// Whether the address is in one of the block's eighths, be it on or off.
internal fn Block.reaches(self, address: u32) -> Bool {
  @base() <= address < Int(@base()) + (1 << @order())
}

// Whether the piece is made of whole eighths of this block, and has its rights.
internal fn Block.can_include(self, piece: Piece) -> Bool {
  @reaches(piece.start) and @eighth_order() <= piece.order <= @order() and piece.rights == @rights()
}

// Switches on the piece's eighths.
internal fn Block.including(self, piece: Piece) -> Block {
  require @can_include(piece)

  claim every address: Int {
    result.allows(address) == (@allows(address) or piece.has(address))
  }

  claim result.base() == @base() and result.order() == @order() and result.rights() == @rights()

  added = @eighths_of(piece)
  block = Block { word: @word | added }
  prove block.base() == @base()
    and block.order() == @order()
    and block.rights() == @rights()
    and block.eighths() == @eighths() | added

  block
}

fn Block.eighths_of(self, piece: Piece) -> u8 {
  require @can_include(piece)

  claim every address: Int {
    piece.has(address)
      == (@base() <= address < memory_size
        and is_on(result, (address - @base()) >> @eighth_order()))
  }

  first = Int(piece.start - @base()) >> @eighth_order()
  count = 1 << (piece.order - @eighth_order())
  proof piece_is_aligned(piece)
  proof piece_is_whole_eighths(@base(), @order(), piece.start, piece.order)

  run_of_eighths(first, count)
}

fn run_of_eighths(first: Size, count: Size) -> u8 {
  require first + count <= 8

  claim every n in 0..8 { is_on(result, n) == (first <= n < first + count) }

  u8(((1 << count) - 1) << first)
}

fn is_on(eighths: u8, n: Size) -> Bool { n < 8 and (eighths >> n) & 1 == 1 }
