// What one protection slot holds.

import ./range { Range, memory_size }
import ./rights { Rights }

// A power of two that's given by its exponent, from one granule to the whole address space.
pub type Order = Int where 5 <= it <= 32

// A run of bytes whose size is a power of two, and whose start is a multiple of that size. They
// all have the same rights.
pub data Piece { start: u32, order: Order, rights: Rights = :open }
  where start.trailing_zeros() >= order

pub fn Piece.end(self) -> Int { Int(@start) + (1 << @order) }

pub fn Piece.has(self, address: Int) -> Bool { @start <= address < @end() }

pub fn Piece.overlaps(self, range: Range) -> Bool {
  max(Int(@start), range.start) < min(@end(), range.end)
}

// Two pieces never overlap in part.
pub proof fn pieces_nest(inner: Piece, outer: Piece) {
  claim if inner.order <= outer.order and inner.start < outer.end() and outer.start < inner.end() {
    outer.start <= inner.start and inner.end() <= outer.end()
  }

  piece_is_aligned(inner)
  piece_is_aligned(outer)
}

// Eight is 2 to this power, so a block's order is this much more than that of its eighths.
const order_of_eight = 3

// A block is at least eight granules, and at most the whole address space.
const min_block_order = 8
const max_block_order = 32

// A task switch mostly compares blocks, so each is packed into one word. From the lowest bit, that
// has 8 bits for the eighths, the base's top 24 bits, 2 bits for the rights, and then the order.
const eighths_mask = 0xff
const base_mask = 0xffff_ff00
const rights_shift = 32
const rights_mask = 0b11
const order_shift = 34

// An aligned block of 256 bytes to 4 GiB, whose eighths are each switched on or off. There's no
// need for smaller blocks, since one of 256 bytes can allow any of its granules. Its rights
// apply to every byte that it allows.
pub type Block { word: u64 } where min_block_order <= word >> order_shift <= max_block_order
  claim (@word & base_mask) % (1 << (@word >> order_shift)) == 0

// What an unused slot holds. It allows nothing.
pub fn Block.off() -> Block {
  claim every address: Int { not result.allows(address) }

  Block { word: min_block_order << order_shift }
}

// The block's first address, which is a multiple of its size.
pub fn Block.base(self) -> u32 { u32(@word & base_mask) }

// The block's size is 2 to this power.
pub fn Block.order(self) -> Order { Int(@word >> order_shift) }

internal fn Block.eighth_order(self) -> Order { @order() - order_of_eight }

pub fn Block.rights(self) -> Rights { Rights.all[Int((@word >> rights_shift) & rights_mask)] }

// Bit n is set if eighth n is switched on. Eighth 0 starts at the base.
pub fn Block.eighths(self) -> u8 { u8(@word & eighths_mask) }

pub fn Block.allows(self, address: Int) -> Bool {
  if address < 0 or address >= memory_size { return false }
  eighth = (address - Int(@base())) >> @eighth_order()
  0 <= eighth < 8 and is_on(@eighths(), eighth)
}

// Every other claim is in terms of `allows`, so this ties it to how hardware reads a block.
pub proof fn allows_just_its_eighths(block: Block, address: Int) {
  spec size = 1 << block.order()
  claim block.base() % size == 0 and block.base() + size <= 1 << 32 by { cases block.order() }
  claim block.allows(address)
    == (block.base() <= address < block.base() + size
      and (block.eighths() >> ((address - block.base()) / (size / 8))) & 1 == 1)
}

pub proof fn blocks_split_no_granule(blocks: [Block], address: u32, other: Int) {
  claim if other >= 0 and other / 32 == address / 32 and in_blocks(blocks, address) {
    in_blocks(blocks, other)
  }

  if blocks.first_where(block => block.allows(address)) is some(block) {
    pieces_nest(Piece { start: (address >> 5) << 5, order: 5 }, block.eighth_at(address))
  }
}

// All of the block's eighths, be they on or off.
internal spec fn Block.extent(self) -> Piece {
  claim result.start == @base() and result.order == @order() and result.rights == @rights()
  claim every address: Int {
    if @allows(address) { result.has(address) }
  }

  Piece { start: @base(), order: @order(), rights: @rights() }
}

// The eighth through which the block allows this address.
internal fn Block.eighth_at(self, address: u32) -> Piece {
  require @allows(address)

  claim result.has(address) and result.order == @eighth_order() and result.rights == @rights()
  claim every other: Int {
    if result.has(other) { @allows(other) }
  }

  order = @eighth_order()
  eighth = Piece { start: (address >> order) << order, order, rights: @rights() }
  prove every other: Int {
    if eighth.has(other) {
      @base() <= other and (other - @base()) >> order == (address - @base()) >> order
    }
  } by {
    same_eighth(@base(), @order(), address, other)
  }

  eighth
}

// The eighths that are switched on, from the lowest.
internal fn Block.eighths_on(self) -> List<Piece> {
  claim every address: Int { in_any_piece(result, address) == @allows(address) }

  var eighths = List<Piece>()
  for n in 0..8 {
    invariant every address: Int {
      in_any_piece(eighths, address) == (@allows(address) and address < @eighth_start(n))
    }

    proof is_one_eighth(self, n)
    if is_on(@eighths(), n) {
      eighths.push(Piece {
        start: u32(@eighth_start(n)),
        order: @eighth_order(),
        rights: @rights(),
      })
    }
  }

  eighths
}

fn Block.eighth_start(self, n: Size) -> Int {
  require n <= 8

  Int(@base()) + (n << @eighth_order())
}

proof fn is_one_eighth(block: Block, n: Size) {
  require n < 8

  claim block.eighth_start(n) < block.eighth_start(n + 1) <= memory_size
  claim block.eighth_start(n + 1) == block.eighth_start(n) + (1 << block.eighth_order())
  claim u32(block.eighth_start(n)).trailing_zeros() >= block.eighth_order()
  claim every address in block.eighth_start(n)..block.eighth_start(n + 1) {
    block.allows(address) == is_on(block.eighths(), n)
  }
}

pub spec fn in_blocks(blocks: [Block], address: Int) -> Bool {
  any block in blocks { block.allows(address) }
}

// Whether one of the blocks allows the byte, with just these rights.
pub spec fn in_blocks_as(blocks: [Block], address: Int, rights: Rights) -> Bool {
  any block in blocks { block.allows(address) and block.rights() == rights }
}

internal spec fn in_any_piece(pieces: [Piece], address: Int) -> Bool {
  any piece in pieces { piece.has(address) }
}

pub Block is Equal

pub Block is Shown {
  fn text(self) -> Text {
    if @eighths() == 0 { return "off" }
    rights = if @rights() == :open { "" } else { ", {@rights().label}" }
    "{1 << @order()} bytes at 0x{@base().hex(8)}, eighths {@eighths().to_radix(2, 8)}{rights}"
  }
}

// The order of the largest block whose eighths are no larger than this piece.
internal fn order_around(piece: Piece) -> Order {
  min(piece.order + order_of_eight, max_block_order)
}

// The largest block that can allow just this piece.
internal fn Block.around(piece: Piece) -> Block {
  claim every address: Int { result.allows(address) == piece.has(address) }
  claim result.order() == order_around(piece) and result.rights() == piece.rights

  order = order_around(piece)
  base = (u64(piece.start) >> order) << order
  word = (u64(order) << order_shift) | (u64(Int(piece.rights)) << rights_shift) | base
  Block { word }.including(piece)
}

// Whether the address is in one of the block's eighths, be it on or off.
internal fn Block.reaches(self, address: u32) -> Bool {
  @base() <= address < Int(@base()) + (1 << @order())
}

// Whether the piece is made of whole eighths of this block, and has its rights.
internal fn Block.can_include(self, piece: Piece) -> Bool {
  @reaches(piece.start) and @eighth_order() <= piece.order <= @order() and piece.rights == @rights()
}

// Switches on the piece's eighths.
internal fn Block.including(self, piece: Piece) -> Block {
  require @can_include(piece)

  claim every address: Int {
    result.allows(address) == (@allows(address) or piece.has(address))
  }

  claim result.base() == @base() and result.order() == @order() and result.rights() == @rights()

  added = @eighths_of(piece)
  block = Block { word: @word | added }
  prove block.base() == @base()
    and block.order() == @order()
    and block.rights() == @rights()
    and block.eighths() == @eighths() | added

  block
}

fn Block.eighths_of(self, piece: Piece) -> u8 {
  require @can_include(piece)

  claim every address: Int {
    piece.has(address)
      == (@base() <= address < memory_size
        and is_on(result, (address - @base()) >> @eighth_order()))
  }

  first = Int(piece.start - @base()) >> @eighth_order()
  count = 1 << (piece.order - @eighth_order())
  proof piece_is_aligned(piece)
  proof piece_is_whole_eighths(@base(), @order(), piece.start, piece.order)

  run_of_eighths(first, count)
}

proof fn piece_is_aligned(piece: Piece) {
  claim piece.start % (1 << piece.order) == 0 and piece.end() <= memory_size
}

proof fn piece_is_whole_eighths(base: Int, order: Order, start: Int, piece_order: Order) {
  spec eighth_order = order - order_of_eight

  require order >= min_block_order, eighth_order <= piece_order <= order
  require 0 <= base <= start < base + (1 << order)
  require base % (1 << order) == 0, start % (1 << piece_order) == 0

  spec first = (start - base) >> eighth_order
  spec count = 1 << (piece_order - eighth_order)
  claim first + count <= 8
    and start == base + (first << eighth_order)
    and start + (1 << piece_order) == base + ((first + count) << eighth_order)
}

proof fn same_eighth(base: Int, order: Order, address: Int, other: Int) {
  spec eighth_order = order - order_of_eight

  require order >= min_block_order, 0 <= base <= address, base % (1 << order) == 0
  require 0 <= other - ((address >> eighth_order) << eighth_order) < 1 << eighth_order

  claim base <= other and (other - base) >> eighth_order == (address - base) >> eighth_order
}

fn run_of_eighths(first: Size, count: Size) -> u8 {
  require first + count <= 8

  claim every n in 0..8 { is_on(result, n) == (first <= n < first + count) }

  u8(((1 << count) - 1) << first)
}

fn is_on(eighths: u8, n: Size) -> Bool { n < 8 and (eighths >> n) & 1 == 1 }
