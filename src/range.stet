// Addresses, and ranges of them.

import ./rights { AccessKind, Rights }

part specs/range

// Addresses have 32 bits.
pub const memory_size = 1 << 32

// The size of the smallest eighth. No slot can draw a line between two bytes of one granule.
pub const granule = 32

// The bytes from start up to end, which is left out, and what a task may do with them. A hot range
// asks for its blocks to be pinned, as far as there's room.
pub data Range { start: Int, end: Int, rights: Rights = :open, is_hot: Bool = false }

Range is Shown {
  fn text(self) -> Text { "{address_text(@start)}..{address_text(@end)}" }
}

pub fn Range.new(start: Int, end: Int, rights: Rights = :open, is_hot: Bool = false) -> Range {
  Range { start, end, rights, is_hot }
}

pub fn Range.has(self, address: Int) -> Bool { @start <= address < @end }

pub const all_memory = Range(0, memory_size)

pub fn Range.is_in_memory(self) -> Bool { 0 <= @start <= @end <= memory_size }

pub fn address_text(address: Int) -> Text {
  if address < 0 { "{address}" } else { "0x{address.hex(8)}" }
}
