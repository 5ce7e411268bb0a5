// An access of a few bytes, and how far some slots let it through.

import ./block { Block, blocks_split_no_granule }
import ./limits { slot_count }
import ./range { granule }
import ./rights { AccessKind }

part specs/access, proofs/access

// The bytes in one read, write or fetch. That's at most a granule, so it needs at most two blocks.
pub type AccessSize = u8 where 1 <= it <= granule

pub data Access { kind: AccessKind, address: u32, size: AccessSize }

// As on the real unit, the last slot that allows the byte decides.
pub fn slots_permit(slots: [Block; slot_count], address: Int, kind: AccessKind) -> Bool {
  slots.last_where(block => block.allows(address)) is some(block) and block.rights().permits(kind)
}

// A block allows all of a granule or none of it, so this tries one byte of each. Addresses wrap
// around at the top of memory, as a processor's do.
pub fn first_refused(slots: [Block; slot_count], access: Access) -> u32? {
  claim if result is some(byte) {
    (byte == access.address or byte == next_granule(access.address))
      and not slots_permit(slots, byte, access.kind)
      and distance(access.address, byte) < access.size
      and lets_through(slots, access, distance(access.address, byte))
  } else {
    lets_through(slots, access, access.size)
  }

  Access { kind, address, size } = access
  if not slots_permit(slots, address, kind) { return address }
  left_in_granule = granule - address % granule
  next = address +% left_in_granule
  prove every offset in 0..32 {
    if offset < left_in_granule or slots_permit(slots, next, kind) {
      slots_permit(slots, byte_at(address, offset), kind)
    }
  } by {
    slots_split_no_granule(
      slots,
      if offset < left_in_granule { address } else { next },
      byte_at(address, offset),
      kind,
    )
  }

  if size > left_in_granule and not slots_permit(slots, next, kind) { next } else { none }
}
