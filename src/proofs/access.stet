// Why it's enough to try one byte of each granule.

part of access

proof fn slots_split_no_granule(
  slots: [Block; slot_count],
  address: u32,
  other: Int,
  kind: AccessKind,
) {
  require 0 <= other < 1 << 32

  claim if other / 32 == address / 32 {
    slots_permit(slots, other, kind) == slots_permit(slots, address, kind)
  }

  prove every block in slots {
    if other / 32 == address / 32 { block.allows(other) == block.allows(address) }
  } by {
    blocks_split_no_granule([block], address, other)
    blocks_split_no_granule([block], u32(other), address)
  }
}
