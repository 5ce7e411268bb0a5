// Why no pinned slot is wasted.

part of pinning

// No block of the cover encloses another, so pinning more of them wastes no slot.
proof fn hot_blocks_waste_no_slot(stack: [Block], pinned: [Block], cover: Cover, ranges: [Range]) {
  require stack.is_prefix_of(pinned), wastes_no_slot(stack, cover.blocks, ranges)
  require every at in stack.size..pinned.size { cover.blocks.has(pinned[at]) }

  claim wastes_no_slot(pinned, cover.blocks, ranges)

  prove every byte: Int {
    if in_blocks(stack, byte) { in_blocks(pinned, byte) }
  }

  prove every block in cover.blocks {
    if adds_hot_byte(block, pinned, ranges) {
      adds_hot_byte(block, stack, ranges) and not pinned.has(block)
    }
  }
}
