// Which blocks have to be pinned, and which hot byte is the first that's left out.

part of pinning

// Whether the first so many pinned blocks are the fewest for the stack, and no hot block could
// replace one. The rest have to be just those that faults would bring in for the hot bytes that are
// left out, in order.
pub spec fn pins_stack_then_hot(task: Task, pinned: [Block], count: Size, cover: [Block]) -> Bool {
  opaque

  count <= pinned.size
    and task.has_stack_in(pinned[..count])
    and not task.stack_fits_in(count - 1)
    and wastes_no_slot(pinned[..count], cover, task.ranges)
    and every at in count..pinned.size {
      is_next_hot_block(pinned[at], pinned[..at], cover, task.ranges)
    }
}

spec fn is_next_hot_block(block: Block, pinned: [Block], cover: [Block], ranges: [Range]) -> Bool {
  opaque

  cover.has(block) and any byte: Int {
    block.allows(byte) and is_first_hot_byte_left_out(byte, pinned, ranges)
  }
}

// Whether this is the first hot byte that the blocks leave out, by range and then by address.
pub spec fn is_first_hot_byte_left_out(byte: Int, blocks: [Block], ranges: [Range]) -> Bool {
  not in_blocks(blocks, byte) and any at, range in ranges {
    range.is_hot
      and range.start <= byte < range.end
      and allows_every_hot_byte(blocks, ranges[..at])
      and every lower in range.start..byte { in_blocks(blocks, lower) }
  }
}

pub spec fn allows_every_hot_byte(blocks: [Block], ranges: [Range]) -> Bool {
  every range in ranges {
    every byte in range.start..range.end {
      if range.is_hot { in_blocks(blocks, byte) }
    }
  }
}

pub spec fn wastes_no_slot(pinned: [Block], cover: [Block], ranges: [Range]) -> Bool {
  every block in cover {
    every held in pinned { not can_replace(block, held, pinned, ranges) }
  }
}

spec fn can_replace(block: Block, held: Block, pinned: [Block], ranges: [Range]) -> Bool {
  encloses(block, held) and adds_hot_byte(block, pinned, ranges)
}

// Whether the inner block allows some bytes, and the outer one allows all of them.
spec fn encloses(outer: Block, inner: Block) -> Bool {
  opaque

  (any byte: Int { inner.allows(byte) }) and every byte: Int {
    if inner.allows(byte) { outer.allows(byte) }
  }
}

// Whether the block allows a hot byte that none of the others does.
spec fn adds_hot_byte(block: Block, others: [Block], ranges: [Range]) -> Bool {
  opaque

  any range in ranges {
    range.is_hot
      and any byte in range.start..range.end { block.allows(byte) and not in_blocks(others, byte) }
  }
}
