// Which blocks are pinned for a task that's too large to have them all in the slots.

import ./block { Block, in_blocks }
import ./cover { Cover }
import ./limits { max_pinned }
import ./range { Range, in_ranges }
import ./task { Task }

part specs/pinning, proofs/pinning

// Takes the fewest blocks for the task's stack, and returns those that are pinned. Hot blocks first
// take the places of any that they enclose, and then fill the room that's left.
pub fn with_hot_blocks(stack: [Block], task: Task, cover: Cover) -> List<Block> {
  proved require stack.size <= max_pinned
  proved require task.has_stack_in(stack) and not task.stack_fits_in(stack.size - 1)
  proved require task.is_covered_by(cover.blocks)

  claim task.has_stack_in(result)
  claim pins_stack_then_hot(task, result, stack.size, cover.blocks)
  claim result.size == 4 or result.size < 4 and allows_every_hot_byte(result, task.ranges)
  claim wastes_no_slot(result, cover.blocks, task.ranges)

  var pinned = widen_for_hot_bytes(stack, task.ranges, cover)
  prove task.has_stack_in(pinned)

  spec widened = pinned
  add_hot_blocks(edit pinned, task.ranges, cover)
  proof hot_blocks_waste_no_slot(widened, pinned, cover, task.ranges)
  pinned
}

// Puts a hot block in the place of each of the stack's that it encloses, which takes no more room.
fn widen_for_hot_bytes(stack: [Block], ranges: [Range], cover: Cover) -> List<Block> {
  claim result.size == stack.size
  claim every at, block in result {
    block == stack[at] or cover.blocks.has(block) and can_replace(block, stack[at], stack, ranges)
  }

  claim every byte: Int {
    if in_blocks(stack, byte) { in_blocks(result, byte) }
  }

  claim wastes_no_slot(result, cover.blocks, ranges)

  widened = stack.map(block => replacement_for(block, stack, ranges, cover) else block)
  prove every byte: Int {
    if in_blocks(stack, byte) { in_blocks(widened, byte) }
  }

  prove every block in cover.blocks {
    every at, held in widened {
      if can_replace(block, held, widened, ranges) {
        can_replace(block, stack[at], stack, ranges) and block != held
      }
    }
  }

  widened
}

// No byte is in two of the cover's blocks, so only the one with this block's first byte can do.
fn replacement_for(block: Block, stack: [Block], ranges: [Range], cover: Cover) -> Block? {
  claim every other: Block {
    (result == other) == (cover.blocks.has(other) and can_replace(other, block, stack, ranges))
  }

  eighths = block.eighths_on()
  first = try eighths.first()
  wider = try cover.block_at(first.start)

  // The cover often has the stack's own block, and then there's no need to search the ranges.
  if stack.has(wider) { return none }
  if eighths.any(eighth => first_byte_outside([wider], eighth.start, eighth.end()) is not none) {
    return none
  }

  if brings_hot_byte(wider, stack, ranges) { wider } else { none }
}

fn brings_hot_byte(block: Block, others: [Block], ranges: [Range]) -> Bool {
  claim result == adds_hot_byte(block, others, ranges)

  eighths = block.eighths_on()
  for range in ranges {
    if not range.is_hot { continue }
    for eighth in eighths {
      start = max(range.start, Int(eighth.start))
      if first_byte_outside(others, start, min(range.end, eighth.end())) is not none { return true }
    }
  }

  false
}

// Adds the blocks that faults on hot bytes would bring in, for as long as there's room.
fn add_hot_blocks(edit pinned: List<Block>, ranges: [Range], cover: Cover) {
  proved require pinned.size <= max_pinned
  proved require every byte: Int {
    if in_ranges(ranges, byte) { in_blocks(cover.blocks, byte) }
  }

  claim (old pinned).is_prefix_of(pinned)
  claim pinned.size == 4 or pinned.size < 4 and allows_every_hot_byte(pinned, ranges)
  claim every at in old pinned.size..pinned.size {
    cover.blocks.has(pinned[at])
      and is_next_hot_block(pinned[at], pinned[..at], cover.blocks, ranges)
  }

  while pinned.size < max_pinned and first_hot_byte_left_out(ranges, pinned) is some(byte) {
    decreases max_pinned - pinned.size

    pinned.push(cover.block_at(byte) else panic("a hot byte is a declared one"))
  }
}

// The lowest byte that no pinned block allows, in the first hot range that has one.
pub fn first_hot_byte_left_out(ranges: [Range], pinned: [Block]) -> u32? {
  claim if result is some(byte) {
    is_first_hot_byte_left_out(byte, pinned, ranges)
  } else {
    allows_every_hot_byte(pinned, ranges)
  }

  for range in ranges {
    if range.is_hot and first_byte_outside(pinned, range.start, range.end) is some(byte) {
      return u32(byte)
    }
  }

  none
}

// The lowest byte from start up to end that none of the blocks allows. This skips an eighth at a
// time, so the number of bytes makes no difference to how long it takes.
fn first_byte_outside(blocks: [Block], start: Int, end: Int) -> Int? {
  claim if result is some(byte) { start <= byte < end and not in_blocks(blocks, byte) }
  claim every lower in start..(result else end) { in_blocks(blocks, lower) }

  var byte = start
  while byte < end {
    decreases end - byte

    block = blocks.first_where(block => block.allows(byte)) else return byte
    byte = block.eighth_at(u32(byte)).end()
  }

  none
}
