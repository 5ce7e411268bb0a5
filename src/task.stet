// What a task declares, whether it's admitted, and which of its blocks are pinned.

import ./block { Block, in_blocks, in_blocks_as }
import ./cover { Cover, covers }
import ./limits { max_pinned, slot_count }
import ./range {
  Range, all_memory, in_ranges, is_first_mixed, mixes_data_and_code, ranges_permit, rights_in,
}
import ./refusal { TooManyBlocks, Uncoverable, first_invalid_range }
import ./rights { AccessKind, Rights }
import ./span { Span, in_spans, to_spans }

part proofs/marks

// A task may touch its stack and its other ranges. They can be in any order, and can overlap each
// other and those of other tasks. The stack has to be data or open.
pub data Task { stack: Range, ranges: List<Range> = [], is_urgent: Bool = false }

pub spec fn Task.declares(self, address: Int) -> Bool {
  @stack.start <= address < @stack.end or in_ranges(@ranges, address)
}

// A byte has every right that the stack or any other range gives it.
pub spec fn Task.permits(self, address: Int, kind: AccessKind) -> Bool {
  opaque

  ranges_permit(@ranges + [@stack], address, kind)
}

// All of a byte's rights together, or none if it's undeclared.
pub spec fn Task.rights_at(self, address: Int) -> Rights? {
  opaque

  claim (result is not none) == @declares(address)
  claim every kind: AccessKind {
    (result is some(rights) and rights.permits(kind)) == @permits(address, kind)
  }

  rights_in(@ranges + [@stack], address)
}

// The rule for admission. It's written with numbers of its own, and not the code's constants.
pub spec fn Task.is_admissible(self) -> Bool {
  @is_coverable() and (@fits_in(8) or not @is_urgent and @stack_fits_in(4))
}

spec fn Task.is_coverable(self) -> Bool {
  not @has_invalid_range()
    and not @has_mixed_byte()
    and not any edge in 1..1 << 32 { @has_ragged_edge(edge) }
}

// Whether this reason for refusing the task is true of it, and none that comes before it is.
pub spec fn Task.is_uncoverable(self, reason: Uncoverable) -> Bool {
  match reason {
    :invalid_range(range) =>
      range == @stack and is_invalid_stack(range) or @ranges.has(range) and is_invalid(range)
    :writable_and_executable(byte) =>
      not @has_invalid_range() and is_first_mixed(@ranges + [@stack], byte)
    :ragged_edge(edge) =>
      not @has_invalid_range() and not @has_mixed_byte() and @has_ragged_edge(edge)
  }
}

// The same, for a reason that gives a number of blocks.
pub spec fn Task.has_too_many_blocks(self, reason: TooManyBlocks) -> Bool {
  @is_coverable() and not @fits_in(8) and match reason {
    :urgent_task(count) => @is_urgent and count > 8 and @fits_in(count) and not @fits_in(count - 1)
    :stack(count) =>
      not @is_urgent and count > 4 and @stack_fits_in(count) and not @stack_fits_in(count - 1)
  }
}

spec fn is_invalid(range: Range) -> Bool { not 0 <= range.start <= range.end <= 1 << 32 }

spec fn is_invalid_stack(stack: Range) -> Bool {
  is_invalid(stack) or stack.rights is not (:data | :open)
}

spec fn Task.has_invalid_range(self) -> Bool {
  is_invalid_stack(@stack) or any range in @ranges { is_invalid(range) }
}

spec fn Task.has_mixed_byte(self) -> Bool {
  any address: Int { mixes_data_and_code(@ranges + [@stack], address) }
}

pub spec fn Task.has_ragged_edge(self, edge: Int) -> Bool {
  edge % 32 != 0 and @rights_at(edge - 1) != @rights_at(edge)
}

// Whether this many blocks, chosen in any way at all, can allow exactly the task's bytes, each with
// exactly its rights.
pub spec fn Task.fits_in(self, count: Int) -> Bool {
  opaque

  any blocks: List<Block> { blocks.size <= count and @is_covered_by(blocks) }
}

// Whether this many blocks can allow all of its stack, and no byte with other rights than its own.
pub spec fn Task.stack_fits_in(self, count: Int) -> Bool {
  opaque

  any blocks: List<Block> { blocks.size <= count and @has_stack_in(blocks) }
}

// Whether each of the blocks has exactly the rights of every byte that it allows.
pub spec fn Task.agrees_with(self, blocks: [Block]) -> Bool {
  every block in blocks {
    every address: Int {
      if block.allows(address) { @rights_at(address) == block.rights() }
    }
  }
}

spec fn Task.is_covered_by(self, blocks: [Block]) -> Bool {
  @agrees_with(blocks) and every address: Int {
    if @declares(address) { in_blocks(blocks, address) }
  }
}

spec fn Task.has_stack_in(self, blocks: [Block]) -> Bool {
  @agrees_with(blocks) and every address in @stack.start..@stack.end { in_blocks(blocks, address) }
}

// Whether the first so many pinned blocks are the fewest for the stack, and no hot block could
// replace one. The rest have to be just those that faults would bring in for the hot bytes that are
// left out, in order.
spec fn Task.pins_stack_then_hot(self, pinned: [Block], count: Size, cover: [Block]) -> Bool {
  opaque

  count <= pinned.size
    and @has_stack_in(pinned[..count])
    and not @stack_fits_in(count - 1)
    and wastes_no_slot(pinned[..count], cover, @ranges)
    and every at in count..pinned.size {
      is_next_hot_block(pinned[at], pinned[..at], cover, @ranges)
    }
}

spec fn is_next_hot_block(block: Block, pinned: [Block], cover: [Block], ranges: [Range]) -> Bool {
  opaque

  cover.has(block) and any byte: Int {
    block.allows(byte) and is_first_hot_byte_left_out(byte, pinned, ranges)
  }
}

// Whether this is the first hot byte that the blocks leave out, by range and then by address.
spec fn is_first_hot_byte_left_out(byte: Int, blocks: [Block], ranges: [Range]) -> Bool {
  not in_blocks(blocks, byte) and any at, range in ranges {
    range.is_hot
      and range.start <= byte < range.end
      and allows_every_hot_byte(blocks, ranges[..at])
      and every lower in range.start..byte { in_blocks(blocks, lower) }
  }
}

spec fn allows_every_hot_byte(blocks: [Block], ranges: [Range]) -> Bool {
  every range in ranges {
    every byte in range.start..range.end {
      if range.is_hot { in_blocks(blocks, byte) }
    }
  }
}

spec fn wastes_no_slot(pinned: [Block], cover: [Block], ranges: [Range]) -> Bool {
  every block in cover {
    every held in pinned { not can_replace(block, held, pinned, ranges) }
  }
}

spec fn can_replace(block: Block, held: Block, pinned: [Block], ranges: [Range]) -> Bool {
  encloses(block, held) and adds_hot_byte(block, pinned, ranges)
}

// Whether the inner block allows some bytes, and the outer one allows all of them.
spec fn encloses(outer: Block, inner: Block) -> Bool {
  opaque

  (any byte: Int { inner.allows(byte) }) and every byte: Int {
    if inner.allows(byte) { outer.allows(byte) }
  }
}

// Whether the block allows a hot byte that none of the others does.
spec fn adds_hot_byte(block: Block, others: [Block], ranges: [Range]) -> Bool {
  opaque

  any range in ranges {
    range.is_hot
      and any byte in range.start..range.end { block.allows(byte) and not in_blocks(others, byte) }
  }
}

// The blocks of an admitted task. Those that are pinned are in the slots whenever it runs, and any
// other part of its cover is brought in by a fault.
pub type Plan {
  pub readonly pinned: List<Block>,
  pub readonly cover: Cover,
  pub readonly first_hot_byte_left_out: u32?,
  pub readonly task: ProofOnly<Task>,
} where pinned.size <= slot_count
  claim every address: Int { in_blocks(@cover.blocks, address) == @task.declares(address) }
  claim not @task.has_mixed_byte()
  claim @task.agrees_with(@cover.blocks) and @task.agrees_with(@pinned)
  claim every address in @task.stack.start..@task.stack.end { in_blocks(@pinned, address) }
  claim @pinned == @cover.blocks or not @task.is_urgent and @pinned.size <= 4
  claim if @task.fits_in(8) { @pinned == @cover.blocks }

  // A task that can fault has as many slots left for that as its stack and hot ranges could leave
  // it.
  claim @task.fits_in(8)
    or any count: Size { @task.pins_stack_then_hot(@pinned, count, @cover.blocks) }

  // A hot byte is only left to a fault if there's no room for another block.
  claim @pinned.size == 4 or allows_every_hot_byte(@pinned, @task.ranges)

  // Nor is it if its block could have the slot of a pinned one, with no byte lost.
  claim wastes_no_slot(@pinned, @cover.blocks, @task.ranges)

  claim if @first_hot_byte_left_out is some(byte) {
    is_first_hot_byte_left_out(byte, @pinned, @task.ranges)
  } else {
    allows_every_hot_byte(@pinned, @task.ranges)
  }

pub fn Plan.new(task: Task) -> Plan fails Uncoverable | TooManyBlocks {
  claim if succeeds { identical(result.task, task) }
  claim succeeds == task.is_admissible()

  if first_invalid_range(task.stack, task.ranges) is some(range) {
    fail Uncoverable.invalid_range(range)
  }

  spans = to_spans(task.ranges + [task.stack])
  cover = Cover(spans)

  // This is why a cover of the spans can stand for one of the task.
  prove task.has_rights_of(spans)

  // These are the blocks that show how many the task fits in.
  prove task.is_covered_by(cover.blocks) by { covers_the_task(task, spans, cover.blocks) }

  prove every blocks: List<Block> {
    task.is_covered_by(blocks) == covers(blocks, spans, all_memory)
  } by {
    covers_the_task(task, spans, blocks)
  }

  // No cover has fewer blocks, so counting this one's settles whether the task fits.
  prove every count: Int { task.fits_in(count) == (cover.blocks.size <= count) }
  if cover.blocks.size <= slot_count {
    return Plan {
      pinned: cover.blocks,
      cover,
      first_hot_byte_left_out: none,
      task: proof_only(task),
    }
  }

  if task.is_urgent { fail TooManyBlocks.urgent_task(cover.blocks.size) }

  // The whole cover may spread the stack over more blocks than it needs.
  var pinned = Cover(spans, wanted: task.stack).blocks
  prove every blocks: List<Block> {
    task.has_stack_in(blocks) == covers(blocks, spans, task.stack)
  } by {
    // That holds for the stack alone, as it did for the whole task.
    covers_the_task(task, spans, blocks)
  }

  prove task.has_stack_in(pinned)
  prove every count: Int { task.stack_fits_in(count) == (pinned.size <= count) }
  if pinned.size > max_pinned { fail TooManyBlocks.stack(pinned.size) }

  pinned = widen_for_hot_bytes(pinned, task.ranges, cover)
  prove task.has_stack_in(pinned)

  spec stack_blocks = pinned
  add_hot_blocks(edit pinned, task.ranges, cover)
  prove pinned[..stack_blocks.size] == stack_blocks
  proof hot_blocks_waste_no_slot(stack_blocks, pinned, cover, task.ranges)
  prove task.pins_stack_then_hot(pinned, stack_blocks.size, cover.blocks)
  first_hot_left_out = first_hot_byte_left_out(task.ranges, pinned).map(byte => u32(byte))
  Plan { pinned, cover, first_hot_byte_left_out: first_hot_left_out, task: proof_only(task) }
}

// Puts a hot block in the place of each of the stack's that it encloses, which takes no more room.
fn widen_for_hot_bytes(stack: [Block], ranges: [Range], cover: Cover) -> List<Block> {
  claim result.size == stack.size
  claim every at, block in result {
    block == stack[at] or cover.blocks.has(block) and can_replace(block, stack[at], stack, ranges)
  }

  claim every byte: Int {
    if in_blocks(stack, byte) { in_blocks(result, byte) }
  }

  claim wastes_no_slot(result, cover.blocks, ranges)

  widened = stack.map(block => replacement_for(block, stack, ranges, cover) else block)
  prove every byte: Int {
    if in_blocks(stack, byte) { in_blocks(widened, byte) }
  }

  prove every block in cover.blocks {
    every at, held in widened {
      if can_replace(block, held, widened, ranges) {
        can_replace(block, stack[at], stack, ranges) and block != held
      }
    }
  }

  widened
}

// No byte is in two of the cover's blocks, so only the one with this block's first byte can do.
fn replacement_for(block: Block, stack: [Block], ranges: [Range], cover: Cover) -> Block? {
  claim every other: Block {
    (result == other) == (cover.blocks.has(other) and can_replace(other, block, stack, ranges))
  }

  eighths = block.ranges()
  first = try eighths.first()
  wider = try cover.block_at(u32(first.start))

  // The cover often has the stack's own block, and then there's no need to search the ranges.
  if stack.has(wider) { return none }
  if eighths.any(eighth => first_byte_outside(eighth, [wider]) is not none) { return none }
  if brings_hot_byte(wider, stack, ranges) { wider } else { none }
}

fn brings_hot_byte(block: Block, others: [Block], ranges: [Range]) -> Bool {
  claim result == adds_hot_byte(block, others, ranges)

  eighths = block.ranges()
  for range in ranges {
    if not range.is_hot { continue }
    for eighth in eighths {
      both = Range(max(range.start, eighth.start), min(range.end, eighth.end))
      if first_byte_outside(both, others) is not none { return true }
    }
  }

  false
}

// Adds the blocks that faults on hot bytes would bring in, for as long as there's room.
fn add_hot_blocks(edit pinned: List<Block>, ranges: [Range], cover: Cover) {
  proved require pinned.size <= max_pinned
  proved require every byte: Int {
    if in_ranges(ranges, byte) { in_blocks(cover.blocks, byte) }
  }

  claim (old pinned).is_prefix_of(pinned)
  claim pinned.size == 4 or pinned.size < 4 and allows_every_hot_byte(pinned, ranges)
  claim every at in old pinned.size..pinned.size {
    cover.blocks.has(pinned[at])
      and is_next_hot_block(pinned[at], pinned[..at], cover.blocks, ranges)
  }

  while pinned.size < max_pinned and first_hot_byte_left_out(ranges, pinned) is some(byte) {
    decreases max_pinned - pinned.size

    pinned.push(cover.block_at(u32(byte)) else panic("a hot byte is a declared one"))
  }
}

// The lowest byte that no pinned block allows, in the first hot range that has one.
fn first_hot_byte_left_out(ranges: [Range], pinned: [Block]) -> Int? {
  claim if result is some(byte) {
    is_first_hot_byte_left_out(byte, pinned, ranges)
  } else {
    allows_every_hot_byte(pinned, ranges)
  }

  for at, range in ranges {
    invariant allows_every_hot_byte(pinned, ranges[..at])

    if range.is_hot and first_byte_outside(range, pinned) is some(byte) { return byte }
  }

  none
}

// This skips an eighth at a time, so the range's size makes no difference to how long it takes.
fn first_byte_outside(range: Range, blocks: [Block]) -> Int? {
  claim if result is some(byte) { range.has(byte) and not in_blocks(blocks, byte) }
  claim every lower in range.start..(result else range.end) { in_blocks(blocks, lower) }

  var byte = range.start
  while byte < range.end {
    decreases range.end - byte

    block = blocks.first_where(block => block.allows(byte)) else return byte
    byte = block.eighth_at(u32(byte)).end()
  }

  none
}

// No block of the cover encloses another, so pinning more of them wastes no slot.
proof fn hot_blocks_waste_no_slot(stack: [Block], pinned: [Block], cover: Cover, ranges: [Range]) {
  require stack.is_prefix_of(pinned), wastes_no_slot(stack, cover.blocks, ranges)
  require every at in stack.size..pinned.size { cover.blocks.has(pinned[at]) }

  claim wastes_no_slot(pinned, cover.blocks, ranges)

  prove every byte: Int {
    if in_blocks(stack, byte) { in_blocks(pinned, byte) }
  }

  prove every block in cover.blocks {
    if adds_hot_byte(block, pinned, ranges) {
      adds_hot_byte(block, stack, ranges) and not pinned.has(block)
    }
  }
}

spec fn Task.has_rights_of(self, spans: [Span]) -> Bool {
  every address: Int {
    every rights: Rights {
      in_spans(spans, address, rights) == (@rights_at(address) == rights)
    }
  }
}

// A cover of the task's spans is a cover of the task, and the other way around.
proof fn covers_the_task(task: Task, spans: [Span], blocks: [Block]) {
  require task.has_rights_of(spans)

  claim task.is_covered_by(blocks) == covers(blocks, spans, all_memory)
  claim task.has_stack_in(blocks) == covers(blocks, spans, task.stack)

  prove every block in blocks {
    every address: Int {
      if block.allows(address) { in_blocks_as(blocks, address, block.rights()) }
    }
  }

  prove every address: Int {
    if task.rights_at(address) is some(rights) { in_spans(spans, address, rights) }
  }
}
