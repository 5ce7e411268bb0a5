// What a task declares, whether it's admitted, and which of its blocks are pinned.

import ./block { Block, in_blocks, in_blocks_as }
import ./cover { Cover, covers }
import ./limits { max_pinned, slot_count }
import ./pinning {
  allows_every_hot_byte, first_hot_byte_left_out, is_first_hot_byte_left_out, pins_stack_then_hot,
  wastes_no_slot, with_hot_blocks,
}
import ./range {
  Range, all_memory, in_ranges, is_first_mixed, mixes_data_and_code, ranges_permit, rights_in,
}
import ./refusal { TooManyBlocks, Uncoverable, first_invalid_range }
import ./rights { AccessKind, Rights }
import ./span { Span, in_spans, to_spans }

part proofs/marks

// A task may touch its stack and its other ranges. They can be in any order, and can overlap each
// other and those of other tasks. The stack has to be data or open.
pub data Task { stack: Range, ranges: List<Range> = [], is_urgent: Bool = false }

pub spec fn Task.declares(self, address: Int) -> Bool {
  @stack.start <= address < @stack.end or in_ranges(@ranges, address)
}

// A byte has every right that the stack or any other range gives it.
pub spec fn Task.permits(self, address: Int, kind: AccessKind) -> Bool {
  opaque

  ranges_permit(@ranges + [@stack], address, kind)
}

// All of a byte's rights together, or none if it's undeclared.
pub spec fn Task.rights_at(self, address: Int) -> Rights? {
  opaque

  claim (result is not none) == @declares(address)
  claim every kind: AccessKind {
    (result is some(rights) and rights.permits(kind)) == @permits(address, kind)
  }

  rights_in(@ranges + [@stack], address)
}

// The rule for admission. It's written with numbers of its own, and not the code's constants.
pub spec fn Task.is_admissible(self) -> Bool {
  @is_coverable() and (@fits_in(8) or not @is_urgent and @stack_fits_in(4))
}

spec fn Task.is_coverable(self) -> Bool {
  not @has_invalid_range()
    and not @has_mixed_byte()
    and not any edge in 1..1 << 32 { @has_ragged_edge(edge) }
}

// Whether this reason for refusing the task is true of it, and none that comes before it is.
pub spec fn Task.is_uncoverable(self, reason: Uncoverable) -> Bool {
  match reason {
    :invalid_range(range) =>
      range == @stack and is_invalid_stack(range) or @ranges.has(range) and is_invalid(range)
    :writable_and_executable(byte) =>
      not @has_invalid_range() and is_first_mixed(@ranges + [@stack], byte)
    :ragged_edge(edge) =>
      not @has_invalid_range() and not @has_mixed_byte() and @has_ragged_edge(edge)
  }
}

// The same, for a reason that gives a number of blocks.
pub spec fn Task.has_too_many_blocks(self, reason: TooManyBlocks) -> Bool {
  @is_coverable() and not @fits_in(8) and match reason {
    :urgent_task(count) => @is_urgent and count > 8 and @fits_in(count) and not @fits_in(count - 1)
    :stack(count) =>
      not @is_urgent and count > 4 and @stack_fits_in(count) and not @stack_fits_in(count - 1)
  }
}

spec fn is_invalid(range: Range) -> Bool { not 0 <= range.start <= range.end <= 1 << 32 }

spec fn is_invalid_stack(stack: Range) -> Bool {
  is_invalid(stack) or stack.rights is not (:data | :open)
}

spec fn Task.has_invalid_range(self) -> Bool {
  is_invalid_stack(@stack) or any range in @ranges { is_invalid(range) }
}

spec fn Task.has_mixed_byte(self) -> Bool {
  any address: Int { mixes_data_and_code(@ranges + [@stack], address) }
}

pub spec fn Task.has_ragged_edge(self, edge: Int) -> Bool {
  edge % 32 != 0 and @rights_at(edge - 1) != @rights_at(edge)
}

// Whether this many blocks, chosen in any way at all, can allow exactly the task's bytes, each with
// exactly its rights.
pub spec fn Task.fits_in(self, count: Int) -> Bool {
  opaque

  any blocks: List<Block> { blocks.size <= count and @is_covered_by(blocks) }
}

// Whether this many blocks can allow all of its stack, and no byte with other rights than its own.
pub spec fn Task.stack_fits_in(self, count: Int) -> Bool {
  opaque

  any blocks: List<Block> { blocks.size <= count and @has_stack_in(blocks) }
}

// Whether each of the blocks has exactly the rights of every byte that it allows.
pub spec fn Task.agrees_with(self, blocks: [Block]) -> Bool {
  every block in blocks {
    every address: Int {
      if block.allows(address) { @rights_at(address) == block.rights() }
    }
  }
}

internal spec fn Task.is_covered_by(self, blocks: [Block]) -> Bool {
  @agrees_with(blocks) and every address: Int {
    if @declares(address) { in_blocks(blocks, address) }
  }
}

internal spec fn Task.has_stack_in(self, blocks: [Block]) -> Bool {
  @agrees_with(blocks) and every address in @stack.start..@stack.end { in_blocks(blocks, address) }
}

// The blocks of an admitted task. Those that are pinned are in the slots whenever it runs, and any
// other part of its cover is brought in by a fault.
pub type Plan {
  pub readonly pinned: List<Block>,
  pub readonly cover: Cover,
  pub readonly first_hot_byte_left_out: u32?,
  pub readonly task: ProofOnly<Task>,
} where pinned.size <= slot_count
  claim every address: Int { in_blocks(@cover.blocks, address) == @task.declares(address) }
  claim not @task.has_mixed_byte()
  claim @task.agrees_with(@cover.blocks) and @task.agrees_with(@pinned)
  claim every address in @task.stack.start..@task.stack.end { in_blocks(@pinned, address) }
  claim @pinned == @cover.blocks or not @task.is_urgent and @pinned.size <= 4
  claim if @task.fits_in(8) { @pinned == @cover.blocks }

  // A task that can fault has as many slots left for that as its stack and hot ranges could leave
  // it.
  claim @task.fits_in(8)
    or any count: Size { pins_stack_then_hot(@task, @pinned, count, @cover.blocks) }

  // A hot byte is only left to a fault if there's no room for another block.
  claim @pinned.size == 4 or allows_every_hot_byte(@pinned, @task.ranges)

  // Nor is it if its block could have the slot of a pinned one, with no byte lost.
  claim wastes_no_slot(@pinned, @cover.blocks, @task.ranges)

  claim if @first_hot_byte_left_out is some(byte) {
    is_first_hot_byte_left_out(byte, @pinned, @task.ranges)
  } else {
    allows_every_hot_byte(@pinned, @task.ranges)
  }

pub fn Plan.new(task: Task) -> Plan fails Uncoverable | TooManyBlocks {
  claim if succeeds { identical(result.task, task) }
  claim succeeds == task.is_admissible()

  if first_invalid_range(task.stack, task.ranges) is some(range) {
    fail Uncoverable.invalid_range(range)
  }

  spans = to_spans(task.ranges + [task.stack])
  cover = Cover(spans)

  // This is why a cover of the spans can stand for one of the task.
  prove task.has_rights_of(spans)

  // These are the blocks that show how many the task fits in.
  prove task.is_covered_by(cover.blocks) by { covers_the_task(task, spans, cover.blocks) }

  prove every blocks: List<Block> {
    task.is_covered_by(blocks) == covers(blocks, spans, all_memory)
  } by {
    covers_the_task(task, spans, blocks)
  }

  // No cover has fewer blocks, so counting this one's settles whether the task fits.
  prove every count: Int { task.fits_in(count) == (cover.blocks.size <= count) }
  if cover.blocks.size <= slot_count {
    return Plan {
      pinned: cover.blocks,
      cover,
      first_hot_byte_left_out: none,
      task: proof_only(task),
    }
  }

  if task.is_urgent { fail TooManyBlocks.urgent_task(cover.blocks.size) }

  // The whole cover may spread the stack over more blocks than it needs.
  stack = Cover(spans, wanted: task.stack).blocks
  prove every blocks: List<Block> {
    task.has_stack_in(blocks) == covers(blocks, spans, task.stack)
  } by {
    // That holds for the stack alone, as it did for the whole task.
    covers_the_task(task, spans, blocks)
  }

  prove task.has_stack_in(stack)
  prove every count: Int { task.stack_fits_in(count) == (stack.size <= count) }
  if stack.size > max_pinned { fail TooManyBlocks.stack(stack.size) }

  pinned = with_hot_blocks(stack, task, cover)
  left_out = first_hot_byte_left_out(task.ranges, pinned)
  Plan { pinned, cover, first_hot_byte_left_out: left_out, task: proof_only(task) }
}

spec fn Task.has_rights_of(self, spans: [Span]) -> Bool {
  every address: Int {
    every rights: Rights {
      in_spans(spans, address, rights) == (@rights_at(address) == rights)
    }
  }
}

// A cover of the task's spans is a cover of the task, and the other way around.
proof fn covers_the_task(task: Task, spans: [Span], blocks: [Block]) {
  require task.has_rights_of(spans)

  claim task.is_covered_by(blocks) == covers(blocks, spans, all_memory)
  claim task.has_stack_in(blocks) == covers(blocks, spans, task.stack)

  prove every block in blocks {
    every address: Int {
      if block.allows(address) { in_blocks_as(blocks, address, block.rights()) }
    }
  }

  prove every address: Int {
    if task.rights_at(address) is some(rights) { in_spans(spans, address, rights) }
  }
}
