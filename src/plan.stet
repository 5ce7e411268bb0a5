// Admits a task by working out its blocks, or refuses it.

import ./block { Block, in_blocks, in_blocks_as }
import ./cover { Cover, covers }
import ./limits { max_pinned, slot_count }
import ./pinning {
  allows_every_hot_byte, first_hot_byte_left_out, is_first_hot_byte_left_out, pins_stack_then_hot,
  wastes_no_slot, with_hot_blocks,
}
import ./range { all_memory }
import ./refusal { TooManyBlocks, Uncoverable, first_invalid_range }
import ./rights { Rights }
import ./span { Span, are_in_order, in_spans, to_spans }
import ./task { Task }

part specs/plan, proofs/plan

// The blocks of an admitted task. Those that are pinned are in the slots whenever it runs, and any
// other part of its cover is brought in by a fault.
pub type Plan {
  pub readonly pinned: List<Block>,
  pub readonly cover: Cover,
  pub readonly first_hot_byte_left_out: u32?,
  pub readonly task: ProofOnly<Task>,
} where pinned.size <= slot_count
  claim every address: Int { in_blocks(@cover.blocks, address) == @task.declares(address) }
  claim not @task.has_mixed_byte()
  claim @task.agrees_with(@cover.blocks) and @task.agrees_with(@pinned)
  claim every address in @task.stack.start..@task.stack.end { in_blocks(@pinned, address) }
  claim @pinned == @cover.blocks or not @task.is_urgent and @pinned.size <= 4
  claim if @task.fits_in(8) { @pinned == @cover.blocks }

  // A task that can fault has as many slots left for that as its stack and hot ranges could leave
  // it.
  claim @task.fits_in(8)
    or any count: Size { pins_stack_then_hot(@task, @pinned, count, @cover.blocks) }

  // A hot byte is only left to a fault if there's no room for another block.
  claim @pinned.size == 4 or allows_every_hot_byte(@pinned, @task.ranges)

  // Nor is it if its block could have the slot of a pinned one, with no byte lost.
  claim wastes_no_slot(@pinned, @cover.blocks, @task.ranges)

  claim if @first_hot_byte_left_out is some(byte) {
    is_first_hot_byte_left_out(byte, @pinned, @task.ranges)
  } else {
    allows_every_hot_byte(@pinned, @task.ranges)
  }

pub fn Plan.new(task: Task) -> Plan fails Uncoverable | TooManyBlocks {
  claim if succeeds { identical(result.task, task) }
  claim succeeds == task.is_admissible()
  claim if fails Uncoverable(reason) { task.is_uncoverable(reason) }
  claim if fails TooManyBlocks(reason) { task.has_too_many_blocks(reason) }

  spans = spans_of(task)
  cover = cover_task(task, spans)
  if cover.blocks.size <= slot_count {
    return Plan {
      pinned: cover.blocks,
      cover,
      first_hot_byte_left_out: none,
      task: proof_only(task),
    }
  }

  if task.is_urgent { fail TooManyBlocks.urgent_task(cover.blocks.size) }

  // The whole cover may spread the stack over more blocks than it needs.
  stack = cover_stack(task, spans)
  if stack.size > max_pinned { fail TooManyBlocks.stack(stack.size) }

  pinned = with_hot_blocks(stack, task, cover)
  left_out = first_hot_byte_left_out(task.ranges, pinned)
  Plan { pinned, cover, first_hot_byte_left_out: left_out, task: proof_only(task) }
}

// Merges the task's ranges, its stack included, or says why no blocks could cover them.
fn spans_of(task: Task) -> List<Span> fails Uncoverable {
  claim succeeds == task.is_coverable()
  claim if succeeds { are_in_order(result) and are_spans_of(result, task) }
  claim if fails Uncoverable(reason) { task.is_uncoverable(reason) }

  if first_invalid_range(task.stack, task.ranges) is some(range) { fail :invalid_range(range) }
  to_spans(task.ranges + [task.stack])
}

// No cover has fewer blocks, so counting this one's settles whether the task fits.
fn cover_task(task: Task, spans: [Span]) -> Cover {
  proved require are_in_order(spans), are_spans_of(spans, task)

  claim task.is_covered_by(result.blocks)
  claim every count: Int { task.fits_in(count) == (result.blocks.size <= count) }

  cover = Cover(spans)
  prove every blocks: List<Block> {
    task.is_covered_by(blocks) == covers(blocks, spans, all_memory)
  } by {
    covers_the_task(task, spans, blocks)
  }

  cover
}

// The fewest blocks that allow all of the stack. They may allow more of the task's bytes.
fn cover_stack(task: Task, spans: [Span]) -> List<Block> {
  proved require are_in_order(spans), are_spans_of(spans, task)

  claim task.has_stack_in(result)
  claim every count: Int { task.stack_fits_in(count) == (result.size <= count) }

  stack = Cover(spans, wanted: task.stack).blocks
  prove every blocks: List<Block> {
    task.has_stack_in(blocks) == covers(blocks, spans, task.stack)
  } by {
    covers_the_task(task, spans, blocks)
  }

  stack
}
