// Writing the slots again, after the unit has lost them.

import random
import /eightslots { CannotRun, Range, Switcher, Task, TaskId }
import /mpu { Block, Mpu, SimulatedMpu, slot_count }
import /simulation { Simulation, sleep_and_wake, slots_in }
import ./helpers/generated { any_workload }
import ./helpers/samples { block_of, data_stack, pages }
import ./helpers/unit { reachable, running_alone, writes_in }

with Mpu = SimulatedMpu()

fn fill_unit(block: Block) {
  for slot in 0..slot_count { Mpu.write(slot, block) }
}

test "writing the slots again puts the stack's block back in its slot, and disables the rest" {
  var switcher = running_alone(Task { stack: data_stack, is_urgent: true })
  slots = Mpu.slots
  fill_unit(block_of(0, 1 << 32, :open))
  expect writes_in(() => switcher.rewrite_slots()) == 8
  expect Mpu.slots == slots and slots.count(block => block.eighths() == 0) == 7
  expect switcher.running == TaskId(0)
  expect Mpu.permits(0x2000_0100, :write) and not Mpu.permits(0x2000_0400, :read)
  expect writes_in(() => switcher.switch_to(TaskId(0))) == 0
}

test "on a new switcher, writing the slots again disables all eight" {
  var switcher = Switcher()
  fill_unit(block_of(0, 1 << 32, :open))
  expect writes_in(() => switcher.rewrite_slots()) == 8
  expect Mpu.slots == [Block.off(); 8]
}

test "writing the slots again changes neither the next block to be evicted, nor a stop" {
  var switcher = running_alone(Task { stack: data_stack, ranges: pages.first(12) })
  for n in 0..7 {
    expect switcher.handle_fault(pages.start_of(n), :read) == :retry
  }

  fill_unit(Block.off())
  expect writes_in(() => switcher.rewrite_slots()) == 8
  expect Mpu.allows(data_stack.start) and reachable(pages) == [0, 1, 2, 3, 4, 5, 6]
  expect switcher.handle_fault(pages.start_of(7), :read) == :retry
  expect reachable(pages) == [1, 2, 3, 4, 5, 6, 7]

  expect switcher.handle_fault(0) == :stopped(TaskId(0))
  expect writes_in(() => switcher.rewrite_slots()) == 8
  expect switcher.running is none
  expect switcher.switch_to(TaskId(0)) fails CannotRun.stopped(TaskId(0))
}

test "a block that two tasks share keeps its slot through switches and a deep sleep" {
  var switcher = running_alone(Task { stack: data_stack, ranges: pages.first(12) })
  other =
    switcher.admit(Task { stack: Range(0x2000_8000, 0x2000_8400, :data), ranges: pages.first(1) })
  expect switcher.handle_fault(0x9000_0000, :read) == :retry
  slot = Mpu.slots.find_where(block => block.allows(0x9000_0000)) else panic("it was brought in")
  expect writes_in(() => switcher.switch_to(other)) == 1

  fill_unit(Block.off())
  expect writes_in(() => switcher.rewrite_slots()) == 8
  expect Mpu.slots[slot].allows(0x9000_0000)
  expect writes_in(() => switcher.switch_to(TaskId(0))) == 1
  expect Mpu.permits(0x9000_0000, :read)
}

test "whatever the unit loses between steps, every task fares as if it had lost nothing" (
  seed: u64,
) {
  var rng = random.new(seed), steady = Simulation(), sleepy = Simulation()
  (tasks, steps) = any_workload(edit steady, has_rights: each(false, true), edit rng)
  for task in tasks { _ = sleepy.admit(task) }

  // The unit wakes up either cleared, or as it was at some earlier step.
  var earlier: List<[Block; 8]> = [slots_in(steady)]
  for step in steps {
    if rng.chance(0.3) {
      sleep_and_wake(edit sleepy, earlier[rng.below(earlier.size)])
    }

    expect sleepy.run([step]) == steady.run([step])
    expect slots_in(sleepy) == slots_in(steady)
    earlier.push_unique(slots_in(steady))
  }
}
