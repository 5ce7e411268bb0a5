// Which tasks are admitted, and the reasons that are given for the others.

import /eightslots { Range, Rights, Switcher, Task, TaskId, TooManyBlocks, Uncoverable }
import /mpu { Mpu, SimulatedMpu }
import /simulation { Simulation }
import /src/plan { Plan }
import ./helpers/samples {
  devices, firmware, five_block_stack, four_block_stack, islands, other_stack, seven_block_stack,
  six_block_stack, small_stack,
}
import ./helpers/simulated { touch }
import ./helpers/unit { running_alone, with_writes, writes_in }

with Mpu = SimulatedMpu()

test "a task whose blocks all fit has them all pinned" {
  plan = Plan(Task { stack: small_stack, ranges: islands.first(7), is_urgent: each(false, true) })
  expect plan.pinned.size == 8 and plan.pinned == plan.cover.blocks
}

test "with a ninth block, an urgent task is refused, and another has only its stack pinned" {
  task = Task { stack: small_stack, ranges: islands.first(8) }
  expect Plan(Task { ..task, is_urgent: true }) fails TooManyBlocks.urgent_task(9)
  expect "{Plan(task).pinned}" == "[8192 bytes at 0x20000000, eighths 00000001]"
}

test "an urgent task fits if its stack can share a block with its data" {
  ranges = islands.first(7) + [Range(0x2000_0800, 0x2000_0c00)]
  expect Plan(Task { stack: small_stack, ranges, is_urgent: true }).pinned.size == 8
}

test "a refused task gets no id, and can't be switched to" {
  var switcher = Switcher()
  expect switcher.admit(Task { stack: Range(0, 33) }) fails Uncoverable.ragged_edge(33)
  expect switcher.admit(Task {
    stack: small_stack,
    ranges: islands.first(8),
    is_urgent: true,
  }) fails TooManyBlocks.urgent_task(9)

  expect switcher.switch_to(TaskId(each(0, -1))) fails :unknown_task(_)
  expect switcher.running is none
}

test "a task can be admitted while another runs" {
  var switcher = running_alone(Task { stack: small_stack })
  expect with_writes(() => switcher.admit(Task { stack: other_stack })) == (TaskId(1), 0)
  expect switcher.running == TaskId(0)
}

// Ranges that can't be covered.

test "a refusal names the range that's invalid, or the edge that's ragged" {
  var simulation = Simulation()
  backward = Range(0x3000_0400, 0x3000_0000)
  task = each(
    Task { stack: small_stack, ranges: [backward] },
    Task { stack: backward, ranges: [small_stack] },
  )
  expect simulation.admit(task) fails Uncoverable.invalid_range(backward)
  expect simulation.admit(Task {
    stack: small_stack,
    ranges: [Range(64, 100)],
  }) fails Uncoverable.ragged_edge(100)
}

test "a range that runs backward or leaves the address space is refused" {
  range = each(
    Range(64, 32),
    Range(-32, 32),
    Range(0, (1 << 32) + 32),
    Range(Int.min_value(), Int.max_value()),
  )

  expect Plan(Task { stack: Range(0, 128), ranges: [range] }) fails Uncoverable.invalid_range(range)
}

test "a refusal says where the trouble is" {
  expect "{Uncoverable.ragged_edge(0x2001)}"
    == "the edge at 0x00002001 isn't a multiple of 32 bytes"
  expect "{Uncoverable.invalid_range(Range(-1, 32))}"
    == "-1..0x00000020 isn't a range of 32-bit addresses"
}

test "of two invalid ranges, a stack with the wrong rights is named first, and any other last" {
  (stack, text) = each(
    (
      Range(0x2000_0000, 0x2000_0400, :code),
      "the stack 0x20000000..0x20000400 is code, and has to be data or open",
    ),
    (
      Range(0x2000_0400, 0x2000_0000, :data),
      "0x30000400..0x30000000 isn't a range of 32-bit addresses",
    ),
    (
      Range(0x2000_0400, 0x2000_0000, :code),
      "0x20000400..0x20000000 isn't a range of 32-bit addresses",
    ),
  )

  var switcher = Switcher()
  task = Task { stack, ranges: [Range(0x3000_0400, 0x3000_0000)] }
  expect switcher.admit(task) fails Uncoverable(reason) and "{reason}" == text
}

test "a byte in data and code is reported after an invalid range, and before a ragged edge" {
  ranges = [Range(1, 100, :data), Range(99, 128, :code)]
  expect Plan(Task { stack: small_stack, ranges }) fails Uncoverable.writable_and_executable(99)
  expect Plan(Task {
    stack: small_stack,
    ranges: ranges + [Range(512, 256)],
  }) fails Uncoverable.invalid_range(_)
}

test "a stack that isn't data or open is an invalid range" {
  stack = Range(0x1000, each(0x1000, 0x1400), each(Rights.code, Rights.read_only))
  ranges = [Range(0x1000, 0x1400, :data)]
  expect Plan(Task { stack, ranges }) fails Uncoverable.invalid_range(stack)
  expect "{Uncoverable.invalid_range(Range(0, 32, :read_only))}"
    == "the stack 0x00000000..0x00000020 is read-only, and has to be data or open"
}

test "a ragged stack is refused, unless other ranges complete its granules" {
  stack = Range(8, 248)
  expect Plan(Task { stack }) fails Uncoverable.ragged_edge(8)

  plan = Plan(Task { stack, ranges: islands.first(8) + [Range(0, 8), Range(248, 256)] })
  expect "{plan.pinned}" == "[2048 bytes at 0x00000000, eighths 00000001]"
}

// How many slots a stack takes.

test "a stack has to leave four slots, but only if the task can fault" {
  expect Plan(Task { stack: four_block_stack, ranges: islands.first(5) }).pinned.size == 4
  expect Plan(Task { stack: five_block_stack, ranges: islands.first(3) }).pinned.size == 8
  expect Plan(Task { stack: five_block_stack, ranges: islands.first(4) }) fails TooManyBlocks.stack(
    5
  )
  expect Plan(Task { stack: seven_block_stack, ranges: islands.first(1) }).pinned.size == 8
  expect Plan(Task {
    stack: seven_block_stack,
    ranges: islands.first(2),
  }) fails TooManyBlocks.stack(7)
}

// No block of such a stack is over 128 KiB, so these are all the ways that it can lie among them.
test "a stack of up to 16 KiB on multiples of 256 never needs more than four slots" {
  (rights, around) = each((Rights.open, Range(0, 0)), (Rights.data, Range(0, 1 << 30, :read_only)))
  for start in 0x2000_0000..0x2002_0000 by 256 {
    for size in 0..=16 * 1024 by 256 {
      task = Task { stack: Range(start, start + size, rights), ranges: islands.first(9) + [around] }
      expect Plan(task).pinned.size <= 4
    }
  }
}

test "a stack that's an aligned power of two takes one slot" {
  size = 1 << each(5..32)
  ranges = List.filled_by(9, n => Range(0x8000_0000 + n * 0x1000, 0x8000_0020 + n * 0x1000))
  expect Plan(Task { stack: Range(0x8000_0000 - size, 0x8000_0000), ranges }).pinned.size == 1
}

test "an awkward stack takes one slot, if it's inside a range that one block allows" {
  ranges = islands.first(8) + [Range(0x2000_0000, 0x2001_0000)]
  plan = Plan(Task { stack: seven_block_stack, ranges })
  expect "{plan.pinned}" == "[524288 bytes at 0x20000000, eighths 00000001]"
}

test "an empty stack pins nothing" {
  expect Plan(Task { stack: Range(7, 7), ranges: islands.first(9) }).pinned.is_empty()
}

test "an aligned data stack can need more than four slots, if parts of it are open" {
  ranges = islands.first(8) + [Range(0x2000_0020, 0x2000_0040), Range(0x2000_3000, 0x2000_3020)]
  task = Task { stack: Range(0x2000_0000, 0x2000_4000, :data), ranges }
  expect Plan(task) fails TooManyBlocks.stack(7)
}

test "a task that can fault is refused if its stack needs more than four slots" {
  var switcher = Switcher()
  expect switcher.admit(Task {
    stack: six_block_stack,
    ranges: firmware(),
  }) fails TooManyBlocks.stack(6)

  expect switcher.admit(Task {
    stack: five_block_stack,
    ranges: firmware(),
  }) fails TooManyBlocks.stack(5)

  expect "{TooManyBlocks.stack(5)}" == "the stack needs 5 slots, and faults leave it only 4"
}

test "a stack may need more than four slots if eight blocks cover its task" {
  var switcher = Switcher()
  task = Task { stack: six_block_stack, ranges: devices.first(2), is_urgent: each(false, true) }
  expect writes_in(() => switcher.switch_to(switcher.admit(task))) == 8

  larger = Task { stack: six_block_stack, ranges: devices.first(3) }
  expect switcher.admit(larger) fails TooManyBlocks.stack(6)
  expect switcher.admit(Task { ..larger, is_urgent: true }) fails TooManyBlocks.urgent_task(9)
}

test "a range beside a stack can bring it down to four slots" {
  var switcher = Switcher()
  ranges = firmware() + [Range(0x2000_0000, 0x2000_0020)]
  expect writes_in(() => switcher.switch_to(switcher.admit(Task {
    stack: six_block_stack,
    ranges,
  }))) == 4
}

test "a stack inside a wider range leaves the other slots for faults" {
  var simulation = Simulation()
  ranges = islands.first(8) + [Range(0x2000_0000, 0x2001_0000)]
  task = simulation.admit(Task { stack: six_block_stack, ranges })
  expect simulation.run([:switch_to(task)]).slot_writes() == 1
  expect simulation.run(List.filled_by(70, n => touch(n % 7))).faults() == 7
}
