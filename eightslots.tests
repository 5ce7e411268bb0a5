import ./mpu { Mpu, SimulatedMpu }
import ./src/samples { first_islands, island, islands, small_stack }

with Mpu = SimulatedMpu()

const other_stack = Range(0x2000_0400, 0x2000_0800)

fn Switcher.writes_to_switch(edit self, id: TaskId) -> Int {
  before = Mpu.writes
  @switch_to(id)
  Mpu.writes - before
}

test "a switch takes away the last task's blocks, and keeps those that both have" {
  var switcher = Switcher()
  large = switcher.admit(Task { stack: small_stack, ranges: islands([0, 1, 2, 3]) })
  small = switcher.admit(Task { stack: other_stack, ranges: islands([2, 3]) })
  expect switcher.writes_to_switch(large) == 5
  expect switcher.writes_to_switch(large) == 0
  expect switcher.writes_to_switch(small) == 3
  expect switcher.running == small
  expect [0, 1, 2, 3].filter(n => Mpu.allows(island(n))) == [2, 3]
  expect Mpu.allows(other_stack.start) and not Mpu.allows(small_stack.end - 1)
}

test "a refused task gets no id, and can't be switched to" {
  var switcher = Switcher()
  expect switcher.admit(Task { stack: Range(0, 33) }) fails Uncoverable.ragged_edge(33)
  expect switcher.admit(Task {
    stack: small_stack,
    ranges: first_islands(8),
    is_urgent: true,
  }) fails TooManyBlocks.urgent_task(9)

  expect switcher.switch_to(TaskId(each(0, -1))) fails :unknown_task(_)
  expect switcher.running is none
}
