// What a task switch writes, and when it's refused.

import /eightslots { CannotRun, Range, Rights, Switcher, Task, TaskId }
import /mpu { Mpu, SimulatedMpu }
import /simulation { Report, Simulation, Stop }
import ./helpers/samples { app_code, data_stack, islands, other_stack, small_stack }
import ./helpers/unit { reachable, running_alone, writes_in }

with Mpu = SimulatedMpu()

test "a switch takes away the last task's blocks, and keeps those that both have" {
  var switcher = Switcher()
  large = switcher.admit(Task { stack: small_stack, ranges: islands.numbered([0, 1, 2, 3]) })
  small = switcher.admit(Task { stack: other_stack, ranges: islands.numbered([2, 3]) })
  expect writes_in(() => switcher.switch_to(large)) == 5
  expect writes_in(() => switcher.switch_to(large)) == 0
  expect writes_in(() => switcher.switch_to(small)) == 3
  expect switcher.running == small
  expect reachable(islands) == [2, 3]
  expect Mpu.allows(other_stack.start) and not Mpu.allows(small_stack.end - 1)
}

test "a switch writes a block that differs only in its rights" {
  mailbox = Range(0x2001_0000, 0x2001_0400, :data)
  (rights, writes) = each((Rights.read_only, 2), (Rights.data, 1))
  var simulation = Simulation()
  first = simulation.admit(Task { stack: data_stack, ranges: [app_code, mailbox] })
  second = simulation.admit(Task {
    stack: Range(0x2000_8000, 0x2000_8400, :data),
    ranges: [app_code, Range { ..mailbox, rights }],
  })

  _ = simulation.run([:switch_to(first)])
  expect simulation.run([:switch_to(second), :read(0x2001_0000, 4)])
    == Report { switch_writes: writes, faults_by_task: [0, 0] }

  stop = Stop { task: second, address: 0x2001_0000, step: 0, kind: :write }
  expect simulation.run([:write(0x2001_0000, 4)]).stops == if rights == :data { [] } else { [stop] }
}

test "a task gets back the blocks that it had faulted in" {
  var switcher = running_alone(Task { stack: small_stack, ranges: islands.first(20) })
  expect switcher.handle_fault(islands.start_of(13)) == :retry
  switcher.switch_to(switcher.admit(Task { stack: other_stack }))
  expect reachable(islands).is_empty()
  switcher.switch_to(TaskId(0))
  expect reachable(islands) == [13]
}

test "a refused switch says whether its task is unknown or was stopped" {
  var switcher = Switcher()
  expect switcher.switch_to(TaskId(5)) fails CannotRun(reason)
    and "{reason}" == "no task 5 has been admitted"

  switcher.switch_to(switcher.admit(Task { stack: data_stack }))
  expect switcher.handle_fault(0) == :stopped(TaskId(0))
  expect switcher.switch_to(TaskId(0)) fails CannotRun(reason)
    and "{reason}" == "task 0 was stopped for a stray access"
}
