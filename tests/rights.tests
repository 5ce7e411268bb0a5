// The rights that a task's ranges give its bytes, and its blocks.

import random
import /eightslots { Range, Rights, Switcher, Task, TooManyBlocks, Uncoverable }
import /mpu { Mpu, SimulatedMpu }
import /simulation { Report, Simulation, running_in, slots_in }
import /src/plan { Plan }
import ./helpers/generated { any_workload }
import ./helpers/plain { allowed_ranges, edges_in, is_all_in, kinds_at, kinds_of }
import ./helpers/samples { all_open, app, data_devices, data_stack, islands }
import ./helpers/simulated { run_alone, stopped_at }
import ./helpers/unit { writes_in }

with Mpu = SimulatedMpu()

test "ranges whose rights differ take a slot each" {
  (task, writes) = each((app(), 3), (all_open(app()), 2))
  var switcher = Switcher()
  expect writes_in(() => switcher.switch_to(switcher.admit(task))) == writes
}

test "an urgent task's limit counts blocks that each have one set of rights" {
  var switcher = Switcher()
  expect switcher.admit(Task { ..app(5), is_urgent: true }) succeeds

  larger = Task { ..app(6), is_urgent: true }
  expect switcher.admit(larger) fails TooManyBlocks.urgent_task(9)
  expect "{TooManyBlocks.urgent_task(9)}" == "an urgent task needs 9 slots, and there are only 8"
  expect switcher.admit(all_open(larger)) succeeds
}

test "a stack's blocks can only take in bytes that have its rights" {
  var switcher = Switcher()
  stack = Range(0x2000_0020, 0x2000_7fe0, :data)
  in_data = Task { stack, ranges: data_devices.first(8) + [Range(0x2000_0000, 0x2000_8000, :data)] }
  expect writes_in(() => switcher.switch_to(switcher.admit(in_data))) == 1

  ranges = data_devices.first(8) + [Range(0x2000_0000, 0x2000_8000, :read_only)]
  expect switcher.admit(Task { stack, ranges }) fails TooManyBlocks.stack(6)
  expect "{TooManyBlocks.stack(6)}" == "the stack needs 6 slots, and faults leave it only 4"
}

test "a stack's pinned blocks have the rights of their bytes" {
  ranges = islands.first(8) + [Range(0x1400, 0x1800), Range(0, 0x2000, :read_only)]
  expect Plan(Task { stack: Range(0x1000, 0x1800, :data), ranges }).pinned.map(block => "{block}")
    == [
      "8192 bytes at 0x00000000, eighths 00010000, data",
      "8192 bytes at 0x00000000, eighths 00100000",
    ]
}

test "data and code may only overlap where a range is open" {
  var switcher = Switcher()
  both = [Range(0x2001_0000, 0x2001_0800, :data), Range(0x2001_0400, 0x2001_0c00, :code)]
  mixed = Task { stack: data_stack, ranges: both }
  expect switcher.admit(mixed) fails Uncoverable.writable_and_executable(0x2001_0400)
  expect "{Uncoverable.writable_and_executable(0x2001_0400)}"
    == "the byte at 0x20010400 would be both writable and executable"

  half_open = Task { ..mixed, ranges: both + [Range(0x2001_0400, 0x2001_0600)] }
  expect switcher.admit(half_open) fails Uncoverable.writable_and_executable(0x2001_0600)

  open = Task { ..mixed, ranges: both + [Range(0x2001_0400, 0x2001_0800)] }
  expect writes_in(() => switcher.switch_to(switcher.admit(open))) == 4
}

test "code on a data stack is refused" {
  task = Task { stack: Range(0x1000, 0x1400, :data), ranges: [Range(0x13e0, 0x1800, :code)] }
  expect Plan(task) fails Uncoverable.writable_and_executable(0x13e0)
}

fn nested(outer: Rights, inner: Rights, inner_end: Int) -> Task {
  ranges = [Range(0x2001_0000, 0x2001_1000, outer), Range(0x2001_0400, inner_end, inner)]
  Task { stack: data_stack, ranges }
}

test "a range inside another adds rights, and takes none away" {
  got_through = Report { faults_by_task: [0] }
  task = nested(:read_only, :data, 0x2001_0600)
  expect run_alone(task, :write(0x2001_05fc, 4)) == got_through
  expect run_alone(task, :write(0x2001_05fe, 4)) == stopped_at(0x2001_0600, :write)

  var simulation = Simulation()
  ragged = nested(:read_only, :data, 0x2001_0610)
  expect simulation.admit(ragged) fails Uncoverable.ragged_edge(0x2001_0610)
  expect run_alone(nested(:data, :read_only, 0x2001_0610), :write(0x2001_0400, 4)) == got_through
}

test "accesses that a task's rights permit don't fault" {
  var simulation = Simulation()
  report = simulation.run([
    :switch_to(simulation.admit(app())),
    :fetch(0x0800_0100, 4),
    :read(0x0800_5ffe, 4),
    :write(0x2000_03fe, 4),
    :access(0x0800_5ffe, 4),
  ])

  expect report == Report { switch_writes: 3, faults_by_task: [0] }
}

test "after every step, the unit allows the stack, and each slot has its bytes' rights" (
  seed: u64,
) {
  var rng = random.new(seed), simulation = Simulation()
  (tasks, steps) = any_workload(edit simulation, has_rights: each(false, true), edit rng)
  for step in steps {
    report = simulation.run([step])
    id = running_in(simulation) else continue
    task = tasks[Int(id)]
    if task.is_urgent { expect report.faults() == 0 }
    if step is not :switch_to(_) and report.slot_writes() == 0 { continue }

    allowed = slots_in(simulation).flat_map(block => allowed_ranges(block))
    declared = task.ranges + [task.stack]
    expect allowed.all(range => is_all_in(declared, range))
    expect is_all_in(allowed, task.stack)
    for range in allowed {
      expect edges_in(declared, range)
        .all(byte => kinds_at(declared, byte) == kinds_of(range.rights))
    }
  }
}
