// What a simulated run reports.

import random
import /eightslots { CannotRun, Range, Task, TaskId }
import /simulation { Report, Simulation, Stop }
import ./helpers/generated { admit_any_task, any_memory, any_trace }
import ./helpers/plain { PlainSimulation, PlainTask, edges_in }
import ./helpers/samples { app, data_stack, four_block_stack, islands, pages, small_stack }
import ./helpers/simulated { run_alone, stopped_at, touch }

test "a run reports its slot writes, faults and stops" {
  var simulation = Simulation()
  urgent = simulation.admit(Task {
    stack: small_stack,
    ranges: islands.numbered([0, 30]),
    is_urgent: true,
  })

  large = simulation.admit(Task { stack: Range(0, 1024), ranges: islands.first(9) })
  report = simulation.run([
    // It takes 1 write, and then 2 faults.
    :switch_to(large),
    touch(0),
    touch(1),
    touch(0),
    // Island 0 stays, so it takes 2 writes.
    :switch_to(urgent),
    touch(0),
    touch(30),
    :switch_to(large),
    touch(1),
    touch(30),
  ])

  stops: List<Stop> = [Stop { task: large, address: islands.start_of(30), step: 9 }]
  expect report == Report { switch_writes: 5, fault_writes: 2, faults_by_task: [0, 3], stops }
  expect (report.slot_writes(), report.faults(), report.faults_of(urgent)) == (7, 3, 0)
}

test "with no tasks, a run reports nothing but the steps that it skipped" {
  var simulation = Simulation()
  expect simulation.run([]) == Report { faults_by_task: [] }
  expect simulation.run([:read(0x2000_0000, 4)]) == Report { faults_by_task: [], skipped_steps: 1 }
}

test "a stopped task's later turns are skipped, and aren't blamed on another task" {
  var simulation = Simulation()
  good = simulation.admit(Task { stack: small_stack })
  bad = simulation.admit(Task { stack: Range(0, 1024) })
  expect simulation.run([:switch_to(bad), touch(0), touch(0)]).skipped_steps == 1
  report = simulation.run([:switch_to(good), :switch_to(bad), touch(0)])
  expect report == Report { switch_writes: 1, faults_by_task: [0, 0], skipped_steps: 2 }
}

test "an access that ends one byte past a range is a stray one" {
  var simulation = Simulation()
  task = simulation.admit(Task { stack: Range(0, 1024) })
  report = simulation.run([:switch_to(task), :access(1020, 4), :access(1021, 4)])
  expect report.stops == [Stop { task, address: 1024, step: 2 }]
}

test "an access wraps around at the top of memory" {
  var simulation = Simulation()
  task = simulation.admit(Task { stack: Range(0xffff_ff00, 1 << 32) })
  report = simulation.run([:switch_to(task), :access(0xffff_ffff, 1), :access(0xffff_ffff, 2)])
  expect report.stops == [Stop { task, address: 0, step: 2 }]
}

test "an access that wraps around gets through, if both ends of memory are declared" {
  var simulation = Simulation()
  ranges = islands.first(7) + [Range(0, 32), Range(0xffff_ffe0, 1 << 32)]
  task = simulation.admit(Task { stack: Range(0, 0), ranges })
  report = simulation.run([:switch_to(task), :access(0xffff_ffff, 32)])
  expect report == Report { fault_writes: 2, faults_by_task: [2] }
}

test "an access that straddles two blocks gets through, even if its first fault evicts one" {
  edge = islands.start_of(10)
  var simulation = Simulation()
  ranges = islands.first(3) + [Range(edge - 32, edge + 32)]
  task = simulation.admit(Task { stack: four_block_stack, ranges })
  _ = simulation.run([:switch_to(task), :access(edge - 2, 2), touch(0), touch(1), touch(2)])
  expect simulation.run([:access(edge - 2, 4)]) == Report { fault_writes: 2, faults_by_task: [2] }
}

test "a trace that names an unknown task isn't run at all" {
  var simulation = Simulation()
  task = simulation.admit(Task { stack: small_stack })
  unknown = TaskId(each(-1, 1))
  expect simulation.run([:switch_to(task), :switch_to(unknown)]) fails CannotRun.unknown_task(
    unknown
  )
  expect simulation.run([touch(0)]) == Report { faults_by_task: [0], skipped_steps: 1 }
}

test "a report gives no faults for a task that was admitted after its run, or is unknown" {
  var simulation = Simulation()
  task = Task { stack: data_stack, ranges: pages.first(12) }
  early = simulation.admit(task)
  report = simulation.run([:switch_to(early), :read(0x9000_0000, 4)])
  late = simulation.admit(task)
  expect report.faults_of(early) == 1
  expect report.faults_of(each(late, TaskId(7), TaskId(-1))) == 0
}

test "a stop gives the kind of access, and its first byte that lacks the right" {
  expect run_alone(app(), :write(0x0800_0100, 4)) == stopped_at(0x0800_0100, :write)
  expect run_alone(app(), :fetch(0x2000_0100, 4)) == stopped_at(0x2000_0100, :fetch)
  expect run_alone(app(), :fetch(0x0800_5ffe, 4)) == stopped_at(0x0800_6000, :fetch)
  expect run_alone(app(), :access(0x0800_7ffe, 4)) == stopped_at(0x0800_8000, :read)
}

test "a forbidden access brings in the block of its permitted bytes, and no other" {
  expect run_alone(app(6), :write(0x0800_0100, 4)) == stopped_at(0x0800_0100, :write)
  expect run_alone(app(6), :fetch(0x0800_5ffe, 4))
    == Report { ..stopped_at(0x0800_6000, :fetch), fault_writes: 1, faults_by_task: [2] }
}

// Tasks are admitted between runs, and a run may end in the middle of a turn.
test "each run's report matches the plain version's" (seed: u64) {
  var rng = random.new(seed), simulation = Simulation(), model = PlainSimulation {}
  memory = any_memory(has_rights: each(false, true), edit rng)
  var tasks = List<Task>()
  for turns in [1, 2, 3, 12] {
    task = admit_any_task(edit simulation, memory, edit rng)
    model.tasks.push(PlainTask(task))
    tasks.push(task)

    steps = any_trace(tasks, turns, edit rng)
    cut = rng.below(steps.size + 1)
    expect simulation.run(steps[..cut]) == model.run(steps[..cut])
    expect simulation.run(steps[cut..]) == model.run(steps[cut..])
  }

  for number, task in tasks {
    expect simulation.first_hot_byte_left_out(TaskId(number))
      == model.tasks[number].first_hot_byte_left_out(task)

    for edge in edges_in(task.ranges + [task.stack], Range(0, (1 << 32) + 1)) {
      for byte in [edge - 1, edge] {
        expect simulation.is_pinned(TaskId(number), byte) == model.tasks[number].is_pinned(byte)
      }
    }
  }
}
