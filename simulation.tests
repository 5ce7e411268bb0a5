import ./eightslots { Range }
import ./src/samples { first_islands, island, islands, six_block_stack, small_stack }

fn touch(island_number: Int) -> Step { :access(island(island_number), 4) }

test "a run reports its slot writes, faults and stops" {
  var simulation = Simulation()
  urgent = simulation.admit(Task { stack: small_stack, ranges: islands([0, 30]), is_urgent: true })
  large = simulation.admit(Task { stack: Range(0, 1024), ranges: first_islands(9) })
  report = simulation.run([
    // It takes 1 write, and then 2 faults.
    :switch_to(large),
    touch(0),
    touch(1),
    touch(0),
    // Island 0 stays, so it takes 2 writes.
    :switch_to(urgent),
    touch(0),
    touch(30),
    :switch_to(large),
    touch(1),
    touch(30),
  ])

  stops: List<Stop> = [Stop { task: large, address: island(30), step: 9 }]
  expect report == Report { switch_writes: 5, fault_writes: 2, faults_by_task: [0, 3], stops }
  expect (report.slot_writes(), report.faults(), report.faults_of(urgent)) == (7, 3, 0)
}

test "a stopped task's later turns are skipped, and aren't blamed on another task" {
  var simulation = Simulation()
  good = simulation.admit(Task { stack: small_stack })
  bad = simulation.admit(Task { stack: Range(0, 1024) })
  expect simulation.run([:switch_to(bad), touch(0), touch(0)]).skipped_steps == 1
  report = simulation.run([:switch_to(good), :switch_to(bad), touch(0)])
  expect report == Report { switch_writes: 1, faults_by_task: [0, 0], skipped_steps: 2 }
}

test "an access that ends one byte past a range is a stray one" {
  var simulation = Simulation()
  task = simulation.admit(Task { stack: Range(0, 1024) })
  report = simulation.run([:switch_to(task), :access(1020, 4), :access(1021, 4)])
  expect report.stops == [Stop { task, address: 1024, step: 2 }]
}

test "an access wraps around at the top of memory" {
  var simulation = Simulation()
  task = simulation.admit(Task { stack: Range(0xffff_ff00, 1 << 32) })
  report = simulation.run([:switch_to(task), :access(0xffff_ffff, 1), :access(0xffff_ffff, 2)])
  expect report.stops == [Stop { task, address: 0, step: 2 }]
}

test "an access that straddles two blocks gets through, even if its first fault evicts one" {
  edge = island(10)
  var simulation = Simulation()
  ranges = first_islands(3) + [Range(edge - 32, edge + 32)]
  task = simulation.admit(Task { stack: six_block_stack, ranges })
  _ = simulation.run([:switch_to(task), :access(edge - 2, 2), touch(0)])
  expect simulation.run([:access(edge - 2, 4)]) == Report { fault_writes: 2, faults_by_task: [2] }
}

test "a trace that names an unknown task isn't run at all" {
  var simulation = Simulation()
  task = simulation.admit(Task { stack: small_stack })
  unknown = TaskId(each(-1, 1))
  expect simulation.run([:switch_to(task), :switch_to(unknown)]) fails CannotRun.unknown_task(
    unknown
  )
  expect simulation.run([touch(0)]) == Report { faults_by_task: [0], skipped_steps: 1 }
}
