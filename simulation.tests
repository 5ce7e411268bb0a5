import random
import ./eightslots { Range }
import ./src/plain { PlainBlock, PlainTask }
import ./src/samples { first_islands, island, islands, six_block_stack, small_stack }

fn touch(island_number: Int) -> Step { :access(island(island_number), 4) }

test "a run reports its slot writes, faults and stops" {
  var simulation = Simulation()
  urgent = simulation.admit(Task { stack: small_stack, ranges: islands([0, 30]), is_urgent: true })
  large = simulation.admit(Task { stack: Range(0, 1024), ranges: first_islands(9) })
  report = simulation.run([
    // It takes 1 write, and then 2 faults.
    :switch_to(large),
    touch(0),
    touch(1),
    touch(0),
    // Island 0 stays, so it takes 2 writes.
    :switch_to(urgent),
    touch(0),
    touch(30),
    :switch_to(large),
    touch(1),
    touch(30),
  ])

  stops: List<Stop> = [Stop { task: large, address: island(30), step: 9 }]
  expect report == Report { switch_writes: 5, fault_writes: 2, faults_by_task: [0, 3], stops }
  expect (report.slot_writes(), report.faults(), report.faults_of(urgent)) == (7, 3, 0)
}

test "a stopped task's later turns are skipped, and aren't blamed on another task" {
  var simulation = Simulation()
  good = simulation.admit(Task { stack: small_stack })
  bad = simulation.admit(Task { stack: Range(0, 1024) })
  expect simulation.run([:switch_to(bad), touch(0), touch(0)]).skipped_steps == 1
  report = simulation.run([:switch_to(good), :switch_to(bad), touch(0)])
  expect report == Report { switch_writes: 1, faults_by_task: [0, 0], skipped_steps: 2 }
}

test "an access that ends one byte past a range is a stray one" {
  var simulation = Simulation()
  task = simulation.admit(Task { stack: Range(0, 1024) })
  report = simulation.run([:switch_to(task), :access(1020, 4), :access(1021, 4)])
  expect report.stops == [Stop { task, address: 1024, step: 2 }]
}

test "an access wraps around at the top of memory" {
  var simulation = Simulation()
  task = simulation.admit(Task { stack: Range(0xffff_ff00, 1 << 32) })
  report = simulation.run([:switch_to(task), :access(0xffff_ffff, 1), :access(0xffff_ffff, 2)])
  expect report.stops == [Stop { task, address: 0, step: 2 }]
}

test "an access that straddles two blocks gets through, even if its first fault evicts one" {
  edge = island(10)
  var simulation = Simulation()
  ranges = first_islands(3) + [Range(edge - 32, edge + 32)]
  task = simulation.admit(Task { stack: six_block_stack, ranges })
  _ = simulation.run([:switch_to(task), :access(edge - 2, 2), touch(0)])
  expect simulation.run([:access(edge - 2, 4)]) == Report { fault_writes: 2, faults_by_task: [2] }
}

test "a trace that names an unknown task isn't run at all" {
  var simulation = Simulation()
  task = simulation.admit(Task { stack: small_stack })
  unknown = TaskId(each(-1, 1))
  expect simulation.run([:switch_to(task), :switch_to(unknown)]) fails CannotRun.unknown_task(
    unknown
  )
  expect simulation.run([touch(0)]) == Report { faults_by_task: [0], skipped_steps: 1 }
}

// Generated tasks share a small memory, so that their ranges often meet and overlap.
const world_granules = 1024

fn any_range(edit rng: random.Rng) -> Range {
  start = 1 + rng.below(world_granules - 66)
  Range(32 * start, 32 * (start + 1 + rng.below(1 << rng.below(7))))
}

// Admits four tasks, which have from 1 to about 20 blocks.
fn admit_any_tasks(edit simulation: Simulation, edit rng: random.Rng) -> List<Task> {
  common = List.filled_by(4, _ => any_range(edit rng))
  var tasks = List<Task>()
  while tasks.size < 4 {
    own = List.filled_by(rng.below(14), _ => any_range(edit rng))
    ranges = own + rng.sample(common, rng.below(4))
    task = Task { stack: any_range(edit rng), ranges, is_urgent: rng.chance(0.4) }
    _ = simulation.admit(task) catch TooManyBlocks.urgent_task(_) { continue }
    tasks.push(task)
  }

  tasks
}

// Nearly every access starts in a range of its task, and a few of them cross that range's edge.
fn any_trace(tasks: [Task], edit rng: random.Rng) -> List<Step> {
  var steps = List<Step>()
  for _ in 0..12 {
    number = rng.below(tasks.size)
    steps.push(:switch_to(TaskId(number)))
    ranges = tasks[number].ranges + [tasks[number].stack]
    for _ in 0..rng.below(25) {
      range = ranges[rng.below(ranges.size)]
      size = 1 + rng.below(32)
      address = match rng.below(150) {
        0 => range.start - 1
        1 => range.end - size + 1
        else => range.start + rng.below(range.end - range.start - size + 1)
      }

      steps.push(:access(u32(address), u8(size)))
    }
  }

  steps
}

fn is_declared(task: Task, address: Int) -> Bool {
  task.stack.start <= address < task.stack.end
    or task.ranges.any(range => range.start <= address < range.end)
}

test "after every step, the unit allows the stack and nothing undeclared" (seed: u64) {
  var rng = random.new(seed), simulation = Simulation()
  tasks = admit_any_tasks(edit simulation, edit rng)
  for step in any_trace(tasks, edit rng) {
    report = simulation.run([step])
    id = simulation.running else continue
    task = tasks[Int(id)]
    if task.is_urgent { expect report.faults() == 0 }
    if step is :access(_, _) and report.slot_writes() == 0 { continue }
    for address in 0..32 * world_granules by 32 {
      if simulation.unit.allows(address) {
        expect is_declared(task, address)
      } else {
        expect not task.stack.start <= address < task.stack.end
      }
    }
  }
}

fn plain_run(tasks: [Task], steps: [Step]) -> Report {
  var plain_tasks = tasks.map(task => PlainTask(task))
  var report = Report { faults_by_task: tasks.map(_ => 0) }
  var slots = List<PlainBlock>()
  var turn = TaskId(0)
  for number, step in steps {
    if step is :switch_to(id) { turn = id }
    if report.stops.any(stop => stop.task == turn) {
      report.skipped_steps += 1
      continue
    }

    match step {
      :switch_to(_) => {
        wanted = plain_tasks[Int(turn)].loaded()
        kept = wanted.count(block => slots.has(block))
        report.switch_writes += max(wanted.size, slots.size) - kept
      }
      :access(address, size) => {
        (stray, brought_in) = plain_tasks[Int(turn)].access(address, size)
        report.fault_writes += brought_in
        report.faults_by_task[Int(turn)] += brought_in + Int(stray is not none)
        if stray is some(byte) {
          report.stops.push(Stop { task: turn, address: u32(byte), step: number })
        }
      }
    }

    slots = plain_tasks[Int(turn)].loaded()
  }

  report
}

test "a run's report matches the plain version's" (seed: u64) {
  var rng = random.new(seed), simulation = Simulation()
  tasks = admit_any_tasks(edit simulation, edit rng)
  steps = any_trace(tasks, edit rng)
  expect simulation.run(steps) == plain_run(tasks, steps)
}
