import random
import ./eightslots { Range, Rights }
import ./mpu { Block }
import ./tests/helpers/generated {
  admit_any_task, any_crowded_task, any_memory, any_task, any_trace, any_workload,
}
import ./tests/helpers/plain {
  PlainSimulation, PlainTask, access_of, allowed_ranges, bytes_of, edges_in, first_stray, is_all_in,
  kinds_at, kinds_of,
}
import ./tests/helpers/samples {
  app, app_code, data_stack, four_block_stack, hot, hot_pages, islands, long_code, near_data, pages,
  screen, six_block_stack, small_stack, with_hot,
}

fn touch(island_number: Int) -> Step { :access(islands.start_of(island_number), 4) }

test "a run reports its slot writes, faults and stops" {
  var simulation = Simulation()
  urgent = simulation.admit(Task {
    stack: small_stack,
    ranges: islands.numbered([0, 30]),
    is_urgent: true,
  })

  large = simulation.admit(Task { stack: Range(0, 1024), ranges: islands.first(9) })
  report = simulation.run([
    // It takes 1 write, and then 2 faults.
    :switch_to(large),
    touch(0),
    touch(1),
    touch(0),
    // Island 0 stays, so it takes 2 writes.
    :switch_to(urgent),
    touch(0),
    touch(30),
    :switch_to(large),
    touch(1),
    touch(30),
  ])

  stops: List<Stop> = [Stop { task: large, address: islands.start_of(30), step: 9 }]
  expect report == Report { switch_writes: 5, fault_writes: 2, faults_by_task: [0, 3], stops }
  expect (report.slot_writes(), report.faults(), report.faults_of(urgent)) == (7, 3, 0)
}

test "with no tasks, a run reports nothing but the steps that it skipped" {
  var simulation = Simulation()
  expect simulation.run([]) == Report { faults_by_task: [] }
  expect simulation.run([:read(0x2000_0000, 4)]) == Report { faults_by_task: [], skipped_steps: 1 }
}

test "a stopped task's later turns are skipped, and aren't blamed on another task" {
  var simulation = Simulation()
  good = simulation.admit(Task { stack: small_stack })
  bad = simulation.admit(Task { stack: Range(0, 1024) })
  expect simulation.run([:switch_to(bad), touch(0), touch(0)]).skipped_steps == 1
  report = simulation.run([:switch_to(good), :switch_to(bad), touch(0)])
  expect report == Report { switch_writes: 1, faults_by_task: [0, 0], skipped_steps: 2 }
}

test "an access that ends one byte past a range is a stray one" {
  var simulation = Simulation()
  task = simulation.admit(Task { stack: Range(0, 1024) })
  report = simulation.run([:switch_to(task), :access(1020, 4), :access(1021, 4)])
  expect report.stops == [Stop { task, address: 1024, step: 2 }]
}

test "an access wraps around at the top of memory" {
  var simulation = Simulation()
  task = simulation.admit(Task { stack: Range(0xffff_ff00, 1 << 32) })
  report = simulation.run([:switch_to(task), :access(0xffff_ffff, 1), :access(0xffff_ffff, 2)])
  expect report.stops == [Stop { task, address: 0, step: 2 }]
}

test "an access that wraps around gets through, if both ends of memory are declared" {
  var simulation = Simulation()
  ranges = islands.first(7) + [Range(0, 32), Range(0xffff_ffe0, 1 << 32)]
  task = simulation.admit(Task { stack: Range(0, 0), ranges })
  report = simulation.run([:switch_to(task), :access(0xffff_ffff, 32)])
  expect report == Report { fault_writes: 2, faults_by_task: [2] }
}

test "an access that straddles two blocks gets through, even if its first fault evicts one" {
  edge = islands.start_of(10)
  var simulation = Simulation()
  ranges = islands.first(3) + [Range(edge - 32, edge + 32)]
  task = simulation.admit(Task { stack: four_block_stack, ranges })
  _ = simulation.run([:switch_to(task), :access(edge - 2, 2), touch(0), touch(1), touch(2)])
  expect simulation.run([:access(edge - 2, 4)]) == Report { fault_writes: 2, faults_by_task: [2] }
}

test "a stack inside a wider range leaves the other slots for faults" {
  var simulation = Simulation()
  ranges = islands.first(8) + [Range(0x2000_0000, 0x2001_0000)]
  task = simulation.admit(Task { stack: six_block_stack, ranges })
  expect simulation.run([:switch_to(task)]).slot_writes() == 1
  expect simulation.run(List.filled_by(70, n => touch(n % 7))).faults() == 7
}

test "a trace that names an unknown task isn't run at all" {
  var simulation = Simulation()
  task = simulation.admit(Task { stack: small_stack })
  unknown = TaskId(each(-1, 1))
  expect simulation.run([:switch_to(task), :switch_to(unknown)]) fails CannotRun.unknown_task(
    unknown
  )
  expect simulation.run([touch(0)]) == Report { faults_by_task: [0], skipped_steps: 1 }
}

test "a report gives no faults for a task that was admitted after its run, or is unknown" {
  var simulation = Simulation()
  task = Task { stack: data_stack, ranges: pages.first(12) }
  early = simulation.admit(task)
  report = simulation.run([:switch_to(early), :read(0x9000_0000, 4)])
  late = simulation.admit(task)
  expect report.faults_of(early) == 1
  expect report.faults_of(each(late, TaskId(7), TaskId(-1))) == 0
}

test "a refusal names the range that's invalid, or the edge that's ragged" {
  var simulation = Simulation()
  backward = Range(0x3000_0400, 0x3000_0000)
  task = each(
    Task { stack: small_stack, ranges: [backward] },
    Task { stack: backward, ranges: [small_stack] },
  )
  expect simulation.admit(task) fails Uncoverable.invalid_range(backward)
  expect simulation.admit(Task {
    stack: small_stack,
    ranges: [Range(64, 100)],
  }) fails Uncoverable.ragged_edge(100)
}

// Runs one step of a task's, in a simulation of its own.
fn run_alone(task: Task, step: Step) -> Report {
  var simulation = Simulation()
  _ = simulation.run([:switch_to(simulation.admit(task))])
  simulation.run([step])
}

fn stopped_at(address: u32, kind: AccessKind) -> Report {
  Report { faults_by_task: [1], stops: [Stop { task: TaskId(0), address, step: 0, kind }] }
}

test "accesses that a task's rights permit don't fault" {
  var simulation = Simulation()
  report = simulation.run([
    :switch_to(simulation.admit(app())),
    :fetch(0x0800_0100, 4),
    :read(0x0800_5ffe, 4),
    :write(0x2000_03fe, 4),
    :access(0x0800_5ffe, 4),
  ])

  expect report == Report { switch_writes: 3, faults_by_task: [0] }
}

test "a stop gives the kind of access, and its first byte that lacks the right" {
  expect run_alone(app(), :write(0x0800_0100, 4)) == stopped_at(0x0800_0100, :write)
  expect run_alone(app(), :fetch(0x2000_0100, 4)) == stopped_at(0x2000_0100, :fetch)
  expect run_alone(app(), :fetch(0x0800_5ffe, 4)) == stopped_at(0x0800_6000, :fetch)
  expect run_alone(app(), :access(0x0800_7ffe, 4)) == stopped_at(0x0800_8000, :read)
}

test "a forbidden access brings in the block of its permitted bytes, and no other" {
  expect run_alone(app(6), :write(0x0800_0100, 4)) == stopped_at(0x0800_0100, :write)
  expect run_alone(app(6), :fetch(0x0800_5ffe, 4))
    == Report { ..stopped_at(0x0800_6000, :fetch), fault_writes: 1, faults_by_task: [2] }
}

test "a switch writes a block that differs only in its rights" {
  mailbox = Range(0x2001_0000, 0x2001_0400, :data)
  (rights, writes) = each((Rights.read_only, 2), (Rights.data, 1))
  var simulation = Simulation()
  first = simulation.admit(Task { stack: data_stack, ranges: [app_code, mailbox] })
  second = simulation.admit(Task {
    stack: Range(0x2000_8000, 0x2000_8400, :data),
    ranges: [app_code, Range { ..mailbox, rights }],
  })

  _ = simulation.run([:switch_to(first)])
  expect simulation.run([:switch_to(second), :read(0x2001_0000, 4)])
    == Report { switch_writes: writes, faults_by_task: [0, 0] }

  stop = Stop { task: second, address: 0x2001_0000, step: 0, kind: :write }
  expect simulation.run([:write(0x2001_0000, 4)]).stops == if rights == :data { [] } else { [stop] }
}

fn nested(outer: Rights, inner: Rights, inner_end: Int) -> Task {
  ranges = [Range(0x2001_0000, 0x2001_1000, outer), Range(0x2001_0400, inner_end, inner)]
  Task { stack: data_stack, ranges }
}

test "a range inside another adds rights, and takes none away" {
  got_through = Report { faults_by_task: [0] }
  task = nested(:read_only, :data, 0x2001_0600)
  expect run_alone(task, :write(0x2001_05fc, 4)) == got_through
  expect run_alone(task, :write(0x2001_05fe, 4)) == stopped_at(0x2001_0600, :write)

  var simulation = Simulation()
  ragged = nested(:read_only, :data, 0x2001_0610)
  expect simulation.admit(ragged) fails Uncoverable.ragged_edge(0x2001_0610)
  expect run_alone(nested(:data, :read_only, 0x2001_0610), :write(0x2001_0400, 4)) == got_through
}

test "a simulation says what's pinned, and nothing is for an unknown task" {
  var simulation = Simulation()
  expect not simulation.is_pinned(TaskId(0), data_stack.start)
  small = simulation.admit(screen(6))
  large = simulation.admit(screen())
  expect simulation.is_pinned(small, pages.start_of(5)) and simulation.is_pinned(large, 0x2000_03ff)
  expect not simulation.is_pinned(large, pages.start_of(5))
  expect not simulation.is_pinned(TaskId(each(-1, 2)), data_stack.start)
}

fn hundred_rounds() -> List<Step> {
  var steps = List<Step>()
  for _ in 0..100 {
    for n in 0..12 {
      steps.extend([:fetch(0x0800_0100, 4), :read(pages.start_of(n), 4)])
    }
  }

  steps
}

fn first_switch_writes(task: Task) -> Int {
  var simulation = Simulation()
  simulation.run([:switch_to(simulation.admit(task))]).slot_writes()
}

test "hot ranges are loaded at the first switch, and take no faults" {
  (hot_count, switch_writes, faults) = each((0, 1, 1372), (1, 2, 1200), (3, 4, 1000))
  var simulation = Simulation()
  task = simulation.admit(with_hot(hot_count, screen()))
  expect simulation.run([:switch_to(task)] + hundred_rounds())
    == Report { switch_writes, fault_writes: faults, faults_by_task: [faults] }
}

test "the stack and the hot ranges are pinned, before a run and after it" {
  var simulation = Simulation()
  task = simulation.admit(with_hot(3, screen()))
  if each(false, true) { _ = simulation.run([:switch_to(task)] + hundred_rounds()) }
  for address in [0x2000_0000, 0x0800_5fff, 0x9001_03ff] {
    expect simulation.is_pinned(task, address) and not simulation.is_pinned(TaskId(1), address)
  }

  for address in [0x0800_6000, 0x900b_0000] { expect not simulation.is_pinned(task, address) }
}

test "a few hot bytes pin their whole block, and pinned ones add nothing" {
  handler = Range(0x0800_0100, 0x0800_0110, :code, is_hot: true)
  in_stack = Range(0x2000_0100, 0x2000_0200, :data, is_hot: true)
  task = Task { ..screen(), ranges: screen().ranges + [handler, handler, in_stack] }
  expect first_switch_writes(task) == 2
  expect run_alone(task, :fetch(0x0800_5ffc, 4)) == Report { faults_by_task: [0] }
}

test "a hot range of two blocks has both pinned" {
  var task = with_hot(1, screen())
  task.ranges[0].end = 0x0800_6020
  expect first_switch_writes(task) == 3
  expect run_alone(task, :fetch(0x0800_5ffe, 4)) == Report { faults_by_task: [0] }
}

test "a hot block that two tasks share stays in its slot" {
  var simulation = Simulation()
  task = with_hot(1, screen())
  first = simulation.admit(task)
  second = simulation.admit(Task { ..task, stack: Range(0x2000_8000, 0x2000_8400, :data) })
  _ = simulation.run([:switch_to(first)])
  expect simulation.run([:switch_to(second)]).slot_writes() == 1
}

test "a write to hot code stops its task, and the code is still said to be pinned" {
  var simulation = Simulation()
  task = simulation.admit(with_hot(1, screen()))
  _ = simulation.run([:switch_to(task)])
  expect simulation.run([:write(0x0800_0100, 4)]) == stopped_at(0x0800_0100, :write)
  expect simulation.is_pinned(task, 0x0800_0100)
}

test "a hot range changes nothing for a task whose blocks all fit" {
  var simulation = Simulation()
  task = simulation.admit(with_hot(each(0, 1), screen(6)))
  expect simulation.run([:switch_to(task)]).slot_writes() == 8
  expect simulation.is_pinned(task, 0x9005_0000)
}

test "a hot range doesn't get a large urgent task admitted" {
  var simulation = Simulation()
  urgent = Task { ..with_hot(1, screen()), is_urgent: true }
  expect simulation.admit(urgent) fails TooManyBlocks.urgent_task(14)
  expect "{TooManyBlocks.urgent_task(14)}" == "an urgent task needs 14 slots, and there are only 8"
}

// Which of these ranges have all of their bytes pinned.
fn Simulation.pinned_among(self, id: TaskId, ranges: [Range]) -> List<Range> {
  ranges.filter(range => {
    List.filled_by(range.end - range.start, n => range.start + n).all(byte => @is_pinned(id, byte))
  })
}

test "hot data whose block allows the whole stack takes no slot of its own" {
  (ranges, left_out) = each<(List<Range>, u32?)>(
    ([hot(near_data)] + hot_pages(3), none),
    (hot_pages(4) + [hot(near_data)], 0x9003_0000),
  )

  var simulation = Simulation()
  task = simulation.admit(Task { stack: data_stack, ranges })
  expect simulation.run([:switch_to(task)]).slot_writes() == 4
  expect simulation.pinned_among(task, [data_stack, near_data] + pages.first(12))
    == [data_stack, near_data] + pages.first(3)
  expect simulation.first_hot_byte_left_out(task) == left_out
}

test "data beside the stack isn't pinned unless it's hot" {
  var simulation = Simulation()
  task = simulation.admit(Task { stack: data_stack, ranges: [near_data] + hot_pages(3) })
  expect not simulation.is_pinned(task, 0x2000_0800)
}

test "a hot block takes the place of one of the stack's, even if the stack takes four" {
  stack = Range(0x2000_0060, 0x2000_0fe0, :data)
  beside = Range(0x2000_0000, 0x2000_0020, :data)
  var simulation = Simulation()
  task = simulation.admit(Task { stack, ranges: hot_pages(1) + [hot(beside)] })
  expect simulation.run([:switch_to(task)]).slot_writes() == 4
  expect simulation.pinned_among(task, [stack, beside] + pages.first(12)) == [stack, beside]
  expect simulation.first_hot_byte_left_out(task) == 0x9000_0000
}

test "two hot blocks can each take the place of one of the stack's" {
  stack = Range(0x2000_00e0, 0x2000_0120, :data)
  below = Range(0x2000_0000, 0x2000_0020, :data)
  above = Range(0x2000_01e0, 0x2000_0200, :data)
  var simulation = Simulation()
  task = simulation.admit(Task { stack, ranges: hot_pages(3) + [hot(below), hot(above)] })
  expect simulation.run([:switch_to(task)]).slot_writes() == 4
  expect simulation.pinned_among(task, [stack, below, above] + pages.first(12))
    == [stack, below, above] + pages.first(2)
  expect not simulation.is_pinned(task, 0x2000_0020)
  expect simulation.first_hot_byte_left_out(task) == 0x9002_0000
}

test "a simulation gives the first hot byte that's left out, even once its task is stopped" {
  var simulation = Simulation()
  task = simulation.admit(long_code())
  expect simulation.first_hot_byte_left_out(task) == 0x0801_2000
  expect simulation.run([:switch_to(task), :read(0, 4)]).stops.size == 1
  expect simulation.first_hot_byte_left_out(task) == 0x0801_2000

  expect simulation.first_hot_byte_left_out(TaskId(1)) is none
  other = simulation.admit(each(long_code(is_hot: false), long_code(page_count: 0)))
  expect simulation.first_hot_byte_left_out(other) is none
}

test "the byte that's left out is the earliest hot range's own, and not the lowest of all" {
  ragged = Range(0x900b_0105, 0x900b_0107, :read_only, is_hot: true)
  var simulation = Simulation()
  task = simulation.admit(Task { stack: four_block_stack, ranges: [ragged] + hot_pages(12) })
  expect simulation.first_hot_byte_left_out(task) == 0x900b_0105
}

test "the byte that's left out can be the first or the last of memory" {
  (last_ranges, byte) = each<(List<Range>, u32)>(
    ([hot(Range(0, 0x20, :data))], 0),
    ([Range(0xffff_ffe0, 1 << 32, :data), hot(Range(0xffff_ffff, 1 << 32, :data))], 0xffff_ffff),
  )

  task = Task { stack: data_stack, ranges: hot_pages(3) + last_ranges }
  var switcher = with Mpu = SimulatedMpu() { Switcher() }, simulation = Simulation()
  ids = (switcher.admit(task), simulation.admit(task))
  expect switcher.first_hot_byte_left_out(ids.0) == byte
  expect simulation.first_hot_byte_left_out(ids.1) == byte
}

test "after every step, the unit allows the stack, and each slot has its bytes' rights" (
  seed: u64,
) {
  var rng = random.new(seed), simulation = Simulation()
  (tasks, steps) = any_workload(edit simulation, has_rights: each(false, true), edit rng)
  for step in steps {
    report = simulation.run([step])
    id = simulation.running else continue
    task = tasks[Int(id)]
    if task.is_urgent { expect report.faults() == 0 }
    if step is not :switch_to(_) and report.slot_writes() == 0 { continue }

    allowed = simulation.unit.slots.flat_map(block => allowed_ranges(block))
    declared = task.ranges + [task.stack]
    expect allowed.all(range => is_all_in(declared, range))
    expect is_all_in(allowed, task.stack)
    for range in allowed {
      expect edges_in(declared, range)
        .all(byte => kinds_at(declared, byte) == kinds_of(range.rights))
    }
  }
}

// Tasks are admitted between runs, and a run may end in the middle of a turn.
test "each run's report matches the plain version's" (seed: u64) {
  var rng = random.new(seed), simulation = Simulation(), model = PlainSimulation {}
  memory = any_memory(has_rights: each(false, true), edit rng)
  var tasks = List<Task>()
  for turns in [1, 2, 3, 12] {
    task = admit_any_task(edit simulation, memory, edit rng)
    model.tasks.push(PlainTask(task))
    tasks.push(task)

    steps = any_trace(tasks, turns, edit rng)
    cut = rng.below(steps.size + 1)
    expect simulation.run(steps[..cut]) == model.run(steps[..cut])
    expect simulation.run(steps[cut..]) == model.run(steps[cut..])
  }

  for number, task in tasks {
    expect simulation.first_hot_byte_left_out(TaskId(number))
      == model.tasks[number].first_hot_byte_left_out(task)

    for edge in edges_in(task.ranges + [task.stack], Range(0, (1 << 32) + 1)) {
      for byte in [edge - 1, edge] {
        expect simulation.is_pinned(TaskId(number), byte) == model.tasks[number].is_pinned(byte)
      }
    }
  }
}

test "with data near its stack, a task has the plain version's blocks pinned" (seed: u64) {
  var rng = random.new(seed), simulation = Simulation()
  for _ in 0..10 {
    task = any_crowded_task(edit rng)
    model = PlainTask(task) catch :stack(_) { continue }
    id = simulation.admit(task)
    _ = simulation.run([:switch_to(id)])
    expect simulation.unit.slots.count(block => block.eighths() != 0) == model.loaded().size
    expect simulation.first_hot_byte_left_out(id) == model.first_hot_byte_left_out(task)
    for byte in edges_in(task.ranges + [task.stack], Range(0, 1 << 32)) {
      expect simulation.is_pinned(id, byte) == model.is_pinned(byte)
    }
  }
}

test "an access to pinned bytes only faults if it lacks the right" (seed: u64) {
  var rng = random.new(seed), simulation = Simulation()
  (_, steps) = any_workload(edit simulation, has_rights: each(false, true), edit rng)
  for step in steps {
    report = simulation.run([step])
    id = simulation.running else continue
    access = access_of(step) else continue
    if bytes_of(access).all(byte => simulation.is_pinned(id, byte)) { expect report.faults() == 0 }
  }
}

// What becomes of each task that's offered, and the stops in a run of those that are admitted.
fn outcome_of(tasks: [Task], seed: u64) -> (List<Text>, List<Stop>) {
  var rng = random.new(seed), simulation = Simulation()
  var refusals = List<Text>(), admitted = List<Task>()
  for number, task in tasks {
    _ = simulation.admit(task) catch reason {
      refusals.push("{number}: {reason}")
      continue
    }

    admitted.push(task)
  }

  if admitted.is_empty() { return (refusals, []) }
  (refusals, simulation.run(any_trace(admitted, 12, edit rng)).stops)
}

test "hot marks change no refusal and no stop" (seed: u64) {
  var rng = random.new(seed)
  memory = any_memory(has_rights: each(false, true), edit rng)
  tasks = List.filled_by(8, _ => any_task(memory, edit rng))
  unmarked = tasks.map(task => Task {
    ..task,
    stack: Range { ..task.stack, is_hot: false },
    ranges: task.ranges.map(range => Range { ..range, is_hot: false }),
  })

  expect outcome_of(tasks, seed) == outcome_of(unmarked, seed)
}

// Starts an access again after each fault, and gives the switcher only the address. It returns the
// byte that stopped the task, if one did.
fn Simulation.access_by_address(edit self, access: Access) -> u32? {
  for _ in 0..=2 {
    refused = try first_refused(@unit.slots, access)
    outcome = with Mpu = edit @unit { @switcher.handle_fault(refused) }
    if outcome != :retry { return refused }
  }

  panic("an access of two blocks was retried three times")
}

test "addresses alone stop just the stray accesses, at their first byte that lacks the right" (
  seed: u64,
) {
  var rng = random.new(seed), simulation = Simulation()
  (tasks, steps) = any_workload(edit simulation, has_rights: true, edit rng)
  for step in steps {
    access = access_of(step) else {
      _ = simulation.run([step])
      continue
    }

    task = tasks[Int(simulation.running else continue)]
    stray = first_stray(task.ranges + [task.stack], access)
    expect simulation.access_by_address(access) == stray
    if stray is not none { simulation.running = none }
  }
}

// Leaves these blocks in the unit, as a deep sleep might, and then gets the slots back.
fn Simulation.sleep_and_wake(edit self, left: [Block; 8]) {
  with Mpu = edit @unit {
    for slot, block in left { Mpu.write(slot, block) }
    @switcher.rewrite_slots()
  }
}

test "whatever the unit loses between steps, every task fares as if it had lost nothing" (
  seed: u64,
) {
  var rng = random.new(seed), steady = Simulation(), sleepy = Simulation()
  (tasks, steps) = any_workload(edit steady, has_rights: each(false, true), edit rng)
  for task in tasks { _ = sleepy.admit(task) }

  // The unit wakes up either cleared, or as it was at some earlier step.
  var earlier: List<[Block; 8]> = [steady.unit.slots]
  for step in steps {
    if rng.chance(0.3) { sleepy.sleep_and_wake(earlier[rng.below(earlier.size)]) }
    expect sleepy.run([step]) == steady.run([step])
    expect sleepy.unit.slots == steady.unit.slots
    earlier.push_unique(steady.unit.slots)
  }
}
