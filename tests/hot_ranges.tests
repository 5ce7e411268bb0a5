// Hot ranges, and the bytes that are pinned for a task.

import random
import /eightslots { Range, Switcher, Task, TaskId, TooManyBlocks, Uncoverable }
import /mpu { Mpu, SimulatedMpu }
import /simulation { Report, Simulation, Step, Stop, running_in, slots_in }
import /src/plan { Plan }
import ./helpers/generated { any_crowded_task, any_memory, any_task, any_trace, any_workload }
import ./helpers/plain { PlainTask, access_of, bytes_of, edges_in }
import ./helpers/samples {
  data_stack, devices, firmware, four_block_stack, hot, hot_pages, islands, long_code, near_data,
  pages, screen, small_stack, with_hot,
}
import ./helpers/simulated { run_alone, stopped_at }
import ./helpers/unit { faults_to_run, load_instruction, reachable, running_alone, with_writes }

with Mpu = SimulatedMpu()

fn Plan.pins(self, address: Int) -> Bool { @pinned.any(block => block.allows(address)) }

fn first_switch_writes(task: Task) -> Int {
  var simulation = Simulation()
  simulation.run([:switch_to(simulation.admit(task))]).slot_writes()
}

// Which of these ranges have all of their bytes pinned.
fn Simulation.pinned_among(self, id: TaskId, ranges: [Range]) -> List<Range> {
  ranges.filter(range => {
    List.filled_by(range.end - range.start, n => range.start + n).all(byte => @is_pinned(id, byte))
  })
}

// Which blocks are pinned.

test "earlier hot ranges go first, until four blocks are pinned" {
  (stack, expected) = each<(Range, List<Int>)>(
    (Range(0, 0), [0, 3, 5, 8]),
    (small_stack, [0, 5, 8]),
    (four_block_stack, []),
  )
  plan = Plan(with_hot(9, Task { stack, ranges: islands.numbered([8, 0, 5, 3, 1, 2, 4, 6, 7]) }))
  expect plan.pinned.size == 4
  expect List.filled_by(9, n => n).filter(n => plan.pins(islands.start_of(n))) == expected
}

test "a hot range that can't all be pinned has its lower bytes pinned" {
  awkward = Range(0x1000_0020, 0x1000_ffe0, is_hot: true)
  plan = Plan(Task { stack: small_stack, ranges: islands.first(8) + [awkward] })
  expect plan.pinned.size == 4
  for address in 0x1000_0000..0x1001_0000 by 32 {
    expect plan.pins(address) == (0x1000_0020 <= address < 0x1000_4000)
  }
}

test "marking the stack, an empty range or the same bytes again adds nothing" {
  task = with_hot(1, Task { stack: small_stack, ranges: islands.first(9) })
  extra = each(
    small_stack,
    Range(islands.start_of(5) + 7, islands.start_of(5) + 7),
    Range(1 << 32, 1 << 32),
    task.ranges[0],
  )
  marked = Task { stack: hot(small_stack), ranges: [hot(extra)] + task.ranges }
  expect Plan(marked).pinned == Plan(task).pinned
}

test "a hot range's blocks have the rights of their bytes, and not just the range's" {
  ranges = islands.first(8)
    + [Range(0x1000, 0x1800, :read_only, is_hot: true), Range(0x1400, 0x1800, :code)]
  plan = Plan(Task { stack: small_stack, ranges })
  expect plan.pinned.map(block => block.rights()) == [:open, :read_only, :code]
}

test "a hot range can end at the top of memory" {
  ranges = islands.first(8) + [Range(0x8000_0000, 1 << 32, is_hot: true)]
  plan = Plan(Task { stack: small_stack, ranges })
  expect plan.pinned.size == 2 and plan.pins(0xffff_ffff)
}

test "a few hot bytes pin their whole block, and pinned ones add nothing" {
  handler = Range(0x0800_0100, 0x0800_0110, :code, is_hot: true)
  in_stack = Range(0x2000_0100, 0x2000_0200, :data, is_hot: true)
  task = Task { ..screen(), ranges: screen().ranges + [handler, handler, in_stack] }
  expect first_switch_writes(task) == 2
  expect run_alone(task, :fetch(0x0800_5ffc, 4)) == Report { faults_by_task: [0] }
}

test "a hot range of two blocks has both pinned" {
  var task = with_hot(1, screen())
  task.ranges[0].end = 0x0800_6020
  expect first_switch_writes(task) == 3
  expect run_alone(task, :fetch(0x0800_5ffe, 4)) == Report { faults_by_task: [0] }
}

test "a hot range changes nothing for a task whose blocks all fit" {
  var simulation = Simulation()
  task = simulation.admit(with_hot(each(0, 1), screen(6)))
  expect simulation.run([:switch_to(task)]).slot_writes() == 8
  expect simulation.is_pinned(task, 0x9005_0000)
}

// Hot blocks that take the place of the stack's.

test "a hot block is pinned in place of the stack's, if it allows all of that one's bytes" {
  ranges = islands.first(8) + [Range(0x2000_0800, 0x2000_0c00, is_hot: true)]
  expect Plan(Task { stack: small_stack, ranges }).pinned.map(block => "{block}")
    == ["8192 bytes at 0x20000000, eighths 00000101"]
}

test "hot bytes that the stack's block already allows don't get it replaced" {
  ranges = islands.first(8) + [Range(0x2000_0800, 0x2000_0c00), hot(small_stack)]
  expect "{Plan(Task { stack: small_stack, ranges }).pinned}"
    == "[8192 bytes at 0x20000000, eighths 00000001]"
}

test "a hot block that allows only part of the stack's is pinned beside it" {
  ranges = islands.first(8) + [Range(0xc00, 0xd00, is_hot: true)]
  expect Plan(Task { stack: Range(0, 0xa00), ranges }).pinned.map(block => "{block}")
    == ["4096 bytes at 0x00000000, eighths 00011111", "2048 bytes at 0x00000800, eighths 00010011"]
}

test "a stack's block keeps its slot, even if two hot blocks allow all of it between them" {
  ranges = [hot(Range(0xc00, 0xd00)), hot(Range(0x1000, 0x1800))] + islands.first(8)
  plan = Plan(with_hot(4, Task { stack: Range(0, 0xa00), ranges }))
  for byte in 0..0xa00 { expect plan.pinned[1..].any(block => block.allows(byte)) }
  expect plan.pins(islands.start_of(0)) and not plan.pins(islands.start_of(1))
}

test "hot data whose block allows the whole stack takes no slot of its own" {
  (ranges, left_out) = each<(List<Range>, u32?)>(
    ([hot(near_data)] + hot_pages(3), none),
    (hot_pages(4) + [hot(near_data)], 0x9003_0000),
  )

  var simulation = Simulation()
  task = simulation.admit(Task { stack: data_stack, ranges })
  expect simulation.run([:switch_to(task)]).slot_writes() == 4
  expect simulation.pinned_among(task, [data_stack, near_data] + pages.first(12))
    == [data_stack, near_data] + pages.first(3)
  expect simulation.first_hot_byte_left_out(task) == left_out
}

test "data beside the stack isn't pinned unless it's hot" {
  var simulation = Simulation()
  task = simulation.admit(Task { stack: data_stack, ranges: [near_data] + hot_pages(3) })
  expect not simulation.is_pinned(task, 0x2000_0800)
}

test "a hot block takes the place of one of the stack's, even if the stack takes four" {
  stack = Range(0x2000_0060, 0x2000_0fe0, :data)
  beside = Range(0x2000_0000, 0x2000_0020, :data)
  var simulation = Simulation()
  task = simulation.admit(Task { stack, ranges: hot_pages(1) + [hot(beside)] })
  expect simulation.run([:switch_to(task)]).slot_writes() == 4
  expect simulation.pinned_among(task, [stack, beside] + pages.first(12)) == [stack, beside]
  expect simulation.first_hot_byte_left_out(task) == 0x9000_0000
}

test "two hot blocks can each take the place of one of the stack's" {
  stack = Range(0x2000_00e0, 0x2000_0120, :data)
  below = Range(0x2000_0000, 0x2000_0020, :data)
  above = Range(0x2000_01e0, 0x2000_0200, :data)
  var simulation = Simulation()
  task = simulation.admit(Task { stack, ranges: hot_pages(3) + [hot(below), hot(above)] })
  expect simulation.run([:switch_to(task)]).slot_writes() == 4
  expect simulation.pinned_among(task, [stack, below, above] + pages.first(12))
    == [stack, below, above] + pages.first(2)
  expect not simulation.is_pinned(task, 0x2000_0020)
  expect simulation.first_hot_byte_left_out(task) == 0x9002_0000
}

test "with data near its stack, a task has the plain version's blocks pinned" (seed: u64) {
  var rng = random.new(seed), simulation = Simulation()
  for _ in 0..10 {
    task = any_crowded_task(edit rng)
    model = PlainTask(task) catch :stack(_) { continue }
    id = simulation.admit(task)
    _ = simulation.run([:switch_to(id)])
    expect slots_in(simulation).count(block => block.eighths() != 0) == model.loaded().size
    expect simulation.first_hot_byte_left_out(id) == model.first_hot_byte_left_out(task)
    for byte in edges_in(task.ranges + [task.stack], Range(0, 1 << 32)) {
      expect simulation.is_pinned(id, byte) == model.is_pinned(byte)
    }
  }
}

// How a task with hot ranges runs.

fn hundred_rounds() -> List<Step> {
  var steps = List<Step>()
  for _ in 0..100 {
    for n in 0..12 {
      steps.extend([:fetch(0x0800_0100, 4), :read(pages.start_of(n), 4)])
    }
  }

  steps
}

test "hot ranges are loaded at the first switch, and take no faults" {
  (hot_count, switch_writes, faults) = each((0, 1, 1372), (1, 2, 1200), (3, 4, 1000))
  var simulation = Simulation()
  task = simulation.admit(with_hot(hot_count, screen()))
  expect simulation.run([:switch_to(task)] + hundred_rounds())
    == Report { switch_writes, fault_writes: faults, faults_by_task: [faults] }
}

test "a hot block that two tasks share stays in its slot" {
  var simulation = Simulation()
  task = with_hot(1, screen())
  first = simulation.admit(task)
  second = simulation.admit(Task { ..task, stack: Range(0x2000_8000, 0x2000_8400, :data) })
  _ = simulation.run([:switch_to(first)])
  expect simulation.run([:switch_to(second)]).slot_writes() == 1
}

test "a write to hot code stops its task, and the code is still said to be pinned" {
  var simulation = Simulation()
  task = simulation.admit(with_hot(1, screen()))
  _ = simulation.run([:switch_to(task)])
  expect simulation.run([:write(0x0800_0100, 4)]) == stopped_at(0x0800_0100, :write)
  expect simulation.is_pinned(task, 0x0800_0100)
}

test "an access to pinned bytes only faults if it lacks the right" (seed: u64) {
  var rng = random.new(seed), simulation = Simulation()
  (_, steps) = any_workload(edit simulation, has_rights: each(false, true), edit rng)
  for step in steps {
    report = simulation.run([step])
    id = running_in(simulation) else continue
    access = access_of(step) else continue
    if bytes_of(access).all(byte => simulation.is_pinned(id, byte)) { expect report.faults() == 0 }
  }
}

test "no fault evicts a hot block, and the others go oldest first" {
  var switcher = running_alone(with_hot(2, Task { stack: small_stack, ranges: islands.first(20) }))
  expect reachable(islands) == [0, 1]
  for n in 2..20 {
    expect switcher.handle_fault(islands.start_of(n)) == :retry
    expect reachable(islands) == [0, 1] + List.filled_by(min(n - 1, 5), i => n - i).reversed()
  }
}

test "hot ranges leave room for a fetch and a load that both straddle" {
  ranges = (devices.first(5) + firmware()).map(range => hot(range))
  var switcher = running_alone(Task { stack: each(Range(0, 0), small_stack), ranges })
  expect faults_to_run(edit switcher, load_instruction(0x0800_fffe, 0x2001_1ffe)) == 4
}

// Asking what's pinned, and what's left out.

test "what's pinned is the same whether a task is waiting, running or stopped" {
  (address, is_pinned) = each(
    (data_stack.start, true),
    (data_stack.end - 1, true),
    (data_stack.end, false),
    (pages.start_of(0), false),
    (data_stack.start + (1 << 32), false),
    (-1, false),
  )

  var switcher = Switcher()
  task = switcher.admit(screen())
  expect switcher.is_pinned(task, address) == is_pinned

  // A block that a fault brought in is in the slots, but isn't pinned.
  switcher.switch_to(task)
  expect switcher.handle_fault(pages.start_of(0), :read) == :retry
  expect with_writes(() => switcher.is_pinned(task, address)) == (is_pinned, 0)

  expect switcher.handle_fault(0) == :stopped(task)
  expect switcher.is_pinned(task, address) == is_pinned
}

test "a simulation says what's pinned, and nothing is for an unknown task" {
  var simulation = Simulation()
  expect not simulation.is_pinned(TaskId(0), data_stack.start)
  small = simulation.admit(screen(6))
  large = simulation.admit(screen())
  expect simulation.is_pinned(small, pages.start_of(5)) and simulation.is_pinned(large, 0x2000_03ff)
  expect not simulation.is_pinned(large, pages.start_of(5))
  expect not simulation.is_pinned(TaskId(each(-1, 2)), data_stack.start)
}

test "the stack and the hot ranges are pinned, before a run and after it" {
  var simulation = Simulation()
  task = simulation.admit(with_hot(3, screen()))
  if each(false, true) { _ = simulation.run([:switch_to(task)] + hundred_rounds()) }
  for address in [0x2000_0000, 0x0800_5fff, 0x9001_03ff] {
    expect simulation.is_pinned(task, address) and not simulation.is_pinned(TaskId(1), address)
  }

  for address in [0x0800_6000, 0x900b_0000] { expect not simulation.is_pinned(task, address) }
}

test "the first hot byte left out is the same whether a task is waiting, running or stopped" {
  (task, byte) = each<(Task, u32?)>(
    (long_code(), 0x0801_2000),
    (long_code(is_hot: false), none),
    (long_code(page_count: 0), none),
  )

  var switcher = Switcher()
  expect switcher.first_hot_byte_left_out(TaskId(0)) is none
  id = switcher.admit(task)
  expect switcher.first_hot_byte_left_out(id) == byte
  expect switcher.first_hot_byte_left_out(TaskId(each(-1, 1))) is none

  // A fault brings the byte in, but doesn't pin it.
  switcher.switch_to(id)
  expect switcher.handle_fault(0x0801_2000, :fetch) == :retry
  expect with_writes(() => switcher.first_hot_byte_left_out(id)) == (byte, 0)

  expect switcher.handle_fault(0) == :stopped(id)
  expect switcher.first_hot_byte_left_out(id) == byte
}

test "a simulation gives the first hot byte that's left out, even once its task is stopped" {
  var simulation = Simulation()
  task = simulation.admit(long_code())
  expect simulation.first_hot_byte_left_out(task) == 0x0801_2000
  expect simulation.run([:switch_to(task), :read(0, 4)]).stops.size == 1
  expect simulation.first_hot_byte_left_out(task) == 0x0801_2000

  expect simulation.first_hot_byte_left_out(TaskId(1)) is none
  other = simulation.admit(each(long_code(is_hot: false), long_code(page_count: 0)))
  expect simulation.first_hot_byte_left_out(other) is none
}

test "the byte that's left out is the earliest hot range's own, and not the lowest of all" {
  ragged = Range(0x900b_0105, 0x900b_0107, :read_only, is_hot: true)
  var simulation = Simulation()
  task = simulation.admit(Task { stack: four_block_stack, ranges: [ragged] + hot_pages(12) })
  expect simulation.first_hot_byte_left_out(task) == 0x900b_0105
}

test "the byte that's left out can be the first or the last of memory" {
  (last_ranges, byte) = each<(List<Range>, u32)>(
    ([hot(Range(0, 0x20, :data))], 0),
    ([Range(0xffff_ffe0, 1 << 32, :data), hot(Range(0xffff_ffff, 1 << 32, :data))], 0xffff_ffff),
  )

  task = Task { stack: data_stack, ranges: hot_pages(3) + last_ranges }
  var switcher = Switcher(), simulation = Simulation()
  ids = (switcher.admit(task), simulation.admit(task))
  expect switcher.first_hot_byte_left_out(ids.0) == byte
  expect simulation.first_hot_byte_left_out(ids.1) == byte
}

// What a hot mark doesn't change.

test "a hot range doesn't get a large urgent task admitted" {
  var simulation = Simulation()
  urgent = Task { ..with_hot(1, screen()), is_urgent: true }
  expect simulation.admit(urgent) fails TooManyBlocks.urgent_task(14)
  expect "{TooManyBlocks.urgent_task(14)}" == "an urgent task needs 14 slots, and there are only 8"
}

test "a hot range that's invalid is refused in the same words" {
  invalid = each(Range(64, 32), Range(-32, 32), Range(0, (1 << 32) + 32))
  task = Task { stack: small_stack, ranges: islands.first(8) + [hot(invalid)] }
  expect Plan(task) fails Uncoverable.invalid_range(hot(invalid))
  expect "{Uncoverable.invalid_range(hot(invalid))}" == "{Uncoverable.invalid_range(invalid)}"
}

// What becomes of each task that's offered, and the stops in a run of those that are admitted.
fn outcome_of(tasks: [Task], seed: u64) -> (List<Text>, List<Stop>) {
  var rng = random.new(seed), simulation = Simulation()
  var refusals = List<Text>(), admitted = List<Task>()
  for number, task in tasks {
    _ = simulation.admit(task) catch reason {
      refusals.push("{number}: {reason}")
      continue
    }

    admitted.push(task)
  }

  if admitted.is_empty() { return (refusals, []) }
  (refusals, simulation.run(any_trace(admitted, 12, edit rng)).stops)
}

test "hot marks change no refusal and no stop" (seed: u64) {
  var rng = random.new(seed)
  memory = any_memory(has_rights: each(false, true), edit rng)
  tasks = List.filled_by(8, _ => any_task(memory, edit rng))
  unmarked = tasks.map(task => Task {
    ..task,
    stack: Range { ..task.stack, is_hot: false },
    ranges: task.ranges.map(range => Range { ..range, is_hot: false }),
  })

  expect outcome_of(tasks, seed) == outcome_of(unmarked, seed)
}
