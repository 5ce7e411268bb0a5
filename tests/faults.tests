// Faults that are given by the byte that the unit refused, or as a whole access.

import random
import /eightslots {
  AccessKind, AccessSize, CannotRun, FaultOutcome, Range, Switcher, Task, TaskId, TooManyBlocks,
}
import /mpu { Block, Mpu, SimulatedMpu, slot_count }
import /simulation { Simulation, access_by_address, running_in }
import /src/access { Access }
import ./helpers/generated { any_workload }
import ./helpers/plain { access_of, bytes_of, first_stray }
import ./helpers/samples {
  app, data_stack, devices, firmware, five_block_stack, four_block_stack, islands, other_stack,
  pages, screen, six_block_stack, small_stack, with_hot,
}
import ./helpers/unit {
  faults_to_run, load_instruction, reachable, running_alone, with_writes, writes_in,
}

with Mpu = SimulatedMpu()

// Which block a fault evicts.

test "faults fill the unused slots, and then evict the oldest block" {
  var switcher = running_alone(Task { stack: small_stack, ranges: islands.first(20) })
  expect reachable(islands).is_empty()
  for n in 0..7 { expect switcher.handle_fault(islands.start_of(n)) == :retry }
  expect reachable(islands) == [0, 1, 2, 3, 4, 5, 6]
  for n in 7..9 { expect switcher.handle_fault(islands.start_of(n)) == :retry }
  expect reachable(islands) == [2, 3, 4, 5, 6, 7, 8]
}

test "no number of faults evicts a stack block" {
  var switcher = running_alone(Task { stack: four_block_stack, ranges: islands.first(20) })
  for n in 0..20 {
    expect switcher.handle_fault(islands.start_of(n)) == :retry
    for address in four_block_stack.start..four_block_stack.end by 32 { expect Mpu.allows(address) }
  }

  expect reachable(islands) == [16, 17, 18, 19]
}

test "a fault on a byte that's already allowed writes nothing" {
  var switcher = running_alone(Task { stack: small_stack, ranges: islands.first(each(7, 20)) })
  expect switcher.handle_fault(islands.start_of(3)) == :retry
  address = each(islands.start_of(3), u32(small_stack.start))
  expect with_writes(() => switcher.handle_fault(address)) == (:retry, 0)
}

// No instruction faults forever.

type Island = Int where 0 <= it < 20

test "an instruction gets through, if the stack leaves a slot for each block that it needs" (
  earlier_faults: List<Island>,
  first: Island,
) {
  (stack, free_slots) = each((four_block_stack, 4), (small_stack, 7))
  var switcher = running_alone(Task { stack, ranges: islands.first(20) })
  for n in earlier_faults { expect switcher.handle_fault(islands.start_of(n)) == :retry }

  // The processor starts the instruction again after each fault.
  needed = List.filled_by(free_slots, n => islands.start_of((first + n) % 20))
  for _ in 0..free_slots {
    refused = needed.first_where(address => not Mpu.allows(address)) else break
    expect switcher.handle_fault(refused) == :retry
  }

  expect needed.all(address => Mpu.allows(address))
}

test "a large stack doesn't leave its task faulting forever on one load" {
  (stack, at) = each(
    (six_block_stack, u32(0x0800_0100)),
    (five_block_stack, u32(0x0800_fffe)),
    (four_block_stack, u32(0x0800_fffe)),
  )
  var switcher = running_alone(Task { stack, ranges: firmware() }) catch TooManyBlocks.stack(_) {
    return
  }

  expect faults_to_run(edit switcher, load_instruction(at, 0x2001_1ffe)) is some(0..=4)
}

test "a stack of four blocks leaves room for a fetch and a load that both straddle" {
  var switcher = Switcher()
  task = switcher.admit(Task { stack: four_block_stack, ranges: firmware() })
  expect writes_in(() => switcher.switch_to(task)) == 4
  expect faults_to_run(edit switcher, load_instruction(0x0800_fffe, 0x2001_1ffe)) == 4
}

test "an instruction gets through with the slots full, though another task runs after each fault" {
  var switcher = running_alone(Task { stack: four_block_stack, ranges: firmware() })
  other = switcher.admit(Task { stack: Range(0x2000_8000, 0x2000_8400) })
  for device in devices.first(4) {
    expect faults_to_run(edit switcher, [u32(device.start)]) == 1
  }

  bytes = load_instruction(0x0800_fffe, 0x2001_1ffe)
  for _ in 0..4 {
    refused = bytes.first_where(byte => not Mpu.allows(byte)) else panic("it got through early")
    expect switcher.handle_fault(refused) == :retry
    switcher.switch_to(other)
    switcher.switch_to(TaskId(0))
  }

  expect faults_to_run(edit switcher, bytes) == 0
}

// Which faults stop a task.

test "a stray access stops its task for good, and no other" {
  var switcher = Switcher()
  thief = switcher.admit(Task { stack: small_stack, is_urgent: each(false, true) })
  owner = switcher.admit(Task { stack: other_stack })
  switcher.switch_to(thief)
  expect switcher.handle_fault(u32(other_stack.start)) == :stopped(thief)
  expect switcher.running is none
  expect switcher.handle_fault(u32(small_stack.start)) == :no_task

  switcher.switch_to(owner)
  expect switcher.switch_to(thief) fails CannotRun.stopped(thief)
  expect switcher.running == owner and not Mpu.allows(small_stack.start)
}

test "a fault before the first switch is the kernel's" {
  var switcher = Switcher()
  expect switcher.handle_fault(0) == :no_task
  _ = switcher.admit(Task { stack: each(small_stack, Range(0, 0)) })
  expect switcher.handle_fault(0) == :no_task
  expect switcher.running is none
}

test "a fault for a right that the byte lacks stops the task, and writes no slot" {
  var switcher = running_alone(app(each(0, 6)))
  (address, kind) = each(
    (u32(0x0800_0100), AccessKind.write),
    (u32(0x0800_6000), AccessKind.write),
    (u32(0x0800_6000), AccessKind.fetch),
    (u32(0x2000_0100), AccessKind.fetch),
    (u32(0x0800_8000), AccessKind.read),
  )

  expect with_writes(() => switcher.handle_fault(address, kind)) == (:stopped(TaskId(0)), 0)
  expect switcher.running is none
}

test "an address alone brings its block in, and stops the task once a slot allows it" {
  var switcher = running_alone(app(6))
  expect with_writes(() => switcher.handle_fault(0x0800_0100)) == (:retry, 1)
  expect with_writes(() => switcher.handle_fault(0x0800_0100, :fetch)) == (:retry, 0)
  expect with_writes(() => switcher.handle_fault(0x0800_0100)) == (:stopped(TaskId(0)), 0)
}

test "an address alone in a pinned block only gives a retry if the byte is open" {
  var switcher =
    running_alone(Task { ..app(6), ranges: app(6).ranges + [Range(0x2000_0000, 0x2000_0100)] })
  expect switcher.handle_fault(0x2000_00ff) == :retry
  expect switcher.handle_fault(0x2000_0100) == :stopped(TaskId(0))
}

test "addresses alone stop just the stray accesses, at their first byte that lacks the right" (
  seed: u64,
) {
  var rng = random.new(seed), simulation = Simulation()
  (tasks, steps) = any_workload(edit simulation, has_rights: true, edit rng)
  for step in steps {
    access = access_of(step) else {
      _ = simulation.run([step])
      continue
    }

    task = tasks[Int(running_in(simulation) else continue)]
    stray = first_stray(task.ranges + [task.stack], access)
    expect access_by_address(edit simulation, access) == stray
  }
}

// Faults that are given as accesses.

test "an access across two blocks has both brought in, and then writes nothing" {
  (ranges, address, kind) = each<(List<Range>, u32, AccessKind)>(
    ([Range(0x0800_0000, 0x0800_6020, :code)], 0x0800_5ffe, :fetch),
    ([Range(0xffff_ffe0, 1 << 32, :read_only), Range(0, 0x20, :read_only)], 0xffff_fffe, :read),
  )

  var switcher = running_alone(Task { stack: data_stack, ranges: ranges + pages.first(12) })
  expect with_writes(() => switcher.handle_access_fault(address, kind, 4)) == (:retry, 1)
  expect with_writes(() => switcher.handle_access_fault(address, kind, 4)) == (:retry, 1)
  expect Access { kind, address, size: 4 }.is_let_through()
  expect with_writes(() => switcher.handle_access_fault(address, kind, 4)) == (:retry, 0)
}

test "an access only needs the next block, and its rights, if its last byte is there" {
  ranges = [Range(0x2001_0000, 0x2001_0400, :data), Range(0x2001_0400, 0x2001_0800, :read_only)]
  var switcher = running_alone(Task { stack: data_stack, ranges: ranges + pages.first(12) })
  expect with_writes(() => switcher.handle_access_fault(0x2001_03e1, :write, 31)) == (:retry, 1)
  expect with_writes(() => switcher.handle_access_fault(0x2001_03e1, :write, 31)) == (:retry, 0)
  expect with_writes(() => switcher.handle_access_fault(0x2001_03e1, :read, 32)) == (:retry, 1)
  expect with_writes(() => switcher.handle_access_fault(0x2001_03e1, :read, 32)) == (:retry, 0)
  expect with_writes(() => switcher.handle_access_fault(0x2001_03e1, :write, 32))
    == (:stopped(TaskId(0)), 0)
}

test "a fetch that runs off the end of the code stops its task, once its first block is in" {
  var switcher = running_alone(screen())
  expect with_writes(() => switcher.handle_access_fault(0x0800_5ffe, :fetch, 4)) == (:retry, 1)

  // So a last instruction of 2 bytes gets through, even though the kernel said 4.
  expect Mpu.permits(0x0800_5ffe, :fetch) and Mpu.permits(0x0800_5fff, :fetch)
  expect with_writes(() => switcher.handle_access_fault(0x0800_5ffe, :fetch, 4))
    == (:stopped(TaskId(0)), 0)
}

test "an urgent task that runs off the end of its code is stopped at once" {
  var switcher = running_alone(Task { ..screen(0), is_urgent: true })
  expect with_writes(() => switcher.handle_access_fault(0x0800_5ffe, :fetch, 4))
    == (:stopped(TaskId(0)), 0)
}

test "an access that's given while no task is running is the kernel's, whatever the slots allow" {
  var switcher = running_alone(screen())
  expect switcher.handle_fault(0) == :stopped(TaskId(0))
  expect with_writes(() => switcher.handle_access_fault(each(0x2000_0100, 0x0800_0100), :read, 4))
    == (:no_task, 0)
}

// Each run of 32 bytes is a block of its own, and the runs meet at the top of memory too.
fn striped_task(hot_count: Size) -> Task {
  stripes = [
    Range(0xffff_ffc0, 0xffff_ffe0, :read_only),
    Range(0xffff_ffe0, 1 << 32, :code),
    Range(0, 0x20, :open),
    Range(0x20, 0x40, :data),
  ]

  with_hot(hot_count, Task { stack: data_stack, ranges: pages.first(12) + stripes })
}

// These are in the stripes, or just outside them.
type NearZero = Int where -0x48 <= it < 0x48
type PageNumber = Int where 0 <= it < 12

fn Access.is_let_through(self) -> Bool { bytes_of(self).all(byte => Mpu.permits(byte, @kind)) }

test "an instruction whose faults are given as accesses gets through or stops, within four retries" (
  earlier_faults: List<PageNumber>,
  counter: NearZero,
  operand: NearZero,
  operand_size: AccessSize,
) {
  task = striped_task(each(0, 3))
  var switcher = running_alone(task)
  for n in earlier_faults {
    expect switcher.handle_fault(pages.start_of(n), :read) == :retry
  }

  fetch = Access { kind: :fetch, address: u32.wrap(counter & ~1), size: each(2, 4) }
  parts = [
    fetch,
    Access {
      kind: each(AccessKind.read, AccessKind.write),
      address: u32.wrap(operand),
      size: operand_size,
    },
  ]

  var retries = 0
  while parts.first_where(access => not access.is_let_through()) is some(refused) {
    // The kernel can't tell how long an instruction is, so it always says 4.
    size = if refused == fetch { 4 } else { refused.size }
    if switcher.handle_access_fault(refused.address, refused.kind, size) != :retry { break }
    retries += 1
    expect retries <= 4
  }

  is_permitted = parts.all(access => first_stray(task.ranges, access) is none)
  expect switcher.is_stopped(TaskId(0)) != is_permitted
}

// What becomes of each fault, and what the unit holds after it.
fn outcomes_of(
  given: [Access],
  handle: fn(edit Switcher, Access) -> FaultOutcome,
) -> List<(FaultOutcome, [Block; slot_count])> {
  var switcher = running_alone(striped_task(3))
  var outcomes = List<(FaultOutcome, [Block; slot_count])>()
  for access in given {
    outcome = handle(edit switcher, access)
    outcomes.push((outcome, Mpu.slots))
    if outcome != :retry { switcher.switch_to(switcher.admit(striped_task(3))) }
  }

  outcomes
}

test "an access is handled just as a fault on its first byte that the slots don't let through" (
  drawn: List<(AccessKind, NearZero, AccessSize)>,
) {
  given = drawn.map(((kind, start, size)) => Access { kind, address: u32.wrap(start), size })
  as_accesses = outcomes_of(given, (edit switcher, access) => {
    switcher.handle_access_fault(access.address, access.kind, access.size)
  })

  expect as_accesses == outcomes_of(given, (edit switcher, access) => {
    byte =
      bytes_of(access).first_where(byte => not Mpu.permits(byte, access.kind)) else return :retry
    switcher.handle_fault(byte, access.kind)
  })
}
