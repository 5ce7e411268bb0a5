// A task switcher that stretches eight memory protection slots over any number of regions.
//
// A kernel provides the Mpu port, admits its tasks, calls switch_to before it resumes one, and
// calls handle_fault or handle_access_fault when the unit refuses an access.

pub module

import ./mpu { Block, Mpu, SimulatedMpu, Slot, slot_count }
import ./src/access as accesses { Access, first_refused, slots_permit }
import ./src/block { in_blocks }
import ./src/range as ranges
import ./src/rights
import ./src/slots { Position, Resident, Slots, moves_no_block }
import ./src/task as tasks { Plan }

// Every write goes through the record of the slots, even in a method that's added later.
claim never uses Mpu except [Slots.cleared, Slots.put, Slots.rewrite]

pub type AccessKind = rights.AccessKind
pub type AccessSize = accesses.AccessSize
pub type Range = ranges.Range
pub type Rights = rights.Rights
pub type Task = tasks.Task
pub type TooManyBlocks = tasks.TooManyBlocks
pub type Uncoverable = ranges.Uncoverable

// Tasks are numbered from 0, in the order that they were admitted.
pub type TaskId = distinct Int

pub type CannotRun = unknown_task(TaskId) | stopped(TaskId)

pub CannotRun is Shown {
  fn text(self) -> Text {
    match self {
      :unknown_task(id) => "no task {Int(id)} has been admitted"
      :stopped(id) => "task {Int(id)} was stopped for a stray access"
    }
  }
}

pub type FaultOutcome =
  | retry            // A slot allows the address now, so the task can repeat its access.
  | stopped(TaskId)  // The access was a stray one. No task is running until the next switch.
  | no_task          // No task was running, so the fault is the kernel's own.

// A task's resident blocks begin with the pinned ones. Faults fill the other positions in turn,
// from the last one down, so they evict the oldest block. The unit doesn't say which are being
// used.
type Admitted { plan: Plan, resident: Resident, next_victim: Position, is_stopped: Bool = false }
  claim every position, block in @plan.pinned { @resident[position] == block }
  claim @plan.task.agrees_with(@resident)
  claim @next_victim >= @plan.pinned.size or @plan.pinned.size == slot_count

// Whether the block at this position is sure to stay there for this many more faults.
spec fn Admitted.keeps(self, position: Int, faults: Int) -> Bool {
  pinned = @plan.pinned.size
  ahead = @next_victim - position
  position < pinned or faults <= if ahead >= 0 { ahead } else { ahead + slot_count - pinned }
}

pub unique type Switcher { tasks: List<Admitted>, slots: Slots, pub readonly running: TaskId? }
  claim if @running is some(id) {
    @tasks.get(Int(id)) is some(task) and not task.is_stopped and @slots.held == task.resident
  }

  // No task's ranges or blocks ever change, and one that was stopped stays so.
  claim every method {
    every number, before in old @tasks {
      @tasks.get(number) is some(now)
        and identical(now.plan, before.plan)
        and (now.is_stopped or not before.is_stopped)
    }
  }

  // So what's said to be pinned for a task never changes.
  claim every method {
    every id: TaskId {
      every address: Int {
        if (old self).declared(id) is not none {
          @is_pinned(id, address) == (old self).is_pinned(id, address)
        }
      }
    }
  }

  // Nor does the hot byte that's said to be left out.
  claim every method {
    every id: TaskId {
      if (old self).declared(id) is not none {
        @first_hot_byte_left_out(id) == (old self).first_hot_byte_left_out(id)
      }
    }
  }

// Takes over the unit, and switches all of its slots off.
pub fn Switcher.new() -> Switcher uses Mpu {
  claim result.task_count() == 0 and result.running is none
  claim every address: Int { not result.allows(address) }

  Switcher { tasks: [], slots: Slots.cleared(), running: none }
}

pub fn Switcher.task_count(self) -> Size { @tasks.size }

pub fn Switcher.is_stopped(self, id: TaskId) -> Bool {
  @tasks.get(Int(id)) is some(task) and task.is_stopped
}

// Whether one of the task's pinned blocks allows this address. That's settled when it's admitted,
// so it doesn't matter whether the task is running, waiting or stopped.
pub fn Switcher.is_pinned(self, id: TaskId, address: Int) -> Bool {
  claim if @declared(id) is some(task) {
    (if result { task.declares(address) })
      and if task.stack.has(address) or task.fits_in(8) and task.declares(address) { result }
  } else {
    not result
  }

  claim if result and @running == id { @allows(address) }

  @tasks.get(Int(id)) is some(task) and task.plan.pinned.any(block => block.allows(address))
}

// The lowest byte that isn't pinned, in the task's earliest hot range that has one. Like what's
// pinned, that's settled when the task is admitted.
pub fn Switcher.first_hot_byte_left_out(self, id: TaskId) -> u32? {
  claim if @declared(id) is not some(task) {
    result is none
  } else if result is some(byte) {
    not @is_pinned(id, byte) and any at, range in task.ranges {
      range.is_hot
        and range.has(byte)
        and @pins_hot_bytes(id, task.ranges[..at] + [Range { ..range, end: byte }])
    }
  } else {
    @pins_hot_bytes(id, task.ranges + [task.stack])
  }

  task = try @tasks.get(Int(id))
  task.plan.first_hot_left_out
}

// Works out a task's blocks. It doesn't touch the unit, so a task can be added while another runs.
pub fn Switcher.admit(edit self, task: Task) -> TaskId fails Uncoverable | TooManyBlocks {
  claim if succeeds {
    Int(result) == old @task_count()
      and identical(@declared(result), some(task))
      and not @is_stopped(result)
  } else {
    identical(self, old self)
  }

  // Every task that can be admitted is, and the reason that's given for a refusal is true.
  claim succeeds == task.is_admissible()
  claim if fails Uncoverable(reason) { task.is_uncoverable(reason) }
  claim if fails TooManyBlocks(reason) { task.has_too_many_blocks(reason) }

  claim @running == old @running and identical(@tasks[..old @tasks.size], old @tasks)
  claim never panics
  claim terminates

  plan = Plan(task)
  var resident = [Block.off(); slot_count]
  for position, block in plan.pinned { resident[position] = block }
  @tasks.push(Admitted { plan, resident, next_victim: slot_count - 1 })
  TaskId(@tasks.size - 1)
}

// Gives the slots to a task, and writes only those that differ.
pub fn Switcher.switch_to(edit self, id: TaskId) fails CannotRun uses Mpu {
  claim succeeds == (0 <= Int(id) < @task_count() and not @is_stopped(id))
  claim if succeeds { @running == id } else { identical(self, old self) }
  claim if fails CannotRun.stopped(named) { named == id and @is_stopped(id) }
  claim if fails CannotRun.unknown_task(named) { named == id and @declared(id) is none }
  claim identical(@tasks, old @tasks)

  // A slot is only written if it ends up different, and then just once.
  claim every Mpu.write(slot, block) returned _ {
    block != (old self).block_in(slot) and block == @block_in(slot)
  }

  claim before Mpu.write(slot, _) { not Mpu.write(slot, _) called }

  // No block is taken out of one slot and written to another, so fewer writes couldn't have put
  // these blocks in the unit.
  claim moves_no_block(old @slots, @slots)

  claim never panics except [mpu.SimulatedMpu.write]  // Its count of writes has a guard.
  claim terminates

  task = @tasks.get(Int(id)) else fail :unknown_task(id)
  if task.is_stopped { fail :stopped(id) }
  @slots.load(task.resident)
  @running = id
}

// Writes every slot again with what was last written there, for a unit that may have lost its
// slots, as in a deep sleep. A switch won't do, since it only writes what differs from the record.
pub fn Switcher.rewrite_slots(self) uses Mpu {
  claim Mpu.write.calls.size == 8
  claim every Mpu.write(slot, block) returned _ { block == @block_in(slot) }
  claim before Mpu.write(slot, _) { not Mpu.write(slot, _) called }
  claim terminates

  // The simulated unit's count of writes has a guard. `stet prove` may say that this list isn't
  // needed, but proved.stet makes this call on that unit.
  claim never panics except [mpu.SimulatedMpu.write]

  @slots.rewrite()
}

// Takes the address of the byte that the unit refused, and the kind of access if that's known. A
// stray access stops the running task for good, and otherwise the byte's block is brought in.
//
// A fault that has no kind must be reported only once. If a slot allows its byte, the unit is taken
// to have refused it for lack of a right.
pub fn Switcher.handle_fault(edit self, address: u32, kind: AccessKind? = none) -> FaultOutcome
    uses Mpu {
  claim @has_handled(old self, address, kind, result)
  claim Mpu.write.calls.size == Int(result == :retry and not (old self).allows(address))
  claim never panics except [mpu.SimulatedMpu.write]  // Its count of writes has a guard.
  claim terminates

  id = @running else return :no_task
  edit task = @tasks[Int(id)]
  is_held = task.resident.any(held => held.allows(address))
  found = task.plan.cover.block_at(address)
  if found is not some(block) or not may_retry(block.rights(), kind, is_held) {
    task.is_stopped = true
    @running = none
    return :stopped(id)
  }

  // A fault that's reported twice mustn't evict anything, least of all if every slot is pinned.
  if is_held { return :retry }

  victim = task.next_victim
  task.next_victim = if victim > task.plan.pinned.size { victim - 1 } else { slot_count - 1 }
  task.resident[victim] = block
  @slots.put(victim, block)
  :retry
}

// Takes a whole access, for a kernel that can't tell which of its bytes was refused. It's handled
// as a fault on the first byte that the slots don't let through.
pub fn Switcher.handle_access_fault(
  edit self,
  address: u32,
  kind: AccessKind,
  size: AccessSize,
) -> FaultOutcome uses Mpu {
  spec refused = first_refused(old @slots.held, Access { kind, address, size })
  claim if refused is some(byte) {
    @has_handled(old self, byte, kind, result)
  } else {
    identical(self, old self) and result == if @running is none { :no_task } else { :retry }
  }

  claim Mpu.write.calls.size == Int(result == :retry and refused is not none)
  claim terminates

  // The simulated unit's count of writes has a guard. `stet prove` may say that this list isn't
  // needed, but proved.stet makes this call on that unit.
  claim never panics except [mpu.SimulatedMpu.write]

  id = @running else return :no_task
  first = first_refused(@slots.held, Access { kind, address, size }) else return :retry

  // If a slot allows that byte, it lacks the right, so a retry always brings a block in.
  prove if @declared(id) is some(task) and @allows(first) { not task.permits(first, kind) }
  @handle_fault(first, kind)
}

// Whether a fault on a byte with these rights can have come from an access that they permit.
fn may_retry(rights: Rights, kind: AccessKind?, is_held: Bool) -> Bool {
  if kind is some(known) { rights.permits(known) } else { not is_held or rights == :open }
}

// What a fault on this byte does to a switcher, however the fault is given.
pub spec fn Switcher.has_handled(
  self,
  before: Switcher,
  address: u32,
  kind: AccessKind?,
  outcome: FaultOutcome,
) -> Bool {
  is_outcome_right = if before.running is some(id) and before.declared(id) is some(declared) {
    is_retried = if kind is some(known) {
      declared.permits(address, known)
    } else if before.allows(address) {
      declared.permits(address, :write) and declared.permits(address, :fetch)
    } else {
      declared.declares(address)
    }

    if is_retried {
      outcome == :retry and @running == id and @allows(address)
    } else {
      outcome == :stopped(id) and @running is none
    }
  } else {
    outcome == :no_task and identical(self, before)
  }

  // The block that a fault brings in outlasts the next three, so four blocks can't evict each
  // other.
  keeps_new_block = if @running is some(id) and not before.allows(address) {
    @outlasts(id, address, 3) and every block in @blocks_of(id) {
      every other: Int {
        if block.allows(address) and block.allows(other) { @outlasts(id, other, 3) }
      }
    }
  } else {
    true
  }

  // It brings only the running task's blocks nearer to being evicted, and only by one fault.
  keeps_old_blocks = every id: TaskId {
    every other: Int {
      every faults in 0..=3 {
        if before.outlasts(id, other, faults + Int(before.running == id)) {
          @outlasts(id, other, faults)
        }
      }
    }
  }

  is_outcome_right and keeps_new_block and keeps_old_blocks and every id: TaskId {
    @is_stopped(id) == (before.is_stopped(id) or outcome == :stopped(id))
  }
}

// The task that was admitted under this id.
pub spec fn Switcher.declared(self, id: TaskId) -> Task? {
  if @tasks.get(Int(id)) is some(task) { task.plan.task } else { none }
}

// Whether every byte of those of the ranges that are hot is pinned for the task.
pub spec fn Switcher.pins_hot_bytes(self, id: TaskId, some_ranges: [Range]) -> Bool {
  every range in some_ranges {
    every byte in range.start..range.end {
      if range.is_hot { @is_pinned(id, byte) }
    }
  }
}

// Whether one of the blocks that the switcher has put in the slots allows this address.
pub spec fn Switcher.allows(self, address: Int) -> Bool { in_blocks(@slots.held, address) }

// The blocks that this task may have in the slots. A stack's needn't be among its cover's.
pub spec fn Switcher.blocks_of(self, id: TaskId) -> [Block] {
  if @tasks.get(Int(id)) is some(task) { task.plan.cover.blocks + task.plan.pinned } else { [] }
}

// Whether the slots allow this address whenever the task runs, even after this many more of its
// faults.
pub spec fn Switcher.outlasts(self, id: TaskId, address: Int, faults: Int) -> Bool {
  claim if result and @running == id { @allows(address) }

  @tasks.get(Int(id)) is some(task) and any position, block in task.resident {
    block.allows(address) and task.keeps(position, faults)
  }
}

// What the switcher remembers putting in this slot.
pub spec fn Switcher.block_in(self, slot: Slot) -> Block { @slots.block_in(slot) }

// Whether a unit's slots hold just what the switcher remembers putting there.
pub spec fn Switcher.matches(self, unit: [Block; slot_count]) -> Bool {
  claim result == every slot, block in unit { block == @block_in(slot) }
  claim if result {
    every address: Int { in_blocks(unit, address) == @allows(address) }
  }

  @slots.matches(unit)
}

// The running task can touch nothing that it didn't declare, and can always touch its stack. If
// it's urgent, or its blocks all fit, the slots allow all that it declared.
pub proof fn running_task_is_protected(switcher: Switcher, address: Int) {
  claim if switcher.running is some(id) {
    switcher.declared(id) is some(task)
      and not switcher.is_stopped(id)
      and (if switcher.allows(address) { task.declares(address) })
      and (if task.stack.start <= address < task.stack.end { switcher.allows(address) })
      and (if (task.is_urgent or task.fits_in(8)) and task.declares(address) {
        switcher.allows(address)
      })
  }

  // Each byte that has to be allowed is a pinned one.
  if switcher.running is some(id) {
    prove if switcher.is_pinned(id, address) { switcher.allows(address) }
  }
}

// Whichever slot decides about a byte, it lets through just what the running task's ranges permit.
// None lets a byte be both written and executed, unless the task declared it open.
pub proof fn every_slot_has_the_bytes_rights(switcher: Switcher, slot: Slot, address: Int) {
  spec block = switcher.block_in(slot)
  claim if switcher.running is some(id)
      and switcher.declared(id) is some(task)
      and block.allows(address) {
    (every kind: AccessKind { block.rights().permits(kind) == task.permits(address, kind) })
      and if block.rights().permits(:write) and block.rights().permits(:fetch) {
        any range in task.ranges + [task.stack] { range.has(address) and range.rights == :open }
      }
  }

  // Both claims follow from this, which otherwise takes a long search.
  prove if switcher.running is some(id)
      and switcher.declared(id) is some(task)
      and block.allows(address) {
    task.rights_at(address) == block.rights()
  }
}

// So a unit only refuses what the task's rights permit if no slot allows the byte.
pub proof fn unit_enforces_the_rights(
  switcher: Switcher,
  unit: SimulatedMpu,
  address: Int,
  kind: AccessKind,
) {
  require switcher.matches(unit.slots)

  claim if switcher.running is some(id) and switcher.declared(id) is some(task) {
    unit.permits(address, kind) == (switcher.allows(address) and task.permits(address, kind))
  }

  if unit.slots.find_last_where(block => block.allows(address)) is some(slot) {
    every_slot_has_the_bytes_rights(switcher, slot, address)
  }
}

// The switcher has the blocks in another order than the unit, but finds the byte that it refused.
internal proof fn switcher_finds_the_refused_byte(
  switcher: Switcher,
  unit: SimulatedMpu,
  access: Access,
) {
  require switcher.matches(unit.slots)

  claim if switcher.running is not none {
    first_refused(switcher.slots.held, access) == first_refused(unit.slots, access)
  }

  if switcher.running is none { return }
  prove every address: Int {
    slots_permit(switcher.slots.held, address, access.kind) == unit.permits(address, access.kind)
  } by {
    unit_enforces_the_rights(switcher, unit, address, access.kind)
  }
}

// A task never faults on a permitted access to a byte that's said to be pinned for it.
pub proof fn pinned_bytes_never_fault(
  switcher: Switcher,
  unit: SimulatedMpu,
  address: Int,
  kind: AccessKind,
) {
  require switcher.matches(unit.slots)

  claim if switcher.running is some(id)
      and switcher.declared(id) is some(task)
      and switcher.is_pinned(id, address) {
    unit.permits(address, kind) == task.permits(address, kind)
  }

  unit_enforces_the_rights(switcher, unit, address, kind)
}
