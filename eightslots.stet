// A task switcher that stretches eight memory protection slots over any number of regions.
//
// A kernel provides the Mpu port, admits its tasks, calls switch_to before it resumes one, and
// calls handle_fault or handle_access_fault when the unit refuses an access.

pub module

import ./mpu { Block, Mpu, SimulatedMpu, Slot, slot_count }
import ./src/access as accesses { Access, first_refused, slots_permit }
import ./src/block { blocks_split_no_granule, in_blocks }
import ./src/plan { Plan }
import ./src/range as ranges
import ./src/refusal
import ./src/rights
import ./src/slots { Position, Resident, Slots, moves_no_block }
import ./src/task as tasks

part src/specs/eightslots, src/proofs/eightslots

// Every write goes through the record of the slots, even in a method that's added later.
claim never uses Mpu except [Slots.cleared, Slots.put, Slots.rewrite]

pub type AccessKind = rights.AccessKind
pub type AccessSize = accesses.AccessSize
pub type Range = ranges.Range
pub type Rights = rights.Rights
pub type Task = tasks.Task
pub type TooManyBlocks = refusal.TooManyBlocks
pub type Uncoverable = refusal.Uncoverable

// Tasks are numbered from 0, in the order that they were admitted.
pub type TaskId = distinct Int

pub type CannotRun = unknown_task(TaskId) | stopped(TaskId)

pub CannotRun is Shown {
  fn text(self) -> Text {
    match self {
      :unknown_task(id) => "no task {Int(id)} has been admitted"
      :stopped(id) => "task {Int(id)} was stopped for a stray access"
    }
  }
}

pub type FaultOutcome =
  | retry            // A slot allows the address now, so the task can repeat its access.
  | stopped(TaskId)  // The access was a stray one. No task is running until the next switch.
  | no_task          // No task was running, so the fault is the kernel's own.

// A task's resident blocks begin with the pinned ones. Faults fill the other positions in turn,
// from the last one down, so they evict the oldest block. The unit doesn't say which are being
// used.
type Admitted { plan: Plan, resident: Resident, next_victim: Position, is_stopped: Bool = false }
  claim every position, block in @plan.pinned { @resident[position] == block }
  claim @plan.task.agrees_with(@resident)
  claim @next_victim >= @plan.pinned.size or @plan.pinned.size == slot_count

pub unique type Switcher { tasks: List<Admitted>, slots: Slots, pub readonly running: TaskId? }
  claim if @running is some(id) {
    @tasks.get(Int(id)) is some(task) and not task.is_stopped and @slots.held == task.resident
  }

  // No task's ranges or blocks ever change, and one that was stopped stays so.
  claim every method {
    every number, before in old @tasks {
      @tasks.get(number) is some(now)
        and identical(now.plan, before.plan)
        and (now.is_stopped or not before.is_stopped)
    }
  }

  // So what's said to be pinned for a task never changes.
  claim every method {
    every id: TaskId {
      every address: Int {
        if (old self).declared(id) is not none {
          @is_pinned(id, address) == (old self).is_pinned(id, address)
        }
      }
    }
  }

  // Nor does the hot byte that's said to be left out.
  claim every method {
    every id: TaskId {
      if (old self).declared(id) is not none {
        @first_hot_byte_left_out(id) == (old self).first_hot_byte_left_out(id)
      }
    }
  }

// Takes over the unit, and switches all of its slots off.
pub fn Switcher.new() -> Switcher uses Mpu {
  claim result.task_count() == 0 and result.running is none
  claim every address: Int { not result.allows(address) }

  Switcher { tasks: [], slots: Slots.cleared(), running: none }
}

pub fn Switcher.task_count(self) -> Size { @tasks.size }

pub fn Switcher.is_stopped(self, id: TaskId) -> Bool {
  @tasks.get(Int(id)) is some(task) and task.is_stopped
}

// Whether one of the task's pinned blocks allows this address. That's settled when it's admitted,
// so it doesn't matter whether the task is running, waiting or stopped.
pub fn Switcher.is_pinned(self, id: TaskId, address: Int) -> Bool {
  claim if @declared(id) is some(task) {
    (if result { task.declares(address) })
      and if task.stack.has(address) or task.fits_in(8) and task.declares(address) { result }
  } else {
    not result
  }

  claim if result and @running == id { @allows(address) }

  @tasks.get(Int(id)) is some(task) and task.plan.pinned.any(block => block.allows(address))
}

// The lowest byte that isn't pinned, in the task's earliest hot range that has one. Like what's
// pinned, that's settled when the task is admitted.
pub fn Switcher.first_hot_byte_left_out(self, id: TaskId) -> u32? {
  claim if @declared(id) is not some(task) {
    result is none
  } else if result is some(byte) {
    not @is_pinned(id, byte) and any at, range in task.ranges {
      range.is_hot
        and range.has(byte)
        and @pins_hot_bytes(id, task.ranges[..at] + [Range { ..range, end: byte }])
    }
  } else {
    @pins_hot_bytes(id, task.ranges + [task.stack])
  }

  task = try @tasks.get(Int(id))
  task.plan.first_hot_byte_left_out
}

// Works out a task's blocks. It doesn't touch the unit, so a task can be added while another runs.
pub fn Switcher.admit(edit self, task: Task) -> TaskId fails Uncoverable | TooManyBlocks {
  claim if succeeds {
    Int(result) == old @task_count()
      and identical(@declared(result), some(task))
      and not @is_stopped(result)
  } else {
    identical(self, old self)
  }

  // Every task that can be admitted is, and the reason that's given for a refusal is true.
  claim succeeds == task.is_admissible()
  claim if fails Uncoverable(reason) { task.is_uncoverable(reason) }
  claim if fails TooManyBlocks(reason) { task.has_too_many_blocks(reason) }

  claim @running == old @running and identical(@tasks[..old @tasks.size], old @tasks)
  claim never panics
  claim terminates

  plan = Plan(task)
  var resident = [Block.off(); slot_count]
  for position, block in plan.pinned { resident[position] = block }
  @tasks.push(Admitted { plan, resident, next_victim: slot_count - 1 })
  TaskId(@tasks.size - 1)
}

// Gives the slots to a task, and writes only those that differ.
pub fn Switcher.switch_to(edit self, id: TaskId) fails CannotRun uses Mpu {
  claim succeeds == (0 <= Int(id) < @task_count() and not @is_stopped(id))
  claim if succeeds { @running == id } else { identical(self, old self) }
  claim if fails CannotRun.stopped(named) { named == id and @is_stopped(id) }
  claim if fails CannotRun.unknown_task(named) { named == id and @declared(id) is none }
  claim identical(@tasks, old @tasks)

  // A slot is only written if it ends up different, and then just once.
  claim every Mpu.write(slot, block) returned _ {
    block != (old self).block_in(slot) and block == @block_in(slot)
  }

  claim before Mpu.write(slot, _) { not Mpu.write(slot, _) called }

  // No block is taken out of one slot and written to another, so fewer writes couldn't have put
  // these blocks in the unit.
  claim moves_no_block(old @slots, @slots)

  claim never panics except [mpu.SimulatedMpu.write]  // Its count of writes has a guard.
  claim terminates

  task = @tasks.get(Int(id)) else fail :unknown_task(id)
  if task.is_stopped { fail :stopped(id) }
  @slots.load(task.resident)
  @running = id
}

// Writes every slot again with what was last written there, for a unit that may have lost its
// slots, as in a deep sleep. A switch won't do, since it only writes what differs from the record.
pub fn Switcher.rewrite_slots(self) uses Mpu {
  claim Mpu.write.calls.size == 8
  claim every Mpu.write(slot, block) returned _ { block == @block_in(slot) }
  claim before Mpu.write(slot, _) { not Mpu.write(slot, _) called }
  claim terminates

  // The simulated unit's count of writes has a guard. `stet prove` may say that this list isn't
  // needed, but proved.stet makes this call on that unit.
  claim never panics except [mpu.SimulatedMpu.write]

  @slots.rewrite()
}

// Takes the address of the byte that the unit refused, and the kind of access if that's known. A
// stray access stops the running task for good, and otherwise the byte's block is brought in.
//
// A fault that has no kind must be reported only once. If a slot allows its byte, the unit is taken
// to have refused it for lack of a right.
pub fn Switcher.handle_fault(edit self, address: u32, kind: AccessKind? = none) -> FaultOutcome
    uses Mpu {
  claim @retries_or_stops_by_rights(old self, address, kind, result)
  claim @stops_only_as_reported(old self, result)
  claim @keeps_new_block(old self, address)
  claim @ages_blocks_by_one_fault(old self)
  claim Mpu.write.calls.size == Int(result == :retry and not (old self).allows(address))
  claim never panics except [mpu.SimulatedMpu.write]  // Its count of writes has a guard.
  claim terminates

  id = @running else return :no_task
  edit task = @tasks[Int(id)]
  is_held = task.resident.any(held => held.allows(address))
  found = task.plan.cover.block_at(address)
  if found is not some(block) or not may_retry(block.rights(), kind, is_held) {
    task.is_stopped = true
    @running = none
    return :stopped(id)
  }

  // A fault that's reported twice mustn't evict anything, least of all if every slot is pinned.
  if is_held { return :retry }

  victim = task.next_victim
  task.next_victim = if victim > task.plan.pinned.size { victim - 1 } else { slot_count - 1 }
  task.resident[victim] = block
  @slots.put(victim, block)
  :retry
}

// Takes a whole access, for a kernel that can't tell which of its bytes was refused. It's handled
// as a fault on the first byte that the slots don't let through.
pub fn Switcher.handle_access_fault(
  edit self,
  address: u32,
  kind: AccessKind,
  size: AccessSize,
) -> FaultOutcome uses Mpu {
  spec refused = first_refused(old @slots.held, Access { kind, address, size })
  claim if refused is some(byte) {
    @has_handled(old self, byte, kind, result)
  } else {
    identical(self, old self) and result == if @running is none { :no_task } else { :retry }
  }

  claim Mpu.write.calls.size == Int(result == :retry and refused is not none)
  claim terminates

  // The simulated unit's count of writes has a guard. `stet prove` may say that this list isn't
  // needed, but proved.stet makes this call on that unit.
  claim never panics except [mpu.SimulatedMpu.write]

  id = @running else return :no_task
  first = first_refused(@slots.held, Access { kind, address, size }) else return :retry

  // If a slot allows that byte, it lacks the right, so a retry always brings a block in.
  prove if @declared(id) is some(task) and @allows(first) { not task.permits(first, kind) }
  @handle_fault(first, kind)
}

// Whether a fault on a byte with these rights can have come from an access that they permit.
fn may_retry(rights: Rights, kind: AccessKind?, is_held: Bool) -> Bool {
  if kind is some(known) { rights.permits(known) } else { not is_held or rights == :open }
}
