// Plays a trace of switches and accesses through the real switcher and a simulated unit. Only the
// unit's slots decide whether an access faults.

pub module

import ./eightslots { CannotRun, Switcher, Task, TaskId, TooManyBlocks, Uncoverable }
import ./mpu { Mpu, SimulatedMpu }
import ./src/block { blocks_split_no_granule, in_blocks }
import ./src/range { granule }

// The bytes in one load or store. That's at most a granule, so it needs at most two blocks.
pub type AccessSize = u8 where 1 <= it <= granule

pub type Step = switch_to(TaskId) | access(u32, AccessSize)

// The address is the access's first undeclared byte, and steps are numbered from 0 in each run.
pub data Stop { task: TaskId, address: u32, step: Size }

pub data Report {
  switch_writes: Int = 0,
  fault_writes: Int = 0,
  faults_by_task: List<Int>,  // These include the faults that stopped a task.
  stops: List<Stop> = [],
  skipped_steps: Int = 0,  // Switches to a stopped task, and accesses while no task was running.
}

pub fn Report.slot_writes(self) -> Int { @switch_writes + @fault_writes }

pub fn Report.faults(self) -> Int { @faults_by_task.sum() }

// The task has to have been admitted before the run.
pub fn Report.faults_of(self, task: TaskId) -> Int {
  require 0 <= Int(task) < @faults_by_task.size

  @faults_by_task[Int(task)]
}

// A trace may still give a turn to a task that was stopped. Nobody runs in that turn, whichever
// task has the slots, so that its accesses aren't blamed on the task that ran before.
pub unique type Simulation { switcher: Switcher, unit: SimulatedMpu, running: TaskId? = none }
  claim @switcher.matches(@unit.slots)
  claim @running is none or @running == @switcher.running

pub fn Simulation.new() -> Simulation {
  var unit = SimulatedMpu()
  switcher = with Mpu = edit unit { Switcher() }
  Simulation { switcher, unit }
}

pub fn Simulation.admit(edit self, task: Task) -> TaskId fails Uncoverable | TooManyBlocks {
  @switcher.admit(task)
}

// Reports on these steps alone. It carries on from where the last run ended, so a long trace can be
// given in parts. If a step names an unknown task, none of them is taken.
pub fn Simulation.run(edit self, steps: [Step]) -> Report fails CannotRun {
  claim terminates

  task_count = @switcher.task_count()
  for step in steps {
    if step is :switch_to(id) and not 0 <= Int(id) < task_count { fail :unknown_task(id) }
  }

  var report = Report { faults_by_task: List.filled(task_count, 0) }
  for number, step in steps {
    match step {
      :switch_to(id) => @switch_to(id, edit report)
      :access(address, size) => @access(address, size, number, edit report)
    }
  }

  report
}

fn Simulation.switch_to(edit self, id: TaskId, edit report: Report) {
  if @switcher.is_stopped(id) {
    @running = none
    report.skipped_steps += 1
    return
  }

  writes = @unit.writes
  with Mpu = edit @unit { @switcher.switch_to(id) }
  @running = id
  report.switch_writes += @unit.writes - writes
}

// Like a processor, this repeats the whole access after each fault.
fn Simulation.access(edit self, address: u32, size: AccessSize, step: Size, edit report: Report) {
  // An access to declared bytes gets through, even if it straddles two blocks.
  claim if old @running is some(id)
      and (old @switcher).declared(id) is some(declared)
      and not is_stray(declared, address, size) {
    @running == id and lets_through(@unit, address, size)
  }

  task = @running else {
    report.skipped_steps += 1
    return
  }

  spec next = next_granule(address)
  spec var retries = 0
  while first_refused(@unit, address, size) is some(refused) {
    decreases 2 - retries
    invariant @switcher.matches(@unit.slots) and @switcher.running == task
    invariant identical(@switcher.declared(task), (old @switcher).declared(task))

    // The first retry has a block that the second can't evict, so there's never a third.
    invariant match retries {
      0 => true
      1 => @switcher.outlasts_a_fault(address) or @switcher.outlasts_a_fault(next)
      else => retries == 2 and @switcher.allows(address) and @switcher.allows(next)
    }

    writes = @unit.writes
    outcome = with Mpu = edit @unit { @switcher.handle_fault(refused) }
    report.fault_writes += @unit.writes - writes
    report.faults_by_task[Int(task)] += 1
    if outcome is :stopped(_) {
      report.stops.push(Stop { task, address: refused, step })
      @running = none
      return
    }

    spec retries += 1
  }
}

// A block allows all of a granule or none of it, so this tries one byte of each. Addresses wrap
// around at the top of memory, as a processor's do.
fn first_refused(unit: SimulatedMpu, address: u32, size: AccessSize) -> u32? {
  claim if result is some(byte) {
    (byte == address or byte == next_granule(address))
      and not in_blocks(unit.slots, byte)
      and distance(address, byte) < size
      and lets_through(unit, address, distance(address, byte))
  } else {
    lets_through(unit, address, size)
  }

  if not unit.allows(address) { return address }
  left_in_granule = granule - address % granule
  next = address +% left_in_granule
  prove every offset in 0..32 {
    if offset < left_in_granule or in_blocks(unit.slots, next) {
      in_blocks(unit.slots, byte_at(address, offset))
    }
  } by {
    blocks_split_no_granule(
      unit.slots,
      if offset < left_in_granule { address } else { next },
      byte_at(address, offset),
    )
  }

  if size > left_in_granule and not unit.allows(next) { next } else { none }
}

spec fn byte_at(address: u32, offset: Int) -> Int { (address + offset) % (1 << 32) }

spec fn distance(from: u32, to: u32) -> Int { (Int(to) - from).floor_mod(1 << 32) }

spec fn next_granule(address: u32) -> Int { byte_at(address, 32 - address % 32) }

spec fn is_stray(task: Task, address: u32, size: Int) -> Bool {
  any offset in 0..size { not task.declares(byte_at(address, offset)) }
}

spec fn lets_through(unit: SimulatedMpu, address: u32, size: Int) -> Bool {
  every offset in 0..size { in_blocks(unit.slots, byte_at(address, offset)) }
}
