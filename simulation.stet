// Plays a trace of switches and accesses through the real switcher and a simulated unit. Only the
// unit's slots decide whether an access faults.

pub module

import ./eightslots { CannotRun, Switcher, Task, TaskId, TooManyBlocks, Uncoverable }
import ./mpu { Mpu, SimulatedMpu }
import ./src/range { granule }

// The bytes in one load or store. That's at most a granule, so it needs at most two blocks.
pub type AccessSize = u8 where 1 <= it <= granule

pub type Step = switch_to(TaskId) | access(u32, AccessSize)

// The address is the access's first undeclared byte, and steps are numbered from 0 in each run.
pub data Stop { task: TaskId, address: u32, step: Size }

pub data Report {
  switch_writes: Int = 0,
  fault_writes: Int = 0,
  faults_by_task: List<Int>,  // These include the faults that stopped a task.
  stops: List<Stop> = [],
  skipped_steps: Int = 0,  // Switches to a stopped task, and accesses while no task was running.
}

pub fn Report.slot_writes(self) -> Int { @switch_writes + @fault_writes }

pub fn Report.faults(self) -> Int { @faults_by_task.sum() }

// The task has to have been admitted before the run.
pub fn Report.faults_of(self, task: TaskId) -> Int {
  require 0 <= Int(task) < @faults_by_task.size

  @faults_by_task[Int(task)]
}

// A trace may still give a turn to a task that was stopped. Nobody runs in that turn, whichever
// task has the slots, so that its accesses aren't blamed on the task that ran before.
pub unique type Simulation { switcher: Switcher, unit: SimulatedMpu, running: TaskId? = none }

pub fn Simulation.new() -> Simulation {
  var unit = SimulatedMpu()
  switcher = with Mpu = edit unit { Switcher() }
  Simulation { switcher, unit }
}

pub fn Simulation.admit(edit self, task: Task) -> TaskId fails Uncoverable | TooManyBlocks {
  @switcher.admit(task)
}

// Reports on these steps alone. It carries on from where the last run ended, so a long trace can be
// given in parts. If a step names an unknown task, none of them is taken.
pub fn Simulation.run(edit self, steps: [Step]) -> Report fails CannotRun {
  task_count = @switcher.task_count()
  for step in steps {
    if step is :switch_to(id) and not 0 <= Int(id) < task_count { fail :unknown_task(id) }
  }

  var report = Report { faults_by_task: List.filled(task_count, 0) }
  for number, step in steps {
    match step {
      :switch_to(id) => @switch_to(id, edit report)
      :access(address, size) => @access(address, size, number, edit report)
    }
  }

  report
}

fn Simulation.switch_to(edit self, id: TaskId, edit report: Report) {
  if @switcher.is_stopped(id) {
    @running = none
    report.skipped_steps += 1
    return
  }

  writes = @unit.writes
  with Mpu = edit @unit { @switcher.switch_to(id) }
  @running = id
  report.switch_writes += @unit.writes - writes
}

// Like a processor, this repeats the whole access after each fault.
fn Simulation.access(edit self, address: u32, size: AccessSize, step: Size, edit report: Report) {
  task = @running else {
    report.skipped_steps += 1
    return
  }

  while first_refused(@unit, address, size) is some(refused) {
    writes = @unit.writes
    outcome = with Mpu = edit @unit { @switcher.handle_fault(refused) }
    report.fault_writes += @unit.writes - writes
    report.faults_by_task[Int(task)] += 1
    if outcome is :stopped(_) {
      report.stops.push(Stop { task, address: refused, step })
      @running = none
      return
    }
  }
}

// A block allows all of a granule or none of it, so this tries one byte of each. Addresses wrap
// around at the top of memory, as a processor's do.
fn first_refused(unit: SimulatedMpu, address: u32, size: AccessSize) -> u32? {
  if not unit.allows(address) { return address }
  left_in_granule = granule - address % granule
  next = address +% left_in_granule
  if size > left_in_granule and not unit.allows(next) { next } else { none }
}
