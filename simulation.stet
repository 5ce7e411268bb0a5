// Plays a trace of switches and accesses through the real switcher and a simulated unit. Only the
// unit's slots decide whether an access faults.

pub module

import ./eightslots {
  AccessKind, CannotRun, Switcher, Task, TaskId, TooManyBlocks, Uncoverable,
  running_task_is_protected, unit_enforces_the_rights,
}
import ./mpu { Mpu, SimulatedMpu }
import ./src/access as accesses {
  Access, byte_at, distance, first_refused, lets_through, next_granule,
}

part src/specs/simulation, src/proofs/simulation

pub type AccessSize = accesses.AccessSize

pub type Step =
  | switch_to(TaskId)
  | read(u32, AccessSize)
  | write(u32, AccessSize)
  | fetch(u32, AccessSize)
  | access(u32, AccessSize)  // This counts as a read.

// The address is the access's first byte that lacks the right, and steps are numbered from 0 in
// each run.
pub data Stop { task: TaskId, address: u32, step: Size, kind: AccessKind = :read }

pub data Report {
  switch_writes: Int = 0,
  fault_writes: Int = 0,
  faults_by_task: List<Int>,  // These include the faults that stopped a task.
  stops: List<Stop> = [],
  skipped_steps: Int = 0,  // Switches to a stopped task, and accesses while no task was running.
}

pub fn Report.slot_writes(self) -> Int { @switch_writes + @fault_writes }

pub fn Report.faults(self) -> Int { @faults_by_task.sum() }

// A task that's unknown, or was admitted after the run, had no faults in it.
pub fn Report.faults_of(self, task: TaskId) -> Int { @faults_by_task.get(Int(task)) else 0 }

// A trace may still give a turn to a task that was stopped. Nobody runs in that turn, whichever
// task has the slots, so that its accesses aren't blamed on the task that ran before.
pub unique type Simulation { switcher: Switcher, unit: SimulatedMpu, running: TaskId? = none }
  claim @switcher.matches(@unit.slots)
  claim @running is none or @running == @switcher.running

pub fn Simulation.new() -> Simulation {
  var unit = SimulatedMpu()
  switcher = with Mpu = edit unit { Switcher() }
  Simulation { switcher, unit }
}

pub fn Simulation.admit(edit self, task: Task) -> TaskId fails Uncoverable | TooManyBlocks {
  claim succeeds == task.is_admissible() and @running == old @running
  claim if succeeds {
    identical(@switcher.declared(result), some(task))
      and not @switcher.is_stopped(result)
      and (old @switcher).declared(result) is none
  } else {
    identical(self, old self)
  }

  // The reason that's given for a refusal is true.
  claim if fails Uncoverable(reason) { task.is_uncoverable(reason) }
  claim if fails TooManyBlocks(reason) { task.has_too_many_blocks(reason) }

  // It adds no other task, and forgets neither a task nor a stop.
  claim every other: TaskId {
    if succeeds and other != result {
      identical(@switcher.declared(other), (old @switcher).declared(other))
        and @switcher.is_stopped(other) == (old @switcher).is_stopped(other)
    }
  }

  @switcher.admit(task)
}

// Whether one of the task's pinned blocks allows this address.
pub fn Simulation.is_pinned(self, id: TaskId, address: Int) -> Bool {
  @switcher.is_pinned(id, address)
}

// The lowest byte that isn't pinned, in the task's earliest hot range that has one.
pub fn Simulation.first_hot_byte_left_out(self, id: TaskId) -> u32? {
  @switcher.first_hot_byte_left_out(id)
}

// Reports on these steps alone. It carries on from where the last run ended, so a long trace can be
// given in parts. If a step names an unknown task, none of them is taken.
pub fn Simulation.run(edit self, steps: [Step]) -> Report fails CannotRun {
  spec start = old self
  claim fails == any step in steps {
    step is :switch_to(id) and start.switcher.declared(id) is none
  }

  claim if fails {
    identical(self, start)
      and fails CannotRun.unknown_task(id)
      and steps.has(:switch_to(id))
      and start.switcher.declared(id) is none
  }

  // The stops are just the stray accesses, and they're an urgent task's only faults.
  claim if succeeds { stops_are_true(result.stops, start, steps) }
  claim if succeeds { stops_are_complete(result.stops, start, steps) }
  claim if succeeds { stops_are_in_order(result.stops) }
  claim if succeeds { urgent_tasks_only_fault_to_stop(result, start.switcher) }

  // Each write is counted, and each fault either wrote one slot or stopped a task.
  claim if succeeds {
    result.switch_writes + result.fault_writes == @unit.writes - start.unit.writes
      and result.faults_by_task.sum() == result.fault_writes + result.stops.size
  }

  claim if succeeds { @carries_on_from(start, steps, result.stops) }
  claim terminates

  task_count = @switcher.task_count()
  for step in steps {
    if step is :switch_to(id) and not 0 <= Int(id) < task_count { fail :unknown_task(id) }
  }

  var report = Report { faults_by_task: List.filled(task_count, 0) }
  for number, step in steps {
    invariant @carries_on_from(start, steps[..number], report.stops)
    invariant stops_are_true(report.stops, start, steps[..number])

    match step {
      :switch_to(id) => @switch_to(id, edit report)
      :read(address, size) | :access(address, size) =>
        @access(Access { kind: :read, address, size }, number, edit report)
      :write(address, size) => @access(Access { kind: :write, address, size }, number, edit report)
      :fetch(address, size) => @access(Access { kind: :fetch, address, size }, number, edit report)
    }
  }

  report
}

fn Simulation.switch_to(edit self, id: TaskId, edit report: Report) {
  claim succeeds == (@switcher.declared(id) is not none)
  claim if succeeds {
    if @switcher.is_stopped(id) { @running is none } else { @running == id }
  }

  claim has_same_tasks(@switcher, old @switcher)
  claim every other: TaskId {
    @switcher.is_stopped(other) == (old @switcher).is_stopped(other)
  }

  claim if succeeds {
    report.switch_writes - old report.switch_writes == @unit.writes - old @unit.writes
  }

  if @switcher.is_stopped(id) {
    @running = none
    report.skipped_steps += 1
    return
  }

  writes = @unit.writes
  with Mpu = edit @unit { @switcher.switch_to(id) }
  @running = id
  report.switch_writes += @unit.writes - writes
}

// Like a processor, this repeats the whole access after each fault.
fn Simulation.access(edit self, access: Access, step: Size, edit report: Report) {
  claim (old report.stops).is_prefix_of(report.stops)
  claim if old @running is some(id) and (old @switcher).declared(id) is some(declared) {
    if is_stray(declared, access) {
      @running is none
        and report.stops.size == old report.stops.size + 1
        and report.stops.last() is some(stop)
        and stop.task == id
        and stop.step == step
        and is_first_stray(declared, access, stop)
    } else {
      // An access that's permitted gets through, even if it straddles two blocks.
      @running == id
        and report.stops == old report.stops
        and lets_through(@unit.slots, access, access.size)
    }
  } else {
    identical(self, old self)
      and report.stops == old report.stops
      and report.faults_by_task == old report.faults_by_task
  }

  claim if old @running is some(id) and (old @switcher).declared(id) is some(declared) {
    writes_made = @unit.writes - old @unit.writes
    adds_faults(
      old report.faults_by_task,
      report.faults_by_task,
      id,
      writes_made + Int(@running is none),
    ) and (writes_made == 0 or not declared.is_urgent)
  }

  claim report.fault_writes - old report.fault_writes == @unit.writes - old @unit.writes
  claim has_same_tasks(@switcher, old @switcher)
  claim every id: TaskId {
    @switcher.is_stopped(id)
      == ((old @switcher).is_stopped(id) or old @running == id and @running is none)
  }

  task = @running else {
    report.skipped_steps += 1
    return
  }

  spec address = access.address
  spec next = next_granule(address)
  spec var retries = 0
  while first_refused(@unit.slots, access) is some(refused) {
    decreases 2 - retries
    invariant @switcher.matches(@unit.slots) and @switcher.running == task
    invariant @unit.writes == old @unit.writes + retries

    // The first retry has a block that the second can't evict, so there's never a third.
    invariant match retries {
      0 => true
      1 => @switcher.outlasts(task, address, 1) or @switcher.outlasts(task, next, 1)
      else => retries == 2 and @switcher.allows(address) and @switcher.allows(next)
    }

    // The unit only lets permitted bytes through, and only refuses one that no slot allows.
    proof lets_through_what_is_permitted(@switcher, @unit, access, distance(address, refused))
    proof unit_enforces_the_rights(@switcher, @unit, refused, access.kind)

    // So an urgent task's fault never brings a block in.
    proof running_task_is_protected(@switcher, refused)

    writes = @unit.writes
    spec before = @switcher
    outcome = with Mpu = edit @unit { @switcher.handle_fault(refused, access.kind) }
    report.fault_writes += @unit.writes - writes
    report.faults_by_task[Int(task)] += 1
    if outcome is :stopped(_) {
      // The refused byte is one of the access's own, so the access is a stray one.
      prove byte_at(address, distance(address, refused)) == refused
      prove @switcher.declared(task) is some(declared) and is_stray(declared, access)
      report.stops.push(Stop { task, address: refused, step, kind: access.kind })
      @running = none
      return
    }

    prove not before.allows(refused)

    // This block outlasts the next fault, and the one before has outlasted this one.
    prove @switcher.outlasts(task, refused, 1)
    prove every byte: Int {
      if before.outlasts(task, byte, 1) { @switcher.allows(byte) }
    } by {
      prove @switcher.outlasts(task, byte, 0)
    }

    spec retries += 1
  }

  proof lets_through_what_is_permitted(@switcher, @unit, access, access.size)
}
