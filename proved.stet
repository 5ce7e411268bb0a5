// Claims about several calls, on functions that make those calls and are only here to be proved.
//
// The switcher's own claims are about what it remembers of the slots. These show that its writes
// keep a unit equal to that, whatever the unit held at first, and then that no instruction faults
// forever and no question panics.

import ./eightslots {
  AccessKind, FaultOutcome, Switcher, Task, TaskId, switcher_finds_the_refused_byte,
  unit_enforces_the_rights,
}
import ./mpu { Block, Mpu, SimulatedMpu }
import ./simulation { Report, Simulation }
import ./src/access { Access, AccessSize, first_refused }

pub fn start(edit unit: SimulatedMpu) -> Switcher {
  claim result.matches(unit.slots)

  with Mpu = edit unit { Switcher() }
}

pub fn admit(edit switcher: Switcher, unit: SimulatedMpu, task: Task) -> TaskId {
  claim if (old switcher).matches(unit.slots) { switcher.matches(unit.slots) }
  claim never uses Mpu

  switcher.admit(task)
}

pub fn switch_to(edit switcher: Switcher, edit unit: SimulatedMpu, id: TaskId) {
  claim if (old switcher).matches(old unit.slots) { switcher.matches(unit.slots) }
  claim never allocates

  with Mpu = edit unit { switcher.switch_to(id) }
}

pub fn handle_fault(
  edit switcher: Switcher,
  edit unit: SimulatedMpu,
  fault: Fault,
) -> FaultOutcome {
  claim if (old switcher).matches(old unit.slots) { switcher.matches(unit.slots) }
  claim never allocates

  with Mpu = edit unit {
    match fault.given_as {
      :address_alone => switcher.handle_fault(fault.address)
      :address_and_kind => switcher.handle_fault(fault.address, fault.kind)
      :access(start, size) => switcher.handle_access_fault(start, fault.kind, size)
    }
  }
}

// A deep sleep leaves anything at all in the unit. Afterwards the slots are just as they were, and
// so is the switcher, which is only read. Those are all that a task's fate depends on.
pub fn sleep_and_wake(switcher: Switcher, edit unit: SimulatedMpu, left: [Block; 8]) {
  claim switcher.matches(unit.slots)
  claim if switcher.matches(old unit.slots) { unit.slots == old unit.slots }
  claim never allocates

  with Mpu = edit unit {
    for slot, block in left { Mpu.write(slot, block) }
    switcher.rewrite_slots()
  }
}

// A byte that the unit refuses, and what the kernel can tell the switcher about it.
pub data Fault { address: u32, kind: AccessKind, given_as: GivenAs }

// An access is given by its first byte and a size, which may be more than the task asked for.
pub type GivenAs = address_alone | address_and_kind | access(u32, AccessSize)

pub type Call = admit(Task) | switch_to(TaskId) | fault(Fault) | sleep([Block; 8])

pub data Tally { retries: Int, stopped_for: Fault? = none }

fn Fault.is_raised_by(self, unit: SimulatedMpu) -> Bool {
  if @given_as is :access(start, size) {
    first_refused(unit.slots, Access { kind: @kind, address: start, size }) == @address
  } else {
    not unit.permits(@address, @kind)
  }
}

// Makes any calls at all while one task is held up at an instruction, and follows that task's
// faults. Each is an access that the unit refuses, in one of the four blocks that the instruction
// needs. There's never a fifth retry, and the task is only stopped for an access that it has no
// right to. So a permitted instruction gets through, and a forbidden one ends in a stop.
pub fn faults_on_one_instruction(
  edit switcher: Switcher,
  edit unit: SimulatedMpu,
  id: TaskId,
  needed: [Block; 4],
  calls: [Call],
) -> Tally {
  proved require switcher.matches(unit.slots)
  proved require every block in needed { switcher.blocks_of(id).has(block) }

  claim succeeds and result.retries <= 4
  claim if result.stopped_for is some(fault) {
    switcher.is_stopped(id)
      and (old switcher).declared(id) is some(task)
      and not task.permits(fault.address, fault.kind)
  } else {
    switcher.is_stopped(id) == (old switcher).is_stopped(id)
  }

  var faults = 0, is_brought_in = [false; 4]
  for call in calls {
    invariant switcher.matches(unit.slots)
    invariant switcher.blocks_of(id) == (old switcher).blocks_of(id)
    invariant identical(switcher.declared(id), (old switcher).declared(id))
    invariant switcher.is_stopped(id) == (old switcher).is_stopped(id)

    // Each fault brought in a different block, which is sure to stay until the fourth is handled.
    invariant faults == is_brought_in.count_of(true)
    invariant every at, block in needed {
      every address: Int {
        if is_brought_in[at] and block.allows(address) {
          switcher.outlasts(id, address, 4 - faults)
        }
      }
    }

    match call {
      :admit(task) => _ = admit(edit switcher, unit, task) catch _ {}
      :switch_to(next) => switch_to(edit switcher, edit unit, next) catch _ {}
      :sleep(left) => sleep_and_wake(switcher, edit unit, left)
      :fault(fault) if switcher.running != id => _ = handle_fault(edit switcher, edit unit, fault)
      :fault(fault) => {
        address = fault.address
        at = needed.find_where(block => block.allows(address)) else continue
        if not fault.is_raised_by(unit) { continue }

        proof unit_enforces_the_rights(switcher, unit, address, fault.kind)
        if fault.given_as is :access(start, size) {
          proof switcher_finds_the_refused_byte(switcher, unit, Access {
            kind: fault.kind,
            address: start,
            size,
          })
        }

        spec before = switcher
        if handle_fault(edit switcher, edit unit, fault) != :retry {
          return Tally { retries: faults, stopped_for: fault }
        }

        // The blocks that were brought in are all still there, so this is another of the four.
        prove not before.allows(address)
        prove not is_brought_in[at]
        prove 0 <= faults <= 3

        // It will outlast the faults that are left, and so will they.
        prove switcher.running == id
        prove every other: Int {
          if needed[at].allows(other) { switcher.outlasts(id, other, 3 - faults) }
        }

        prove every other: Int {
          if before.outlasts(id, other, 4 - faults) { switcher.outlasts(id, other, 3 - faults) }
        }

        is_brought_in[at] = true
        faults += 1
      }
    }
  }

  Tally { retries: faults }
}

// A caller can come by any id at all, so no question about a task may panic.
pub fn ask_about(
  id: TaskId,
  address: Int,
  switcher: Switcher,
  simulation: Simulation,
  report: Report,
) {
  claim never panics

  _ = (switcher.is_stopped(id), switcher.is_pinned(id, address))
  _ = (simulation.is_pinned(id, address), report.faults_of(id))
  _ = (switcher.first_hot_byte_left_out(id), simulation.first_hot_byte_left_out(id))
}
