// The switcher's own claims are about what it remembers of the slots. These show that its writes
// keep a unit equal to that, whatever the unit held at first, and then that no instruction faults
// forever. They're only here for their proofs.

import ./eightslots { AccessKind, FaultOutcome, Switcher, Task, TaskId }
import ./mpu { Block, Mpu, SimulatedMpu }
import ./src/block { blocks_split_no_granule }

pub fn start(edit unit: SimulatedMpu) -> Switcher {
  claim result.matches(unit.slots)

  with Mpu = edit unit { Switcher() }
}

pub fn admit(edit switcher: Switcher, unit: SimulatedMpu, task: Task) -> TaskId {
  claim if (old switcher).matches(unit.slots) { switcher.matches(unit.slots) }
  claim never uses Mpu

  switcher.admit(task)
}

pub fn switch_to(edit switcher: Switcher, edit unit: SimulatedMpu, id: TaskId) {
  claim if (old switcher).matches(old unit.slots) { switcher.matches(unit.slots) }
  claim never allocates

  with Mpu = edit unit { switcher.switch_to(id) }
}

pub fn handle_fault(
  edit switcher: Switcher,
  edit unit: SimulatedMpu,
  address: u32,
  kind: AccessKind? = none,
) -> FaultOutcome {
  claim if (old switcher).matches(old unit.slots) { switcher.matches(unit.slots) }
  claim never allocates

  with Mpu = edit unit { switcher.handle_fault(address, kind) }
}

pub type Call = admit(Task) | switch_to(TaskId) | fault(u32)

// Makes any calls at all while one task is held up at an instruction, and counts that task's
// faults. Each is on a byte that the unit refuses, in one of the four blocks that the instruction
// needs. There's never a fifth, and the task isn't stopped, so the instruction gets through.
pub fn faults_on_one_instruction(
  edit switcher: Switcher,
  edit unit: SimulatedMpu,
  id: TaskId,
  needed: [Block; 4],
  calls: [Call],
) -> Int {
  proved require switcher.matches(unit.slots)
  proved require every block in needed { switcher.blocks_of(id).has(block) }

  claim succeeds and result <= 4
  claim switcher.is_stopped(id) == (old switcher).is_stopped(id)

  var faults = 0, is_brought_in = [false; 4]
  for call in calls {
    invariant switcher.matches(unit.slots)
    invariant switcher.blocks_of(id) == (old switcher).blocks_of(id)
    invariant switcher.is_stopped(id) == (old switcher).is_stopped(id)

    // Each fault brought in a different block, which is sure to stay until the fourth is handled.
    invariant faults == is_brought_in.count_of(true)
    invariant every at, block in needed {
      every address: Int {
        if is_brought_in[at] and block.allows(address) {
          switcher.outlasts(id, address, 4 - faults)
        }
      }
    }

    match call {
      :admit(task) => _ = admit(edit switcher, unit, task) catch _ {}
      :switch_to(next) => switch_to(edit switcher, edit unit, next) catch _ {}
      :fault(address) if switcher.running != id =>
        _ = handle_fault(edit switcher, edit unit, address)
      :fault(address) => {
        at = needed.find_where(block => block.allows(address)) else continue
        if unit.allows(address) { continue }

        // The blocks that were brought in are all still there, so this is another of the four.
        prove not switcher.allows(address)
        prove not is_brought_in[at]
        prove 0 <= faults <= 3
        spec before = switcher
        _ = handle_fault(edit switcher, edit unit, address)

        // It will outlast the faults that are left, and so will they.
        prove switcher.running == id
        prove every other: Int {
          if needed[at].allows(other) { switcher.outlasts(id, other, 3 - faults) }
        }

        prove every other: Int {
          if before.outlasts(id, other, 4 - faults) { switcher.outlasts(id, other, 3 - faults) }
        }

        is_brought_in[at] = true
        faults += 1
      }
    }
  }

  faults
}

// A declared run of 32 aligned bytes is all in one block, so an instruction that touches four such
// runs needs at most four blocks.
pub proof fn one_block_has_each_run(switcher: Switcher, id: TaskId, address: u32) {
  claim if switcher.declared(id) is some(task) and task.declares(address) {
    any block in switcher.blocks_of(id) {
      every other: u32 {
        if other / 32 == address / 32 { block.allows(other) }
      }
    }
  }

  if switcher.blocks_of(id).first_where(block => block.allows(address)) is some(block) {
    prove every other: u32 {
      if other / 32 == address / 32 { block.allows(other) }
    } by {
      blocks_split_no_granule([block], address, other)
    }
  }
}
