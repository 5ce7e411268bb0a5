// The switcher's own claims are about what it remembers of the slots. These show that its writes
// keep a unit equal to that, whatever the unit held at first. They're only here for their proofs.

import ./eightslots { FaultOutcome, Switcher, Task, TaskId }
import ./mpu { Mpu, SimulatedMpu }

pub fn start(edit unit: SimulatedMpu) -> Switcher {
  claim result.matches(unit.slots)

  with Mpu = edit unit { Switcher() }
}

pub fn admit(edit switcher: Switcher, unit: SimulatedMpu, task: Task) -> TaskId {
  claim if (old switcher).matches(unit.slots) { switcher.matches(unit.slots) }
  claim never uses Mpu

  switcher.admit(task)
}

pub fn switch_to(edit switcher: Switcher, edit unit: SimulatedMpu, id: TaskId) {
  claim if (old switcher).matches(old unit.slots) { switcher.matches(unit.slots) }
  claim never allocates

  with Mpu = edit unit { switcher.switch_to(id) }
}

pub fn handle_fault(
  edit switcher: Switcher,
  edit unit: SimulatedMpu,
  address: u32,
) -> FaultOutcome {
  claim if (old switcher).matches(old unit.slots) { switcher.matches(unit.slots) }
  claim never allocates

  with Mpu = edit unit { switcher.handle_fault(address) }
}
