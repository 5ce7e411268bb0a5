// For tests that go through a simulation.

import /eightslots { AccessKind, Task, TaskId }
import /simulation { Report, Simulation, Step, Stop }
import ./samples { islands }

pub fn touch(island_number: Int) -> Step { :access(islands.start_of(island_number), 4) }

// Runs one step of a task's, in a simulation of its own.
pub fn run_alone(task: Task, step: Step) -> Report {
  var simulation = Simulation()
  _ = simulation.run([:switch_to(simulation.admit(task))])
  simulation.run([step])
}

pub fn stopped_at(address: u32, kind: AccessKind) -> Report {
  Report { faults_by_task: [1], stops: [Stop { task: TaskId(0), address, step: 0, kind }] }
}
