// A task switcher that stretches eight memory protection slots over any number of regions.
//
// A kernel provides the Mpu port, admits its tasks, and calls switch_to before it resumes one.

pub module

import ./mpu { Block, slot_count }
import ./src/range as ranges
import ./src/slots { Resident, Slots }
import ./src/task as tasks { Plan }

pub type Range = ranges.Range
pub type Task = tasks.Task
pub type TooManyBlocks = tasks.TooManyBlocks
pub type Uncoverable = ranges.Uncoverable

// Tasks are numbered from 0, in the order that they were admitted.
pub type TaskId = distinct Int

pub type CannotRun = unknown_task(TaskId)

pub CannotRun is Shown {
  fn text(self) -> Text {
    match self {
      :unknown_task(id) => "no task {Int(id)} has been admitted"
    }
  }
}

type Admitted { plan: Plan, resident: Resident }

pub unique type Switcher { tasks: List<Admitted>, slots: Slots, pub readonly running: TaskId? }

// Takes over the unit, and switches all of its slots off.
pub fn Switcher.new() -> Switcher uses mpu.Mpu {
  Switcher { tasks: [], slots: Slots.cleared(), running: none }
}

// Works out a task's blocks. It doesn't touch the unit, so a task can be added while another runs.
pub fn Switcher.admit(edit self, task: Task) -> TaskId fails Uncoverable | TooManyBlocks {
  plan = Plan(task)
  var resident = [Block.off(); slot_count]
  for position, block in plan.pinned { resident[position] = block }
  @tasks.push(Admitted { plan, resident })
  TaskId(@tasks.size - 1)
}

// Gives the slots to a task, and writes only those that differ.
pub fn Switcher.switch_to(edit self, id: TaskId) fails CannotRun uses mpu.Mpu {
  task = @tasks.get(Int(id)) else fail :unknown_task(id)
  @slots.load(task.resident)
  @running = id
}
