// Generates tasks, and traces for them to run.

import random
import /eightslots { Range, Rights, Task, TaskId, TooManyBlocks, Uncoverable }
import /simulation { Simulation, Step }
import ./plain { PlainTask, Refusal, kinds_of }
import ./samples { pages }

// Generated tasks share a few areas of memory, so that their ranges often meet and overlap. An area
// has 1,024 cells, so it may be anything from 32 KiB to the whole address space. Its ranges have
// any of its rights.
data Area { start: Int, cell_size: Int, rights: List<Rights> }

fn any_areas(has_rights: Bool, edit rng: random.Rng) -> List<Area> {
  List.filled_by(1 + rng.below(3), _ => {
    cell_size = if rng.chance(0.5) { 32 } else { 32 << rng.below(18) }
    highest = (1 << 32) - 1024 * cell_size
    starts = [0, highest, 32 * rng.below(highest / 32 + 1)]
    rights = if has_rights { rng.sample(Rights.all, 1 + rng.below(4)) } else { [Rights.open] }
    Area { start: starts[rng.below(3)], cell_size, rights }
  })
}

// About a third of these touch an end of their area.
fn any_range(areas: [Area], max_cells: Int, edit rng: random.Rng) -> Range {
  area = areas[rng.below(areas.size)]
  cells = 1 + rng.below(max_cells)
  first = (rng.below(1024 - cells + 512) - 256).clamp(0, 1024 - cells)
  start = area.start + first * area.cell_size
  Range(start, start + cells * area.cell_size, area.rights[rng.below(area.rights.size)])
}

fn any_ranges(areas: [Area], count: Size, edit rng: random.Rng) -> List<Range> {
  List.filled_by(count, _ => any_range(areas, 1 << rng.below(7), edit rng))
}

// Where one test's tasks lie, and a few ranges that several of them may list.
pub type Memory { areas: List<Area>, common: List<Range> }

// Without rights, every range is open.
pub fn any_memory(has_rights: Bool, edit rng: random.Rng) -> Memory {
  areas = any_areas(has_rights, edit rng)
  Memory { areas, common: any_ranges(areas, 4, edit rng) }
}

// A task of anything from no blocks to a few dozen. It may be one that has to be refused.
pub fn any_task(memory: Memory, edit rng: random.Rng) -> Task {
  var ranges = any_ranges(memory.areas, rng.below(1 + rng.below(20)), edit rng)
  ranges.append(rng.sample(memory.common, rng.below(4)))

  var whole = any_range(memory.areas, 1 << rng.below(11), edit rng)
  if whole.rights is :read_only | :code and rng.chance(0.9) { whole.rights = :data }
  ragged = Range(whole.start + rng.below(16), whole.end - rng.below(16), whole.rights)
  stack = match rng.below(10) {
    0 => Range { ..ragged, end: ragged.start }
    1 => Range(whole.end, whole.start, whole.rights)
    2 => ragged
    3 | 4 => {
      ranges.extend([Range { ..whole, end: ragged.start }, Range { ..whole, start: ragged.end }])
      ragged
    }
    else => whole
  }

  task = Task { stack, ranges, is_urgent: rng.chance(0.4) }
  if rng.chance(0.5) { task } else { with_any_marks(task, edit rng) }
}

// Marks anything from none of a task's ranges to all of them, and adds a hot part of one, which may
// be ragged or empty.
fn with_any_marks(task: Task, edit rng: random.Rng) -> Task {
  share = rng.float()
  var ranges = task.ranges.map(range => Range { ..range, is_hot: rng.chance(share) })
  if rng.choice(task.ranges) is some(whole) {
    start = whole.start + rng.below(whole.end - whole.start + 1)
    part = Range(start, start + rng.below(whole.end - start + 1), whole.rights, is_hot: true)
    ranges.insert(rng.below(ranges.size + 1), part)
  }

  Task { ..task, stack: Range { ..task.stack, is_hot: rng.chance(share) }, ranges }
}

// The stack's neighbors lie within a few of its sizes, so that their blocks often overlap its own.
// The pages leave the task too large to have them all pinned.
pub fn any_crowded_task(edit rng: random.Rng) -> Task {
  cells = 8 << rng.below(4)
  nearby = List.filled_by(2 + rng.below(8), _ => {
    size = 32 << rng.below(4)
    start = 0x2000_0000 + size * rng.below(cells * 32 / size)
    Range(start, start + size * (1 + rng.below(3)), if rng.chance(0.9) { :data } else { :open })
  })

  ranges = nearby[1..] + pages.first(12)
  with_any_marks(Task { stack: nearby[0], ranges: rng.sample(ranges, ranges.size) }, edit rng)
}

// Offers tasks until one is admitted. The plain version has to refuse the others for the same
// reason.
pub fn admit_any_task(edit simulation: Simulation, memory: Memory, edit rng: random.Rng) -> Task {
  loop {
    task = any_task(memory, edit rng)
    _ = simulation.admit(task) catch reason {
      refusal: Refusal = match reason {
        Uncoverable.invalid_range(_) => :invalid_range
        Uncoverable.writable_and_executable(byte) => :writable_and_executable(byte)
        Uncoverable.ragged_edge(_) => :ragged_edge
        TooManyBlocks.urgent_task(blocks) => :urgent_task(blocks)
        TooManyBlocks.stack(blocks) => :stack(blocks)
      }

      expect PlainTask(task) fails refusal
      continue
    }

    expect PlainTask(task) succeeds
    return task
  }
}

// Nearly every access is in a range of its task, which permits it. A few are of any kind, a few
// cross that range's edge or the top of memory, and a few go anywhere at all.
pub fn any_trace(tasks: [Task], turns: Size, edit rng: random.Rng) -> List<Step> {
  var steps = List<Step>()
  for _ in 0..turns {
    number = rng.below(tasks.size)
    steps.push(:switch_to(TaskId(number)))
    ranges = tasks[number].ranges + [tasks[number].stack]
    for _ in 0..rng.below(25) {
      range = ranges[rng.below(ranges.size)]
      size = 1 + rng.below((range.end - range.start).clamp(1, 32))
      address = match rng.below(200) {
        0 => range.start - 1
        1 => range.end - size + 1
        2 => rng.below(1 << 32)
        _ if range.start == range.end => continue
        else => range.start + rng.below(range.end - range.start - size + 1)
      }

      kinds = kinds_of(if rng.chance(0.02) { :open } else { range.rights })
      steps.push(match kinds[rng.below(kinds.size)] {
        :read if rng.chance(0.5) => :access(u32.wrap(address), u8(size))
        :read => :read(u32.wrap(address), u8(size))
        :write => :write(u32.wrap(address), u8(size))
        :fetch => :fetch(u32.wrap(address), u8(size))
      })
    }
  }

  steps
}

// Admits four tasks to a new simulation, and returns them with twelve turns for them to take.
pub fn any_workload(
  edit simulation: Simulation,
  has_rights: Bool,
  edit rng: random.Rng,
) -> (List<Task>, List<Step>) {
  memory = any_memory(has_rights, edit rng)
  tasks = List.filled_by(4, _ => admit_any_task(edit simulation, memory, edit rng))
  (tasks, any_trace(tasks, 12, edit rng))
}
