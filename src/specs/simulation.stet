// The terms in which a simulation's claims are stated.

part of simulation

spec fn access_in(step: Step) -> Access? {
  match step {
    :switch_to(_) => none
    :read(address, size) | :access(address, size) => Access { kind: :read, address, size }
    :write(address, size) => Access { kind: :write, address, size }
    :fetch(address, size) => Access { kind: :fetch, address, size }
  }
}

// Whose turn it is after these steps, even if that task has been stopped.
spec fn turn_after(first: TaskId?, steps: [Step]) -> TaskId? {
  last = steps.last() else return first
  if last is :switch_to(id) { id } else { turn_after(first, steps[..steps.size - 1]) }
}

// Each stop names an access in its task's turn, its kind, and the first byte of it that lacks the
// right.
spec fn stops_are_true(stops: [Stop], start: Simulation, steps: [Step]) -> Bool {
  every stop in stops {
    steps.get(stop.step) is some(step)
      and access_in(step) is some(access)
      and turn_after(start.running, steps[..stop.step]) == stop.task
      and not start.switcher.is_stopped(stop.task)
      and start.switcher.declared(stop.task) is some(task)
      and is_first_stray(task, access, stop)
  }
}

// Each stray access gives a stop, unless its task had already been stopped.
spec fn stops_are_complete(stops: [Stop], start: Simulation, steps: [Step]) -> Bool {
  every number, step in steps {
    if access_in(step) is some(access)
        and turn_after(start.running, steps[..number]) is some(id)
        and start.switcher.declared(id) is some(task)
        and is_stray(task, access) {
      start.switcher.is_stopped(id) or any stop in stops { stop.task == id and stop.step <= number }
    }
  }
}

// The stops are in the trace's order, and no task has two.
spec fn stops_are_in_order(stops: [Stop]) -> Bool {
  every i, stop in stops {
    every j in 0..i { stops[j].step < stop.step and stops[j].task != stop.task }
  }
}

spec fn urgent_tasks_only_fault_to_stop(report: Report, switcher: Switcher) -> Bool {
  report.faults_by_task.size == switcher.task_count()
    and every number, faults in report.faults_by_task {
      if switcher.declared(TaskId(number)) is some(task) and task.is_urgent {
        faults == Int(has_stop(report.stops, TaskId(number)))
      }
    }
}

// The next run starts in the same turn, with the same tasks, and with just these ones newly
// stopped.
spec fn Simulation.carries_on_from(self, start: Simulation, steps: [Step], stops: [Stop]) -> Bool {
  turn = turn_after(start.running, steps)
  (if turn is some(id) and @switcher.is_stopped(id) { @running is none } else { @running == turn })
    and has_same_tasks(@switcher, start.switcher)
    and every id: TaskId {
      @switcher.is_stopped(id) == (start.switcher.is_stopped(id) or has_stop(stops, id))
    }
}

spec fn has_stop(stops: [Stop], id: TaskId) -> Bool {
  any stop in stops { stop.task == id }
}

spec fn has_same_tasks(later: Switcher, earlier: Switcher) -> Bool {
  every id: TaskId { identical(later.declared(id), earlier.declared(id)) }
}

spec fn adds_faults(earlier: [Int], later: [Int], id: TaskId, count: Int) -> Bool {
  later.size == earlier.size
    and later.sum() == earlier.sum() + count
    and every number, faults in later {
      faults == earlier[number] + if number == Int(id) { count } else { 0 }
    }
}

// Whether the task has the right to the access's first so many bytes.
spec fn is_permitted(task: Task, access: Access, size: Int) -> Bool {
  every offset in 0..size { task.permits(byte_at(access.address, offset), access.kind) }
}

spec fn is_stray(task: Task, access: Access) -> Bool { not is_permitted(task, access, access.size) }

spec fn is_first_stray(task: Task, access: Access, stop: Stop) -> Bool {
  offset = distance(access.address, stop.address)
  stop.kind == access.kind
    and offset < access.size
    and not task.permits(stop.address, access.kind)
    and is_permitted(task, access, offset)
}
