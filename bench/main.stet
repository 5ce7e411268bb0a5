// Times each of the package's jobs, at a terminal's size and far beyond it.

import random
import ../eightslots { Range, Task }
import ../simulation { Simulation, Step }

const step_count = 4_000_000

// Each range is too far from the others to share a block with them.
fn island(number: Int) -> Range { Range(number * 0x1000, number * 0x1000 + 64) }

fn print_time(label: Str, count: Int, start: MonotonicTime, detail: Str) {
  nanoseconds = (Clock.monotonic() - start).float_seconds() * 1e9 / F64(count)
  Console.print("{label.pad_end(42)}{nanoseconds.to_fixed(1).pad_start(7)} ns   {detail}")
}

fn time_run(label: Str, edit simulation: Simulation, steps: [Step]) {
  start = Clock.monotonic()
  report = simulation.run(steps)
  print_time(label, steps.size, start, "{report.slot_writes()} writes, {report.faults()} faults")
}

fn time_admission(range_count: Size, edit rng: random.Rng) {
  tasks = List.filled_by(1_000_000 / range_count, _ => {
    ranges = List.filled_by(range_count, _ => {
      first = 32 * rng.below((1 << 27) - 64)
      Range(first, first + 32 * (1 + rng.below(64)))
    })

    Task { stack: island(0), ranges }
  })

  var simulation = Simulation()
  start = Clock.monotonic()
  for task in tasks { _ = simulation.admit(task) }
  print_time("admitting a range, of {range_count}", 1_000_000, start, tasks.size.with_noun("task"))
}

// Each of 16 tasks fills the slots, with 4 blocks of its own and 4 of the 8 that are shared.
fn time_switches(edit rng: random.Rng) {
  var simulation = Simulation()
  common = List.filled_by(8, n => island(n))
  ids = List.filled_by(16, number => {
    own = List.filled_by(4, n => island(8 + 4 * number + n))
    simulation.admit(Task { stack: own[0], ranges: rng.sample(common, 4) + own[1..] })
  })

  steps = List.filled_by(step_count, _ => Step.switch_to(ids[rng.below(ids.size)]))
  time_run("a switch", edit simulation, steps)
}

fn time_accesses(block_count: Size, edit rng: random.Rng) {
  var simulation = Simulation()
  id = simulation.admit(Task {
    stack: island(0),
    ranges: List.filled_by(block_count, n => island(n)),
  })

  _ = simulation.run([:switch_to(id)])
  steps = List.filled_by(step_count, _ => Step.access(u32(island(rng.below(block_count)).start), 4))
  time_run("an access, to one of {block_count} blocks", edit simulation, steps)
}

fn main() {
  var rng = random.new(1)
  for range_count in [20, 1_000_000] { time_admission(range_count, edit rng) }
  time_switches(edit rng)
  for block_count in [8, 64, 1_000_000] { time_accesses(block_count, edit rng) }
}
