# eightslots

A task switcher for a small processor with no paging and eight memory protection slots. Each slot guards an aligned power-of-two block, whose eighths can be switched off.

You give it each task's byte ranges. It covers them exactly with the fewest blocks, and at a switch it writes only the slots that differ. If a task's blocks all fit, they're all pinned, and it never faults on its own bytes. An urgent task is admitted only then. Any other task has its stack pinned, and its other blocks are brought in on faults.

Add it to a program with `stet add DIR terminal/eightslots`, where DIR is this folder.

## Simulate a run

```stet
import terminal/eightslots { Range, Task }
import terminal/eightslots/simulation { Simulation }

fn main() {
  var board = Simulation()
  keypad = Range(0x4001_0000, 0x4001_0400)  // A range leaves out its end.
  pin_pad = board.admit(Task { stack: Range(0x1000, 0x1400), ranges: [keypad], is_urgent: true })
  coupons = board.admit(Task { stack: Range(0x2000, 0x2600) })

  report = board.run([
    :switch_to(pin_pad),
    :access(0x4001_0000, 4),  // An address, and a size in bytes.
    :switch_to(coupons),
    :access(0x4001_0000, 4),
  ])

  // This prints "writes: 4, faults: 1", and then "task 1 stopped at step 3".
  Console.print("writes: {report.slot_writes()}, faults: {report.faults()}")
  for stop in report.stops { Console.print("task {Int(stop.task)} stopped at step {stop.step}") }
}
```

demo/main.stet is a larger example, which `stet run demo/main.stet` runs.

## Drive a protection unit

A kernel provides the `Mpu` port, which has one operation. This provider prints what an ARMv7-M unit's registers would be given.

```stet
import terminal/eightslots { Range, Switcher, Task }
import terminal/eightslots/mpu { Block, Mpu, Slot }

type Registers {}

Registers is Mpu {
  fn write(self, slot: Slot, block: Block) {
    fields = "ADDR={block.base().hex(8)} SIZE={block.order() - 1} SRD={(~block.eighths()).hex(2)}"
    Console.print("slot {slot}: {if block.eighths() == 0 { "disabled" } else { fields }}")
  }
}

fn main() {
  with Mpu = Registers {} {
    var switcher = Switcher()  // This disables all eight slots.
    task = switcher.admit(Task { stack: Range(0x2000_0000, 0x2000_0600) })
    switcher.switch_to(task)

    match switcher.handle_fault(0x2000_0600) {
      :retry => Console.print("resume the task, and let it repeat the access")
      :stopped(id) => Console.print("task {Int(id)} strayed, so switch to another")
      :no_task => Console.print("the kernel itself faulted")
    }
  }
}
```

| Call | It fails with | When |
|-|-|-|
| `admit` | `Uncoverable.ragged_edge` | The task's bytes, taken together, start or end off a multiple of 32. |
| | `Uncoverable.invalid_range` | A range runs backward, or leaves the 32-bit address space. |
| | `TooManyBlocks.urgent_task` | An urgent task needs more than eight blocks. |
| | `TooManyBlocks.stack` | A task that isn't urgent needs more than eight blocks, and its stack more than four. |
| `switch_to` | `CannotRun` | The task is unknown, or was stopped. |

One instruction can need four blocks at once, two for its fetch and two for its access. So in a task of more than eight blocks, the stack may take only four of the slots. An instruction that needs more than four blocks isn't provided for, and `handle_fault` may say `:retry` to it forever.

If a task is refused with `TooManyBlocks.stack`, align its stack. A stack of up to 16 KiB that starts and ends on multiples of 256 never needs more than four blocks. A larger one needs just one block if its size is a power of two, and it's aligned to that size.

A call that fails changes nothing. Choosing the next task, and saving its registers, are the kernel's jobs. Stet has no 32-bit target yet, so the package has only run against a simulated unit.

## Speed

On a desktop-class processor, a simulated switch between tasks of eight blocks takes about 50 ns, and so does a fault in a task of 64 blocks. Admission takes about 0.4 µs a range. A task of a million ranges is admitted in half a second, and a fault among a million blocks takes 1.3 µs. To time them, build the benchmark with `stet build bench/main.stet -o tmp/bench`.

## What's proved

These hold for any tasks, and after any sequence of calls. They assume that the unit stores what it's written, that nothing else writes to it, and that the kernel runs only the task that `running` names, and only between calls.

**Protection**
- The slots allow the running task no byte outside its declared ranges.
- They always allow all of its stack. If it's urgent, or eight blocks can cover it, they allow every byte that it declared.
- After a fault on a declared byte, the slots allow that byte. A fault on any other byte stops the task, and nothing else does. A stopped task can't be switched to again.
- A switch is refused just when its task is unknown or stopped, and says which. That changes nothing, and nor does a fault while no task is running.

**Faults**
- The block that a fault brings in outlasts its task's next three faults.
- An instruction whose bytes are in four of its task's blocks, or fewer, gets through after at most four faults. That's so whatever the task faulted on before, and even if other tasks are admitted, run or fault in between.
- Declared bytes in one aligned run of 32 are all in one block, so that covers any instruction that touches only declared bytes, in at most four such runs.

**Admission**
- An admitted task's blocks cover exactly its bytes, no byte is in two of them, and no exact cover has fewer.
- A task is refused if one of the four reasons in the table holds, and is admitted otherwise. The blocks that it "needs" are the fewest in any exact cover, and for a stack, the fewest that allow all of it and nothing undeclared.
- A task of more than eight blocks has no more pinned than its stack needs.
- A refusal's reason is true as the table gives it, from a switcher and from a simulation alike. It names a range of the task's that really is invalid, an edge that really is ragged, or the number of blocks that really are needed.
- Admitting a task leaves the others' ranges and stops alone, and a refusal changes nothing.

**Writes**
- A switch writes each slot that ends up different once, and writes no other. It never takes a block out of one slot to write it to another.
- A fault writes one slot if it brings a block in, and otherwise none.

**Simulated runs**
- Every run ends, and it fails just when its trace names an unknown task. The failure names such a task.
- An access to declared bytes gets through, even if it straddles two blocks or wraps around memory.
- Each stop names an access that its task made, and the first byte of it that the task didn't declare.
- Each stray access gives a stop, unless its task was already stopped. The stops are in order, and no task has two.
- An urgent task has one fault if the run stopped it, and otherwise none.
- The report's writes add up to those that the unit was given. Its faults add up to its fault writes plus its stops.

**Ending**
- A switcher's `admit`, `switch_to` and `handle_fault` always end and never panic, and the last two never allocate, if the same is true of the port's provider.

The proofs take it that hardware reads a block as `allows_just_its_eighths` in src/block.stet says. That the unit holds what the switcher remembers is proved on the simulated unit, for each of today's calls, in proved.stet. A new call would need a few lines there.

## What's only tested

- That a fault evicts the oldest unpinned block, and that a task keeps its blocks from one turn to the next.
- That an instruction of more than four blocks gets through if the stack leaves a slot for each.
- That a stack of up to 16 KiB on multiples of 256 needs at most four blocks, and an aligned power of two needs one.
- That a task of more than eight blocks starts with only its stack's blocks, and that unused slots are switched off.
- A run's exact counts of writes, of each ordinary task's faults, and of skipped steps, and the report's three methods that read them.
- That a run doesn't panic. Its counts are checked for overflow at run time.

Generated runs are compared with a plain version that shares no logic with the package. They have ranges at any scale and at both ends of memory, stacks that are empty, ragged or too large, and tasks that are admitted between runs.
