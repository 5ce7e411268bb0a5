# eightslots

This package switches tasks on a small processor that has no paging and eight memory protection slots, as ARMv7-M does. Each slot guards an aligned power-of-two block, whose eighths can be switched off. Addresses have 32 bits, and the smallest eighth is 32 bytes.

You give it each task's byte ranges and rights. It covers them exactly with the fewest blocks, and at a switch it writes only the slots that differ. A task that touches anything else is stopped.

If a task's blocks all fit in the slots, they're all *pinned*, which means that they're there whenever it runs. An urgent task is admitted only then. A larger task starts with only its stack and its hot ranges pinned. Faults bring in its other blocks, and evict the oldest that isn't pinned.

## Simulate a run

Add the package to a program with `stet add DIR terminal/eightslots`, where DIR is this folder. Then put this in src/main.stet, and type `stet run`.

```stet
import terminal/eightslots { Range, Task }
import terminal/eightslots/simulation { Simulation }

fn main() {
  var board = Simulation()
  code = Range(0x8000, 0xc000, :code)  // A range leaves out its end.
  keypad = Range(0x4001_0000, 0x4001_0400, :data)
  pin_pad = board.admit(Task {
    stack: Range(0x1000, 0x1400, :data),
    ranges: [code, keypad],
    is_urgent: true,
  })

  coupons = board.admit(Task { stack: Range(0x2000, 0x2600, :data), ranges: [code] })

  report = board.run([
    :switch_to(pin_pad),
    :fetch(0x8000, 4),  // An address, and a size in bytes.
    :read(0x4001_0000, 4),
    :switch_to(coupons),
    :write(0x8000, 4),
  ])

  // This prints "writes: 5, faults: 1", and then "task 1 stopped for a write at step 4".
  Console.print("writes: {report.slot_writes()}, faults: {report.faults()}")
  for stop in report.stops {
    Console.print("task {Int(stop.task)} stopped for a {stop.kind.name} at step {stop.step}")
  }
}
```

In this folder, `stet run demo/main.stet` runs a larger example.

## Declare a task

| A range that's | can be read | written | executed |
|-|-|-|-|
| `:read_only` | yes | | |
| `:data` | yes | yes | |
| `:code` | yes | | yes |
| `:open`, the default | yes | yes | yes |

Where a task's ranges overlap, its stack included, a byte has every right that any of them gives. So a read-only range inside a data range protects nothing. Bytes whose rights differ take separate blocks.

`admit` refuses a task for the first of these reasons that holds.

| It fails with | When |
|-|-|
| `Uncoverable.invalid_range` | A range runs backward or leaves the address space, or the stack is read-only or code. |
| `Uncoverable.writable_and_executable` | A byte is in both data and code, and in nothing open. |
| `Uncoverable.ragged_edge` | The rights change, begin or end at an address that isn't a multiple of 32. |
| `TooManyBlocks.urgent_task` | An urgent task needs more than eight blocks. |
| `TooManyBlocks.stack` | Another task needs more than eight blocks, and its stack more than four. |

To avoid the last, align the stack and give all of its bytes the same rights. It then needs at most four blocks if it has up to 16 KiB and both ends are multiples of 256. It needs just one if it's an aligned power of two.

To have a range pinned in a task of more than eight blocks, mark it hot, as in `Range(0x8000, 0xc000, :code, is_hot: true)`. Such a task has at most four blocks pinned, since one instruction can need the other four slots. The stack's blocks come first, then earlier hot ranges, and within a range, lower bytes.

A hot range that doesn't fit is no error, so ask a switcher or a simulation. `first_hot_byte_left_out(task)` gives the lowest byte that isn't pinned in the earliest hot range that has one, or none. `is_pinned(task, address)` answers for any one byte.

## Drive a protection unit

A kernel provides the `Mpu` port, and calls a `Switcher`. Choosing the next task and saving its registers are the kernel's jobs. This provider prints what an ARMv7-M unit's registers would be given.

```stet
import terminal/eightslots { Range, Switcher, Task }
import terminal/eightslots/mpu { Block, Mpu, Slot }

type Registers {}

Registers is Mpu {
  fn write(self, slot: Slot, block: Block) {
    fields = "ADDR={block.base().hex(8)} SIZE={block.order() - 1} SRD={(~block.eighths()).hex(2)}"

    // With AP=010, the task can only read, and the kernel can still write.
    rights = block.rights()
    access = "AP={if rights.can_write { "011" } else { "010" }} XN={Int(not rights.can_execute)}"
    setting = if block.eighths() == 0 { "disabled" } else { "{fields} {access}" }
    Console.print("slot {slot}: {setting}")
  }
}

fn main() {
  with Mpu = Registers {} {
    var switcher = Switcher()  // This disables all eight slots.
    task = switcher.admit(Task { stack: Range(0x2000_0000, 0x2000_0600, :data) })
    switcher.switch_to(task)

    // This task jumps into its stack, so it's stopped.
    program_counter: u32 = 0x2000_0100
    match switcher.handle_access_fault(program_counter, :fetch, 4) {
      :retry => Console.print("resume the task, and let it repeat the access")
      :stopped(id) => Console.print("task {Int(id)} strayed, so switch to another")
      :no_task => Console.print("the kernel itself faulted")
    }
  }
}
```

If the unit may have lost its slots, as in a deep sleep, call `switcher.rewrite_slots()` before you resume a task. A switch won't restore them.

### Which fault call to use

| If the kernel knows | It calls |
|-|-|
| only the program counter, as for a fetch on ARMv7-M | `handle_access_fault(program_counter, :fetch, 4)` |
| only the refused byte, as for a load or a store on ARMv7-M | `handle_fault(address)` |
| the refused byte, and whether it was a `:read`, a `:write` or a `:fetch` | `handle_fault(address, kind)` |
| an access's first byte, its kind and its size of 1 to 32 bytes | `handle_access_fault(address, kind, size)` |

**Report each fault only once,** since with the first two calls a second report can stop a task that did nothing wrong. **Give `handle_fault` only the byte that was refused,** which may not be an access's first. Otherwise a permitted instruction can be retried forever, or stop its task.

## Limits

- An instruction that needs more than four blocks isn't provided for, and may be told to retry forever.
- Hot ranges leave fewer slots for faults. That can multiply a task's faults (in one run, 5 became 500), and can hang an instruction of five blocks that got through without them.
- Adding a range that isn't hot can unpin a hot one.
- Nothing keeps one task from listing another's code or stack as its own data.
- In a program that imports the package, `stet prove` can't yet repeat a few of the package's proofs, though `stet prove deps` passes.
- Stet has no 32-bit target yet, so the package has only run against a simulated unit.

On a desktop processor, a simulated switch takes about 50 ns, a fault among 64 blocks about 35 ns, and admission about 0.4 µs a range. `stet build bench/main.stet -o tmp/bench` builds the benchmark.

## What's proved

These hold for any tasks, after any sequence of calls. They assume that the kernel runs only the task that `running` names, and only between calls. They also assume that the unit keeps each block that it's given, or has its slots written again, and reads it as `allows_just_its_eighths` in src/proofs/block.stet says.

**Protection**
- Every slot that allows a byte has exactly the rights that the running task's ranges give it, and none allows an undeclared byte. No byte can be both written and executed unless it's in an open range.
- The slots always allow the running task's stack, and all of its bytes if it's urgent or eight blocks can cover it.
- Only a fault stops a task. A switch is refused just when its task is unknown or stopped, and says which.

**Admission**
- An admitted task's cover is exact, and no exact cover has fewer blocks.
- A task is refused just when a reason in the table holds, however its blocks are chosen. The first such reason is given, and what it names is true.
- Admitting a task leaves the others alone. A refused admission or switch changes nothing.

**Faults**
- A fault that has a kind stops its task just when the byte lacks that right. An address alone stops it just when the byte is undeclared, or is already in a slot and isn't open. After any other fault of a running task, the slots allow the byte.
- An access is handled as a fault on its first byte that the slots don't let through. If there's no such byte, or no task is running, nothing changes.
- If its faults are reported as above, an instruction that needs at most four blocks is retried at most four times, whatever other tasks do in between. Then it gets through if it's permitted, and stops its task if it isn't. An aligned run of 32 declared bytes needs only one block.

**Pinned bytes**
- A task of more than eight blocks has at most four pinned, in the order given above, and its stack takes as few as it can. A hot byte is only left out if four are pinned, and its block doesn't allow all of any one of them.
- A task never faults on a permitted access to bytes for which a switcher's `is_pinned` says yes. Its `first_hot_byte_left_out` gives the byte described above, and none just when `is_pinned` says yes for every hot byte or the task is unknown. Neither answer changes once the task is admitted.
- Hot marks change no byte's rights, nor whether a task is admitted, nor which of the five reasons it's refused for.

**Writes**
- A switch writes only the slots that end up different, each of them once, and moves no block to another slot.
- A fault writes one slot if it brings a block in, and otherwise none.
- `rewrite_slots` writes each slot once, and leaves the unit as if it had lost nothing. It doesn't change the switcher.

**Simulated runs**
- Every run ends, and it fails just when it names an unknown task.
- Permitted accesses get through. Each task's first stray access gives a stop, which has its kind and its first byte that lacks the right, and there are no other stops.
- An urgent task's only fault is one that stops it. A report's writes add up to those that the unit was given, and its faults to its fault writes plus its stops.

**Ending**
- A switcher's `admit`, `switch_to`, `rewrite_slots` and two fault calls always end and never panic, and only `admit` allocates. That assumes the same of your `Mpu` provider.
- No question about a task panics, whatever id it's given.

## What's only tested

- A fault evicts the oldest unpinned block, and a task keeps its blocks from one turn to the next.
- A task of more than eight blocks starts with only its pinned blocks, and unused slots are switched off.
- An instruction of more than four blocks gets through if the pinned blocks leave a slot for each.
- An aligned stack needs no more blocks than is said above. Which blocks a stack gets is only tested too, and so which hot blocks can take their places.
- A refusal has the right text, names the lowest ragged edge, and names the same range or edge with hot marks as without.
- `is_pinned` says yes for just the bytes of the pinned blocks, and a simulation gives its switcher's answers about them.
- The simulated unit lets the highest-numbered slot that allows a byte decide.
- A run's exact counts of writes, faults and skipped steps are right, as are the report's methods that read them. A run doesn't panic, though its counts are checked for overflow.

Generated tasks and runs are also compared with a plain version that shares no logic with the package.

NOTES.md has the finer rules, and AGENTS.md says where everything is.
