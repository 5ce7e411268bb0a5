# eightslots

A task switcher for a small processor with no paging and eight memory protection slots. Each slot guards an aligned power-of-two block, whose eighths can be switched off.

You give it each task's byte ranges, and its rights to read, write and execute them. It covers them exactly with the fewest blocks, and at a switch it writes only the slots that differ. If a task's blocks all fit, they're all pinned, and it never faults on an access that its rights permit. An urgent task is admitted only then. Any other task has its stack pinned, with as many blocks of its hot ranges as there's room for, and its other blocks are brought in on faults.

Add it to a program with `stet add DIR terminal/eightslots`, where DIR is this folder.

## Simulate a run

```stet
import terminal/eightslots { Range, Task }
import terminal/eightslots/simulation { Simulation }

fn main() {
  var board = Simulation()
  code = Range(0x8000, 0xc000, :code)  // A range leaves out its end.
  keypad = Range(0x4001_0000, 0x4001_0400, :data)
  pin_pad = board.admit(Task {
    stack: Range(0x1000, 0x1400, :data),
    ranges: [code, keypad],
    is_urgent: true,
  })

  coupons = board.admit(Task { stack: Range(0x2000, 0x2600, :data), ranges: [code] })

  report = board.run([
    :switch_to(pin_pad),
    :fetch(0x8000, 4),  // An address, and a size in bytes.
    :read(0x4001_0000, 4),
    :switch_to(coupons),
    :write(0x8000, 4),
  ])

  // This prints "writes: 5, faults: 1", and then "task 1 stopped for a write at step 4".
  Console.print("writes: {report.slot_writes()}, faults: {report.faults()}")
  for stop in report.stops {
    Console.print("task {Int(stop.task)} stopped for a {stop.kind.name} at step {stop.step}")
  }
}
```

The step `:access` counts as a read. A stop's `address` is the access's first byte that lacks the right. `report.faults_of(task)` gives one task's faults in that run, and 0 for a task that's unknown or was admitted afterwards.

demo/main.stet is a larger example, which `stet run demo/main.stet` runs.

## Rights

| A range that's | can be read | written | executed |
|-|-|-|-|
| `:read_only` | yes | | |
| `:data` | yes | yes | |
| `:code` | yes | | yes |
| `:open` | yes | yes | yes |

A range that gives no rights is open. A stack has to be data or open.

Where a task's ranges overlap, its stack included, a byte has every right that any of them gives. So a read-only range inside a data range protects nothing. Other tasks make no difference, so one task can write a mailbox that another can only read. A byte is never both writable and executable unless it's in an open range, since a task whose data and code overlap anywhere else is refused.

A block's rights are exactly those of every byte that it allows. So bytes whose rights differ take separate blocks, and a task can need more slots than it would if it were all open. An access that lacks its right is a stray one, and stops the task.

## Hot ranges

A task of more than eight blocks loses its oldest block to a fault, even if that's the code that it's running. Mark a range hot to keep it in the slots. The blocks that faults on its bytes would bring in are then pinned along with the stack's, so they're there from the task's first switch, and no fault evicts them. The other blocks take turns in the remaining slots.

```stet
import terminal/eightslots { Range, Task }
import terminal/eightslots/simulation { Simulation }

fn main() {
  var board = Simulation()
  code = Range(0x8000, 0xc000, :code, is_hot: true)
  pages = List.filled_by(12, n => Range(0x10_0000 + n * 0x1_0000, 0x10_0400 + n * 0x1_0000, :data))
  screen = board.admit(Task { stack: Range(0x1000, 0x1400, :data), ranges: [code] + pages })

  // This prints "code: true, page: false".
  is_code_pinned = board.is_pinned(screen, code.start)
  Console.print("code: {is_code_pinned}, page: {board.is_pinned(screen, pages[0].start)}")

  // This prints nothing, since all of the code is pinned.
  if board.first_hot_byte_left_out(screen) is some(byte) {
    Console.print("the hot byte at 0x{byte.hex(8)} can fault")
  }
}
```

**Such a task has at most four blocks pinned, its stack's included,** since one instruction can need the other four slots. They're chosen like this:
1. The stack gets as few blocks as it can.
2. Take a hot byte that those don't allow. If the block that a fault on it would bring in allows every byte of one of them, it's pinned in that one's place. So hot data near the stack often takes no slot of its own, wherever it is in the list, and even if the stack takes four.
3. The other hot blocks fill what room is left. Ranges that come earlier in the task's list go first, and within a range, its lower bytes.

Those that are left over are brought in on faults. That's no error, so **to find out whether a hot range was left out, call `first_hot_byte_left_out(task)`** on a switcher or a simulation. It gives the lowest byte that isn't pinned, in the earliest hot range that has one. It gives none if all of the task's hot bytes are pinned, or the task is unknown. Asking changes nothing, and the answer never changes once the task is admitted.

A hot byte that a pinned block already allows needs no other, so marking the stack, an empty range or the same bytes twice adds nothing. The mark changes no byte's rights, never gets a task refused, and changes nothing for a task whose blocks all fit.

To ask about any other byte, call `is_pinned(task, address)` on a switcher or a simulation. It says whether one of the task's pinned blocks allows the address, and the task never faults on a permitted access to such bytes. Asking changes nothing, and the answer is the same whether the task is running, waiting or stopped. For an unknown task it's false. It's about one byte, and a range can be pinned in part, so ask about one byte in each aligned run of 32 that matters.

## Drive a protection unit

A kernel provides the `Mpu` port, which has one operation. This provider prints what an ARMv7-M unit's registers would be given.

```stet
import terminal/eightslots { Range, Switcher, Task }
import terminal/eightslots/mpu { Block, Mpu, Slot }

type Registers {}

Registers is Mpu {
  fn write(self, slot: Slot, block: Block) {
    fields = "ADDR={block.base().hex(8)} SIZE={block.order() - 1} SRD={(~block.eighths()).hex(2)}"

    // With AP=010, the task can only read, and the kernel can still write.
    rights = block.rights()
    access = "AP={if rights.can_write { "011" } else { "010" }} XN={Int(not rights.can_execute)}"
    setting = if block.eighths() == 0 { "disabled" } else { "{fields} {access}" }
    Console.print("slot {slot}: {setting}")
  }
}

fn main() {
  with Mpu = Registers {} {
    var switcher = Switcher()  // This disables all eight slots.
    task = switcher.admit(Task { stack: Range(0x2000_0000, 0x2000_0600, :data) })
    switcher.switch_to(task)

    // For a fetch, the kernel only has the program counter, and an instruction has up to 4 bytes.
    program_counter: u32 = 0x2000_0100
    match switcher.handle_access_fault(program_counter, :fetch, 4) {
      :retry => Console.print("resume the task, and let it repeat the access")
      :stopped(id) => Console.print("task {Int(id)} strayed, so switch to another")
      :no_task => Console.print("the kernel itself faulted")
    }
  }
}
```

`handle_fault` takes the address of the byte that the unit refused, and whether that was for a `:read`, a `:write` or a `:fetch`. If the byte lacks that right, the task is stopped and no slot is written. Otherwise the byte's block is brought in, unless a slot already allows it, and the task retries.

**Report a fetch with `handle_access_fault`,** as the example does. ARMv7-M gives no fault address for a fetch, and if the instruction straddles two blocks, the program counter may not be the byte that was refused. The call takes an access's first byte, its kind, and a size of 1 to 32 bytes, which wraps around at the top of memory. It's handled just as a fault of that kind on the first byte that the slots don't let through. If they let all of it through, the task retries and nothing is written.

You can say 4 bytes for every fetch, since a last instruction of 2 bytes gets through as soon as its own block is in. But then report each fault only once. A second report would go on to bytes that the task never asked for, and could stop it.

ARMv7-M doesn't tell a load from a store, so you can give `handle_fault` the address alone. Then an undeclared byte stops the task, and a declared byte that no slot allows is brought in. A byte that a slot already allows gives a retry if it has all three rights, and otherwise stops the task.

**Report a fault only once if you give its address alone.** A second report finds the byte's block in a slot, and stops a task that may have done nothing wrong. For the same reason, give the byte that was refused. If an access straddles two blocks, that may not be its first.

If the unit may have lost its slots, as in a deep sleep, call `switcher.rewrite_slots()` before you resume a task. A switch won't do, since it only writes the slots that the switcher believes to differ. `rewrite_slots` writes all eight, each once, with what the switcher last wrote there, disabled ones included. You can call it whether or not a task is running. Nothing else changes, not even which block is evicted next.

| Call | It fails with | When, in the order that they're reported |
|-|-|-|
| `admit` | `Uncoverable.invalid_range` | A range runs backward or leaves the 32-bit address space, or the stack is read-only or code. |
| | `Uncoverable.writable_and_executable` | A byte is in both data and code, and in nothing open. It names the lowest. |
| | `Uncoverable.ragged_edge` | The bytes on the two sides of an address have different rights, and it isn't a multiple of 32. An undeclared byte has none. |
| | `TooManyBlocks.urgent_task` | An urgent task needs more than eight blocks. |
| | `TooManyBlocks.stack` | A task that isn't urgent needs more than eight blocks, and its stack more than four. |
| `switch_to` | `CannotRun` | The task is unknown, or was stopped. |

One instruction can need four blocks at once, two for its fetch and two for its access. So in a task of more than eight blocks, the stack and the hot ranges may take only four of the slots between them. An instruction that needs more than four blocks isn't provided for, and may be told to `:retry` forever.

If a task is refused with `TooManyBlocks.stack`, align its stack. A stack of up to 16 KiB that starts and ends on multiples of 256 never needs more than four blocks. A larger one needs just one block if its size is a power of two, and it's aligned to that size. Both hold only if all of the stack's bytes have the same rights, so don't put an open range over part of a data stack.

A call that fails changes nothing. Choosing the next task, and saving its registers, are the kernel's jobs. Stet has no 32-bit target yet, so the package has only run against a simulated unit.

## Speed

On a desktop-class processor, a simulated switch between tasks of eight blocks takes about 50 ns, and a fault in a task of 64 blocks about 35 ns. Admission takes about 0.4 µs a range. A task of a million ranges is admitted in half a second, and a fault among a million blocks takes 1.3 µs. To time them, build the benchmark with `stet build bench/main.stet -o tmp/bench`.

## What's proved

These hold for any tasks, and after any sequence of calls. They assume that:
- The unit stores each block that it's given, with its rights, and reads it as `allows_just_its_eighths` in src/block.stet says. If it loses them, or anything else writes to it, `rewrite_slots` is called before a task runs again.
- The kernel runs only the task that `running` names, and only between calls.

**Protection**
- The slots allow the running task no byte outside its declared ranges.
- Every slot that allows a byte has exactly the rights that the task's ranges give that byte, so it doesn't matter which slot decides. None lets a byte be both written and executed unless it's in an open range.
- The slots always allow all of the running task's stack. If the task is urgent, or eight blocks can cover it, they allow every byte that it declared.
- A fault that's given with its kind stops the task just when the byte lacks that right. One that's given by its address alone stops the task just when the byte is undeclared, or is already in a slot and isn't open. After any other fault, the slots allow the byte.
- A fault that's given as an access obeys the rules for a fault of that kind on its first byte that the slots don't let through. If they let all of it through, the task retries and nothing changes.
- Nothing but a fault stops a task, and a stopped task can't be switched to again.
- A switch is refused just when its task is unknown or stopped, and says which. A refused switch changes nothing, and nor does a fault while no task is running.

**Faults**
- The block that a fault brings in outlasts its task's next three faults.
- An instruction that needs at most four of its task's blocks is retried at most four times. Then it gets through if it's permitted, and stops its task if it isn't. It makes no difference whether faults are given by address, with their kinds or as accesses, what the task faulted on before, what other tasks do in between, or whether the slots are lost and written again.
- That needs the kernel to report each fault once, either at the byte that was refused, or as an access whose first refused byte that is. If it gives `handle_fault` a straddling access's first byte instead, a permitted instruction can be retried forever, or stop its task.
- An aligned run of 32 declared bytes is all in one block. So an instruction that touches only four such runs needs at most four blocks.

**Admission**
- An admitted task's cover allows exactly its bytes with exactly their rights, and no such cover has fewer blocks. No byte is in two of the cover's blocks. Slots can still overlap, since a task of more than eight blocks has its stack's blocks worked out separately.
- A task is refused if one of the five reasons in the table of failures holds, and is admitted otherwise. It's only refused for too many blocks if no other choice of blocks with exact rights would do.
- A refusal gives the first reason in that table that holds, from a switcher and from a simulation alike. The range, byte, edge or number of blocks that it names is true too.
- Admitting a task leaves the others' ranges and stops alone, and a refusal changes nothing.

**Pinned bytes**
- A task of more than eight blocks has at most four pinned, and they're in the slots whenever it runs. Its stack takes as few as it can. The rest are the blocks that faults on its hot bytes would bring in, earlier ranges first, and then lower bytes. A hot byte is only left out if four blocks are pinned.
- A hot byte is never left out if its block allows every byte of a pinned one. Such a block takes the place of the stack's, and uses up none of the room for other hot blocks.
- If a switcher's `is_pinned` says yes for a byte, the task never faults on that byte in an access that its rights permit.
- A switcher's `is_pinned` says yes for a task's stack, and for all of its bytes if its blocks all fit. It says no for an undeclared byte or an unknown task, and its answers for an admitted task never change.
- A switcher's `first_hot_byte_left_out` gives none just when the task is unknown, or `is_pinned` says yes for all of its hot bytes. Otherwise it gives the lowest byte for which that says no, in the earliest hot range that has one. Its answer for an admitted task never changes.
- Hot marks change no byte's rights, nor whether a task is admitted, nor which of the five reasons it's refused for.

**Writes**
- A switch writes only the slots that end up different, and each of them once. It never takes a block out of one slot to write it to another.
- A fault writes one slot if it brings a block in, and otherwise none.
- `rewrite_slots` writes each of the eight slots once, and leaves the switcher as it was. Whatever the unit held, it then holds just what it would have if it had lost nothing.

**Simulated runs**
- Every run ends, and it fails just when its trace names an unknown task. The failure names such a task.
- An access that the task's rights permit gets through, even if it straddles two blocks or wraps around memory.
- Each stop names an access that its task made, its kind, and the first byte of it that lacks the right.
- Each stray access gives a stop, unless its task was already stopped. The stops are in order, and no task has two.
- An urgent task has one fault if the run stopped it, and otherwise none.
- The report's writes add up to those that the unit was given. Its faults add up to its fault writes plus its stops.

**Ending**
- A switcher's `admit`, `switch_to`, `handle_fault`, `handle_access_fault` and `rewrite_slots` always end and never panic, and all but `admit` never allocate. That assumes the same of your `Mpu` provider.
- `is_stopped`, `is_pinned`, `first_hot_byte_left_out` and a report's `faults_of` never panic, whatever id they're given.

The switcher keeps a record of the slots, which most of these proofs are about. proved.stet shows, on the simulated unit, that each of today's calls keeps the unit equal to that record. A new call would need a few lines there.

## What's only tested

- That a fault evicts the oldest unpinned block, and that a task keeps its blocks from one turn to the next.
- That an instruction of more than four blocks gets through if the pinned blocks leave a slot for each.
- That a stack of up to 16 KiB on multiples of 256 needs at most four blocks, and an aligned power of two needs one, if its bytes have the same rights.
- That the ragged edge which a refusal names is the lowest, and that the simulated unit lets the highest-numbered slot decide.
- That a task of more than eight blocks starts with only its pinned blocks, and that unused slots are switched off.
- Which of the ways to give a stack its fewest blocks is chosen, and so which hot blocks can take their places.
- That `is_pinned` says yes for just the bytes of a task's pinned blocks, and that a simulation gives its switcher's answers to that and to `first_hot_byte_left_out`.
- That where one reason is true of several ranges or edges, hot marks don't change which is named.
- A run's exact counts of writes, of each ordinary task's faults, and of skipped steps, and the report's three methods that read them.
- That a run doesn't panic. Its counts are checked for overflow at run time.

Generated runs are compared with a plain version that shares no logic with the package. They have ranges with any rights, hot or not, at any scale and at both ends of memory, stacks that are empty, ragged or too large, and tasks that are admitted between runs.
