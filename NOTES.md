# Notes

## Open questions about the spec
- A hot block only takes the place of a stack's block if it alone allows all of that one's bytes, as the ticket says. If two hot blocks allow them between them, the stack's keeps its slot, and another hot range can be left out for it. The stack 0..0xa00 with the hot ranges 0xc00..0xd00 and 0x1000..0x1800 pins three blocks where two would do. Should that slot be freed too?

## Rules that must always hold
1. A task can never read, write or execute a byte without that right, whichever of the slots that allow the byte decides. It has no right to a byte outside its declared ranges.
2. A task is never stopped for an access that its rights permit. Any other access is a stray one, and ends in a stop, never in endless retries. A fault that's given by its address alone, or with a larger size than the access had, has to be reported only once.
3. Ranges that can't be covered exactly are refused. They're never rounded.
4. A running task's stack is always in the slots.
5. An urgent task is admitted only if all its blocks fit in the slots together, and it never faults on an access that its rights permit.
6. A task switch writes only the slots that differ.
7. A task that was stopped never runs again.
8. A task is refused only for an invalid range, a byte that would be both writable and executable, a ragged edge, or needing too many blocks however they're chosen.
9. A run reports a stop for each task's first stray access, and for nothing else.
10. An admitted task never faults forever on one instruction that needs four of its own blocks or fewer. If its rights permit the instruction, it gets through after at most four faults, whatever the task faulted on before, and even if other tasks run between them.
11. The reason that's given for a refusal is true, from a switcher and from a simulation alike.
12. No task can both write and execute a byte unless it declared that byte open.
13. A block's rights are exactly those of every byte that it allows, pinned blocks included, so overlapping slots never disagree.
14. A task never faults on a permitted access to bytes that are said to be pinned for it.
15. Marking a range hot changes no byte's rights, and neither whether a task is admitted nor why it's refused.
16. An instruction of four blocks or fewer whose faults are given as accesses is retried at most four times. Then it gets through if it's permitted, and stops its task if it isn't.
17. Whatever the unit held, once its slots are written again every task fares just as if it had never lost them.
18. A task is said to have no hot byte left out just when all of its hot bytes are pinned.

## Other rules that a user would notice
- The unit follows ARMv7-M, so addresses have 32 bits and the smallest eighth is 32 bytes. An eighth that's switched off doesn't forbid what another slot allows.
- A range is read-only, data (read and write), code (read and execute) or open (all three), and it's open if it gives no rights. A stack is data or open. Any other is refused as an invalid range, even if it's empty or other ranges make its bytes writable.
- A byte has every right that any of its task's ranges gives it, the stack included. Other tasks make no difference.
- An address that isn't a multiple of 32 is a ragged edge if the bytes on its two sides have different rights.
- Refusals come in this order: an invalid range, the lowest byte that's in data and code and nothing open, the lowest ragged edge, and too many blocks.
- A task's pinned blocks are in the slots only while it runs, since other tasks could otherwise touch them. An address that one of them allows is said to be pinned for it whether it's running, waiting or stopped. Nothing is pinned for an unknown task.
- A task's stack counts as one of its ranges. Ranges may overlap, within a task or between tasks. An empty range declares nothing, and an empty stack pins nothing.
- A block that two tasks both have pinned or faulted in stays in its slot at a switch between them. It has to be the same block, with the same eighths on and the same rights.
- A task with more than eight blocks starts with only its pinned blocks in the slots, which may allow more than its stack and its hot bytes. It keeps what it has faulted in from one turn to the next.
- Such a task has at most four blocks pinned, its stack's included. Those come first, and a hot block may take the place of one. Then, until four are pinned, each hot byte that no pinned block allows adds the block that a fault on it would bring in. Earlier ranges in the task's list go first, and within a range, lower bytes. A range is only hot if it says so.
- To take the place of one of the stack's blocks, a hot block has to allow all of that block's bytes, even those outside the stack.
- A refusal for an invalid range gives that range as it was declared, with its hot mark. Its text doesn't show the mark.
- A fault that's given as a read, a write or a fetch stops the task if the byte lacks that right, even if no slot allows the byte yet.
- A fault on a byte that the slots already allow writes nothing. If it's given by its address alone, the task retries if the byte is open, and is stopped otherwise.
- A fault while no task is running is the kernel's own, even if it's given as an access that the slots let through.
- Stopping a task writes no slot. Its blocks go at the next switch, so writing the slots again before then puts them back.
- A `TaskId` only means something to the switcher or simulation that gave it.
- A simulated access is one read, write or fetch of 1 to 32 bytes, and wraps around at the top of memory. A plain `access` is a read.
- The simulated unit lets the highest-numbered slot that allows a byte decide, and reports each fault with its kind. A stop gives that kind, and the access's first byte that lacks the right.
- A run's fault counts include stray accesses. Its writes leave out the eight that clear the unit at the start.
- A run skips, and counts, each switch to a stopped task and each access while no task is running.
