# Notes

## Open questions about the spec
- The ticket says that a stack is data or open, but not what happens to one that's declared read-only or code. It's refused as an invalid range, even if it's empty or other ranges make its bytes writable. Is that what's wanted?

## Rules that must always hold
1. A task can never read, write or execute a byte without that right, whichever of the slots that allow the byte decides. It has no right to a byte outside its declared ranges.
2. A task is never stopped for an access that its rights permit. Any other access is a stray one, and ends in a stop, never in endless retries. A fault that's given by its address alone has to be reported only once.
3. Ranges that can't be covered exactly are refused. They're never rounded.
4. A running task's stack is always in the slots.
5. An urgent task is admitted only if all its blocks fit in the slots together, and it never faults on an access that its rights permit.
6. A task switch writes only the slots that differ.
7. A task that was stopped never runs again.
8. A task is refused only for an invalid range, a byte that would be both writable and executable, a ragged edge, or needing too many blocks however they're chosen.
9. A run reports a stop for each task's first stray access, and for nothing else.
10. An admitted task never faults forever on one instruction that needs four of its own blocks or fewer. If its rights permit the instruction, it gets through after at most four faults, whatever the task faulted on before, and even if other tasks run between them.
11. The reason that's given for a refusal is true, from a switcher and from a simulation alike.
12. No byte is both writable and executable unless it was declared open.
13. A block's rights are exactly those of every byte that it allows, pinned blocks included, so overlapping slots never disagree.

## Other rules that a user would notice
- The unit follows ARMv7-M, so addresses have 32 bits and the smallest eighth is 32 bytes. An eighth that's switched off doesn't forbid what another slot allows.
- A range is read-only, data (read and write), code (read and execute) or open (all three), and it's open if it gives no rights. A stack is data or open.
- A byte has every right that any of its task's ranges gives it, the stack included. Other tasks make no difference.
- An address that isn't a multiple of 32 is a ragged edge if the bytes on its two sides have different rights.
- Refusals come in this order: an invalid range, the lowest byte that's in data and code and nothing open, the lowest ragged edge, and too many blocks.
- A task's blocks are pinned only while it runs, since other tasks could otherwise touch them.
- A task's stack counts as one of its ranges. Ranges may overlap, within a task or between tasks. An empty range declares nothing, and an empty stack pins nothing.
- A block that two tasks both have stays in its slot at a switch between them. It has to be the same block, with the same eighths on and the same rights.
- A task with more than eight blocks starts with only its stack's blocks in the slots, which may allow some of its other bytes too. It keeps what it has faulted in from one turn to the next.
- A fault that's given as a read, a write or a fetch stops the task if the byte lacks that right, even if no slot allows the byte yet.
- A fault on a byte that the slots already allow writes nothing. If it's given by its address alone, the task retries if the byte is open, and is stopped otherwise.
- Stopping a task writes no slot. Its blocks go at the next switch.
- A `TaskId` only means something to the switcher or simulation that gave it.
- A simulated access is one read, write or fetch of 1 to 32 bytes, and wraps around at the top of memory. A plain `access` is a read.
- The simulated unit lets the highest-numbered slot that allows a byte decide, and reports each fault with its kind. A stop gives that kind, and the access's first byte that lacks the right.
- A run's fault counts include stray accesses. Its writes leave out the eight that clear the unit at the start.
- A run skips, and counts, each switch to a stopped task and each access while no task is running.
