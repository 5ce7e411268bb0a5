# Notes

## Open questions about the spec
None.

## Rules that must always hold
1. A task can never touch a byte outside its declared ranges.
2. A task can touch every byte that it declared, and is stopped only for a stray access.
3. Ranges that can't be covered exactly are refused. They're never rounded.
4. A running task's stack is always in the slots.
5. An urgent task is admitted only if all its blocks fit in the slots together, and it never faults on its own bytes.
6. A task switch writes only the slots that differ.
7. A task that was stopped never runs again.
8. A task is refused only for an invalid range, a ragged edge, or needing too many blocks however they're chosen.
9. A run reports a stop for each task's first stray access, and for nothing else.
10. An admitted task never faults forever on one instruction that needs four of its own blocks or fewer. It gets through after at most four faults, whatever the task faulted on before, and even if other tasks run between them.
11. The reason that's given for a refusal is true, from a switcher and from a simulation alike.

## Other rules that a user would notice
- The unit follows ARMv7-M, so addresses have 32 bits and the smallest eighth is 32 bytes. An eighth that's switched off doesn't forbid what another slot allows.
- Reading, writing and executing aren't told apart. A declared byte is open to all three.
- A task's blocks are pinned only while it runs, since other tasks could otherwise touch them.
- A task's stack counts as one of its ranges. Ranges may overlap, within a task or between tasks. An empty range declares nothing, and an empty stack pins nothing.
- A block that two tasks both have stays in its slot at a switch between them. It has to be the same block, with the same eighths on.
- A task with more than eight blocks starts with only its stack's blocks in the slots, which may allow some of its other bytes too. It keeps what it has faulted in from one turn to the next.
- A fault on a byte that the slots already allow writes nothing, and the task retries.
- Stopping a task writes no slot. Its blocks go at the next switch.
- A `TaskId` only means something to the switcher or simulation that gave it.
- A simulated access is one load or store of 1 to 32 bytes, and wraps around at the top of memory.
- A run's fault counts include stray accesses. Its writes leave out the eight that clear the unit at the start.
- A run skips, and counts, each switch to a stopped task and each access while no task is running.
