# Notes

## Rules that must always hold
1. A task can never read, write or execute a byte without that right, and has no right to a byte outside its declared ranges. Every block, pinned or not, has exactly the rights of each byte that it allows, so overlapping slots never disagree.
2. No task can both write and execute a byte unless it declared that byte open.
3. A task is never stopped for an access that its rights permit. Any other access is a stray one. It ends in a stop, never in endless retries, and the task never runs again. A fault that's given by its address alone, or with a larger size than the access had, has to be reported only once.
4. An instruction that needs four of its task's blocks or fewer is retried at most four times. Then it gets through if it's permitted, and stops its task if it isn't. That holds however its faults are given, whatever the task faulted on before, and even if other tasks run between them.
5. Ranges that can't be covered exactly are refused, and never rounded. A task is refused only for an invalid range, a byte that would be both writable and executable, a ragged edge, or needing too many blocks however they're chosen. The reason that's given is true, from a switcher and from a simulation alike.
6. An urgent task is admitted only if all its blocks fit in the slots together, and it never faults on an access that its rights permit.
7. A running task's stack is always in the slots, and a task never faults on a permitted access to bytes that are said to be pinned for it. It's said to have no hot byte left out just when all of its hot bytes are pinned.
8. Marking a range hot changes no byte's rights, and neither whether a task is admitted nor why it's refused.
9. A task switch writes only the slots that differ.
10. Whatever the unit held, once its slots are written again every task fares just as if it had never lost them.
11. A run reports a stop for each task's first stray access, and for nothing else.

## Other rules that a user would notice
**Ranges**
- An empty range declares nothing, and an empty stack pins nothing.
- A read-only or code stack is refused even if it's empty, or other ranges make its bytes writable.
- Of several invalid ranges, a refusal names a read-only or code stack first, then the earliest in the task's list, and then the stack. It gives the range as it was declared, with its hot mark, which its text doesn't show.
- Of several bytes that would be both writable and executable, a refusal names the lowest.

**Slots**
- An eighth that's switched off doesn't forbid what another slot allows.
- A task's pinned blocks are in the slots only while it runs, since other tasks could otherwise touch them. They may allow more than its stack and its hot bytes.
- A block that two tasks both have pinned or faulted in stays in its slot at a switch between them. It has to be the same block, with the same eighths on and the same rights.
- Stopping a task writes no slot. Its blocks go at the next switch, so writing the slots again before then puts them back.

**Hot ranges**
- A hot byte that no pinned block allows asks for the block that a fault on it would bring in. So marking the stack, an empty range or the same bytes twice adds nothing.
- That block takes the place of one of the stack's if it alone allows all of that one's bytes, even those outside the stack. It does so wherever its range is in the list, and even if the stack takes four blocks. If two hot blocks only allow those bytes between them, the stack's block keeps its slot.
- Nothing is pinned for an unknown task, and it has no hot byte left out.

**Faults**
- An access wraps around at the top of memory, whether it's given as a fault or simulated.
- A fault that's given as an access is retried if the slots let all of it through.
- A fault while no task is running is the kernel's own, even if it's given as an access that the slots let through.

**Simulated runs**
- A `TaskId` only means something to the switcher or simulation that gave it. A report gives 0 faults for a task that's unknown, or was admitted after its run.
- The step `:access` is a read. The unit reports each fault with its kind.
- A run's fault counts include stray accesses. Its writes leave out the eight that clear the unit at the start.
- A run skips, and counts, each switch to a stopped task and each access while no task is running.
