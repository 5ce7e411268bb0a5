# Reviews

## 2027-01-08, at 531921f: no bug found

### What was tried
All of it was done from a separate program that added the package.
- 45,000 generated tasks, compared with a separate model: refusals and their texts, the slots after each switch and fault, `is_pinned`, and each run's counts and stops. Their ranges were hot, empty, ragged, overlapping, shared and invalid, with all rights, at both ends of memory. Faults came with and without their kinds. Nothing differed.
- Tasks of a million ranges that were identical, reversed, nested, striped by rights, misaligned or one byte long, each hot and not. Every admission took under a second, and later switches, faults and questions stayed quick.
- README.md's three examples, the demo and the benchmark. The examples print what they say. A switch and a fault among 64 blocks took about twice README.md's times here.

### Gaps for the owner to decide
README.md, NOTES.md or a comment names each of these, so none counts as a bug. Each was seen, and could hurt a user. Below, a task has the data stack 0x2000_0000..0x2000_0400, unless it says otherwise, and last in its list, the twelve read-only pages of 1 KiB at 0x9000_0000, 0x9001_0000 and so on.

1. **A kernel that gives an access's first byte, and not the refused one, hangs or stops a good task.** With the code 0x0800_0000..0x0800_6020, fetch 4 bytes at 0x0800_5ffe, and report each fault at 0x0800_5ffe. With `:fetch`, it was still told to retry after 100,000 faults. With the address alone, the task was stopped at the second, as it is if one fault is reported twice. This is an easy mistake, since ARMv7-M gives no fault address for a fetch, which leaves the kernel with the program counter. Should `handle_fault` take the access's size?
2. **Hot marks can make an instruction of five blocks fault forever, where it got through without them.** Make the same fetch, of an instruction that reads 0x2001_001c..0x2001_0044, where the three runs of 32 bytes from 0x2001_0000 are data, read-only and code. With up to two pages hot, it gets through after five faults. With three, it was still told to retry after 100,000. Such an instruction is rare, but a simulated run can't show it, and the advice on hot ranges doesn't say that they bring this risk. Should endless retries be reported?
3. **A hot range can be left out with no warning** (the open question in NOTES.md). With the stack 0x2000_0020..0x2000_0fe0, a hot first page isn't pinned. With the stack 0x2000_0000..0x2000_03e0 and the hot code 0x0800_0000..0x0801_2340, the code from 0x0801_2000 isn't. A caller only finds out by asking `is_pinned` about each run of 32 bytes.
4. **A pinned slot can be wasted while a hot range is left out.** List the hot data 0x2000_0800..0x2000_0c00, and mark the first three pages hot. The data's block allows the whole stack too, but the stack keeps a block of its own, so the third page isn't pinned. Four blocks could hold all of them, and the ticket says to pin "as many as can be". Should a hot block replace a stack block that it contains?
5. **`Report.faults_of` panics for a task that was admitted after that run.** Its comment rules that out, but README.md doesn't. A caller that admits tasks between runs, and then adds up each task's faults over all the reports, would meet it. Should it give 0?

## 2027-01-08, at 2ffbc79: no bug found

### What was tried
This looked where the review above didn't, again from a separate program that added the package.
- README.md's provider, with its printed registers decoded by a separate model of an ARMv7-M unit that started with every slot open. About 360,000 whole instructions, each a fetch and an access, ran on it. Their refused bytes were reported in any order, with and without kinds, and with other tasks' turns in between. None was retried more than four times, only the forbidden ones stopped their tasks, and no slot had other rights than its bytes'.
- 9,000 tasks built from a known number of blocks, of 256 bytes to 4 GiB. None needed more. Shuffling their ranges, cutting them at any byte and adding redundant ones gave the same blocks, or the same refusal. Mirroring them in memory gave the same number.
- 9,000 traces run whole, and then in parts with empty and refused runs in between. The reports added up to the same. A third of all the above used a development build.
- The largest and smallest Ints as ranges, ids and addresses, a stack of all memory, a stack of three million blocks (refused in about a second), and 100,000 tasks in one simulation.
- `stet release` in a copy of the package, and `stet prove deps` in the caller. Both passed.

### More gaps for the owner to decide
As above, each follows from a documented rule or assumption, each was seen, and each could hurt a user. The stack and the pages are the same as above.

6. **A switcher can't recover if the unit loses its slots,** as it may in a deep sleep. Switch to an urgent task that has only its stack, clear the unit, and switch to the task again. Nothing is written. A write at 0x2000_0100 was still told to retry after 100,000 faults, and given by its address alone, it stopped the task. The only way back is a new switcher, which forgets the tasks and their stops. Likewise, if a second switcher uses the unit, the first one's tasks can write through the blocks that it leaves. Should there be a call that writes all eight slots again?
7. **One task can write the code or the stack of another, with no warning.** One task lists 0x0800_0000..0x0800_6000 as data, and an urgent one lists it as code. The first writes at 0x0800_0100 and the second then fetches there, with no fault. A task that lists the urgent one's stack can write to that too. The ticket on rights says that other tasks make no difference, but NOTES.md's rule 12 reads as if it held for the whole terminal. Should such overlaps be refused, or reported?
8. **Hot marks can multiply a task's faults.** Read the sixth to the tenth pages in turn, for 100 rounds. With up to two of the first pages hot, that takes 5 faults. With three, it takes 500, since five blocks now take turns in four slots. README.md says that the others take turns, but not what that can cost.
9. **Adding a range that isn't hot can unpin a hot one.** List the hot code 0x0800_1000..0x0800_2800, and mark the first two pages hot. All are pinned. Add the code 0x0800_2a00..0x0800_2c00, which isn't hot, and the second page no longer is. The cover now splits the hot code over two blocks, though one could still hold it. The ticket asks for the blocks that faults would bring in, and as in gap 3, nothing warns of the loss.
10. **A switch can turn off a block that the next task is about to need.** A task has just its stack and the code 0x0800_0000..0x0800_6000. A second has the data stack 0x2000_8000..0x2000_8400, the same code and the pages. A switch from the first to the second turns the code's slot off, and the second's first fetch faults it back in. That's two writes and a fault that weren't needed. NOTES.md says that such a task starts with only its pinned blocks, but also that "a block that two tasks both have stays in its slot", which only holds if both have it pinned or faulted in.
