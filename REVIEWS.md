# Reviews

## 2027-01-08, at 531921f: no bug found

### What was tried
All of it was done from a separate program that added the package.
- 45,000 generated tasks, compared with a separate model: refusals and their texts, the slots after each switch and fault, `is_pinned`, and each run's counts and stops. Their ranges were hot, empty, ragged, overlapping, shared and invalid, with all rights, at both ends of memory. Faults came with and without their kinds. Nothing differed.
- Tasks of a million ranges that were identical, reversed, nested, striped by rights, misaligned or one byte long, each hot and not. Every admission took under a second, and later switches, faults and questions stayed quick.
- README.md's three examples, the demo and the benchmark. The examples print what they say. A switch and a fault among 64 blocks took about twice README.md's times here.

### Gaps for the owner to decide
README.md, NOTES.md or a comment names each of these, so none counts as a bug. Each was seen, and could hurt a user. Below, a task has the data stack 0x2000_0000..0x2000_0400, unless it says otherwise, and last in its list, the twelve read-only pages of 1 KiB at 0x9000_0000, 0x9001_0000 and so on.

1. **A kernel that gives an access's first byte, and not the refused one, hangs or stops a good task.** With the code 0x0800_0000..0x0800_6020, fetch 4 bytes at 0x0800_5ffe, and report each fault at 0x0800_5ffe. With `:fetch`, it was still told to retry after 100,000 faults. With the address alone, the task was stopped at the second, as it is if one fault is reported twice. This is an easy mistake, since ARMv7-M gives no fault address for a fetch, which leaves the kernel with the program counter. Should `handle_fault` take the access's size?
2. **Hot marks can make an instruction of five blocks fault forever, where it got through without them.** Make the same fetch, of an instruction that reads 0x2001_001c..0x2001_0044, where the three runs of 32 bytes from 0x2001_0000 are data, read-only and code. With up to two pages hot, it gets through after five faults. With three, it was still told to retry after 100,000. Such an instruction is rare, but a simulated run can't show it, and the advice on hot ranges doesn't say that they bring this risk. Should endless retries be reported?
3. **A hot range can be left out with no warning** (the open question in NOTES.md). With the stack 0x2000_0020..0x2000_0fe0, a hot first page isn't pinned. With the stack 0x2000_0000..0x2000_03e0 and the hot code 0x0800_0000..0x0801_2340, the code from 0x0801_2000 isn't. A caller only finds out by asking `is_pinned` about each run of 32 bytes.
4. **A pinned slot can be wasted while a hot range is left out.** List the hot data 0x2000_0800..0x2000_0c00, and mark the first three pages hot. The data's block allows the whole stack too, but the stack keeps a block of its own, so the third page isn't pinned. Four blocks could hold all of them, and the ticket says to pin "as many as can be". Should a hot block replace a stack block that it contains?
5. **`Report.faults_of` panics for a task that was admitted after that run.** Its comment rules that out, but README.md doesn't. A caller that admits tasks between runs, and then adds up each task's faults over all the reports, would meet it. Should it give 0?
