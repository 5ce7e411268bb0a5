import ../tests/helpers/samples {
  five_block_stack, four_block_stack, hot, islands, seven_block_stack, small_stack, with_hot,
}

test "a task whose blocks all fit has them all pinned" {
  plan = Plan(Task { stack: small_stack, ranges: islands.first(7), is_urgent: each(false, true) })
  expect plan.pinned.size == 8 and plan.pinned == plan.cover.blocks
}

test "with a ninth block, an urgent task is refused, and another has only its stack pinned" {
  task = Task { stack: small_stack, ranges: islands.first(8) }
  expect Plan(Task { ..task, is_urgent: true }) fails TooManyBlocks.urgent_task(9)
  expect "{Plan(task).pinned}" == "[8192 bytes at 0x20000000, eighths 00000001]"
}

test "an urgent task fits if its stack can share a block with its data" {
  ranges = islands.first(7) + [Range(0x2000_0800, 0x2000_0c00)]
  expect Plan(Task { stack: small_stack, ranges, is_urgent: true }).pinned.size == 8
}

test "a stack has to leave four slots, but only if the task can fault" {
  expect Plan(Task { stack: four_block_stack, ranges: islands.first(5) }).pinned.size == 4
  expect Plan(Task { stack: five_block_stack, ranges: islands.first(3) }).pinned.size == 8
  expect Plan(Task { stack: five_block_stack, ranges: islands.first(4) }) fails TooManyBlocks.stack(
    5
  )
  expect Plan(Task { stack: seven_block_stack, ranges: islands.first(1) }).pinned.size == 8
  expect Plan(Task {
    stack: seven_block_stack,
    ranges: islands.first(2),
  }) fails TooManyBlocks.stack(7)
}

// No block of such a stack is over 128 KiB, so these are all the ways that it can lie among them.
test "a stack of up to 16 KiB on multiples of 256 never needs more than four slots" {
  (rights, around) = each((Rights.open, Range(0, 0)), (Rights.data, Range(0, 1 << 30, :read_only)))
  for start in 0x2000_0000..0x2002_0000 by 256 {
    for size in 0..=16 * 1024 by 256 {
      task = Task { stack: Range(start, start + size, rights), ranges: islands.first(9) + [around] }
      expect Plan(task).pinned.size <= 4
    }
  }
}

test "a stack that's an aligned power of two takes one slot" {
  size = 1 << each(5..32)
  ranges = List.filled_by(9, n => Range(0x8000_0000 + n * 0x1000, 0x8000_0020 + n * 0x1000))
  expect Plan(Task { stack: Range(0x8000_0000 - size, 0x8000_0000), ranges }).pinned.size == 1
}

test "an awkward stack takes one slot, if it's inside a range that one block allows" {
  ranges = islands.first(8) + [Range(0x2000_0000, 0x2001_0000)]
  plan = Plan(Task { stack: seven_block_stack, ranges })
  expect "{plan.pinned}" == "[524288 bytes at 0x20000000, eighths 00000001]"
}

test "a ragged stack is refused, unless other ranges complete its granules" {
  stack = Range(8, 248)
  expect Plan(Task { stack }) fails Uncoverable.ragged_edge(8)

  plan = Plan(Task { stack, ranges: islands.first(8) + [Range(0, 8), Range(248, 256)] })
  expect "{plan.pinned}" == "[2048 bytes at 0x00000000, eighths 00000001]"
}

test "an empty stack pins nothing" {
  expect Plan(Task { stack: Range(7, 7), ranges: islands.first(9) }).pinned.is_empty()
}

test "a stack that isn't data or open is an invalid range" {
  stack = Range(0x1000, each(0x1000, 0x1400), each(Rights.code, Rights.read_only))
  ranges = [Range(0x1000, 0x1400, :data)]
  expect Plan(Task { stack, ranges }) fails Uncoverable.invalid_range(stack)
  expect "{Uncoverable.invalid_range(Range(0, 32, :read_only))}"
    == "the stack 0x00000000..0x00000020 is read-only, and has to be data or open"
}

test "code on a data stack is refused" {
  task = Task { stack: Range(0x1000, 0x1400, :data), ranges: [Range(0x13e0, 0x1800, :code)] }
  expect Plan(task) fails Uncoverable.writable_and_executable(0x13e0)
}

test "a stack's pinned blocks have the rights of their bytes" {
  ranges = islands.first(8) + [Range(0x1400, 0x1800), Range(0, 0x2000, :read_only)]
  expect Plan(Task { stack: Range(0x1000, 0x1800, :data), ranges }).pinned.map(block => "{block}")
    == [
      "8192 bytes at 0x00000000, eighths 00010000, data",
      "8192 bytes at 0x00000000, eighths 00100000",
    ]
}

test "an aligned data stack can need more than four slots, if parts of it are open" {
  ranges = islands.first(8) + [Range(0x2000_0020, 0x2000_0040), Range(0x2000_3000, 0x2000_3020)]
  task = Task { stack: Range(0x2000_0000, 0x2000_4000, :data), ranges }
  expect Plan(task) fails TooManyBlocks.stack(7)
}

fn Plan.pins(self, address: Int) -> Bool { @pinned.any(block => block.allows(address)) }

test "earlier hot ranges go first, until four blocks are pinned" {
  (stack, expected) = each<(Range, List<Int>)>(
    (Range(0, 0), [0, 3, 5, 8]),
    (small_stack, [0, 5, 8]),
    (four_block_stack, []),
  )
  plan = Plan(with_hot(9, Task { stack, ranges: islands.numbered([8, 0, 5, 3, 1, 2, 4, 6, 7]) }))
  expect plan.pinned.size == 4
  expect List.filled_by(9, n => n).filter(n => plan.pins(islands.start_of(n))) == expected
}

test "a hot range that can't all be pinned has its lower bytes pinned" {
  awkward = Range(0x1000_0020, 0x1000_ffe0, is_hot: true)
  plan = Plan(Task { stack: small_stack, ranges: islands.first(8) + [awkward] })
  expect plan.pinned.size == 4
  for address in 0x1000_0000..0x1001_0000 by 32 {
    expect plan.pins(address) == (0x1000_0020 <= address < 0x1000_4000)
  }
}

test "marking the stack, an empty range or the same bytes again adds nothing" {
  task = with_hot(1, Task { stack: small_stack, ranges: islands.first(9) })
  extra = each(
    small_stack,
    Range(islands.start_of(5) + 7, islands.start_of(5) + 7),
    Range(1 << 32, 1 << 32),
    task.ranges[0],
  )
  marked = Task { stack: hot(small_stack), ranges: [hot(extra)] + task.ranges }
  expect Plan(marked).pinned == Plan(task).pinned
}

test "a hot block is pinned in place of the stack's, if it allows all of that one's bytes" {
  ranges = islands.first(8) + [Range(0x2000_0800, 0x2000_0c00, is_hot: true)]
  expect Plan(Task { stack: small_stack, ranges }).pinned.map(block => "{block}")
    == ["8192 bytes at 0x20000000, eighths 00000101"]
}

test "hot bytes that the stack's block already allows don't get it replaced" {
  ranges = islands.first(8) + [Range(0x2000_0800, 0x2000_0c00), hot(small_stack)]
  expect "{Plan(Task { stack: small_stack, ranges }).pinned}"
    == "[8192 bytes at 0x20000000, eighths 00000001]"
}

test "a hot block that allows only part of the stack's is pinned beside it" {
  ranges = islands.first(8) + [Range(0xc00, 0xd00, is_hot: true)]
  expect Plan(Task { stack: Range(0, 0xa00), ranges }).pinned.map(block => "{block}")
    == ["4096 bytes at 0x00000000, eighths 00011111", "2048 bytes at 0x00000800, eighths 00010011"]
}

test "a stack's block keeps its slot, even if two hot blocks allow all of it between them" {
  ranges = [hot(Range(0xc00, 0xd00)), hot(Range(0x1000, 0x1800))] + islands.first(8)
  plan = Plan(with_hot(4, Task { stack: Range(0, 0xa00), ranges }))
  for byte in 0..0xa00 { expect plan.pinned[1..].any(block => block.allows(byte)) }
  expect plan.pins(islands.start_of(0)) and not plan.pins(islands.start_of(1))
}

test "a hot range's blocks have the rights of their bytes, and not just the range's" {
  ranges = islands.first(8)
    + [Range(0x1000, 0x1800, :read_only, is_hot: true), Range(0x1400, 0x1800, :code)]
  plan = Plan(Task { stack: small_stack, ranges })
  expect plan.pinned.map(block => block.rights()) == [:open, :read_only, :code]
}

test "a hot range can end at the top of memory" {
  ranges = islands.first(8) + [Range(0x8000_0000, 1 << 32, is_hot: true)]
  plan = Plan(Task { stack: small_stack, ranges })
  expect plan.pinned.size == 2 and plan.pins(0xffff_ffff)
}

test "a hot range that's invalid is refused in the same words" {
  invalid = each(Range(64, 32), Range(-32, 32), Range(0, (1 << 32) + 32))
  task = Task { stack: small_stack, ranges: islands.first(8) + [hot(invalid)] }
  expect Plan(task) fails Uncoverable.invalid_range(hot(invalid))
  expect "{Uncoverable.invalid_range(hot(invalid))}" == "{Uncoverable.invalid_range(invalid)}"
}
