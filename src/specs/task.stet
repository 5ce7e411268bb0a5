// The rights that a task gives each byte, and the rule for admitting it.

part of task

pub spec fn Task.declares(self, address: Int) -> Bool {
  @stack.start <= address < @stack.end or in_ranges(@ranges, address)
}

// A byte has every right that the stack or any other range gives it.
pub spec fn Task.permits(self, address: Int, kind: AccessKind) -> Bool {
  opaque

  ranges_permit(@ranges + [@stack], address, kind)
}

// All of a byte's rights together, or none if it's undeclared.
pub spec fn Task.rights_at(self, address: Int) -> Rights? {
  opaque

  claim (result is not none) == @declares(address)
  claim every kind: AccessKind {
    (result is some(rights) and rights.permits(kind)) == @permits(address, kind)
  }

  rights_in(@ranges + [@stack], address)
}

// The rule for admission. It's written with numbers of its own, and not the code's constants.
pub spec fn Task.is_admissible(self) -> Bool {
  @is_coverable() and (@fits_in(8) or not @is_urgent and @stack_fits_in(4))
}

internal spec fn Task.is_coverable(self) -> Bool {
  not @has_invalid_range()
    and not @has_mixed_byte()
    and not any edge in 1..1 << 32 { @has_ragged_edge(edge) }
}

// Whether this reason for refusing the task is true of it, and none that comes before it is.
pub spec fn Task.is_uncoverable(self, reason: Uncoverable) -> Bool {
  match reason {
    :invalid_range(range) =>
      range == @stack and is_invalid_stack(range) or @ranges.has(range) and is_invalid(range)
    :writable_and_executable(byte) =>
      not @has_invalid_range() and is_first_mixed(@ranges + [@stack], byte)
    :ragged_edge(edge) =>
      not @has_invalid_range() and not @has_mixed_byte() and @has_ragged_edge(edge)
  }
}

// The same, for a reason that gives a number of blocks.
pub spec fn Task.has_too_many_blocks(self, reason: TooManyBlocks) -> Bool {
  @is_coverable() and not @fits_in(8) and match reason {
    :urgent_task(count) => @is_urgent and count > 8 and @fits_in(count) and not @fits_in(count - 1)
    :stack(count) =>
      not @is_urgent and count > 4 and @stack_fits_in(count) and not @stack_fits_in(count - 1)
  }
}

spec fn is_invalid(range: Range) -> Bool { not 0 <= range.start <= range.end <= 1 << 32 }

spec fn is_invalid_stack(stack: Range) -> Bool {
  is_invalid(stack) or stack.rights is not (:data | :open)
}

spec fn Task.has_invalid_range(self) -> Bool {
  is_invalid_stack(@stack) or any range in @ranges { is_invalid(range) }
}

internal spec fn Task.has_mixed_byte(self) -> Bool {
  any address: Int { mixes_data_and_code(@ranges + [@stack], address) }
}

pub spec fn Task.has_ragged_edge(self, edge: Int) -> Bool {
  edge % 32 != 0 and @rights_at(edge - 1) != @rights_at(edge)
}

// Whether this many blocks, chosen in any way at all, can allow exactly the task's bytes, each with
// exactly its rights.
pub spec fn Task.fits_in(self, count: Int) -> Bool {
  opaque

  any blocks: List<Block> { blocks.size <= count and @is_covered_by(blocks) }
}

// Whether this many blocks can allow all of its stack, and no byte with other rights than its own.
pub spec fn Task.stack_fits_in(self, count: Int) -> Bool {
  opaque

  any blocks: List<Block> { blocks.size <= count and @has_stack_in(blocks) }
}

// Whether each of the blocks has exactly the rights of every byte that it allows.
pub spec fn Task.agrees_with(self, blocks: [Block]) -> Bool {
  every block in blocks {
    every address: Int {
      if block.allows(address) { @rights_at(address) == block.rights() }
    }
  }
}

internal spec fn Task.is_covered_by(self, blocks: [Block]) -> Bool {
  @agrees_with(blocks) and every address: Int {
    if @declares(address) { in_blocks(blocks, address) }
  }
}

internal spec fn Task.has_stack_in(self, blocks: [Block]) -> Bool {
  @agrees_with(blocks) and every address in @stack.start..@stack.end { in_blocks(blocks, address) }
}

// Whether the two tasks are the same, apart from which of their ranges are hot.
pub spec fn Task.differs_only_in_marks(self, other: Task) -> Bool {
  @is_urgent == other.is_urgent
    and unmarked(@stack) == unmarked(other.stack)
    and @ranges.size == other.ranges.size
    and every at, range in @ranges { unmarked(range) == unmarked(other.ranges[at]) }
}

spec fn unmarked(range: Range) -> Range { Range { ..range, is_hot: false } }
