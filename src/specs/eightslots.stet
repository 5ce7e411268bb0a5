// The terms in which a switcher's claims are stated.

part of eightslots

// The task that was admitted under this id.
pub spec fn Switcher.declared(self, id: TaskId) -> Task? {
  if @tasks.get(Int(id)) is some(task) { task.plan.task } else { none }
}

// Whether every byte of those of the ranges that are hot is pinned for the task.
pub spec fn Switcher.pins_hot_bytes(self, id: TaskId, some_ranges: [Range]) -> Bool {
  every range in some_ranges {
    every byte in range.start..range.end {
      if range.is_hot { @is_pinned(id, byte) }
    }
  }
}

// Whether one of the blocks that the switcher has put in the slots allows this address.
pub spec fn Switcher.allows(self, address: Int) -> Bool { in_blocks(@slots.held, address) }

// The blocks that this task may have in the slots. A stack's needn't be among its cover's.
pub spec fn Switcher.blocks_of(self, id: TaskId) -> [Block] {
  if @tasks.get(Int(id)) is some(task) { task.plan.cover.blocks + task.plan.pinned } else { [] }
}

// Whether the slots allow this address whenever the task runs, even after this many more of its
// faults.
pub spec fn Switcher.outlasts(self, id: TaskId, address: Int, faults: Int) -> Bool {
  claim if result and @running == id { @allows(address) }

  @tasks.get(Int(id)) is some(task) and any position, block in task.resident {
    block.allows(address) and task.keeps(position, faults)
  }
}

// Whether the block at this position is sure to stay there for this many more faults.
spec fn Admitted.keeps(self, position: Int, faults: Int) -> Bool {
  pinned = @plan.pinned.size
  ahead = @next_victim - position
  position < pinned or faults <= if ahead >= 0 { ahead } else { ahead + slot_count - pinned }
}

// What the switcher remembers putting in this slot.
pub spec fn Switcher.block_in(self, slot: Slot) -> Block { @slots.block_in(slot) }

// Whether a unit's slots hold just what the switcher remembers putting there.
pub spec fn Switcher.matches(self, unit: [Block; slot_count]) -> Bool {
  claim result == every slot, block in unit { block == @block_in(slot) }
  claim if result {
    every address: Int { in_blocks(unit, address) == @allows(address) }
  }

  @slots.matches(unit)
}

// A fault is retried if its access may have been a permitted one, and stops its task otherwise.
pub spec fn Switcher.retries_or_stops_by_rights(
  self,
  before: Switcher,
  address: u32,
  kind: AccessKind?,
  outcome: FaultOutcome,
) -> Bool {
  if before.running is some(id) and before.declared(id) is some(declared) {
    is_retried = if kind is some(known) {
      declared.permits(address, known)
    } else if before.allows(address) {
      declared.permits(address, :write) and declared.permits(address, :fetch)
    } else {
      declared.declares(address)
    }

    if is_retried {
      outcome == :retry and @running == id and @allows(address)
    } else {
      outcome == :stopped(id) and @running is none
    }
  } else {
    outcome == :no_task and identical(self, before)
  }
}

// A fault stops no task but the one that its outcome names, and revives none.
pub spec fn Switcher.stops_only_as_reported(self, before: Switcher, outcome: FaultOutcome) -> Bool {
  every id: TaskId {
    @is_stopped(id) == (before.is_stopped(id) or outcome == :stopped(id))
  }
}

// The block that a fault brings in outlasts the next three, so four blocks can't evict each other.
pub spec fn Switcher.keeps_new_block(self, before: Switcher, address: u32) -> Bool {
  if @running is some(id) and not before.allows(address) {
    @outlasts(id, address, 3) and every block in @blocks_of(id) {
      every other: Int {
        if block.allows(address) and block.allows(other) { @outlasts(id, other, 3) }
      }
    }
  } else {
    true
  }
}

// A fault brings only the running task's blocks nearer to being evicted, and only by one fault.
pub spec fn Switcher.ages_blocks_by_one_fault(self, before: Switcher) -> Bool {
  every id: TaskId {
    every other: Int {
      every faults in 0..=3 {
        if before.outlasts(id, other, faults + Int(before.running == id)) {
          @outlasts(id, other, faults)
        }
      }
    }
  }
}

// All four of those rules, for a call that says that it does just what handle_fault would.
pub spec fn Switcher.has_handled(
  self,
  before: Switcher,
  address: u32,
  kind: AccessKind?,
  outcome: FaultOutcome,
) -> Bool {
  @retries_or_stops_by_rights(before, address, kind, outcome)
    and @stops_only_as_reported(before, outcome)
    and @keeps_new_block(before, address)
    and @ages_blocks_by_one_fault(before)
}
