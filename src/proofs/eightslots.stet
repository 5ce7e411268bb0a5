// What holds of any switcher, between any two calls.

part of eightslots

// The running task can touch nothing that it didn't declare, and can always touch its stack. If
// it's urgent, or its blocks all fit, the slots allow all that it declared.
pub proof fn running_task_is_protected(switcher: Switcher, address: Int) {
  claim if switcher.running is some(id) {
    switcher.declared(id) is some(task)
      and not switcher.is_stopped(id)
      and (if switcher.allows(address) { task.declares(address) })
      and (if task.stack.start <= address < task.stack.end { switcher.allows(address) })
      and (if (task.is_urgent or task.fits_in(8)) and task.declares(address) {
        switcher.allows(address)
      })
  }

  // Each byte that has to be allowed is a pinned one.
  if switcher.running is some(id) {
    prove if switcher.is_pinned(id, address) { switcher.allows(address) }
  }
}

// Whichever slot decides about a byte, it lets through just what the running task's ranges permit.
// None lets a byte be both written and executed, unless the task declared it open.
pub proof fn every_slot_has_the_bytes_rights(switcher: Switcher, slot: Slot, address: Int) {
  spec block = switcher.block_in(slot)
  claim if switcher.running is some(id)
      and switcher.declared(id) is some(task)
      and block.allows(address) {
    (every kind: AccessKind { block.rights().permits(kind) == task.permits(address, kind) })
      and if block.rights().permits(:write) and block.rights().permits(:fetch) {
        any range in task.ranges + [task.stack] { range.has(address) and range.rights == :open }
      }
  }

  // Both claims follow from this, which otherwise takes a long search.
  prove if switcher.running is some(id)
      and switcher.declared(id) is some(task)
      and block.allows(address) {
    task.rights_at(address) == block.rights()
  }
}

// So a unit only refuses what the task's rights permit if no slot allows the byte.
pub proof fn unit_enforces_the_rights(
  switcher: Switcher,
  unit: SimulatedMpu,
  address: Int,
  kind: AccessKind,
) {
  require switcher.matches(unit.slots)

  claim if switcher.running is some(id) and switcher.declared(id) is some(task) {
    unit.permits(address, kind) == (switcher.allows(address) and task.permits(address, kind))
  }

  if unit.slots.find_last_where(block => block.allows(address)) is some(slot) {
    every_slot_has_the_bytes_rights(switcher, slot, address)
  }
}

// The switcher has the blocks in another order than the unit, but finds the byte that it refused.
internal proof fn switcher_finds_the_refused_byte(
  switcher: Switcher,
  unit: SimulatedMpu,
  access: Access,
) {
  require switcher.matches(unit.slots)

  claim if switcher.running is not none {
    first_refused(switcher.slots.held, access) == first_refused(unit.slots, access)
  }

  if switcher.running is none { return }
  prove every address: Int {
    slots_permit(switcher.slots.held, address, access.kind) == unit.permits(address, access.kind)
  } by {
    unit_enforces_the_rights(switcher, unit, address, access.kind)
  }
}

// A task never faults on a permitted access to a byte that's said to be pinned for it.
pub proof fn pinned_bytes_never_fault(
  switcher: Switcher,
  unit: SimulatedMpu,
  address: Int,
  kind: AccessKind,
) {
  require switcher.matches(unit.slots)

  claim if switcher.running is some(id)
      and switcher.declared(id) is some(task)
      and switcher.is_pinned(id, address) {
    unit.permits(address, kind) == task.permits(address, kind)
  }

  unit_enforces_the_rights(switcher, unit, address, kind)
}

// A declared run of 32 aligned bytes is all in one block, so an instruction that touches four such
// runs needs at most four blocks.
pub proof fn one_block_has_each_run(switcher: Switcher, id: TaskId, address: u32) {
  claim if switcher.declared(id) is some(task) and task.declares(address) {
    any block in switcher.blocks_of(id) {
      every other: u32 {
        if other / 32 == address / 32 { block.allows(other) }
      }
    }
  }

  if switcher.blocks_of(id).first_where(block => block.allows(address)) is some(block) {
    prove every other: u32 {
      if other / 32 == address / 32 { block.allows(other) }
    } by {
      blocks_split_no_granule([block], address, other)
    }
  }
}
