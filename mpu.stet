// The memory protection unit, as the switcher sees it, and a simulated one.

pub module

import ./src/access { slots_permit }
import ./src/block
import ./src/limits
import ./src/rights

pub type AccessKind = rights.AccessKind
pub type Block = block.Block
pub type Order = block.Order
pub type Rights = rights.Rights

pub const slot_count = limits.slot_count

pub type Slot = Int where 0 <= it < slot_count

// The unit has to let an access to a byte through exactly when the block in some slot allows the
// byte, and has the right. Any such slot may decide, since a switcher's never disagree. Only one
// switcher may write to the unit, and no task may run during a call of that switcher.
pub port Mpu {
  // Replaces what a slot holds. A block with no eighths switched on disables the slot.
  write(slot: Slot, block: Block)
}

pub type SimulatedMpu { pub readonly slots: [Block; slot_count], pub readonly writes: Int }

pub fn SimulatedMpu.new() -> SimulatedMpu {
  SimulatedMpu { slots: [Block.off(); slot_count], writes: 0 }
}

pub fn SimulatedMpu.allows(self, address: Int) -> Bool {
  @slots.any(block => block.allows(address))
}

// As on the real unit, the highest-numbered slot that allows the byte decides.
pub fn SimulatedMpu.permits(self, address: Int, kind: AccessKind) -> Bool {
  slots_permit(@slots, address, kind)
}

pub SimulatedMpu is Mpu {
  fn write(edit self, slot: Slot, block: Block) {
    @slots[slot] = block
    @writes += 1
  }
}
