// What the record says that each slot holds.

part of slots

pub spec fn Slots.block_in(self, slot: Slot) -> Block {
  opaque

  claim every position, block in @held {
    if @slot_of[position] == slot { result == block }
  }

  @held[@slot_of.find(slot) else 0]
}

pub spec fn Slots.matches(self, unit: [Block; slot_count]) -> Bool {
  every position, slot in @slot_of { unit[slot] == @held[position] }
}

// Whether no slot has gained a block that another slot has lost.
pub spec fn moves_no_block(earlier: Slots, later: Slots) -> Bool {
  every from: Slot {
    every to: Slot {
      if later.block_in(to) == earlier.block_in(from) {
        later.block_in(from) == earlier.block_in(from) or later.block_in(to) == earlier.block_in(to)
      }
    }
  }
}

// Whether none of the first positions lacks a block that another position has to spare.
spec fn is_lined_up(held: Resident, wanted: Resident, count: Int) -> Bool {
  every to, lacking in wanted {
    every from, spare in held {
      if to < count and held[to] != lacking and wanted[from] != spare { spare != lacking }
    }
  }
}
