// Remembers what the unit holds, so that as few slots as possible are written.

import ../mpu { Mpu, Slot, slot_count }
import ./block { Block }

part specs/slots

// The blocks that a task has in the unit. Their positions aren't slot numbers, since a block that
// two tasks share stays in its slot wherever each of them lists it.
pub type Resident = [Block; slot_count]
pub type Position = Int where 0 <= it < slot_count

// The block at each position of `held` is in the slot that slot_of has at that position. A copy
// would go stale as soon as the original wrote a slot.
pub unique type Slots { pub readonly held: Resident, slot_of: [Slot; slot_count] }
  claim every slot in 0..slot_count { @slot_of.has(slot) }
  claim every i, slot in @slot_of {
    every j in 0..i { @slot_of[j] != slot }
  }

// Switches every slot off, since a boot loader may have left anything in them.
pub fn Slots.cleared() -> Slots {
  claim every block in result.held { block == Block.off() }

  for slot in 0..slot_count { Mpu.write(slot, Block.off()) }
  Slots { held: [Block.off(); slot_count], slot_of: [0, 1, 2, 3, 4, 5, 6, 7] }
}

pub fn Slots.load(edit self, wanted: Resident) {
  claim @held == wanted
  claim every Mpu.write(slot, block) returned _ {
    block != (old self).block_in(slot) and block == @block_in(slot)
  }

  claim before Mpu.write(slot, _) { not Mpu.write(slot, _) called }
  claim moves_no_block(old self, self)

  @line_up(wanted)
  spec lined_up = @held
  for position, block in wanted {
    // Each position keeps its slot, and the block that was in it until its turn comes.
    invariant every at, slot in @slot_of {
      lined_up[at] == (old self).block_in(slot)
        and @held[at] == if at < position { wanted[at] } else { lined_up[at] }
    }

    // Each write so far was for an earlier position, which lacked its block.
    invariant every Mpu.write(slot, written) returned _ {
      any at in 0..position {
        slot == @slot_of[at] and written == wanted[at] and written != lined_up[at]
      }
    }

    @put(position, block)
  }
}

pub fn Slots.put(edit self, position: Position, block: Block) {
  claim @held == (old @held).with_item_at(position, block)

  if @held[position] == block { return }
  Mpu.write(@slot_of[position], block)
  @held[position] = block
}

pub fn Slots.rewrite(self) {
  claim Mpu.write.calls.size == 8
  claim every Mpu.write(slot, block) returned _ { block == @block_in(slot) }
  claim before Mpu.write(slot, _) { not Mpu.write(slot, _) called }

  for position, block in @held { Mpu.write(@slot_of[position], block) }
}

// Moves each wanted block that's already held to its wanted position, which takes no write.
fn Slots.line_up(edit self, wanted: Resident) {
  claim every unit: [Block; slot_count] {
    if (old self).matches(unit) { @matches(unit) }
  }

  claim every slot: Slot { @block_in(slot) == (old self).block_in(slot) }
  claim is_lined_up(@held, wanted, slot_count)

  for to in 0..slot_count {
    // A swap gives no position a block to spare that wasn't already spare.
    invariant is_lined_up(@held, wanted, to)

    if @held[to] == wanted[to] { continue }
    for from in 0..slot_count {
      // Unused slots all hold the same block, so a match may be in a position that wants it too.
      if @held[from] == wanted[to] and @held[from] != wanted[from] {
        @held.swap(from, to)
        @slot_of.swap(from, to)
        break
      }
    }
  }
}
