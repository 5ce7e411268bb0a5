import ../mpu { SimulatedMpu }
import ../tests/helpers/unit { writes_in }
import ./block { Piece }

with Mpu = SimulatedMpu()

// There are few, so that loads often share some. Those below 0 stand for an unused slot.
type BlockNumber = Int where -3 <= it < 10

fn numbered(number: BlockNumber) -> Block {
  if number < 0 { Block.off() } else { Block.around(Piece { start: u32(number * 32), order: 5 }) }
}

fn resident(numbers: [BlockNumber; 8]) -> Resident {
  var blocks = [Block.off(); 8]
  for position, number in numbers { blocks[position] = numbered(number) }
  blocks
}

test "clearing removes what was left in the unit" {
  for slot in 0..8 { Mpu.write(slot, numbered(slot)) }
  _ = Slots.cleared()
  expect Mpu.slots == [Block.off(); 8]
}

test "the same blocks in another order take no writes" {
  var slots = Slots.cleared()
  slots.load(resident([0, 1, 2, 3, 4, 5, 6, 7]))
  expect writes_in(() => slots.load(resident([7, 6, 5, 4, 3, 2, 1, 0]))) == 0
}

test "a load writes once for each wanted block that the unit lacks" (
  loads: List<[BlockNumber; 8]>,
) {
  var slots = Slots.cleared()
  for numbers in loads {
    wanted = resident(numbers)
    var lacking = copy wanted[..]
    for block in Mpu.slots {
      if lacking.find(block) is some(at) { _ = lacking.remove(at) }
    }

    expect writes_in(() => slots.load(wanted)) == lacking.size
    for block in wanted {
      expect Mpu.slots.count(held => held == block) == wanted.count(other => other == block)
    }
  }
}
