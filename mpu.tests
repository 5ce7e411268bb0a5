import ./tests/helpers/samples { block_of }

with Mpu = SimulatedMpu()

fn permitted_at(address: Int) -> List<AccessKind> {
  AccessKind.all.filter(kind => Mpu.permits(address, kind))
}

test "the simulated unit enforces a block's rights" {
  for slot, rights in Rights.all { Mpu.write(slot, block_of(slot * 32, slot * 32 + 32, rights)) }
  expect permitted_at(0) == [:read, :write, :fetch]
  expect permitted_at(32) == [:read, :write]
  expect permitted_at(64) == [:read, :fetch]
  expect permitted_at(96) == [:read]
  expect permitted_at(128).is_empty()
}

test "the highest-numbered slot that allows a byte decides" {
  Mpu.write(5, block_of(0, 32, :code))
  Mpu.write(2, block_of(0, 64, :data))
  expect permitted_at(31) == [:read, :fetch]

  // This byte is in an eighth that slot 5 has switched off.
  expect permitted_at(32) == [:read, :write]
}
