// What the proof of a simulated access needs to know about the unit.

part of simulation

proof fn lets_through_what_is_permitted(
  switcher: Switcher,
  unit: SimulatedMpu,
  access: Access,
  size: Int,
) {
  require switcher.matches(unit.slots), lets_through(unit.slots, access, size)

  claim if switcher.running is some(id) and switcher.declared(id) is some(task) {
    is_permitted(task, access, size)
  }

  if switcher.running is some(id) and switcher.declared(id) is some(task) {
    prove every offset in 0..size {
      task.permits(byte_at(access.address, offset), access.kind)
    } by {
      unit_enforces_the_rights(switcher, unit, byte_at(access.address, offset), access.kind)
    }
  }
}
