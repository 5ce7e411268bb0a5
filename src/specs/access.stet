// The bytes of an access, which wrap around at the top of memory.

part of access

pub spec fn byte_at(address: u32, offset: Int) -> Int { (address + offset) % (1 << 32) }

pub spec fn distance(from: u32, to: u32) -> Int { (Int(to) - from).floor_mod(1 << 32) }

pub spec fn next_granule(address: u32) -> Int { byte_at(address, 32 - address % 32) }

pub spec fn lets_through(slots: [Block; slot_count], access: Access, size: Int) -> Bool {
  every offset in 0..size {
    slots_permit(slots, byte_at(access.address, offset), access.kind)
  }
}
