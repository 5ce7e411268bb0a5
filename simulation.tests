// What the tests in tests/ need of a simulation's private fields.

import ./mpu { Block }

pub fn slots_in(simulation: Simulation) -> [Block; 8] { simulation.unit.slots }

pub fn running_in(simulation: Simulation) -> TaskId? { simulation.running }

// Starts an access again after each fault, and gives the switcher only the address. It returns the
// byte that stopped the task, if one did.
pub fn access_by_address(edit simulation: Simulation, access: Access) -> u32? {
  for _ in 0..=2 {
    refused = try first_refused(simulation.unit.slots, access)
    outcome = with Mpu = edit simulation.unit { simulation.switcher.handle_fault(refused) }
    if outcome != :retry {
      simulation.running = none
      return refused
    }
  }

  panic("an access of two blocks was retried three times")
}

// Leaves these blocks in the unit, as a deep sleep might, and then gets the slots back.
pub fn sleep_and_wake(edit simulation: Simulation, left: [Block; 8]) {
  with Mpu = edit simulation.unit {
    for slot, block in left { Mpu.write(slot, block) }
    simulation.switcher.rewrite_slots()
  }
}
