// For tests that drive a switcher themselves, and look at the simulated unit.

import /eightslots { Switcher, Task }
import /mpu { Mpu, SimulatedMpu }
import /src/access { Access }
import ./plain { bytes_of }
import ./samples { Row }

with Mpu = SimulatedMpu()

// Returns what the call returns, and how many slots it wrote.
pub fn with_writes<T, E>(call: fn() -> T fails E) -> (T, Int) fails E {
  before = Mpu.writes
  answer = call()
  (answer, Mpu.writes - before)
}

pub fn writes_in<E>(call: fn() fails E) -> Int fails E { with_writes(call).1 }

pub fn running_alone(task: Task) -> Switcher {
  var switcher = Switcher()
  switcher.switch_to(switcher.admit(task))
  switcher
}

// Which of the row's first twenty ranges the unit allows.
pub fn reachable(row: Row) -> List<Int> {
  List.filled_by(20, n => n).filter(n => Mpu.allows(row.start_of(n)))
}

// The bytes that an instruction of 4 bytes touches, if it loads 4 more.
pub fn load_instruction(at: u32, from: u32) -> List<u32> {
  bytes_of(Access { kind: :fetch, address: at, size: 4 })
    + bytes_of(Access { kind: :read, address: from, size: 4 })
}

// Starts an instruction again after each fault, as a processor does, and counts the faults. It
// returns none if there seems to be no end to them.
pub fn faults_to_run(edit switcher: Switcher, bytes: [u32]) -> Int? {
  for faults in 0..100 {
    refused = bytes.first_where(byte => not Mpu.allows(byte)) else return faults
    expect switcher.handle_fault(refused) == :retry
  }

  none
}
