// Simulates a payment terminal with three tasks, one of which goes after the PIN.

import ../eightslots { Range, Task }
import ../simulation { Simulation, Step }

const shared_code = Range(0x0800_0000, 0x0801_8000)
const keypad_registers = Range(0x4001_0000, 0x4001_0400)
const pin_buffer = Range(0x2000_0400, 0x2000_0420)

fn read_word(range: Range) -> Step { :access(u32(range.start), 4) }

fn main() {
  glyph_pages = List.filled_by(10, n => Range(0x9000_0000 + n * 0x4000, 0x9000_0600 + n * 0x4000))
  pin_task = Task {
    stack: Range(0x2000_0000, 0x2000_0400),
    ranges: [shared_code, keypad_registers, pin_buffer],
    is_urgent: true,
  }

  screen_task = Task { stack: Range(0x2000_1000, 0x2000_1c00), ranges: glyph_pages + [shared_code] }
  coupon_task = Task { stack: Range(0x2000_2000, 0x2000_2800), ranges: [shared_code] }

  var terminal = Simulation()
  pin_pad = terminal.admit(pin_task)
  screen = terminal.admit(screen_task)
  coupons = terminal.admit(coupon_task)

  urgent_screen = Task { ..screen_task, is_urgent: true }
  ragged_stack = Task { stack: Range(0x2000_3000, 0x2000_3000 + 1000) }
  for task in [urgent_screen, ragged_stack] {
    _ = terminal.admit(task) catch reason { Console.print("refused: {reason}") }
  }

  var steps = List<Step>()
  for page in glyph_pages {
    steps.extend([:switch_to(pin_pad), read_word(keypad_registers), read_word(pin_buffer)])
    steps.extend([:switch_to(screen), read_word(shared_code), read_word(page)])
  }

  steps.extend([:switch_to(coupons), read_word(shared_code), read_word(pin_buffer)])
  report = terminal.run(steps)

  names = Map.of_pairs([(pin_pad, "PIN pad"), (screen, "screen"), (coupons, "coupons")])
  Console.print("slot writes: {report.switch_writes} at switches, {report.fault_writes} on faults")
  for id, name in names {
    Console.print("{name}: {report.faults_of(id).with_noun("fault")}")
  }

  for stop in report.stops {
    Console.print("stopped: {names[stop.task]}, for 0x{stop.address.hex(8)} at step {stop.step}")
  }
}
