// Simulates a payment terminal with four tasks. One goes after the PIN, and one writes to its code.

import ../eightslots { Range, Task }
import ../simulation { Simulation, Step }

const shared_code = Range(0x0800_0000, 0x0801_8000, :code)
const key_table = Range(0x0802_0000, 0x0802_0400, :read_only)
const keypad_registers = Range(0x4001_0000, 0x4001_0400, :data)
const pin_buffer = Range(0x2000_0400, 0x2000_0420, :data)

fn read_word(range: Range) -> Step { :read(u32(range.start), 4) }

fn write_word(range: Range) -> Step { :write(u32(range.start), 4) }

fn fetch_word(range: Range) -> Step { :fetch(u32(range.start), 4) }

fn main() {
  glyph_pages =
    List.filled_by(10, n => Range(0x9000_0000 + n * 0x4000, 0x9000_0600 + n * 0x4000, :read_only))
  pin_task = Task {
    stack: Range(0x2000_0000, 0x2000_0400, :data),
    ranges: [shared_code, key_table, keypad_registers, pin_buffer],
    is_urgent: true,
  }

  screen_task = Task {
    stack: Range(0x2000_1000, 0x2000_1c00, :data),
    ranges: glyph_pages + [shared_code],
  }

  coupon_task = Task { stack: Range(0x2000_2000, 0x2000_2800, :data), ranges: [shared_code] }
  receipt_task = Task {
    stack: Range(0x2000_2800, 0x2000_3000, :data),
    ranges: [shared_code, key_table],
  }

  var terminal = Simulation()
  pin_pad = terminal.admit(pin_task)
  screen = terminal.admit(screen_task)
  coupons = terminal.admit(coupon_task)
  receipts = terminal.admit(receipt_task)

  urgent_screen = Task { ..screen_task, is_urgent: true }
  ragged_stack = Task { stack: Range(0x2000_3000, 0x2000_3000 + 1000, :data) }
  code_on_stack = Task { ..coupon_task, ranges: [Range { ..coupon_task.stack, rights: :code }] }
  for task in [urgent_screen, ragged_stack, code_on_stack] {
    _ = terminal.admit(task) catch reason { Console.print("refused: {reason}") }
  }

  var steps = List<Step>()
  for page in glyph_pages {
    steps.extend([:switch_to(pin_pad), read_word(keypad_registers), write_word(pin_buffer)])
    steps.extend([:switch_to(screen), fetch_word(shared_code), read_word(page)])
  }

  steps.extend([:switch_to(coupons), fetch_word(shared_code), read_word(pin_buffer)])
  steps.extend([:switch_to(receipts), read_word(key_table), write_word(shared_code)])
  report = terminal.run(steps)

  names = Map.of_pairs([
    (pin_pad, "PIN pad"),
    (screen, "screen"),
    (coupons, "coupons"),
    (receipts, "receipts"),
  ])
  Console.print("slot writes: {report.switch_writes} at switches, {report.fault_writes} on faults")
  for id, name in names {
    Console.print("{name}: {report.faults_of(id).with_noun("fault")}")
  }

  for stop in report.stops {
    access = "a {stop.kind.name} at 0x{stop.address.hex(8)}"
    Console.print("stopped: {names[stop.task]}, for {access} in step {stop.step}")
  }
}
