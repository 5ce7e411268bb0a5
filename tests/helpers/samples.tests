// Ranges, tasks and blocks for the tests to use.

import /eightslots { Range, Rights, Task }
import /mpu { Block }
import /src/cover { Cover }
import /src/span { Span }

pub const small_stack = Range(0x2000_0000, 0x2000_0400)
pub const other_stack = Range(0x2000_0400, 0x2000_0800)
pub const four_block_stack = Range(0x2000_0020, 0x2000_0fe0)
pub const five_block_stack = Range(0x2000_0020, 0x2000_1fe0)
pub const six_block_stack = Range(0x2000_0020, 0x2000_7fe0)
pub const seven_block_stack = Range(0x2000_0020, 0x2000_ffe0)

// Evenly spaced ranges, numbered from 0. Each is too far from the others to share a block with
// them.
pub type Row { lowest: Range, spacing: Int }

pub const islands = Row { lowest: Range(0x4000_0000, 0x4000_0020), spacing: 0x1000 }
pub const devices = Row { lowest: Range(0x4000_0000, 0x4000_0400), spacing: 0x1_0000 }
pub const data_devices = Row { ..devices, lowest: Range { ..devices.lowest, rights: :data } }
pub const pages = Row { lowest: Range(0x9000_0000, 0x9000_0400, :read_only), spacing: 0x1_0000 }

pub fn Row.at(self, number: Int) -> Range {
  offset = number * @spacing
  Range { ..@lowest, start: @lowest.start + offset, end: @lowest.end + offset }
}

pub fn Row.start_of(self, number: Int) -> u32 { u32(@at(number).start) }

pub fn Row.numbered(self, numbers: [Int]) -> List<Range> { numbers.map(number => @at(number)) }

pub fn Row.first(self, count: Size) -> List<Range> { List.filled_by(count, number => @at(number)) }

// Its code takes two blocks, which meet at 0x0801_0000, and its data two that meet at 0x2001_2000.
pub fn firmware() -> List<Range> {
  [Range(0x0800_0000, 0x0801_0400), Range(0x2001_0000, 0x2001_2020)] + devices.first(4)
}

pub const data_stack = Range(0x2000_0000, 0x2000_0400, :data)
pub const app_code = Range(0x0800_0000, 0x0800_6000, :code)

// It takes three blocks, and one more for each device.
pub fn app(device_count: Size = 0) -> Task {
  constants = Range(0x0800_6000, 0x0800_8000, :read_only)
  variables = Range(0x2000_0400, 0x2000_0800, :data)
  Task {
    stack: data_stack,
    ranges: [app_code, constants, variables] + data_devices.first(device_count),
  }
}

// Its stack, its code and each page take a block. The code is the first range in its list.
pub fn screen(page_count: Size = 12) -> Task {
  Task { stack: data_stack, ranges: [app_code] + pages.first(page_count) }
}

pub fn hot(range: Range) -> Range { Range { ..range, is_hot: true } }

// The same task, with its first so many ranges hot.
pub fn with_hot(count: Size, task: Task) -> Task {
  Task { ..task, ranges: task.ranges[..count].map(range => hot(range)) + task.ranges[count..] }
}

// The block that a fault on this brings in allows all of data_stack too.
pub const near_data = Range(0x2000_0800, 0x2000_0c00, :data)

pub fn hot_pages(hot_count: Size) -> List<Range> {
  List.filled_by(12, n => Range { ..pages.at(n), is_hot: n < hot_count })
}

// Its stack takes two blocks and its code three, so the code's last isn't pinned unless all fit.
pub fn long_code(is_hot: Bool = true, page_count: Size = 12) -> Task {
  code = Range(0x0800_0000, 0x0801_2340, :code, is_hot)
  Task { stack: Range(0x2000_0000, 0x2000_03e0, :data), ranges: [code] + pages.first(page_count) }
}

pub fn all_open(task: Task) -> Task {
  Task {
    ..task,
    stack: Range(task.stack.start, task.stack.end),
    ranges: task.ranges.map(range => Range(range.start, range.end)),
  }
}

// The one block that allows just these bytes.
pub fn block_of(start: Int, end: Int, rights: Rights) -> Block {
  Cover([Span { start, end, rights }]).blocks[0]
}
