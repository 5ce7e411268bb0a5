// The reasons for refusing a task, and their texts.

import ./limits { max_pinned, slot_count }
import ./range { Range, address_text, granule }

// Why some ranges can't be given blocks that allow exactly their bytes, with their rights.
pub type Uncoverable =
  | invalid_range(Range)  // It runs backward, leaves the address space or is an unwritable stack.
  | ragged_edge(Int)  // The bytes on the two sides have different rights, inside a granule.
  | writable_and_executable(Int)  // The lowest byte that's in data and code, and in nothing open.

pub Uncoverable is Shown {
  fn text(self) -> Text {
    match self {
      // A refusal only has the range, but first_invalid_range claims that one that's in memory can
      // only be a stack that can't be written.
      :invalid_range(range) if range.is_in_memory() =>
        "the stack {range} is {range.rights.label}, and has to be data or open"
      :invalid_range(range) => "{range} isn't a range of 32-bit addresses"
      :ragged_edge(edge) => "the edge at {address_text(edge)} isn't a multiple of {granule} bytes"
      :writable_and_executable(byte) =>
        "the byte at {address_text(byte)} would be both writable and executable"
    }
  }
}

// Every range has to be in memory, and the stack has to be writable too. Of several that are
// invalid, a stack with the wrong rights comes first, and one that isn't in memory comes last.
pub fn first_invalid_range(stack: Range, ranges: [Range]) -> Range? {
  spec all = ranges + [stack]
  claim (result is none) == (stack.rights.can_write and every range in all { range.is_in_memory() })
  claim if result is some(range) {
    all.has(range) and if range.is_in_memory() { range == stack and not stack.rights.can_write }
  }

  if not stack.rights.can_write { return stack }
  if ranges.first_where(range => not range.is_in_memory()) is some(range) { return range }
  if stack.is_in_memory() { none } else { stack }
}

// Why a task's blocks can't be given slots. Each case has the number that would have to be pinned.
pub type TooManyBlocks = urgent_task(Int) | stack(Int)

pub TooManyBlocks is Shown {
  fn text(self) -> Text {
    match self {
      :urgent_task(blocks) => "an urgent task needs {blocks} slots, and there are only {slot_count}"
      :stack(blocks) => "the stack needs {blocks} slots, and faults leave it only {max_pinned}"
    }
  }
}
