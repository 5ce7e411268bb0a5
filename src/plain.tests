// A slow, plain version of a task, for the simulation to be compared with. It calls none of the
// real code, so it works out its own blocks, and decides for itself which of them are pinned.

import ./block { Block }
import ./range { Range }
import ./task { Task }

fn is_in(ranges: [Range], address: Int) -> Bool {
  ranges.any(range => range.start <= address < range.end)
}

// The first byte that's left out could only be the first of all, or the end of a range.
pub fn is_all_in(ranges: [Range], bytes: Range) -> Bool {
  suspects = ranges.map(range => range.end) + [bytes.start]
  suspects.all(address => is_in(ranges, address) or not is_in([bytes], address))
}

// Halves this part of memory until each part is all in the ranges, or all outside them.
fn aligned_pieces(ranges: [Range], start: Int, size: Int) -> List<Range> {
  whole = Range { start, end: start + size }
  if is_all_in(ranges, whole) { return [whole] }
  if ranges.all(range => max(range.start, start) >= min(range.end, whole.end)) { return [] }
  aligned_pieces(ranges, start, size / 2) + aligned_pieces(ranges, start + size / 2, size / 2)
}

pub data PlainBlock { size: Int, pieces: List<Range> }

// Puts the largest block that it can around the smallest piece, until no piece is left.
fn plain_cover(take left: List<Range>) -> List<PlainBlock> {
  var blocks = List<PlainBlock>()
  while left.min_by(piece => piece.end - piece.start) is some(smallest) {
    size = min(8 * (smallest.end - smallest.start), 1 << 32)
    pieces = left.filter(piece => piece.start / size == smallest.start / size)
    left.retain(piece => not pieces.has(piece))
    blocks.push(PlainBlock { size, pieces })
  }

  blocks
}

pub type Refusal =
  | invalid_range
  | writable_and_executable(Int)
  | ragged_edge
  | urgent_task(Int)
  | stack(Int)

// The blocks that faults have brought in are a queue, with the oldest first.
pub type PlainTask {
  cover: List<PlainBlock>,
  pinned: List<PlainBlock>,
  queue: List<PlainBlock> = [],
}

pub fn PlainTask.new(task: Task) -> PlainTask fails Refusal {
  ranges = task.ranges + [task.stack]
  if not ranges.all(range => 0 <= range.start <= range.end <= 1 << 32) { fail :invalid_range }

  pieces = aligned_pieces(ranges, 0, 1 << 32)
  cover = plain_cover(pieces)
  if cover.any(block => block.size < 256) { fail :ragged_edge }
  if cover.size <= 8 { return PlainTask { cover, pinned: cover } }
  if task.is_urgent { fail :urgent_task(cover.size) }
  if task.stack.start == task.stack.end { return PlainTask { cover, pinned: [] } }

  stack = task.stack
  pinned = plain_cover(pieces.filter(piece => piece.start < stack.end and stack.start < piece.end))
  if pinned.size > 4 { fail :stack(pinned.size) }
  PlainTask { cover, pinned }
}

pub fn PlainTask.loaded(self) -> List<PlainBlock> { @pinned + @queue }

// Returns the first stray byte, if there is one, and how many blocks were brought in.
pub fn PlainTask.access(edit self, address: u32, size: u8) -> (Int?, Int) {
  bytes = List.filled_by(size, offset => (Int(address) + offset) % (1 << 32))
  var brought_in = 0
  loop {
    allowed = @loaded().flat_map(block => block.pieces)
    missing = bytes.first_where(byte => not is_in(allowed, byte)) else return (none, brought_in)
    needed =
      @cover.first_where(block => is_in(block.pieces, missing)) else return (missing, brought_in)

    if @loaded().size == 8 { _ = @queue.remove(0) }
    @queue.push(needed)
    brought_in += 1
  }
}

// What the hardware would make of a block's three numbers.
pub fn allowed_ranges(block: Block) -> List<Range> {
  size = Int(2).pow(block.order())
  expect Int(block.base()) % size == 0

  var ranges = List<Range>()
  for n in 0..8 {
    start = Int(block.base()) + n * size / 8
    if (block.eighths() >> n) & 1 == 1 { ranges.push(Range(start, start + size / 8)) }
  }

  ranges
}
