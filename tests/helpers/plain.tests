// A slow, plain version of a task and of a simulation, for the real ones to be compared with. It
// calls none of the real code, so it works out its own blocks, and decides for itself which of them
// are pinned.

import /eightslots { AccessKind, Range, Rights, Task, TaskId }
import /mpu { Block }
import /simulation { Report, Step, Stop }
import /src/access { Access }

fn is_in(ranges: [Range], address: Int) -> Bool {
  ranges.any(range => range.start <= address < range.end)
}

fn overlap(a: Range, b: Range) -> Bool { max(a.start, b.start) < min(a.end, b.end) }

// The first byte that's left out could only be the first of all, or the end of a range.
pub fn is_all_in(ranges: [Range], bytes: Range) -> Bool {
  suspects = ranges.map(range => range.end) + [bytes.start]
  suspects.all(address => is_in(ranges, address) or not is_in([bytes], address))
}

pub table kinds_of(rights: Rights) -> List<AccessKind> {
  :read_only => [:read]
  :data      => [:read, :write]
  :code      => [:read, :fetch]
  :open      => [:read, :write, :fetch]
}

// A byte has every right that any range gives it.
pub fn kinds_at(ranges: [Range], address: Int) -> List<AccessKind> {
  given = ranges.filter(range => is_in([range], address)).flat_map(range => kinds_of(range.rights))
  AccessKind.all.filter(kind => given.has(kind))
}

// The first of these bytes, and each other at which the ranges could give different rights.
pub fn edges_in(ranges: [Range], bytes: Range) -> List<Int> {
  edges = ranges.flat_map(range => [range.start, range.end])
  [bytes.start] + edges.filter(edge => bytes.start < edge < bytes.end)
}

pub fn access_of(step: Step) -> Access? {
  match step {
    :switch_to(_) => none
    :read(address, size) | :access(address, size) => Access { kind: :read, address, size }
    :write(address, size) => Access { kind: :write, address, size }
    :fetch(address, size) => Access { kind: :fetch, address, size }
  }
}

// The bytes wrap around at the top of memory.
pub fn bytes_of(access: Access) -> List<u32> {
  List.filled_by(access.size, offset => u32((Int(access.address) + offset) % (1 << 32)))
}

// The access's first byte to which the ranges don't give the right.
pub fn first_stray(ranges: [Range], access: Access) -> u32? {
  bytes_of(access).first_where(byte => not kinds_at(ranges, byte).has(access.kind))
}

// Halves this part of memory until all of each part's bytes have the same rights, or have none.
fn aligned_pieces(all: [Range], start: Int, size: Int) -> List<Range> {
  end = start + size
  ranges = all.filter(range => max(range.start, start) < min(range.end, end))
  kinds = kinds_at(ranges, start)
  if edges_in(ranges, Range { start, end }).any(edge => kinds_at(ranges, edge) != kinds) {
    half = size / 2
    return aligned_pieces(ranges, start, half) + aligned_pieces(ranges, start + half, half)
  }

  Rights.all.filter(rights => kinds_of(rights) == kinds).map(rights => Range { start, end, rights })
}

pub data PlainBlock { size: Int, pieces: List<Range> }

fn PlainBlock.permitting(self, kind: AccessKind) -> List<Range> {
  @pieces.filter(piece => kinds_of(piece.rights).has(kind))
}

// Puts the largest block that it can around the smallest piece, until no piece is left.
fn plain_cover(take left: List<Range>) -> List<PlainBlock> {
  var blocks = List<PlainBlock>()
  while left.min_by(piece => piece.end - piece.start) is some(smallest) {
    size = min(8 * (smallest.end - smallest.start), 1 << 32)
    pieces = left.filter(
      piece => piece.start / size == smallest.start / size and piece.rights == smallest.rights
    )
    left.retain(piece => not pieces.has(piece))
    blocks.push(PlainBlock { size, pieces })
  }

  blocks
}

pub type Refusal =
  | invalid_range
  | writable_and_executable(Int)
  | ragged_edge
  | urgent_task(Int)
  | stack(Int)

// The blocks that faults have brought in are a queue, with the oldest first.
pub type PlainTask {
  cover: List<PlainBlock>,
  pinned: List<PlainBlock>,
  queue: List<PlainBlock> = [],
}

pub fn PlainTask.new(task: Task) -> PlainTask fails Refusal {
  ranges = task.ranges + [task.stack]
  if not ranges.all(range => 0 <= range.start <= range.end <= 1 << 32) { fail :invalid_range }
  if task.stack.rights is :read_only | :code { fail :invalid_range }

  mixed = edges_in(ranges, Range { start: 0, end: 1 << 32 }).filter(byte => {
    given = ranges.filter(range => is_in([range], byte)).map(range => range.rights)
    given.has(:data) and given.has(:code) and not given.has(:open)
  })

  if mixed.min() is some(byte) { fail :writable_and_executable(byte) }

  pieces = aligned_pieces(ranges, 0, 1 << 32)
  cover = plain_cover(pieces)
  if cover.any(block => block.size < 256) { fail :ragged_edge }
  if cover.size <= 8 { return PlainTask { cover, pinned: cover } }
  if task.is_urgent { fail :urgent_task(cover.size) }

  pinned = plain_cover(pieces.filter(piece => overlap(piece, task.stack)))
  if pinned.size > 4 { fail :stack(pinned.size) }
  PlainTask { cover, pinned: with_hot_blocks(pinned, cover, ranges) }
}

// Goes through the pieces of each hot range from the lowest. A block that has all of one of the
// stack's takes its place, and the others queue up behind, as far as leaves four slots for faults.
fn with_hot_blocks(stack: [PlainBlock], cover: [PlainBlock], ranges: [Range]) -> List<PlainBlock> {
  pieces = cover.flat_map(block => block.pieces).sorted_by(piece => piece.start)
  var pinned = copy stack
  for range in ranges.filter(range => range.is_hot) {
    for piece in pieces.filter(piece => overlap(piece, range)) {
      if stack.any(block => block.pieces.has(piece)) { continue }
      hot = cover.first_where(block => block.pieces.has(piece)) else panic("it's the cover's piece")
      if stack.find_where(block => block.pieces.all(own => hot.pieces.has(own))) is some(at) {
        pinned[at] = hot
      } else {
        pinned.push_unique(hot)
      }
    }
  }

  pinned.truncate(4)
  pinned
}

pub fn PlainTask.is_pinned(self, address: Int) -> Bool {
  @pinned.any(block => is_in(block.pieces, address))
}

// A byte can only be the first that's left out if it starts its range, or follows a pinned piece.
pub fn PlainTask.first_hot_byte_left_out(self, task: Task) -> u32? {
  pieces = @pinned.flat_map(block => block.pieces)
  (task.ranges + [task.stack])
    .filter(range => range.is_hot and range.start < range.end)
    .flat_map(range => edges_in(pieces, range).sorted())
    .first_where(byte => not @is_pinned(byte))
    .map(byte => u32(byte))
}

pub fn PlainTask.loaded(self) -> List<PlainBlock> { @pinned + @queue }

// Returns the first stray byte, if there is one, and how many blocks were brought in.
pub fn PlainTask.access(edit self, access: Access) -> (u32?, Int) {
  bytes = bytes_of(access)
  var brought_in = 0
  loop {
    allowed = @loaded().flat_map(block => block.permitting(access.kind))
    missing = bytes.first_where(byte => not is_in(allowed, byte)) else return (none, brought_in)
    needed = @cover.first_where(block => is_in(block.permitting(access.kind), missing))
      else return (missing, brought_in)

    if @loaded().size == 8 { _ = @queue.remove(0) }
    @queue.push(needed)
    brought_in += 1
  }
}

pub data PlainSimulation {
  tasks: List<PlainTask> = [],
  stopped: List<TaskId> = [],
  slots: List<PlainBlock> = [],
  turn: TaskId? = none,
}

pub fn PlainSimulation.run(edit self, steps: [Step]) -> Report {
  var report = Report { faults_by_task: @tasks.map(_ => 0) }
  for number, step in steps {
    if step is :switch_to(next) { @turn = next }
    if @turn is some(id) and not @stopped.has(id) {
      @take_step(id, step, number, edit report)
    } else {
      report.skipped_steps += 1
    }
  }

  report
}

fn PlainSimulation.take_step(edit self, id: TaskId, step: Step, number: Size, edit report: Report) {
  edit task = @tasks[Int(id)]
  if access_of(step) is some(access) {
    (stray, brought_in) = task.access(access)
    report.fault_writes += brought_in
    report.faults_by_task[Int(id)] += brought_in + Int(stray is not none)
    if stray is some(address) {
      report.stops.push(Stop { task: id, address, step: number, kind: access.kind })
      @stopped.push(id)
    }
  } else {
    wanted = task.loaded()
    kept = wanted.count(block => @slots.has(block))
    report.switch_writes += max(wanted.size, @slots.size) - kept
  }

  @slots = task.loaded()
}

// What the hardware would make of a block's fields.
pub fn allowed_ranges(block: Block) -> List<Range> {
  size = Int(2).pow(block.order())
  expect Int(block.base()) % size == 0

  var ranges = List<Range>()
  for n in 0..8 {
    start = Int(block.base()) + n * size / 8
    if (block.eighths() >> n) & 1 == 1 {
      ranges.push(Range(start, start + size / 8, block.rights()))
    }
  }

  ranges
}
