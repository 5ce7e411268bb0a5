// Byte ranges, and the test of whether blocks can cover them exactly.

import ./refusal { Uncoverable }
import ./rights { AccessKind, Rights }

// Addresses have 32 bits.
pub const memory_size = 1 << 32

// The size of the smallest eighth. No slot can draw a line between two bytes of one granule.
pub const granule = 32

// The bytes from start up to end, which is left out, and what a task may do with them. A hot range
// asks for its blocks to be pinned, as far as there's room.
pub data Range { start: Int, end: Int, rights: Rights = :open, is_hot: Bool = false }

Range is Shown {
  fn text(self) -> Text { "{address_text(@start)}..{address_text(@end)}" }
}

pub fn Range.new(start: Int, end: Int, rights: Rights = :open, is_hot: Bool = false) -> Range {
  Range { start, end, rights, is_hot }
}

pub fn Range.has(self, address: Int) -> Bool { @start <= address < @end }

pub const all_memory = Range(0, memory_size)

pub fn Range.is_in_memory(self) -> Bool { 0 <= @start <= @end <= memory_size }

// One or more whole granules in a row, which have the same rights.
pub data Span { start: Int, end: Int, rights: Rights = :open }
  where 0 <= start < end <= memory_size and start % granule == 0 and end % granule == 0

pub spec fn in_ranges(ranges: [Range], address: Int) -> Bool {
  any range in ranges { range.start <= address < range.end }
}

// Whether the byte is in a range that gives just these rights.
pub spec fn in_ranges_as(ranges: [Range], address: Int, rights: Rights) -> Bool {
  any range in ranges {
    range.start <= address < range.end and range.rights == rights
  }
}

// A byte has every right that any range gives it.
pub spec fn ranges_permit(ranges: [Range], address: Int, kind: AccessKind) -> Bool {
  any range in ranges {
    range.start <= address < range.end and range.rights.permits(kind)
  }
}

// All of a byte's rights together, or none if it's in no range.
pub spec fn rights_in(ranges: [Range], address: Int) -> Rights? {
  claim (result is not none) == in_ranges(ranges, address)
  claim every kind: AccessKind {
    (result is some(rights) and rights.permits(kind)) == ranges_permit(ranges, address, kind)
  }

  if in_ranges_as(ranges, address, :open) or mixes_data_and_code(ranges, address) { return :open }
  if in_ranges_as(ranges, address, :data) { return :data }
  if in_ranges_as(ranges, address, :code) { return :code }
  if in_ranges_as(ranges, address, :read_only) { :read_only } else { none }
}

// Whether the byte would be both writable and executable, though no range declares it open.
pub spec fn mixes_data_and_code(ranges: [Range], address: Int) -> Bool {
  in_ranges_as(ranges, address, :data)
    and in_ranges_as(ranges, address, :code)
    and not in_ranges_as(ranges, address, :open)
}

// Whether the byte is in a span that has just these rights.
pub spec fn in_spans(spans: [Span], address: Int, rights: Rights) -> Bool {
  any span in spans { span.start <= address < span.end and span.rights == rights }
}

// Two spans may only touch if their rights differ.
pub spec fn are_in_order(spans: [Span]) -> Bool {
  every i, span in spans {
    every j in 0..i {
      spans[j].end < span.start or spans[j].end == span.start and spans[j].rights != span.rights
    }
  }
}

pub fn address_text(address: Int) -> Text {
  if address < 0 { "{address}" } else { "0x{address.hex(8)}" }
}

// Returns the same bytes as spans, in order and with the rights that the ranges add up to. Edges
// are only tested after merging, since two ranges that meet inside a granule can still be covered
// together.
pub fn to_spans(ranges: [Range]) -> List<Span> fails Uncoverable {
  proved require every range in ranges { range.is_in_memory() }

  claim if succeeds {
    every address: Int {
      every rights: Rights {
        in_spans(result, address, rights) == (rights_in(ranges, address) == rights)
      }
    }
  }

  claim if succeeds { are_in_order(result) }
  claim never fails :invalid_range(_)
  claim if fails :writable_and_executable(byte) { is_first_mixed(ranges, byte) }
  claim if succeeds or fails :ragged_edge(_) {
    every address: Int { not mixes_data_and_code(ranges, address) }
  }

  claim if fails :ragged_edge(edge) {
    0 < edge < 1 << 32 and edge % 32 != 0 and rights_in(ranges, edge - 1) != rights_in(ranges, edge)
  }

  var spans = List<Span>()
  joined = merged(ranges)
  spans.reserve(joined.size)
  for at, range in joined {
    invariant spans.size == at

    if range.start % granule != 0 { fail :ragged_edge(range.start) }
    if range.end % granule != 0 { fail :ragged_edge(range.end) }
    spans.push(Span { start: range.start, end: range.end, rights: range.rights })
  }

  spans
}

pub spec fn is_first_mixed(ranges: [Range], byte: Int) -> Bool {
  mixes_data_and_code(ranges, byte) and every lower: Int {
    if lower < byte { not mixes_data_and_code(ranges, lower) }
  }
}

// Whether the ranges are in order, end by this address, and only touch if their rights differ.
spec fn are_apart(ranges: [Range], limit: Int) -> Bool {
  every i, range in ranges {
    0 <= range.start < range.end <= limit and every j in 0..i {
      ranges[j].end < range.start
        or ranges[j].end == range.start and ranges[j].rights != range.rights
    }
  }
}

// Returns the longest runs of bytes that have the same rights, in order.
fn merged(ranges: [Range]) -> List<Range> fails Uncoverable {
  proved require every range in ranges { range.is_in_memory() }

  claim if succeeds {
    is_merged_below(memory_size, result, ranges)
  } else {
    fails :writable_and_executable(byte) and is_first_mixed(ranges, byte)
  }

  sorted = ranges.sorted_by(range => range.start)
  var joined = List<Range>(), ends: Ends = [0; 4]
  joined.reserve(sorted.size)
  for at, range in sorted {
    // Every byte before this range's start is settled.
    invariant is_merged_below(start_of(sorted, at), joined, ranges)
    invariant are_ends_of(ends, sorted[..at], start_of(sorted, at), memory_size)

    ends[Int(range.rights)] = max(ends[Int(range.rights)], range.end)

    // Until the next range starts, rights only change where one of those so far ends.
    limit = if sorted.get(at + 1) is some(next) { next.start } else { memory_size }
    prove are_ends_of(ends, ranges, range.start, limit)

    var start = range.start
    while start < limit {
      decreases limit - start
      invariant range.start <= start <= limit and is_merged_below(start, joined, ranges)

      rights = rights_at(ends, start) else break
      end = min(ends[Int(rights)], limit)
      join(edit joined, Range { start, end, rights })
      start = end
    }

    // Whatever is left before the next range is undeclared.
    prove every address in start..limit { rights_in(ranges, address) is none }
  }

  joined
}

spec fn start_of(sorted: [Range], at: Size) -> Int {
  if at < sorted.size { sorted[at].start } else { memory_size }
}

spec fn is_merged_below(limit: Int, joined: [Range], ranges: [Range]) -> Bool {
  are_apart(joined, limit) and every address: Int {
    if address < limit {
      not mixes_data_and_code(ranges, address) and every rights: Rights {
        in_ranges_as(joined, address, rights) == (rights_in(ranges, address) == rights)
      }
    }
  }
}

// For each of the four rights, the furthest end of the ranges that give it and have started.
type Ends = [Int; 4]

// Whether the ends say which of the ranges' rights reach each byte between these two addresses.
spec fn are_ends_of(ends: Ends, ranges: [Range], from: Int, to: Int) -> Bool {
  every address in from..to {
    every rights: Rights {
      in_ranges_as(ranges, address, rights) == (address < ends[Int(rights)])
    }
  }
}

// The rights of a byte, given the ends of all the ranges that start at or before it.
fn rights_at(ends: Ends, byte: Int) -> Rights? fails Uncoverable {
  if byte < ends[Int(Rights.open)] { return :open }

  is_data = byte < ends[Int(Rights.data)]
  is_code = byte < ends[Int(Rights.code)]
  if is_data and is_code { fail :writable_and_executable(byte) }
  if is_data { return :data }
  if is_code { return :code }
  if byte < ends[Int(Rights.read_only)] { :read_only } else { none }
}

// Adds a run, or lengthens the last one if this carries on from it.
fn join(edit runs: List<Range>, run: Range) {
  proved require are_apart(runs, run.start), 0 <= run.start < run.end

  claim are_apart(runs, run.end)
  claim every address: Int {
    every rights: Rights {
      in_ranges_as(runs, address, rights)
        == (in_ranges_as(old runs, address, rights) or run.has(address) and run.rights == rights)
    }
  }

  last = runs.size - 1
  if last >= 0 and runs[last].end == run.start and runs[last].rights == run.rights {
    runs[last].end = run.end
  } else {
    runs.push(run)
  }
}
