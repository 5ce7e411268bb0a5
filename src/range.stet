// Byte ranges, and the test of whether blocks can cover them exactly.

import ./rights { Rights }

// Addresses have 32 bits.
pub const memory_size = 1 << 32

// The size of the smallest eighth. No slot can draw a line between two bytes of one granule.
pub const granule = 32

// The bytes from start up to end, which is left out.
pub data Range { start: Int, end: Int }

Range is Shown {
  fn text(self) -> Text { "{address_text(@start)}..{address_text(@end)}" }
}

pub fn Range.new(start: Int, end: Int) -> Range { Range { start, end } }

pub fn Range.has(self, address: Int) -> Bool { @start <= address < @end }

pub const all_memory = Range(0, memory_size)

pub fn Range.is_in_memory(self) -> Bool { 0 <= @start <= @end <= memory_size }

// One or more whole granules in a row, which have the same rights.
pub data Span { start: Int, end: Int, rights: Rights = :open }
  where 0 <= start < end <= memory_size and start % granule == 0 and end % granule == 0

pub fn Span.has(self, address: Int) -> Bool { @start <= address < @end }

pub spec fn in_ranges(ranges: [Range], address: Int) -> Bool {
  any range in ranges { range.start <= address < range.end }
}

// Whether the byte is in a span that has just these rights.
pub spec fn in_spans(spans: [Span], address: Int, rights: Rights) -> Bool {
  any span in spans { span.start <= address < span.end and span.rights == rights }
}

// Two spans may only touch if their rights differ.
pub spec fn are_in_order(spans: [Span]) -> Bool {
  every i, span in spans {
    every j in 0..i {
      spans[j].end < span.start or spans[j].end == span.start and spans[j].rights != span.rights
    }
  }
}

// Why no blocks allow exactly the bytes of some ranges.
pub type Uncoverable =
  | invalid_range(Range)  // It runs backward, or leaves the address space.
  | ragged_edge(Int)      // The declared bytes start or end at this address, inside a granule.

pub Uncoverable is Shown {
  fn text(self) -> Text {
    match self {
      :invalid_range(range) => "{range} isn't a range of 32-bit addresses"
      :ragged_edge(edge) => "the edge at {address_text(edge)} isn't a multiple of {granule} bytes"
    }
  }
}

pub fn address_text(address: Int) -> Text {
  if address < 0 { "{address}" } else { "0x{address.hex(8)}" }
}

// Returns the same bytes as spans, in order and with gaps between them. Edges are only tested after
// merging, since two ranges that meet inside a granule can still be covered together.
pub fn to_spans(ranges: [Range]) -> List<Span> fails Uncoverable {
  claim if succeeds {
    every address: Int {
      in_spans(result, address, :open) == in_ranges(ranges, address)
    }
  }

  claim if succeeds { are_in_order(result) }
  claim (fails :invalid_range(_)) == ranges.any(range => not range.is_in_memory())
  claim if fails :invalid_range(range) { ranges.has(range) and not range.is_in_memory() }
  claim if fails :ragged_edge(edge) {
    0 < edge < 1 << 32 and edge % 32 != 0 and in_ranges(ranges, edge - 1) != in_ranges(ranges, edge)
  }

  if ranges.first_where(range => not range.is_in_memory()) is some(range) {
    fail :invalid_range(range)
  }

  var spans = List<Span>()
  joined = merged(ranges)
  for at, range in joined {
    invariant spans.size == at

    if range.start % granule != 0 { fail :ragged_edge(range.start) }
    if range.end % granule != 0 { fail :ragged_edge(range.end) }
    spans.push(Span { start: range.start, end: range.end })
  }

  spans
}

spec fn are_apart(ranges: [Range]) -> Bool {
  every i, range in ranges {
    range.start < range.end and every j in 0..i { ranges[j].end < range.start }
  }
}

// Sorts the ranges, joins those that overlap or touch, and drops the empty ones.
fn merged(ranges: [Range]) -> List<Range> {
  claim every address: Int { in_ranges(result, address) == in_ranges(ranges, address) }
  claim are_apart(result)
  claim if ranges.all(range => range.is_in_memory()) { result.all(range => range.is_in_memory()) }

  sorted = ranges.sorted_by(range => range.start)
  var joined = List<Range>()
  for at, range in sorted {
    invariant every done in joined {
      every i in at..sorted.size { done.start <= sorted[i].start }
    }

    invariant every address: Int {
      in_ranges(joined, address) == in_ranges(sorted[..at], address)
    }

    if range.end <= range.start { continue }
    last = joined.size - 1
    if last >= 0 and range.start <= joined[last].end {
      joined[last].end = max(joined[last].end, range.end)
    } else {
      joined.push(range)
    }
  }

  joined
}
