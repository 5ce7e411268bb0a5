// Merges a task's ranges into spans, and refuses those that no blocks could cover exactly.

import ./range {
  Range, granule, in_ranges_as, is_first_mixed, memory_size, mixes_data_and_code, rights_in,
}
import ./refusal { Uncoverable }
import ./rights { Rights }

part specs/span

// One or more whole granules in a row, which have the same rights.
pub data Span { start: Int, end: Int, rights: Rights = :open }
  where 0 <= start < end <= memory_size and start % granule == 0 and end % granule == 0

// Returns the same bytes as spans, in order and with the rights that the ranges add up to. Edges
// are only tested after merging, since two ranges that meet inside a granule can still be covered
// together.
pub fn to_spans(ranges: [Range]) -> List<Span> fails Uncoverable {
  proved require every range in ranges { range.is_in_memory() }

  claim if succeeds {
    every address: Int {
      every rights: Rights {
        in_spans(result, address, rights) == (rights_in(ranges, address) == rights)
      }
    }
  }

  claim if succeeds { are_in_order(result) }
  claim never fails :invalid_range(_)
  claim if fails :writable_and_executable(byte) { is_first_mixed(ranges, byte) }
  claim if succeeds or fails :ragged_edge(_) {
    every address: Int { not mixes_data_and_code(ranges, address) }
  }

  claim if fails :ragged_edge(edge) {
    0 < edge < 1 << 32 and edge % 32 != 0 and rights_in(ranges, edge - 1) != rights_in(ranges, edge)
  }

  var spans = List<Span>()
  joined = merged(ranges)
  spans.reserve(joined.size)
  for at, range in joined {
    invariant spans.size == at

    if range.start % granule != 0 { fail :ragged_edge(range.start) }
    if range.end % granule != 0 { fail :ragged_edge(range.end) }
    spans.push(Span { start: range.start, end: range.end, rights: range.rights })
  }

  spans
}

// Returns the longest runs of bytes that have the same rights, in order.
fn merged(ranges: [Range]) -> List<Range> fails Uncoverable {
  proved require every range in ranges { range.is_in_memory() }

  claim if succeeds {
    is_merged_below(memory_size, result, ranges)
  } else {
    fails :writable_and_executable(byte) and is_first_mixed(ranges, byte)
  }

  sorted = ranges.sorted_by(range => range.start)
  var joined = List<Range>(), ends: Ends = [0; 4]
  joined.reserve(sorted.size)
  for at, range in sorted {
    // Every byte before this range's start is settled.
    invariant is_merged_below(start_of(sorted, at), joined, ranges)
    invariant are_ends_of(ends, sorted[..at], start_of(sorted, at), memory_size)

    ends[Int(range.rights)] = max(ends[Int(range.rights)], range.end)

    // Until the next range starts, rights only change where one of those so far ends.
    limit = if sorted.get(at + 1) is some(next) { next.start } else { memory_size }
    prove are_ends_of(ends, ranges, range.start, limit)

    var start = range.start
    while start < limit {
      decreases limit - start
      invariant range.start <= start <= limit and is_merged_below(start, joined, ranges)

      rights = rights_from_ends(ends, start) else break
      end = min(ends[Int(rights)], limit)
      join(edit joined, Range { start, end, rights })
      start = end
    }

    // Whatever is left before the next range is undeclared.
    prove every address in start..limit { rights_in(ranges, address) is none }
  }

  joined
}

// For each of the four rights, the furthest end of the ranges that give it and have started.
type Ends = [Int; 4]

// The rights of a byte, given the ends of all the ranges that start at or before it.
fn rights_from_ends(ends: Ends, byte: Int) -> Rights? fails Uncoverable {
  if byte < ends[Int(Rights.open)] { return :open }

  is_data = byte < ends[Int(Rights.data)]
  is_code = byte < ends[Int(Rights.code)]
  if is_data and is_code { fail :writable_and_executable(byte) }
  if is_data { return :data }
  if is_code { return :code }
  if byte < ends[Int(Rights.read_only)] { :read_only } else { none }
}

// Adds a run, or lengthens the last one if this carries on from it.
fn join(edit runs: List<Range>, run: Range) {
  proved require are_apart(runs, run.start), 0 <= run.start < run.end

  claim are_apart(runs, run.end)
  claim every address: Int {
    every rights: Rights {
      in_ranges_as(runs, address, rights)
        == (in_ranges_as(old runs, address, rights) or run.has(address) and run.rights == rights)
    }
  }

  last = runs.size - 1
  if last >= 0 and runs[last].end == run.start and runs[last].rights == run.rights {
    runs[last].end = run.end
  } else {
    runs.push(run)
  }
}
